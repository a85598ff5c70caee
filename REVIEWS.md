# Reviews

## 2027-01-07, at 276ffca
Two small bugs, both in reading the feeds. None was found in the labels, dates or scores.

### What was tried
All of it was on the built program.
- Rough schedules and "Too few releases" against a separate model, on 48,000 made-up shows, with
  some at each end of the calendar. `score` against a day-by-day replay of `labels`, on 300 shows.
- The next date for every exact monthly, twice-a-month and two- to four-weekly pattern, on each of
  its days from 2023 to 2030. Returns from a break in each week, for the two- to four-weekly ones.
- Two dozen shows followed through a year or more: summers and Christmases off, and changes of pace.
- CSV with a byte order mark, CRLF, stray quotes, short and long rows, a second header, control
  characters, odd timestamps and a 50 MB title. The program through a link, and piped into itself.
- A million episodes. `labels` took 3 seconds. `score` took 10 for 5,000 weekly shows, and 63 for
  274 daily shows of ten years each.

### Bugs
1. **A no-break space (U+00A0) beside a show's name or the `type` heading gives a wrong answer, with
   no warning.** NOTES.md ignores spaces around a name, and README.md those around a heading. This
   one comes with text that's copied from a web page, and it is ignored around the type `bonus`.

       printf 'show,published,title\n' > feeds.csv
       printf 'Tides,2026-%s,Ep\n' 01-05 01-12 01-19 01-26 02-02 >> feeds.csv
       printf 'Tides\302\240,2026-02-09,Ep\n' >> feeds.csv
       tmp/main labels feeds.csv --on 2026-02-09

   That should be one show, "Weekly on Mondays", as it is with a plain space. The program printed
   two rows that both read "Tides", each with the new label "Too few releases".

       printf 'show,published,title,type\302\240\nTides,2026-01-05,Ep,trailer\n' > feeds.csv
       printf 'Tides,2026-%s,Ep,full\n' 01-12 01-19 01-26 02-02 02-09 >> feeds.csv
       tmp/main labels feeds.csv --on 2026-02-09

   That should be "Too few releases", since a trailer never counts (rule 6). The program ignored the
   types, and printed "Weekly on Mondays" and 2026-02-16.

2. **Two unused columns with the same name stop the run.**

       printf 'show,published,title,category,category\nTides,2026-01-05,Ep,News,Science\n' |
         tmp/main labels --on 2026-02-01

   That should list Tides, since README.md says that any column other than the four is ignored. The
   program exited with 1 and "two columns have the same name, on line 1".

### For the owner to decide
Each of these follows README.md or NOTES.md, but could mislead a listener.
1. **A show that slows to monthly keeps its old label for eight months.** One that posted daily in
   2025, and only on the 15th in 2026, is "Daily" on 2026-08-15 and is promised the next day. A
   Monday show that moves to first Mondays in January 2026 is "Weekly on Mondays" until October 5.
   README.md says that such a show loses its label, but not how late.
2. **One episode brings back a schedule of any age.** Six Mondays from 2016-01-04 and one episode on
   2026-01-05 go from "Inactive" to "Weekly on Mondays", with a promise of 2026-01-12.
3. **One skipped week can undo a new pace,** as README.md's "Two limits" says. A fortnightly show
   that turned weekly, and skipped once, was "Every other Tuesday" again for five weeks.
4. **An overdue show with a rough schedule has no date,** which is NOTES.md's open question. Six
   releases ten days apart from 2026-01-01 have none from March 2, the very day that one is due.
5. **One skipped episode costs a rough schedule for five releases.** A ten-day show that skips once
   is "No steady schedule" for the 50 days after it comes back, and the same goes for a break.
6. **An unmarked extra cancels a return date.** Eight Mondays each from 2025-01-06, 2025-07-07 and
   2026-01-05 are promised 2026-07-06. With an extra on 2026-03-05, they're promised March 9, and
   then nothing.
7. **The trailer filter's mistakes can make or cost a schedule.** Five Mondays after an untyped
   "Trailer - Season 2" are "Weekly on Mondays". Six Mondays, of which one is "Reacting to the Dune
   trailer", are "Too few releases".
8. **A show can turn "Inactive" while it's keeping its schedule.** One with a season every two years
   is promised 2027-08-30 in January 2026, and is "Inactive", with no date, by November.

### What's called proved
The claims about dates are about the forecast, and little ties them to the date that's reported. In
a scratch copy, each of these slips passed `stet prove`:
- `Forecast.next_day` gave no date for any rough schedule, or none for any pattern.
- `Forecast.label` called a show with no schedule "About every 7 days".

The tests fail on those copies. README.md now lists both jobs as only tested.
