# Reviews

## 2027-01-07, at 276ffca
Two small bugs, both in reading the feeds. None was found in the labels, dates or scores.

### What was tried
All of it was on the built program.
- Rough schedules and "Too few releases" against a separate model, on 48,000 made-up shows, with
  some at each end of the calendar. `score` against a day-by-day replay of `labels`, on 300 shows.
- The next date for every exact monthly, twice-a-month and two- to four-weekly pattern, on each of
  its days from 2023 to 2030. Returns from a break in each week, for the two- to four-weekly ones.
- Two dozen shows followed through a year or more: summers and Christmases off, and changes of pace.
- CSV with a byte order mark, CRLF, stray quotes, short and long rows, a second header, control
  characters, odd timestamps and a 50 MB title. The program through a link, and piped into itself.
- A million episodes. `labels` took 3 seconds. `score` took 10 for 5,000 weekly shows, and 63 for
  274 daily shows of ten years each.

### Bugs
1. **A no-break space (U+00A0) beside a show's name or the `type` heading gives a wrong answer, with
   no warning.** NOTES.md ignores spaces around a name, and README.md those around a heading. This
   one comes with text that's copied from a web page, and it is ignored around the type `bonus`.

       printf 'show,published,title\n' > feeds.csv
       printf 'Tides,2026-%s,Ep\n' 01-05 01-12 01-19 01-26 02-02 >> feeds.csv
       printf 'Tides\302\240,2026-02-09,Ep\n' >> feeds.csv
       tmp/main labels feeds.csv --on 2026-02-09

   That should be one show, "Weekly on Mondays", as it is with a plain space. The program printed
   two rows that both read "Tides", each with the new label "Too few releases".

       printf 'show,published,title,type\302\240\nTides,2026-01-05,Ep,trailer\n' > feeds.csv
       printf 'Tides,2026-%s,Ep,full\n' 01-12 01-19 01-26 02-02 02-09 >> feeds.csv
       tmp/main labels feeds.csv --on 2026-02-09

   That should be "Too few releases", since a trailer never counts (rule 6). The program ignored the
   types, and printed "Weekly on Mondays" and 2026-02-16.

2. **Two unused columns with the same name stop the run.**

       printf 'show,published,title,category,category\nTides,2026-01-05,Ep,News,Science\n' |
         tmp/main labels --on 2026-02-01

   That should list Tides, since README.md says that any column other than the four is ignored. The
   program exited with 1 and "two columns have the same name, on line 1".

### For the owner to decide
Each of these follows README.md or NOTES.md, but could mislead a listener.
1. **A show that slows to monthly keeps its old label for eight months.** One that posted daily in
   2025, and only on the 15th in 2026, is "Daily" on 2026-08-15 and is promised the next day. A
   Monday show that moves to first Mondays in January 2026 is "Weekly on Mondays" until October 5.
   README.md says that such a show loses its label, but not how late.
2. **One episode brings back a schedule of any age.** Six Mondays from 2016-01-04 and one episode on
   2026-01-05 go from "Inactive" to "Weekly on Mondays", with a promise of 2026-01-12.
3. **One skipped week can undo a new pace,** as README.md's "Two limits" says. A fortnightly show
   that turned weekly, and skipped once, was "Every other Tuesday" again for five weeks.
4. **An overdue show with a rough schedule has no date,** which is NOTES.md's open question. Six
   releases ten days apart from 2026-01-01 have none from March 2, the very day that one is due.
5. **One skipped episode costs a rough schedule for five releases.** A ten-day show that skips once
   is "No steady schedule" for the 50 days after it comes back, and the same goes for a break.
6. **An unmarked extra cancels a return date.** Eight Mondays each from 2025-01-06, 2025-07-07 and
   2026-01-05 are promised 2026-07-06. With an extra on 2026-03-05, they're promised March 9, and
   then nothing.
7. **The trailer filter's mistakes can make or cost a schedule.** Five Mondays after an untyped
   "Trailer - Season 2" are "Weekly on Mondays". Six Mondays, of which one is "Reacting to the Dune
   trailer", are "Too few releases".
8. **A show can turn "Inactive" while it's keeping its schedule.** One with a season every two years
   is promised 2027-08-30 in January 2026, and is "Inactive", with no date, by November.

### What's called proved
The claims about dates are about the forecast, and little ties them to the date that's reported. In
a scratch copy, each of these slips passed `stet prove`:
- `Forecast.next_day` gave no date for any rough schedule, or none for any pattern.
- `Forecast.label` called a show with no schedule "About every 7 days".

The tests fail on those copies. README.md now lists both jobs as only tested.

## 2027-01-07, a second look, at 28e26c2
One new bug, in return dates. The code hasn't changed, so the two above are still open.

### What was tried
All of it was on the built program.
- Fitting, ties, comebacks and seasons against a model, on 30,000 made-up shows with breaks, skips,
  early and late episodes, and extras. Every exact set of weekdays, on each day of a week.
- Shows that take the same months off each year, from 2023 to 2030: every monthly pattern, and some
  twice-a-month and weekly ones. The monthly ones' finales and returns were all right.
- CSV with lone CRs, blank lines, empty headings, UTF-16, a feed inside a title, names in other
  scripts, and a last row cut short. Line numbers after titles of several lines. Odd options.
- Stray Python modules in the folder and on PYTHONPATH, an empty environment, twelve runs at once,
  each process killed in mid-run, and the feeds emptied in mid-run. None gave a wrong report.
- A million shows of one episode took 6 seconds at most, and a million episodes on one day 3.
  `score` took 15 for a 100-year daily show, and 27 for a million episodes of ten-day shows.

### Bugs
1. **A season that ran up to four weeks too long still gets a return date.**

       echo show,published,title > feeds.csv
       for y in 2024 2025 2026; do printf "Tides,$y-%s-15,Ep\n" 03 04 05 06; done >> feeds.csv
       echo Tides,2026-07-14,Ep >> feeds.csv
       tmp/main labels feeds.csv --on 2026-07-20

   The earlier seasons ran for 92 days. This one has gone on into July, with that episode a day
   early, and has run for 121. NOTES.md gives a return date "only if this season's length matched
   too", where lengths match within a week. So it should be "Monthly on the 15th, in season" and
   2026-08-15, as it is with the episode on July 15 or 16. The program printed "Monthly on the 15th,
   between seasons" and 2027-03-15. It still gives that date on 2026-11-01, when none is due.

   Shows that post every two, three or four weeks do the same, with a season that's from 8 to 13, 20
   or 27 days too long.

### For the owner to decide
The written rules allow these, or leave them open.
1. **A twice-a-month show that never varies can be promised back two weeks late.** One on the first
   and third Sundays of September to June, since 2023, has always returned on the first. In summer
   2026 it's promised September 20, not September 6. Of 560 such breaks, 100 got a date 14 days
   late. In 56, the show was also still "in season" after its finale.
2. **An early episode is promised again.** Eight Mondays from 2026-01-05 and then Sunday, March 1
   are promised March 2. A show on the 15th that posts on the 14th is promised the next day too.
3. **A show that follows three terms a year is promised a summer return.** Eight Mondays each from
   2025-09-29, 2025-12-29 and 2026-03-30 are promised 2026-06-29, even after three earlier years
   with no summer term.
4. **`score` marks the new version wrong for every bonus that comes next.** A year of exact Mondays,
   with a bonus each Thursday, scores 46 right and 47 wrong, though each date that it gave was the
   next regular episode's. Its average miss is 2.0 days, against the old version's 1.0.
5. **A mistyped or cut-off type counts as no type, with no warning.** Five Mondays and a sixth with
   the title "Ep" and the type `trai` are "Weekly on Mondays".
6. **Names that look the same can be two shows.** "Café" with U+00E9, and with `e` and U+0301, get a
   row each. In `score`, a show named "All shows" looks like the total.
7. **Killing Python itself can end in a panic.** In 9 of 20 tries, the program printed a stack trace
   and exited with 101. The other 11 recovered. README.md gives 101 only for the process that starts
   Python, and 3 for a module that fails.
