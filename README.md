# When the Next Episode Comes

A podcast directory labels each show by the average gap between its latest releases, so a weekly
show that took the summer off is called monthly. `next-episode` keeps the directory's Python trailer
filter, and replaces the labeling with patterns that are fitted within seasons: weekdays, every two,
three or four weeks, and once or twice a month. A show with a rhythm but no fixed day gets a rough
schedule. It shows both versions' labels, and scores their predictions against later episodes.

## Running it
Build it with `stet build`, which needs Python 3.11 or later and a C compiler. That writes tmp/main,
and a folder beside it, main.foreign, that has to stay with it.

`sample` prints made-up feeds, and `labels` shows what each version would have said on a date:

    $ tmp/main sample > tmp/feeds.csv
    $ tmp/main labels tmp/feeds.csv --on 2026-09-15
    Show            Old label     Old next    New label                                     New next
    All at Once     Occasional    2027-03-01  Too few releases                              -
    Book Club       Monthly       2026-10-07  Monthly on the first Sunday                   2026-10-04
    Brand New       Weekly        2026-09-17  Too few releases                              -
    Cold Cases      Weekly        2026-07-01  Weekly on Wednesdays, between seasons         2026-11-04
    Every Ten Days  Weekly        2026-09-23  About every 10 days                           2026-09-23
    Kitchen Table   Twice a week  2026-09-19  Tuesdays and Fridays                          2026-09-18
    Long Walks      Fortnightly   2026-09-24  Every other Thursday                          2026-09-24
    Morning Brief   Daily         2026-09-16  Every weekday                                 2026-09-16
    Moving Day      Weekly        2026-09-18  Weekly on Fridays                             2026-09-18
    Pay Day         Monthly       2026-10-16  Monthly on the 15th                           2026-10-15
    Signed Off      Weekly        2025-01-04  Inactive                                      -
    Summer Tides    Monthly       2026-10-05  Weekly on Mondays, in season                  2026-09-21
    Whenever        Weekly        2026-08-29  No steady schedule                            -
    Wild Places     Monthly       2026-09-30  Every 3 weeks on Wednesdays                   2026-09-30
    Works Council   Fortnightly   2026-09-29  Twice a month on the first and third Tuesday  2026-10-06
    Your Money      Fortnightly   2026-09-30  Twice a month on the 1st and 15th             2026-10-01

`score` replays each show. At the end of each release day, it asks both versions for the next one:

    $ tmp/main score tmp/feeds.csv --on 2026-12-31
    Show            Asked  Old right  Old wrong  New right  New wrong  Both  Old off  New off
    All at Once         3          0          1          0          0     0        -        -
    Book Club          46          0         44         39          2    41      3.8      0.0
    Brand New          19         17          0         14          0    14      0.0      0.0
    Cold Cases         63         19         42         56          2    58     30.3      4.3
    Every Ten Days    145        143          0        140          0   140      0.0      0.0
    Kitchen Table     399         42        355        362         31   393      1.1      0.2
    Long Walks        102         83         17         92          5    97      0.6      0.3
    Morning Brief    1003        639        362        953         36   989      0.5      0.1
    Moving Day        208        192         14        193          7   200      0.1      0.1
    Pay Day            47         22         23         42          0    42      0.6      0.0
    Signed Off        103         95          6         95          3    98      0.1      0.0
    Summer Tides      173        137         34        159          9   168      3.0      1.2
    Whenever          114          3        109          0          0     0        -        -
    Wild Places        66         50         14         58          3    61      1.4      0.7
    Works Council      95          5         88         89          1    90      2.0      0.0
    Your Money         94          2         90         86          3    89      1.6      0.0
    All shows        2680       1449       1199       2378        102  2480      1.6      0.3

    Asked: release days that had a later one to predict. Right: named the very day.
    Both: times that both versions named a day. Off: the average miss on those, in days.

These feeds were made to exercise the patterns, so they don't say how real ones would score. The old
version wins on Brand New and Every Ten Days, where it speaks up sooner.

Your own feeds go in a UTF-8 CSV file, or on standard input, with a row for each episode in any
order. The `type` column is optional, and any other than these four is ignored, whatever its name. A
column's name may have capitals, and any Unicode white space around a heading or a cell's text is
ignored. A timestamp counts as the date written, with or without an offset. Without `--on`, the date
is today's in UTC.

    show,published,title,type
    Tides,2026-05-14,Coming soon,trailer
    Tides,2026-05-25T06:00:00-04:00,The first wave,full
    Tides,2026-06-01 10:00:00,The second wave,full

The directory's trailer filter can misjudge a title. It misses "Trailer - Season 2", and drops
"Reacting to the Dune trailer", which can make or cost a schedule. A type of `full`, `bonus` or
`trailer` overrules it. A mistyped one counts as no type, with no warning.

The exit code is 1 for malformed feeds, 2 for a wrong option or a file that can't be read, and 3 if
the Python module fails or output is lost. It's 2 as well if main.foreign is missing, and 101 if the
process that starts Python is killed. Killing Python itself can also exit with 101.

For a million episodes in 5,000 shows, `labels` took 3 seconds and `score` 36, in about 200 MB.
`score` is slower for a show whose label has to be traced back through many breaks: 200 in a row,
with extras in each, took 2 seconds, and 900 took 36.

The old version is directory/release_schedule.py, and the new one starts in src/new_version.stet.
NOTES.md has the thresholds that each uses.

## Rough schedules
A show with no pattern is "About every N days" if the five gaps between its latest six release days
are each at least 5 days, and the longest is less than twice the shortest. N is their average, to
the nearest day. With N at 10:

| Quiet for | Label | Next date |
|-|-|-|
| 0 to 9 days | About every 10 days | Its latest release day plus 10 |
| 10 to 29 days | About every 10 days | None, since that day has come |
| 30 to 365 days | About every 10 days, on a break | None |

It never has seasons or a return date. `score` counts a rough date as right only on the very day.

## Limits
- A young twice-a-month show reads as fortnightly until its first longer gap, and a fortnightly one
  that slips a week can read as twice a month. The first and third Tuesdays of January to March 2026
  are all two weeks apart, so a show that began then is "Every other Tuesday" until April 7.
- A new pace holds only while the latest six releases are exact, and then the show is fitted as any
  other. So a fortnightly show that has been weekly for seven weeks, and skips one, is "Every other
  Tuesday" again.
- One skipped episode, or a break, can cost a show its rough schedule for five releases.
- One episode brings back a schedule of any age. Six Mondays in 2016 and one in 2026 are "Weekly on
  Mondays".
- An early episode is promised again. A show on the 15th that posts on the 14th is due the next day.
- Only the latest three seasons set a return date, so a show with three terms a year can be promised
  a fourth in summer.
- A show with a season every two years turns "Inactive" in between, and loses its return date.
- Names that look the same can be two shows, as "Café" is with its accent encoded in two ways. In
  `score`, a show named "All shows" looks like the total.

## Bonus episodes
The new version goes by regular episodes alone. Its label and date are what they'd be without the
rows whose type is `bonus`, whatever its capitals or the spaces around it. A day with both kinds is
one regular release day, and a show with only bonuses has "Too few releases". The old version counts
bonuses, and so does `score`: a bonus day is asked about, and can be the right answer. So the new
version is marked wrong whenever a bonus comes before the regular episode that it named.

Only the type makes a bonus, never the title. An unmarked extra can't be told from an early or late
episode. Soon after a finale, it puts the show back in season, and can cost it its return dates.
Just before a premiere, it can have the finale called a week early. The cure is to mark it `bonus`.

## Coming back from a break
A weekly show keeps its label over a break if all of these hold. Monday stands for any one weekday.
- It had three Monday releases, each under 28 days after the one before.
- Its pattern was "Weekly on Mondays" on the last of them, whether fitted or itself kept.
- Its next Monday release comes 28 days or more later, with at most two release days in between.

From that return, its pattern is "Weekly on Mondays" for as long as each further release day comes
exactly a week after the one before. Breaks, seasons, "Inactive" and the next date follow as for any
weekly show, in both `labels` and `score`. Every other show is fitted from its latest releases, and
one that turns monthly is called monthly by its sixth in a row.

## What's proved
The proofs start from each show's episodes as they were read, and are about runs that finish. A
show's history is its list of release days up to the date that a prediction is made for.

What each version is told:
- **No peeking.** A history has no day after that date, and none after `--on`. The new version reads
  nothing else. In `score`, Python's labeling is given exactly the release days up to the one it's
  asked on. In both commands, its filter is only asked about episodes up to `--on`.
- **Release days.** A history has just the days with an episode that the filter didn't call a
  trailer. Each day is there once, however many episodes it had. So later episodes, repeated ones
  and their order can't change a history, as long as the filter always gives the same answer for the
  same title and type.
- **Bonuses.** The new version's history has just the days with an episode that was neither a
  trailer nor a bonus. So, with that same filter, adding or removing a bonus can't change its label
  or date on any day.

What the new version works out, where a day with only bonuses isn't a release day:
- **Evidence.** A show has too few releases exactly when it has under six release days, or their
  gaps add up to under three weeks, with each counted as seven days at most. Any other show is
  "Inactive" exactly when it has been quiet for over 365 days.
- **Patterns.** Each pattern covers just the dates that it should, by the standard library's
  calendar. A show gets one only if six of its release days, however old, fall on it, and one of the
  latest three does. For a pattern of every two, three or four weeks, the six need only be on its
  weekday. A pattern is fitted only if the latest 24, 12 or 6 release days have three weeks of
  evidence.
- **A change of pace.** A show whose latest six release days are each exactly a week after the one
  before is weekly on that day, whatever came earlier, unless it's "Inactive". At three or four
  weeks each, it has that pace, in step with them. At two weeks each, it's either fortnightly, in
  step with them, or has a twice-a-month pattern that all six are on. Which of those is only tested.
- **Slowing to monthly.** A show whose latest six release days are six in a row of a monthly pattern
  has a monthly pattern that they're six in a row of, whatever came earlier, unless it's "Inactive".
- **Coming back.** A show that meets the conditions in "Coming back from a break" is still weekly on
  its weekday, unless it's "Inactive".
- **Rough schedules.** A show with enough releases, which isn't "Inactive" and was given no pattern,
  has a rough schedule exactly when its latest five gaps are each at least 5 days, and the longest
  is less than twice the shortest. N is their average to the nearest day, and is never less than the
  shortest or more than the longest. It's on a break exactly when it has been quiet for three times
  N days or more. Its date is its latest release day plus N, until that day comes.
- **Breaks.** A show with a pattern is on a break once it has been quiet for that pattern's shortest
  break. One without seasons isn't on a break until that long after its latest release on the
  pattern, and is never promised a return. The length of each pattern's break is only tested.
- **Next dates.** Outside a break, a show with a pattern is due on the pattern's next day. A return
  from a break is on the pattern too, but a show that posts every two, three or four weeks may
  return on its weekday in any week.

No date is given past the year 9999. That the reports get every date that was worked out is only
tested.

What's reported:
- **Promised dates.** A date from the new version is after the day it's asked on, and suits the
  label's words: its weekday, its place in the month, or its N days after the latest release.
- **Labels.** A new label ends "on a break" or "between seasons" exactly when the show is on a
  break, and one that ends "on a break" has no date. In `labels`, each version's label is beside its
  own date. The old version's are the ones that Python gave, if it gave any.
- **Scoring.** Each release day but the last is asked about once, bonus days included, and its
  answer is the next release day of either kind. Each version is scored on the date that it gave for
  that day, which for the old one is Python's, if it's in the years 0 to 9999. A version is counted
  right only when it named that day, and wrong when it named another. Both versions' misses are
  added up over the same questions.

## What's only tested
- That a show with no steady pace or comeback is fitted with the right pattern, or any at all, from
  releases that are enough evidence by themselves. Also that five steady releases don't set a pace,
  and that a show keeps its pattern only under the conditions above. These are compared with plain
  models on made-up shows.
- Which pattern wins a tie, and that six release days are never six in a row of two monthly ones.
- That twelve or more release days, exactly twice a month or every two, three or four weeks, get
  that pattern's label and next date. Every such pattern is tried with 12 to 25 release days, from
  each of its days in three years.
- Which spellings of a type make a bonus, and that a title never does.
- Which shows have seasons, when each starts and ends, and which of the pattern's days a return
  is on. Every pattern is tried with a season that stops on each day around its expected finale.
- That an exact monthly or twice-a-month show with the same two to six months off each year is
  promised its real return, from its third finale on. Every such show is tried in every kind of
  year.
- That a pattern's label names no more days than it has, whether it says they're monthly or so many
  weeks apart, and whether it says "in season".
- That a show with neither a pattern nor a rough schedule is labeled "No steady schedule".
- Reading CSV and options, giving each episode its row's date, grouping rows into shows, and today's
  date when there's no `--on`. That includes ignoring unused columns and white space.
- Which shows get a row in either table, which scores go in which row and column, their averages,
  the headings, and laying out and printing the tables.

Nothing is proved about the Python, which runs in a sandbox. What it calls a trailer is tested, as
are its labels, its dates and its need for three release days, and that deleting later episodes from
the sample feeds changes neither report.

Overflows and indexes are checked at run time wherever the compiler can't rule them out.
