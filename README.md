# When the Next Episode Comes

A podcast directory labels each show by the average gap between its latest releases, so a weekly
show that took the summer off is called monthly. `next-episode` keeps the directory's Python trailer
filter, and replaces the labeling with one that knows about weekdays, months, breaks and seasons. It
shows the old and the new version's labels side by side, and scores their predictions against later
episodes.

Both versions go by a show's release days. A release day is one on which it posted at least one
episode that wasn't a trailer.

## Running it
Build it with `stet build`, which needs Python 3.11 or later and a C compiler. That writes tmp/main,
and a folder beside it, main.foreign, that has to stay with it.

`sample` prints made-up feeds, and `labels` shows what each version would have said on a date:

    $ tmp/main sample > tmp/feeds.csv
    $ tmp/main labels tmp/feeds.csv --on 2026-09-15
    Show            Old label     Old next    New label                                     New next
    All at Once     Occasional    2027-03-01  Too few releases                              -
    Book Club       Monthly       2026-10-07  Monthly on the first Sunday                   2026-10-04
    Brand New       Weekly        2026-09-17  Too few releases                              -
    Cold Cases      Weekly        2026-07-01  Weekly on Wednesdays, between seasons         2026-11-04
    Every Ten Days  Weekly        2026-09-23  About every 10 days                           2026-09-23
    Kitchen Table   Twice a week  2026-09-19  Tuesdays and Fridays                          2026-09-18
    Long Walks      Fortnightly   2026-09-24  Every other Thursday                          2026-09-24
    Morning Brief   Daily         2026-09-16  Every weekday                                 2026-09-16
    Moving Day      Weekly        2026-09-18  Weekly on Fridays                             2026-09-18
    Pay Day         Monthly       2026-10-16  Monthly on the 15th                           2026-10-15
    Signed Off      Weekly        2025-01-04  Inactive                                      -
    Summer Tides    Monthly       2026-10-05  Weekly on Mondays, in season                  2026-09-21
    Whenever        Weekly        2026-08-29  No steady schedule                            -
    Wild Places     Monthly       2026-09-30  Every 3 weeks on Wednesdays                   2026-09-30
    Works Council   Fortnightly   2026-09-29  Twice a month on the first and third Tuesday  2026-10-06
    Your Money      Fortnightly   2026-09-30  Twice a month on the 1st and 15th             2026-10-01

`score` replays each show. At the end of each release day, it asks both versions for the next one:

    $ tmp/main score tmp/feeds.csv --on 2026-12-31
    Show            Asked  Old right  Old wrong  New right  New wrong  Both  Old off  New off
    All at Once         3          0          1          0          0     0        -        -
    Book Club          46          0         44         39          2    41      3.8      0.0
    Brand New          19         17          0         14          0    14      0.0      0.0
    Cold Cases         63         19         42         56          2    58     30.3      4.3
    Every Ten Days    145        143          0        140          0   140      0.0      0.0
    Kitchen Table     399         42        355        362         31   393      1.1      0.2
    Long Walks        102         83         17         92          5    97      0.6      0.3
    Morning Brief    1003        639        362        953         36   989      0.5      0.1
    Moving Day        208        192         14        193          7   200      0.1      0.1
    Pay Day            47         22         23         42          0    42      0.6      0.0
    Signed Off        103         95          6         95          3    98      0.1      0.0
    Summer Tides      173        137         34        159          9   168      3.0      1.2
    Whenever          114          3        109          0          0     0        -        -
    Wild Places        66         50         14         58          3    61      1.4      0.7
    Works Council      95          5         88         89          1    90      2.0      0.0
    Your Money         94          2         90         86          3    89      1.6      0.0
    All shows        2680       1449       1199       2378        102  2480      1.6      0.3

    Asked: release days that had a later one to predict. Right: named the very day.
    Both: times that both versions named a day. Off: the average miss on those, in days.

The old version wins on Brand New and Every Ten Days, where it speaks up sooner.

Both commands ignore episodes after the date given by `--on`. Without it, the date is today's in
UTC.

## Your own feeds
Give the feeds as a UTF-8 CSV file, or on standard input, with a row for each episode in any order:

    show,published,title,type
    Tides,2026-05-14,Coming soon,trailer
    Tides,2026-05-25T06:00:00-04:00,The first wave,full
    Tides,2026-06-01 10:00:00,The second wave,full

The `type` column is optional, and any other than these four is ignored, whatever its name. A
column's name may have capitals, and any Unicode white space around a heading or a cell's text is
ignored. In a quoted cell, that space has to be inside the quotes. A timestamp counts as the date
written, with or without an offset.

A type of `full`, `bonus` or `trailer` is believed, whatever its capitals. Otherwise the directory's
filter decides by the title whether an episode is a trailer. Only the type makes a bonus.

The new version goes by regular episodes alone, so its label and date are what they'd be without the
bonuses. A day with both kinds is one regular release day. The old version counts bonuses, and so
does `score`: a bonus day is asked about, and can be the right answer.

## What the labels mean
The old version names the average gap, from "Daily" to "Occasional". The new version gives a show
the first of these that applies. NOTES.md has the finer rules of both.

| Label | When it's given | Next date |
|-|-|-|
| Too few releases | The show has under six release days, or under three weeks of them. | None |
| Inactive | It has been quiet for over 365 days. | None |
| A pattern, such as "Weekly on Mondays" | It keeps to fixed days. | See below |
| About every N days | It has a rough schedule, with even gaps but no fixed day. | See below |
| No steady schedule | It has neither a pattern nor a rough schedule. | None |

Toward those three weeks, each gap between release days counts for seven days at most.

**Patterns.** A show can keep to any of these:
- It posts on a set of weekdays, as in "Weekly on Mondays", "Tuesdays and Fridays", "Every weekday"
  or "Daily".
- It posts every two, three or four weeks, as in "Every other Thursday" or "Every 3 weeks on
  Wednesdays".
- It posts once a month, as in "Monthly on the 15th", "Monthly on the first Sunday" or "Last day of
  the month".
- It posts twice a month, as in "Twice a month on the 1st and 15th" or "Twice a month on the first
  and third Tuesday".

If the latest six release days are evenly one, two, three or four weeks apart, or are six in a row
of a monthly pattern, they set the pattern, whatever came earlier. (Six that are two weeks apart can
also belong to a twice-a-month show.) Otherwise the pattern is fitted to the latest releases, which
allows for a few that were late, skipped or extra. It's dropped after three releases in a row on
other days.

**Breaks and seasons.** A break is a gap of at least 14 days for a show with several weekdays, 28
for a weekly one, 42 for a fortnightly or twice-a-month one, 63 for every three weeks, 80 for a
monthly one and 84 for every four weeks. A season is a run of releases with no break in it. A show
with a pattern has seasons if the two before the current one each had three release days, and the
current one hasn't run for over 365 days. The label's ending says where the show is now:

| Label | What it means | Next date |
|-|-|-|
| Weekly on Mondays | The show has no seasons, and isn't on a break. | The pattern's next day |
| Weekly on Mondays, on a break | It has no seasons, and has been quiet for a break. | None |
| Weekly on Mondays, in season | It has seasons, and one is under way. | The pattern's next day |
| Weekly on Mondays, between seasons | It has seasons, and the latest is over. | A return, if any |

A season is over once the show has been quiet for a break. If the two seasons before it were within
a week of the same length, and so were their breaks, it's also over as soon as its expected finale
is out. Only such a show gets a return date, and only if this season has ended as usual. The date is
withdrawn when it comes.

**Coming back from a break.** A weekly show keeps its pattern over a break, without being fitted
again, if all of these hold. Monday stands for any one weekday.
- It had three Monday releases, each under 28 days after the one before.
- Its pattern was "Weekly on Mondays" on the last of them, even if that was itself kept.
- Its next Monday release comes 28 days or more later, with at most two release days in between.

From that return, its pattern is "Weekly on Mondays" for as long as each further release day comes
exactly a week after the one before. Breaks, seasons, "Inactive" and the next date follow as for any
weekly show.

**Rough schedules.** A show with no pattern is "About every N days" if the five gaps between its
latest six release days are each at least 5 days, and the longest is less than twice the shortest. N
is their average, to the nearest day. It's on a break once it has been quiet for three times N days,
and never has seasons or a return date. With N at 10:

| Label | What it means | Next date |
|-|-|-|
| About every 10 days | It has been quiet for 0 to 9 days. | Its latest release day plus 10 |
| About every 10 days | It has been quiet for 10 to 29 days. | None, since that day has come |
| About every 10 days, on a break | It has been quiet for 30 to 365 days. | None |

## Limits
A label can mislead:
- A young twice-a-month show reads as fortnightly until its first longer gap, and a fortnightly one
  that slips a week can read as twice a month. The first and third Tuesdays of January to March 2026
  are all two weeks apart, so a show that began then is "Every other Tuesday" until April 7.
- A new pace holds only while the latest six releases are exact, and then the show is fitted as any
  other. So a fortnightly show that has been weekly for seven weeks, and skips one, is "Every other
  Tuesday" again.
- One skipped episode, or a break, can cost a show its rough schedule for five releases.
- One episode brings back a schedule of any age. Six Mondays in 2016 and one in 2026 are "Weekly on
  Mondays".

A date can be wrong or missing:
- An early episode is promised again. A show on the 15th that posts on the 14th is due the next day.
- Only the latest three seasons set a return date, so a show with three terms a year can be promised
  a fourth in summer.
- A show with a season every two years turns "Inactive" in between, and loses its return date.
- An unmarked extra can't be told from an early or late episode. Soon after a finale, it puts the
  show back in season, and can cost it its return dates. Just before a premiere, it can have the
  finale called a week early. The cure is to mark it `bonus`.

A feed can be misread:
- The directory's trailer filter can misjudge a title. It misses "Trailer - Season 2", and drops
  "Reacting to the Dune trailer", which can make or cost a schedule. The cure is to give a type.
- A mistyped type counts as no type, with no warning.
- Names that look the same can be two shows, as "Café" is with its accent encoded in two ways.

The scores need care:
- The sample feeds were made to exercise the patterns, so they don't say how real ones would score.
- The new version is marked wrong whenever a bonus comes before the regular episode that it named.
- A rough schedule's date counts as right only on the very day.
- A show named "All shows" looks like the total.

## Exit codes
| Code | Cause |
|-|-|
| 1 | The feeds are malformed. One bad row stops the run, and its line is named. |
| 2 | An option is wrong, a file can't be read, or main.foreign is missing. |
| 3 | The Python module failed, or output was lost. |
| 101 | The process that starts Python was killed. Killing Python itself can do this too. |

## Speed
These are single runs on a machine with four cores. The first four feeds each have a million
episodes, and needed about 200 MB.

| Shows | `labels` | `score` |
|-|-|-|
| 5,000 that post exactly weekly | 3 s | 9 s |
| 5,000 that post every ten days | 3 s | 21 s |
| 5,000 that post at random, 1 to 14 days apart | 3 s | 24 s |
| 274 that have posted daily for ten years | 3 s | 53 s |
| One weekly show with 200 breaks in a row, and extras in each | under 1 s | 1 s |
| The same with 900 breaks | under 1 s | 18 s |

The last two are slow for their size because each label is traced back through every earlier break.

## What's proved
The proofs start from each show's episodes as they were read, and are about runs that finish. A
show's history is its list of release days up to the date that a prediction is made for.

What each version is told:
- **No peeking.** A history has no day after that date, and none after `--on`. The new version reads
  nothing else. In `score`, Python's labeling is given exactly the release days up to the one it's
  asked on. In both commands, its filter is only asked about episodes up to `--on`.
- **Release days.** A history has just the days with an episode that the filter didn't call a
  trailer. Each day is there once, however many episodes it had. So later episodes, repeated ones
  and their order can't change a history, as long as the filter always gives the same answer for the
  same title and type.
- **Bonuses.** The new version's history has just the days with an episode that was neither a
  trailer nor a bonus. So, with that same filter, adding or removing a bonus can't change its label
  or date on any day.

What the new version works out, where a day with only bonuses isn't a release day:
- **Evidence.** A show has too few releases exactly when it has under six release days, or their
  gaps add up to under three weeks, with each counted as seven days at most. Any other show is
  "Inactive" exactly when it has been quiet for over 365 days.
- **Patterns.** Each pattern covers just the dates that it should, by the standard library's
  calendar. A show gets one only if six of its release days, however old, fall on it, and one of the
  latest three does. For a pattern of every two, three or four weeks, the six need only be on its
  weekday. A pattern is fitted only if the latest 24, 12 or 6 release days have three weeks of
  evidence.
- **A change of pace.** A show whose latest six release days are each exactly a week after the one
  before is weekly on that day, whatever came earlier, unless it's "Inactive". At three or four
  weeks each, it has that pace, in step with them. At two weeks each, it's either fortnightly, in
  step with them, or has a twice-a-month pattern that all six are on. Which of those is only tested.
- **Slowing to monthly.** A show whose latest six release days are six in a row of a monthly pattern
  has a monthly pattern that they're six in a row of, whatever came earlier, unless it's "Inactive".
- **Coming back.** A show that meets the conditions under "Coming back from a break" is still weekly
  on its weekday, unless it's "Inactive".
- **Rough schedules.** A show with enough releases, which isn't "Inactive" and was given no pattern,
  has a rough schedule exactly when its latest five gaps are each at least 5 days, and the longest
  is less than twice the shortest. N is their average to the nearest day, and is never less than the
  shortest or more than the longest. It's on a break exactly when it has been quiet for three times
  N days or more. Its date is its latest release day plus N, until that day comes.
- **Breaks.** A show with a pattern is on a break once it has been quiet for that pattern's shortest
  break. One without seasons isn't on a break until that long after its latest release on the
  pattern, and is never promised a return. The length of each pattern's break is only tested.
- **Next dates.** Outside a break, a show with a pattern is due on the pattern's next day. A return
  from a break is on the pattern too, but a show that posts every two, three or four weeks may
  return on its weekday in any week.

No date is given past the year 9999. That the reports get every date that was worked out is only
tested.

What's reported:
- **Promised dates.** A date from the new version is after the day it's asked on, and suits the
  label's words: its weekday, its place in the month, or its N days after the latest release.
- **Labels.** A new label ends "on a break" or "between seasons" exactly when the show is on a
  break, and one that ends "on a break" has no date. In `labels`, each version's label is beside its
  own date. The old version's are the ones that Python gave, if it gave any.
- **Scoring.** Each release day but the last is asked about once, bonus days included, and its
  answer is the next release day of either kind. Each version is scored on the date that it gave for
  that day, which for the old one is Python's, if it's in the years 0 to 9999. A version is counted
  right only when it named that day, and wrong when it named another. Both versions' misses are
  added up over the same questions.

## What's only tested
These hold in the tests, and aren't proved:
- A show with no steady pace or comeback is fitted with the right pattern, if there is one, from
  releases that are enough evidence by themselves. Five steady releases don't set a pace, and a show
  keeps its pattern only under the conditions above. These are compared with plain models on made-up
  shows.
- The right pattern wins a tie, and six release days are never six in a row of two monthly ones.
- Twelve or more release days, exactly twice a month or every two, three or four weeks, get that
  pattern's label and next date. Every such pattern is tried with 12 to 25 release days, from each
  of its days in three years.
- The type `bonus` makes a bonus, whatever its capitals or the spaces around it, and a title never
  does.
- The right shows have seasons, each season starts and ends when it should, and a return is on the
  right one of the pattern's days. Every pattern is tried with a season that stops on each day
  around its expected finale.
- An exact monthly or twice-a-month show with the same two to six months off each year is promised
  its real return, from its third finale on. Every such show is tried in every kind of year.
- A pattern's label names no more days than it has, and says rightly whether they're monthly or so
  many weeks apart, and whether the show is "in season".
- A show with neither a pattern nor a rough schedule is labeled "No steady schedule".
- CSV and options are read rightly, with unused columns and white space ignored. Each episode gets
  its row's date, rows are grouped into shows, and the date is today's when there's no `--on`.
- The right shows get a row in either table, and each score goes in its own row and column. The
  averages and headings are right, and the tables are laid out and printed as shown above.

Nothing is proved about the Python, which runs in a sandbox. What it calls a trailer is tested, as
are its labels, its dates and its need for three release days, and that deleting later episodes from
the sample feeds changes neither report.

Overflows and indexes are checked at run time wherever the compiler can't rule them out.

## Finding your way in the code
- The old version is directory/release_schedule.py, which src/old_version.stet calls.
- The new version starts in src/new_version.stet, and its claims are in src/forecast_claims.stet.
  src/choosing.stet gives the order of the rules that pick a pattern, and names the module of each.
- src/feeds.stet reads the CSV, src/shows.stet turns episodes into histories, and src/reports.stet
  makes the tables.
- A module's tests are beside it. src/main.tests and src/end_to_end/ run the whole command, and the
  scripts in test/ try the built program and the Python module.

To check a change, run `stet prove --thorough`, and then `stet test --thorough --scripts`.
