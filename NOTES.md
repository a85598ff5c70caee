# Notes

## Rules that must always hold
Rules 1 to 3 bind both versions.

1. A prediction never uses an episode released after the date it was made for.
2. Several episodes posted on one day count as one release day.
3. A show with too little evidence gets no promised schedule. The old version needs three release
   days. The new one needs six that keep to one pattern or rough schedule, whichever it is, and
   three weeks of releases, toward which each gap counts for seven days at most.
4. A weekly show that comes back from a break on its usual day is still weekly on that day.
   README.md says which shows that covers. Keeping a label is bound by rules 1 and 3 too.
5. The new version never promises a date that has passed, or one that contradicts its label.
6. A trailer never counts as a release, and the directory's own filter says what a trailer is.
7. Both versions are scored on the same questions, and keeping quiet never counts as being right.
8. Adding or removing a bonus episode never changes the new version's label or date for a show on
   any day.
9. A show with twelve or more release days, which are exactly the days of one twice-a-month pattern
   or of one every two, three or four weeks, has that pattern's label and next date on its latest
   release day.
10. A rough schedule only ever takes the place of "No steady schedule". A show that has a pattern,
    or is "Too few releases" or "Inactive", keeps that label and its date.
11. The N in "About every N days" is never less than the shortest of the five gaps between the
    show's latest six release days, or more than the longest.
12. A show whose latest six release days are six in a row of a monthly pattern has a monthly label
    that suits all six, unless it's "Inactive".
13. A twice-a-month show that keeps exactly to its pattern, and takes the same run of two to six
    months off each year, is promised its real return from the finale of its third whole season
    onward.
14. Adding unused columns, or white space around a heading, name, date or type within its cell,
    never changes either report. White space outside a cell's quotes, as in
    `"Tides" ,2026-01-05,One`, is malformed CSV, and is refused with its line.

## Other rules
Both versions:
- A prediction is made for the day on which the listener asks. That day's episodes are known, and
  the prediction is of the first release day after it.

The old version:
- Where its filter goes by the title, a trailer has one such as "Season 2 Trailer", "Teaser: …" or
  "Coming soon".
- It averages the gaps between the latest six release days. Up to 2 days is Daily, 5 Twice a week,
  10 Weekly, 18 Fortnightly and 45 Monthly, and more is Occasional.
- It predicts the latest release plus that average, even if that date has passed. The average is
  rounded to whole days, and a half to an even number.

The new version's patterns:
- A monthly pattern is a date in the month, or a month's first to fourth or last weekday. A
  twice-a-month pattern is the first and third or the second and fourth of one weekday, or two dates
  whose numbers differ by 10 to 20. A month that's too short for a date uses its last day, and a
  label calls the 31st the last day.
- Six release days in a row that are two weeks apart make a show fortnightly, unless they're all on
  a twice-a-month pattern that fitting gives. That show has the twice-a-month pattern.
- Fitting tries the latest 24 release days, or failing that 12, or 6. They have to meet rule 3 by
  themselves. Three quarters of them have to be on the pattern, and three quarters of the pattern's
  days have to have a release. One gap counts for two missed days at most, and a break for one. The
  most accurate pattern wins.
- Only one set of weekdays is tried: those used more than once, and at least half as often as the
  commonest.
- In a tie, weekdays win, and then the pattern that the later release is on. After that the order is
  fortnightly, the earliest date in the month, the first to fourth weekday, and the last.
- But three-weekly, four-weekly and twice-a-month patterns lose a tie to any of those. Among
  themselves, the one that the later release is on wins. After that the order is three weeks, four
  weeks, twice a month on a weekday, and on dates, by the smaller first date and then second.
- If two tied patterns both have the latest release, the release before it doesn't decide.
- A show that posts every two, three or four weeks may come back from a break on its weekday in any
  week, and then keeps step with its return. Any release on its weekday counts toward its six. Each
  earlier season is fitted to the weeks that most of its releases are in. In a tie, those are the
  current season's weeks, or else the soonest after them. For any other show, only the pattern's own
  days count.

The new version's breaks and seasons:
- Once a show has been quiet for a break, a lone episode off the pattern doesn't end it, unless it's
  on the weekday of a show that posts every two, three or four weeks.
- Nor is that episode part of the next season, however soon the show returns on its pattern. The
  exception is one that could be the premiere, early or late: the pattern's nearest day is at most a
  week from it, and the next release is on the pattern's day after that.
- Where a show's seasons and breaks are alike, the current season is expected to be as long as the
  last, and the cycle to repeat.
- A season has ended as usual if its latest release is on the very day of its expected finale. So
  has one whose length is within seven days of the last one's, if that release is after the expected
  finale and before the pattern's next day, or once it has been quiet for a break. Any other is in
  season until it has been quiet for a break, and then between seasons with no date.
- A twice-a-month show's finale is expected as many of the pattern's days after its premiere as last
  season's was, and its return as many after this premiere as this was after the last. A premiere or
  finale off the pattern counts as the pattern's nearest day, or the later of two. Whether lengths
  and breaks match is judged in calendar days.

Feeds and reports:
- Shows are told apart by their exact names, without white space around them, and listed in byte
  order. One that has posted nothing by the date isn't listed.
- A name that's only white space is refused as having no name.
- A header that repeats one of the four used columns is refused.
- A timestamp with no offset is accepted if it would be with some offset. So a 60th second is
  accepted only where it could be a leap second, at the turn of June or December.
