# Notes

## Open questions
- **Do the spec's three rules bind the old version too?** We assume so, since the comparison would
  be unfair otherwise. Both versions get the same release days. The old one keeps its own idea of
  enough evidence, which is three of them.
- **Whose day is a release day?** We assume the publisher's: the date as the feed writes it,
  whatever its offset from UTC.
- **What is "the date a prediction was made for"?** We take it to be the day on which the listener
  asks. That day's episodes are known, and the prediction is of the first release day after it.
- **How much evidence is too little?** We ask for six release days that keep to one pattern, and
  for three weeks of releases.

## Rules that must always hold
1. A prediction never uses an episode released after the date it was made for.
2. Several episodes posted on one day count as one release day.
3. A show with too little evidence gets no promised schedule.
4. A weekly show is still weekly after it takes the summer off.
5. The new version never promises a date that has passed, or one that contradicts its label.
6. A trailer never counts as a release, and the directory's own filter says what a trailer is.
7. Both versions are scored on the same questions, and keeping quiet never counts as being right.
