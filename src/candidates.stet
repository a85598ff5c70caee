// Lists the patterns that are worth trying on a show's release days.
import time { Date }
import ./calendar { Day, Weekday }
import ./patterns { DatePair, Pattern, WeekOfMonth, WeekPair, Weekdays, is_monthly }

// A pattern is dropped once this many releases in a row have missed it.
pub const strays_to_drop = 3

// Of two patterns that fit as well, the earlier in this list wins.
pub fn for_window(days: [Day]) -> List<Pattern> {
  // No monthly pattern is overlooked while one of the latest three releases is on it.
  claim every pattern: Pattern {
    if is_monthly(pattern) and days.last_items(3).any(day => pattern.has_slot(day)) {
      result.has(pattern)
    }
  }

  // Nor is a twice-a-month one.
  claim every pattern: Pattern {
    if pattern.is_twice_monthly() and days.last_items(3).any(day => pattern.has_slot(day)) {
      result.has(pattern)
    }
  }

  var found = List<Pattern>()
  if usual_weekdays(days) is some(weekdays) { found.push(:weekly(weekdays)) }

  // Only patterns that one of these days is on can last, so no others need trying.
  for day in reverse days.last_items(strays_to_drop) {
    found.push(:every_few_weeks(2, day))
    for pattern in monthly_patterns_on(day) { found.push_unique(pattern) }
  }

  found + rarer_candidates(days.last_items(strays_to_drop))
}

// These lose a tie to any other pattern, whichever release they're on.
fn rarer_candidates(latest: [Day]) -> List<Pattern> {
  claim every pattern: Pattern {
    if pattern.is_twice_monthly() and latest.any(day => pattern.has_slot(day)) {
      result.has(pattern)
    }
  }

  var found = List<Pattern>()
  for day in reverse latest {
    found.push(:every_few_weeks(3, day))
    found.push(:every_few_weeks(4, day))
    for pattern in twice_monthly_patterns_on(day) { found.push_unique(pattern) }
  }

  found
}

pub fn monthly_patterns_on(day: Day) -> List<Pattern> {
  claim every pattern: Pattern {
    if is_monthly(pattern) and pattern.has_slot(day) { result.has(pattern) }
  }

  claim every pattern in result { is_monthly(pattern) and pattern.has_slot(day) }

  var found = List<Pattern>()

  // A short month's last day also stands for the dates that the month lacks.
  for number in calendar.date(day).day..32 {
    if not Pattern.monthly_on_date(number).has_slot(day) { break }
    found.push(:monthly_on_date(number))
  }

  for week in WeekOfMonth.all {
    if week.has(day) { found.push(:monthly_on_weekday(week, calendar.weekday(day))) }
  }

  found
}

pub fn twice_monthly_patterns_on(day: Day) -> List<Pattern> {
  claim every pattern: Pattern {
    if pattern.is_twice_monthly() and pattern.has_slot(day) { result.has(pattern) }
  }

  claim every pattern in result { pattern.is_twice_monthly() }

  var found = List<Pattern>()
  for weeks in WeekPair.all {
    pattern = Pattern.twice_monthly_on_weekday(weeks, calendar.weekday(day))
    if pattern.has_slot(day) { found.push(pattern) }
  }

  for dates in date_pairs_on(calendar.date(day)) { found.push(:twice_monthly_on_dates(dates)) }

  found
}

fn date_pairs_on(date: Date) -> List<DatePair> {
  claim every pair: DatePair {
    if pair.has(date) { result.has(pair) }
  }

  var found = List<DatePair>()
  for earlier in 1..22 {
    for later in earlier + 10..min(earlier + 20, 31) + 1 {
      invariant every pair: DatePair {
        if (pair.earlier, pair.later) < (earlier, later) and pair.has(date) { found.has(pair) }
      }

      dates = DatePair { earlier, later }
      if dates.has(date) { found.push(dates) }
    }
  }

  found
}

// Returns the weekdays that were used more than once, and at least half as often as the commonest.
fn usual_weekdays(days: [Day]) -> Weekdays? {
  uses = Weekday.all.map(weekday => days.count(day => calendar.weekday(day) == weekday))
  most = try uses.max()
  Weekdays.of(Weekday.all.filter(weekday => uses[Int(weekday)] >= max(2, most.ceil_div(2))))
}
