// Six releases in a row of a pattern settle a show's pace, whatever came earlier. A show that
// changes pace keeps hitting its old pattern, so fitting alone would be slow to see the change.
import ./calendar { Day }
import ./candidates
import ./evidence { days_of_evidence }
import ./fitting
import ./patterns { Pattern, is_monthly }

// Returns the pattern that the latest six release days settle, if there is one. `days` is in order,
// with no repeats, here and below.
pub fn six_in_a_row(days: [Day]) -> Pattern? {
  claim follows_pace(result, days)
  claim follows_months(result, days)

  // Such a run is enough evidence by itself.
  claim if result is some(pattern) {
    days.count(day => pattern.in_any_season().has_slot(day)) >= 6
      and pattern.has_slot(days[days.size - 1])
      and days_of_evidence(days.last_items(6)) >= 21
  }

  proof monthly_run_has_no_other_pace(days)

  if days.size < evidence.min_release_days { return none }

  run = days.last_items(evidence.min_release_days)
  latest = run[run.size - 1]
  match common_gap(run) {
    some(7) => Pattern.weekly([calendar.weekday(latest)])
    some(14) => twice_monthly_rival(days, run) else Pattern.every_few_weeks(2, latest)
    some(21) => Pattern.every_few_weeks(3, latest)
    some(28) => Pattern.every_few_weeks(4, latest)
    else => monthly_pattern(days)
  }
}

// Returns none if the gaps differ.
fn common_gap(run: [Day]) -> Int? {
  gap = run[1] - run[0]
  for i in 2..run.size {
    if run[i] - run[i - 1] != gap { return none }
  }

  gap
}

// A twice-a-month show can go for months with every gap a fortnight. It keeps its pattern if that's
// the one that fits best, and the whole run is on it.
fn twice_monthly_rival(days: [Day], run: [Day]) -> Pattern? {
  rivals = candidates.twice_monthly_patterns_on(run[run.size - 1])
    .filter(rival => run.all(day => rival.has_slot(day)))

  // Most fortnightly runs have no rival, and are spared the cost of fitting.
  if rivals.is_empty() { return none }

  fitted = try fitting.best_pattern(days)
  if rivals.has(fitted) { fitted } else { none }
}

// Returns the monthly pattern that the latest six release days are six in a row of. There can't be
// two: any six months include one with five Mondays, say, whose fourth isn't its last.
fn monthly_pattern(days: [Day]) -> Pattern? {
  require days.size >= 6
  claim follows_months(result, days)
  claim if result is some(pattern) {
    ends_monthly(days, pattern)
      and days.count(day => pattern.in_any_season().has_slot(day)) >= 6
      and pattern.has_slot(days[days.size - 1])
      and days_of_evidence(days.last_items(6)) >= 21
  }

  proof monthly_run_has_no_other_pace(days)

  run = days.last_items(evidence.min_release_days)
  candidates.monthly_patterns_on(run[0]).first_where(pattern => are_in_a_row(run, pattern))
}

// Returns whether each day but the first is the pattern's next after the one before.
fn are_in_a_row(days: [Day], pattern: Pattern) -> Bool {
  claim result == every i in 1..days.size { pattern.slot_after(days[i - 1]) == days[i] }

  for i in 1..days.size {
    // Most days aren't slots at all, which is much quicker to find out.
    if not pattern.has_slot(days[i]) or pattern.slot_after(days[i - 1]) != days[i] { return false }
  }

  true
}

pub spec fn follows_pace(found: Pattern?, days: [Day]) -> Bool {
  if ends_at_pace(days, 7) {
    found == Pattern.weekly([calendar.weekday(days[days.size - 1])])
  } else if ends_at_pace(days, 14) {
    found == Pattern.every_few_weeks(2, days[days.size - 1])
      or (found is some(pattern) and ends_twice_monthly(days, pattern))
  } else if ends_at_pace(days, 21) {
    found == Pattern.every_few_weeks(3, days[days.size - 1])
  } else if ends_at_pace(days, 28) {
    found == Pattern.every_few_weeks(4, days[days.size - 1])
  } else {
    true
  }
}

pub spec fn follows_months(found: Pattern?, days: [Day]) -> Bool {
  every monthly: Pattern {
    if ends_monthly(days, monthly) { found is some(pattern) and ends_monthly(days, pattern) }
  }
}

pub spec fn ends_at_pace(days: [Day], gap: Int) -> Bool {
  days.size >= 6 and every i in days.size - 5..days.size { days[i] - days[i - 1] == gap }
}

pub spec fn ends_twice_monthly(days: [Day], pattern: Pattern) -> Bool {
  pattern.is_twice_monthly() and days.last_items(6).all(day => pattern.has_slot(day))
}

// Returns whether the latest six release days are six in a row of a monthly pattern.
pub spec fn ends_monthly(days: [Day], pattern: Pattern) -> Bool {
  is_monthly(pattern)
    and days.size >= 6
    and pattern.has_slot(days[days.size - 6])
    and every i in days.size - 5..days.size { pattern.slot_after(days[i - 1]) == days[i] }
}

pub spec fn ends_with_long_gaps(days: [Day]) -> Bool {
  days.size >= 6 and every i in days.size - 5..days.size { days[i] - days[i - 1] >= 28 }
}

// So a monthly run can't clash with a steady pace, or with a weekly show's comeback.
pub proof fn monthly_run_has_no_other_pace(days: [Day]) {
  claim every pattern: Pattern {
    if ends_monthly(days, pattern) { ends_with_long_gaps(days) and not ends_at_pace(days, 28) }
  } by {
    prove every i in days.size - 5..days.size { days[i] - days[i - 1] >= 28 } by {
      patterns.monthly_slots_are_far_apart(pattern, days[i - 1], days[i])
    }

    if ends_at_pace(days, 28) {
      patterns.four_weekly_is_not_monthly(pattern, days[days.size - 6])
    }
  }
}

pub proof fn monthly_run_is_enough_evidence(days: [Day]) {
  require days.is_sorted()

  claim every pattern: Pattern {
    if ends_monthly(days, pattern) { days_of_evidence(days) >= 21 }
  }

  monthly_run_has_no_other_pace(days)
}
