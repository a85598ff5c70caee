// Finds the pattern that a show's latest release days keep to, if there is one.
import ./calendar { Day }
import ./candidates
import ./evidence { days_of_evidence }
import ./patterns { Pattern, is_monthly }
import ./seasons

// How many of the latest release days to fit. The longest window rides out a few odd weeks, and
// the shorter ones find a schedule that has changed.
const windows: [Size; 3] = [24, 12, 6]

// `days` is in order, with no repeats, here and below.
pub fn find_pattern(days: [Day]) -> Pattern? {
  claim if result is some(pattern) {
    days.count(day => pattern.in_any_season().has_slot(day)) >= 6
  }

  claim if result is some(pattern) { days.last_items(3).any(day => pattern.has_slot(day)) }
  claim follows_pace(result, days)
  claim follows_months(result, days)

  // Older releases can't make up for too little evidence among the latest.
  claim if result is not none {
    any size in [24, 12, 6] { days_of_evidence(days.last_items(size)) >= 21 }
  }

  proof monthly_run_has_no_other_pace(days)

  // A show that changes pace keeps hitting its old pattern, so a long window would hide the change.
  pace = steady_pace(days) else return monthly_pace(days) else fit_windows(days)

  // A twice-a-month show can go for months with every gap a fortnight.
  if pace is :every_few_weeks(2, latest) {
    run = days.last_items(evidence.min_release_days)
    rivals = candidates.twice_monthly_patterns_on(latest)
      .filter(rival => run.all(day => rival.has_slot(day)))

    // Most fortnightly runs have no rival, and are spared the cost of fitting.
    if not rivals.is_empty() and fit_windows(days) is some(fitted) and rivals.has(fitted) {
      return fitted
    }
  }

  pace
}

fn fit_windows(days: [Day]) -> Pattern? {
  claim if result is some(pattern) {
    days.count(day => pattern.in_any_season().has_slot(day)) >= 6
  }

  for size in windows {
    window = days.last_items(size)
    if not evidence.is_enough(window) { continue }

    fits = candidates.for_window(window).filter_map(pattern => measure(pattern, window))
    convincing = fits.filter(fit => fit.is_convincing(window))
    if convincing.max_by(fit => fit.accuracy()) is some(best) { return best.pattern }
  }

  none
}

// Returns the pattern of the latest six release days, if they're evenly one to four weeks apart.
fn steady_pace(days: [Day]) -> Pattern? {
  claim if result is some(pattern) {
    days.count(day => pattern.in_any_season().has_slot(day)) >= 6
  }

  if days.size < evidence.min_release_days { return none }

  run = days.last_items(evidence.min_release_days)
  gap = run[1] - run[0]
  for i in 2..run.size {
    if run[i] - run[i - 1] != gap { return none }
  }

  latest = run[run.size - 1]
  match gap {
    7 => Pattern.weekly([calendar.weekday(latest)])
    14 | 21 | 28 => Pattern.every_few_weeks(gap / 7, latest)
    else => none
  }
}

// Returns the monthly pattern that the latest six release days are six in a row of. There can't be
// two: any six months include one with five Mondays, say, whose fourth isn't its last.
fn monthly_pace(days: [Day]) -> Pattern? {
  claim follows_months(result, days)
  claim if result is some(pattern) {
    ends_monthly(days, pattern)
      and days.count(day => pattern.in_any_season().has_slot(day)) >= 6
      and pattern.has_slot(days[days.size - 1])
      and days_of_evidence(days.last_items(6)) >= 21
  }

  proof monthly_run_has_no_other_pace(days)

  if days.size < evidence.min_release_days { return none }

  run = days.last_items(evidence.min_release_days)
  candidates.monthly_patterns_on(run[0]).first_where(pattern => are_in_a_row(run, pattern))
}

// Returns whether each day but the first is the pattern's next after the one before.
fn are_in_a_row(days: [Day], pattern: Pattern) -> Bool {
  claim result == every i in 1..days.size { pattern.slot_after(days[i - 1]) == days[i] }

  for i in 1..days.size {
    // Most days aren't slots at all, which is much quicker to find out.
    if not pattern.has_slot(days[i]) or pattern.slot_after(days[i - 1]) != days[i] { return false }
  }

  true
}

pub spec fn ends_at_pace(days: [Day], gap: Int) -> Bool {
  days.size >= 6 and every i in days.size - 5..days.size { days[i] - days[i - 1] == gap }
}

pub spec fn ends_twice_monthly(days: [Day], pattern: Pattern) -> Bool {
  pattern.is_twice_monthly() and days.last_items(6).all(day => pattern.has_slot(day))
}

// Returns whether the latest six release days are six in a row of a monthly pattern.
pub spec fn ends_monthly(days: [Day], pattern: Pattern) -> Bool {
  is_monthly(pattern)
    and days.size >= 6
    and pattern.has_slot(days[days.size - 6])
    and every i in days.size - 5..days.size { pattern.slot_after(days[i - 1]) == days[i] }
}

pub spec fn follows_months(found: Pattern?, days: [Day]) -> Bool {
  every monthly: Pattern {
    if ends_monthly(days, monthly) { found is some(pattern) and ends_monthly(days, pattern) }
  }
}

pub spec fn ends_with_long_gaps(days: [Day]) -> Bool {
  days.size >= 6 and every i in days.size - 5..days.size { days[i] - days[i - 1] >= 28 }
}

// So a monthly run can't clash with a steady pace, or with a weekly show's comeback.
pub proof fn monthly_run_has_no_other_pace(days: [Day]) {
  claim every pattern: Pattern {
    if ends_monthly(days, pattern) { ends_with_long_gaps(days) and not ends_at_pace(days, 28) }
  } by {
    prove every i in days.size - 5..days.size { days[i] - days[i - 1] >= 28 } by {
      patterns.monthly_slots_are_far_apart(pattern, days[i - 1], days[i])
    }

    if ends_at_pace(days, 28) {
      patterns.four_weekly_is_not_monthly(pattern, days[days.size - 6])
    }
  }
}

pub spec fn follows_pace(found: Pattern?, days: [Day]) -> Bool {
  if ends_at_pace(days, 7) {
    found == Pattern.weekly([calendar.weekday(days[days.size - 1])])
  } else if ends_at_pace(days, 14) {
    found == Pattern.every_few_weeks(2, days[days.size - 1])
      or (found is some(pattern) and ends_twice_monthly(days, pattern))
  } else if ends_at_pace(days, 21) {
    found == Pattern.every_few_weeks(3, days[days.size - 1])
  } else if ends_at_pace(days, 28) {
    found == Pattern.every_few_weeks(4, days[days.size - 1])
  } else {
    true
  }
}

pub proof fn monthly_run_is_enough_evidence(days: [Day]) {
  require days.is_sorted()

  claim every pattern: Pattern {
    if ends_monthly(days, pattern) { days_of_evidence(days) >= 21 }
  }

  monthly_run_has_no_other_pace(days)
}

// Three quarters of the releases have to be on a slot, and three quarters of the slots filled.
fn is_three_quarters(hits: Int, misses: Int) -> Bool { hits >= 3 * misses }

data Fit {
  pattern: Pattern,
  kept: Int = 0,    // release days on a slot
  strays: Int = 0,  // other release days
  missed: Int = 0,  // slots with no release
}

fn Fit.is_convincing(self, days: [Day]) -> Bool {
  count_on_slots(@pattern.in_any_season(), days) >= evidence.min_release_days
    and count_on_slots(@pattern, days.last_items(candidates.strays_to_drop)) > 0
    and is_three_quarters(@kept, @strays)
    and is_three_quarters(@kept, @missed)
}

fn Fit.accuracy(self) -> F64 { F64(@kept) / F64(@kept + @strays + @missed) }

// A break counts as one missed slot however long it is, so a summer off costs a weekly show little.
// It can't be free, or a monthly show would pass for a weekly one with very short seasons.
// Most candidates are hopeless, so this returns none as soon as one can't be convincing.
fn measure(pattern: Pattern, days: [Day]) -> Fit? {
  if has_too_many_strays(pattern.in_any_season(), days) { return none }

  all_seasons = seasons.split(days, pattern)
  var fit = Fit { pattern, missed: all_seasons.size - 1 }
  if fit.has_missed_too_many(days) { return none }

  for index, season in all_seasons {
    is_latest = index == all_seasons.size - 1
    followed = if is_latest { pattern } else { realigned(pattern, season) }
    kept = count_on_slots(followed, season)
    fit.kept += kept
    fit.strays += season.size - kept
    for i in 1..season.size {
      fit.missed += missed_between(followed, season[i - 1], season[i])
      if fit.has_missed_too_many(days) { return none }
    }
  }

  fit
}

fn has_too_many_strays(pattern: Pattern, days: [Day]) -> Bool {
  var strays = 0
  for day in days {
    if not pattern.has_slot(day) { strays += 1 }
    if not is_three_quarters(days.size - strays, strays) { return true }
  }

  false
}

// Returns whether too few slots would be filled even if every release were on one.
fn Fit.has_missed_too_many(self, days: [Day]) -> Bool { not is_three_quarters(days.size, @missed) }

fn count_on_slots(pattern: Pattern, days: [Day]) -> Int { days.count(day => pattern.has_slot(day)) }

// An earlier season of a show that posts every few weeks may have used other weeks.
fn realigned(pattern: Pattern, season: [Day]) -> Pattern {
  :every_few_weeks(weeks, slot) = pattern else return pattern
  var best = pattern
  for shift in 1..weeks {
    other = Pattern.every_few_weeks(weeks, (slot + 7 * shift).floor_mod(7 * weeks))
    if count_on_slots(other, season) > count_on_slots(best, season) { best = other }
  }

  best
}

// One gap counts for two slots at most, so that a week's holiday doesn't sink a daily show.
fn missed_between(pattern: Pattern, release: Day, next_release: Day) -> Int {
  var missed = 0
  for day in release + 1..next_release {
    if pattern.has_slot(day) { missed += 1 }
  }

  min(missed, 2)
}
