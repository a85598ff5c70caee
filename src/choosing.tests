import random
import ./calendar { Weekday, day }
import ./patterns {
  WeekOfMonth, WeekPair, every_monthly_pattern, every_pattern, on_dates, planned_between, slots,
}

// The tests of evidence, paces and fitting share this helper and the constants below it.
pub fn label(days: [Day]) -> Text { fresh_pattern(days.sorted())?.label() else "none" }

// These are 2026's first Monday, Tuesday and Thursday after New Year's Day.
pub const monday = "2026-01-05"
pub const tuesday = "2026-01-06"
pub const thursday = "2026-01-08"

pub const first_and_third_tuesday = Pattern.twice_monthly_on_weekday(:first_and_third, :tuesday)

// What follows is a plain model of the rules in README.md and NOTES.md. It tries every pattern, and
// calls none of the code that's being tested.

fn model_weekdays(window: [Day]) -> List<Weekday> {
  numbers = window.map(release => Weekday.all[calendar.date(release).weekday() - 1])
  Weekday.all.filter(weekday => {
    uses = numbers.count(used => used == weekday)
    uses > 1 and numbers.all(other => 2 * uses >= numbers.count(used => used == other))
  })
}

fn model_break(pattern: Pattern) -> Int {
  match pattern {
    :weekly([_]) => 28
    :weekly(_) => 14
    :every_few_weeks(2, _) => 42
    :every_few_weeks(3, _) => 63
    :every_few_weeks(4, _) => 84
    :twice_monthly_on_weekday(_, _) | :twice_monthly_on_dates(_) => 42
    else => 80
  }
}

// Returns none if the pattern doesn't fit well enough.
pub fn model_accuracy(pattern: Pattern, window: [Day]) -> F64? {
  (first, last) = (window[0], window[window.size - 1])
  if not window.last_items(3).any(release => planned_between(pattern, release, release) != []) {
    return none
  }

  // The pattern's own days come first, and then those of each later week that a season could use.
  plans: List<List<Day>> = if pattern is :every_few_weeks(weeks, slot) {
    List.filled_by(weeks, i => planned_between(:every_few_weeks(weeks, slot + 7 * i), first, last))
  } else {
    [planned_between(pattern, first, last)]
  }

  if window.count(release => plans.any(plan => plan.has(release))) < 6 { return none }

  var kept = 0, missed = 0, season = List<Day>()
  for index, release in window {
    season.push(release)
    is_latest = release == last
    if not is_latest and window[index + 1] - release < model_break(pattern) { continue }

    by_use = plans.sorted_by(plan => -season.count(one => plan.has(one)))
    due = if is_latest { plans[0] } else { by_use[0] }
    kept += season.count(one => due.has(one))
    for i in 1..season.size {
      missed += min(2, due.count(slot => season[i - 1] < slot < season[i]))
    }

    if not is_latest { missed += 1 }
    season.clear()
  }

  if 4 * kept < 3 * window.size or 4 * kept < 3 * (kept + missed) { return none }
  F64(kept) / F64(window.size + missed)
}

// Counts the days, up to the latest release, that came at most a week after an earlier one.
fn model_days_covered(window: [Day]) -> Int {
  covered = Set.of(window.flat_map(release => List.filled_by(7, i => release + 1 + i)))
  covered.count(later => later <= window[window.size - 1])
}

// Of two patterns that are as accurate, the one with the lower rank wins.
fn model_rank(pattern: Pattern, window: [Day]) -> List<Int> {
  age = window.reversed().find_where(release => planned_between(pattern, release, release) != [])
    else panic("no release is on the pattern")
  match pattern {
    :weekly(_) => [0]
    :every_few_weeks(2, _) => [1, age, 0]
    :monthly_on_date(number) => [1, age, 1, number]
    :monthly_on_weekday(week, _) => [1, age, 2, Int(week)]
    :every_few_weeks(weeks, _) => [2, age, 0, weeks]
    :twice_monthly_on_weekday(_, _) => [2, age, 1]
    :twice_monthly_on_dates(pair) => [2, age, 2, pair.earlier, pair.later]
  }
}

// Of the slots that could stand for a pattern of every few weeks, `every_pattern` has just one.
fn as_listed(pattern: Pattern) -> Pattern {
  :every_few_weeks(weeks, slot) = pattern else return pattern
  :every_few_weeks(weeks, (slot + 7).floor_mod(7 * weeks) - 7)
}

fn model_best(days: [Day]) -> Pattern? {
  latest = days[days.size - 1]
  gaps = List.filled_by(days.size - 1, i => days[i + 1] - days[i]).last_items(5)
  if gaps == [7, 7, 7, 7, 7] { return :weekly(model_weekdays(days.last_items(6))) }
  if gaps == [21, 21, 21, 21, 21] { return as_listed(:every_few_weeks(3, latest)) }
  if gaps == [28, 28, 28, 28, 28] { return as_listed(:every_few_weeks(4, latest)) }

  run = days.last_items(6)
  for pattern in every_monthly_pattern() {
    if run.size == 6 and planned_between(pattern, run[0], latest) == run { return pattern }
  }

  fitted = model_fitted(days)
  if gaps != [14, 14, 14, 14, 14] { return fitted }
  if fitted is some(pattern)
      and pattern.label().starts_with("Twice a month")
      and planned_between(pattern, latest - 70, latest) == days.last_items(6) {
    return fitted
  }

  as_listed(:every_few_weeks(2, latest))
}

fn model_fitted(days: [Day]) -> Pattern? {
  for size in [24, 12, 6] {
    window = days.last_items(size)
    if window.size < 6 or model_days_covered(window) < 21 { continue }

    usual = model_weekdays(window)
    tried = every_pattern()
      .filter(pattern => if pattern is :weekly(weekdays) { weekdays == usual } else { true })
    if tried.filter_map(pattern => model_accuracy(pattern, window)).max() is some(best) {
      tied = tried.filter(pattern => model_accuracy(pattern, window) == best)
      return tied.min_by(pattern => model_rank(pattern, window))
    }
  }

  none
}

// Returns a show that follows two plans in turn, with skipped, late and extra episodes, and breaks.
fn untidy_show(edit rng: random.Rng) -> List<Day> {
  var days: List<Day> = [day(monday) + rng.below(1500)]
  for _ in 0..2 {
    weekday = Weekday.all[rng.below(7)]
    earlier = rng.between(1, 11)
    plan: Pattern = match rng.below(11) {
      0 => :weekly([weekday])
      1 => :weekly(Weekday.all.filter(other => other == weekday or rng.below(3) == 0))
      2 => :every_few_weeks(2, rng.below(14))
      3 => :monthly_on_date(1 + rng.below(31))
      4 => :monthly_on_date(28 + rng.below(4))
      5 => :every_few_weeks(3, rng.below(21))
      6 => :every_few_weeks(4, rng.below(28))
      7 => :twice_monthly_on_weekday(WeekPair.all[rng.below(2)], weekday)
      8 => on_dates(earlier, earlier + rng.between(10, 20))
      9 => on_dates(rng.between(11, 18), rng.between(28, 31))
      else => :monthly_on_weekday(WeekOfMonth.all[rng.below(5)], weekday)
    }

    untidy_percent = rng.below(50)
    var to_skip = 0
    for slot in slots(plan, days[days.size - 1], 6 + rng.below(30)) {
      if to_skip > 0 {
        to_skip -= 1
      } else if rng.below(100) >= untidy_percent {
        days.push(slot)
      } else {
        match rng.below(4) {
          0 => to_skip = rng.below(5)
          1 => days.push(slot + 1 + rng.below(3))
          2 => days.push(slot + 7)
          else => days.extend([slot, slot + 1 + rng.below(6)])
        }
      }
    }
  }

  Set.of(days).keys().sorted()
}

fn expect_fitted_as_the_rules_say(days: [Day]) {
  expect fresh_pattern(days).map(found => as_listed(found)) == model_best(days)
}

test "an untidy show is fitted as the rules say" {
  var rng = random.new(each(0..20))
  for _ in 0..200 { expect_fitted_as_the_rules_say(untidy_show(edit rng)) }
}

test "a show that posts in bursts is fitted as the rules say" {
  var rng = random.new(each(0..5))
  for _ in 0..100 {
    var days = List<Day>()
    longest_burst = rng.between(2, 12)
    for burst in 0..rng.between(2, 8) {
      first = day(monday) + 70 * burst + rng.below(2)
      days.append(List.filled_by(rng.between(2, longest_burst), i => first + i))
    }

    expect_fitted_as_the_rules_say(days)
  }
}

test "a show that changes its pace is fitted as the rules say, on each release day" {
  var rng = random.new(each(0..10)), days: List<Day> = [day(monday) + rng.below(7)]
  for _ in 0..15 {
    gap = rng.choice([7, 7, 7, 14, 14, 14, 1, 6, 8, 13, 15, 21, 28]) else panic("no gaps")
    for _ in 0..rng.between(1, 20) {
      days.push(days[days.size - 1] + gap)
      expect_fitted_as_the_rules_say(days)
    }
  }
}
