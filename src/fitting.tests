import random
import ./calendar { Weekday, day, days_in, series }
import ./choosing { fresh_pattern }
import ./patterns {
  WeekOfMonth, WeekPair, every_monthly_pattern, every_pattern, on_dates, planned_between, slots,
}

fn label(days: [Day]) -> Text { fresh_pattern(days.sorted())?.label() else "none" }

// These are 2026's first Monday, Tuesday and Thursday after New Year's Day.
const monday = "2026-01-05"
const tuesday = "2026-01-06"
const thursday = "2026-01-08"

test "it takes six release days, over three weeks" {
  expect label([]) == "none"
  expect label(series(monday, 5)) == "none"
  expect label(series(monday, 6)) == "Weekly on Mondays"
  expect label(series(monday, 21, gap: 1)) == "none"
  expect label(series(monday, 22, gap: 1)) == "Daily"
}

test "a stray day isn't evidence" {
  expect label(series(monday, 5) + [day(thursday)]) == "none"
  expect label(series(monday, 6) + [day(thursday)]) == "Weekly on Mondays"
}

test "every set of weekdays is recognized" {
  bits = each(1..128)
  pattern = Pattern.weekly(Weekday.all.filter(weekday => ((bits >> Int(weekday)) & 1) == 1))
  expect fresh_pattern(slots(pattern, day(monday), 30)) == pattern
}

test "every day of the month is recognized, whichever month it is now" {
  pattern = Pattern.monthly_on_date(each(1..32))
  expect fresh_pattern(slots(pattern, day(monday), each(12..24))) == pattern
}

test "one late episode between two short months doesn't cost a show the month's last day" {
  days = slots(:monthly_on_date(31), day("2025-01-01"), 16) + [day("2026-06-01"), day("2026-06-30")]
  expect label(days) == "Last day of the month"
}

test "February's last day counts for a show on any later date" {
  pattern = Pattern.monthly_on_date(each(28..32))
  days = slots(pattern, day("2025-01-01"), 14) + [day("2026-04-02"), day("2026-05-02")]
  expect fresh_pattern(days) == pattern
}

test "every weekday of the month is recognized" {
  pattern = Pattern.monthly_on_weekday(each(WeekOfMonth.all), each(Weekday.all))
  expect fresh_pattern(slots(pattern, day(monday), each(12..24))) == pattern
}

test "a fortnightly show may come back in the other week" {
  days = series(tuesday, 8, gap: 14) + series("2026-06-16", each(1..8), gap: 14)
  expect label(days) == "Every other Tuesday"
  expect fresh_pattern(days) is some(pattern) and pattern.has_slot(day("2026-06-30"))
}

test "a three- or four-weekly show may come back in any week, and keeps step with its return" {
  weeks = each(3, 4)
  var days = series(tuesday, 8, gap: 7 * weeks)
  for size in [4, each(1..8)] {
    back = days[days.size - 1] + 7 * (3 * weeks + each(0..4))
    days.append(List.filled_by(size, i => back + 7 * weeks * i))
    expect fresh_pattern(days) == :every_few_weeks(weeks, days[days.size - 1])
  }
}

test "releases in another season's weeks count toward a three- or four-weekly show's six" {
  weeks = each(3, 4)
  days = series(tuesday, 3, gap: 7 * weeks) + series("2026-06-16", 3, gap: 7 * weeks)
  expect label(days[..5]) == "none"
  expect label(days) == "Every {weeks} weeks on Tuesdays"
}

test "a weekly show is still weekly after a break of any length" {
  back = day("2026-02-09") + 7 * each(2..60)
  days = series(monday, 6) + List.filled_by(each(1, 2, 5, 20), week => back + 7 * week)
  expect label(days) == "Weekly on Mondays"
}

test "a quarter of the episodes may be late, and no more" {
  on_time = series(monday, 24)
  expect label(List.filled_by(24, i => on_time[i] + if i % 4 == 1 { 1 } else { 0 }))
    == "Weekly on Mondays"
  expect label(List.filled_by(24, i => on_time[i] + if i % 3 == 1 { 1 + i % 4 } else { 0 }))
    == "none"
}

test "a daily show may take a week off" {
  expect label(series(monday, 40, gap: 1) + series("2026-02-21", each(1..30), gap: 1)) == "Daily"
}

test "a show that moves to another day loses its label, and then earns a new one" {
  weeks = each(1..30)
  expected = match weeks {
    1..=2 => "Weekly on Tuesdays"
    3..=5 => "none"
    else => "Weekly on Fridays"
  }

  expect label(series(tuesday, 30) + series("2026-08-07", weeks)) == expected
}

test "a steady gap that suits no pattern gets no label" {
  expect label(series(monday, 30, gap: each(3, 10, 20, 22, 35, 91))) == "none"
}

test "a new schedule is found in the latest twelve releases, when the latest six are too untidy" {
  fridays = series("2026-08-07", 11)
  days = series(tuesday, 30) + fridays + [fridays[9] + 2]
  expect label(days.sorted().last_items(6)) == "none"
  expect label(days) == "Weekly on Fridays"
}

test "there may be one extra for every three releases on the pattern" {
  extras = days_in(2026, "02-10 02-18 02-26 02-06")
  expect label(series(monday, 9) + extras[..3]) == "Weekly on Mondays"
  expect label(series(monday, 9) + extras) == "none"
}

test "a gap counts for two missed days at most" {
  // Fourteen releases can afford four missed days. These miss eight in two gaps, or five in three.
  two_gaps = [5, 6, 7, 8, 9, 16, 19, 20, 21, 28, 29, 30, 33, 34]
  three_gaps = [5, 6, 7, 8, 13, 14, 15, 16, 19, 22, 23, 26, 27, 29]
  new_years_eve = day("2025-12-31")
  expect label(two_gaps.map(number => Day(new_years_eve + number))) == "Every weekday"
  expect label(three_gaps.map(number => Day(new_years_eve + number))) == "none"
}

test "of two patterns with as many releases, the one that was missed less wins" {
  // The fourth Friday was missed in August and October, and the last only in May so far.
  days = days_in(2025, "02-28 03-28 04-25 05-23 06-27 07-25 08-29 09-26 10-31 11-28 12-26")
    + days_in(2026, "01-23")
  expect label(days) == "Monthly on the last Friday"
}

test "a tie goes to the pattern of the later release, and then to the fourth week" {
  days = series(tuesday, 8, gap: 14) + days_in(2026, "06-16 06-23")
  expect fresh_pattern(days) == :every_few_weeks(2, day("2026-06-23"))

  fourth_and_last = days_in(2026, "02-27 03-27 04-24 06-26 08-28 09-25")
  expect label(fourth_and_last) == "Monthly on the fourth Friday"
}

test "a new pace holds only while the latest six releases are exact" {
  days = series("2025-06-03", 20, gap: 14) + series("2026-03-03", 7)
  expect label(days) == "Weekly on Tuesdays"
  expect label(days + [day("2026-04-28")]) == "Every other Tuesday"
}

// These 28 years have a year of each length starting on each weekday.
test "six in a row of one monthly pattern are never six in a row of another" {
  var runs = Set<List<Day>>()
  for pattern in every_monthly_pattern() {
    days = slots(pattern, day(monday), 28 * 12 + 5)
    for end in 6..=days.size {
      run = days[end - 6..end]
      expect not runs.has(run) and fresh_pattern(run) == pattern
      runs.add(run)
    }
  }
}

const first_and_third_tuesday = Pattern.twice_monthly_on_weekday(:first_and_third, :tuesday)

test "a young twice-a-month show is fortnightly until its first longer gap" {
  days = slots(first_and_third_tuesday, day("2026-01-01"), 7)
  expect label(days[..6]) == "Every other Tuesday"
  expect label(days) == "Twice a month on the first and third Tuesday"
}

test "a fortnightly show that slips a week can pass for twice a month, until it leaves those days" {
  days = series("2025-10-07", 6, gap: 14) + series(tuesday, 7, gap: 14)
  expect label(days[..each(7..=12)]) == "Twice a month on the first and third Tuesday"
  expect label(days) == "Every other Tuesday"
}

test "only a twice-a-month show's own days count toward its six" {
  days = days_in(2026, "03-03 03-10 03-17 04-07 04-21 05-05")
  expect label(days) == "none"
  expect fresh_pattern(days + [day("2026-05-19")]) == first_and_third_tuesday
}

fn expect_tie(days: [Day], winner: Pattern, loser: Pattern) {
  expect model_accuracy(loser, days) == model_accuracy(winner, days)
  expect fresh_pattern(days) == winner
}

test "a fortnightly pattern wins a tie with twice a month, even if the latest release is off it" {
  days = series(tuesday, 7, gap: 14) + [day("2026-04-07")]
  expect_tie(days, winner: :every_few_weeks(2, day("2026-03-31")), loser: first_and_third_tuesday)
}

test "a tie between pairs of dates goes to the later release, and then to the smaller dates" {
  unsettled = days_in(2026, "01-01 01-15 02-01 02-15 03-01 03-16 04-01 04-16 05-01")
  expect_tie(unsettled, winner: on_dates(1, 15), loser: on_dates(1, 16))
  expect_tie(
    days_in(2025, "12-01") + unsettled + days_in(2026, "05-15 05-16"),
    winner: on_dates(1, 16),
    loser: on_dates(1, 15),
  )

  unsettled_first = days_in(2026, "01-15 02-01 02-15 03-01 03-15 04-02 04-15 05-02 05-15")
  expect_tie(unsettled_first, winner: on_dates(1, 15), loser: on_dates(2, 15))
}

// What follows is a plain model of the rules in NOTES.md. It tries every pattern, and calls none of
// the code that's being tested.

fn model_weekdays(window: [Day]) -> List<Weekday> {
  numbers = window.map(release => Weekday.all[calendar.date(release).weekday() - 1])
  Weekday.all.filter(weekday => {
    uses = numbers.count(used => used == weekday)
    uses > 1 and numbers.all(other => 2 * uses >= numbers.count(used => used == other))
  })
}

fn model_break(pattern: Pattern) -> Int {
  match pattern {
    :weekly([_]) => 28
    :weekly(_) => 14
    :every_few_weeks(2, _) => 42
    :every_few_weeks(3, _) => 63
    :every_few_weeks(4, _) => 84
    :twice_monthly_on_weekday(_, _) | :twice_monthly_on_dates(_) => 42
    else => 80
  }
}

// Returns none if the pattern doesn't fit well enough.
fn model_accuracy(pattern: Pattern, window: [Day]) -> F64? {
  (first, last) = (window[0], window[window.size - 1])
  if not window.last_items(3).any(release => planned_between(pattern, release, release) != []) {
    return none
  }

  // The pattern's own days come first, and then those of each later week that a season could use.
  plans: List<List<Day>> = if pattern is :every_few_weeks(weeks, slot) {
    List.filled_by(weeks, i => planned_between(:every_few_weeks(weeks, slot + 7 * i), first, last))
  } else {
    [planned_between(pattern, first, last)]
  }

  if window.count(release => plans.any(plan => plan.has(release))) < 6 { return none }

  var kept = 0, missed = 0, season = List<Day>()
  for index, release in window {
    season.push(release)
    is_latest = release == last
    if not is_latest and window[index + 1] - release < model_break(pattern) { continue }

    by_use = plans.sorted_by(plan => -season.count(one => plan.has(one)))
    due = if is_latest { plans[0] } else { by_use[0] }
    kept += season.count(one => due.has(one))
    for i in 1..season.size {
      missed += min(2, due.count(slot => season[i - 1] < slot < season[i]))
    }

    if not is_latest { missed += 1 }
    season.clear()
  }

  if 4 * kept < 3 * window.size or 4 * kept < 3 * (kept + missed) { return none }
  F64(kept) / F64(window.size + missed)
}

// Counts the days, up to the latest release, that came at most a week after an earlier one.
fn model_days_covered(window: [Day]) -> Int {
  covered = Set.of(window.flat_map(release => List.filled_by(7, i => release + 1 + i)))
  covered.count(later => later <= window[window.size - 1])
}

// Of two patterns that are as accurate, the one with the lower rank wins.
fn model_rank(pattern: Pattern, window: [Day]) -> List<Int> {
  age = window.reversed().find_where(release => planned_between(pattern, release, release) != [])
    else panic("no release is on the pattern")
  match pattern {
    :weekly(_) => [0]
    :every_few_weeks(2, _) => [1, age, 0]
    :monthly_on_date(number) => [1, age, 1, number]
    :monthly_on_weekday(week, _) => [1, age, 2, Int(week)]
    :every_few_weeks(weeks, _) => [2, age, 0, weeks]
    :twice_monthly_on_weekday(_, _) => [2, age, 1]
    :twice_monthly_on_dates(pair) => [2, age, 2, pair.earlier, pair.later]
  }
}

// Of the slots that could stand for a pattern of every few weeks, `every_pattern` has just one.
fn as_listed(pattern: Pattern) -> Pattern {
  :every_few_weeks(weeks, slot) = pattern else return pattern
  :every_few_weeks(weeks, (slot + 7).floor_mod(7 * weeks) - 7)
}

fn model_best(days: [Day]) -> Pattern? {
  latest = days[days.size - 1]
  gaps = List.filled_by(days.size - 1, i => days[i + 1] - days[i]).last_items(5)
  if gaps == [7, 7, 7, 7, 7] { return :weekly(model_weekdays(days.last_items(6))) }
  if gaps == [21, 21, 21, 21, 21] { return as_listed(:every_few_weeks(3, latest)) }
  if gaps == [28, 28, 28, 28, 28] { return as_listed(:every_few_weeks(4, latest)) }

  run = days.last_items(6)
  for pattern in every_monthly_pattern() {
    if run.size == 6 and planned_between(pattern, run[0], latest) == run { return pattern }
  }

  fitted = model_fitted(days)
  if gaps != [14, 14, 14, 14, 14] { return fitted }
  if fitted is some(pattern)
      and pattern.label().starts_with("Twice a month")
      and planned_between(pattern, latest - 70, latest) == days.last_items(6) {
    return fitted
  }

  as_listed(:every_few_weeks(2, latest))
}

fn model_fitted(days: [Day]) -> Pattern? {
  for size in [24, 12, 6] {
    window = days.last_items(size)
    if window.size < 6 or model_days_covered(window) < 21 { continue }

    usual = model_weekdays(window)
    tried = every_pattern()
      .filter(pattern => if pattern is :weekly(weekdays) { weekdays == usual } else { true })
    if tried.filter_map(pattern => model_accuracy(pattern, window)).max() is some(best) {
      tied = tried.filter(pattern => model_accuracy(pattern, window) == best)
      return tied.min_by(pattern => model_rank(pattern, window))
    }
  }

  none
}

// Returns a show that follows two plans in turn, with skipped, late and extra episodes, and breaks.
fn untidy_show(edit rng: random.Rng) -> List<Day> {
  var days: List<Day> = [day(monday) + rng.below(1500)]
  for _ in 0..2 {
    weekday = Weekday.all[rng.below(7)]
    earlier = rng.between(1, 11)
    plan: Pattern = match rng.below(11) {
      0 => :weekly([weekday])
      1 => :weekly(Weekday.all.filter(other => other == weekday or rng.below(3) == 0))
      2 => :every_few_weeks(2, rng.below(14))
      3 => :monthly_on_date(1 + rng.below(31))
      4 => :monthly_on_date(28 + rng.below(4))
      5 => :every_few_weeks(3, rng.below(21))
      6 => :every_few_weeks(4, rng.below(28))
      7 => :twice_monthly_on_weekday(WeekPair.all[rng.below(2)], weekday)
      8 => on_dates(earlier, earlier + rng.between(10, 20))
      9 => on_dates(rng.between(11, 18), rng.between(28, 31))
      else => :monthly_on_weekday(WeekOfMonth.all[rng.below(5)], weekday)
    }

    untidy_percent = rng.below(50)
    var to_skip = 0
    for slot in slots(plan, days[days.size - 1], 6 + rng.below(30)) {
      if to_skip > 0 {
        to_skip -= 1
      } else if rng.below(100) >= untidy_percent {
        days.push(slot)
      } else {
        match rng.below(4) {
          0 => to_skip = rng.below(5)
          1 => days.push(slot + 1 + rng.below(3))
          2 => days.push(slot + 7)
          else => days.extend([slot, slot + 1 + rng.below(6)])
        }
      }
    }
  }

  Set.of(days).keys().sorted()
}

fn expect_fitted_as_the_rules_say(days: [Day]) {
  expect fresh_pattern(days).map(found => as_listed(found)) == model_best(days)
}

test "an untidy show is fitted as the rules say" {
  var rng = random.new(each(0..20))
  for _ in 0..200 { expect_fitted_as_the_rules_say(untidy_show(edit rng)) }
}

test "a show that posts in bursts is fitted as the rules say" {
  var rng = random.new(each(0..5))
  for _ in 0..100 {
    var days = List<Day>()
    longest_burst = rng.between(2, 12)
    for burst in 0..rng.between(2, 8) {
      first = day(monday) + 70 * burst + rng.below(2)
      days.append(List.filled_by(rng.between(2, longest_burst), i => first + i))
    }

    expect_fitted_as_the_rules_say(days)
  }
}

test "a show that changes its pace is fitted as the rules say, on each release day" {
  var rng = random.new(each(0..10)), days: List<Day> = [day(monday) + rng.below(7)]
  for _ in 0..15 {
    gap = rng.choice([7, 7, 7, 14, 14, 14, 1, 6, 8, 13, 15, 21, 28]) else panic("no gaps")
    for _ in 0..rng.between(1, 20) {
      days.push(days[days.size - 1] + gap)
      expect_fitted_as_the_rules_say(days)
    }
  }
}
