import random
import ./calendar { day, series }
import ./patterns { every_monthly_pattern, every_pattern, slots }

pub fn summary(days: [Day], today: Str) -> Text {
  found = forecast(History(days, day(today)))
  next_day = found.next_day() else return found.label()
  "{found.label()}: {calendar.date(next_day)}"
}

test "a weekly show, through its summer off" {
  days = series("2026-01-05", 26) + series("2026-09-07", 10)
  expect summary(days, "2026-02-08") == "Too few releases"
  expect summary(days, "2026-02-09") == "Weekly on Mondays: 2026-02-16"
  expect summary(days, "2026-08-01") == "Weekly on Mondays, on a break"
  expect summary(days, "2026-09-07") == "Weekly on Mondays: 2026-09-14"
  expect summary(days, "2027-11-09") == "Weekly on Mondays, on a break"
  expect summary(days, "2027-11-10") == "Inactive"
}

test "a fortnightly show whose seasons start in either week" {
  days = ["2025-01-07", "2025-07-01", "2025-12-23"].flat_map(first => series(first, 6, gap: 14))
  expect summary(days, "2025-12-23") == "Every other Tuesday, in season: 2026-01-06"
  expect summary(days, "2026-03-03") == "Every other Tuesday, between seasons: 2026-06-16"
}

test "a three-weekly show whose seasons start in any week" {
  days = ["2025-01-07", "2025-07-08", "2026-01-06"].flat_map(first => series(first, 5, gap: 21))
  expect summary(days, "2026-01-06") == "Every 3 weeks on Tuesdays, in season: 2026-01-27"
  expect summary(days, "2026-03-31") == "Every 3 weeks on Tuesdays, between seasons: 2026-07-07"
}

test "a monthly show that skips July and August" {
  first_fridays = slots(:monthly_on_weekday(:first, :friday), day("2023-08-31"), 48)
  days = first_fridays.filter(friday => calendar.date(friday).month is not 7 | 8)
  expect summary(days, "2026-05-20") == "Monthly on the first Friday, in season: 2026-06-05"
  expect summary(days, "2026-06-05") == "Monthly on the first Friday, between seasons: 2026-09-04"
}

test "six releases a fortnight apart leave a show twice a month, while they're all on its days" {
  days = slots(:twice_monthly_on_weekday(:first_and_third, :tuesday), day("2025-06-30"), 18)
  expect summary(days, "2026-03-17") == "Twice a month on the first and third Tuesday: 2026-04-07"
  expect summary(days + [day("2026-03-31")], "2026-03-31") == "Every other Tuesday: 2026-04-14"
}

test "a late episode doesn't move the next one" {
  days = series("2026-01-05", 10) + [day("2026-03-18")]
  expect summary(days, "2026-03-18") == "Weekly on Mondays: 2026-03-23"
}

test "a rough date is withdrawn when it comes, and three gaps of quiet are a break" {
  days = series("2026-04-16", 6, gap: 10)
  expect summary(days, "2026-06-04") == "Too few releases"
  expect summary(days, each("2026-06-05", "2026-06-14")) == "About every 10 days: 2026-06-15"
  expect summary(days, each("2026-06-15", "2026-06-16", "2026-07-04")) == "About every 10 days"
  expect summary(days, each("2026-07-05", "2027-06-05")) == "About every 10 days, on a break"
  expect summary(days, "2027-06-06") == "Inactive"
}

test "a slow rough schedule ends after a silent year, before its break or even its date" {
  days = series("2020-01-01", 6, gap: 400)
  expect summary(days, "2026-06-23") == "About every 400 days: 2026-07-28"
  expect summary(days, "2026-06-24") == "Inactive"
}

test "fifty episodes on two days aren't evidence" {
  days = series("2026-01-05", 25, gap: 0) + series("2026-02-02", 25, gap: 0)
  expect summary(days, "2026-02-03") == "Too few releases"
}

type DayOfBurst = Int where 0 <= it <= 6

test "two busy weeks are never enough, whatever the time between them or since" (
  first_week: List<DayOfBurst>,
  second_week: List<DayOfBurst>,
  apart: u16,
  quiet: u16,
) {
  days = first_week.map(offset => Day(offset)) + second_week.map(offset => Day(offset + apart))
  expect forecast(History(days, Int(apart) + 6 + quiet)) is :too_little_evidence
}

test "the calendar's ends" {
  expect summary(series("0000-01-03", 6), "0000-02-07") == "Weekly on Mondays: 0000-02-14"
  expect summary(series("9999-11-22", 6), "9999-12-31") == "Weekly on Mondays"
  expect summary(series("0000-01-03", 6) + [calendar.last_day], "9999-12-31")
    == "Weekly on Mondays, on a break"
  expect summary(series("9999-11-01", 6, gap: 10), "9999-12-22")
    == "About every 10 days: 9999-12-31"
  expect summary(series("9999-11-02", 6, gap: 10), "9999-12-22") == "About every 10 days"
}

test "shows that release at random are seldom given a pattern" {
  var rng = random.new(1), promised = 0
  longest_gap = each(6, 14, 28, 60)
  for _ in 0..500 {
    var days: List<Day> = [0]
    for i in 0..rng.between(5, 40) { days.push(days[i] + rng.between(1, longest_gap)) }
    if forecast(History(days, days[days.size - 1])) is :scheduled(_) { promised += 1 }
  }

  expect promised <= 5
}

type Count = Int where 12 <= it <= 40
type Wait = Int where 0 <= it <= 13

test "a show that keeps any pattern exactly is predicted exactly" (
  pattern: Pattern,
  start: u16,
  count: Count,
  wait: Wait,
) {
  days = slots(pattern, start, count * 3)
  today = days[days.size - 1] + wait
  expect forecast(History(days, today)).next_day() == slots(pattern, today, 1)[0]
}

// Three years of first days put a leap day everywhere that it can be in a window, and nowhere.
test "twelve exact releases are enough for twice a month, or every two, three or four weeks" {
  pattern =
    each(every_pattern().filter(one => one.is_twice_monthly() or one is :every_few_weeks(_, _)))
  days = slots(pattern, day("2022-12-31"), 72 + 25)
  for first in 0..72 {
    for end in first + 12..=first + 25 {
      found = forecast(History(days[first..end], days[end - 1]))
      expect found.label() == pattern.label() and found.next_day() == days[end]
    }
  }
}

test "six in a row of a monthly pattern get its label and date, whatever came earlier" (
  earlier: Pattern,
  start: u16,
  count: Count,
) {
  before = slots(earlier, start, count)
  for monthly in every_monthly_pattern() {
    run = slots(monthly, before[count - 1], 7)
    found = forecast(History(before + run, run[5]))
    expect found.label() == monthly.label() and found.next_day() == run[6]
  }
}

// Weekdays fall on the same dates again after 28 years, and leap days after four.
test "a show that takes the same months off each year is promised back from its third finale on" {
  pattern = each(every_monthly_pattern() + every_pattern().filter(one => one.is_twice_monthly()))
  years = 2 + if pattern is :monthly_on_date(_) | :twice_monthly_on_dates(_) { 4 } else { 28 }
  per_month = if pattern.is_twice_monthly() { 2 } else { 1 }
  planned = slots(pattern, day("2022-12-31"), (years + 1) * 12 * per_month)
  for first_month in 0..12 {
    for months_off in 2..=6 {
      var days = List<Day>()
      for year in 0..years {
        ahead = planned[(12 * year + first_month) * per_month..]
        days.extend(ahead[..(12 - months_off) * per_month])
        if year >= 2 {
          expect_finale_and_return(days, pattern, back: ahead[12 * per_month])
        }
      }
    }
  }
}

fn expect_finale_and_return(days: [Day], pattern: Pattern, back: Day) {
  finale = days[days.size - 1]
  expect not seasons.outlook(days[..days.size - 1], pattern, finale - 1).is_on_break
  for today in [finale, Day(back - 1)] {
    found = forecast(History(days, today))
    expect found.label() == "{pattern.label()}, between seasons" and found.next_day() == back
  }
}

// Generated numbers seldom make a pattern, so histories are built from runs of these gaps.
table Gap      | days: Int {
  same_day     | 0
  one_day      | 1
  early_week   | 6
  week         | 7
  fortnight    | 14
  three_weeks  | 21
  four_weeks   | 28
  month        | 31
  summer       | 77
  long_silence | 400
}

type Repeats = Int where 1 <= it <= 10

test "any mix of gaps gets a forecast, and nothing is promised after a silent year" (
  runs: List<(Gap, Repeats)>,
  quiet: Gap,
) {
  var days: List<Day> = [0]
  for (gap, repeats) in runs {
    for _ in 0..repeats { days.push(days[days.size - 1] + gap.days) }
  }

  found = forecast(History(days, days[days.size - 1] + quiet.days))
  if quiet is :long_silence { expect found is :inactive | :too_little_evidence }
}
