import ./calendar { Weekday, day, days_in, series }
import ./choosing { first_and_third_tuesday, fresh_pattern, label, model_accuracy, monday, tuesday }
import ./patterns { WeekOfMonth, on_dates, slots }

test "every set of weekdays is recognized" {
  bits = each(1..128)
  pattern = Pattern.weekly(Weekday.all.filter(weekday => ((bits >> Int(weekday)) & 1) == 1))
  expect fresh_pattern(slots(pattern, day(monday), 30)) == pattern
}

test "every day of the month is recognized, whichever month it is now" {
  pattern = Pattern.monthly_on_date(each(1..32))
  expect fresh_pattern(slots(pattern, day(monday), each(12..24))) == pattern
}

test "one late episode between two short months doesn't cost a show the month's last day" {
  days = slots(:monthly_on_date(31), day("2025-01-01"), 16) + [day("2026-06-01"), day("2026-06-30")]
  expect label(days) == "Last day of the month"
}

test "February's last day counts for a show on any later date" {
  pattern = Pattern.monthly_on_date(each(28..32))
  days = slots(pattern, day("2025-01-01"), 14) + [day("2026-04-02"), day("2026-05-02")]
  expect fresh_pattern(days) == pattern
}

test "every weekday of the month is recognized" {
  pattern = Pattern.monthly_on_weekday(each(WeekOfMonth.all), each(Weekday.all))
  expect fresh_pattern(slots(pattern, day(monday), each(12..24))) == pattern
}

test "a fortnightly show may come back in the other week" {
  days = series(tuesday, 8, gap: 14) + series("2026-06-16", each(1..8), gap: 14)
  expect label(days) == "Every other Tuesday"
  expect fresh_pattern(days) is some(pattern) and pattern.has_slot(day("2026-06-30"))
}

test "a three- or four-weekly show may come back in any week, and keeps step with its return" {
  weeks = each(3, 4)
  var days = series(tuesday, 8, gap: 7 * weeks)
  for size in [4, each(1..8)] {
    back = days[days.size - 1] + 7 * (3 * weeks + each(0..4))
    days.append(List.filled_by(size, i => back + 7 * weeks * i))
    expect fresh_pattern(days) == :every_few_weeks(weeks, days[days.size - 1])
  }
}

test "releases in another season's weeks count toward a three- or four-weekly show's six" {
  weeks = each(3, 4)
  days = series(tuesday, 3, gap: 7 * weeks) + series("2026-06-16", 3, gap: 7 * weeks)
  expect label(days[..5]) == "none"
  expect label(days) == "Every {weeks} weeks on Tuesdays"
}

test "a weekly show is still weekly after a break of any length" {
  back = day("2026-02-09") + 7 * each(2..60)
  days = series(monday, 6) + List.filled_by(each(1, 2, 5, 20), week => back + 7 * week)
  expect label(days) == "Weekly on Mondays"
}

test "a quarter of the episodes may be late, and no more" {
  on_time = series(monday, 24)
  expect label(List.filled_by(24, i => on_time[i] + if i % 4 == 1 { 1 } else { 0 }))
    == "Weekly on Mondays"
  expect label(List.filled_by(24, i => on_time[i] + if i % 3 == 1 { 1 + i % 4 } else { 0 }))
    == "none"
}

test "a daily show may take a week off" {
  expect label(series(monday, 40, gap: 1) + series("2026-02-21", each(1..30), gap: 1)) == "Daily"
}

test "a show that moves to another day loses its label, and then earns a new one" {
  weeks = each(1..30)
  expected = match weeks {
    1..=2 => "Weekly on Tuesdays"
    3..=5 => "none"
    else => "Weekly on Fridays"
  }

  expect label(series(tuesday, 30) + series("2026-08-07", weeks)) == expected
}

test "a steady gap that suits no pattern gets no label" {
  expect label(series(monday, 30, gap: each(3, 10, 20, 22, 35, 91))) == "none"
}

test "a new schedule is found in the latest twelve releases, when the latest six are too untidy" {
  fridays = series("2026-08-07", 11)
  days = series(tuesday, 30) + fridays + [fridays[9] + 2]
  expect label(days.sorted().last_items(6)) == "none"
  expect label(days) == "Weekly on Fridays"
}

test "there may be one extra for every three releases on the pattern" {
  extras = days_in(2026, "02-10 02-18 02-26 02-06")
  expect label(series(monday, 9) + extras[..3]) == "Weekly on Mondays"
  expect label(series(monday, 9) + extras) == "none"
}

test "a gap counts for two missed days at most" {
  // Fourteen releases can afford four missed days. These miss eight in two gaps, or five in three.
  two_gaps = [5, 6, 7, 8, 9, 16, 19, 20, 21, 28, 29, 30, 33, 34]
  three_gaps = [5, 6, 7, 8, 13, 14, 15, 16, 19, 22, 23, 26, 27, 29]
  new_years_eve = day("2025-12-31")
  expect label(two_gaps.map(number => Day(new_years_eve + number))) == "Every weekday"
  expect label(three_gaps.map(number => Day(new_years_eve + number))) == "none"
}

test "of two patterns with as many releases, the one that was missed less wins" {
  // The fourth Friday was missed in August and October, and the last only in May so far.
  days = days_in(2025, "02-28 03-28 04-25 05-23 06-27 07-25 08-29 09-26 10-31 11-28 12-26")
    + days_in(2026, "01-23")
  expect label(days) == "Monthly on the last Friday"
}

test "a tie goes to the pattern of the later release, and then to the fourth week" {
  days = series(tuesday, 8, gap: 14) + days_in(2026, "06-16 06-23")
  expect fresh_pattern(days) == :every_few_weeks(2, day("2026-06-23"))

  fourth_and_last = days_in(2026, "02-27 03-27 04-24 06-26 08-28 09-25")
  expect label(fourth_and_last) == "Monthly on the fourth Friday"
}

test "only a twice-a-month show's own days count toward its six" {
  days = days_in(2026, "03-03 03-10 03-17 04-07 04-21 05-05")
  expect label(days) == "none"
  expect fresh_pattern(days + [day("2026-05-19")]) == first_and_third_tuesday
}

fn expect_tie(days: [Day], winner: Pattern, loser: Pattern) {
  expect model_accuracy(loser, days) == model_accuracy(winner, days)
  expect fresh_pattern(days) == winner
}

test "a fortnightly pattern wins a tie with twice a month, even if the latest release is off it" {
  days = series(tuesday, 7, gap: 14) + [day("2026-04-07")]
  expect_tie(days, winner: :every_few_weeks(2, day("2026-03-31")), loser: first_and_third_tuesday)
}

test "a tie between pairs of dates goes to the later release, and then to the smaller dates" {
  unsettled = days_in(2026, "01-01 01-15 02-01 02-15 03-01 03-16 04-01 04-16 05-01")
  expect_tie(unsettled, winner: on_dates(1, 15), loser: on_dates(1, 16))
  expect_tie(
    days_in(2025, "12-01") + unsettled + days_in(2026, "05-15 05-16"),
    winner: on_dates(1, 16),
    loser: on_dates(1, 15),
  )

  unsettled_first = days_in(2026, "01-15 02-01 02-15 03-01 03-15 04-02 04-15 05-02 05-15")
  expect_tie(unsettled_first, winner: on_dates(1, 15), loser: on_dates(2, 15))
}
