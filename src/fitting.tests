import ./calendar { day, series }
import ./patterns { slots }

fn label(days: [Day]) -> Text { find_pattern(days.sorted())?.label() else "none" }

// These are 2026's first Monday, Tuesday and Thursday after New Year's Day.
const monday = "2026-01-05"
const tuesday = "2026-01-06"
const thursday = "2026-01-08"

test "it takes six release days, over three weeks" {
  expect label([]) == "none"
  expect label(series(monday, 5)) == "none"
  expect label(series(monday, 6)) == "Weekly on Mondays"
  expect label(series(monday, 21, gap: 1)) == "none"
  expect label(series(monday, 22, gap: 1)) == "Daily"
}

test "a stray day isn't evidence" {
  expect label(series(monday, 5) + [day(thursday)]) == "none"
  expect label(series(monday, 6) + [day(thursday)]) == "Weekly on Mondays"
}

test "every set of weekdays is recognized" {
  bits = each(1..128)
  pattern = Pattern.weekly(Weekday.all.filter(weekday => ((bits >> Int(weekday)) & 1) == 1))
  expect find_pattern(slots(pattern, day(monday), 30)) == pattern
}

test "every day of the month is recognized, whichever month it is now" {
  pattern = Pattern.monthly_on_date(each(1..32))
  expect find_pattern(slots(pattern, day(monday), each(12..24))) == pattern
}

test "every weekday of the month is recognized" {
  pattern = Pattern.monthly_on_weekday(each(WeekOfMonth.all), each(Weekday.all))
  expect find_pattern(slots(pattern, day(monday), each(12..24))) == pattern
}

test "a fortnightly show may come back in the other week" {
  days = series(tuesday, 8, gap: 14) + series("2026-06-16", each(1..8), gap: 14)
  expect label(days) == "Every other Tuesday"
  expect find_pattern(days) is some(pattern) and pattern.has_slot(day("2026-06-30"))
}

test "a weekly show is still weekly after a break of any length" {
  back = day("2026-02-09") + 7 * each(2..60)
  days = series(monday, 6) + List.filled_by(each(1, 2, 5, 20), week => back + 7 * week)
  expect label(days) == "Weekly on Mondays"
}

test "a quarter of the episodes may be late, and no more" {
  on_time = series(monday, 24)
  expect label(List.filled_by(24, i => on_time[i] + if i % 4 == 1 { 1 } else { 0 }))
    == "Weekly on Mondays"
  expect label(List.filled_by(24, i => on_time[i] + if i % 3 == 1 { 1 + i % 4 } else { 0 }))
    == "none"
}

test "a daily show may take a week off" {
  expect label(series(monday, 40, gap: 1) + series("2026-02-21", each(1..30), gap: 1)) == "Daily"
}

test "a show that moves to another day loses its label, and then earns a new one" {
  weeks = each(1..30)
  expected = match weeks {
    1..=2 => "Weekly on Tuesdays"
    3..=5 => "none"
    else => "Weekly on Fridays"
  }

  expect label(series(tuesday, 30) + series("2026-08-07", weeks)) == expected
}

test "a steady gap that suits no pattern gets no label" {
  expect label(series(monday, 30, gap: each(3, 10, 21, 35, 91))) == "none"
}
