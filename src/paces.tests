import ./calendar { day, series }
import ./choosing { first_and_third_tuesday, fresh_pattern, label, monday, tuesday }
import ./patterns { every_monthly_pattern, slots }

test "a new pace holds only while the latest six releases are exact" {
  days = series("2025-06-03", 20, gap: 14) + series("2026-03-03", 7)
  expect label(days) == "Weekly on Tuesdays"
  expect label(days + [day("2026-04-28")]) == "Every other Tuesday"
}

// These 28 years have a year of each length starting on each weekday.
test "six in a row of one monthly pattern are never six in a row of another" {
  var runs = Set<List<Day>>()
  for pattern in every_monthly_pattern() {
    days = slots(pattern, day(monday), 28 * 12 + 5)
    for end in 6..=days.size {
      run = days[end - 6..end]
      expect not runs.has(run) and fresh_pattern(run) == pattern
      runs.add(run)
    }
  }
}

test "a young twice-a-month show is fortnightly until its first longer gap" {
  days = slots(first_and_third_tuesday, day("2026-01-01"), 7)
  expect label(days[..6]) == "Every other Tuesday"
  expect label(days) == "Twice a month on the first and third Tuesday"
}

test "a fortnightly show that slips a week can pass for twice a month, until it leaves those days" {
  days = series("2025-10-07", 6, gap: 14) + series(tuesday, 7, gap: 14)
  expect label(days[..each(7..=12)]) == "Twice a month on the first and third Tuesday"
  expect label(days) == "Every other Tuesday"
}
