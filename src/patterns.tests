import ./calendar { day }

fn next_three(pattern: Pattern, after: Str) -> Text {
  var slots = List<Text>(), slot = day(after)
  for _ in 0..3 {
    slot = pattern.slot_after(slot) else panic("the calendar ended")
    slots.push("{calendar.date(slot)}")
  }

  slots.join(" ")
}

test "weekly and fortnightly slots" {
  expect next_three(:weekly([:monday, :thursday]), "2026-01-05")
    == "2026-01-08 2026-01-12 2026-01-15"
  expect next_three(:fortnightly(day("2026-01-20")), "2026-01-01")
    == "2026-01-06 2026-01-20 2026-02-03"
}

test "a month that's too short uses its last day" {
  expect next_three(:monthly_on_date(30), "2024-01-01") == "2024-01-30 2024-02-29 2024-03-30"
  expect next_three(:monthly_on_date(31), "2026-01-31") == "2026-02-28 2026-03-31 2026-04-30"
}

test "the fourth Friday isn't always the last" {
  expect next_three(:monthly_on_weekday(:fourth, :friday), "2026-01-01")
    == "2026-01-23 2026-02-27 2026-03-27"
  expect next_three(:monthly_on_weekday(:last, :friday), "2026-01-01")
    == "2026-01-30 2026-02-27 2026-03-27"
}

test "every pattern has a slot within five weeks" (pattern: Pattern, start: Day) {
  if start > calendar.last_day - 35 { return }
  expect pattern.slot_after(start) is some(slot) and slot - start <= 35
}

expect Pattern.weekly([:monday]).slot_after(day("9999-12-27")) is none

test "the nearest slot may be on either side" {
  mondays = Pattern.weekly([:monday])
  expect mondays.slot_near(day("2026-01-12") + each(-3..4)) == day("2026-01-12")
  expect mondays.slot_near(calendar.last_day + 1) is none
}

test "labels" {
  expect Pattern.weekly([:monday]).label() == "Weekly on Mondays"
  expect Pattern.weekly([:monday, :wednesday, :friday]).label() == "Mondays, Wednesdays and Fridays"
  expect Pattern.weekly(copy Weekday.all[..5]).label() == "Every weekday"
  expect Pattern.weekly(copy Weekday.all[..]).label() == "Daily"
  expect Pattern.fortnightly(day("2026-01-06")).label() == "Every other Tuesday"
  expect Pattern.monthly_on_date(12).label() == "Monthly on the 12th"
  expect Pattern.monthly_on_date(22).label() == "Monthly on the 22nd"
  expect Pattern.monthly_on_date(31).label() == "Last day of the month"
  expect Pattern.monthly_on_weekday(:last, :friday).label() == "Monthly on the last Friday"
}
