import ./calendar { day }

// Returns a pattern's days in one month. It picks them from the month's dates, as a publisher
// would, and calls none of the code that's being tested.
fn planned_in_month(pattern: Pattern, year: Int, month: Int) -> List<Day> {
  dates = List.filled_by(31, index => index + 1).filter_map(number => Date.of(year, month, number))
  picked: List<Date> = match pattern {
    :weekly(weekdays) => dates.filter(date => weekdays.has(Weekday.all[date.weekday() - 1]))
    :every_few_weeks(weeks, slot) =>
      dates.filter(date => (date.day_number() - slot).abs() % (7 * weeks) == 0)
    :monthly_on_date(number) => [dates.get(number - 1) else dates[dates.size - 1]]
    :monthly_on_weekday(week, weekday) => {
      choices = dates.filter(date => Weekday.all[date.weekday() - 1] == weekday)
      [choices[if week is :last { choices.size - 1 } else { Int(week) }]]
    }
    :twice_monthly_on_weekday(weeks, weekday) => {
      choices = dates.filter(date => Weekday.all[date.weekday() - 1] == weekday)
      if weeks is :first_and_third { [choices[0], choices[2]] } else { [choices[1], choices[3]] }
    }
    :twice_monthly_on_dates(pair) => [
      dates[pair.earlier - 1],
      dates.get(pair.later - 1) else dates[dates.size - 1],
    ]
  }

  picked.map(date => date.day_number())
}

pub fn planned_between(pattern: Pattern, first: Day, last: Day) -> List<Day> {
  var days = List<Day>(), month = Date.from_day_number(first).with_day(1)
  while month.day_number() <= last {
    days.append(planned_in_month(pattern, month.year, month.month))
    month = month.plus_months(1) else panic("the calendar ended")
  }

  days.filter(slot => first <= slot <= last)
}

// Returns the first `count` days that a pattern plans after a day.
pub fn slots(pattern: Pattern, after: Day, count: Size) -> List<Day> {
  var days = List<Day>(), month = Date.from_day_number(after)
  while days.size < count {
    days.append(planned_in_month(pattern, month.year, month.month).filter(slot => slot > after))
    month = month.plus_months(1) else panic("the calendar ended")
  }

  copy days[..count]
}

pub fn on_dates(earlier: time.Day, later: time.Day) -> Pattern {
  :twice_monthly_on_dates(DatePair { earlier, later })
}

pub fn first_and_third_tuesdays(first: Str, count: Size) -> List<Day> {
  slots(:twice_monthly_on_weekday(:first_and_third, :tuesday), day(first) - 1, count)
}

pub fn two_dates(earlier: Int, later: Int, month: Str, count: Size) -> List<Day> {
  slots(on_dates(earlier, later), day("{month}-01") - 1, count)
}

pub fn every_pattern() -> List<Pattern> {
  var all = List<Pattern>()
  for bits in 1..128 {
    all.push(:weekly(Weekday.all.filter(weekday => ((bits >> Int(weekday)) & 1) == 1)))
  }

  for weeks in 2..=4 {
    for slot in -7..7 * weeks - 7 { all.push(:every_few_weeks(weeks, slot)) }
  }

  for number in 1..=31 { all.push(:monthly_on_date(number)) }
  for week in WeekOfMonth.all {
    for weekday in Weekday.all { all.push(:monthly_on_weekday(week, weekday)) }
  }

  for weeks in WeekPair.all {
    for weekday in Weekday.all { all.push(:twice_monthly_on_weekday(weeks, weekday)) }
  }

  for apart in 10..=20 {
    for later in apart + 1..=31 { all.push(on_dates(later - apart, later)) }
  }

  all
}

pub fn every_monthly_pattern() -> List<Pattern> {
  every_pattern().filter(pattern => pattern is :monthly_on_date(_) | :monthly_on_weekday(_, _))
}

test "every pattern's slots are the days that a publisher would pick" {
  // 1900 had no leap day, and day 0 was in 1970.
  start = day(each("1899-12-31", "1969-10-31", "2023-12-31"))
  for pattern in every_pattern() {
    var previous = start
    for slot in slots(pattern, start, 30) {
      expect pattern.slot_after(previous) == slot
      previous = slot
    }
  }
}

fn next_three(pattern: Pattern, after: Str) -> Text {
  var slots = List<Text>(), slot = day(after)
  for _ in 0..3 {
    slot = pattern.slot_after(slot) else panic("the calendar ended")
    slots.push("{calendar.date(slot)}")
  }

  slots.join(" ")
}

test "weekly and fortnightly slots" {
  expect next_three(:weekly([:monday, :thursday]), "2026-01-05")
    == "2026-01-08 2026-01-12 2026-01-15"
  expect next_three(:every_few_weeks(2, day("2026-01-20")), "2026-01-01")
    == "2026-01-06 2026-01-20 2026-02-03"
}

test "a month that's too short uses its last day" {
  expect next_three(:monthly_on_date(30), "2024-01-01") == "2024-01-30 2024-02-29 2024-03-30"
  expect next_three(:monthly_on_date(31), "2026-01-31") == "2026-02-28 2026-03-31 2026-04-30"
  expect next_three(on_dates(10, 30), "2026-02-01") == "2026-02-10 2026-02-28 2026-03-10"
}

test "the fourth Friday isn't always the last" {
  expect next_three(:monthly_on_weekday(:fourth, :friday), "2026-01-01")
    == "2026-01-23 2026-02-27 2026-03-27"
  expect next_three(:monthly_on_weekday(:last, :friday), "2026-01-01")
    == "2026-01-30 2026-02-27 2026-03-27"
}

test "every pattern has a slot within five weeks" (pattern: Pattern, start: Day) {
  if start > calendar.last_day - 35 { return }
  expect pattern.slot_after(start) is some(slot) and slot - start <= 35
}

expect Pattern.weekly([:monday]).slot_after(day("9999-12-27")) is none
expect Pattern.weekly([:friday]).slot_after(day("9999-12-27")) == calendar.last_day

test "of two slots that are as near, the later is chosen" {
  expect Pattern.every_few_weeks(2, 0).slot_near(6) == 0
  expect Pattern.every_few_weeks(2, 0).slot_near(7) == 14
}

test "the nearest slot may be on either side" {
  mondays = Pattern.weekly([:monday])
  expect mondays.slot_near(day("2026-01-12") + each(-3..4)) == day("2026-01-12")
  expect mondays.slot_near(calendar.last_day + 1) is none
}

test "twice-a-month slots are numbered from one end of the calendar to the other" {
  pattern = on_dates(21, 31)
  expect pattern.slot_number(calendar.first_day) == 0
  expect pattern.numbered_slot(3) == day("0000-02-29")
  expect pattern.slot_number(day("9999-12-21")) == 239_998
  expect pattern.numbered_slot(239_999) == calendar.last_day
  expect pattern.numbered_slot(240_000) is none
}

test "labels" {
  expect Pattern.weekly([:monday]).label() == "Weekly on Mondays"
  expect Pattern.weekly([:monday, :wednesday, :friday]).label() == "Mondays, Wednesdays and Fridays"
  expect Pattern.weekly(copy Weekday.all[..5]).label() == "Every weekday"
  expect Pattern.weekly(copy Weekday.all[..]).label() == "Daily"
  expect Pattern.every_few_weeks(2, day("2026-01-06")).label() == "Every other Tuesday"
  expect Pattern.every_few_weeks(3, day("2026-01-06")).label() == "Every 3 weeks on Tuesdays"
  expect Pattern.every_few_weeks(4, day("2026-01-09")).label() == "Every 4 weeks on Fridays"
  expect Pattern.monthly_on_date(12).label() == "Monthly on the 12th"
  expect Pattern.monthly_on_date(22).label() == "Monthly on the 22nd"
  expect Pattern.monthly_on_date(31).label() == "Last day of the month"
  expect Pattern.monthly_on_weekday(:last, :friday).label() == "Monthly on the last Friday"
  expect on_dates(3, 22).label() == "Twice a month on the 3rd and 22nd"
  expect on_dates(21, 31).label() == "Twice a month on the 21st and last day"
}

test "every day of the month has its ordinal" {
  ordinals = """
    1st 2nd 3rd 4th 5th 6th 7th 8th 9th 10th 11th 12th 13th 14th 15th
    16th 17th 18th 19th 20th 21st 22nd 23rd 24th 25th 26th 27th 28th 29th 30th
    """

  for index, ordinal in ordinals.words().list() {
    expect Pattern.monthly_on_date(index + 1).label() == "Monthly on the {ordinal}"
  }
}

test "a label of weekdays names those of its pattern, and no others" {
  for pattern in every_pattern() {
    :weekly(weekdays) = pattern else continue
    named: List<Weekday> = match pattern.label() {
      "Daily" => copy Weekday.all[..]
      "Every weekday" => Weekday.all.filter(weekday => weekday is not :saturday | :sunday)
      else => Weekday.all.filter(weekday => pattern.label().lower_ascii().contains(weekday.name))
    }

    expect named == weekdays
  }
}
