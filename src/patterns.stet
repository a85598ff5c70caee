// The schedules that a show can keep. A day on which a pattern calls for an episode is a slot.
part pattern_meanings

import time { Date }
import ./calendar { Day, Weekday }

pub type Weekdays = List<Weekday> where it.size > 0

pub type WeeksApart = Int where 2 <= it <= 4

pub table WeekOfMonth | title: Str {
  first               | "first"
  second              | "second"
  third               | "third"
  fourth              | "fourth"
  last                | "last"
}

pub table WeekPair  | earlier: WeekOfMonth | later: WeekOfMonth {
  first_and_third   | :first               | :third
  second_and_fourth | :second              | :fourth
}

pub data DatePair { earlier: time.Day, later: time.Day } where 10 <= later - earlier <= 20

pub type Pattern =
  | weekly(Weekdays)
  | every_few_weeks(WeeksApart, Day)  // This holds any one of its slots.
  | monthly_on_date(time.Day)         // A month that's too short uses its last day.
  | monthly_on_weekday(WeekOfMonth, Weekday)
  | twice_monthly_on_weekday(WeekPair, Weekday)
  | twice_monthly_on_dates(DatePair)

pub fn Pattern.is_twice_monthly(self) -> Bool {
  self is :twice_monthly_on_weekday(_, _) | :twice_monthly_on_dates(_)
}

pub fn Pattern.has_slot(self, day: Day) -> Bool {
  match self {
    :weekly(weekdays) => weekdays.has(calendar.weekday(day))
    :every_few_weeks(weeks, slot) => (day - slot) % (7 * weeks) == 0
    :monthly_on_date(number) => is_on_date(calendar.date(day), number)
    :monthly_on_weekday(week, weekday) => calendar.weekday(day) == weekday and week.has(day)
    :twice_monthly_on_weekday(weeks, weekday) =>
      calendar.weekday(day) == weekday and (weeks.earlier.has(day) or weeks.later.has(day))
    :twice_monthly_on_dates(dates) => dates.has(calendar.date(day))
  }
}

fn is_on_date(date: Date, number: time.Day) -> Bool {
  date.day == min(number, time.days_in_month(date.year, date.month))
}

pub fn DatePair.has(self, date: Date) -> Bool {
  is_on_date(date, @earlier) or is_on_date(date, @later)
}

fn month_length(day: Day) -> Int {
  date = calendar.date(day)
  time.days_in_month(date.year, date.month)
}

pub fn WeekOfMonth.has(self, day: Day) -> Bool {
  number = calendar.date(day).day
  if self is :last { number + 7 > month_length(day) } else { (number - 1) / 7 == Int(self) }
}

// Returns none if the calendar ends first.
pub fn Pattern.slot_after(self, day: Day) -> Day? {
  claim if result is some(slot) { slot > day and @has_slot(slot) }
  claim every skipped: Day {
    if day < skipped and @has_slot(skipped) { result is some(slot) and slot <= skipped }
  }

  for later in day + 1..calendar.last_day + 1 {
    if @has_slot(later) { return later }
  }

  none
}

// Prefers the later of two that are as near, and returns none if the calendar ends first.
pub fn Pattern.slot_near(self, estimate: Int) -> Day? {
  claim if result is some(slot) { @has_slot(slot) }

  day = try Day.of(estimate)
  later = try @slot_after(day)
  for distance in 0..later - day {
    if Day.of(day - distance) is some(earlier) and @has_slot(earlier) { return earlier }
  }

  later
}

// Returns how many slots the calendar has before the one that's nearest to a day.
pub fn Pattern.slot_number(self, day: Day) -> Int? {
  require @is_twice_monthly()

  slot = try @slot_near(day)
  date = calendar.date(slot)
  month = 12 * Int(date.year) + date.month - 1
  2 * month + @slots_in_month(month).count(other => other < slot)
}

// Undoes `slot_number`, and returns none if the calendar ends first.
pub fn Pattern.numbered_slot(self, number: Int) -> Day? {
  require @is_twice_monthly()
  claim if result is some(slot) { @has_slot(slot) }

  @slots_in_month(number / 2).get(number % 2)
}

// Month 0 is January of the year 0.
fn Pattern.slots_in_month(self, month: Int) -> List<Day> {
  var slots = List<Day>()
  for number in 1..32 {
    date = Date.of(month / 12, month % 12 + 1, number) else break
    if @has_slot(date.day_number()) { slots.push(date.day_number()) }
  }

  slots
}

// A gap of this many days or more ends a season.
pub fn Pattern.shortest_break(self) -> Size {
  match self {
    :weekly(weekdays) => if weekdays.size == 1 { 28 } else { 14 }
    :every_few_weeks(weeks, _) => 3 * 7 * weeks            // Two slots were skipped.
    :monthly_on_date(_) | :monthly_on_weekday(_, _) => 80  // Two months were skipped.
    :twice_monthly_on_weekday(_, _) | :twice_monthly_on_dates(_) => 42
  }
}

// Returns a pattern with every day that another season could use, since a show that posts every few
// weeks may come back from a break in any week.
pub fn Pattern.in_any_season(self) -> Pattern {
  if self is :every_few_weeks(_, slot) { :weekly([calendar.weekday(slot)]) } else { self }
}

pub fn Pattern.label(self) -> Text {
  match self {
    :weekly(weekdays) => weekly_label(weekdays)
    :every_few_weeks(2, slot) => "Every other {calendar.weekday(slot).title}"
    :every_few_weeks(weeks, slot) => "Every {weeks} weeks on {calendar.weekday(slot).title}s"
    :monthly_on_date(31) => "Last day of the month"
    :monthly_on_date(number) => "Monthly on the {date_name(number)}"
    :monthly_on_weekday(week, weekday) => "Monthly on the {week.title} {weekday.title}"
    :twice_monthly_on_weekday(weeks, weekday) =>
      "Twice a month on the {weeks.earlier.title} and {weeks.later.title} {weekday.title}"
    :twice_monthly_on_dates(dates) =>
      "Twice a month on the {date_name(dates.earlier)} and {date_name(dates.later)}"
  }
}

fn weekly_label(weekdays: Weekdays) -> Text {
  if weekdays.size == 7 { return "Daily" }
  if weekdays == [:monday, :tuesday, :wednesday, :thursday, :friday] { return "Every weekday" }

  names = weekdays.map(weekday => "{weekday.title}s")
  if names.size == 1 { return "Weekly on {names[0]}" }
  "{names[..names.size - 1].join(", ")} and {names[names.size - 1]}"
}

fn date_name(number: time.Day) -> Text {
  if number == 31 { "last day" } else { "{number}{ordinal_suffix(number)}" }
}

table ordinal_suffix(number: time.Day) -> Str {
  1 or 21 or 31 => "st"
  2 or 22       => "nd"
  3 or 23       => "rd"
  else          => "th"
}
