// What patterns and their labels mean, written apart from the code that's proved against it.
part of patterns

// Every claim about slots calls `has_slot`, so it's checked against the standard library's dates.
pub proof fn slots_follow_the_calendar(pattern: Pattern, day: Day) {
  claim pattern.has_slot(day) == pattern.covers(calendar.date(day))
}

spec fn Pattern.covers(self, date: Date) -> Bool {
  match self {
    :weekly(weekdays) => any weekday in weekdays { is_on(date, weekday) }
    :every_few_weeks(weeks, slot) =>
      date.day_number().floor_mod(7 * weeks) == slot.floor_mod(7 * weeks)
    :monthly_on_date(number) => stands_for(date, number)
    :monthly_on_weekday(week, weekday) => is_on(date, weekday) and match week {
      :first => date.day <= 7
      :second => 8 <= date.day <= 14
      :third => 15 <= date.day <= 21
      :fourth => 22 <= date.day <= 28
      :last => is_in_last(7, date)
    }
    :twice_monthly_on_weekday(weeks, weekday) => is_on(date, weekday) and match weeks {
      :first_and_third => date.day <= 7 or 15 <= date.day <= 21
      :second_and_fourth => 8 <= date.day <= 14 or 22 <= date.day <= 28
    }
    :twice_monthly_on_dates(dates) =>
      stands_for(date, dates.earlier) or stands_for(date, dates.later)
  }
}

// A month's last day also stands for any number that the month lacks.
spec fn stands_for(date: Date, number: Int) -> Bool {
  date.day == number or (date.day < number and is_in_last(1, date))
}

spec fn is_on(date: Date, weekday: Weekday) -> Bool { date.weekday() == Int(weekday) + 1 }

// Returns whether a date is among the last so many days of its month.
spec fn is_in_last(days: u8, date: Date) -> Bool {
  Date.of(date.year, date.month, date.day + days) is none
}

pub spec fn is_monthly(pattern: Pattern) -> Bool {
  pattern is :monthly_on_date(_) | :monthly_on_weekday(_, _)
}

pub proof fn monthly_slots_are_far_apart(pattern: Pattern, slot: Day, later: Day) {
  require is_monthly(pattern) and pattern.has_slot(slot) and pattern.has_slot(later)
  require slot < later

  claim later - slot >= 28

  if later - slot < 28 { calendar.date_within_four_weeks(slot, later) }
}

// Days that are four weeks apart slip back through the month, by over a week in four steps.
pub proof fn four_weekly_is_not_monthly(pattern: Pattern, first: Day) {
  require is_monthly(pattern) and first + 112 <= calendar.last_day

  claim not (pattern.has_slot(first)
    and pattern.has_slot(first + 28)
    and pattern.has_slot(first + 56)
    and pattern.has_slot(first + 84)
    and pattern.has_slot(first + 112))

  calendar.date_within_four_weeks(first, first + 28)
  calendar.date_within_four_weeks(first + 28, first + 56)
  calendar.date_within_four_weeks(first + 56, first + 84)
  calendar.date_within_four_weeks(first + 84, first + 112)
}

// A listener who knows only the label would expect an episode on any day that the pattern may name.
pub proof fn label_allows_each_slot(pattern: Pattern, day: Day) {
  require pattern.in_any_season().has_slot(day)

  claim allows(pattern.label(), calendar.date(day))

  if pattern is :twice_monthly_on_dates(dates) {
    two_dates_are_allowed(pattern.label(), dates.earlier, dates.later, calendar.date(day))
  }
}

proof fn two_dates_are_allowed(label: Str, one: time.Day, other: time.Day, date: Date) {
  require label == "Twice a month on the {spoken_date(one)} and {spoken_date(other)}"
  require stands_for(date, one) or stands_for(date, other)

  claim allows(label, date)
}

// A pattern's own words can't be mistaken for a break, or for a show with no schedule.
pub proof fn label_says_nothing_else(pattern: Pattern) {
  claim not pattern.label().ends_with(", on a break")
  claim not pattern.label().ends_with(", between seasons")
  claim pattern.label() != "Too few releases" and pattern.label() != "Inactive"
}

// Reads a label as a listener would, with no pattern to go by.
pub spec fn allows(label: Str, date: Date) -> Bool {
  name = weekday_name(date.weekday())
  label == "Daily"
    or (label == "Every weekday" and date.weekday() <= 5)
    or label.contains("{name}s")
    or label == "Every other {name}"
    or (label == "Last day of the month" and is_in_last(1, date))
    or (label == "Monthly on the first {name}" and date.day <= 7)
    or (label == "Monthly on the second {name}" and 8 <= date.day <= 14)
    or (label == "Monthly on the third {name}" and 15 <= date.day <= 21)
    or (label == "Monthly on the fourth {name}" and 22 <= date.day <= 28)
    or (label == "Monthly on the last {name}" and is_in_last(7, date))
    or (label == "Twice a month on the first and third {name}"
      and (date.day <= 7 or 15 <= date.day <= 21))
    or (label == "Twice a month on the second and fourth {name}"
      and (8 <= date.day <= 14 or 22 <= date.day <= 28))
    or any number: time.Day {
      label == "Monthly on the {number}{english_suffix(number)}" and stands_for(date, number)
    }
    or any one: time.Day, other: time.Day {
      label == "Twice a month on the {spoken_date(one)} and {spoken_date(other)}"
        and (stands_for(date, one) or stands_for(date, other))
    }
}

spec fn weekday_name(number: Int) -> Str {
  match number {
    1 => "Monday"
    2 => "Tuesday"
    3 => "Wednesday"
    4 => "Thursday"
    5 => "Friday"
    6 => "Saturday"
    else => "Sunday"
  }
}

spec fn spoken_date(number: Int) -> Text {
  if number == 31 { "last day" } else { "{number}{english_suffix(number)}" }
}

spec fn english_suffix(number: Int) -> Str {
  if 11 <= number <= 13 { return "th" }
  match number % 10 {
    1 => "st"
    2 => "nd"
    3 => "rd"
    else => "th"
  }
}
