// Days as whole numbers, so that a gap is a subtraction.
import time { Date }

pub type Day = time.DayNumber

pub fn date(day: Day) -> Date { Date.from_day_number(day) }

pub const first_day: Day = -719_528  // 0000-01-01
pub const last_day: Day = 2_932_896  // 9999-12-31

pub table Weekday | title: Str {
  monday          | "Monday"
  tuesday         | "Tuesday"
  wednesday       | "Wednesday"
  thursday        | "Thursday"
  friday          | "Friday"
  saturday        | "Saturday"
  sunday          | "Sunday"
}

// Day 0 was a Thursday.
pub fn weekday(day: Day) -> Weekday { Weekday.all[(day + 3).floor_mod(7)] }

// Four weeks on or less, it's the same month or the next.
pub proof fn date_within_four_weeks(day: Day, later: Day) {
  spec start = date(day)
  spec end = date(later)
  spec length = time.days_in_month(start.year, start.month)
  spec number = start.day + (later - day)

  require 0 <= later - day <= 28

  claim if number <= length {
    end.year == start.year and end.month == start.month and end.day == number
  } else {
    end.month == start.month % 12 + 1 and end.day == number - length
  }

  time.date_round_trip_from_day(day)
  if number <= length {
    time.epoch_day_round_trip(Date { ..start, day: number })
  } else if start.month < 12 {
    time.epoch_day_round_trip(Date { ..start, month: start.month + 1, day: number - length })
  } else {
    time.year_length(start.year)
    time.epoch_day_round_trip(Date { year: start.year + 1, month: 1, day: number - length })
  }
}
