// Days as whole numbers, so that a gap is a subtraction.
import time { Date }

pub type Day = time.DayNumber

pub fn date(day: Day) -> Date { Date.from_day_number(day) }

pub const first_day: Day = -719_528  // 0000-01-01
pub const last_day: Day = 2_932_896  // 9999-12-31

pub table Weekday | title: Str {
  monday          | "Monday"
  tuesday         | "Tuesday"
  wednesday       | "Wednesday"
  thursday        | "Thursday"
  friday          | "Friday"
  saturday        | "Saturday"
  sunday          | "Sunday"
}

// Day 0 was a Thursday.
pub fn weekday(day: Day) -> Weekday { Weekday.all[(day + 3).floor_mod(7)] }
