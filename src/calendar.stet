// Days as whole numbers, so that a gap is a subtraction.
import time { Date }

pub type Day = time.DayNumber

pub fn date(day: Day) -> Date { Date.from_day_number(day) }
