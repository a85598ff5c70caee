// Helpers for any module's tests.

pub fn day(text: Str) -> Day { (Date.parse(text) else panic("not a date")).day_number() }

expect day("1970-01-02") == 1
expect "{date(day("2024-02-29"))}" == "2024-02-29"
expect day("0000-01-01") == first_day
expect day("9999-12-31") == last_day

test "weekdays agree with the standard library's" (number: Day) {
  expect Int(weekday(number)) + 1 == date(number).weekday()
}

pub fn series(first: Str, count: Size, gap: Int = 7) -> List<Day> {
  List.filled_by(count, index => day(first) + index * gap)
}

// Reads dates such as "01-05 02-16".
pub fn days_in(year: Int, dates: Str) -> List<Day> {
  dates.words().map(month_and_day => day("{year}-{month_and_day}"))
}
