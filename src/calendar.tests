// Helpers for any module's tests.

pub fn day(text: Str) -> Day { (Date.parse(text) else panic("not a date")).day_number() }

expect day("1970-01-02") == 1
expect "{date(day("2024-02-29"))}" == "2024-02-29"
