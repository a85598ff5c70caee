expect split([], :weekly([:thursday])) == []

test "what counts as a break depends on the pattern" {
  days: List<Day> = [0, 27, 55, 97, 177]
  expect split(days, :weekly([:monday, :thursday])) == [[0], [27], [55], [97], [177]]
  expect split(days, :weekly([:thursday])) == [[0, 27], [55], [97], [177]]
  expect split(days, :fortnightly(0)) == [[0, 27, 55], [97], [177]]
  expect split(days, :monthly_on_date(1)) == [[0, 27, 55, 97], [177]]
}

test "every day is in one season" (days: List<Day>, pattern: Pattern) {
  expect split(days, pattern).flat_map(season => season) == days
}
