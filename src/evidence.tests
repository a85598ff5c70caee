import ./calendar { day, series }
import ./choosing { label, monday, thursday }

test "it takes six release days, over three weeks" {
  expect label([]) == "none"
  expect label(series(monday, 5)) == "none"
  expect label(series(monday, 6)) == "Weekly on Mondays"
  expect label(series(monday, 21, gap: 1)) == "none"
  expect label(series(monday, 22, gap: 1)) == "Daily"
}

test "a stray day isn't evidence" {
  expect label(series(monday, 5) + [day(thursday)]) == "none"
  expect label(series(monday, 6) + [day(thursday)]) == "Weekly on Mondays"
}
