import ./calendar { day }
import ./feeds
import ./scoring
import ./versions

test "the samples read back as they were written" {
  made_up = shows(each(1, 2))
  expect feeds.parse(feeds.to_csv(made_up)) == made_up
}

expect shows(1) != shows(2)

test "the new version gives each sample the label that it was made for" {
  today = day("2026-09-15")
  labels = shows(1).map(show => (show.name, versions.predict(show.histories(today)).by_new.label))
  expect labels == [
    ("All at Once", "Too few releases"),
    ("Book Club", "Monthly on the first Sunday"),
    ("Brand New", "Too few releases"),
    ("Cold Cases", "Weekly on Wednesdays, between seasons"),
    ("Every Ten Days", "About every 10 days"),
    ("Kitchen Table", "Tuesdays and Fridays"),
    ("Long Walks", "Every other Thursday"),
    ("Morning Brief", "Every weekday"),
    ("Moving Day", "Weekly on Fridays"),
    ("Pay Day", "Monthly on the 15th"),
    ("Signed Off", "Inactive"),
    ("Summer Tides", "Weekly on Mondays, in season"),
    ("Whenever", "No steady schedule"),
    ("Wild Places", "Every 3 weeks on Wednesdays"),
    ("Works Council", "Twice a month on the first and third Tuesday"),
    ("Your Money", "Twice a month on the 1st and 15th"),
  ]
}

test "over all the samples, the new version is right more often, wrong less often, and nearer" {
  trials = shows(each(1, 2, 3)).flat_map(show => scoring.replay(show.histories(last_day)))
  total = scoring.score(trials)
  expect total.new_tally.right > total.old_tally.right
  expect total.new_tally.wrong * 2 < total.old_tally.wrong
  expect total.new_days_off < total.old_days_off
}
