import ./old_version { OldSchedule, OldVersion }

test "a show with one release day has nothing to score" {
  expect replay(Histories([], [], 9)) == []
  expect replay(Histories([3, 3, 10], [], 9)) == []
}

test "each version is asked on each release day, and told nothing later" {
  expect replay(Histories([0, 7, 14, 21, 28, 35, 112, 119], [], 200)) == [
    Trial { made_on: 0, actual: 7, by_old: none, by_new: none },
    Trial { made_on: 7, actual: 14, by_old: none, by_new: none },
    Trial { made_on: 14, actual: 21, by_old: 21, by_new: none },
    Trial { made_on: 21, actual: 28, by_old: 28, by_new: none },
    Trial { made_on: 28, actual: 35, by_old: 35, by_new: none },
    Trial { made_on: 35, actual: 112, by_old: 42, by_new: 42 },
    Trial { made_on: 112, actual: 119, by_old: 133, by_new: 119 },
  ]

  expect OldVersion.schedule.calls.map(call => call.args.days.size) == [1, 2, 3, 4, 5, 6, 7]
}

test "silence is neither right nor wrong, and distances count only where both answered" {
  trials = [
    Trial { made_on: 0, actual: 10, by_old: none, by_new: none },
    Trial { made_on: 10, actual: 20, by_old: 90, by_new: none },
    Trial { made_on: 20, actual: 30, by_old: none, by_new: 30 },
    Trial { made_on: 30, actual: 40, by_old: 37, by_new: 40 },
    Trial { made_on: 40, actual: 50, by_old: 52, by_new: 49 },
  ]

  expect score(trials) == Score {
    asked: 5,
    old_tally: Tally { right: 0, wrong: 3 },
    new_tally: Tally { right: 2, wrong: 1 },
    both_answered: 2,
    old_days_off: 5,
    new_days_off: 1,
  }
}

test "the old version is scored on the day that Python names, if the calendar has it" {
  named =
    each(calendar.first_day - 1, calendar.first_day, 0, calendar.last_day, calendar.last_day + 1)
  OldVersion.schedule.answer_next(OldSchedule { label: "Weekly", next_day: named })
  expect replay(Histories([0, 7], [], 7))
    == [Trial { made_on: 0, actual: 7, by_old: Day.of(named), by_new: none }]
}
