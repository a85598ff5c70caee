// Replays a show's history, and checks each version's predictions against what came next.
import ./calendar { Day }
import ./history { Histories }
import ./new_version
import ./old_version { OldVersion }
import ./versions

pub data Trial { made_on: Day, actual: Day, by_old: Day?, by_new: Day? }

// Asks both versions at the end of each release day but the last, whose answer isn't known yet.
pub fn replay(known: Histories) -> List<Trial> {
  // Every release day but the first is the answer to one trial, made on the release day before it.
  claim if succeeds { result.size == max(known.all.days.size - 1, 0) }
  claim if succeeds {
    every i, trial in result {
      trial.made_on == known.all.days[i] and trial.actual == known.all.days[i + 1]
    }
  }

  // Neither version is told of a release after the day on which its trial is made.
  claim if succeeds {
    every trial in result {
      trial.by_new == new_version.forecast(known.regular.rewound_to(trial.made_on)).next_day()
    }
  }

  claim before OldVersion.schedule(days) {
    every day in days { day <= known.all.days[OldVersion.schedule.calls.size] }
  }

  // Python is asked once for each trial, with all the days so far, and is scored on what it said.
  claim if succeeds { OldVersion.schedule.calls.size == result.size }
  claim before OldVersion.schedule(days) {
    days == known.all.rewound_to(known.all.days[OldVersion.schedule.calls.size]).days
      .map(day => Int(day))
  }

  claim if succeeds {
    every i, trial in result {
      OldVersion.schedule.calls[i].result is some(answer)
        and versions.is_day_of(trial.by_old, answer)
    }
  }

  var trials = List<Trial>()
  for index in 1..known.all.days.size {
    invariant OldVersion.schedule.calls.size == index - 1

    made_on = known.all.days[index - 1]
    both = versions.predict(known.rewound_to(made_on))
    trials.push(Trial {
      made_on,
      actual: known.all.days[index],
      by_old: both.by_old.next_day,
      by_new: both.by_new.next_day,
    })
  }

  trials
}

// A trial in which a version named no day is neither right nor wrong.
pub data Tally { right: Int = 0, wrong: Int = 0 }

fn Tally.add(edit self, predicted: Day?, actual: Day) {
  day = predicted else return
  if day == actual { @right += 1 } else { @wrong += 1 }
}

pub data Score {
  asked: Int,
  old_tally: Tally = Tally {},
  new_tally: Tally = Tally {},

  // Distances are added up only where both versions named a day. Otherwise one could look more
  // accurate by keeping quiet about the hard cases.
  both_answered: Int = 0,
  old_days_off: Int = 0,
  new_days_off: Int = 0,
}

pub fn score(trials: [Trial]) -> Score {
  claim result.asked == trials.size
  claim result.old_tally.right == trials.count(trial => trial.by_old == trial.actual)
  claim result.new_tally.right == trials.count(trial => trial.by_new == trial.actual)

  // A version that keeps quiet gains nothing, and one that names a day is always marked.
  claim result.old_tally.right + result.old_tally.wrong
    == trials.count(trial => trial.by_old is not none)
  claim result.new_tally.right + result.new_tally.wrong
    == trials.count(trial => trial.by_new is not none)

  // Both versions' misses are measured on the same trials.
  claim result.both_answered == trials.count(trial => trial.has_both_answers())
  claim result.old_days_off == trials.sum(trial => trial.days_off(trial.by_old))
  claim result.new_days_off == trials.sum(trial => trial.days_off(trial.by_new))

  var total = Score { asked: trials.size }
  for trial in trials {
    total.old_tally.add(trial.by_old, trial.actual)
    total.new_tally.add(trial.by_new, trial.actual)
    if trial.by_old is some(by_old) and trial.by_new is some(by_new) {
      total.both_answered += 1
      total.old_days_off += (by_old - trial.actual).abs()
      total.new_days_off += (by_new - trial.actual).abs()
    }
  }

  total
}

spec fn Trial.has_both_answers(self) -> Bool { @by_old is not none and @by_new is not none }

spec fn Trial.days_off(self, predicted: Day?) -> Int {
  if @has_both_answers() and predicted is some(day) { max(day - @actual, @actual - day) } else { 0 }
}
