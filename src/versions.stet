// The one place that asks the two versions about a show, so that both are asked on the same day.
import ./calendar { Day }
import ./history { Histories, History }
import ./new_version
import ./old_version { OldSchedule, OldVersion }

pub data Prediction { label: Text, next_day: Day? }
pub data Predictions { by_old: Prediction, by_new: Prediction }

pub fn predict(known: Histories) -> Predictions {
  claim if succeeds { OldVersion.schedule.calls.size == 1 }
  claim before OldVersion.schedule(days) {
    OldVersion.schedule.calls.size == 0 and days == known.all.days.map(day => Int(day))
  }

  claim fails == OldVersion.schedule failed _

  // The old version's label and date are Python's own.
  claim if succeeds {
    last OldVersion.schedule returned answer and is_from(result.by_old, answer)
  }

  // The new version's label and date come from one forecast, which knows of no bonus.
  claim if succeeds {
    result.by_new.next_day == new_version.forecast(known.regular).next_day()
      and result.by_new.label == new_version.forecast(known.regular).label()
  }

  Predictions { by_old: old_prediction(known.all), by_new: new_prediction(known.regular) }
}

pub spec fn is_from(prediction: Prediction, answer: OldSchedule?) -> Bool {
  is_day_of(prediction.next_day, answer)
    and if answer is some(schedule) {
      prediction.label == schedule.label
    } else {
      prediction.label == "Too few releases"
    }
}

// Returns whether `day` is the one that Python named, or none if it named none in the calendar.
pub spec fn is_day_of(day: Day?, answer: OldSchedule?) -> Bool {
  if answer is some(schedule) and calendar.first_day <= schedule.next_day <= calendar.last_day {
    day is some(named) and named == schedule.next_day
  } else {
    day is none
  }
}

fn old_prediction(history: History) -> Prediction {
  schedule = OldVersion.schedule(history.days.map(day => Int(day)))
    else return Prediction { label: "Too few releases", next_day: none }

  // A day after the end of the calendar has no date to show.
  Prediction { label: schedule.label, next_day: Day.of(schedule.next_day) }
}

fn new_prediction(history: History) -> Prediction {
  forecast = new_version.forecast(history)
  Prediction { label: forecast.label(), next_day: forecast.next_day() }
}
