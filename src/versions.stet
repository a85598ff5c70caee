// The one place that asks the two versions about a show, so that both get the same history.
import ./calendar { Day }
import ./history { History }
import ./new_version
import ./old_version { OldVersion }

pub data Prediction { label: Text, next_day: Day? }
pub data Predictions { by_old: Prediction, by_new: Prediction }

pub fn predict(history: History) -> Predictions {
  claim if succeeds { OldVersion.schedule.calls.size == 1 }
  claim before OldVersion.schedule(days) {
    OldVersion.schedule.calls.size == 0 and days == history.days.map(day => Int(day))
  }

  claim if succeeds {
    result.by_new.next_day == new_version.forecast(history).next_day()
  }

  Predictions { by_old: old_prediction(history), by_new: new_prediction(history) }
}

fn old_prediction(history: History) -> Prediction {
  schedule = OldVersion.schedule(history.days.map(day => Int(day)))
    else return Prediction { label: "Too few releases", next_day: none }

  // A day after the end of the calendar has no date to show.
  Prediction { label: schedule.label, next_day: Day.of(schedule.next_day) }
}

fn new_prediction(history: History) -> Prediction {
  forecast = new_version.forecast(history)
  Prediction { label: forecast.label(), next_day: forecast.next_day() }
}
