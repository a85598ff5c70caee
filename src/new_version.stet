// The labeling that replaces the average gap. forecast_claims.stet has what's proved about it.
part forecast_claims

import ./calendar { Day, Weekday }
import ./choosing { choose_pattern }
import ./comebacks { Comeback }
import ./evidence { days_of_evidence }
import ./history { History }
import ./paces
import ./patterns { Pattern, WeeksApart }
import ./rough_schedules { RoughSchedule }
import ./seasons

const longest_quiet_days = 365

pub type Forecast =
  | too_little_evidence
  | inactive
  | unsteady
  | rough(RoughSchedule)
  | scheduled(Schedule)

pub data Schedule { pattern: Pattern, has_seasons: Bool, is_on_break: Bool, next_day: Day? }

pub fn forecast(history: History) -> Forecast uses nothing {
  // Whatever kind of schedule a show has, its date is still to come.
  claim if result.next_day() is some(day) { day > history.today }

  if not evidence.is_enough(history.days) { return :too_little_evidence }
  if history.today - history.days[history.days.size - 1] > longest_quiet_days { return :inactive }
  pattern = choose_pattern(history.days) else {
    rough = rough_schedules.rough_schedule(history.days, history.today) else return :unsteady
    return :rough(rough)
  }

  outlook = seasons.outlook(history.days, pattern, history.today)
  :scheduled(Schedule {
    pattern,
    has_seasons: outlook.has_seasons,
    is_on_break: outlook.is_on_break,
    next_day: if outlook.is_on_break { outlook.back_on } else { pattern.slot_after(history.today) },
  })
}

pub fn Forecast.next_day(self) -> Day? {
  match self {
    :too_little_evidence | :inactive | :unsteady => none
    :rough(rough) => rough.next_day
    :scheduled(schedule) => schedule.next_day
  }
}

pub fn Forecast.label(self) -> Text {
  match self {
    :too_little_evidence => "Too few releases"
    :inactive => "Inactive"
    :unsteady => "No steady schedule"
    :rough(rough) =>
      rough.label() + label_ending(has_seasons: false, is_on_break: rough.is_on_break)
    :scheduled(schedule) =>
      schedule.pattern.label() + label_ending(schedule.has_seasons, schedule.is_on_break)
  }
}

table label_ending(has_seasons: Bool, is_on_break: Bool) -> Str {
  false | false => ""
  false | true  => ", on a break"
  true  | false => ", in season"
  true  | true  => ", between seasons"
}
