// The labeling that replaces the average gap.
import ./calendar { Day, Weekday }
import ./choosing { choose_pattern }
import ./comebacks { Comeback }
import ./evidence { days_of_evidence }
import ./history { History }
import ./paces
import ./patterns { Pattern, WeeksApart }
import ./rough_schedules { RoughSchedule }
import ./seasons

const longest_quiet_days = 365

pub type Forecast =
  | too_little_evidence
  | inactive
  | unsteady
  | rough(RoughSchedule)
  | scheduled(Schedule)

pub data Schedule { pattern: Pattern, has_seasons: Bool, is_on_break: Bool, next_day: Day? }

pub fn forecast(history: History) -> Forecast uses nothing {
  // A show with too little evidence gets no schedule, and no other show is told that it has too
  // little.
  claim (result is :too_little_evidence)
    == (history.days.size < 6 or days_of_evidence(history.days) < 21)
  claim if result is :scheduled(schedule) {
    history.days.count(day => schedule.pattern.in_any_season().has_slot(day)) >= 6
  }

  // A schedule is only given to a show that's still keeping to it.
  claim (result is :inactive)
    == (result is not :too_little_evidence
      and history.today - history.days[history.days.size - 1] > 365)
  claim if result is :scheduled(schedule) {
    history.days.last_items(3).any(day => schedule.pattern.has_slot(day))
  }

  // Whatever came earlier, an active show's latest six releases set its pace if they're steady.
  claim if paces.ends_at_pace(history.days, 7) and result is not :inactive {
    is_weekly_on(result, calendar.weekday(history.days[history.days.size - 1]))
  }

  // Six that are a fortnight apart may instead be on a twice-a-month pattern.
  claim every weeks: WeeksApart {
    if paces.ends_at_pace(history.days, 7 * weeks) and result is not :inactive {
      result is :scheduled(schedule)
        and (schedule.pattern == :every_few_weeks(weeks, history.days[history.days.size - 1])
          or (weeks == 2 and paces.ends_twice_monthly(history.days, schedule.pattern)))
    }
  }

  // Six in a row of a monthly pattern make it monthly, on days that suit all six.
  claim every monthly: Pattern {
    if paces.ends_monthly(history.days, monthly) and result is not :inactive {
      result is :scheduled(schedule) and paces.ends_monthly(history.days, schedule.pattern)
    }
  }

  // A listener is never sent to a day that has gone, or to one that the label rules out.
  claim if result is :scheduled(schedule) and schedule.next_day is some(day) {
    day > history.today
      and schedule.pattern.in_any_season().has_slot(day)
      and (schedule.is_on_break or schedule.pattern.has_slot(day))
  }

  // Outside a break, the date is the pattern's first one after today, if the calendar has one.
  claim if result is :scheduled(schedule) and not schedule.is_on_break {
    every slot: Day {
      if slot > history.today and schedule.pattern.has_slot(slot) {
        schedule.next_day is some(day) and day <= slot
      }
    }
  }

  // A show that has been quiet for long enough is on a break, and without seasons, no other is.
  claim if result is :scheduled(schedule)
      and history.today - history.days[history.days.size - 1] >= schedule.pattern.shortest_break() {
    schedule.is_on_break
  }

  claim if result is :scheduled(schedule) and schedule.is_on_break and not schedule.has_seasons {
    every day in history.days {
      if schedule.pattern.has_slot(day) { history.today - day >= schedule.pattern.shortest_break() }
    }
  }

  // Only a show with seasons is promised a return.
  claim if result is :scheduled(schedule) and schedule.is_on_break and not schedule.has_seasons {
    schedule.next_day is none
  }

  // A rough schedule never takes the place of a pattern, and every other even show gets one.
  claim if result is not :too_little_evidence | :inactive {
    match choose_pattern(history.days) {
      some(pattern) => result is :scheduled(schedule) and schedule.pattern == pattern
      none if rough_schedules.has_even_gaps(history.days) => result is :rough(_)
      none => result is :unsteady
    }
  }

  // It's the average of five gaps, to the nearest day.
  claim if result is :rough(rough) {
    span = history.days[history.days.size - 1] - history.days[history.days.size - 6]
    -2 <= span - 5 * rough.days_apart <= 2
  }

  // It never says that a show is quicker or slower than it has been in any of those gaps.
  claim if result is :rough(rough) {
    days = history.days
    (any i in days.size - 5..days.size { days[i] - days[i - 1] <= rough.days_apart })
      and (any i in days.size - 5..days.size { days[i] - days[i - 1] >= rough.days_apart })
  }

  // Its date is one gap after the latest release, and three gaps of quiet are a break.
  claim if result is :rough(rough) {
    latest = history.days[history.days.size - 1]
    due = latest + rough.days_apart
    rough.is_on_break == (history.today - latest >= 3 * rough.days_apart)
      and (rough.next_day is not none) == (history.today < due <= calendar.last_day)
      and if rough.next_day is some(day) { day == due }
  }

  // Whatever kind of schedule a show has, its date is still to come.
  claim if result.next_day() is some(day) { day > history.today }

  proof paces.monthly_run_is_enough_evidence(history.days)

  if not evidence.is_enough(history.days) { return :too_little_evidence }
  if history.today - history.days[history.days.size - 1] > longest_quiet_days { return :inactive }
  pattern = choose_pattern(history.days) else {
    rough = rough_schedules.rough_schedule(history.days, history.today) else return :unsteady
    return :rough(rough)
  }

  outlook = seasons.outlook(history.days, pattern, history.today)
  :scheduled(Schedule {
    pattern,
    has_seasons: outlook.has_seasons,
    is_on_break: outlook.is_on_break,
    next_day: if outlook.is_on_break { outlook.back_on } else { pattern.slot_after(history.today) },
  })
}

spec fn is_weekly_on(found: Forecast, weekday: Weekday) -> Bool {
  found is :scheduled(schedule) and schedule.pattern == :weekly([weekday])
}

// A weekly show that comes back from a break on its usual day is still weekly on that day, until it
// has been quiet for a year.
pub proof fn weekly_after_a_break(history: History, comeback: Comeback) {
  spec days = history.days

  require comeback.is_in(days)
  require is_weekly_on(forecast(history.rewound_to(days[comeback.last])), comeback.usual)
  require history.today - days[days.size - 1] <= 365

  claim if forecast(history) returns found { is_weekly_on(found, comeback.usual) }

  spec last = comeback.last
  spec before = days[..last + 1]
  prove days.is_sorted()

  // Rewinding to that release leaves just the days up to its position.
  prove every i in 0..days.size { (days[i] <= days[last]) == (i <= last) }
  filter_all(before, day => day <= days[last])
  prove history.rewound_to(days[last]).days == before
  comebacks.pattern_survives(days, comeback)
  evidence.only_grows(days, last + 1)
  prove evidence.is_enough(days)
}

// The printed label allows the date beside it, and doesn't say that the show is on a break.
pub proof fn date_suits_the_label(history: History, found: Forecast, label: Text, day: Day) {
  require forecast(history) == found and found.label() == label and found.next_day() == day

  claim if found is :rough(_) {
    label == "About every {day - history.days[history.days.size - 1]} days"
  } else {
    any ending in ["", ", in season", ", between seasons"] {
      label.strip_suffix(ending) is some(start) and patterns.allows(start, calendar.date(day))
    }
  }

  claim not label.ends_with(", on a break")

  if found is :scheduled(schedule) {
    patterns.label_allows_each_slot(schedule.pattern, day)
    patterns.label_says_nothing_else(schedule.pattern)
    spec start = schedule.pattern.label()
    prove label.strip_suffix("") == start
      or label.strip_suffix(", in season") == start
      or label.strip_suffix(", between seasons") == start
  }
}

// This carries the claims about evidence and breaks over to the words that a listener sees.
pub proof fn label_says_what_was_found(found: Forecast, label: Text) {
  require found.label() == label

  claim (label == "Too few releases") == (found is :too_little_evidence)
  claim (label == "Inactive") == (found is :inactive)
  claim label.ends_with(", on a break")
    == ((found is :scheduled(schedule) and schedule.is_on_break and not schedule.has_seasons)
      or (found is :rough(rough) and rough.is_on_break))
  claim label.ends_with(", between seasons")
    == (found is :scheduled(schedule) and schedule.is_on_break and schedule.has_seasons)
  claim if found is :rough(rough) {
    label.trim_suffix(", on a break") == "About every {rough.days_apart} days"
  }

  if found is :scheduled(schedule) { patterns.label_says_nothing_else(schedule.pattern) }
  prove if found is :rough(_) { label.ends_with(" days") or label.ends_with(", on a break") }
}

pub fn Forecast.next_day(self) -> Day? {
  match self {
    :too_little_evidence | :inactive | :unsteady => none
    :rough(rough) => rough.next_day
    :scheduled(schedule) => schedule.next_day
  }
}

pub fn Forecast.label(self) -> Text {
  match self {
    :too_little_evidence => "Too few releases"
    :inactive => "Inactive"
    :unsteady => "No steady schedule"
    :rough(rough) =>
      rough.label() + label_ending(has_seasons: false, is_on_break: rough.is_on_break)
    :scheduled(schedule) =>
      schedule.pattern.label() + label_ending(schedule.has_seasons, schedule.is_on_break)
  }
}

table label_ending(has_seasons: Bool, is_on_break: Bool) -> Str {
  false | false => ""
  false | true  => ", on a break"
  true  | false => ", in season"
  true  | true  => ", between seasons"
}
