// What's proved about every forecast, with a proof for each subject.
part of new_version

pub proof fn schedule_needs_evidence(history: History, found: Forecast) {
  spec days = history.days

  require forecast(history) == found

  // A show with too little evidence gets no schedule, and no other show is told that it has too
  // little.
  claim (found is :too_little_evidence) == (days.size < 6 or days_of_evidence(days) < 21)
  claim if found is :scheduled(schedule) {
    days.count(day => schedule.pattern.in_any_season().has_slot(day)) >= 6
  }

  // A schedule is only given to a show that's still keeping to it.
  claim (found is :inactive)
    == (found is not :too_little_evidence and history.today - days[days.size - 1] > 365)
  claim if found is :scheduled(schedule) {
    days.last_items(3).any(day => schedule.pattern.has_slot(day))
  }
}

// Whatever came earlier, an active show's latest six releases set its pace if they're steady.
pub proof fn six_in_a_row_set_the_pace(history: History, found: Forecast) {
  spec days = history.days

  require forecast(history) == found and found is not :inactive

  claim if paces.ends_at_pace(days, 7) {
    is_weekly_on(found, calendar.weekday(days[days.size - 1]))
  }

  // Six that are a fortnight apart may instead be on a twice-a-month pattern.
  claim every weeks: WeeksApart {
    if paces.ends_at_pace(days, 7 * weeks) {
      found is :scheduled(schedule)
        and (schedule.pattern == :every_few_weeks(weeks, days[days.size - 1])
          or (weeks == 2 and paces.ends_twice_monthly(days, schedule.pattern)))
    }
  }

  // Six in a row of a monthly pattern make it monthly, on days that suit all six.
  claim every monthly: Pattern {
    if paces.ends_monthly(days, monthly) {
      found is :scheduled(schedule) and paces.ends_monthly(days, schedule.pattern)
    }
  }

  paces.monthly_run_is_enough_evidence(days)
}

// A weekly show that comes back from a break on its usual day is still weekly on that day, until it
// has been quiet for a year.
pub proof fn weekly_after_a_break(history: History, comeback: Comeback) {
  spec days = history.days

  require comeback.is_in(days)
  require is_weekly_on(forecast(history.rewound_to(days[comeback.last])), comeback.usual)
  require history.today - days[days.size - 1] <= 365

  claim if forecast(history) returns found { is_weekly_on(found, comeback.usual) }

  spec last = comeback.last
  spec before = days[..last + 1]

  // Rewinding to that release leaves just the days up to its position.
  prove every i in 0..days.size { (days[i] <= days[last]) == (i <= last) }
  filter_all(before, day => day <= days[last])
  prove history.rewound_to(days[last]).days == before
  comebacks.pattern_survives(days, comeback)
  evidence.only_grows(days, last + 1)
  prove evidence.is_enough(days)
}

spec fn is_weekly_on(found: Forecast, weekday: Weekday) -> Bool {
  found is :scheduled(schedule) and schedule.pattern == :weekly([weekday])
}

pub proof fn next_day_is_on_the_pattern(history: History, schedule: Schedule) {
  require forecast(history) == :scheduled(schedule)

  // A listener is never sent to a day that the label rules out.
  claim if schedule.next_day is some(day) {
    schedule.pattern.in_any_season().has_slot(day)
      and (schedule.is_on_break or schedule.pattern.has_slot(day))
  }

  // Outside a break, the date is the pattern's first one after today, if the calendar has one.
  claim if not schedule.is_on_break {
    every slot: Day {
      if slot > history.today and schedule.pattern.has_slot(slot) {
        schedule.next_day is some(day) and day <= slot
      }
    }
  }
}

pub proof fn quiet_makes_a_break(history: History, schedule: Schedule) {
  spec days = history.days
  spec shortest_break = schedule.pattern.shortest_break()

  require forecast(history) == :scheduled(schedule)

  // A show that has been quiet for long enough is on a break.
  claim if history.today - days[days.size - 1] >= shortest_break { schedule.is_on_break }

  // Without seasons, no other show is, and none is promised a return.
  claim if schedule.is_on_break and not schedule.has_seasons {
    schedule.next_day is none and every day in days {
      if schedule.pattern.has_slot(day) { history.today - day >= shortest_break }
    }
  }
}

// A rough schedule never takes the place of a pattern, and every other even show gets one.
pub proof fn rough_schedule_comes_last(history: History, found: Forecast) {
  require forecast(history) == found and found is not :too_little_evidence | :inactive

  claim match choose_pattern(history.days) {
    some(pattern) => found is :scheduled(schedule) and schedule.pattern == pattern
    none if rough_schedules.has_even_gaps(history.days) => found is :rough(_)
    none => found is :unsteady
  }
}

pub proof fn rough_schedule_follows_the_gaps(history: History, rough: RoughSchedule) {
  spec days = history.days

  require forecast(history) == :rough(rough)

  // It's the average of five gaps, to the nearest day.
  claim -2 <= days[days.size - 1] - days[days.size - 6] - 5 * rough.days_apart <= 2

  // It never says that a show is quicker or slower than it has been in any of those gaps.
  claim any i in days.size - 5..days.size { days[i] - days[i - 1] <= rough.days_apart }
  claim any i in days.size - 5..days.size { days[i] - days[i - 1] >= rough.days_apart }

  // Its date is one gap after the latest release, and three gaps of quiet are a break.
  spec latest = days[days.size - 1]
  spec due = latest + rough.days_apart
  claim (rough.next_day is not none) == (history.today < due <= calendar.last_day)
  claim if rough.next_day is some(day) { day == due }
  claim rough.is_on_break == (history.today - latest >= 3 * rough.days_apart)
}

// The printed label allows the date beside it, and doesn't say that the show is on a break.
pub proof fn date_suits_the_label(history: History, found: Forecast, label: Text, day: Day) {
  require forecast(history) == found and found.label() == label and found.next_day() == day

  claim if found is :rough(_) {
    label == "About every {day - history.days[history.days.size - 1]} days"
  } else {
    any ending in ["", ", in season", ", between seasons"] {
      label.strip_suffix(ending) is some(start) and patterns.allows(start, calendar.date(day))
    }
  }

  claim not label.ends_with(", on a break")

  if found is :scheduled(schedule) {
    patterns.label_allows_each_slot(schedule.pattern, day)
    patterns.label_says_nothing_else(schedule.pattern)
    spec start = schedule.pattern.label()
    prove label.strip_suffix("") == start
      or label.strip_suffix(", in season") == start
      or label.strip_suffix(", between seasons") == start
  }
}

// This carries the claims about evidence and breaks over to the words that a listener sees.
pub proof fn label_says_what_was_found(found: Forecast, label: Text) {
  require found.label() == label

  claim (label == "Too few releases") == (found is :too_little_evidence)
  claim (label == "Inactive") == (found is :inactive)
  claim label.ends_with(", on a break")
    == ((found is :scheduled(schedule) and schedule.is_on_break and not schedule.has_seasons)
      or (found is :rough(rough) and rough.is_on_break))
  claim label.ends_with(", between seasons")
    == (found is :scheduled(schedule) and schedule.is_on_break and schedule.has_seasons)
  claim if found is :rough(rough) {
    label.trim_suffix(", on a break") == "About every {rough.days_apart} days"
  }

  if found is :scheduled(schedule) { patterns.label_says_nothing_else(schedule.pattern) }
  prove if found is :rough(_) { label.ends_with(" days") or label.ends_with(", on a break") }
}
