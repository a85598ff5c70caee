// What a comeback is, written apart from the code, and the proofs of which shows keep a pattern.
part of comebacks

// The positions of three releases on a show's usual day, and of its return on that day.
pub spec data Comeback { usual: Weekday, first: Int, second: Int, last: Int, back: Int }

// The conditions in README.md, apart from the show's pattern before the break.
pub spec fn Comeback.is_in(self, days: [Day]) -> Bool {
  0 <= @first < @second < @last < @back < days.size
    and calendar.weekday(days[@first]) == @usual
    and calendar.weekday(days[@second]) == @usual
    and calendar.weekday(days[@last]) == @usual
    and calendar.weekday(days[@back]) == @usual
    and days[@second] - days[@first] < 28
    and days[@last] - days[@second] < 28
    and days[@back] - days[@last] >= 28
    and @back - @last - 1 <= 2
    and (every i in @last + 1..@back { calendar.weekday(days[i]) != @usual })
    and (every i in @back + 1..days.size { days[i] - days[i - 1] == 7 })
}

// Returns whether one or more comebacks join `days[..end]` to the latest release.
spec fn leads_back_to(days: [Day], end: Int, weekly: Pattern) -> Bool {
  decreases days.size

  0 < days.size <= 1 << 48
    and end_before_break(days, weekly) is some(earlier)
    and (earlier == end or leads_back_to(days[..earlier], end, weekly))
}

// A weekly show that makes a comeback is still weekly.
pub proof fn pattern_survives(days: [Day], comeback: Comeback) {
  spec weekly = Pattern.weekly([comeback.usual])
  spec before = days[..comeback.last + 1]

  require days.is_sorted() and comeback.is_in(days)
  require choose_pattern(before) == weekly

  claim choose_pattern(days) == weekly

  prove every i in comeback.back..days.size {
    days[i] == days[comeback.back] + 7 * (i - comeback.back)
  }

  prove calendar.weekday(days[days.size - 1]) == comeback.usual
  comeback_is_found(days, comeback)
  prove end_before_break(days, weekly) == before.size
  prove every end in 1..before.size {
    if leads_back_to(before, end, weekly) { leads_back_to(days, end, weekly) }
  }

  prove is_kept(days, weekly)
  prove kept_pattern(days) == weekly
}

proof fn comeback_is_found(days: [Day], comeback: Comeback) {
  spec weekly = Pattern.weekly([comeback.usual])

  require days.is_sorted() and comeback.is_in(days)

  claim end_before_break(days, weekly) == comeback.last + 1

  // The weekly run can't start before the return, since that would put a usual day in the break.
  prove calendar.weekday(days[comeback.back] - 7) == comeback.usual
  prove start_of_weekly_run(days) == comeback.back
  prove usual_before(days, comeback.back, weekly) == comeback.last

  // The two releases that the code finds before it are at least as close as the comeback's own.
  spec second = usual_before(days, comeback.last, weekly)
  prove second >= comeback.second
  spec first = usual_before(days, second, weekly)
  prove first >= comeback.first and (second == comeback.second or first >= comeback.second)
  prove days[comeback.last] - days[second] < 28
  prove days[second] - days[first] < 28
}

// Returns the position of the latest release on the usual day before `end`, or -1 if there's none.
spec fn usual_before(days: [Day], end: Int, weekly: Pattern) -> Int {
  days[..end].find_last_where(day => weekly.has_slot(day)) else -1
}

// The latest five gaps are all two, three or four weeks, or each is as long as a weekly show's
// break, as a monthly show's are.
pub spec fn has_slowed(days: [Day]) -> Bool {
  (any gap in [14, 21, 28] { paces.ends_at_pace(days, gap) })
    or (days.is_sorted() and paces.ends_with_long_gaps(days))
}

pub proof fn slower_show_keeps_nothing(days: [Day]) {
  claim if has_slowed(days) { kept_pattern(days) is none }

  if not has_slowed(days) { return }

  // No gap is a week, so the return would have to be the latest release.
  spec back = days.size - 1
  spec weekly = Pattern.weekly([calendar.weekday(days[back])])
  spec last = usual_before(days, back, weekly)
  prove start_of_weekly_run(days) == back

  if days.is_sorted() and paces.ends_with_long_gaps(days) {
    // Either the break had too many extras, or the gap before it was too long to be steady.
    prove back - last - 1 > 2 or days[last] - days[last - 1] >= 28
  } else {
    // Every release is on the usual day, and equal gaps can't be first steady and then a break.
    prove weekly.has_slot(days[back - 1]) and last == back - 1
    prove weekly.has_slot(days[back - 2]) and usual_before(days, last, weekly) == back - 2
  }

  prove end_before_break(days, weekly) is none
}
