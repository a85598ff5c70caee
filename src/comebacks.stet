// A weekly show that comes back from a break on its usual day keeps its pattern. Fitting it afresh
// would hold the break against it, on top of any skipped weeks, late episodes and extras.
import ./calendar { Day, Weekday }
import ./choosing { choose_pattern, fresh_pattern }
import ./paces
import ./patterns { Pattern }

// The positions of three releases on a show's usual day, and of its return on that day.
pub spec data Comeback { usual: Weekday, first: Int, second: Int, last: Int, back: Int }

// The conditions in README.md, apart from the show's pattern before the break.
pub spec fn Comeback.is_in(self, days: [Day]) -> Bool {
  0 <= @first < @second < @last < @back < days.size
    and calendar.weekday(days[@first]) == @usual
    and calendar.weekday(days[@second]) == @usual
    and calendar.weekday(days[@last]) == @usual
    and calendar.weekday(days[@back]) == @usual
    and days[@second] - days[@first] < 28
    and days[@last] - days[@second] < 28
    and days[@back] - days[@last] >= 28
    and @back - @last - 1 <= 2
    and (every i in @last + 1..@back { calendar.weekday(days[i]) != @usual })
    and (every i in @back + 1..days.size { days[i] - days[i - 1] == 7 })
}

const max_extras = 2

// `days` is in order, with no repeats, here and below.
pub fn kept_pattern(days: [Day]) -> Pattern? {
  weekly = Pattern.weekly([calendar.weekday(try days.last())])
  if is_kept(days, weekly) { weekly } else { none }
}

fn is_kept(days: [Day], weekly: Pattern) -> Bool {
  require days.size > 0
  claim result == any end in 1..days.size {
    leads_back_to(days, end, weekly) and fresh_pattern(days[..end]) == weekly
  }

  claim if result { days.count(day => weekly.in_any_season().has_slot(day)) >= 6 }

  // A show that has slowed down has no weekly pattern to keep.
  claim if has_slowed(days) and weekly == :weekly([calendar.weekday(days[days.size - 1])]) {
    not result
  }

  // Nor has one whose latest five gaps would each be a weekly show's break.
  claim if days.is_sorted() and paces.ends_with_long_gaps(days) and weekly.shortest_break() == 28 {
    not result
  }

  // The pattern before one break may itself have been kept from before an earlier one.
  var end = days.size
  while end_before_break(days[..end], weekly) is some(earlier) {
    invariant every i in 1..days.size {
      if fresh_pattern(days[..i]) == weekly {
        leads_back_to(days, i, weekly) == leads_back_to(days[..end], i, weekly)
      }
    }

    end = earlier
    if fresh_pattern(days[..end]) == weekly { return true }
  }

  false
}

spec fn has_slowed(days: [Day]) -> Bool {
  paces.ends_at_pace(days, 14) or paces.ends_at_pace(days, 21) or paces.ends_at_pace(days, 28)
}

// Returns whether one or more comebacks join `days[..end]` to the latest release.
spec fn leads_back_to(days: [Day], end: Int, weekly: Pattern) -> Bool {
  decreases days.size

  0 < days.size <= 1 << 48
    and end_before_break(days, weekly) is some(earlier)
    and (earlier == end or leads_back_to(days[..earlier], end, weekly))
}

// If `days` ends with a comeback and a release each week since, returns the position just after the
// last release on the usual day before that break.
fn end_before_break(days: [Day], weekly: Pattern) -> Size? {
  require days.size > 0
  claim if result is some(end) { 0 < end < days.size }
  claim if has_slowed(days) and weekly == :weekly([calendar.weekday(days[days.size - 1])]) {
    result is none
  }

  claim if days.is_sorted() and paces.ends_with_long_gaps(days) and weekly.shortest_break() == 28 {
    result is none
  }

  claim every comeback: Comeback {
    if days.is_sorted() and comeback.is_in(days) and weekly == :weekly([comeback.usual]) {
      result == comeback.last + 1
    }
  }

  back = start_of_weekly_run(days)
  last = try days[..back].find_last_where(day => weekly.has_slot(day))
  prove every comeback: Comeback {
    if comeback.is_in(days) and weekly == :weekly([comeback.usual]) { last == comeback.last }
  }

  // A slower show's gaps are too long for a weekly run, and either all or none of them are breaks.
  prove if has_slowed(days) and weekly == :weekly([calendar.weekday(days[days.size - 1])]) {
    back == days.size - 1 and weekly.has_slot(days[back - 1]) and last == back - 1
  }

  second = try days[..last].find_last_where(day => weekly.has_slot(day))
  first = try days[..second].find_last_where(day => weekly.has_slot(day))
  prove every comeback: Comeback {
    if comeback.is_in(days) and weekly == :weekly([comeback.usual]) {
      second >= comeback.second
        and first >= comeback.first
        and (second == comeback.second or first >= comeback.second)
    }
  }

  // A monthly show's last weekly gap is more than two extras ago.
  prove if paces.ends_with_long_gaps(days) { back == days.size - 1 }
  prove if days.is_sorted() { days[second] <= days[last - 1] }
  prove if paces.ends_with_long_gaps(days) and back - last <= 3 {
    days[last] - days[last - 1] >= 28
  }

  shortest_break = weekly.shortest_break()
  was_steady = max(days[second] - days[first], days[last] - days[second]) < shortest_break
  took_a_break = days[back] - days[last] >= shortest_break and back - last - 1 <= max_extras
  if was_steady and took_a_break { last + 1 } else { none }
}

// Returns the position from which each further release came exactly a week after the one before.
fn start_of_weekly_run(days: [Day]) -> Size {
  require days.size > 0
  claim result < days.size
  claim if paces.ends_with_long_gaps(days) { result == days.size - 1 }
  claim every comeback: Comeback {
    if comeback.is_in(days) { result == comeback.back }
  }

  var start = days.size - 1
  while start > 0 and days[start] - days[start - 1] == 7 { start -= 1 }

  prove every comeback: Comeback {
    if comeback.is_in(days) { calendar.weekday(days[comeback.back] - 7) == comeback.usual }
  }

  start
}

pub proof fn pattern_survives(days: [Day], comeback: Comeback) {
  spec weekly = Pattern.weekly([comeback.usual])
  spec before = days[..comeback.last + 1]

  require days.is_sorted() and comeback.is_in(days)
  require choose_pattern(before) == weekly

  claim choose_pattern(days) == weekly

  prove every i in comeback.back..days.size {
    days[i] == days[comeback.back] + 7 * (i - comeback.back)
  }

  prove calendar.weekday(days[days.size - 1]) == comeback.usual
  prove end_before_break(days, weekly) == before.size
  prove every end in 1..before.size {
    if leads_back_to(before, end, weekly) { leads_back_to(days, end, weekly) }
  }

  prove is_kept(days, weekly)
  prove kept_pattern(days) == weekly
}
