// A weekly show that comes back from a break on its usual day keeps its pattern. Fitting it afresh
// would hold the break against it, on top of any skipped weeks, late episodes and extras.
part comeback_proofs

import ./calendar { Day, Weekday }
import ./choosing { choose_pattern, fresh_pattern }
import ./paces
import ./patterns { Pattern }

const max_extras = 2

// Returns the weekly pattern that a show keeps from before a break, if it has one. `days` is in
// order, with no repeats, here and below.
pub fn kept_pattern(days: [Day]) -> Pattern? {
  weekly = Pattern.weekly([calendar.weekday(try days.last())])
  if is_kept(days, weekly) { weekly } else { none }
}

fn is_kept(days: [Day], weekly: Pattern) -> Bool {
  require days.size > 0
  claim result == any end in 1..days.size {
    leads_back_to(days, end, weekly) and fresh_pattern(days[..end]) == weekly
  }

  claim if result { days.count(day => weekly.in_any_season().has_slot(day)) >= 6 }

  // The pattern before one break may itself have been kept from before an earlier one.
  var end = days.size
  while end_before_break(days[..end], weekly) is some(earlier) {
    invariant every i in 1..days.size {
      if fresh_pattern(days[..i]) == weekly {
        leads_back_to(days, i, weekly) == leads_back_to(days[..end], i, weekly)
      }
    }

    end = earlier
    if fresh_pattern(days[..end]) == weekly { return true }
  }

  false
}

// If `days` ends with a comeback and a release each week since, returns the position just after the
// last release on the usual day before that break.
fn end_before_break(days: [Day], weekly: Pattern) -> Size? {
  require days.size > 0
  claim if result is some(end) { 0 < end < days.size }

  back = start_of_weekly_run(days)
  last = try days[..back].find_last_where(day => weekly.has_slot(day))
  second = try days[..last].find_last_where(day => weekly.has_slot(day))
  first = try days[..second].find_last_where(day => weekly.has_slot(day))

  shortest_break = weekly.shortest_break()
  was_steady = max(days[second] - days[first], days[last] - days[second]) < shortest_break
  took_a_break = days[back] - days[last] >= shortest_break and back - last - 1 <= max_extras
  if was_steady and took_a_break { last + 1 } else { none }
}

// Returns the position from which each further release came exactly a week after the one before.
fn start_of_weekly_run(days: [Day]) -> Size {
  require days.size > 0
  claim result < days.size
  claim every i in result + 1..days.size { days[i] - days[i - 1] == 7 }
  claim result == 0 or days[result] - days[result - 1] != 7

  var start = days.size - 1
  while start > 0 and days[start] - days[start - 1] == 7 { start -= 1 }
  start
}
