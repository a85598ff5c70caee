// The order of the rules that give a show its pattern. The first that has an answer wins:
// 1. A weekly show that's back from a break keeps its pattern (comebacks.stet).
// 2. Six releases in a row settle it (paces.stet).
// 3. It's the one that best fits the latest releases (fitting.stet).
import ./calendar { Day }
import ./comebacks
import ./evidence { days_of_evidence }
import ./fitting
import ./paces
import ./patterns { Pattern }

// `days` is in order, with no repeats, here and below.
pub fn choose_pattern(days: [Day]) -> Pattern? {
  // A kept pattern has as much evidence behind it as a fresh one.
  claim if result is some(pattern) {
    days.count(day => pattern.in_any_season().has_slot(day)) >= 6
  }

  claim if result is some(pattern) { days.last_items(3).any(day => pattern.has_slot(day)) }

  // Keeping a pattern never hides a change of pace.
  claim paces.follows_pace(result, days)
  claim if days.is_sorted() { paces.follows_months(result, days) }

  proof paces.monthly_run_has_no_other_pace(days)
  proof comebacks.slower_show_keeps_nothing(days)

  comebacks.kept_pattern(days) else fresh_pattern(days)
}

// Returns the pattern of a show that has none to keep.
pub fn fresh_pattern(days: [Day]) -> Pattern? {
  claim if result is some(pattern) {
    days.count(day => pattern.in_any_season().has_slot(day)) >= 6
  }

  claim if result is some(pattern) { days.last_items(3).any(day => pattern.has_slot(day)) }
  claim paces.follows_pace(result, days)
  claim paces.follows_months(result, days)

  // Older releases can't make up for too little evidence among the latest.
  claim if result is not none {
    any size in [24, 12, 6] { days_of_evidence(days.last_items(size)) >= 21 }
  }

  paces.six_in_a_row(days) else fitting.best_pattern(days)
}
