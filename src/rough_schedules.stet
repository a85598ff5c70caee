// A rough schedule, for a show whose releases are evenly spaced but keep to no pattern.
import ./calendar { Day }

const release_days = 6
const min_gap_days = 5
const gaps_in_a_break = 3

pub data RoughSchedule { days_apart: Int, is_on_break: Bool, next_day: Day? }

// `days` is in order, with no repeats.
pub fn rough_schedule(days: [Day], today: Day) -> RoughSchedule? {
  days_apart = try usual_gap(days)
  latest = days[days.size - 1]
  due = latest + days_apart
  RoughSchedule {
    days_apart,
    is_on_break: today - latest >= gaps_in_a_break * days_apart,

    // Unlike the old version's date, this one is withdrawn when it comes.
    next_day: if due > today { Day.of(due) } else { none },
  }
}

// Returns the average gap between the latest six release days, if those gaps are alike.
fn usual_gap(days: [Day]) -> Int? {
  claim (result is not none) == has_even_gaps(days)

  // No other number of days is as near the average.
  claim if result is some(gap) {
    -2 <= days[days.size - 1] - days[days.size - 6] - 5 * gap <= 2
  }

  if days.size < release_days { return none }

  run = days.last_items(release_days)
  gaps = List.filled_by(release_days - 1, i => run[i + 1] - run[i])
  (shortest, longest) = (try gaps.min(), try gaps.max())
  if shortest < min_gap_days or longest >= 2 * shortest { return none }

  // An average of five is never halfway between two days.
  (gaps.sum() + gaps.size / 2) / gaps.size
}

// Each of the latest five gaps is at least five days, and less than twice any other.
pub spec fn has_even_gaps(days: [Day]) -> Bool {
  days.size >= 6 and every i in days.size - 5..days.size {
    every j in days.size - 5..days.size { 5 <= days[i] - days[i - 1] < 2 * (days[j] - days[j - 1]) }
  }
}

pub fn RoughSchedule.label(self) -> Text { "About every {@days_apart} days" }
