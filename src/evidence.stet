// Judges whether a show has posted enough to be promised a schedule.
import ./calendar { Day }

pub const min_release_days = 6
const min_evidence_days = 21
const max_evidence_per_gap = 7

// `days` is in order, with no repeats.
pub fn is_enough(days: [Day]) -> Bool {
  claim result == (days.size >= 6 and days_of_evidence(days) >= 21)

  var evidence = 0
  for i in 1..days.size { evidence += min(days[i] - days[i - 1], max_evidence_per_gap) }
  days.size >= min_release_days and evidence >= min_evidence_days
}

// Time off counts for a week at most.
pub spec fn days_of_evidence(days: [Day]) -> Int {
  range_list(1, days.size).sum(i => min(days[i] - days[i - 1], 7))
}

pub proof fn only_grows(days: [Day], end: Int) {
  require days.is_sorted() and 0 <= end <= days.size
  decreases days.size

  claim days_of_evidence(days[..end]) <= days_of_evidence(days)

  if end < days.size { only_grows(days[..days.size - 1], end) }
}
