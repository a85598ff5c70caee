import random
import ./calendar { day, series }
import ./history { History }
import ./new_version { forecast, summary }

test "a kept pattern lasts through later breaks, and ends as any weekly show's does" {
  // With two extras in each break, these seasons of three are too untidy to be fitted.
  var days = series("2025-01-06", 6)
  for back in ["2025-06-02", "2025-09-01", "2026-01-05"] {
    days.extend([day(back) - 12, day(back) - 3])
    days.append(series(back, 3))
  }

  expect fresh_pattern(days) is none
  expect summary(days, "2026-01-12") == "Weekly on Mondays, in season: 2026-01-19"
  expect summary(days, "2027-01-19") == "Weekly on Mondays, between seasons"
  expect summary(days, "2027-01-20") == "Inactive"
  expect summary(days + [day(each("2026-01-27", "2026-02-02"))], "2026-02-02")
    == "No steady schedule"
}

test "a show that had too few releases before its break has no pattern to keep" {
  expect summary(series("2026-06-01", 4) + [day("2026-09-07")], "2026-09-07") == "Too few releases"
  expect summary(series("2026-06-01", 5) + [day("2026-07-23"), day("2026-09-07")], "2026-09-07")
    == "No steady schedule"
}

// The pattern on each release day, worked out from the first day on in the rule's own terms.
fn model_patterns(days: [Day]) -> List<Pattern?> {
  var found = List<Pattern?>(), is_kept = false
  for index, release in days {
    weekly = Pattern.weekly([calendar.weekday(release)])
    usual = List.filled_by(index, i => i).filter(i => (release - days[i]) % 7 == 0)
    is_return = usual.last_items(3) is [first, second, last]
      and days[second] - days[first] < 28
      and days[last] - days[second] < 28
      and found[last] == weekly
      and release - days[last] >= 28
      and days[last + 1..index].size <= 2
    is_kept = is_return or (is_kept and release - days[index - 1] == 7)
    found.push(if is_kept { weekly } else { fresh_pattern(days[..index + 1]) })
  }

  found
}

// Returns a show that favors one weekday, with skipped weeks, breaks and extras on any day.
fn untidy_weekly_show(edit rng: random.Rng) -> List<Day> {
  var usual = rng.below(7), days = List<Day>()
  for _ in 0..30 {
    gap = 7 * (rng.choice([1, 1, 1, 1, 1, 1, 1, 2, 2, 3, 4, 4, 5, 10, 60]) else panic("no gaps"))
    extras = if rng.below(if gap < 28 { 10 } else { 2 }) == 0 { 1 + rng.below(3) } else { 0 }
    for _ in 0..extras { days.push(usual + rng.below(gap)) }
    usual += gap + if rng.below(40) == 0 { rng.below(7) } else { 0 }
    days.push(usual)
  }

  days
}

test "a weekly show keeps its pattern after a break, and any other is fitted" (seed: Int) {
  var rng = random.new(seed)
  for _ in 0..5 {
    whole = History(untidy_weekly_show(edit rng), calendar.last_day)
    for index, expected in model_patterns(whole.days) {
      found = forecast(whole.rewound_to(whole.days[index]))
      expect (if found is :scheduled(schedule) { schedule.pattern } else { none }) == expected
    }
  }
}
