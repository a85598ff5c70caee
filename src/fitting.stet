// Finds the pattern that best fits a show's latest release days, allowing for a few that were late,
// skipped or extra.
import ./calendar { Day }
import ./candidates
import ./evidence
import ./patterns { Pattern }
import ./seasons

// How many of the latest release days to fit. The longest window rides out a few odd weeks, and
// the shorter ones find a schedule that has changed.
const windows: [Size; 3] = [24, 12, 6]

// `days` is in order, with no repeats, here and below.
pub fn best_pattern(days: [Day]) -> Pattern? {
  claim if result is some(pattern) {
    days.count(day => pattern.in_any_season().has_slot(day)) >= 6
  }

  for size in windows {
    window = days.last_items(size)
    if not evidence.is_enough(window) { continue }

    fits = candidates.for_window(window).filter_map(pattern => measure(pattern, window))
    convincing = fits.filter(fit => fit.is_convincing(window))
    if convincing.max_by(fit => fit.accuracy()) is some(best) { return best.pattern }
  }

  none
}

// Three quarters of the releases have to be on a slot, and three quarters of the slots filled.
fn is_three_quarters(hits: Int, misses: Int) -> Bool { hits >= 3 * misses }

data Fit {
  pattern: Pattern,
  kept: Int = 0,    // release days on a slot
  strays: Int = 0,  // other release days
  missed: Int = 0,  // slots with no release
}

fn Fit.is_convincing(self, days: [Day]) -> Bool {
  count_on_slots(@pattern.in_any_season(), days) >= evidence.min_release_days
    and count_on_slots(@pattern, days.last_items(candidates.strays_to_drop)) > 0
    and is_three_quarters(@kept, @strays)
    and is_three_quarters(@kept, @missed)
}

fn Fit.accuracy(self) -> F64 { F64(@kept) / F64(@kept + @strays + @missed) }

// A break counts as one missed slot however long it is, so a summer off costs a weekly show little.
// It can't be free, or a monthly show would pass for a weekly one with very short seasons.
// Most candidates are hopeless, so this returns none as soon as one can't be convincing.
fn measure(pattern: Pattern, days: [Day]) -> Fit? {
  if has_too_many_strays(pattern.in_any_season(), days) { return none }

  all_seasons = seasons.split(days, pattern)
  var fit = Fit { pattern, missed: all_seasons.size - 1 }
  if fit.has_missed_too_many(days) { return none }

  for index, season in all_seasons {
    is_latest = index == all_seasons.size - 1
    followed = if is_latest { pattern } else { realigned(pattern, season) }
    kept = count_on_slots(followed, season)
    fit.kept += kept
    fit.strays += season.size - kept
    for i in 1..season.size {
      fit.missed += missed_between(followed, season[i - 1], season[i])
      if fit.has_missed_too_many(days) { return none }
    }
  }

  fit
}

fn has_too_many_strays(pattern: Pattern, days: [Day]) -> Bool {
  var strays = 0
  for day in days {
    if not pattern.has_slot(day) { strays += 1 }
    if not is_three_quarters(days.size - strays, strays) { return true }
  }

  false
}

// Returns whether too few slots would be filled even if every release were on one.
fn Fit.has_missed_too_many(self, days: [Day]) -> Bool { not is_three_quarters(days.size, @missed) }

fn count_on_slots(pattern: Pattern, days: [Day]) -> Int { days.count(day => pattern.has_slot(day)) }

// An earlier season of a show that posts every few weeks may have used other weeks.
fn realigned(pattern: Pattern, season: [Day]) -> Pattern {
  :every_few_weeks(weeks, slot) = pattern else return pattern
  var best = pattern
  for shift in 1..weeks {
    other = Pattern.every_few_weeks(weeks, (slot + 7 * shift).floor_mod(7 * weeks))
    if count_on_slots(other, season) > count_on_slots(best, season) { best = other }
  }

  best
}

// One gap counts for two slots at most, so that a week's holiday doesn't sink a daily show.
fn missed_between(pattern: Pattern, release: Day, next_release: Day) -> Int {
  var missed = 0
  for day in release + 1..next_release {
    if pattern.has_slot(day) { missed += 1 }
  }

  min(missed, 2)
}
