// A season is a run of release days with no break in it.
import ./calendar { Day }
import ./patterns { Pattern }

pub type Season = List<Day> where it.size > 0

pub fn split(days: [Day], pattern: Pattern) -> List<Season> {
  // The seasons have all the days and no others, and each ends with the latest day so far.
  claim every day in days {
    any season in result { season.has(day) }
  }

  claim every season in result {
    every day in season { days.has(day) }
  }

  claim if days.is_sorted() {
    every j, later in result {
      every i in 0..=j {
        every day in result[i] { day <= later[later.size - 1] }
      }
    }
  }

  var seasons = List<Season>(), start = 0
  for end in 1..=days.size {
    invariant start < end and every i in 0..start {
      any season in seasons { season.has(days[i]) }
    }

    if end == days.size or days[end] - days[end - 1] >= pattern.shortest_break() {
      seasons.push(copy days[start..end])
      start = end
    }
  }

  seasons
}

// A season that runs for longer than this has shown that the show no longer takes yearly breaks.
const longest_season_days = 365

// Two seasons, or two breaks, are alike if their lengths differ by no more than this.
const length_tolerance_days = 7

// A release that's off its slot by no more than this may still be a premiere.
const premiere_tolerance_days = 7

const min_season_releases = 3

// What a show's seasons say about where it is now.
pub data Outlook { has_seasons: Bool, is_on_break: Bool, back_on: Day? }

pub fn outlook(days: [Day], pattern: Pattern, today: Day) -> Outlook {
  proved require days.any(day => pattern.in_any_season().has_slot(day))
  claim never panics
  claim if result.back_on is some(day) {
    result.has_seasons
      and result.is_on_break
      and day > today
      and pattern.in_any_season().has_slot(day)
  }

  // A show that has been quiet for long enough is on a break, and without seasons, no other is.
  claim if every day in days { today - day >= pattern.shortest_break() } { result.is_on_break }
  claim if days.is_sorted() and result.is_on_break and not result.has_seasons {
    every day in days {
      if pattern.has_slot(day) { today - day >= pattern.shortest_break() }
    }
  }

  spans = season_spans(days, pattern)
  current = spans.last() else panic("a season has a day on the pattern")
  has_gone_quiet = today - current.last >= pattern.shortest_break()
  found = latest_cycle(spans)
  if found is some(cycle) and cycle.repeats() and cycle.ended_as_usual(pattern, has_gone_quiet) {
    Outlook { has_seasons: true, is_on_break: true, back_on: cycle.return_day(pattern, today) }
  } else {
    Outlook { has_seasons: found is not none, is_on_break: has_gone_quiet, back_on: none }
  }
}

// A season, without any extra that came before its premiere.
data Span { first: Day, last: Day, releases: Size }

fn Span.length(self) -> Int { @last - @first }

fn season_spans(days: [Day], pattern: Pattern) -> List<Span> {
  // No release on the pattern is left out after the current season.
  claim if days.is_sorted() and result.last() is some(current) {
    every day in days {
      if pattern.has_slot(day) { day <= current.last }
    }
  }

  seasons = split(days, pattern)
  spans =
    seasons.filter(season => not is_extra(season, pattern)).map(season => span(season, pattern))

  // Only an extra can come after the current season.
  prove if days.is_sorted() and spans.last() is some(current) {
    every season in seasons {
      if not is_extra(season, pattern) {
        every day in season { day <= current.last }
      }
    }
  }

  spans
}

fn span(season: Season, pattern: Pattern) -> Span {
  start = if starts_with_extra(season, pattern) { 1 } else { 0 }
  Span { first: season[start], last: season[season.size - 1], releases: season.size - start }
}

// A lone episode in the middle of a break doesn't start a season, unless it's on the usual day.
fn is_extra(season: Season, pattern: Pattern) -> Bool {
  season.size == 1 and not pattern.in_any_season().has_slot(season[0])
}

// Nor does one that comes late in the break, which `split` can't tell from the season after it.
fn starts_with_extra(season: Season, pattern: Pattern) -> Bool {
  [first, second, ..] = season else return false
  usual = pattern.in_any_season()
  not usual.has_slot(first)
    and usual.has_slot(second)
    and not may_be_premiere(first, second, pattern)
}

// Returns whether a release could be the episode of the slot before `second`, early or late.
fn may_be_premiere(release: Day, second: Day, pattern: Pattern) -> Bool {
  followed = if pattern is :every_few_weeks(weeks, _) {
    Pattern.every_few_weeks(weeks, second)
  } else {
    pattern
  }

  followed.slot_near(release) is some(due)
    and (release - due).abs() <= premiere_tolerance_days
    and followed.slot_after(due) == second
}

// A show's latest three seasons.
data Cycle { earlier: Span, previous: Span, current: Span }

// Returns none unless the show has seasons.
fn latest_cycle(spans: [Span]) -> Cycle? {
  [earlier, previous, current] = spans.last_items(3) else return none
  if min(earlier.releases, previous.releases) < min_season_releases { return none }
  if current.length() > longest_season_days { return none }

  Cycle { earlier, previous, current }
}

// Returns whether the two finished seasons were alike, and so were the breaks after them.
fn Cycle.repeats(self) -> Bool {
  are_alike(@earlier.length(), @previous.length())
    and are_alike(@previous.first - @earlier.last, @current.first - @previous.last)
}

fn are_alike(length: Int, other: Int) -> Bool { (length - other).abs() <= length_tolerance_days }

// A season has ended as usual if its latest release is on the day of its expected finale. So has
// one that's about as long as the previous one, if its finale was late or the show has gone quiet.
fn Cycle.ended_as_usual(self, pattern: Pattern, has_gone_quiet: Bool) -> Bool {
  is_usual_length = are_alike(@current.length(), @previous.length())
  if is_usual_length and has_gone_quiet { return true }

  finale = @a_season_later(@previous.last, pattern) else return false
  following = pattern.slot_after(finale) else return false
  @current.last == finale or (is_usual_length and finale < @current.last < following)
}

// Returns the day of the next premiere, until that day comes.
fn Cycle.return_day(self, pattern: Pattern, today: Day) -> Day? {
  premiere = try @a_season_later(@current.first, pattern.in_any_season())
  if premiere > today { premiere } else { none }
}

// Returns the slot that's as far after the current premiere as `day` was after the previous one.
fn Cycle.a_season_later(self, day: Day, pattern: Pattern) -> Day? {
  claim if result is some(slot) { pattern.has_slot(slot) }

  if not pattern.is_twice_monthly() {
    return pattern.slot_near(@current.first + (day - @previous.first))
  }

  // These slots are so close that the calendar's drift can leave the wrong one nearest, so they're
  // counted.
  slots_apart = (try pattern.slot_number(day)) - (try pattern.slot_number(@previous.first))
  pattern.numbered_slot((try pattern.slot_number(@current.first)) + slots_apart)
}
