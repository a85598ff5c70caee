import random
import ./calendar { Weekday, day, series }
import ./patterns { every_pattern, planned_between, slots }

expect split([], :weekly([:thursday])) == []

test "what counts as a break depends on the pattern" {
  days: List<Day> = [0, 27, 55, 97, 177]
  expect split(days, :weekly([:monday, :thursday])) == [[0], [27], [55], [97], [177]]
  expect split(days, :weekly([:thursday])) == [[0, 27], [55], [97], [177]]
  expect split(days, :every_few_weeks(2, 0)) == [[0, 27, 55], [97], [177]]
  expect split(days, :monthly_on_date(1)) == [[0, 27, 55, 97], [177]]
}

test "a gap that's one day short of a break isn't one" {
  (pattern, shortest) = each(
    (Pattern.weekly([:monday, :thursday]), 14),
    (Pattern.weekly(copy Weekday.all[..]), 14),
    (Pattern.weekly([:thursday]), 28),
    (Pattern.every_few_weeks(2, 0), 42),
    (Pattern.every_few_weeks(3, 0), 63),
    (Pattern.every_few_weeks(4, 0), 84),
    (Pattern.monthly_on_date(1), 80),
    (Pattern.monthly_on_weekday(:first, :thursday), 80),
    (Pattern.twice_monthly_on_weekday(:first_and_third, :thursday), 42),
    (patterns.on_dates(1, 15), 42),
  )

  expect split([0, shortest - 1], pattern) == [[0, shortest - 1]]
  expect split([0, shortest], pattern) == [[0], [shortest]]
  expect not outlook([0], pattern, shortest - 1).is_on_break
  expect outlook([0], pattern, shortest).is_on_break
}

test "every day is in one season" (days: List<Day>, pattern: Pattern) {
  expect split(days, pattern).flat_map(season => season) == days
}

const mondays = Pattern.weekly([:monday])
const running = Outlook { has_seasons: true, is_on_break: false, back_on: none }
const resting = Outlook { ..running, is_on_break: true }

// Two seasons of eight Mondays and then a third, which start 26 weeks apart.
fn three_seasons(latest_size: Size) -> List<Day> {
  series("2025-01-06", 8) + series("2025-07-07", 8) + series("2026-01-05", latest_size)
}

test "a weekly show is on a break after four quiet weeks" {
  days = series("2026-01-05", 8)
  expect outlook(days, mondays, day("2026-03-22")) == Outlook { ..running, has_seasons: false }
  expect outlook(days, mondays, day("2026-03-23")) == Outlook { ..resting, has_seasons: false }
}

test "one earlier break isn't enough to expect another" {
  days = series("2025-07-07", 8) + series("2026-01-05", 8)
  expect outlook(days, mondays, day("2026-02-23")) == Outlook { ..running, has_seasons: false }
}

test "two alike seasons foretell the finale and the return" {
  expect outlook(three_seasons(7), mondays, day("2026-02-16")) == running
  expect outlook(three_seasons(8), mondays, day(each("2026-02-23", "2026-07-05")))
    == Outlook { ..resting, back_on: day("2026-07-06") }
}

test "a return that didn't happen is no longer promised" {
  expect outlook(three_seasons(8), mondays, day("2026-07-06")) == resting
}

test "a season that outruns the last one goes on" {
  expect outlook(three_seasons(9), mondays, day("2026-03-02")) == running
}

test "a season of another length gets a return date only if it's within a week" {
  today = day("2026-05-01")
  expect outlook(three_seasons(each(7, 9)), mondays, today).back_on == day("2026-07-06")
  expect outlook(three_seasons(each(6, 10)), mondays, today) == resting
}

test "uneven seasons or breaks foretell nothing" {
  first = each(series("2025-01-06", 10), series("2024-11-04", 8))
  days = first + series("2025-07-07", 8) + series("2026-01-05", 8)
  expect outlook(days, mondays, day("2026-02-23")) == running
  expect outlook(days, mondays, day("2026-05-01")) == resting
}

test "a lone extra doesn't end a break" {
  extra = day("2026-04-30")
  expect outlook(three_seasons(8) + [extra], mondays, extra).back_on == day("2026-07-06")
}

test "a show that has run for over a year no longer has seasons" {
  expect outlook(three_seasons(53), mondays, day("2027-01-11")).has_seasons
  expect not outlook(three_seasons(54), mondays, day("2027-01-11")).has_seasons
}

test "a season of exactly 365 days still counts" {
  today = day("2027-01-06")
  expect outlook(three_seasons(53) + [day("2027-01-05")], mondays, today).has_seasons
  expect not outlook(three_seasons(53) + [today], mondays, today).has_seasons
}

test "each of the two earlier seasons needs three release days" {
  earlier_size = each(1..5)
  previous_size = each(1..5)
  days = series("2025-01-06", earlier_size)
    + series("2025-07-07", previous_size)
    + series("2026-01-05", 1)
  expect outlook(days, mondays, day("2026-01-05")).has_seasons
    == (earlier_size >= 3 and previous_size >= 3)
}

test "seasons and breaks are alike if they differ by seven days, and not by eight" {
  later = series("2025-07-07", 8) + series("2026-01-05", 8)
  today = day("2026-02-23")
  change = each(-9..10)
  expected = if change.abs() <= 7 {
    Outlook { ..resting, back_on: day("2026-07-06") }
  } else {
    running
  }

  // Moving the first season's first day changes only its length, and moving all of it its break.
  // The Friday keeps that first day from being a lone extra.
  resized = [day("2025-01-06") + change, day("2025-01-17")] + series("2025-01-20", 6)
  moved = series("2025-01-06", 8).map(release => Day(release + change))
  expect outlook(resized + later, mondays, today) == expected
  expect outlook(moved + later, mondays, today) == expected
}

test "a season that ends eight days early or late gets no return date" {
  change = each(-9..10)
  days = three_seasons(6) + [day("2026-02-23") + change]
  expect (outlook(days, mondays, day("2026-05-01")).back_on is not none) == (change.abs() <= 7)
}

test "a late finale ends a season, and an early one doesn't" {
  change = each(-6..8)
  today = day("2026-02-23") + change
  expect outlook(three_seasons(7) + [today], mondays, today).is_on_break == (0 <= change < 7)
}

test "with any pattern, a return needs a season of the usual length, or one that ends on its day" {
  pattern = each(every_pattern())

  // The earlier finales may be late, so that the expected one isn't always of the usual length.
  for late in [0, 3, 10] {
    earlier = spring_season(pattern, 2024, late)
    previous = spring_season(pattern, 2025, late)
    (earlier_finale, previous_finale) = (earlier[earlier.size - 1], previous[previous.size - 1])
    planned = slots(pattern, day("2026-03-01"), 30)
    usual_length = previous_finale - previous[0]
    repeats = (earlier_finale - earlier[0] - usual_length).abs() <= 7
      and ((previous[0] - earlier_finale) - (planned[0] - previous_finale)).abs() <= 7
    due = if pattern.is_twice_monthly() {
      nearest(slots(pattern, previous[0] - 1, 30), previous_finale)
    } else {
      nearest(planned, planned[0] + usual_length)
    }

    for latest in planned[1]..=planned[due + 2] {
      days = earlier + previous + planned.filter(slot => slot < latest) + [latest]
      is_alike = (latest - planned[0] - usual_length).abs() <= 7
      gets_return = repeats and (is_alike or latest == planned[due])
      is_over = gets_return and planned[due] <= latest < planned[due + 1]

      soon = outlook(days, pattern, latest + pattern.shortest_break() - 1)
      expect soon.has_seasons and soon.is_on_break == is_over
      expect (soon.back_on is not none) == is_over

      later = outlook(days, pattern, latest + pattern.shortest_break())
      expect later.is_on_break and (later.back_on is not none) == gets_return
    }
  }
}

fn spring_season(pattern: Pattern, year: Int, late: Int) -> Season {
  planned = slots(pattern, day("{year}-03-01"), 5)
  if late == 0 { planned } else { planned + [Day(planned[4] + late)] }
}

// Returns the position of the nearest day, or of the later of two.
fn nearest(days: [Day], target: Int) -> Int {
  days.find_min_by(slot => ((slot - target).abs(), -slot)) else panic("no days")
}

test "only the latest seasons set the cycle" {
  // The second break is a week longer than the first, and the oldest season is like no other.
  days = series("2024-01-01", 20)
    + series("2025-01-06", 8)
    + series("2025-07-07", 8)
    + series("2026-01-12", 8)
  expect outlook(days, mondays, day("2026-03-02")).back_on == day("2026-07-20")
}

test "two episodes on other days do end a break" {
  days = three_seasons(8) + [day("2026-04-23"), day("2026-04-30")]
  expect outlook(days, mondays, day("2026-04-30")) == running
}

test "a season that has gone quiet is compared with the one just before it" {
  // The earlier seasons had eight and nine Mondays.
  size = each(7..12)
  days = series("2025-01-06", 8) + series("2025-07-07", 9) + series("2026-01-05", size)
  expect (outlook(days, mondays, day("2026-05-01")).back_on is not none) == (8 <= size <= 10)
}

test "a fortnightly show's lone episode in the other week does end a break" {
  expect not outlook([0, 14, 28, 77], :every_few_weeks(2, 0), 77).is_on_break
  expect outlook([0, 14, 28, 78], :every_few_weeks(2, 0), 78).is_on_break
}

test "so does a three- or four-weekly show's, on its weekday in any week" {
  weeks = each(3, 4)
  lone = 7 * weeks + 84 + each(0..28)
  expect outlook([0, 7 * weeks, lone], :every_few_weeks(weeks, 0), lone).is_on_break
    == (lone % 7 != 0)
}

test "an extra under four weeks after the finale belongs to that season, which then goes on" {
  extra = day("2026-03-05")
  expect outlook(three_seasons(8) + [extra], mondays, extra) == running
}

test "a lone extra late in a break doesn't start the next season" {
  premiere = day(each("2025-07-07", "2026-01-05"))
  days = (three_seasons(8) + [premiere - each(3, 11, 20, 27)]).sorted()
  expect outlook(days, mondays, day("2026-02-23"))
    == Outlook { ..resting, back_on: day("2026-07-06") }
}

test "a premiere that's a day early or late still starts its season" {
  premiere = day(each("2025-01-06", "2025-07-07", "2026-01-05"))
  moved = premiere + each(-1, 1)
  days = three_seasons(8).map(release => if release == premiere { Day(moved) } else { release })
  expect outlook(days, mondays, day("2026-02-23"))
    == Outlook { ..resting, back_on: day("2026-07-06") }
}

test "a monthly premiere may be a week late, and a fortnightly one may be in either week" {
  late = each(1..=14)
  monthly: List<Day> = [day("2026-01-01") + late, day("2026-02-01")]
  expect span(monthly, :monthly_on_date(1)).first == monthly[if late <= 7 { 0 } else { 1 }]
  expect span([1, 14], :every_few_weeks(2, each(0, 7))).first == 1
}

test "a three- or four-weekly premiere may be late, in any week" {
  weeks = each(3, 4)
  pattern = Pattern.every_few_weeks(weeks, each(0, 7, 14, 21))
  expect span([6, 7 * weeks], pattern).first == 6
  expect span([8, 7 * weeks], pattern).first == 7 * weeks
}

test "a twice-a-month premiere or finale counts as the nearest day, or the later of two" {
  // Seasons run from March 1 to June 15. A week toward the other date is as near to that one.
  pattern = patterns.on_dates(1, 15)
  (planned, posted, finale, back) = each(
    ("2025-03-01", "2025-02-26", "2026-06-15", "2027-03-01"),
    ("2025-03-01", "2025-03-07", "2026-06-15", "2027-03-01"),
    ("2025-03-01", "2025-03-08", "2026-06-01", "2027-02-15"),
    ("2026-03-01", "2026-03-07", "2026-06-15", "2027-03-01"),
    ("2026-03-01", "2026-03-08", "2026-07-01", "2027-04-01"),
    ("2025-06-15", "2025-06-08", "2026-06-15", "2027-03-01"),
    ("2025-06-15", "2025-06-21", "2026-06-15", "2027-03-01"),
  )

  // The release on March 10 keeps a late premiere from being a lone extra.
  days = [2024, 2025, 2026].flat_map(year => {
    last = day(if year == 2026 { "{finale}" } else { "{year}-06-15" })
    planned_between(pattern, day("{year}-03-01"), last) + [day("{year}-03-10")]
  })

  moved = (days.filter(release => release != day(planned)) + [day(posted)]).sorted()
  expect outlook(moved, pattern, day(finale)) == Outlook { ..resting, back_on: day(back) }
}

test "twice-a-month seasons are alike by their calendar days, and not by their count" {
  // The first two seasons each stand for eight of the pattern's days, but differ by 7 or 8 days.
  pattern = patterns.on_dates(1, 15)
  late = each(3, 4)
  var days = [2024, 2025, 2026].flat_map(year => slots(pattern, day("{year}-02-28"), 8))
  days[0] -= 4
  days[7] += late
  expect outlook(days, pattern, day("2026-06-15")).is_on_break == (late == 3)
}

// Returns the days off the pattern on which a show is already on a break, and which are too far
// from the pattern's day before its return to be that day's episode.
fn days_for_an_extra(pattern: Pattern, finale: Day, premiere: Day) -> List<Day> {
  usual = planned_between(pattern.in_any_season(), finale, premiere)
  [before, due, _] = planned_between(pattern, finale, premiere).last_items(3) else panic("no break")

  var found = List<Day>()
  for extra in finale + pattern.shortest_break()..premiere {
    distance = (extra - due).abs()
    is_near_due = distance <= min(7, min(extra - before, premiere - extra))
    if not usual.has(extra) and not is_near_due { found.push(extra) }
  }

  found
}

type SeasonSize = Int where 1 <= it <= 12

test "a lone extra in each break changes nothing that's said about a show's seasons" (
  pattern: Pattern,
  size: SeasonSize,
  seed: Int,
) {
  var rng = random.new(seed), plain = List<Day>(), extras = List<Day>()
  break_days = pattern.shortest_break() + rng.below(100)
  var plan = pattern, finale = day("2025-01-01") + rng.below(365)
  for _ in 0..5 {
    if plan is :every_few_weeks(weeks, slot) {
      plan = :every_few_weeks(weeks, slot % (7 * weeks) + 7 * rng.below(weeks))
    }

    season = slots(plan, finale + break_days, size)
    if rng.choice(days_for_an_extra(plan, finale, season[0])) is some(extra) { extras.push(extra) }
    plain.append(season)
    finale = season[size - 1]

    with_extras = (plain + extras).sorted()
    for today in season + [Day(finale + break_days)] {
      expect outlook(with_extras.filter(release => release <= today), plan, today)
        == outlook(plain.filter(release => release <= today), plan, today)
    }
  }
}
