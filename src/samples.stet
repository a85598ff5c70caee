// Made-up feeds for the years 2023 to 2026. They're built from plain dates and not from patterns,
// so that the new version isn't marking its own work.
import random { Rng }
import time { Date }
import ./calendar { Day }
import ./shows { Episode, Show }

const first_day = Date { year: 2023, month: 1, day: 2 }.day_number()  // a Monday
const last_day = Date { year: 2026, month: 12, day: 31 }.day_number()

// The shows draw on one run of random numbers, so a new one goes last, to leave the others alone.
table Sample   | title: Str       | late_percent: Int | skipped_percent: Int {
  binge        | "All at Once"    | 0                 | 0
  first_sunday | "Book Club"      | 4                 | 0
  newcomer     | "Brand New"      | 0                 | 0
  seasonal     | "Cold Cases"     | 0                 | 0
  ten_days     | "Every Ten Days" | 0                 | 0
  twice_weekly | "Kitchen Table"  | 6                 | 3
  fortnightly  | "Long Walks"     | 5                 | 2
  weekdays     | "Morning Brief"  | 0                 | 3
  moved        | "Moving Day"     | 3                 | 0
  mid_month    | "Pay Day"        | 4                 | 0
  ended        | "Signed Off"     | 3                 | 0
  summers_off  | "Summer Tides"   | 3                 | 0
  erratic      | "Whenever"       | 0                 | 92
  three_weeks  | "Wild Places"    | 4                 | 2
  two_tuesdays | "Works Council"  | 3                 | 0
  two_dates    | "Your Money"     | 4                 | 0
}

fn Sample.is_due(self, day: Day) -> Bool {
  date = calendar.date(day)
  weekday = calendar.weekday(day)
  age = day - first_day
  match self {
    :binge => date.month == 3 and date.day == 1
    :first_sunday => weekday is :sunday and date.day <= 7
    :newcomer => weekday is :thursday and date >= Date { year: 2026, month: 8, day: 20 }
    :seasonal => weekday is :wednesday and (age / 7) % 26 >= 18
    :ten_days => age % 10 == 0
    :twice_weekly => weekday is :tuesday | :friday
    :fortnightly => age % 14 == 3
    :weekdays => weekday is not :saturday | :sunday
    :moved => if date.year < 2026 { weekday is :tuesday } else { weekday is :friday }
    :mid_month => date.day == 15
    :ended => weekday is :saturday and date.year < 2025
    :summers_off => weekday is :monday and date.month is not 7 | 8
    :erratic => true
    :three_weeks => age % 21 == 2
    :two_tuesdays => weekday is :tuesday and date.day is 1..=7 | 15..=21
    :two_dates => date.day is 1 | 15
  }
}

fn Sample.show(self, edit rng: Rng) -> Show {
  var episodes = List<Episode>(), number = 0, latest: Day? = none
  for due in first_day..=last_day {
    if not @is_due(due) or rng.below(100) < @skipped_percent { continue }
    day = if rng.below(100) < @late_percent { due + 1 } else { due }

    // A trailer announces the show, and each return from a long gap.
    if latest is none or (latest is some(previous) and day - previous > 60) {
      episodes.push(Episode { day: day - 10, title: "Coming soon" })
    }

    parts = if self is :binge { 8 } else if rng.below(100) < 5 { 2 } else { 1 }
    for _ in 0..parts {
      number += 1
      episodes.push(Episode { day, title: "Episode {number}", episode_type: "full" })
    }

    latest = day
  }

  Show { name: @title, episodes }
}

pub fn shows(seed: Int) -> List<Show> {
  var rng = random.new(seed)
  Sample.all.map(sample => sample.show(edit rng))
}
