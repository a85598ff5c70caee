import random
import ./feeds
import ./patterns { Pattern, slots }
import ./scoring
import ./shows { Episode, Show }

// Returns up to four seasons on a pattern, with a trailer before each.
fn regular_episodes(pattern: Pattern, edit rng: random.Rng) -> List<Episode> {
  (season_size, break_days) = (rng.between(1, 10), rng.between(10, 150))
  var episodes = List<Episode>(), start = 20
  for _ in 0..rng.below(5) {
    episodes.push(Episode { day: start - 10, title: "Coming soon" })
    for day in slots(pattern, start, season_size) {
      episodes.push(Episode { day, title: "Bonus", episode_type: pick(["", "full"], edit rng) })
      start = day + break_days
    }
  }

  episodes
}

fn pick(choices: [Str], edit rng: random.Rng) -> Text {
  rng.choice(choices) else panic("no choices")
}

// Half of them share a day with one of `others`.
fn bonus_episodes(others: [Episode], last_day: Day, edit rng: random.Rng) -> List<Episode> {
  List.filled_by(rng.between(1, 12), _ => {
    shared_day = if rng.below(2) == 0 { rng.choice(others)?.day } else { none }
    spaces = ["", " ", "\t", "\u{a0}", " \u{3000}"]
    name = pick(["bonus", "Bonus", "BONUS", "bOnUs"], edit rng)
    Episode {
      day: shared_day else rng.below(last_day),
      title: pick(["Listener questions", "Trailer"], edit rng),
      episode_type: "{pick(spaces, edit rng)}{name}{pick(spaces, edit rng)}",
    }
  })
}

test "the new version ignores a bonus, and all else takes it for a full episode" (
  pattern: Pattern,
  seed: Int,
) {
  var rng = random.new(seed)
  regular = regular_episodes(pattern, edit rng)
  last_day = (regular.last()?.day else 0) + rng.between(1, 500)
  bonuses = bonus_episodes(regular, last_day, edit rng)
  as_full = bonuses.map(bonus => Episode { ..bonus, episode_type: "full" })

  // These go through a feed, as a user's would, which trims the spaces around their types.
  marked = feeds.parse(feeds.to_csv([Show { name: "Tides", episodes: bonuses + regular }]))[0]
  without = Show { name: "Tides", episodes: regular }
  unmarked = Show { name: "Tides", episodes: regular + as_full }

  today = rng.below(last_day)
  expect predict(marked.histories(today)) == Predictions {
    by_old: predict(unmarked.histories(today)).by_old,
    by_new: predict(without.histories(today)).by_new,
  }

  expected = scoring.replay(unmarked.histories(last_day)).map(trial => {
    scoring.Trial { ..trial, by_new: predict(without.histories(trial.made_on)).by_new.next_day }
  })

  expect scoring.replay(marked.histories(last_day)) == expected
}
