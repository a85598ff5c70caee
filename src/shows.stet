// A show's episodes, and the histories that are built from them.
import ./calendar { Day }
import ./history { Histories, History }
import ./old_version { OldVersion }

// The title and the type have no white space around them, since `feeds.parse` trims each cell.
pub data Episode { day: Day, title: Text, episode_type: Text = "" }
pub data Show { name: Text, episodes: List<Episode> }

// Until a show posts something, the directory hasn't heard of it.
pub fn Show.has_posted_by(self, today: Day) -> Bool {
  @episodes.any(episode => episode.day <= today)
}

// Only the type makes a bonus, never the title.
fn Episode.is_bonus(self) -> Bool { @episode_type.equals_no_case_ascii("bonus") }

// Returns what was known of the show on that day, without its trailers.
pub fn Show.histories(self, today: Day) -> Histories {
  claim if succeeds { result.all.today == today }

  // A trailer never counts as a release, and nothing else that was posted by then is left out.
  claim if succeeds {
    every day in result.all.days {
      any episode in @episodes {
        episode.day == day
          and OldVersion.is_trailer(episode.title, episode.episode_type) returned false
      }
    }
  }

  claim if succeeds {
    every episode in @episodes {
      episode.day > today
        or result.all.days.has(episode.day)
        or OldVersion.is_trailer(episode.title, episode.episode_type) returned true
    }
  }

  // A day is regular exactly when it had an episode that was neither a trailer nor a bonus.
  claim if succeeds {
    every day in result.regular.days {
      any episode in @episodes {
        episode.day == day
          and not episode.is_bonus()
          and OldVersion.is_trailer(episode.title, episode.episode_type) returned false
      }
    }
  }

  claim if succeeds {
    every episode in @episodes {
      episode.day > today
        or episode.is_bonus()
        or result.regular.days.has(episode.day)
        or OldVersion.is_trailer(episode.title, episode.episode_type) returned true
    }
  }

  // The four claims above, in the form that the proof below needs.
  claim if succeeds {
    every trailers: List<Trailer> {
      if filter_agrees_with(trailers) {
        @has_history(result.all, :with_bonuses, trailers)
          and @has_history(result.regular, :regular, trailers)
      }
    }
  }

  // A failure of the filter is never taken for an answer.
  claim fails == OldVersion.is_trailer failed _

  // The filter is only asked about episodes that had been posted.
  claim before OldVersion.is_trailer(title, episode_type) {
    @episodes.any(
      episode => episode.title == title
        and episode.episode_type == episode_type
        and episode.day <= today
    )
  }

  var regular = List<Day>(), bonuses = List<Day>()
  for at, episode in @episodes {
    invariant every seen in @episodes[..at] {
      seen.day > today
        or regular.has(seen.day)
        or (seen.is_bonus() and bonuses.has(seen.day))
        or OldVersion.is_trailer(seen.title, seen.episode_type) returned true
    }

    if episode.day > today { continue }
    if OldVersion.is_trailer(episode.title, episode.episode_type) { continue }
    if episode.is_bonus() { bonuses.push(episode.day) } else { regular.push(episode.day) }
  }

  Histories(regular, bonuses, today)
}

// A list of these stands for a filter whose answer depends on nothing but the title and the type.
data Trailer { title: Text, episode_type: Text }

spec fn is_among(trailers: [Trailer], title: Str, episode_type: Str) -> Bool {
  any trailer in trailers {
    trailer.title == title and trailer.episode_type == episode_type
  }
}

spec fn filter_agrees_with(trailers: [Trailer]) -> Bool {
  every OldVersion.is_trailer(title, episode_type) returned answer {
    answer == is_among(trailers, title, episode_type)
  }
}

// Which episodes count toward each of a show's two histories.
type Counted = with_bonuses | regular

spec fn Counted.includes(self, episode: Episode) -> Bool {
  self is :with_bonuses or not episode.is_bonus()
}

spec fn Show.has_history(self, known: History, counted: Counted, trailers: [Trailer]) -> Bool {
  every day: Day {
    known.days.has(day) == (day <= known.today and @released_on(day, counted, trailers))
  }
}

spec fn Show.released_on(self, day: Day, counted: Counted, trailers: [Trailer]) -> Bool {
  any episode in @episodes {
    episode.day == day
      and counted.includes(episode)
      and not is_among(trailers, episode.title, episode.episode_type)
  }
}

// Adding or removing later rows, repeating a row or reordering a feed doesn't change a history. Nor
// does adding or removing a bonus change the regular one, which the new version gets.
pub proof fn only_the_counted_episodes_so_far_matter(
  show: Show,
  other: Show,
  known: History,
  other_known: History,
  counted: Counted,
  trailers: [Trailer],
) {
  require known.today == other_known.today
  require show.has_history(known, counted, trailers)
  require other.has_history(other_known, counted, trailers)
  require every episode in show.episodes {
    if episode.day <= known.today and counted.includes(episode) { other.episodes.has(episode) }
  }

  require every episode in other.episodes {
    if episode.day <= known.today and counted.includes(episode) { show.episodes.has(episode) }
  }

  claim known == other_known

  same_members_sorted(known.days, other_known.days, (a, b) => a < b)
}
