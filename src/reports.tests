import ./calendar { day }
import ./samples
import ./shows { Episode }

fn with_episodes(shows: [Show], change: fn([Episode]) -> List<Episode>) -> List<Show> {
  shows.map(show => Show { name: show.name, episodes: change(show.episodes) })
}

test "deleting the episodes after a date changes neither report for that date" {
  today = day(each("2023-02-06", "2024-07-20", "2026-08-19"))
  whole = samples.shows(1)
  cut = with_episodes(whole, episodes => episodes.filter(episode => episode.day <= today))
  expect labels(cut, today) == labels(whole, today)
  expect scores(cut, today) == scores(whole, today)
}

test "a show that hasn't posted yet is left out, and the shows after it aren't" {
  later = Show { name: "Birds", episodes: [Episode { day: 8, title: "One" }] }
  posted = Show { name: "Tides", episodes: [Episode { day: 7, title: "One" }] }
  expect labels([later, posted], 7) == labels([posted], 7)
  expect scores([later, posted], 7) == scores([posted], 7)
}

test "posting every episode twice, in another order, changes neither report" {
  today = day("2024-09-15")
  once = samples.shows(1)
  twice = with_episodes(once, episodes => episodes.reversed() + episodes)
  expect labels(twice, today) == labels(once, today)
  expect scores(twice, today) == scores(once, today)
}
