test "a history leaves out trailers, and the filter never sees a later episode" {
  show = Show {
    name: "Tides",
    episodes: [
      Episode { day: 1, title: "Coming soon" },
      Episode { day: 8, title: "Trailer" },
      Episode { day: 8, title: "One" },
      Episode { day: 15, title: "Two", episode_type: "trailer" },
      Episode { day: 22, title: "Three" },
    ],
  }

  expect show.histories(21).all.days == [8]
  expect OldVersion.is_trailer.calls.all(call => call.args.title != "Three")
}

table Posting    | title: Str    | episode_type: Str | is_release: Bool | is_regular: Bool {
  plain          | "One"         | ""                | true             | true
  titled_trailer | "Trailer"     | ""                | false            | false
  typed_trailer  | "One"         | "trailer"         | false            | false
  typed_full     | "Trailer"     | "full"            | true             | true
  typed_bonus    | "Coming soon" | "bonus"           | true             | false
  titled_bonus   | "Bonus"       | ""                | true             | true
  unknown_type   | "One"         | "bonus episode"   | true             | true
}

// With so few days, a trailer often shares one with a release, and later rows come before earlier.
type EarlyDay = Int where 0 <= it <= 5

test "a history has just the days so far that had something other than a trailer" (
  rows: List<(EarlyDay, Posting)>,
  today: EarlyDay,
) {
  episodes = rows.map(((posted, posting)) => {
    Episode { day: posted, title: posting.title, episode_type: posting.episode_type }
  })

  var expected = List<Day>(), regular = List<Day>()
  for past in 0..=today {
    if rows.any(((posted, posting)) => posted == past and posting.is_release) {
      expected.push(past)
    }

    if rows.any(((posted, posting)) => posted == past and posting.is_regular) { regular.push(past) }
  }

  known = Show { name: "Tides", episodes }.histories(today)
  expect known.all.days == expected
  expect known.regular.days == regular
}
