// These tests call the real Python, in its sandbox.

test "the filter knows a trailer by its type or its title" {
  expect OldVersion.is_trailer("Episode 1", "trailer")
  expect OldVersion.is_trailer("Saison 2 – Teaser", "")
  expect not OldVersion.is_trailer("Trailer Park Life", "")
}

test "the old labels go by the average gap" {
  expect OldVersion.schedule([0, 7]) is none
  expect OldVersion.schedule([0, 7, 14]) == OldSchedule { label: "Weekly", next_day: 21 }
}

test "no title or type makes the filter fail" (title: Text, episode_type: Text) {
  _ = OldVersion.is_trailer(title, episode_type)
}
