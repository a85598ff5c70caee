expect History([], 5).days == []

test "episodes on one day are one release day, and later ones are left out" {
  expect History([9, 3, 10, 3, -2, 9, 3], 9).days == [-2, 3, 9]
}

test "rewinding gives the history that the day itself would have had" (
  posted: List<u8>,
  earlier: u8,
) {
  days = posted.map(day => Day(day))
  expect History(days, 255).rewound_to(earlier) == History(days, earlier)
}
