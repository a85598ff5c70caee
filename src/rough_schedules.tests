fn days_with_gaps(gaps: [Int]) -> List<Day> {
  List.filled_by(gaps.size + 1, count => gaps[..count].sum())
}

test "the usual gap is the average, to the nearest day" {
  expect usual_gap(days_with_gaps([8, 6, 9, 5, 8])) == 7
  expect usual_gap(days_with_gaps([10, 11, 10, 11, 10])) == 10
  expect usual_gap(days_with_gaps([11, 10, 11, 10, 11])) == 11
}

test "any one of the five gaps can be too short or too long" {
  (others, allowed, refused) = each((5, 5, 4), (5, 9, 10), (16, 9, 8))
  position = each(0..5)
  var gaps = List.filled(5, others)
  gaps[position] = allowed
  expect usual_gap(days_with_gaps(gaps)) is not none
  gaps[position] = refused
  expect usual_gap(days_with_gaps(gaps)) is none
}

test "it takes six release days, and earlier ones don't count" {
  expect usual_gap([]) is none
  expect usual_gap(days_with_gaps([10, 10, 10, 10])) is none
  expect usual_gap(days_with_gaps([each(1, 19, 400), 10, 10, 10, 10, 10])) == 10
}
