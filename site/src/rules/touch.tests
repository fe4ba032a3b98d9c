fn intent(points: [(F64, F64)]) -> Intent { intent_of(points.map(((x, y)) => Offset { x, y })) }

test "a touch is a tap until it has gone more than 8 pixels" {
  expect intent([]) == :tap and intent([(0.0, 3.0), (-5.0, 6.0), (0.0, -8.0), (8.0, 0.0)]) == :tap
  expect intent([(0.0, 8.5)]) == :scroll and intent([(-8.5, 0.0)]) == :drag
  expect intent([(6.0, 5.5)]) == :drag
}

test "a slant scrolls unless it's more sideways, in each of the four quarters" {
  (across, down) = (each(1.0, -1.0), each(1.0, -1.0))
  expect intent([(21.0 * across, 20.0 * down)]) == :drag
  expect intent([(20.0 * across, 20.0 * down)]) == :scroll
}

test "a touch may wobble as it lands, and turn once it's 16 pixels away" {
  expect intent([(0.0, 5.0), (16.0, 0.0), (16.0, 200.0), (0.0, 0.0)]) == :drag
  expect intent([(5.0, 0.0), (0.0, 16.0), (200.0, 16.0), (0.0, 0.0)]) == :scroll
}

test "a hook that any browser could take for a scroll is one" {
  expect intent([(15.0, 0.0), (15.0, 40.0)]) == :scroll
  expect intent([(0.0, 9.0), (40.0, 9.0)]) == :scroll
}
