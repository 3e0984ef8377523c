import ./samples { pear }

test "circles and hollows take the nearest size, and points stay points" {
  sizes = snap(pear(), [12, 70, 500]).stops().map(stop => stop.peg.circle.radius)
  expect sizes == [0.0, -70.0, 70.0, -70.0, 12.0]
}

test "a hollow that grows backs away, so the outline hardly moves" {
  (before, after) = (pear().stops()[1], snap(pear(), [100]).stops()[1])
  middle = before.arriving + before.turn() / 2.0
  expect after.peg.circle.radius == -100.0
  expect after.peg.circle.point_at(middle).distance_to(before.peg.circle.point_at(middle)) < 2.0
}

test "a circle whose size is on the list stays where it is" {
  expect snap(pear(), [10, 60, 100]) == pear()
}

test "thickening moves points and hollows outward" {
  [stalk, waist, ..] = snap(pear(), [10, 60, 100], thickening: 5.0).stops() else panic("no stops")
  expect stalk.peg.circle.center.x > 305.0
  expect waist.peg.circle.center.y.is_near(95.0, 0.5)
}
