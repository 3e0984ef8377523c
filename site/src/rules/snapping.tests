import ./samples { pear }

test "circles and hollows take the nearest size, and points stay points" {
  sizes = snap(pear(), [12, 70, 500]).stops().map(stop => stop.peg.circle.radius)
  expect sizes == [0.0, -70.0, 70.0, -70.0, 12.0]
}

test "a hollow that grows backs away, so the outline hardly moves" {
  (before, after) = (pear().stops()[1], snap(pear(), [100]).stops()[1])
  middle = before.arriving + before.turn() / 2.0
  expect after.peg.circle.radius == -100.0
  expect after.peg.circle.point_at(middle).distance_to(before.peg.circle.point_at(middle)) < 2.0
}

test "a circle whose size is on the list stays where it is" {
  expect snap(pear(), [10, 60, 100]) == pear()
}

test "thickening moves points and hollows outward" {
  [stalk, waist, ..] = snap(pear(), [10, 60, 100], thickening: 5.0).stops() else panic("no stops")
  expect stalk.peg.circle.center.x > 305.0
  expect waist.peg.circle.center.y.is_near(95.0, 0.5)
}

test "a peg can ask for more thickening than the rest, but gets none in a mark that has none" {
  radii = [10, 60, 100]
  var sturdy = pear()
  sturdy.rings[0][1].peg.least_thickening = 9.0
  (thickening, at_waist) = each((0.0, 0.0), (5.0, 9.0), (11.0, 11.0))
  [stalk, waist, ..] = snap(sturdy, radii, thickening: thickening).stops() else panic("no stops")
  expect waist.peg.circle == snap(pear(), radii, thickening: at_waist).stops()[1].peg.circle
  expect stalk == snap(pear(), radii, thickening: thickening).stops()[0]
}

test "thickening leaves a hole as it is, though a larger radius is near" {
  radii = [10, 20, 60, 100]
  expect snap(pear(), radii, thickening: 11.0).rings[1] == snap(pear(), radii).rings[1]
}
