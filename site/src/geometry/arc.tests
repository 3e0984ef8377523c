const upper_half = Arc { center: Vector {}, radius: 5, start: pi, sweep: pi }

test "a clockwise arc runs from left to right over the top" {
  expect upper_half.point(0.5).distance_to(Vector { y: -5.0 }) < 1e-9
  expect upper_half.direction(0.5).distance_to(Vector { x: 1.0 }) < 1e-9
  expect upper_half.length().is_near(15.708, 0.001)
}

test "an arc starts with the heading that it was given, whichever way it turns" {
  sign = each(1, -1)
  arc = Arc.from_heading(Vector {}, 5 * sign, 0.3, F64(sign))
  expect arc.radius == 5 and arc.direction(0.0).angle().is_near(0.3, 1e-9)
}

test "arcs cross only where both are drawn" {
  beside = Arc { ..upper_half, center: Vector { x: 6.0 } }
  [crossing] = upper_half.crossings(beside) else panic("expected one crossing")
  expect crossing.distance_to(Vector { x: 3.0, y: -4.0 }) < 1e-9
  expect upper_half.crossings(Arc { ..beside, sweep: -pi }).is_empty()
}

test "arcs that touch, share a circle or are far apart don't cross" {
  other = Arc { ..upper_half, center: Vector { x: each(10.0, 0.0, 50.0) } }
  expect upper_half.crossings(other).is_empty()
}
