fn on_axis(x: F64, radius: F64) -> Circle { Circle { center: Vector { x }, radius } }

test "a hollow bridge sits above two circles, on a 3-4-5 triangle" {
  found = bridge(on_axis(0.0, 2.0), on_axis(6.0, 2.0), -3.0) else panic("no bridge")
  expect found.circle.center.distance_to(Vector { x: 3.0, y: -4.0 }) < 1e-9
}

test "a rounded bridge wraps both circles, from a center below them" {
  found = bridge(on_axis(0.0, 2.0), on_axis(6.0, 2.0), 7.0) else panic("no bridge")
  expect found.circle.center.distance_to(Vector { x: 3.0, y: 4.0 }) < 1e-9
}

test "there's no bridge if the radius can't reach, or is a circle's own" {
  expect bridge(on_axis(0.0, 2.0), on_axis(60.0, 2.0), each(-3.0, 7.0, 2.0)) is none
}

test "a bridge meets each circle with the same heading" (x: i8, y: i8, a: i8, b: i8, radius: i16) {
  from = on_axis(0.0, F64(a))
  to = Circle { center: Vector { x: F64(x), y: F64(y) }, radius: F64(b) }
  found = bridge(from, to, F64(radius) + 0.5) else return
  (first, last) = (found.heading, found.last_heading())
  expect found.circle.point_at(first).distance_to(from.point_at(first)) < 1e-6
  expect found.circle.point_at(last).distance_to(to.point_at(last)) < 1e-6
}

test "a bridge can be chosen by its bend" {
  bend = each(-1.0, -0.1, 0.1, 2.0)
  to = on_axis(100.0, each(-20.0, 0.0, 45.0))
  found = bridge_with_bend(on_axis(0.0, 30.0), to, bend) else panic("no bridge")
  expect found.bend.is_near(bend, 1e-9)
}

test "a bend of nothing gives a bridge that's all but straight" {
  found = bridge_with_bend(on_axis(0.0, 30.0), on_axis(100.0, 30.0), 0.0) else panic("no bridge")
  expect found.bend.abs() < 0.001 and found.heading.abs() < 0.001
}
