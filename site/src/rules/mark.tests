import math { pi }
import ./samples { disc }

// Two arcs of radius 5, which meet at (-4, 0) and (4, 0).
fn leaf() -> List<Arc> {
  half = 0.8.asin()
  [
    Arc { center: Vector { y: 3.0 }, radius: 5, start: -pi / 2.0 - half, sweep: 2.0 * half },
    Arc { center: Vector { y: -3.0 }, radius: 5, start: pi / 2.0 - half, sweep: 2.0 * half },
  ]
}

fn tip(x: F64) -> Corner { Corner { name: "Tip", place: Vector { x } } }

test "a corner is allowed only where it's marked" {
  expect Mark.of([leaf()], [tip(-4.0), tip(4.0)], 1) is not none
  expect Mark.of([leaf()], [tip(each(-4.0, 4.0))], 1) is none
  expect Mark.of([leaf()], [tip(-4.0), tip(4.001)], 1) is none
}

test "an outline that's open or empty is refused, even if its ends are marked" {
  expect Mark.of([[leaf()[0]]], [tip(-4.0), tip(4.0)], 1) is none
  expect Mark.of([[]], [], 1) is none
}

test "each radius counts once toward the limit" {
  discs: List<List<Arc>> = [disc(0.0, 7), disc(20.0, 3), disc(40.0, 7)]
  mark = Mark.of(discs, [], 2) else panic("refused")
  expect mark.radii == [3, 7]
  expect Mark.of(discs, [], 1) is none
}

test "an outline may be inside another, but may not cut across it" {
  expect Mark.of([disc(0.0, 70), disc(20.0, 30)], [], 2) is not none
  expect Mark.of([disc(0.0, 70), disc(50.0, 30)], [], 2) is none
}

test "an outline may not all but touch another" {
  expect Mark.of([disc(0.0, 70), disc(each(35.0, 105.0), 30)], [], 2) is none
}

test "an outline may not cut across itself, even in a loop that's too small to be a pinch" {
  // Half circles, above the axis and below it by turns, go from x = -2 to 2, 0, 4 and back.
  curl: List<Arc> = [
    Arc { center: Vector {}, radius: 2, start: pi, sweep: pi },
    Arc { center: Vector { x: 1.0 }, radius: 1, start: 0.0, sweep: pi },
    Arc { center: Vector { x: 2.0 }, radius: 2, start: pi, sweep: pi },
    Arc { center: Vector { x: 1.0 }, radius: 3, start: 0.0, sweep: pi },
  ]
  expect is_closed(curl) and is_smooth(curl, []) and not is_pinched([curl])
  expect Mark.of([curl], [], 3) is none
}

// An arc that has the origin somewhere between its ends.
data Pass { radius: u8, sweep: u8, lead: u8, is_clockwise: Bool }

fn Pass.arc(self, heading: F64) -> Arc {
  way = if @is_clockwise { 1 } else { -1 }
  (radius, sweep) = ((Int(@radius) + 1) * way, F64((Int(@sweep) + 1) * way) / 41.0)
  center = Vector.toward(heading + pi / 2.0) * F64(radius)
  Arc.from_heading(center, radius, heading - sweep * (F64(@lead) + 1.0) / 257.0, sweep)
}

test "arcs that pass one point at an angle are tangled" (one: Pass, other: Pass, a: u8, b: u8) {
  angle = (F64(b) + 5.0) / 85.0
  expect is_tangled([[one.arc(F64(a))], [other.arc(F64(a) + angle)]], [])
}
