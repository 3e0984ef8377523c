import math { pi, tau }
import ./dots { narrowest_gap }
import ./samples { disc }

// Two discs of this radius, joined by a neck whose sides are hollows of radius 10.
fn hourglass(radius: Int, neck: F64) -> List<Arc> {
  (y, apart) = (10.0 + neck / 2.0, 10.0 + F64(radius))
  tilt = (y / apart).asin()
  (x, round, hollow) = (apart * tilt.cos(), tau - 2.0 * tilt, 2.0 * tilt - pi)
  [
    Arc { center: Vector { x: -x }, radius, start: tilt, sweep: round },
    Arc { center: Vector { y: -y }, radius: 10, start: pi - tilt, sweep: hollow },
    Arc { center: Vector { x }, radius, start: pi + tilt, sweep: round },
    Arc { center: Vector { y }, radius: 10, start: -tilt, sweep: hollow },
  ]
}

test "an island or a hole has to keep its distance, however small it is" {
  expect is_pinched([disc(0.0, 20), disc(27.9, 2)])
  expect not is_pinched([disc(0.0, 20), disc(29.1, 2)])
  expect is_pinched([disc(0.0, 20), disc(12.1, 2)])
  expect not is_pinched([disc(0.0, 20), disc(10.9, 2)])
}

test "a narrow neck is a pinch, wherever its outline starts" {
  first = each(0..4)
  (narrow, wide) = (hourglass(40, 5.9), hourglass(40, 7.1))
  expect is_pinched([narrow[first..] + narrow[..first]])
  expect not is_pinched([wide[first..] + wide[..first]])
}

test "a neck doesn't count if the way round from one side to the other is under 160 units" {
  // Half of these outlines come to about 154 and 168 units.
  expect not is_pinched([hourglass(24, 5.0)])
  expect is_pinched([hourglass(26, 5.0)])
}

data Stroke { x: i8, y: i8, radius: u8, start: i8, sweep: i8 }

fn Stroke.arc(self) -> Arc {
  Arc {
    center: Vector { x: F64(@x), y: F64(@y) },
    radius: Int(@radius) + 1,
    start: F64(@start) / 40.0,
    sweep: F64(@sweep) / 21.0,
  }
}

test "halving agrees with comparing dots" (one: Stroke, other: Stroke) {
  outlines: List<List<Arc>> = [[one.arc()], [other.arc()]]
  gap = narrowest_gap(outlines)

  // Halving can be a unit too wary, and the nearest dot on each arc can be 2 units off.
  if is_pinched(outlines) { expect gap < 11.0 } else { expect gap >= 6.0 }
}
