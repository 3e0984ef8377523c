import ../geometry/vector { Vector }
import ./emblem { Emblem }
import ./joining { join }
import ./samples { disc }
import ./shapes { scattered_shapes }

// A measure may be out by this many square units, which leaves room only for rounding.
const rounding = 0.001

fn is_about(found: F64, expected: F64) -> Bool { found.is_near(expected, expected * 0.005) }

test "a hole's area is taken away" {
  expect is_about(area([disc(0.0, 100)]), pi * 10000.0)
  expect is_about(area([disc(0.0, 100), disc(20.0, 50)]), pi * 7500.0)
}

test "moving a disc changes it, though its area stays the same" {
  // Discs that pass through each other's centers overlap by this much.
  overlap = 10000.0 * (2.0 * pi / 3.0 - 3.0.sqrt() / 2.0)
  expect is_about(
    changed_area([disc(0.0, 100)], [disc(100.0, 100)]),
    2.0 * (pi * 10000.0 - overlap),
  )
}

test "filling a hole is as much of a change as making it" {
  solid: List<List<Arc>> = [disc(0.0, 100)]
  pierced = solid + [disc(20.0, 50)]
  expect is_about(changed_area(solid, pierced), pi * 2500.0)
  expect changed_area(pierced, solid) == changed_area(solid, pierced)
  expect changed_area(pierced, pierced) == 0.0
}

test "swapping a disc for another changes all but their overlap" (a: u8, b: u8, x: i8, y: i8) {
  (one, other, center) = (Int(a) + 1, Int(b) + 1, Vector { x: F64(x), y: F64(y) })
  moved: List<Arc> = [Arc { ..disc(0.0, other)[0], center }]
  shared = overlap(F64(one), F64(other), center.length())
  expected = pi * F64(one * one + other * other) - 2.0 * shared
  expect changed_area([disc(0.0, one)], [moved]).is_near(expected, rounding)
}

// The textbook formula, for discs whose centers are this far apart.
fn overlap(one: F64, other: F64, apart: F64) -> F64 {
  if apart >= one + other { return 0.0 }
  if apart <= (one - other).abs() { return pi * min(one, other).powi(2) }
  [(one, other), (other, one)].sum(((near, far)) => {
    half_angle = ((near * near + apart * apart - far * far) / (2.0 * near * apart)).acos()
    segment(near, 2.0 * half_angle)
  })
}

// The area between an arc and its chord.
fn segment(radius: F64, sweep: F64) -> F64 { radius * radius * (sweep - sweep.sin()) / 2.0 }

test "an outline's area is that of its chords' polygon, with what its arcs add or take away" {
  for outline in Emblem.of(each(scattered_shapes(1))).full.mark.outlines {
    expected = outline.sum(arc => {
      (from, to) = (arc.point(0.0), arc.point(1.0))
      (from.x * to.y - from.y * to.x) / 2.0 + segment(F64(arc.radius), arc.sweep)
    })

    expect area([outline]).is_near(expected, rounding)
  }
}

// A measure that only samples a shape would hit different places once the paper is turned.
test "every change that simplifying weighs is the same however the paper is turned" {
  set_time_limit(5m)
  emblem = Emblem.of(each(scattered_shapes(1)))
  for removed in 0..emblem.steps.size {
    version = emblem.simplified(removed)
    for i, feature in version.sketch.features() {
      before = version.mark.outlines
      after = join(version.sketch.without(feature), emblem.radii) else panic("not joined")
      turned_change = changed_area(turned(before, F64(i + 1)), turned(after, F64(i + 1)))
      expect changed_area(before, after).is_near(turned_change, rounding)
    }
  }
}

fn turned(outlines: [List<Arc>], angle: F64) -> List<List<Arc>> {
  outlines.map(outline => outline.map(arc => Arc {
    ..arc,
    center: arc.center.rotated(angle),
    start: arc.start + angle,
  }))
}

test "holes leave a shape in one piece, but an island doesn't, even in a hole" {
  (plate, hole, crumb) = (disc(0.0, 200), disc(0.0, 50), disc(0.0, 1))
  expect is_one_piece([plate]) and is_one_piece([plate, hole, disc(100.0, 1)])
  expect not is_one_piece([plate, disc(300.0, 1)]) and not is_one_piece([plate, hole, crumb])
  expect not is_one_piece([plate, hole, disc(300.0, 50)]) and not is_one_piece([])
}
