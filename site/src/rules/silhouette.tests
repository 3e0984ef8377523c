import ./samples { disc }

fn is_about(found: Int, expected: F64) -> Bool { F64(found).is_near(expected, expected * 0.005) }

test "a hole's area is taken away" {
  expect is_about(area([disc(0.0, 100)]), pi * 10000.0)
  expect is_about(area([disc(0.0, 100), disc(20.0, 50)]), pi * 7500.0)
}

test "moving a disc changes it, though its area stays the same" {
  // Discs that pass through each other's centers overlap by this much.
  overlap = 10000.0 * (2.0 * pi / 3.0 - 3.0.sqrt() / 2.0)
  expect is_about(
    changed_area([disc(0.0, 100)], [disc(100.0, 100)]),
    2.0 * (pi * 10000.0 - overlap),
  )
}

test "filling a hole is as much of a change as making it" {
  solid: List<List<Arc>> = [disc(0.0, 100)]
  pierced = solid + [disc(20.0, 50)]
  expect is_about(changed_area(solid, pierced), pi * 2500.0)
  expect changed_area(pierced, solid) == changed_area(solid, pierced)
  expect changed_area(pierced, pierced) == 0
}
