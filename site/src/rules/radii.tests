import ./figure { Bone, Figure, Peg }

fn discs(radii: [F64]) -> Sketch {
  var rings = List<List<Peg>>()
  for radius in radii { rings.push([Bone {}.circle("Disc", 0, 0, radius, 0)]) }
  Sketch.of(Figure { rings }) else panic("no sketch")
}

test "sizes that are alike share their geometric mean" {
  sketch = discs([100.0, 9.0, 144.0, 16.0])
  expect choose_radii(sketch, 3) == [12, 120, 900]
  expect choose_radii(sketch, 4) == [9, 16, 120, 900]
  expect choose_radii(sketch, 9) == [9, 16, 100, 144, 900]
}

test "a wish that matters more pulls the radius toward it" {
  expect best_radii([wish_for(10.0, 3.0), wish_for(160.0, 1.0)], 1) == [20]
}

test "the list rises, and is no longer than it may be" (first: u8, rest: List<u8>) {
  most = each(1, 2, 5)
  radii = choose_radii(discs(([first] + rest).map(n => F64(n) + 1.0)), most)
  expect 1 <= radii.size <= most
  for i in 1..radii.size { expect radii[i - 1] < radii[i] }
}

// 40 is nearer to 10 by difference, but to 100 by ratio.
expect nearest([10, 100], 40.0) == 100
expect nearest([10, 100], 30.0) == 10
