import ./mark { Mark }
import ./points { corners }
import ./samples { pear }
import ./snapping { snap }

test "the joined pear keeps the rules, with just the listed radii" {
  radii: List<Int> = each([10, 60, 100, 400], [12, 80, 700], [10, 70, 300])
  snapped = snap(pear(), radii)
  outlines = join(snapped, radii) else panic("not joined")
  mark = Mark.of(outlines, corners(snapped), radii.size) else panic("refused")
  expect mark.radii.all(radius => radii.has(radius))
  expect mark.corners.map(corner => corner.name) == ["Stalk"]

  // There are four bridges and three circles, and then the pip.
  expect outlines.map(outline => outline.size) == [7, 1]
}

test "each bridge takes the radius that's closest to the sketch" {
  // The sketch's first bridge has a radius of about 420.
  outlines = join(pear(), [10, 60, 100, 200, 400, 900]) else panic("not joined")
  expect outlines[0][0].radius == 400 and outlines[0][0].sweep > 0.0
}

test "radii that are too short to reach join nothing" {
  expect join(snap(pear(), [10]), [10]) is none
}

test "a pip that's snapped up to the size of its pear is joined, and then refused" {
  snapped = snap(pear(), [70, 300])
  outlines = join(snapped, [70, 300]) else panic("not joined")
  expect Mark.of(outlines, corners(snapped), 2) is none
}
