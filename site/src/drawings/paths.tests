import ../rules/emblem { Emblem }
import ../rules/shape { Shape }
import ./reading { corners_in, radii_in }

test "an arc is written with its radius and its direction" {
  quarter = Arc { center: Vector { x: 10.0, y: 20.0 }, radius: 5, start: 0.0, sweep: pi / 2.0 }
  expect strokes_path([quarter]) == "M15 20A5 5 0 0 1 10 25"
  expect strokes_path([Arc { ..quarter, sweep: -pi }]) == "M15 20A5 5 0 0 0 10 15A5 5 0 0 0 5 20"
}

test "a written mark is closed, keeps its radii, and has corners just at its marked points" (
  shape: Shape,
) {
  emblem = Emblem.of(shape)
  for version in emblem.steps.map(step => step.left) + [emblem.full, emblem.tiny] {
    path = outlines_path(version.mark.outlines)
    expect radii_in(path) == version.mark.radii
    expect corners_in(path).size == version.mark.corners.size
    for place in corners_in(path) {
      expect version.mark.corners.any(corner => corner.place.distance_to(place) < 0.2)
    }
  }
}
