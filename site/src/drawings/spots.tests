import ../rules/emblem { Emblem }
import ../rules/shapes { scattered_shapes }

test "a feature's ring is near enough to take in its points and some of its own circle" {
  shape = each(scattered_shapes(1))
  full = Emblem.of(shape).full
  for feature in shape.animal.features() {
    ring = ring_round(feature, full.sketch)
    expect ring.radius < 250.0
    for stop in full.sketch.stops().filter(stop => stop.peg.feature == feature) {
      circle = stop.peg.circle
      if stop.peg.is_point() {
        expect ring.center.distance_to(circle.center) < ring.radius
      } else {
        arcs = full.mark.arcs().filter(arc => arc.center == circle.center)
        expect arcs.any(arc => ring.center.distance_to(arc.point(0.5)) < ring.radius)
      }
    }
  }
}
