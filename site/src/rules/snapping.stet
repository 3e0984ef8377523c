// Gives each circle a size from the short list, and moves it so that the outline stays put.
import ../geometry/circle { Circle, outward }
import ../geometry/vector { Vector }
import ./figure { Peg, Role }
import ./radii { nearest }
import ./sketch { Sketch, Stop, are_alike, make_room }

// This holds a circle back from sliding far for little gain.
const stiffness = 0.08

// `thickening` also pushes the body's outline outward by that many units, or more where a peg asks.
// It leaves holes alone, since a larger one would take ink away and a smaller one would fill in.
pub fn snap(sketch: Sketch, radii: [Int], thickening: F64 = 0.0) -> Sketch {
  claim if not radii.has(0) {
    every role: Role { result.has(role) == sketch.has(role) }
  }

  rings = List.filled_by(
    sketch.rings.size,
    i => snap_ring(sketch.rings[i], radii, if i == 0 { thickening } else { 0.0 }),
  )
  Sketch { rings }
}

fn snap_ring(ring: [Stop], radii: [Int], thickening: F64) -> List<Stop> {
  claim if not radii.has(0) { are_alike(result, ring) }

  var snapped = ring.map(stop => {
    touches = ring.filter(other => other.peg.name == stop.peg.name)
    push = if thickening > 0.0 { max(thickening, stop.peg.least_thickening) } else { thickening }
    circle = resized(stop.peg.circle, touches, radii, push)
    Stop { ..stop, peg: Peg { ..stop.peg, circle } }
  })

  if snapped.size > 1 { make_room(edit snapped) }
  snapped
}

fn resized(circle: Circle, touches: [Stop], radii: [Int], thickening: F64) -> Circle {
  claim if not radii.has(0) { (result.radius == 0.0) == (circle.radius == 0.0) }

  (wanted, way) = (circle.radius + thickening, circle.radius.sign())
  size = F64(nearest(radii, max(wanted * way, 1.0)))
  radius = if circle.radius == 0.0 { 0.0 } else if way < 0.0 { -size } else { size }
  normals = touches.flat_map(
    stop => [0.0, 0.5, 1.0].map(share => outward(stop.arriving + stop.turn() * share))
  )
  Circle { center: circle.center + step_along(normals) * (wanted - radius), radius }
}

// The step that comes closest to moving one unit along every one of these, by least squares.
fn step_along(normals: [Vector]) -> Vector {
  xx = normals.sum(it => it.x * it.x) + stiffness
  yy = normals.sum(it => it.y * it.y) + stiffness
  xy = normals.sum(it => it.x * it.y)
  (x, y) = (normals.sum(it => it.x), normals.sum(it => it.y))
  Vector { x: yy * x - xy * y, y: xx * y - xy * x } * (1.0 / (xx * yy - xy * xy))
}
