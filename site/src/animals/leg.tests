// Measures the flamingo's standing leg in a mark's SVG path, along level lines.
import ../drawings/reading { read_outlines }
import ../geometry/vector { Vector }
import ../rules/shape { Shape }

// When the bird faces left, a plumb line here runs down the inside of its standing leg.
const plumb_line = 531.0

// Below this height, it's the foot.
const ankle = 940

// The leg's two edges at one height, as if the bird faced left.
pub data Level { y: Int, front: F64, back: F64 }

pub fn Level.width(self) -> F64 { @back - @front }

// Every whole height from the thigh to the foot. A plump bird's belly hangs lower.
pub fn standing_leg(path: Str, shape: Shape) -> List<Level> {
  levels(path, shape, 650 + shape.plumpness * 4 / 5, ankle)
}

// Every whole height from below the thigh's curve to just above the sole.
pub fn shin_and_foot(path: Str, shape: Shape) -> List<Level> { levels(path, shape, 720, 960) }

fn levels(path: Str, shape: Shape, top: Int, bottom: Int) -> List<Level> {
  points = read_outlines(path)[0]
    .flat_map(stroke => List.filled_by(16, i => stroke.point(F64(i) / 16.0)))
    .map(point => if shape.faces_right {
      Vector { x: 1000.0 - point.x, y: point.y }
    } else {
      point
    })

  var edges = List.filled(bottom - top + 1, List<F64>())
  for i, a in points {
    b = points[(i + 1) % points.size]
    for y in max(top, height_after(min(a.y, b.y)))..min(bottom + 1, height_after(max(a.y, b.y))) {
      edges[y - top].push(a.x + (b.x - a.x) * (F64(y) - a.y) / (b.y - a.y))
    }
  }

  List.filled_by(edges.size, i => level_at(top + i, edges[i].sorted()))
}

fn level_at(y: Int, edges: [F64]) -> Level {
  ahead = edges.count(edge => edge < plumb_line)
  if ahead % 2 == 0 { panic("the plumb line leaves the leg at a height of {y}") }
  Level { y, front: edges[ahead - 1], back: edges[ahead] }
}

fn height_after(y: F64) -> Int { y.ceil().to_int_clamped() }

test "a leg that tapers from 40 units to 20 is measured so, whichever way it faces" {
  // Each side bows outward by 300 * 300 / (8 * 9000) = 1.25 units, halfway down.
  path = "M550 645A9000 9000 0 0 1 540 945A90 90 0 0 1 520 945A9000 9000 0 0 1 510 645A90 90 0 0 1 550 645Z"
  mirrored = "M490 645A9000 9000 0 0 1 480 945A90 90 0 0 1 460 945A9000 9000 0 0 1 450 645A90 90 0 0 1 490 645Z"
  leg = each(standing_leg(path, Shape {}), standing_leg(mirrored, Shape { faces_right: true }))
  expect leg[145].y == 795 and leg[145].front.is_near(513.75, 0.02)
  expect leg[145].width().is_near(32.5, 0.02)
}
