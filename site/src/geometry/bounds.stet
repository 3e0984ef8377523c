import math { pi }
import ./arc { Arc }
import ./vector { Vector }

pub data Bounds { left: F64, top: F64, right: F64, bottom: F64 }

// The smallest upright box that holds these arcs.
pub fn Bounds.of(arcs: [Arc]) -> Bounds {
  far = F64.infinity()
  var box = Bounds { left: far, top: far, right: -far, bottom: -far }
  for arc in arcs {
    box.include(arc.point(0.0))
    box.include(arc.point(1.0))
    for angle in [0.0, 0.5 * pi, pi, 1.5 * pi] {
      if arc.covers(angle) {
        box.include(arc.center + Vector.toward(angle) * F64(arc.radius))
      }
    }
  }

  box
}

pub fn Bounds.middle(self) -> Vector { Vector { x: @left + @right, y: @top + @bottom } * 0.5 }
pub fn Bounds.longer_side(self) -> F64 { max(@right - @left, @bottom - @top) }

fn Bounds.include(edit self, point: Vector) {
  (@left, @right) = (min(@left, point.x), max(@right, point.x))
  (@top, @bottom) = (min(@top, point.y), max(@bottom, point.y))
}

test "a box holds an arc's bulge, but not the rest of its circle" {
  box = Bounds.of([Arc { center: Vector { x: 1.0 }, radius: 5, start: pi, sweep: pi }])
  expect box.middle().distance_to(Vector { x: 1.0, y: -2.5 }) < 1e-9
  expect box.longer_side().is_near(10.0, 1e-9)
}
