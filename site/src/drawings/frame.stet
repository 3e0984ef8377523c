import ../geometry/arc { Arc }
import ../geometry/bounds { Bounds }
import ../rules/mark { Mark }

// The square of the plane that a picture shows.
pub data Frame { left: F64, top: F64, side: F64 }

// A square with the arcs in its middle. `margin` is a share of their longer side.
pub fn Frame.around(arcs: [Arc], margin: F64) -> Frame {
  box = Bounds.of(arcs)
  side = (box.longer_side() * (1.0 + 2.0 * margin)).round()
  Frame {
    left: (box.middle().x - side / 2.0).round(),
    top: (box.middle().y - side / 2.0).round(),
    side,
  }
}

// A square that leaves just enough room for smooth edges.
pub fn Frame.snug(mark: Mark) -> Frame { Frame.around(mark.arcs(), 0.02) }

pub fn Frame.view_box(self) -> Text { "{@left} {@top} {@side} {@side}" }
