// Writes arcs as SVG path data, in which the only drawing command is the circular arc.
import math { pi }
import ../geometry/arc { Arc }
import ../geometry/vector { Vector }

pub fn outlines_path(outlines: [List<Arc>]) -> Text {
  outlines
    .map(outline => "M{pair(outline[0].point(0.0))}{outline.map(commands).join("")}Z")
    .join("")
}

// Arcs that each begin a stroke of their own.
pub fn strokes_path(arcs: [Arc]) -> Text {
  arcs.map(arc => "M{pair(arc.point(0.0))}{commands(arc)}").join("")
}

// SVG works out an arc's center from its ends. Near half a turn, rounding the ends would move it a
// long way, so a long arc is written in pieces.
fn commands(arc: Arc) -> Text {
  pieces = (arc.sweep.abs() / (0.7 * pi)).ceil().to_int_clamped(low: 1)
  way = if arc.sweep > 0.0 { 1 } else { 0 }
  ends = List.filled_by(pieces, i => arc.point(F64(i + 1) / F64(pieces)))
  ends.map(end => "A{arc.radius} {arc.radius} 0 0 {way} {pair(end)}").join("")
}

fn pair(point: Vector) -> Text { "{point.x.round_to(3)} {point.y.round_to(3)}" }
