// Measures solid shapes, by ruling lines across them and adding up the parts that are inside.
import math { pi }
import ../geometry/arc { Arc }
import ../geometry/bounds { Bounds }

const line_gap = 1.0

// Corners often have whole coordinates, and a line through one might count it once or twice. This
// offset keeps the lines away from them.
const line_offset = 1.0 / pi

// The area that's inked, in square units.
pub fn area(outlines: [List<Arc>]) -> Int { enclosed_area(outlines.flat_map(arcs => arcs)) }

// The area that's inked in one shape and not in the other, whichever way round.
pub fn changed_area(before: [List<Arc>], after: [List<Arc>]) -> Int {
  // That's just what both shapes' arcs enclose together, and an arc that they share cancels out.
  (first, second) = (before.flat_map(arcs => arcs), after.flat_map(arcs => arcs))
  enclosed_area(first.filter(arc => not second.has(arc)) + second.filter(arc => not first.has(arc)))
}

// Along each line, the crossings take turns to enter the shape and to leave it.
fn enclosed_area(arcs: [Arc]) -> Int {
  var lines = Map<Int, List<F64>>(), width = 0.0
  for arc in arcs { add_crossings(edit lines, arc) }

  for _, edit crossings in lines {
    crossings.sort_with((a, b) => a < b)
    for i in 1..crossings.size by 2 { width += crossings[i] - crossings[i - 1] }
  }

  (width * line_gap).round().to_int_clamped()
}

fn add_crossings(edit lines: Map<Int, List<F64>>, arc: Arc) {
  box = Bounds.of([arc])
  for line in line_below(box.top)..line_below(box.bottom) {
    rise = ((F64(line) * line_gap + line_offset - arc.center.y) / F64(arc.radius)).asin()
    for angle in [rise, pi - rise] {
      if not arc.covers(angle) { continue }
      lines.get_or_insert(line, []).push(arc.center.x + angle.cos() * F64(arc.radius))
    }
  }
}

fn line_below(y: F64) -> Int { ((y - line_offset) / line_gap).ceil().to_int_clamped() }
