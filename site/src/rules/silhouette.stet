// Measures solid shapes exactly, since two steps of simplifying can be very nearly tied.
import math { pi }
import ../geometry/arc { Arc }
import ../geometry/bounds { Bounds }

// In square units. The limit is there to rule out NaN, which can't be put in order.
pub type Area = F64 where it >= 0.0

// The area that's inked.
pub fn area(outlines: [List<Arc>]) -> Area { enclosed_area(outlines.flat_map(arcs => arcs)) }

// The area that's inked in one shape and not in the other, whichever way round.
pub fn changed_area(before: [List<Arc>], after: [List<Arc>]) -> Area {
  // That's just what both shapes' arcs enclose together, and an arc that they share cancels out.
  (first, second) = (before.flat_map(arcs => arcs), after.flat_map(arcs => arcs))
  enclosed_area(first.filter(arc => not second.has(arc)) + second.filter(arc => not first.has(arc)))
}

// Whether every outline after the first is a hole in it. They mustn't cross each other.
pub fn is_one_piece(outlines: [List<Arc>]) -> Bool {
  if outlines.size <= 1 { return outlines.size == 1 }

  // A hole takes its area away. An island adds its own, even if it's inside a hole.
  holes = outlines[1..].sum(hole => F64(enclosed_area(hole)))
  area(outlines).is_near(enclosed_area(outlines[0]) - holes, 1.0)
}

// Cuts the shape into level bands. From left to right, the edges that go through a band take turns
// to enter the shape and to leave it.
fn enclosed_area(arcs: [Arc]) -> Area {
  cuts = heights_to_cut(arcs)
  var total = 0.0
  for band in 1..cuts.size {
    var edges = List<F64>()
    for arc in arcs { add_edges(edit edges, arc, cuts[band - 1], cuts[band]) }
    edges.sort()
    for i in 1..edges.size by 2 { total += edges[i] - edges[i - 1] }
  }

  total
}

// Between two of these, no arc ends, turns back or crosses another.
fn heights_to_cut(arcs: [Arc]) -> List<F64> {
  var heights = List<F64>()
  for i, arc in arcs {
    box = Bounds.of([arc])
    heights.extend([box.top, box.bottom, arc.point(0.0).y, arc.point(1.0).y])
    for other in arcs[..i] { heights.extend(arc.crossings(other).map(place => place.y)) }
  }

  heights.sorted()
}

// An arc can go through a band on each side of its circle. Such an edge is given as the band's area
// from x = 0 up to it, which also puts the edges in order.
fn add_edges(edit edges: List<F64>, arc: Arc, top: F64, bottom: F64) {
  radius = F64(arc.radius)
  (from, to) = ((top - arc.center.y) / radius, (bottom - arc.center.y) / radius)
  if not (from < to and (from + to).abs() < 2.0) { return }

  rise = ((from + to) / 2.0).asin()
  for (angle, side) in [(rise, 1.0), (pi - rise, -1.0)] {
    if not arc.covers(angle) { continue }
    bulge = radius * radius * (half_disc_down_to(to) - half_disc_down_to(from))
    edges.push(arc.center.x * (bottom - top) + side * bulge)
  }
}

// The area of the right half of a disc of radius 1, from its middle down to this height.
fn half_disc_down_to(height: F64) -> F64 {
  // Rounding can put a band's end just outside the disc.
  angle = height.clamp(-1.0, 1.0).asin()
  (angle + angle.sin() * angle.cos()) / 2.0
}
