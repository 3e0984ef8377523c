// A slow, plain way to compare silhouettes, which shares nothing with silhouette.stet. It turns
// each shape into polygons, inks them on a grid, and counts the squares that differ.
import ../geometry/arc { Arc }
import ../geometry/vector { Vector }

const margin = 300
const grid = 1600

pub fn differing_pixels(one: [List<Arc>], other: [List<Arc>]) -> Int {
  (first, second) = (edges_by_column(one), edges_by_column(other))
  var count = 0
  for column in 0..grid {
    if first[column] == second[column] { continue }
    for row in 0..grid {
      y = F64(row - margin) + 0.5
      if is_inked(first[column], y) != is_inked(second[column], y) { count += 1 }
    }
  }

  count
}

pub fn is_inside(outline: List<Arc>, point: Vector) -> Bool {
  is_inked(edges_by_column([outline])[column_after(point.x)], point.y)
}

// A shape that's been laid on the grid, to be asked about many places.
pub type Stencil { columns: List<List<F64>> }

pub fn Stencil.new(outlines: [List<Arc>]) -> Stencil {
  Stencil { columns: edges_by_column(outlines) }
}

// The share of a square that's inked, going by 256 places in it.
pub fn Stencil.share_of(self, top_left: Vector, side: F64) -> F64 {
  var inked = 0
  for i in 0..256 {
    place = top_left + Vector { x: F64(i % 16) + 0.5, y: F64(i / 16) + 0.5 } * (side / 16.0)
    if is_inked(@columns[column_after(place.x - 0.5)], place.y) { inked += 1 }
  }

  F64(inked) / 256.0
}

fn is_inked(edges: [F64], y: F64) -> Bool { edges.count(edge => edge < y) % 2 == 1 }
fn column_after(x: F64) -> Int { (x - 0.5).ceil().to_int_clamped() + margin }

// The heights at which the polygons cross the middle of each column.
fn edges_by_column(outlines: [List<Arc>]) -> List<List<F64>> {
  var columns = List.filled(grid, List<F64>())
  for outline in outlines {
    points = outline.flat_map(arc => List.filled_by(100, i => arc.point(F64(i) / 100.0)))
    for i, a in points {
      b = points[(i + 1) % points.size]
      for column in column_after(min(a.x, b.x))..column_after(max(a.x, b.x)) {
        share = (F64(column - margin) + 0.5 - a.x) / (b.x - a.x)
        columns[column].push(a.y + (b.y - a.y) * share)
      }
    }
  }

  columns
}
