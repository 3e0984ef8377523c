// A slow, plain way to measure a mark's narrowest place. It puts dots along the outlines, and
// compares them in pairs.
import ../geometry/arc { Arc }
import ../geometry/vector { Vector }

const spacing = 2.0
const widest = 11.0

// `along` is how far the dot is from the start of its outline.
data Dot { place: Vector, outline: Int, along: F64 }

// How near an outline comes to another, or to itself after going at least 160 units either way
// round. Anything from 11 units up is given as 11.
pub fn narrowest_gap(outlines: [List<Arc>]) -> F64 {
  lengths = outlines.map(outline => outline.sum(arc => arc.length()))
  dots = dots_along(outlines).sorted_by(dot => dot.place.x.ordered_bits())
  var narrowest = widest
  for i, dot in dots {
    for other in dots[i + 1..] {
      if other.place.x - dot.place.x > widest { break }
      way = (dot.along - other.along).abs()
      if dot.outline != other.outline or 160.0 <= way <= lengths[dot.outline] - 160.0 {
        narrowest = min(narrowest, dot.place.distance_to(other.place))
      }
    }
  }

  narrowest
}

fn dots_along(outlines: [List<Arc>]) -> List<Dot> {
  var dots = List<Dot>()
  for outline, arcs in outlines {
    var along = 0.0
    for arc in arcs {
      count = (arc.length() / spacing).ceil().to_int_clamped(low: 1)
      for i in 0..count {
        dots.push(Dot { place: arc.point(F64(i) / F64(count)), outline, along })
        along += arc.length() / F64(count)
      }
    }
  }

  dots
}
