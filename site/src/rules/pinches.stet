// Finds where a mark all but touches itself. Such a gap fills with ink, and such a neck snaps.
import ../geometry/arc { Arc }
import ../geometry/vector { Vector }

const narrowest = 6.0

// The two sides of a beak have to meet, so places don't count if they're this near along an
// outline.
const neighborhood = 160.0

// Stretches that are this short together aren't halved again.
const shortest = 0.5

// Part of an arc, which goes `reach` units each way from its middle. `share` is how far that middle
// is along the arc, and `along` is how many units it is from the start of the outline.
data Stretch { middle: Vector, reach: F64, share: F64, along: F64 }

// Whether an outline comes within 6 units of another, or of a far part of itself. It errs toward
// yes, by up to a unit.
pub fn is_pinched(outlines: [List<Arc>]) -> Bool {
  var seen = List<(Int, Arc, Stretch)>()
  for number, outline in outlines {
    length = outline.sum(arc => arc.length())
    var along = 0.0
    for arc in outline {
      reach = arc.length() / 2.0
      whole = Stretch { middle: arc.point(0.5), reach, share: 0.5, along: along + reach }
      along += arc.length()
      seen.push((number, arc, whole))
      for (other_number, other_arc, other) in seen {
        round_trip: F64? = if other_number == number { length } else { none }
        if come_close(arc, whole, other_arc, other, round_trip) { return true }
      }
    }
  }

  false
}

// Halves the longer stretch until the two are plainly apart. `round_trip` is the length of their
// outline, if they're on the same one.
fn come_close(arc: Arc, one: Stretch, other_arc: Arc, other: Stretch, round_trip: F64?) -> Bool {
  slack = one.reach + other.reach
  if one.middle.distance_to(other.middle) - slack >= narrowest { return false }

  way = (one.along - other.along).abs()
  if round_trip is some(length) and min(way, length - way) + slack < neighborhood { return false }

  // This is written with `not` so that it also ends the halving if a length isn't a number.
  if not (slack > shortest) { return true }
  if one.reach < other.reach { return come_close(other_arc, other, arc, one, round_trip) }
  come_close(arc, one.half(arc, -1.0), other_arc, other, round_trip)
    or come_close(arc, one.half(arc, 1.0), other_arc, other, round_trip)
}

// The first half if `side` is -1, and the second if it's 1.
fn Stretch.half(self, arc: Arc, side: F64) -> Stretch {
  reach = @reach / 2.0
  share = @share + side * reach / arc.length()
  Stretch { middle: arc.point(share), reach, share, along: @along + side * reach }
}
