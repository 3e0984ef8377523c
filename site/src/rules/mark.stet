// The rules that every emblem obeys. Other code proposes outlines, and this file decides.
import ../geometry/arc { Arc }
import ../geometry/vector { Vector }
import ./pinches { is_pinched }

// An animal is about 900 units across, so this leaves room for rounding and for nothing else.
const tolerance = 1e-6

// A marked point, such as a beak, where an outline may turn sharply.
pub data Corner { name: Text, place: Vector }

// A solid shape. An outline that's inside another is a hole, such as an eye.
pub type Mark {
  pub readonly outlines: List<List<Arc>>,
  pub readonly corners: List<Corner>,
  pub readonly radii: List<Int>,
}
  claim every outline in @outlines { is_closed(outline) and is_smooth(outline, @corners) }
  claim every outline in @outlines {
    every arc in outline { @radii.has(arc.radius) }
  }
  // Outlines that cut across each other would show a corner that nobody marked.
  claim not is_tangled(@outlines, @corners)
  claim not is_pinched(@outlines)

// Gives none if the outlines break a rule, or have more than `most_radii` different radii.
pub fn Mark.of(outlines: List<List<Arc>>, corners: List<Corner>, most_radii: Int) -> Mark? {
  claim (result is not none) == are_allowed(outlines, corners, most_radii)
  claim if result is some(mark) { mark.radii.size <= most_radii }
  claim if result is some(mark) {
    every radius in mark.radii {
      any outline in outlines {
        any arc in outline { arc.radius == radius }
      }
    }
  }

  claim if result is some(mark) {
    identical(mark.outlines, outlines) and identical(mark.corners, corners)
  }

  radii = distinct_radii(outlines)
  if radii.size > most_radii or is_tangled(outlines, corners) { return none }
  if not outlines.all(outline => is_closed(outline) and is_smooth(outline, corners)) { return none }
  if is_pinched(outlines) { return none }
  Mark { outlines, corners, radii }
}

// These are all of the rules, so nothing that obeys them may be refused.
pub spec fn are_allowed(outlines: [List<Arc>], corners: [Corner], most_radii: Int) -> Bool {
  distinct_radii(outlines).size <= most_radii
    and not is_tangled(outlines, corners)
    and not is_pinched(outlines)
    and every outline in outlines { is_closed(outline) and is_smooth(outline, corners) }
}

pub fn Mark.arcs(self) -> List<Arc> { @outlines.flat_map(outline => outline) }

fn distinct_radii(outlines: [List<Arc>]) -> List<Int> {
  claim every outline in outlines {
    every arc in outline { result.has(arc.radius) }
  }

  claim every radius in result {
    any outline in outlines {
      any arc in outline { arc.radius == radius }
    }
  }

  var radii = List<Int>()
  for outline in outlines {
    for arc in outline {
      if not radii.has(arc.radius) { radii.push(arc.radius) }
    }
  }

  radii.sorted()
}

// Each arc ends where the next begins, and the last where the first does.
fn is_closed(outline: [Arc]) -> Bool {
  claim result
    == (outline.size > 0
      and every i in 0..outline.size { meets(outline[i], outline[(i + 1) % outline.size]) })

  for i, arc in outline {
    if not meets(arc, outline[(i + 1) % outline.size]) { return false }
  }

  not outline.is_empty()
}

// Each arc hands its direction on to the next, unless it ends at a marked point.
fn is_smooth(outline: [Arc], corners: [Corner]) -> Bool {
  claim result == every i in 0..outline.size {
    flows_into(outline[i], outline[(i + 1) % outline.size])
      or is_marked(outline[i].point(1.0), corners)
  }

  for i, arc in outline {
    next = outline[(i + 1) % outline.size]
    if not (flows_into(arc, next) or is_marked(arc.point(1.0), corners)) { return false }
  }

  true
}

fn is_tangled(outlines: [List<Arc>], corners: [Corner]) -> Bool {
  arcs = outlines.flat_map(outline => outline)
  middles = arcs.map(arc => arc.point(0.5))
  for i, arc in arcs {
    for j, other in arcs[..i] {
      // Most pairs are too far apart to reach each other.
      if middles[i].distance_to(middles[j]) > (arc.length() + other.length()) / 2.0 { continue }
      if arc.crossings(other).any(place => not is_marked(place, corners)) { return true }
    }
  }

  false
}

// The mark's claims call these three, so each has to say for itself how near is near enough.
fn meets(arc: Arc, next: Arc) -> Bool {
  claim if result { arc.point(1.0).distance_to(next.point(0.0)) <= 0.000001 }

  arc.point(1.0).distance_to(next.point(0.0)) <= tolerance
}

fn flows_into(arc: Arc, next: Arc) -> Bool {
  claim if result {
    arc.direction(1.0).distance_to(next.direction(0.0)) <= 0.000001
  }

  arc.direction(1.0).distance_to(next.direction(0.0)) <= tolerance
}

fn is_marked(place: Vector, corners: [Corner]) -> Bool {
  claim result == any corner in corners { corner.place.distance_to(place) <= 0.000001 }

  corners.any(corner => corner.place.distance_to(place) <= tolerance)
}
