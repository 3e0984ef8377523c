// Which places are marked. An outline is let off being smooth at these, so they have to be just the
// points that the animal names.
import ./figure { Figure }
import ./mark { Corner }
import ./sketch { Sketch }

// There's one corner for each peg that has no radius, with its name and in its place, and no other.
pub spec fn are_points_of(corners: [Corner], sketch: Sketch) -> Bool {
  points = sketch.rings.flat_map(ring => ring).filter(stop => stop.peg.circle.radius == 0.0)
  corners.size == points.size and every i in 0..points.size {
    corners[i].name == points[i].peg.name
      and identical(corners[i].place, points[i].peg.circle.center)
  }
}

pub fn corners(sketch: Sketch) -> List<Corner> {
  claim are_points_of(result, sketch)

  points = sketch.stops().filter(stop => stop.peg.is_point())
  points.map(stop => Corner { name: stop.peg.name, place: stop.peg.circle.center })
}

// Each corner is one of the figure's points, and each point that isn't optional is a corner.
pub spec fn are_named_by(corners: [Corner], figure: Figure) -> Bool {
  none_added = every corner in corners {
    any ring in figure.rings {
      any peg in ring { peg.name == corner.name and peg.circle.radius == 0.0 }
    }
  }

  none_lost = every ring in figure.rings {
    every peg in ring {
      if peg.circle.radius == 0.0 and peg.feature is none { has_name(corners, peg.name) }
    }
  }

  none_added and none_lost
}

spec fn has_name(corners: [Corner], name: Str) -> Bool {
  any corner in corners { corner.name == name }
}

pub proof fn points_are_named(corners: [Corner], sketch: Sketch, figure: Figure) {
  require are_points_of(corners, sketch), sketch.takes_pegs_from(figure)
  claim are_named_by(corners, figure)

  prove every ring in sketch.rings {
    every stop in ring {
      if stop.peg.circle.radius == 0.0 { has_name(corners, stop.peg.name) }
    }
  }

  prove every stop in sketch.rings.flat_map(ring => ring) {
    sketch.has(stop.peg.role()) and figure.has(stop.peg.role())
  }

  prove every ring in figure.rings {
    every peg in ring {
      figure.has(peg.role()) and if peg.feature is none { sketch.has(peg.role()) }
    }
  }
}
