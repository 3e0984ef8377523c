// The ball, which is added to a finished mark, so that nothing about the animal depends on it.
import math { pi, tau }
import ../design { Design }
import ../geometry/arc { Arc }
import ../geometry/bounds { Bounds }
import ../geometry/circle { Circle }
import ../geometry/vector { Vector }
import ./emblem { Emblem, dial_is_obeyed, keeping_leaves_the_full_mark }
import ./figure { Peg }
import ./mark { Mark, are_allowed }
import ./radii { nearest }
import ./shape { Shape }
import ./simplifying { Version }
import ./sketch { Sketch, Stop }

// This is snapped like any other circle's size, since the shared list has no room for one more.
const wanted_radius = 46.0

// How far the ball's near edge is ahead of the animal.
const lead = 30.0

// The ball's outline. It's placed by the full mark, so simplifying doesn't move it.
pub fn ball_for(emblem: Emblem, faces_right: Bool) -> Arc {
  claim emblem.radii.has(result.radius) and result.sweep == tau

  radius = nearest(emblem.radii, wanted_radius)
  box = Bounds.of(emblem.full.mark.arcs())
  reach = lead + F64(radius)
  x = if faces_right { box.right + reach } else { box.left - reach }
  Arc { center: Vector { x, y: box.bottom - F64(radius) }, radius, start: -pi / 2.0, sweep: tau }
}

// Gives none if the ball would make the mark break a rule, as by touching the animal.
pub fn with_ball(animal: Version, ball: Arc, most_radii: Int) -> Version? {
  spec outlines = animal.mark.outlines + [[ball]]
  claim (result is not none) == are_allowed(outlines, animal.mark.corners, most_radii)
  claim if result is some(both) {
    identical(both.mark.outlines, outlines)
      and identical(both.mark.corners, animal.mark.corners)
      and both.mark.radii.size <= most_radii
  }

  mark = try Mark.of(animal.mark.outlines + [[ball]], animal.mark.corners, most_radii)
  Version { sketch: Sketch { rings: animal.sketch.rings + [ring_for(ball)] }, mark }
}

// The construction and the sheet draw, count and list the circles of a version's sketch, so the
// ball needs a ring there too. Like an eye's, it has one stop, where the pen goes right round.
fn ring_for(ball: Arc) -> List<Stop> {
  circle = Circle { center: ball.center, radius: F64(ball.radius) }
  [Stop { peg: Peg { name: "Ball", circle, bend: 0.0 }, arriving: 0.0, leaving: tau }]
}

// The ball never costs the club a compass setting that the dial doesn't allow. This and the
// next proof are about a whole Design, so that they cover the very mark that the page shows.
pub proof fn ball_obeys_the_dial(design: Design, removed: Int) {
  spec emblem = Emblem.of(design.shape)

  require 0 <= removed <= emblem.steps.size

  claim emblem.radii.size <= design.shape.most_radii
  claim if design.version(emblem, removed) returns version {
    every outline in version.mark.outlines {
      every arc in outline { emblem.radii.has(arc.radius) }
    }
  }

  dial_is_obeyed(design.shape, removed)
}

// Neither Simplicity nor Keep moves the ball of a pose, or changes its size.
pub proof fn ball_holds_still(design: Design, other: Design) {
  require design.has_ball, other.has_ball
  require identical(other.shape, Shape { ..design.shape, kept: other.shape.kept })

  claim if Emblem.of(design.shape) returns emblem
      and Emblem.of(other.shape) returns another
      and emblem.pose == another.pose
      and design.version(emblem, design.simplicity) returns one
      and other.version(another, other.simplicity) returns two {
    identical(one.mark.outlines.last(), two.mark.outlines.last())
  }

  keeping_leaves_the_full_mark(design.shape, other.shape)
}
