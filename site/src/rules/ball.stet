// The ball, which is added to a finished mark, so that nothing about the animal depends on it.
import math { pi, tau }
import ../geometry/arc { Arc }
import ../geometry/bounds { Bounds }
import ../geometry/circle { Circle }
import ../geometry/vector { Vector }
import ./emblem { Emblem }
import ./figure { Peg }
import ./mark { Mark, are_allowed }
import ./radii { nearest }
import ./simplifying { Version }
import ./sketch { Sketch, Stop }

// This is snapped like any other circle's size, since the shared list has no room for one more.
const wanted_radius = 46.0

// How far the ball's near edge is ahead of the animal.
const lead = 30.0

// The ball's outline. It's placed by the full mark, so simplifying doesn't move it.
pub fn ball_for(emblem: Emblem, faces_right: Bool) -> Arc {
  claim emblem.radii.has(result.radius) and result.sweep == tau

  radius = nearest(emblem.radii, wanted_radius)
  box = Bounds.of(emblem.full.mark.arcs())
  reach = lead + F64(radius)
  x = if faces_right { box.right + reach } else { box.left - reach }
  Arc { center: Vector { x, y: box.bottom - F64(radius) }, radius, start: -pi / 2.0, sweep: tau }
}

// Gives none if the ball would make the mark break a rule, as by touching the animal.
pub fn with_ball(animal: Version, ball: Arc, most_radii: Int) -> Version? {
  spec outlines = animal.mark.outlines + [[ball]]
  claim (result is not none) == are_allowed(outlines, animal.mark.corners, most_radii)
  claim if result is some(both) {
    identical(both.mark.outlines, outlines)
      and identical(both.mark.corners, animal.mark.corners)
      and both.mark.radii.size <= most_radii
  }

  mark = try Mark.of(animal.mark.outlines + [[ball]], animal.mark.corners, most_radii)
  circle = Circle { center: ball.center, radius: F64(ball.radius) }
  stop = Stop { peg: Peg { name: "Ball", circle, bend: 0.0 }, arriving: 0.0, leaving: tau }
  Version { sketch: Sketch { rings: animal.sketch.rings + [[stop]] }, mark }
}
