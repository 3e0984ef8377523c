// The compass construction that everything rests on: an arc that touches two circles.
import math { pi }
import ./vector { Vector }

// A circle that a pen travels round: clockwise if the radius is positive, and counterclockwise if
// it's negative. With a radius of zero it's a point, where the pen can turn on the spot.
pub data Circle { center: Vector, radius: F64 }

// The step to the left of a pen with this heading. For a clockwise outline, that's outward.
pub fn outward(heading: F64) -> Vector { Vector.toward(heading - pi / 2.0) }

// Where the pen is when it has this heading.
pub fn Circle.point_at(self, heading: F64) -> Vector { @center + outward(heading) * @radius }

// An arc from one circle to another, with the pen's heading as it leaves and its turn on the way.
pub data Bridge { circle: Circle, heading: F64, bend: F64 }

pub fn Bridge.last_heading(self) -> F64 { @heading + @bend }

// The arc of this radius, and of at most half a turn, that carries the pen smoothly from one circle
// to the other. Its center is where two compass strokes cross, one drawn about each circle.
pub fn bridge(from: Circle, to: Circle, radius: F64) -> Bridge? {
  gap = to.center - from.center
  (first, second, distance) = (radius - from.radius, radius - to.radius, gap.length())
  cosine = (first * first + second * second - distance * distance) / (2.0 * first * second)
  if not (-1.0 <= cosine < 1.0) { return none }

  bend = cosine.acos() * radius.sign()
  unturned_gap = outward(bend) * second - outward(0.0) * first
  heading = gap.angle() - unturned_gap.angle()
  center = from.center - outward(heading) * first
  Bridge { circle: Circle { center, radius }, heading, bend }
}

// The bridge that turns by `bend`, whatever radius that takes.
pub fn bridge_with_bend(from: Circle, to: Circle, bend: F64) -> Bridge? {
  difference = from.radius - to.radius
  tangent_squared = from.center.distance_to(to.center).powi(2) - difference.powi(2)
  if tangent_squared <= 0.0 { return none }

  // No arc is straight, so a bend of nothing is drawn as a very slight one.
  turn = max(bend.abs(), 1e-4).copysign(bend)

  // This is the law of cosines in `bridge`, solved for the radius.
  root = (difference.powi(2) + tangent_squared / (turn / 2.0).sin().powi(2)).sqrt()
  bridge(from, to, (from.radius + to.radius + root * turn.sign()) / 2.0)
}
