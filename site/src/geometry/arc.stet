import math { pi, tau }
import ./vector { Vector }

// Part of a circle. `start` is the angle of its first point, as seen from the center, and `sweep`
// is how far it goes from there, which is clockwise if it's positive.
pub data Arc { center: Vector, radius: Int, start: F64, sweep: F64 }

// The arc that a pen draws from this heading, round a circle whose radius has a sign.
pub fn Arc.from_heading(center: Vector, signed_radius: Int, heading: F64, sweep: F64) -> Arc {
  start = if signed_radius > 0 { heading - pi / 2.0 } else { heading + pi / 2.0 }
  Arc { center, radius: signed_radius.abs(), start, sweep }
}

// The point that's this share of the way along.
pub fn Arc.point(self, share: F64) -> Vector {
  @center + Vector.toward(@start + @sweep * share) * F64(@radius)
}

// The way that the pen is moving at that point, as a step of length 1.
pub fn Arc.direction(self, share: F64) -> Vector {
  Vector.toward(@start + @sweep * share + @sweep.sign() * pi / 2.0)
}

pub fn Arc.length(self) -> F64 { F64(@radius) * @sweep.abs() }

// Whether the arc passes this angle, as seen from its center.
pub fn Arc.covers(self, angle: F64) -> Bool {
  ((angle - @start) * @sweep.sign()).floor_mod(tau) <= @sweep.abs()
}

// The points where two arcs cut across each other. Arcs whose circles only touch have none.
pub fn Arc.crossings(self, other: Arc) -> List<Vector> {
  gap = other.center - @center
  (mine, theirs, distance) = (F64(@radius), F64(other.radius), gap.length())
  if not ((mine - theirs).abs() + 1e-6 < distance < mine + theirs - 1e-6) { return [] }

  spread = ((mine * mine + distance * distance - theirs * theirs) / (2.0 * mine * distance)).acos()
  [gap.angle() - spread, gap.angle() + spread]
    .filter(angle => @covers(angle))
    .map(angle => @center + Vector.toward(angle) * mine)
    .filter(point => other.covers((point - other.center).angle()))
}
