import math { pi, tau }

// A position or a step in the plane. As in SVG, y points down, so angles grow clockwise.
pub data Vector { x: F64 = 0.0, y: F64 = 0.0 }
pub Vector is vector

// The step of length 1 at this angle, in radians.
pub fn Vector.toward(angle: F64) -> Vector { Vector { x: angle.cos(), y: angle.sin() } }

pub fn Vector.length(self) -> F64 { (@x * @x + @y * @y).sqrt() }
pub fn Vector.angle(self) -> F64 { @y.atan2(@x) }
pub fn Vector.distance_to(self, other: Vector) -> F64 { (other - self).length() }

pub fn Vector.rotated(self, angle: F64) -> Vector {
  (cos, sin) = (angle.cos(), angle.sin())
  Vector { x: @x * cos - @y * sin, y: @x * sin + @y * cos }
}

// The same direction, as an angle from -pi to pi.
pub fn shortest_turn(angle: F64) -> F64 { (angle + pi).floor_mod(tau) - pi }

expect Vector { x: 1.0, y: 2.0 }.distance_to(Vector { x: 4.0, y: 6.0 }) == 5.0
expect Vector { x: 2.0 }.rotated(pi / 2.0).distance_to(Vector { y: 2.0 }) < 1e-12
expect shortest_turn(1.5 * pi).is_near(-0.5 * pi, 1e-12)
