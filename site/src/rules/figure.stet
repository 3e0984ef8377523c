// How an animal is described: as circles that its outline winds round, like a thread round pegs.
import ../geometry/circle { Circle }
import ../geometry/vector { Vector }

// One stop on the way round an outline. Pegs that share a name are the same circle, which the
// outline touches twice. `bend` is how far the outline turns between this peg and the next, and
// `feature` names the feature that the peg disappears with. If the outline is thickened at all,
// it's by at least `least_thickening` here.
pub data Peg {
  name: Text,
  circle: Circle,
  bend: F64,
  feature: Text? = none,
  least_thickening: F64 = 0.0,
}

pub fn Peg.is_point(self) -> Bool { @circle.radius == 0.0 }
pub fn Peg.is_hollow(self) -> Bool { @circle.radius < 0.0 }

// What a peg is to its animal, which stays the same however it's moved or resized.
pub data Role { name: Text, feature: Text?, is_point: Bool }

pub spec fn Peg.role(self) -> Role {
  Role { name: @name, feature: @feature, is_point: @circle.radius == 0.0 }
}

// The peg isn't optional, or is part of a feature that's kept.
pub spec fn Role.stays(self, kept: [Text]) -> Bool {
  if @feature is some(name) { kept.has(name) } else { true }
}

// Lets simplifying remove this circle. With the pegs that only shape it, it makes a *feature*,
// which has the circle's name.
pub fn Peg.optional(self) -> Peg { @part_of(@name) }

// Ties a point or a hollow to the feature that it shapes, as a toe is tied to its knee.
pub fn Peg.part_of(self, feature: Str) -> Peg { Peg { ..self, feature } }

// The pegs of each outline, in clockwise order. The body's outline comes first.
pub data Figure { rings: List<List<Peg>> }

pub spec fn Figure.has(self, role: Role) -> Bool {
  any ring in @rings {
    any peg in ring { peg.role() == role }
  }
}

// A rigid part of an animal. Its pegs are written where they are at rest, with bends in degrees,
// and it carries them to where they are in the pose. They take their `least_thickening` from it.
pub data Bone { angle: F64 = 0.0, shift: Vector = Vector {}, least_thickening: F64 = 0.0 }

// A bone that hangs on this one, and is turned clockwise about (x, y).
pub fn Bone.hinge(self, x: F64, y: F64, degrees: F64) -> Bone {
  angle = @angle + degrees.to_radians()
  Bone { ..self, angle, shift: @place(x, y) - Vector { x, y }.rotated(angle) }
}

// A bone that's carried by this one, a step away.
pub fn Bone.moved(self, x: F64, y: F64) -> Bone { Bone { ..self, shift: @place(x, y) } }

// A circle inside the body.
pub fn Bone.circle(self, name: Str, x: F64, y: F64, radius: F64, bend: F64) -> Peg {
  circle = Circle { center: @place(x, y), radius }
  Peg { name, circle, bend: bend.to_radians(), least_thickening: @least_thickening }
}

// A circle outside the body, which presses a hollow into it.
pub fn Bone.hollow(self, name: Str, x: F64, y: F64, radius: F64, bend: F64) -> Peg {
  @circle(name, x, y, -radius, bend)
}

// A marked point, where the outline has a corner.
pub fn Bone.point(self, name: Str, x: F64, y: F64, bend: F64) -> Peg {
  @circle(name, x, y, 0.0, bend)
}

fn Bone.place(self, x: F64, y: F64) -> Vector { Vector { x, y }.rotated(@angle) + @shift }

test "a bone carries the bones that hang on it" {
  arm = Bone {}.hinge(10.0, 0.0, 90.0)
  hand = arm.hinge(20.0, 0.0, 90.0)
  finger = hand.point("Finger", 25.0, 0.0, 0.0)
  expect finger.circle.center.distance_to(Vector { x: 5.0, y: 10.0 }) < 1e-9
}
