// The choices that an emblem is worked out from.
import ../animals/animal { Animal, Pose, Setting }
import ./sketch { Sketch }

// With fewer than four radii, an eye, a head, a body and a leg can't each have one.
pub const tightest_limit = 4
pub const loosest_limit = 9

pub type RadiusLimit = Int where tightest_limit <= it <= loosest_limit

// `kept` names the features that simplifying has to leave.
pub data Shape {
  animal: Animal = :flamingo,
  pose: Pose = [0, 0, 0],
  plumpness: Setting = 0,
  most_radii: RadiusLimit = 6,
  faces_right: Bool = false,
  kept: List<Text> = [],
}

// Crowded circles are pushed apart in the order of their ring, so only a sketch that's been snapped
// has an exact mirror image.
pub fn Shape.orient(self, snapped: Sketch) -> Sketch {
  if @faces_right { snapped.mirrored() } else { snapped }
}

// The animals are written facing left.
pub spec fn as_chosen(snapped: Sketch, shape: Shape) -> Sketch {
  if shape.faces_right { snapped.mirrored() } else { snapped }
}
