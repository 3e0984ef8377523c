// From the sliders to the finished marks.
import ../animals/animal { Animal, Pose, Setting, farthest }
import ./radii { choose_radii }
import ./simplifying { Step, Version, after, are_gentlest, simplify }
import ./sketch { Sketch }
import ./snapping { snap }

// With fewer than four radii, an eye, a head, a body and a leg can't each have one.
pub const tightest_limit = 4
pub const loosest_limit = 9

pub type RadiusLimit = Int where tightest_limit <= it <= loosest_limit

pub data Shape {
  animal: Animal = :flamingo,
  pose: Pose = [0, 0, 0],
  plumpness: Setting = 0,
  most_radii: RadiusLimit = 6,
  faces_right: Bool = false,
}

// A shape at every degree of simplicity. `pose` is the pose that was drawn.
pub data Emblem { pose: Pose, radii: List<Int>, full: Version, steps: List<Step>, tiny: Version }

pub fn Emblem.of(shape: Shape) -> Emblem {
  claim result.keeps_rules(shape.most_radii)

  // The list comes from the animal at rest, so that it holds still while the pose changes.
  at_rest = Sketch.of(shape.animal.figure([0, 0, 0], shape.plumpness)) else panic("no sketch")
  nearest_drawable(shape, choose_radii(at_rest, shape.most_radii))
}

// Every pose that's been tried can be drawn, but there are too many to try all. One that can't is
// eased toward rest, where the tests have drawn every animal, plumpness and limit.
fn nearest_drawable(shape: Shape, radii: [Int]) -> Emblem {
  claim result.keeps_rules(radii.size)

  for notches in 0..=farthest {
    if attempt(shape, eased(shape.pose, notches), radii) is some(emblem) { return emblem }
  }

  panic("the {shape.animal.name} can't be drawn even at rest")
}

pub spec fn Emblem.keeps_rules(self, most_radii: Int) -> Bool {
  @radii.size <= most_radii
    and @full.keeps_to(@radii)
    and @tiny.keeps_to(@radii)
    and are_gentlest(@full, @steps, @radii)
}

// The mark with this many of its optional circles removed.
pub fn Emblem.simplified(self, removed: Int) -> read Version { after(@full, @steps, removed) }

// Whatever the sliders say, every arc takes its radius from a list no longer than the dial allows.
pub proof fn dial_is_obeyed(shape: Shape, removed: Int) {
  require 0 <= removed <= Emblem.of(shape).steps.size
  claim Emblem.of(shape).radii.size <= shape.most_radii
  claim every outline in Emblem.of(shape).simplified(removed).mark.outlines {
    every arc in outline { Emblem.of(shape).radii.has(arc.radius) }
  }
}

fn attempt(shape: Shape, pose: Pose, radii: [Int]) -> Emblem? {
  claim if result is some(emblem) { emblem.keeps_rules(radii.size) }

  sketch = try Sketch.of(shape.animal.figure(pose, shape.plumpness))
  full = try Version.of(shape.orient(snap(sketch, radii)), radii)
  steps = try simplify(full, radii)
  Emblem { pose, radii, full, steps, tiny: try tiny_version(shape, sketch, radii) }
}

// This has no optional circles, and is as much bolder as it can be without a pinch, so that a
// leg still shows when it's less than a pixel wide.
fn tiny_version(shape: Shape, sketch: Sketch, radii: [Int]) -> Version? {
  claim if result is some(version) { version.keeps_to(radii) }

  for thickening in [11.0, 8.0, 5.0, 2.0, 0.0] {
    var bare = snap(sketch, radii, thickening: thickening)
    for circle in sketch.optional_circles() { bare = bare.without(circle) }
    if Version.of(shape.orient(bare), radii) is some(version) { return version }
  }

  none
}

// Crowded circles are pushed apart in the order of their ring, so only a sketch that's been snapped
// has an exact mirror image.
fn Shape.orient(self, snapped: Sketch) -> Sketch {
  if @faces_right { snapped.mirrored() } else { snapped }
}

fn eased(take pose: Pose, notches: Int) -> Pose {
  for edit setting in pose { setting -= setting.clamp(-notches, notches) }
  pose
}
