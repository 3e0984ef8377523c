// From the sliders to the finished marks.
import ../animals/animal { Pose, farthest }
import ./figure { Figure, Role }
import ./points { are_named_by, points_are_named }
import ./radii { choose_radii }
import ./shape { Shape, as_chosen }
import ./simplifying {
  Step, Version, after, are_gentlest, is_gentlest, simplify, steps_leave, steps_show,
}
import ./sketch { Sketch, Stop }
import ./snapping { snap }
import ./tiny { is_tiny, left_out_of_tiny, tiny_version }

// A shape at every degree of simplicity. `pose` is the pose that was drawn.
pub data Emblem { pose: Pose, radii: List<Int>, full: Version, steps: List<Step>, tiny: Version }

pub fn Emblem.of(shape: Shape) -> Emblem {
  claim result.radii.size <= shape.most_radii
  claim result.obeys_rules(shape)
  claim result.shows(shape.animal.figure(result.pose, shape.plumpness))
  claim result.is_eased_least(shape)
  claim Sketch.of(shape.animal.figure([0, 0, 0], shape.plumpness)) is some(sketch)
    and identical(result.radii, choose_radii(sketch, shape.most_radii))

  // The list comes from the animal at rest, so that it holds still while the pose changes.
  at_rest = Sketch.of(shape.animal.figure([0, 0, 0], shape.plumpness)) else panic("no sketch")
  nearest_drawable(shape, choose_radii(at_rest, shape.most_radii))
}

// Every pose that's been tried can be drawn, but there are too many to try all. One that can't is
// eased toward rest, where the tests have drawn every animal, plumpness and limit.
fn nearest_drawable(shape: Shape, radii: [Int]) -> Emblem {
  require not radii.has(0)
  claim identical(result.radii, radii) and result.obeys_rules(shape)
  claim result.shows(shape.animal.figure(result.pose, shape.plumpness))
  claim result.is_eased_least(shape)

  for notches in 0..=farthest {
    if attempt(shape, eased(shape.pose, notches), radii) is some(emblem) { return emblem }
  }

  panic("the {shape.animal.name} can't be drawn even at rest")
}

// Every mark is of the chosen animal, plumpness and facing, in the emblem's pose, and the steps go
// on until there's no feature left but the kept ones.
pub spec fn Emblem.obeys_rules(self, shape: Shape) -> Bool {
  Sketch.of(shape.animal.figure(@pose, shape.plumpness)) is some(sketch)
    and @full.is_drawn_from(as_chosen(snap(sketch, @radii), shape), @radii)
    and are_gentlest(@full, @steps, @radii, shape.kept)
    and after(@full, @steps, @steps.size).sketch.removable(shape.kept).is_empty()
    and is_tiny(@tiny, sketch, shape, @radii)
}

// Every mark has the animal's pegs, less some optional ones, and has its corners on their points.
// The full mark lacks none.
pub spec fn Emblem.shows(self, figure: Figure) -> Bool {
  @tiny.shows(figure)
    and every role: Role { @full.sketch.has(role) == figure.has(role) }
    and every removed in 0..=@steps.size { after(@full, @steps, removed).shows(figure) }
}

// The pose is the chosen one, or else the first on the way from there to rest that can be drawn.
pub spec fn Emblem.is_eased_least(self, shape: Shape) -> Bool {
  any notches in 0..=farthest {
    @pose == eased(shape.pose, notches)
      and every fewer in 0..notches { attempt(shape, eased(shape.pose, fewer), @radii) is none }
  }
}

// The mark with this many of its features removed.
pub fn Emblem.simplified(self, removed: Int) -> read Version { after(@full, @steps, removed) }

// Whatever the sliders say, every arc takes its radius from a list no longer than the dial allows.
pub proof fn dial_is_obeyed(shape: Shape, removed: Int) {
  require 0 <= removed <= Emblem.of(shape).steps.size
  claim Emblem.of(shape).radii.size <= shape.most_radii
  claim every outline in Emblem.of(shape).simplified(removed).mark.outlines {
    every arc in outline { Emblem.of(shape).radii.has(arc.radius) }
  }

  claim every outline in Emblem.of(shape).tiny.mark.outlines {
    every arc in outline { Emblem.of(shape).radii.has(arc.radius) }
  }
}

// The slider starts at the full mark, and each notch takes the gentlest step from the one before.
pub proof fn each_notch_is_gentlest(shape: Shape, removed: Int) {
  spec emblem = Emblem.of(shape)

  require 0 <= removed < emblem.steps.size

  claim identical(emblem.simplified(0), emblem.full)
  claim is_gentlest(emblem.simplified(removed), emblem.steps[removed], emblem.radii, shape.kept)
  claim identical(emblem.simplified(removed + 1), emblem.steps[removed].left)
}

// No joint is let off being smooth unless the animal has a point there, and no beak is ever lost.
pub proof fn corners_are_the_animals(shape: Shape, removed: Int) {
  spec emblem = Emblem.of(shape)
  spec figure = shape.animal.figure(emblem.pose, shape.plumpness)

  require 0 <= removed <= emblem.steps.size

  claim are_named_by(emblem.simplified(removed).mark.corners, figure)
  claim are_named_by(emblem.tiny.mark.corners, figure)

  spec version = emblem.simplified(removed)
  points_are_named(version.mark.corners, version.sketch, figure)

  // The tiny mark isn't one of the steps, but the same argument goes for it.
  points_are_named(emblem.tiny.mark.corners, emblem.tiny.sketch, figure)
}

// A kept feature is in the mark at every simplicity, just where the full mark has it.
pub proof fn kept_features_stay(shape: Shape, feature: Text, stop: Stop, removed: Int) {
  spec emblem = Emblem.of(shape)

  require shape.kept.has(feature), stop.peg.feature == feature, emblem.full.sketch.holds(stop)
  require 0 <= removed <= emblem.steps.size

  claim emblem.simplified(removed).sketch.holds(stop)

  steps_leave(emblem.full, emblem.steps, emblem.radii, shape.kept, stop, removed)
}

// The full mark has every feature. The tiny mark has just the kept ones, and never a whale's drop.
pub proof fn marks_have_their_features(shape: Shape, feature: Text, role: Role) {
  spec emblem = Emblem.of(shape)
  spec is_drop = shape.animal == :whale and feature is "Back drop" | "Front drop"

  require role.feature == feature, shape.animal.figure(emblem.pose, shape.plumpness).has(role)

  claim emblem.full.sketch.has(role)
  claim emblem.tiny.sketch.has(role) == (shape.kept.has(feature) and not is_drop)
  claim left_out_of_tiny(shape).has(feature) == (shape.kept.has(feature) and is_drop)
}

// Keeping changes neither the list of radii nor the full mark of a pose.
pub proof fn keeping_leaves_the_full_mark(shape: Shape, other: Shape) {
  require identical(other, Shape { ..shape, kept: other.kept })

  claim if Emblem.of(shape) returns emblem and Emblem.of(other) returns another {
    identical(emblem.radii, another.radii)
      and if emblem.pose == another.pose {
        identical(emblem.full.sketch, another.full.sketch)
          and identical(emblem.full.mark.outlines, another.full.mark.outlines)
      }
  }
}

fn attempt(shape: Shape, pose: Pose, radii: [Int]) -> Emblem? {
  require not radii.has(0)
  claim if result is some(emblem) {
    emblem.pose == pose and identical(emblem.radii, radii) and emblem.obeys_rules(shape)
  }

  claim if result is some(emblem) { emblem.shows(shape.animal.figure(pose, shape.plumpness)) }

  figure = shape.animal.figure(pose, shape.plumpness)
  sketch = try Sketch.of(figure)
  full = try Version.of(shape.orient(snap(sketch, radii)), radii)
  steps = try simplify(full, radii, shape.kept)
  prove full.shows(figure)
  prove every removed in 0..=steps.size { after(full, steps, removed).shows(figure) } by {
    steps_show(full, steps, radii, shape.kept, figure, removed)
  }

  Emblem { pose, radii, full, steps, tiny: try tiny_version(shape, sketch, radii) }
}

fn eased(take pose: Pose, notches: Int) -> Pose {
  require 0 <= notches <= farthest

  // Each slider moves that many notches toward rest, and stops there.
  claim every i in 0..3 {
    result[i]
      == if old pose[i] < 0 { min(old pose[i] + notches, 0) } else { max(old pose[i] - notches, 0) }
  }

  for edit setting in pose { setting -= setting.clamp(-notches, notches) }
  pose
}
