// From the sliders to the finished marks.
import ../animals/animal { Pose, farthest }
import ./figure { Figure, Role }
import ./points { are_named_by, points_are_named }
import ./radii { choose_radii }
import ./shape { Shape, as_chosen }
import ./simplifying {
  Step, Version, after, are_gentlest, is_gentlest, simplify, steps_leave, steps_show,
}
import ./sketch { Sketch, Stop }
import ./snapping { snap }
import ./tiny { is_tiny, left_out_of_tiny, tiny_version }

part easing, emblem_proofs

// A shape at every degree of simplicity. `pose` is the pose that was drawn.
pub data Emblem { pose: Pose, radii: List<Int>, full: Version, steps: List<Step>, tiny: Version }

pub fn Emblem.of(shape: Shape) -> Emblem {
  claim result.radii.size <= shape.most_radii
  claim result.obeys_rules(shape)
  claim result.shows(shape.animal.figure(result.pose, shape.plumpness))
  claim result.is_eased_least(shape)
  claim Sketch.of(shape.animal.figure([0, 0, 0], shape.plumpness)) is some(sketch)
    and identical(result.radii, choose_radii(sketch, shape.most_radii))

  // The list comes from the animal at rest, so that it holds still while the pose changes.
  at_rest = Sketch.of(shape.animal.figure([0, 0, 0], shape.plumpness)) else panic("no sketch")
  nearest_drawable(shape, choose_radii(at_rest, shape.most_radii))
}

// Draws every mark in one pose, or gives none if any of them would break a rule. `nearest_drawable`
// tries this with the chosen pose first.
fn attempt(shape: Shape, pose: Pose, radii: [Int]) -> Emblem? {
  require not radii.has(0)
  claim if result is some(emblem) {
    emblem.pose == pose and identical(emblem.radii, radii) and emblem.obeys_rules(shape)
  }

  claim if result is some(emblem) { emblem.shows(shape.animal.figure(pose, shape.plumpness)) }

  figure = shape.animal.figure(pose, shape.plumpness)
  sketch = try Sketch.of(figure)
  full = try Version.of(shape.orient(snap(sketch, radii)), radii)
  steps = try simplify(full, radii, shape.kept)
  prove full.shows(figure)
  prove every removed in 0..=steps.size { after(full, steps, removed).shows(figure) } by {
    steps_show(full, steps, radii, shape.kept, figure, removed)
  }

  Emblem { pose, radii, full, steps, tiny: try tiny_version(shape, sketch, radii) }
}

// The mark with this many of its features removed.
pub fn Emblem.simplified(self, removed: Int) -> read Version { after(@full, @steps, removed) }

// Every mark is of the chosen animal, plumpness and facing, in the emblem's pose, and the steps go
// on until there's no feature left but the kept ones.
pub spec fn Emblem.obeys_rules(self, shape: Shape) -> Bool {
  Sketch.of(shape.animal.figure(@pose, shape.plumpness)) is some(sketch)
    and @full.is_drawn_from(as_chosen(snap(sketch, @radii), shape), @radii)
    and are_gentlest(@full, @steps, @radii, shape.kept)
    and after(@full, @steps, @steps.size).sketch.removable(shape.kept).is_empty()
    and is_tiny(@tiny, sketch, shape, @radii)
}

// Every mark has the animal's pegs, less some optional ones, and has its corners on their points.
// The full mark lacks none.
pub spec fn Emblem.shows(self, figure: Figure) -> Bool {
  @tiny.shows(figure)
    and every role: Role { @full.sketch.has(role) == figure.has(role) }
    and every removed in 0..=@steps.size { after(@full, @steps, removed).shows(figure) }
}
