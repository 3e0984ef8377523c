// What's proved of every emblem, whatever the sliders say.
part of emblem

// Whatever the sliders say, every arc takes its radius from a list no longer than the dial allows.
pub proof fn dial_is_obeyed(shape: Shape, removed: Int) {
  require 0 <= removed <= Emblem.of(shape).steps.size
  claim Emblem.of(shape).radii.size <= shape.most_radii
  claim every outline in Emblem.of(shape).simplified(removed).mark.outlines {
    every arc in outline { Emblem.of(shape).radii.has(arc.radius) }
  }

  claim every outline in Emblem.of(shape).tiny.mark.outlines {
    every arc in outline { Emblem.of(shape).radii.has(arc.radius) }
  }
}

// The slider starts at the full mark, and each notch takes the gentlest step from the one before.
pub proof fn each_notch_is_gentlest(shape: Shape, removed: Int) {
  spec emblem = Emblem.of(shape)

  require 0 <= removed < emblem.steps.size

  claim identical(emblem.simplified(0), emblem.full)
  claim is_gentlest(emblem.simplified(removed), emblem.steps[removed], emblem.radii, shape.kept)
  claim identical(emblem.simplified(removed + 1), emblem.steps[removed].left)
}

// No joint is let off being smooth unless the animal has a point there, and no beak is ever lost.
pub proof fn corners_are_the_animals(shape: Shape, removed: Int) {
  spec emblem = Emblem.of(shape)
  spec figure = shape.animal.figure(emblem.pose, shape.plumpness)

  require 0 <= removed <= emblem.steps.size

  claim are_named_by(emblem.simplified(removed).mark.corners, figure)
  claim are_named_by(emblem.tiny.mark.corners, figure)

  spec version = emblem.simplified(removed)
  points_are_named(version.mark.corners, version.sketch, figure)

  // The tiny mark isn't one of the steps, but the same argument goes for it.
  points_are_named(emblem.tiny.mark.corners, emblem.tiny.sketch, figure)
}

// A kept feature is in the mark at every simplicity, just where the full mark has it.
pub proof fn kept_features_stay(shape: Shape, feature: Text, stop: Stop, removed: Int) {
  spec emblem = Emblem.of(shape)

  require shape.kept.has(feature), stop.peg.feature == feature, emblem.full.sketch.holds(stop)
  require 0 <= removed <= emblem.steps.size

  claim emblem.simplified(removed).sketch.holds(stop)

  steps_leave(emblem.full, emblem.steps, emblem.radii, shape.kept, stop, removed)
}

// The full mark has every feature. The tiny mark has just the kept ones, and never a whale's drop.
pub proof fn marks_have_their_features(shape: Shape, feature: Text, role: Role) {
  spec emblem = Emblem.of(shape)
  spec is_drop = shape.animal == :whale and feature is "Back drop" | "Front drop"

  require role.feature == feature, shape.animal.figure(emblem.pose, shape.plumpness).has(role)

  claim emblem.full.sketch.has(role)
  claim emblem.tiny.sketch.has(role) == (shape.kept.has(feature) and not is_drop)
  claim left_out_of_tiny(shape).has(feature) == (shape.kept.has(feature) and is_drop)
}

// Keeping changes neither the list of radii nor the full mark of a pose.
pub proof fn keeping_leaves_the_full_mark(shape: Shape, other: Shape) {
  require identical(other, Shape { ..shape, kept: other.kept })

  claim if Emblem.of(shape) returns emblem and Emblem.of(other) returns another {
    identical(emblem.radii, another.radii)
      and if emblem.pose == another.pose {
        identical(emblem.full.sketch, another.full.sketch)
          and identical(emblem.full.mark.outlines, another.full.mark.outlines)
      }
  }
}
