// Removes the features one by one, always taking the one that will be missed least.
import ./figure { Figure, Role }
import ./joining { join }
import ./mark { Mark, are_allowed }
import ./points { are_named_by, are_points_of, corners, points_are_named }
import ./silhouette { Area, changed_area }
import ./sketch { Sketch, Stop }

// A mark, with the snapped circles that it was drawn from.
pub data Version { sketch: Sketch, mark: Mark }

// The removal of a feature, the area of the silhouette that it changed, and what was left.
pub data Step { feature: Text, area: Area, left: Version }

pub fn Version.of(sketch: Sketch, radii: [Int]) -> Version? {
  claim (result is not none) == can_be_drawn(sketch, radii)
  claim if result is some(version) { version.is_drawn_from(sketch, radii) }

  mark = try Mark.of(try join(sketch, radii), corners(sketch), radii.size)
  if not mark.radii.all(radius => radii.has(radius)) { return none }
  Version { sketch, mark }
}

// The sketch can be joined in outlines that obey the rules, with radii from the list.
pub spec fn can_be_drawn(sketch: Sketch, radii: [Int]) -> Bool {
  join(sketch, radii) is some(outlines)
    and are_allowed(outlines, corners(sketch), radii.size)
    and every outline in outlines {
      every arc in outline { radii.has(arc.radius) }
    }
}

pub spec fn Version.takes_radii_from(self, radii: [Int]) -> Bool {
  @mark.radii.size <= radii.size and every outline in @mark.outlines {
    every arc in outline { radii.has(arc.radius) }
  }
}

pub spec fn Version.is_drawn_from(self, sketch: Sketch, radii: [Int]) -> Bool {
  identical(@sketch, sketch)
    and identical(join(sketch, radii), some(@mark.outlines))
    and are_points_of(@mark.corners, sketch)
    and @takes_radii_from(radii)
}

// The step removes a feature that isn't kept, and no other such would have changed less.
pub spec fn is_gentlest(before: Version, step: Step, radii: [Int], kept: [Text]) -> Bool {
  before.sketch.removable(kept).has(step.feature)
    and step.left.is_drawn_from(before.sketch.without(step.feature), radii)
    and step.area == changed_area(before.mark.outlines, step.left.mark.outlines)
    and every other in before.sketch.removable(kept) {
      join(before.sketch.without(other), radii) is some(outlines)
        and step.area <= changed_area(before.mark.outlines, outlines)
    }
}

// Every step from the full version to one with no features but the kept ones. Gives none if some
// feature can't be removed cleanly, since skipping it would break the order.
pub fn simplify(full: Version, radii: [Int], kept: [Text]) -> List<Step>? {
  claim if result is some(steps) { are_gentlest(full, steps, radii, kept) }
  claim if result is some(steps) {
    after(full, steps, steps.size).sketch.removable(kept).is_empty()
  }

  var steps = List<Step>()
  loop {
    latest = after(full, steps, steps.size)
    if latest.sketch.removable(kept).is_empty() { return steps }
    step = try gentlest_step(latest, radii, kept)
    steps.push(step)
  }
}

pub spec fn are_gentlest(full: Version, steps: [Step], radii: [Int], kept: [Text]) -> Bool {
  every i in 0..steps.size { is_gentlest(after(full, steps, i), steps[i], radii, kept) }
}

pub spec fn Version.shows(self, figure: Figure) -> Bool {
  @sketch.takes_pegs_from(figure) and are_points_of(@mark.corners, @sketch)
}

// However many steps are taken, no peg is added, and only optional ones are lost.
pub proof fn steps_show(
  full: Version,
  steps: [Step],
  radii: [Int],
  kept: [Text],
  figure: Figure,
  count: Int,
) {
  require are_gentlest(full, steps, radii, kept), full.shows(figure), 0 <= count <= steps.size
  claim after(full, steps, count).shows(figure)

  if count > 0 { steps_show(full, steps, radii, kept, figure, count - 1) }
}

// However many steps are taken, a peg that's kept or isn't optional stays where it is.
pub proof fn steps_leave(
  full: Version,
  steps: [Step],
  radii: [Int],
  kept: [Text],
  stop: Stop,
  count: Int,
) {
  require are_gentlest(full, steps, radii, kept), 0 <= count <= steps.size
  require full.sketch.holds(stop), stop.peg.role().stays(kept)
  claim after(full, steps, count).sketch.holds(stop)

  if count > 0 { steps_leave(full, steps, radii, kept, stop, count - 1) }
}

// What's left after the first `count` steps.
pub fn after(full: Version, steps: [Step], count: Int) -> read Version {
  if count == 0 { full } else { steps[count - 1].left }
}

fn gentlest_step(before: Version, radii: [Int], kept: [Text]) -> Step? {
  claim if result is some(step) { is_gentlest(before, step, radii, kept) }

  var trials = List<(Text, Area)>()
  names = before.sketch.removable(kept)
  for i, name in names {
    invariant trials.size == i and every j in 0..i {
      trials[j].0 == names[j]
        and join(before.sketch.without(names[j]), radii) is some(tried)
        and identical(trials[j].1, changed_area(before.mark.outlines, tried))
    }

    outlines = try join(before.sketch.without(name), radii)
    trials.push((name, changed_area(before.mark.outlines, outlines)))
  }

  (feature, area) = try trials.min_by(trial => trial.1)

  // The proof is much quicker if it settles the choice before it looks at the new version.
  prove every j in 0..names.size { area <= trials[j].1 }
  prove every other in before.sketch.removable(kept) {
    join(before.sketch.without(other), radii) is some(outlines)
      and area <= changed_area(before.mark.outlines, outlines)
  }

  Step { feature, area, left: try Version.of(before.sketch.without(feature), radii) }
}
