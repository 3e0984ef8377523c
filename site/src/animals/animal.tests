// An outline can keep every rule and still be a poor animal. These tests look for that at the ends
// of the sliders, where it's likeliest, and here and there between them.
import crc
import ../drawings/paths { outlines_path }
import ../rules/dots { narrowest_gap }
import ../rules/emblem { Emblem }
import ../rules/pixels { is_inside }
import ../rules/shape { Shape }
import ../rules/shapes { extreme_shapes, keeping_some, scattered_shapes }

test "a pose is drawn as asked, with no pinch, and with its eye and other holes inside it" {
  set_time_limit(5m)
  shapes = extreme_shapes() + scattered_shapes(5)
  shape = each(shapes + keeping_some(shapes))
  emblem = Emblem.of(shape)
  expect emblem.pose == shape.pose and emblem.steps.size == 7 - shape.kept.size
  full = emblem.full.mark.outlines
  expect is_inside(full[0], full[full.size - 1][0].center)

  // Simplifying can shrink a head before it removes the eye.
  for removed in 0..=emblem.steps.size {
    version = emblem.simplified(removed)
    outlines = version.mark.outlines
    expect narrowest_gap(outlines) >= 6.0
    for i in 1..outlines.size {
      is_spout = version.sketch.rings[i][0].peg.name is "Spout" | "Spray"
      expect is_inside(outlines[0], outlines[i][0].point(0.0)) != is_spout
    }
  }

  expect narrowest_gap(emblem.tiny.mark.outlines) >= 6.0
}

test "a lean hare's crescent clears its belly, and a lean whale's spout clears its head" {
  shape = each(
    Shape { animal: :hare, pose: [-18, 20, -20], plumpness: -20, most_radii: 9 },
    Shape { animal: :whale, pose: [-4, 20, 20], plumpness: -20, most_radii: 5 },
  )
  emblem = Emblem.of(shape)
  expect emblem.pose == shape.pose
  expect narrowest_gap(emblem.full.mark.outlines) >= 6.0
}

test "thickening leaves room by a fox's tail, a flamingo's beak and a hare's ear" {
  shape = each(
    Shape { animal: :fox, pose: [-19, -12, -13], plumpness: 20, faces_right: true },
    Shape { pose: [-20, -20, 20], plumpness: 20, most_radii: 5, faces_right: true },
    Shape { animal: :hare, pose: [-5, -20, -20], plumpness: 20, most_radii: 8 },
  )
  emblem = Emblem.of(shape)
  expect emblem.pose == shape.pose
  expect narrowest_gap(emblem.tiny.mark.outlines) >= 6.0
}

test "pegs that share a name are the same circle" (animal: Animal, pose: Pose, plumpness: Setting) {
  pegs = animal.figure(pose, plumpness).rings.flat_map(ring => ring)
  for peg in pegs {
    expect pegs.all(other => other.name != peg.name or other.circle == peg.circle)
  }
}

test "an animal's features are its steps' names, in alphabetical order" (shape: Shape) {
  steps = Emblem.of(Shape { ..shape, kept: [] }).steps
  expect shape.animal.features() == steps.map(step => step.feature).sorted()
}

test "each slider moves some peg by a good way" {
  animal = each(Animal.all)
  var pose: Pose = [0, 0, 0]
  pose[each(0..3)] = each(-farthest, farthest)
  (rest, posed) = (animal.figure([0, 0, 0], 0).rings[0], animal.figure(pose, 0).rings[0])
  moves = List.filled_by(rest.size, i => rest[i].circle.center.distance_to(posed[i].circle.center))
  expect moves.any(distance => distance > 30.0)
}

// A checksum of every path of each emblem, from the full mark to the tiny one.
fn fingerprint(shapes: [Shape]) -> u32 {
  var sum: u32 = 0
  for shape in shapes {
    emblem = Emblem.of(shape)
    for version in [emblem.full] + emblem.steps.map(step => step.left) + [emblem.tiny] {
      sum = crc.crc32(sum, outlines_path(version.mark.outlines))
    }
  }

  sum
}

// A club's saved link has to go on giving its emblem. Change a number here only to redraw an
// animal.
test "a saved link with nothing kept goes on giving the same marks" {
  set_time_limit(2m)
  (animal, expected) =
    each((Animal.flamingo, 3928212816), (:fox, 735750451), (:whale, 3371906359), (:hare, 473382392))
  shapes = (extreme_shapes() + scattered_shapes(2)).filter(shape => shape.animal == animal)
  expect Int(fingerprint(shapes)) == expected
}

test "a hare whose first steps are nearly tied keeps its steps and its paths" {
  hare = Shape { animal: :hare, pose: [19, 8, -6], plumpness: 20, most_radii: 5 }
  expect Emblem.of(hare).steps.map(step => step.feature)
    == ["Eye", "Head", "Knee", "Far inner ear", "Inner ear", "Thigh", "Scut"]
  expect fingerprint([hare]) == 2011862511
}
