import ./figure { Bone, Figure, Peg }
import ./pixels { differing_pixels }
import ./samples { pear }

fn steps_for(sketch: Sketch, radii: [Int], kept: [Text] = []) -> List<Step> {
  full = Version.of(sketch, radii) else panic("not drawn")
  simplify(full, radii, kept) else panic("not simplified")
}

test "the smallest change goes first, whether it's a hole or an island" {
  bone = Bone {}
  rings: List<List<Peg>> = [
    [bone.circle("Large hole", 0, 0, 60, 0).optional()],
    [bone.circle("Plate", 0, 0, 200, 0)],
    [bone.circle("Small hole", 120, 0, 20, 0).optional()],
    [bone.circle("Crumb", 0, 300, 5, 0)],
    [bone.circle("Island", 300, 0, 40, 0).optional()],
  ]
  steps = steps_for(Sketch.of(Figure { rings }) else panic("no sketch"), [5, 20, 40, 60, 200])
  expect steps.map(step => step.feature) == ["Small hole", "Island", "Large hole"]
  expect steps.map(step => step.area.round()) == [1257.0, 5027.0, 11310.0]

  // The crumb is the smallest of all, but it isn't optional.
  expect steps[2].left.sketch.stops().map(stop => stop.peg.name) == ["Plate", "Crumb"]
}

test "circles of one size go in the order of what they do to the silhouette" {
  radii = [10, 60, 100, 400, 900]
  [pip, first, _] = steps_for(pear(), radii) else panic("expected three steps")
  other_way = join(pip.left.sketch.without("Lower waist"), radii) else panic("not joined")
  changed = differing_pixels(pip.left.mark.outlines, first.left.mark.outlines)

  expect (pip.feature, first.feature) == ("Pip", "Upper waist")
  expect changed < differing_pixels(pip.left.mark.outlines, other_way)
  expect first.area.is_near(F64(changed), 10.0)
}

test "a kept circle is passed over, though it would change the least" {
  steps = steps_for(pear(), [10, 60, 100, 400, 900], kept: ["Pip", "Upper waist"])
  expect steps.map(step => step.feature) == ["Lower waist"]
  expect steps[0].left.sketch.features() == ["Upper waist", "Pip"]
}
