import ../geometry/arc { Arc }
import ./dots { narrowest_gap }
import ./joining { join }
import ./pixels { differing_pixels, is_inside }
import ./shapes { every_choice, extreme_shapes, keeping_some, scattered_shapes }
import ./silhouette { area }
import ./sketch { Stop }

// Easing ends at rest, so this is what shows that there's an emblem for every setting.
test "every animal can be drawn at rest, at every plumpness and limit" {
  set_time_limit(5m)
  faces_right = each(false, true)
  for animal in Animal.all {
    for plumpness in -farthest..=farthest {
      for most_radii in tightest_limit..=loosest_limit {
        expect Emblem.of(Shape { animal, plumpness, most_radii, faces_right }).steps.size == 7
      }
    }
  }
}

test "all of an emblem's marks together keep within the limit" (shape: Shape) {
  emblem = Emblem.of(shape)
  versions = emblem.steps.map(step => step.left) + [emblem.full, emblem.tiny]
  arcs = versions.flat_map(version => version.mark.outlines).flat_map(outline => outline)
  expect Set.of(arcs.map(arc => arc.radius)).size <= shape.most_radii
}

test "counting pixels agrees that each step changes the silhouette least" {
  set_time_limit(5m)
  posed = Animal.all.map(animal => Shape { animal, pose: [12, -7, 16], plumpness: 9 })
  shape = each(posed + scattered_shapes(1) + keeping_some(scattered_shapes(1)))
  emblem = Emblem.of(shape)
  for i, step in emblem.steps {
    before = emblem.simplified(i)
    changed = differing_pixels(before.mark.outlines, step.left.mark.outlines)
    expect step.area.is_near(F64(changed), F64(10 + changed / 100))
    for feature in before.sketch.features() {
      if shape.kept.has(feature) { continue }
      other_way = join(before.sketch.without(feature), emblem.radii) else panic("not joined")
      expect changed <= differing_pixels(before.mark.outlines, other_way)
    }
  }
}

test "the tiny mark is one piece, with no features, and is bolder" {
  set_time_limit(5m)
  at_rest = Animal.all.map(animal => Shape { animal })
  emblem = Emblem.of(each(at_rest + extreme_shapes() + scattered_shapes(5)))
  expect emblem.tiny.mark.outlines.size == 1 and emblem.tiny.sketch.features().is_empty()
  expect area(emblem.tiny.mark.outlines) > area(emblem.simplified(7).mark.outlines)
}

test "the whale's tiny mark is thickened by 11 units, and covers 8.3% more" {
  whale = Emblem.of(Shape { animal: :whale })
  sketch = Sketch.of(Animal.whale.figure([0, 0, 0], 0)) else panic("no sketch")
  expect whale.tiny.sketch == snap(sketch, whale.radii, thickening: 11.0).bare([])
  gain = area(whale.tiny.mark.outlines) / area(whale.simplified(7).mark.outlines) - 1.0
  expect (100.0 * gain).is_near(8.3, 0.1)
}

test "dots along the outline agree that a bolder tiny mark would be pinched" {
  set_time_limit(5m)
  shapes = extreme_shapes() + scattered_shapes(5)
  shape = each(shapes + keeping_some(shapes))
  emblem = Emblem.of(shape)
  sketch = Sketch.of(shape.animal.figure(emblem.pose, shape.plumpness)) else panic("no sketch")
  for thickening in [11.0, 8.0, 5.0, 2.0] {
    bare =
      shape.orient(snap(sketch, emblem.radii, thickening: thickening).bare(shape.kept_in_tiny()))
    if bare == emblem.tiny.sketch { return }

    // The rule asks for 6 units, and its check errs toward a pinch by up to one more.
    expect narrowest_gap(join(bare, emblem.radii) else panic("not joined")) < 7.0
  }

  panic("the tiny mark has some other thickening")
}

test "a plumper animal covers more" {
  for animal in Animal.all {
    areas =
      [-20, 0, 20].map(plumpness => area(Emblem.of(Shape { animal, plumpness }).full.mark.outlines))
    expect areas[0] * 1.1 < areas[1] and areas[1] * 1.1 < areas[2]
  }
}

expect eased([20, -2, -9], 3) == [17, 0, -6]
expect eased([20, -20, 5], farthest) == [0, 0, 0]

test "facing right gives the mirror image, arc for arc" {
  set_time_limit(5m)
  posed = Animal.all.map(animal => Shape { animal, pose: [5, 10, -15] })
  shape = each(posed + scattered_shapes(2))
  left = Emblem.of(Shape { ..shape, faces_right: false })
  right = Emblem.of(Shape { ..shape, faces_right: true })
  expect_mirrored(left.full.mark.arcs(), right.full.mark.arcs())
  expect_mirrored(left.tiny.mark.arcs(), right.tiny.mark.arcs())
  expect_mirrored(left.simplified(7).mark.arcs(), right.simplified(7).mark.arcs())
}

fn expect_mirrored(left: [Arc], right: [Arc]) {
  expect left.size == right.size
  for arc in left {
    var middle = arc.point(0.5)
    middle.x = 1000.0 - middle.x
    expect arc.sweep > 6.28
      or right.any(
        other => other.radius == arc.radius and other.point(0.5).distance_to(middle) < 0.5
      )
  }
}

test "a pose that an awkward list can't draw is eased, and no more than it has to be" {
  (shape, awkward) = (Shape { pose: [-20, -20, -20] }, [12, 71, 220, 900])
  expect nearest_drawable(shape, awkward).pose == [-16, -16, -16]
  expect attempt(shape, [-17, -17, -17], awkward) is none
}

test "a hare loses its eye before a head circle that changes two square units more" {
  // The eye is a disc of radius 12, which is 452.4 square units. Lines that are ruled a twentieth
  // of a unit apart give 454.5 for the head.
  faces_right = each(false, true)
  hare = Shape { animal: :hare, pose: [19, 8, -6], plumpness: 20, most_radii: 5, faces_right }
  expect Emblem.of(hare).steps[..2].map(step => step.feature) == ["Eye", "Head"]
}

// Every choice for each animal at rest, and one choice for each of many settings.
fn keeping_shapes() -> List<Shape> {
  Animal.all.flat_map(animal => every_choice(Shape { animal }))
    + keeping_some(extreme_shapes() + scattered_shapes(2))
}

test "keeping changes neither the pose, the full mark nor the radii, and leaves a step for the rest" {
  set_time_limit(5m)
  shape = each(keeping_shapes())
  (emblem, plain) = (Emblem.of(shape), Emblem.of(Shape { ..shape, kept: [] }))
  expect emblem.pose == shape.pose and emblem.radii == plain.radii and emblem.full == plain.full
  expect (emblem.steps.map(step => step.feature) + shape.kept).sorted() == shape.animal.features()
  for step in emblem.steps {
    expect kept_stops(step.left, shape) == kept_stops(plain.full, shape)
  }
}

fn kept_stops(version: Version, shape: Shape) -> List<Stop> {
  version.sketch.stops().filter(stop => stop.peg.feature is some(name) and shape.kept.has(name))
}

test "keeping a lean flamingo's cheek brings its chin before its tail feather" {
  lean = Shape { plumpness: -20 }
  usual = Emblem.of(lean).steps.map(step => step.feature)
  expect usual.filter(name => name is "Chin" | "Tail feather") == ["Tail feather", "Chin"]
  expect Emblem.of(Shape { ..lean, kept: ["Cheek", "Eye"] }).steps.map(step => step.feature)
    == ["Hind toe", "Chin", "Tail feather", "Wing", "Raised knee"]
}

test "the tiny mark is one piece with the kept features, and covers more than the mark with those" {
  set_time_limit(5m)
  shape = each(keeping_shapes())
  emblem = Emblem.of(shape)
  (tiny, simplest) = (emblem.tiny, emblem.simplified(emblem.steps.size))
  expect tiny.sketch.features().sorted() == shape.kept.filter(name => not name.ends_with(" drop"))
  expect narrowest_gap(tiny.mark.outlines) >= 6.0
  for hole in tiny.mark.outlines[1..] {
    expect is_inside(tiny.mark.outlines[0], hole[0].point(0.0))
      and emblem.full.mark.outlines.has(hole)
  }

  same_features = simplest.sketch.without("Back drop").without("Front drop")
  expect area(tiny.mark.outlines) > area(join(same_features, emblem.radii) else panic("not joined"))
}
