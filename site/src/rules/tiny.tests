import ../animals/animal { Animal }
import ./dots { narrowest_gap }
import ./emblem { Emblem }
import ./pixels { is_inside }
import ./shapes { extreme_shapes, keeping_shapes, keeping_some, scattered_shapes }
import ./silhouette { area }

test "the tiny mark is one piece, with no features, and is bolder" {
  set_time_limit(5m)
  at_rest = Animal.all.map(animal => Shape { animal })
  emblem = Emblem.of(each(at_rest + extreme_shapes() + scattered_shapes(5)))
  expect emblem.tiny.mark.outlines.size == 1 and emblem.tiny.sketch.features().is_empty()
  expect area(emblem.tiny.mark.outlines) > area(emblem.simplified(7).mark.outlines)
}

test "the whale's tiny mark is thickened by 11 units, and covers 8.3% more" {
  whale = Emblem.of(Shape { animal: :whale })
  sketch = Sketch.of(Animal.whale.figure([0, 0, 0], 0)) else panic("no sketch")
  expect whale.tiny.sketch == snap(sketch, whale.radii, thickening: 11.0).bare([])
  gain = area(whale.tiny.mark.outlines) / area(whale.simplified(7).mark.outlines) - 1.0
  expect (100.0 * gain).is_near(8.3, 0.1)
}

test "dots along the outline agree that a bolder tiny mark would be pinched" {
  set_time_limit(5m)
  shapes = extreme_shapes() + scattered_shapes(5)
  shape = each(shapes + keeping_some(shapes))
  emblem = Emblem.of(shape)
  sketch = Sketch.of(shape.animal.figure(emblem.pose, shape.plumpness)) else panic("no sketch")
  for thickening in [11.0, 8.0, 5.0, 2.0] {
    bare =
      shape.orient(snap(sketch, emblem.radii, thickening: thickening).bare(kept_in_tiny(shape)))
    if bare == emblem.tiny.sketch { return }

    // The rule asks for 6 units, and its check errs toward a pinch by up to one more.
    expect narrowest_gap(join(bare, emblem.radii) else panic("not joined")) < 7.0
  }

  panic("the tiny mark has some other thickening")
}

test "the tiny mark is one piece with the kept features, and covers more than the mark with those" {
  set_time_limit(5m)
  shape = each(keeping_shapes())
  emblem = Emblem.of(shape)
  (tiny, simplest) = (emblem.tiny, emblem.simplified(emblem.steps.size))
  expect tiny.sketch.features().sorted() == shape.kept.filter(name => not name.ends_with(" drop"))
  expect narrowest_gap(tiny.mark.outlines) >= 6.0
  for hole in tiny.mark.outlines[1..] {
    expect is_inside(tiny.mark.outlines[0], hole[0].point(0.0))
      and emblem.full.mark.outlines.has(hole)
  }

  same_features = simplest.sketch.without("Back drop").without("Front drop")
  expect area(tiny.mark.outlines) > area(join(same_features, emblem.radii) else panic("not joined"))
}
