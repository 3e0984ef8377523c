import test_tabs { css, open_tab }
import ../drawings/paths { outlines_path }
import ../drawings/reading { corners_in, radii_in, read_outlines }
import ../page_helpers { shown_path, tiny_path }
import ../rules/emblem { Emblem }
import ../rules/joining { join }
import ../rules/shape { Shape, loosest_limit, tightest_limit }
import ../rules/shapes { every_choice, extreme_shapes, keeping_some, scattered_shapes }
import ../rules/sketch { Sketch }
import ../rules/snapping { snap }
import ./animal { Animal, farthest }
import ./leg { shin_and_foot, standing_leg }

// No slider of the pose moves the standing leg, so this has every plumpness and limit in one pose.
// Each comes with nothing kept, and again with something.
fn flamingos() -> List<Shape> {
  var shapes = (extreme_shapes() + scattered_shapes(5)).filter(shape => shape.animal == :flamingo)
  for plumpness in -farthest..=farthest {
    for most_radii in tightest_limit..=loosest_limit {
      for faces_right in [false, true] { shapes.push(Shape { plumpness, most_radii, faces_right }) }
    }
  }

  shapes + keeping_some(shapes) + every_choice(Shape { pose: [0, 0, -farthest] })
}

test "moving Simplicity takes no bite out of the shin" with test_tabs {
  set_time_limit(2m)
  lean = Shape { plumpness: -20, most_radii: 5 }
  (link, shape) = each(
    ("/?animal=flamingo", Shape {}),
    ("/?animal=flamingo&plump=-20&radii=5", lean),
    ("/?animal=flamingo&plump=-20&radii=5&facing=right", Shape { ..lean, faces_right: true }),
  )
  tab = open_tab(link)
  full = standing_leg(shown_path(tab), shape)
  for notch in 1..=7 {
    tab.type("Simplicity", "{notch}")
    leg = standing_leg(shown_path(tab), shape)
    for i, level in leg { expect level.width() >= full[i].width() - 1.0 }
  }
}

test "at every simplicity, the standing leg is as wide as the full mark's, to within a unit" {
  set_time_limit(5m)
  shape = each(flamingos())
  emblem = Emblem.of(shape)
  full = standing_leg(outlines_path(emblem.full.mark.outlines), shape)
  for step in emblem.steps {
    leg = standing_leg(outlines_path(step.left.mark.outlines), shape)
    for i, level in leg { expect level.width().is_near(full[i].width(), 1.0) }
  }
}

test "in every mark, the front of the standing leg runs cleanly into the foot" {
  set_time_limit(5m)
  shape = each(flamingos())
  emblem = Emblem.of(shape)
  for version in [emblem.full, emblem.tiny] + emblem.steps.map(step => step.left) {
    levels = shin_and_foot(outlines_path(version.mark.outlines), shape)
    var foremost = levels[0].front
    for i in 1..levels.size {
      // The shin may taper from the knee, but gently. Down at the foot, it may only come forward.
      drift = levels[i].front - levels[i - 1].front
      expect if levels[i].y <= 910 { drift.abs() < 0.15 } else { drift < 0.05 }
      foremost = min(foremost, levels[i].front)
      expect levels[i].front - foremost < 5.0
    }
  }
}

fn expect_sturdy_leg(path: Str, shape: Shape) {
  for level in standing_leg(path, shape) { expect level.width() >= 36.0 }

  // It isn't a post. It narrows below the knee, and has a foot that points forward.
  levels = shin_and_foot(path, shape)
  top = levels[0].y
  (knee, shin, foot) = (levels[800 - top], levels[900 - top], levels[960 - top])
  expect shin.width() + 5.0 < knee.width() < 55.0
  (ahead, behind) = (shin.front - foot.front, foot.back - shin.back)
  expect ahead > 50.0
  expect if shape.kept.has("Hind toe") { 10.0 < behind < ahead } else { behind < 10.0 }
}

test "the tiny mark is one piece, and stands on a leg that's at least 36 units wide"
    with test_tabs {
  (link, shape) = each(
    ("/?animal=flamingo", Shape {}),
    ("/?animal=flamingo&plump=-8&radii=6", Shape { plumpness: -8 }),
    ("/?animal=flamingo&plump=-20&radii=5", Shape { plumpness: -20, most_radii: 5 }),
  )
  path = tiny_path(open_tab(link))
  expect read_outlines(path).size == 1
  expect_sturdy_leg(path, shape)
}

test "the tiny mark's leg needs no radius of its own, even with the dial at four" with test_tabs {
  set_time_limit(2m)
  tab = open_tab("/?animal=flamingo&a=20&b=-20&c=20&plump=20&radii=4")
  expect_sturdy_leg(tiny_path(tab), Shape { plumpness: 20 })
  var paths = tiny_path(tab)
  for notch in 0..=7 {
    tab.type("Simplicity", "{notch}")
    paths.add(shown_path(tab))
  }

  expect radii_in(paths).size <= 4 and tab.count(css("#mark .note")) == 0
}

test "with everything kept, the tiny mark has a raised leg and two holes, within the dial"
    with test_tabs {
  set_time_limit(2m)
  tab = open_tab("/?animal=flamingo&a=20&b=-20&c=20&plump=20&radii=4&facing=right")
  for feature in Animal.flamingo.features() { tab.click(feature) }
  expect tab.is_disabled("Simplicity") and tab.is_visible("all kept")
  expect tab.texts(css(".ladder span")) == ["Every circle"]

  // The raised leg has a toe and a crook, and the full mark has no corner that this one lacks.
  tiny = tiny_path(tab)
  expect read_outlines(tiny).size == 3 and corners_in(tiny).size == 9
  expect_sturdy_leg(tiny, Shape { plumpness: 20, faces_right: true, kept: ["Hind toe"] })
  expect radii_in(tiny + shown_path(tab)).size <= 4 and tab.count(css("#mark .note")) == 0
}

test "every tiny flamingo has a sturdy leg, however little the rest of it can be thickened" {
  set_time_limit(5m)
  shape = each(flamingos())
  emblem = Emblem.of(shape)
  expect_sturdy_leg(outlines_path(emblem.tiny.mark.outlines), shape)

  // A beak that's close to the neck can call for any of these, in a pose that isn't tried here.
  sketch = Sketch.of(shape.animal.figure(shape.pose, shape.plumpness)) else panic("no sketch")
  for thickening in [8.0, 5.0, 2.0] {
    bare = snap(sketch, emblem.radii, thickening: thickening).bare(shape.kept)
    outlines = join(bare, emblem.radii) else panic("not joined")
    expect_sturdy_leg(outlines_path(outlines), Shape { ..shape, faces_right: false })
  }
}

const icon: [u8] = embed "../../public/icon.svg"

test "the site's icon is the tiny flamingo at rest" {
  expect icon.contains(outlines_path(Emblem.of(Shape {}).tiny.mark.outlines))
}
