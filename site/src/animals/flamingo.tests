import test_tabs { open_tab }
import ../drawings/paths { outlines_path }
import ../rules/emblem { Emblem, Shape, loosest_limit, tightest_limit }
import ../rules/shapes { extreme_shapes, scattered_shapes }
import ../steps { shown_path }
import ./animal { farthest }
import ./leg { shin_and_foot, standing_leg }

// No slider of the pose moves the standing leg, so this has every plumpness and limit in one pose.
fn flamingos() -> List<Shape> {
  var shapes = (extreme_shapes() + scattered_shapes(5)).filter(shape => shape.animal == :flamingo)
  for plumpness in -farthest..=farthest {
    for most_radii in tightest_limit..=loosest_limit {
      for faces_right in [false, true] { shapes.push(Shape { plumpness, most_radii, faces_right }) }
    }
  }

  shapes
}

test "moving Simplicity takes no bite out of the shin" with test_tabs {
  lean = Shape { plumpness: -20, most_radii: 5 }
  (link, shape) = each(
    ("/?animal=flamingo", Shape {}),
    ("/?animal=flamingo&plump=-20&radii=5", lean),
    ("/?animal=flamingo&plump=-20&radii=5&facing=right", Shape { ..lean, faces_right: true }),
  )
  tab = open_tab(link)
  full = standing_leg(shown_path(tab), shape)
  for notch in 1..=7 {
    tab.type("Simplicity", "{notch}")
    leg = standing_leg(shown_path(tab), shape)
    for i, level in leg { expect level.width() >= full[i].width() - 1.0 }
  }
}

test "at every simplicity, the standing leg is as wide as the full mark's, to within a unit" {
  set_time_limit(5m)
  shape = each(flamingos())
  emblem = Emblem.of(shape)
  full = standing_leg(outlines_path(emblem.full.mark.outlines), shape)
  for step in emblem.steps {
    leg = standing_leg(outlines_path(step.left.mark.outlines), shape)
    for i, level in leg { expect level.width().is_near(full[i].width(), 1.0) }
  }
}

test "in every mark, the front of the standing leg runs cleanly into the foot" {
  set_time_limit(5m)
  shape = each(flamingos())
  emblem = Emblem.of(shape)
  for version in [emblem.full, emblem.tiny] + emblem.steps.map(step => step.left) {
    levels = shin_and_foot(outlines_path(version.mark.outlines), shape)
    var foremost = levels[0].front
    for i in 1..levels.size {
      // The shin may taper from the knee, but gently. Down at the foot, it may only come forward.
      drift = levels[i].front - levels[i - 1].front
      expect if levels[i].y <= 910 { drift.abs() < 0.15 } else { drift < 0.05 }
      foremost = min(foremost, levels[i].front)
      expect levels[i].front - foremost < 5.0
    }
  }
}
