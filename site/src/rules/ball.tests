import ../animals/animal { Animal, farthest }
import ./shape { Shape, loosest_limit, tightest_limit }
import ./shapes { every_choice, extreme_shapes, keeping_some, scattered_shapes }

fn ball_of(shape: Shape) -> Arc { ball_for(Emblem.of(shape), shape.faces_right) }

// Dots that are at most a unit apart, all along the arcs.
fn dots_on(arcs: [Arc]) -> List<Vector> {
  arcs.flat_map(arc => {
    gaps = arc.length().ceil().to_int_clamped(low: 1)
    List.filled_by(gaps + 1, i => arc.point(F64(i) / F64(gaps)))
  })
}

test "a hare's ball and a whale's have a radius of 46, and lie where they should" {
  (shape, x, y) = each(
    (Shape { animal: :hare }, -49.0, 799.0),
    (Shape { animal: :hare, faces_right: true }, 1049.0, 799.0),
    (Shape { animal: :whale }, -26.0, 804.0),
    (Shape { animal: :hare, pose: [20, -20, 20], plumpness: 20, most_radii: 9 }, -92.0, 872.0),
    (
      Shape {
        animal: :whale,
        pose: [20, 20, -20],
        plumpness: 10,
        most_radii: 5,
        faces_right: true,
      },
      1042.0,
      872.0,
    ),
  )
  ball = ball_of(shape)
  expect (ball.radius, ball.center.x.round(), ball.center.y.round()) == (46, x, y)
}

// The list depends on nothing else, so this tries every list that there is.
test "the ball takes 46 if that's listed, and else the nearest radius that the animal has" {
  set_time_limit(5m)
  animal = each(Animal.all)
  for plumpness in -farthest..=farthest {
    for most_radii in tightest_limit..=loosest_limit {
      emblem = Emblem.of(Shape { animal, plumpness, most_radii })
      used = emblem.full.mark.radii
      expected = match animal {
        _ if used.has(46) => 46
        :flamingo => 52
        :fox => 47
        :whale if plumpness == 20 and most_radii == 4 => 62
        else => panic("46 isn't listed")
      }

      // The animal alone fills the dial, so there's never room for a radius of the ball's own.
      expect used.size == most_radii and used.has(expected)
      expect ball_for(emblem, false).radius == expected
    }
  }
}

test "dots agree that the ball is level with the animal, and 30 units ahead at every simplicity" {
  set_time_limit(5m)
  shapes = extreme_shapes() + scattered_shapes(2)
  shape = each(shapes + keeping_some(shapes))
  emblem = Emblem.of(shape)
  ball = ball_for(emblem, shape.faces_right)
  (radius, forward) = (F64(ball.radius), if shape.faces_right { 1.0 } else { -1.0 })
  for removed in 0..=emblem.steps.size {
    animal = emblem.simplified(removed)
    var lowest = -F64.infinity(), gap = F64.infinity()
    for dot in dots_on(animal.mark.arcs()) {
      lowest = max(lowest, dot.y)
      gap = min(gap, (ball.center.x - dot.x) * forward - radius)
    }

    expect gap > 29.99
    if removed == 0 {
      expect gap < 30.02 and lowest.is_near(ball.center.y + radius, 0.02)
    }

    both = with_ball(animal, ball, shape.most_radii) else panic("the ball was refused")
    expect both.mark.outlines == animal.mark.outlines + [[ball]]
  }
}

test "no choice of features moves the ball" {
  set_time_limit(5m)
  shape = Shape { animal: each(Animal.all), pose: [20, 20, -20], plumpness: 10, most_radii: 5 }
  ball = ball_of(shape)
  for choice in every_choice(shape) { expect ball_of(choice) == ball }
}

test "a ball that touches the animal, or needs one radius too many, is refused" {
  hare = Emblem.of(Shape { animal: :hare })
  ball = ball_for(hare, false)
  paw = hare.full.mark.corners.first_where(corner => corner.name == "Paw") else panic("no paw")
  touching = Arc { ..ball, center: paw.place - Vector { x: 46.0 } }
  expect with_ball(hare.full, ball, 6) is not none
  expect with_ball(hare.full, touching, 6) is none
  expect with_ball(hare.full, Arc { ..ball, radius: 45 }, 6) is none
}
