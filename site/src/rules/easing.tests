import ../animals/animal { Animal }
import ./shape { loosest_limit, tightest_limit }

// Easing ends at rest, so this is what shows that there's an emblem for every setting.
test "every animal can be drawn at rest, at every plumpness and limit" {
  set_time_limit(5m)
  faces_right = each(false, true)
  for animal in Animal.all {
    for plumpness in -farthest..=farthest {
      for most_radii in tightest_limit..=loosest_limit {
        expect Emblem.of(Shape { animal, plumpness, most_radii, faces_right }).steps.size == 7
      }
    }
  }
}

test "a pose that an awkward list can't draw is eased, and no more than it has to be" {
  (shape, awkward) = (Shape { pose: [-20, -20, -20] }, [12, 71, 220, 900])
  expect nearest_drawable(shape, awkward).pose == [-16, -16, -16]
  expect attempt(shape, [-17, -17, -17], awkward) is none
}

expect eased([20, -2, -9], 3) == [17, 0, -6]
expect eased([20, -20, 5], farthest) == [0, 0, 0]
