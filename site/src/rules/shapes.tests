// Settings to try the rules on. Generated ones alone would mostly be near rest.
import random
import ../animals/animal { Animal, Setting, farthest }
import ./shape { Shape, loosest_limit, tightest_limit }

// Every animal and limit, with each slider at either end.
pub fn extreme_shapes() -> List<Shape> {
  shapes_at_rest().flat_map(shape => List.filled_by(16, ends => {
    at = [1, 2, 4, 8].map(bit => if (ends & bit) == 0 { -farthest } else { farthest })
    Shape { ..shape, pose: [at[0], at[1], at[2]], plumpness: at[3] }
  }))
}

// Every animal, limit and facing, with the sliders set at random `count` times for each.
pub fn scattered_shapes(count: Int) -> List<Shape> {
  var dice = random.new(1), shapes = List<Shape>()
  for shape in shapes_at_rest() {
    for i in 0..2 * count {
      at = List.filled_by(4, _ => dice.below(2 * farthest + 1) - farthest)
      shapes.push(Shape {
        ..shape,
        pose: [at[0], at[1], at[2]],
        plumpness: at[3],
        faces_right: i % 2 == 1,
      })
    }
  }

  shapes
}

// Each of the 128 ways to keep some of the shape's features.
pub fn every_choice(shape: Shape) -> List<Shape> {
  List.filled_by(128, bits => with_choice(shape, bits))
}

// The same settings, each with some features kept at random.
pub fn keeping_some(shapes: [Shape]) -> List<Shape> {
  var dice = random.new(2)
  shapes.map(shape => with_choice(shape, 1 + dice.below(127)))
}

// Every choice for each animal at rest, and one choice for each of many settings.
pub fn keeping_shapes() -> List<Shape> {
  Animal.all.flat_map(animal => every_choice(Shape { animal }))
    + keeping_some(extreme_shapes() + scattered_shapes(2))
}

fn with_choice(shape: Shape, bits: Int) -> Shape {
  var kept = List<Text>()
  for i, feature in shape.animal.features() {
    if ((bits >> i) & 1) == 1 { kept.push(feature) }
  }

  Shape { ..shape, kept }
}

fn shapes_at_rest() -> List<Shape> {
  var shapes = List<Shape>()
  for animal in Animal.all {
    for most_radii in tightest_limit..=loosest_limit { shapes.push(Shape { animal, most_radii }) }
  }

  shapes
}
