// Reads SVG path data as a browser would, so that tests can judge what's really drawn.
import ../geometry/vector { Vector }

pub data Stroke { from: Vector, to: Vector, radius: F64, is_clockwise: Bool }

// Panics at anything but closed outlines of circular arcs.
pub fn read_outlines(path: Str) -> List<List<Stroke>> {
  path.split('M')
    .list()[1..]
    .map(outline => read_outline(outline.strip_suffix("Z") else panic("open")))
}

pub fn radii_in(path: Str) -> List<Int> {
  strokes = read_outlines(path).flat_map(outline => outline)
  var radii = List<Int>()
  for radius in Set.of(strokes.map(stroke => stroke.radius.to_int_clamped())) { radii.push(radius) }
  radii.sorted()
}

// The places where the direction jumps by more than a degree. Rounding makes the direction of a
// stroke that's too short to see meaningless, so those are passed over.
pub fn corners_in(path: Str) -> List<Vector> {
  var corners = List<Vector>()
  for outline in read_outlines(path) {
    strokes = outline.filter(stroke => stroke.from.distance_to(stroke.to) > 0.1)
    for i, stroke in strokes {
      next = strokes[(i + 1) % strokes.size]
      jump = stroke.direction(1.0).distance_to(next.direction(-1.0))
      if jump > 1.0.to_radians() { corners.push(stroke.to) }
    }
  }

  corners
}

// The point that's this share of the way along.
pub fn Stroke.point(self, share: F64) -> Vector {
  chord = @to - @from
  half_turn = (chord.length() / (2.0 * @radius)).asin()
  swing = (share - 1.0) * (if @is_clockwise { half_turn } else { -half_turn })
  @from + Vector.toward(chord.angle() + swing) * (2.0 * @radius * (share * half_turn).sin())
}

// The direction at the start, if `end` is -1, or at the finish, if it's 1.
fn Stroke.direction(self, end: F64) -> Vector {
  chord = @to - @from
  half_turn = (chord.length() / (2.0 * @radius)).asin()
  Vector.toward(chord.angle() + end * (if @is_clockwise { half_turn } else { -half_turn }))
}

fn read_outline(text: Str) -> List<Stroke> {
  commands = text.split('A').list().map(numbers_in)
  start = Vector { x: commands[0][0], y: commands[0][1] }
  var strokes = List<Stroke>(), pen = start
  for numbers in commands[1..] {
    [radius, other_radius, tilt, large, way, x, y] = numbers else panic("not an arc")
    if other_radius != radius or radius != radius.round() or tilt != 0.0 or large != 0.0 {
      panic("not a short circular arc")
    }

    strokes.push(Stroke { from: pen, to: Vector { x, y }, radius, is_clockwise: way == 1.0 })
    pen = Vector { x, y }
  }

  if pen.distance_to(start) > 0.002 { panic("Z would draw a straight line") }
  strokes
}

pub fn numbers_in(text: Str) -> List<F64> {
  text.words().list().map(word => word.to_float() else panic("not a number: {word}"))
}
