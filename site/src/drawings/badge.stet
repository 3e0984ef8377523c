// The mark in a roundel, with the club's name round it.
import math { pi, tau }
import ../geometry/arc { Arc }
import ../geometry/bounds { Bounds }
import ../geometry/circle { Circle }
import ../geometry/vector { Vector }
import ../rules/mark { Mark }
import ./lettering { fitting_size, serif }
import ./paths { outlines_path, strokes_path }

const ivory: Literal = "#fffaf0"
const mark_radius = 312.0
const letter_spacing = 0.08

// This starts and ends at the bottom, so that its middle is at the top.
const name_line = Arc { center: Vector {}, radius: 385, start: pi / 2.0, sweep: tau }

pub view Badge(mark: Mark, color: Literal, title: Str) {
  round = enclosing_circle(mark)
  scale = (mark_radius / round.radius).round_to(4)
  size = fitting_size(title, 0.85 * name_line.length(), 88.0, spacing: letter_spacing)

  <svg viewBox="-500 -500 1000 1000" role="img" aria-label="The badge of {title}" fill={ivory}>
    <circle r="498" fill={color}/>
    <g fill="none" stroke={ivory} stroke-width="5"><circle r="476"/><circle r="345"/></g>
    <path
      d={outlines_path(mark.outlines)}
      fill-rule="evenodd"
      transform="scale({scale}) translate({-round.center.x.round()} {-round.center.y.round()})"
    />
    <path id="name-line" d={strokes_path([name_line])} fill="none"/>
    <text
      font-family={serif}
      font-size={size}
      style.letter-spacing="{letter_spacing}em"
      text-anchor="middle"
    >
      <textPath href="#name-line" startOffset="50%">{title}</textPath>
    </text>
    <circle cy="410" r="17"/>
    for x in [-58, 58] { <circle cx={x} cy="406" r="9"/> }
  </svg>
}

// Nearly the smallest circle that holds the mark. Its center takes ever shorter steps toward the
// point that's farthest away.
fn enclosing_circle(mark: Mark) -> Circle {
  points = mark.arcs().flat_map(arc => List.filled_by(8, i => arc.point(F64(i) / 8.0)))
  var center = Bounds.of(mark.arcs()).middle()
  for step in 10..100 {
    center += (farthest_from(center, points) - center) * (1.0 / F64(step))
  }

  Circle { center, radius: center.distance_to(farthest_from(center, points)) }
}

fn farthest_from(center: Vector, points: [Vector]) -> Vector {
  var farthest = center
  for point in points {
    if center.distance_to(point) > center.distance_to(farthest) { farthest = point }
  }

  farthest
}
