// The compass construction. It's styled by attributes alone, since it also goes into a file.
import ../geometry/vector { Vector }
import ../rules/simplifying { Version }
import ./lettering { serif }
import ./paths { outlines_path, strokes_path }
import ./plan { Family, families, guide_for, labels }

pub table Paper | color: Literal | pen: Literal {
  night         | "#15202f"      | "#f3efe6"
  cream         | "#fdfaf3"      | "#22293a"
}

// `weight` scales the lines and the lettering. With `singled_out`, every other radius fades.
pub view Construction(
  version: Version,
  listed: [Int],
  paper: Paper,
  weight: F64 = 1.0,
  singled_out: Int? = none,
) {
  <g fill="none" stroke-linecap="round">
    <path
      d={outlines_path(version.mark.outlines)}
      fill={paper.pen}
      fill-opacity="0.09"
      fill-rule="evenodd"
    />
    for family in families(version, listed) {
      is_faded = singled_out is some(radius) and radius != family.radius
      color = if paper == :night { family.pencil.bright } else { family.pencil.deep }
      <g class="family" stroke={color} opacity={if is_faded { 0.13 } else { 1.0 }}>
        <CompassWork family={family} weight={weight}/>
      </g>
    }
    for i, arc in version.mark.arcs() key i { <Dot place={arc.point(0.0)} paper={paper}/> }
    for corner in version.mark.corners key corner.name {
      <Diamond place={corner.place} paper={paper} weight={weight}/>
    }
    <g fill={paper.pen} font-family={serif} font-size={30.0 * weight} font-style="italic">
      for label in labels(version) {
        (x, y) = (label.place.x.round(), (label.place.y + 9.0 * weight).round())
        <text x={x} y={y} text-anchor="middle">{label.text}</text>
      }
    </g>
  </g>
}

view CompassWork(family: Family, weight: F64) {
  <g stroke-width={2.0 * weight} stroke-opacity="0.8">
    for peg in family.circles key peg.name {
      (x, y) = (peg.circle.center.x.round_to(2), peg.circle.center.y.round_to(2))
      <circle cx={x} cy={y} r={family.radius} stroke-dasharray={if peg.is_hollow() { "3 7" }}/>
      <path d="M{x} {y}m-5 0h10m-5 -5v10"/>
    }
  </g>
  <path
    d={strokes_path(family.arcs.map(guide_for))}
    stroke-width={1.25 * weight}
    stroke-opacity="0.33"
  />
  <path d={strokes_path(family.arcs)} stroke-width={5.0 * weight}/>
}

// Where one arc hands over to the next.
pub view Dot(place: Vector, paper: Paper) {
  <circle cx={place.x.round_to(2)} cy={place.y.round_to(2)} r="3" fill={paper.pen}/>
}

// A marked point.
pub view Diamond(place: Vector, paper: Paper, weight: F64) {
  (x, y, reach) = (place.x.round_to(2), place.y.round_to(2), (9.0 * weight).round())

  <path
    class="marked"
    d="M{x} {y}m0 -{reach}l{reach} {reach}l-{reach} {reach}l-{reach} -{reach}z"
    fill={paper.color}
    stroke={paper.pen}
    stroke-width="2.5"
  />
}
