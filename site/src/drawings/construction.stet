// The compass construction. It's styled by attributes alone, since it also goes into a file.
import ../geometry/vector { Vector }
import ../rules/simplifying { Version }
import ./paths { outlines_path, strokes_path }
import ./plan { Family, families, labels, overshot }

pub table Paper | color: Literal | pen: Literal | lightness: Int {
  night         | "#15202f"      | "#f3efe6"    | 78
  cream         | "#fdfaf3"      | "#22293a"    | 56
}

// With `singled_out`, everything of another radius fades.
pub view Construction(version: Version, listed: [Int], paper: Paper, singled_out: Int? = none) {
  <g fill="none" stroke-linecap="round">
    <path
      d={outlines_path(version.mark.outlines)}
      fill={paper.pen}
      fill-opacity="0.09"
      fill-rule="evenodd"
    />
    for family in families(version, listed) {
      is_faded = singled_out is some(radius) and radius != family.radius
      <g
        class="family"
        stroke="oklch({paper.lightness}% 0.14 {family.hue})"
        opacity={if is_faded { 0.13 } else { 1.0 }}
      >
        <CompassWork family={family}/>
      </g>
    }
    for i, arc in version.mark.arcs() key i { <Dot place={arc.point(0.0)} paper={paper}/> }
    <MarkedPoints version={version} paper={paper}/>
  </g>
}

view CompassWork(family: Family) {
  for peg in family.circles key peg.name {
    (x, y) = (peg.circle.center.x.round_to(2), peg.circle.center.y.round_to(2))
    <circle
      cx={x}
      cy={y}
      r={family.radius}
      stroke-width="1.8"
      stroke-opacity="0.8"
      stroke-dasharray={if peg.is_hollow() { "3 7" }}
    />
    <path d="M{x} {y}m-5 0h10m-5 -5v10" stroke-width="1.5"/>
  }
  <path d={strokes_path(family.arcs.map(overshot))} stroke-width="1.3" stroke-opacity="0.45"/>
  <path class="inked" d={strokes_path(family.arcs)} stroke-width="5"/>
}

view MarkedPoints(version: Version, paper: Paper) {
  for corner in version.mark.corners key corner.name {
    <Diamond place={corner.place} paper={paper}/>
  }
  <g
    fill={paper.pen}
    stroke={paper.color}
    stroke-width="6"
    stroke-linejoin="round"
    paint-order="stroke"
    font-family="Georgia, 'Liberation Serif', serif"
    font-size="27"
    font-style="italic"
  >
    for label in labels(version) {
      <text
        x={label.place.x.round()}
        y={label.place.y.round() + 9.0}
        text-anchor={label.alignment.name}
      >
        {label.text}
      </text>
    }
  </g>
}

// Where one arc hands over to the next.
pub view Dot(place: Vector, paper: Paper) {
  <circle cx={place.x.round_to(2)} cy={place.y.round_to(2)} r="3.2" fill={paper.pen}/>
}

// A marked point.
pub view Diamond(place: Vector, paper: Paper) {
  <path
    class="marked"
    d="M{place.x.round_to(2)} {place.y.round_to(2)}m0 -9l9 9l-9 9l-9 -9z"
    fill={paper.color}
    stroke={paper.pen}
    stroke-width="2.5"
  />
}
