// The construction sheet, in the proportions of A4 on its side.
import ../design { Design }
import ../geometry/vector { Vector }
import ../rules/emblem { Emblem }
import ../rules/mark { Mark }
import ./construction { Construction, Diamond, Dot, Paper }
import ./frame { Frame }
import ./lettering { fitting_size, serif, balanced_lines }
import ./plan { Family, circles, families, whole_circle }
import ./solid { SolidPath }

const paper = Paper.cream
const column_width = 440.0
const grid_gap = 100

pub view Sheet(design: Design, emblem: Emblem) {
  (full, version) = (design.version(emblem, 0), design.version(emblem, design.simplicity))
  frame = Frame.around(full.mark.arcs() + circles(full).map(whole_circle), 0.1)
  by_radius = families(version, emblem.radii)

  <svg
    viewBox="0 0 1680 1188"
    role="img"
    aria-label="The construction sheet"
    font-family={serif}
    font-size="17"
    fill={paper.pen}
  >
    <rect width="1680" height="1188" fill={paper.color}/>
    <svg x="44" y="44" width="1100" height="1100" viewBox={frame.view_box()}>
      <Grid frame={frame}/>
      <Construction version={version} listed={emblem.radii} paper={paper} weight={0.7}/>
    </svg>
    <path d="M44 44H1636V1144H44ZM1144 44V1144" fill="none" stroke={paper.pen}/>
    <path d="M36 36H1644V1152H36Z" fill="none" stroke={paper.pen} stroke-width="2.5"/>
    <g transform="translate(1170 112)">
      <Title text={design.title()}/>
      <text class="summary" y="34" font-size="20" font-style="italic">
        "A {design.shape.animal.name} in {version.mark.arcs().size} arcs of {by_radius.size} radii"
      </text>
      <Block top={64} heading="THE MARKS">
        <Specimen mark={version.mark} left={0} side={190} color={design.ink.color}/>
        <Specimen mark={emblem.tiny.mark} left={250} side={80} color={design.ink.color}/>
        <Specimen mark={emblem.tiny.mark} left={350} side={44} color={design.ink.color}/>
        <Specimen mark={emblem.tiny.mark} left={414} side={24} color={design.ink.color}/>
        if not design.shape.kept.is_empty() { <Kept design={design}/> }
      </Block>
      <Block top={316} heading="COMPASS SETTINGS"><Settings by_radius={by_radius}/></Block>
      <Block top={582} heading="CIRCLES AND THEIR CENTERS"><Centers by_radius={by_radius}/></Block>
      <Block top={924} heading="KEY"><Key/></Block>
    </g>
  </svg>
}

view Title(text: Str) {
  lines = balanced_lines(text)
  first_size = fitting_size(lines[0], column_width, if lines.size == 1 { 46.0 } else { 27.0 })
  size = fitting_size(lines[lines.size - 1], column_width, first_size)

  for i, line in lines key i {
    <text class="title" y={(i + 1 - lines.size) * 30} font-size={size}>{line}</text>
  }
}

// Numbered squares, by which each center can be found.
view Grid(frame: Frame) {
  <g font-size="12" fill-opacity="0.6">
    for x in grid_lines(frame.left, frame.side) {
      <path d="M{x} {frame.top}v{frame.side}" stroke={paper.pen} stroke-opacity="0.09"/>
      <text x={x + 4} y={frame.top + 16.0}>"{x}"</text>
    }
    for y in grid_lines(frame.top, frame.side) {
      <path d="M{frame.left} {y}h{frame.side}" stroke={paper.pen} stroke-opacity="0.09"/>
      <text x={frame.left + 6.0} y={y - 4}>"{y}"</text>
    }
  </g>
}

// This leaves out a line that's too near the border for its number.
fn grid_lines(from: F64, length: F64) -> List<Int> {
  first = (from + 35.0).to_int_clamped().ceil_div(grid_gap)
  last = (from + length - 35.0).to_int_clamped().floor_div(grid_gap)
  List.filled_by(last - first + 1, i => (first + i) * grid_gap)
}

view Block(top: Int, heading: Str, children: view()) {
  <g transform="translate(0 {top})">
    <path d="M0 0H{column_width}" stroke={paper.pen} stroke-opacity="0.35"/>
    <text y="26" font-size="14" letter-spacing="2.5">{heading}</text>
    <g transform="translate(0 56)">children()</g>
  </g>
}

view Specimen(mark: Mark, left: Int, side: Int, color: Literal) {
  <svg x={left} y={178 - side} width={side} height={side} viewBox={Frame.snug(mark).view_box()}>
    <SolidPath class="specimen" mark={mark} color={color}/>
  </svg>
}

// This goes in the room above the tiny marks.
view Kept(design: Design) {
  <g transform="translate(234 0)" font-size="15">
    <text y="-30" font-size="14" letter-spacing="2.5">"KEPT"</text>
    for i, feature in design.shape.kept key i {
      <text class="kept" x={i / 4 * 108} y={i % 4 * 18 - 6}>{feature}</text>
    }
    if design.tiny_notice() is some(notice) {
      for i, line in balanced_lines(notice) key i {
        <text class="left-out" y={72 + i * 17} font-style="italic">{line}</text>
      }
    }
  </g>
}

// A bar for each radius, in proportion to the others.
view Settings(by_radius: [Family]) {
  for i, family in by_radius {
    <g class="setting" transform="translate(0 {i * 210 / by_radius.size})">
      <text x="36" text-anchor="end" font-size="19" fill={family.pencil.deep}>
        "{family.radius}"
      </text>
      <path
        d="M50 -11v10m0 -5h{family.radius / 3}m0 -5v10"
        stroke={family.pencil.deep}
        stroke-width="2"
      />
      <text x={column_width} text-anchor="end" font-style="italic">
        {family.arcs.size.with_noun("arc", "arcs")}
      </text>
    </g>
  }
}

view Centers(by_radius: [Family]) {
  rows = by_radius.reversed().flat_map(family => family.circles.map(peg => (family.pencil, peg)))
  height = rows.size.ceil_div(2)

  for i, (pencil, peg) in rows key i {
    center = peg.circle.center
    <g
      class="center"
      transform="translate({i / height * 234} {i % height * 280 / height})"
      font-size="15"
    >
      <text x="26" text-anchor="end" fill={pencil.deep}>"{peg.circle.radius.abs()}"</text>
      <text x="35">{peg.name}</text>
      <text x="206" text-anchor="end" fill-opacity="0.7">
        "{center.x.round()}, {center.y.round()}"
      </text>
    </g>
  }
}

view Key() {
  <circle cx="10" cy="-5" r="9" fill="none" stroke={paper.pen}/>
  <text x="30">"rounds the body"</text>
  <circle cx="10" cy="25" r="9" fill="none" stroke={paper.pen} stroke-dasharray="2 3"/>
  <text x="30" y="30">"hollows it"</text>
  <Dot place={Vector { x: 244.0, y: -5.0 }} paper={paper}/>
  <text x="264">"arcs meet smoothly"</text>
  <Diamond place={Vector { x: 244.0, y: 25.0 }} paper={paper} weight={0.7}/>
  <text x="264" y="30">"a marked point"</text>
}
