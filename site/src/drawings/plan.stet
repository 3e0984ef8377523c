// What a construction drawing shows, sorted out for the views.
import math { tau }
import ../geometry/arc { Arc }
import ../geometry/circle { outward }
import ../geometry/vector { Vector }
import ../rules/figure { Peg }
import ../rules/simplifying { Version }

const overshoot = 70.0
const label_distance = 30.0

// The pencil for one radius, on dark paper and on light.
pub table Pencil | bright: Literal | deep: Literal {
  red            | "#ff8fa3"       | "#c93a56"
  orange         | "#ffa970"       | "#c85f17"
  amber          | "#f2c14e"       | "#b07a00"
  lime           | "#b4d465"       | "#6c8f12"
  green          | "#6fdca0"       | "#1f8f56"
  teal           | "#45d5d0"       | "#008b8b"
  blue           | "#6cbcff"       | "#1f74c4"
  indigo         | "#a3a8ff"       | "#565bcf"
  violet         | "#dc9ff5"       | "#9447b5"
}

// All that's drawn with the compass at one setting.
pub data Family { key radius: Int, pencil: Pencil, circles: List<Peg>, arcs: List<Arc> }

pub data Label { key text: Text, place: Vector }

// One family for each radius that the mark uses.
pub fn families(version: Version, listed: [Int]) -> List<Family> {
  all_circles = circles(version)
  version.mark.radii.map(radius => Family {
    radius,
    pencil: pencil_for(radius, listed),
    circles: all_circles.filter(peg => peg.circle.radius.abs() == F64(radius)),
    arcs: version.mark.arcs().filter(arc => arc.radius == radius),
  })
}

// This goes by the shared list, so that it doesn't change when simplifying frees another radius.
fn pencil_for(radius: Int, listed: [Int]) -> Pencil {
  Pencil.all[listed.count(other => other < radius) * (Pencil.all.size - 1) / (listed.size - 1)]
}

// Each circle once, though the outline may touch it twice.
pub fn circles(version: Version) -> List<Peg> {
  pegs = version.sketch.stops().map(stop => stop.peg).filter(peg => not peg.is_point())
  Map.of(pegs, peg => (peg.name, peg)).values()
}

pub fn whole_circle(peg: Peg) -> Arc {
  Arc.from_heading(peg.circle.center, peg.circle.radius.to_int_clamped(), 0.0, tau)
}

// A compass is swung a little past both ends of the arc that's wanted, or right round if the arc
// is a good part of its circle.
pub fn guide_for(arc: Arc) -> Arc {
  if arc.sweep.abs() > 0.4 { return Arc { ..arc, sweep: tau } }
  extra = min(overshoot / F64(arc.radius), (tau - arc.sweep.abs()) / 2.0) * arc.sweep.sign()
  Arc { ..arc, start: arc.start - extra, sweep: arc.sweep + 2.0 * extra }
}

// The names of the main outline's tips, each above or below its tip as that points up or down.
pub fn labels(version: Version) -> List<Label> {
  tips = version.sketch.rings[0].filter(stop => stop.peg.is_point() and stop.turn() > 0.0)
  tips.map(stop => {
    away = outward(stop.arriving + stop.turn() / 2.0)
    step = Vector { x: away.x / 2.0, y: 1.0.copysign(away.y) } * label_distance
    Label { text: stop.peg.name, place: stop.peg.circle.center + step }
  })
}
