// What a construction drawing shows, sorted out for the views.
import math { tau }
import ../geometry/arc { Arc }
import ../geometry/circle { outward }
import ../geometry/vector { Vector }
import ../rules/figure { Peg }
import ../rules/simplifying { Version }

const overshoot = 70.0
const label_distance = 26.0

// All that's drawn with the compass at one setting.
pub data Family { key radius: Int, hue: Int, circles: List<Peg>, arcs: List<Arc> }

pub type Alignment = start | middle | end
pub data Label { key text: Text, place: Vector, alignment: Alignment }

// One family for each radius that the mark uses. The hue goes by the place in the shared list, so
// that it doesn't change when simplifying frees another radius.
pub fn families(version: Version, listed: [Int]) -> List<Family> {
  all_circles = circles(version)
  version.mark.radii.map(radius => Family {
    radius,
    hue: 10 + 300 * listed.count(other => other < radius) / (listed.size - 1),
    circles: all_circles.filter(peg => peg.circle.radius.abs() == F64(radius)),
    arcs: version.mark.arcs().filter(arc => arc.radius == radius),
  })
}

// Each circle once, though the outline may touch it twice.
pub fn circles(version: Version) -> List<Peg> {
  pegs = version.sketch.stops().map(stop => stop.peg).filter(peg => not peg.is_point())
  Map.of(pegs, peg => (peg.name, peg)).values()
}

// A compass is swung a little past both ends of the arc that's wanted.
pub fn overshot(arc: Arc) -> Arc {
  extra = min(overshoot / F64(arc.radius), (tau - arc.sweep.abs()) / 2.0) * arc.sweep.sign()
  Arc { ..arc, start: arc.start - extra, sweep: arc.sweep + 2.0 * extra }
}

// The names of the main outline's marked points, each set off in the way that it points.
pub fn labels(version: Version) -> List<Label> {
  points = version.sketch.rings[0].filter(stop => stop.peg.is_point() and stop.turn() > 0.0)
  points.map(stop => {
    away = outward(stop.arriving + stop.turn() / 2.0)
    alignment: Alignment = if away.x > 0.5 {
      :start
    } else if away.x < -0.5 {
      :end
    } else {
      :middle
    }

    Label { text: stop.peg.name, place: stop.peg.circle.center + away * label_distance, alignment }
  })
}
