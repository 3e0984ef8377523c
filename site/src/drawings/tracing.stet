// A compass partway through drawing a mark.
import ../geometry/arc { Arc }
import ./paths { strokes_path }

const brass: Literal = "#ffd479"

// `progress` runs from 0 to 1.
pub view Tracing(arcs: [Arc], progress: F64) {
  drawn = drawn_so_far(arcs, progress)
  current = drawn.last() else return
  (center, pen) = (current.center, current.point(1.0))

  <g class="tracing" fill={brass} stroke={brass} stroke-width="2.5" stroke-linecap="round">
    <path d={strokes_path(drawn)} fill="none" stroke="white" stroke-width="7"/>
    <circle cx={center.x} cy={center.y} r={current.radius} fill-opacity="0.05"/>
    <line x1={center.x} y1={center.y} x2={pen.x} y2={pen.y}/>
    <circle cx={center.x} cy={center.y} r="4"/>
    <circle cx={pen.x} cy={pen.y} r="8"/>
  </g>
}

// The finished arcs, and then as much as there is of the current one.
fn drawn_so_far(arcs: [Arc], progress: F64) -> List<Arc> {
  var drawn = List<Arc>(), left = arcs.sum(effort) * progress
  for arc in arcs {
    if left <= 0.0 { break }
    drawn.push(Arc { ..arc, sweep: arc.sweep * min(left / effort(arc), 1.0) })
    left -= effort(arc)
  }

  drawn
}

// Even the shortest arc takes a while, so that its circle can be seen.
fn effort(arc: Arc) -> F64 { arc.length() + 100.0 }
