// Joins snapped circles with arcs whose radii come from the same short list.
//
// The bridges can't be chosen one at a time. If the pen left a circle just before the place where
// it arrived, it would have to go all the way round, and draw a loop. So this finds the best whole
// route, by remembering the best way to reach each possible bridge.
import math { pi, tau }
import ../geometry/arc { Arc }
import ../geometry/circle { Bridge, Circle, bridge }
import ../geometry/vector { shortest_turn }
import ./sketch { Sketch, Stop }

const dent_length = 60.0

// The bridges so far, and how far they stray from the sketch.
data Route { bridges: List<Bridge>, error: F64 }

// One outline for each ring. Gives none if the radii can't join some ring without a loop.
pub fn join(sketch: Sketch, radii: [Int]) -> List<List<Arc>>? {
  var outlines = List<List<Arc>>()
  for ring in sketch.rings { outlines.push(try join_ring(ring, radii)) }
  outlines
}

fn join_ring(ring: [Stop], radii: [Int]) -> List<Arc>? {
  if ring is [only] { return [arc_on(only.peg.circle, 0.0, tau)] }

  // The search cuts the ring open at its first peg, which is safe only where no loop can form.
  if not ring[0].peg.is_point() { panic("a ring has to start at a marked point") }

  var routes: List<Route> = [Route { bridges: [], error: 0.0 }]
  for i, stop in ring {
    routes = extend(routes, stop, ring[(i + 1) % ring.size], radii)
  }

  best = try routes.first()
  draw(ring, best.bridges)
}

// The best route over each bridge from `stop` to `next`. Both lists of routes have the best first.
fn extend(routes: [Route], stop: Stop, next: Stop, radii: [Int]) -> List<Route> {
  bridges_between(stop.peg.circle, next.peg.circle, radii)
    .filter_map(onward => {
      best = try routes.first_where(route => can_follow(route, stop, onward))
      Route { bridges: best.bridges + [onward], error: best.error + straying(onward, stop, next) }
    })
    .sorted_by(route => route.error.ordered_bits())
}

fn bridges_between(from: Circle, to: Circle, radii: [Int]) -> List<Bridge> {
  radii.flat_map(radius => [radius, -radius]).filter_map(radius => bridge(from, to, F64(radius)))
}

// A loop, or a point whose sides have swapped over, differs from the sketch by about a whole turn.
fn can_follow(route: Route, stop: Stop, onward: Bridge) -> Bool {
  last = route.bridges.last() else return true
  (turn_between(last, stop.peg.circle, onward) - stop.turn()).abs() < pi
}

// How far the bridge's ends point away from the sketch's. That shows more on a long bridge, but
// even a very short one makes a dent.
fn straying(bridge: Bridge, stop: Stop, next: Stop) -> F64 {
  at_start = shortest_turn(bridge.heading - stop.leaving)
  at_end = shortest_turn(bridge.last_heading() - next.arriving)
  (at_start.powi(2) + at_end.powi(2)) * (bridge.circle.radius * bridge.bend + dent_length)
}

fn turn_between(before: Bridge, circle: Circle, after: Bridge) -> F64 {
  (turn, way) = (after.heading - before.last_heading(), circle.radius.sign())
  if way == 0.0 { shortest_turn(turn) } else { (turn * way).floor_mod(tau) * way }
}

fn draw(ring: [Stop], bridges: [Bridge]) -> List<Arc> {
  var arcs = List<Arc>()
  for i, onward in bridges {
    if not ring[i].peg.is_point() {
      (before, circle) = (bridges[i - 1], ring[i].peg.circle)
      arcs.push(arc_on(circle, before.last_heading(), turn_between(before, circle, onward)))
    }

    arcs.push(arc_on(onward.circle, onward.heading, onward.bend))
  }

  arcs
}

fn arc_on(circle: Circle, heading: F64, sweep: F64) -> Arc {
  Arc.from_heading(circle.center, circle.radius.to_int_clamped(), heading, sweep)
}
