// The outline that an animal would have if any radius were allowed. The mark follows it as closely
// as the short list lets it.
import math { tau }
import ../geometry/circle { bridge_with_bend }
import ../geometry/vector { Vector, shortest_turn }
import ./figure { Figure, Peg, Role }

// The animals are drawn on a square about this wide.
const width = 1000.0

// Neighbors stay this far from the distance at which no arc could join them.
const clearance = 1.5

// A pose can make a sketch double back on a circle, by up to this many radians.
const most_doubling_back = 1.2

// A peg, with the pen's headings as it reaches it and as it leaves.
pub data Stop { peg: Peg, arriving: F64, leaving: F64 }
pub data Sketch { rings: List<List<Stop>> }

// How far the pen turns at this stop, which is clockwise if it's positive.
pub fn Stop.turn(self) -> F64 {
  turn = @leaving - @arriving
  if @peg.is_point() { return shortest_turn(turn) }
  if turn == tau { return tau }
  way = @peg.circle.radius.sign()
  ((turn * way + most_doubling_back).floor_mod(tau) - most_doubling_back) * way
}

pub spec fn Sketch.has(self, role: Role) -> Bool {
  any ring in @rings {
    any stop in ring { stop.peg.role() == role }
  }
}

// The sketch has this very peg, at the same size and in the same place.
pub spec fn Sketch.holds(self, stop: Stop) -> Bool {
  any ring in @rings {
    any held in ring { identical(held, stop) }
  }
}

// Every peg is one of the figure's, and only optional ones are missing.
pub spec fn Sketch.takes_pegs_from(self, figure: Figure) -> Bool {
  every role: Role {
    if @has(role) { figure.has(role) } else { role.feature is not none or not figure.has(role) }
  }
}

pub spec fn are_alike(ring: [Stop], other: [Stop]) -> Bool {
  ring.size == other.size and every i in 0..ring.size { ring[i].peg.role() == other[i].peg.role() }
}

// Gives none if the figure's circles are too crowded to join.
pub fn Sketch.of(figure: Figure) -> Sketch? {
  claim if result is some(sketch) {
    every role: Role { sketch.has(role) == figure.has(role) }
  }

  var rings = List<List<Stop>>()
  for pegs in figure.rings { rings.push(try trace_ring(pegs)) }
  Sketch { rings }
}

pub fn Sketch.stops(self) -> List<Stop> { @rings.flat_map(ring => ring) }

fn trace_ring(pegs: [Peg]) -> List<Stop>? {
  claim if result is some(traced) {
    traced.size == pegs.size and every i in 0..pegs.size { traced[i].peg.role() == pegs[i].role() }
  }

  var ring = pegs.map(peg => Stop { peg, arriving: 0.0, leaving: tau })
  if ring.size == 1 { return ring }

  make_room(edit ring)
  for i in 0..ring.size {
    next = (i + 1) % ring.size
    found = try bridge_with_bend(ring[i].peg.circle, ring[next].peg.circle, ring[i].peg.bend)
    ring[i].leaving = found.heading
    ring[next].arriving = found.last_heading()
  }

  ring
}

// A pen can't pass from a circle to one that's inside it, or to a hollow that overlaps it. Where
// neighbors are like that, this pushes the smaller one clear.
pub fn make_room(edit ring: List<Stop>) {
  claim are_alike(ring, old ring)

  // A push can crowd the neighbor on the other side, so go round a few times.
  for step in 0..ring.size * 4 {
    (one, other) = (ring[step % ring.size].peg, ring[(step + 1) % ring.size].peg)
    is_smaller = one.circle.radius.abs() < other.circle.radius.abs()
    (small, large) = if is_smaller { (one, other) } else { (other, one) }
    gap = small.circle.center - large.circle.center
    needed = (large.circle.radius - small.circle.radius).abs() + clearance
    if gap.length() >= needed { continue }

    center = large.circle.center + Vector.toward(gap.angle()) * needed
    for edit stop in ring {
      if stop.peg.name == small.name { stop.peg.circle.center = center }
    }
  }
}

// The names of the features that it still has.
pub fn Sketch.features(self) -> List<Text> {
  claim every stop in @stops() {
    if stop.peg.feature is some(name) { result.has(name) }
  }

  claim every name in result {
    any stop in @stops() { stop.peg.feature == name }
  }

  var names = List<Text>()
  for stop in @stops() {
    if stop.peg.feature is some(name) and not names.has(name) { names.push(name) }
  }

  names
}

pub fn Sketch.removable(self, kept: [Text]) -> List<Text> {
  claim every name: Text {
    result.has(name) == (@features().has(name) and not kept.has(name))
  }

  @features().filter(name => not kept.has(name))
}

// Leaves out every peg of a feature.
pub fn Sketch.without(self, feature: Str) -> Sketch {
  claim every ring in result.rings {
    every stop in ring { stop.peg.feature != feature }
  }

  // Nothing else is lost or moved, so a flamingo has its beak however simple it gets.
  claim every ring in @rings {
    every stop in ring {
      stop.peg.feature == feature or any left in result.rings {
        any other in left { identical(other, stop) }
      }
    }
  }

  claim every role: Role { result.has(role) == (@has(role) and role.feature != feature) }

  rings = @rings.map(ring => ring.filter(stop => stop.peg.feature != feature))
  Sketch { rings: rings.filter(ring => not ring.is_empty()) }
}

// Leaves out every feature that isn't kept.
pub fn Sketch.bare(self, kept: [Text]) -> Sketch {
  claim every role: Role { result.has(role) == (@has(role) and role.stays(kept)) }

  rings =
    @rings.map(ring => ring.filter(stop => stop.peg.feature is not some(name) or kept.has(name)))
  Sketch { rings: rings.filter(ring => not ring.is_empty()) }
}

// The same sketch, facing the other way. Each ring still runs clockwise from the same first peg.
pub fn Sketch.mirrored(self) -> Sketch {
  claim every role: Role { result.has(role) == @has(role) }

  Sketch { rings: @rings.map(mirrored_ring) }
}

fn mirrored_ring(ring: [Stop]) -> List<Stop> {
  claim result.size == ring.size
  claim every i in 0..ring.size {
    opposite = if i == 0 { 0 } else { ring.size - i }
    result[i].peg.role() == ring[opposite].peg.role()
      and result[opposite].peg.role() == ring[i].peg.role()
  }

  List.filled_by(ring.size, i => {
    var stop = ring[(ring.size - i) % ring.size]
    stop.peg.circle.center.x = width - stop.peg.circle.center.x
    stop.peg.bend = ring[ring.size - i - 1].peg.bend
    (stop.arriving, stop.leaving) = (-stop.leaving, -stop.arriving)
    stop
  })
}
