// Chooses the short list of radii that a sketch's circles and arcs will share.
import ../geometry/circle { bridge_with_bend }
import ./sketch { Sketch }

// Every list ends with this radius, which is flat enough for a leg and can reach across any gap.
const long_radius = 900

// The long radius serves any wish above this one.
const flat_from = 600.0

// A radius that the sketch would like, and how much it matters. The eye compares sizes by their
// ratio, so the radius is stored as a logarithm.
data Wish { size: F64, weight: F64 }

// Wishes that share one radius.
data Group { weight: F64 = 0.0, sum: F64 = 0.0, squares: F64 = 0.0 }

// Radii for the smallest few wishes, and how far they miss them.
type Plan { radii: List<Int>, error: F64 }
  claim every radius in @radii { radius > 0 }

// At most `most` whole radii, from the smallest up.
pub fn choose_radii(sketch: Sketch, most: Int) -> List<Int> {
  require most >= 1
  claim result.size <= most
  claim every radius in result { radius > 0 }

  curved = wishes(sketch).filter(wish => wish.size < flat_from.ln())
  best_radii(curved.sorted_by(wish => wish.size.ordered_bits()), most - 1) + [long_radius]
}

// The listed radius that's nearest to this one, by ratio.
pub fn nearest(radii: [Int], radius: F64) -> Int {
  claim radii.has(result)

  radii.min_by(listed => (F64(listed) / radius).ln().abs().ordered_bits()) else panic("no radii")
}

fn wishes(sketch: Sketch) -> List<Wish> {
  var all = List<Wish>()
  for ring in sketch.rings {
    for i, stop in ring {
      // The farther an outline wraps round a circle, the more a wrong size shows.
      (circle, next) = (stop.peg.circle, ring[(i + 1) % ring.size].peg.circle)
      if not stop.peg.is_point() { all.push(wish_for(circle.radius, 0.5 + stop.turn().abs())) }

      between = bridge_with_bend(circle, next, stop.peg.bend) else continue
      all.push(wish_for(between.circle.radius, between.bend.abs() / 2.0))
    }
  }

  all
}

fn wish_for(radius: F64, weight: F64) -> Wish { Wish { size: radius.abs().ln(), weight } }

// This is k-means in one dimension, which dynamic programming solves exactly. After each round,
// `plans[n]` is the best plan for the first n wishes, with one more radius to spend.
fn best_radii(sorted: [Wish], most: Int) -> List<Int> {
  require most >= 0
  claim result.size <= most
  claim every radius in result { radius > 0 }

  var plans = List.filled(sorted.size + 1, Plan { radii: [], error: F64.infinity() })
  plans[0].error = 0.0
  for round in 0..most {
    invariant every plan in plans { plan.radii.size <= round }

    plans = List.filled_by(plans.size, n => improve(plans, sorted[..n]))
  }

  plans[sorted.size].radii
}

// Tries each run of the largest wishes as a group of its own.
fn improve(plans: [Plan], sorted: [Wish]) -> Plan {
  claim any plan in plans { result.radii.size <= plan.radii.size + 1 }

  var best = plans[sorted.size], group = Group {}
  for first, wish in reverse sorted {
    group.add(wish)
    error = plans[first].error + group.error()
    if error < best.error and not plans[first].radii.has(group.radius()) {
      best = Plan { radii: plans[first].radii + [group.radius()], error }
    }
  }

  best
}

fn Group.add(edit self, wish: Wish) {
  @weight += wish.weight
  @sum += wish.weight * wish.size
  @squares += wish.weight * wish.size * wish.size
}

fn Group.error(self) -> F64 { @squares - @sum * @sum / @weight }
fn Group.radius(self) -> Int { (@sum / @weight).exp().round().to_int_clamped(low: 1) }
