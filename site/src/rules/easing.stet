// Finds a pose that can be drawn, if the chosen one can't.
part of emblem

// Every pose that's been tried can be drawn, but there are too many to try all. One that can't is
// eased toward rest, where the tests have drawn every animal, plumpness and limit.
fn nearest_drawable(shape: Shape, radii: [Int]) -> Emblem {
  require not radii.has(0)
  claim identical(result.radii, radii) and result.obeys_rules(shape)
  claim result.shows(shape.animal.figure(result.pose, shape.plumpness))
  claim result.is_eased_least(shape)

  for notches in 0..=farthest {
    if attempt(shape, eased(shape.pose, notches), radii) is some(emblem) { return emblem }
  }

  panic("the {shape.animal.name} can't be drawn even at rest")
}

fn eased(take pose: Pose, notches: Int) -> Pose {
  require 0 <= notches <= farthest

  // Each slider moves that many notches toward rest, and stops there.
  claim every i in 0..3 {
    result[i]
      == if old pose[i] < 0 { min(old pose[i] + notches, 0) } else { max(old pose[i] - notches, 0) }
  }

  for edit setting in pose { setting -= setting.clamp(-notches, notches) }
  pose
}

// The pose is the chosen one, or else the first on the way from there to rest that can be drawn.
pub spec fn Emblem.is_eased_least(self, shape: Shape) -> Bool {
  any notches in 0..=farthest {
    @pose == eased(shape.pose, notches)
      and every fewer in 0..notches { attempt(shape, eased(shape.pose, fewer), @radii) is none }
  }
}
