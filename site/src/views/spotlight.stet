import ../drawings/spots { ring_round }
import ../studio

// The feature whose toggle has the pointer or the focus.
var pointed_out: Text? = none

pub fn point_out(take feature: Text?) { @pointed_out = feature }

// A toggle's picture is too small to tell a cheek from a chin, so this rings its feature on the
// mark.
pub view Spotlight() {
  feature = @pointed_out else return

  if not studio.shape.animal.features().has(feature) { return }

  ring = ring_round(feature, studio.emblem.full.sketch)
  (x, y, radius) = (ring.center.x.round(), ring.center.y.round(), ring.radius.round())

  <svg class="spotlight" viewBox={studio.frame.view_box()} aria-hidden="true">
    <circle class="halo" cx={x} cy={y} r={radius}/>
    <circle cx={x} cy={y} r={radius}/>
  </svg>
}
