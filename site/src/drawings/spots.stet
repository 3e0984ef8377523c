// Where on the animal a feature is.
import ../geometry/circle { Circle }
import ../geometry/vector { Vector }
import ../rules/sketch { Sketch }

// Even an eye's ring has to show in a small picture.
const margin = 50.0

// A ring round the places where the outline runs along a feature's pegs. Their centers won't do,
// since a large hollow's is far outside the animal.
pub fn ring_round(feature: Str, sketch: Sketch) -> Circle {
  places = sketch.stops()
    .filter(stop => stop.peg.feature == feature)
    .flat_map(
      stop => [0.25, 0.75].map(
        share => stop.peg.circle.point_at(stop.arriving + stop.turn() * share)
      )
    )

  var center = Vector {}, reach = 0.0
  for place in places { center += place * (1.0 / F64(places.size)) }
  for place in places { reach = max(reach, center.distance_to(place)) }
  Circle { center, radius: reach + margin }
}
