import math { tau }
import ../geometry/arc { Arc }
import ../geometry/vector { Vector }
import ./figure { Bone, Figure, Peg }
import ./sketch { Sketch }

// A pear on its side, with its stalk to the right and a hollow above and below.
pub fn pear() -> Sketch {
  bone = Bone {}
  ring: List<Peg> = [
    bone.point("Stalk", 300, 0, 20),
    bone.hollow("Lower waist", 160, 90, 60, 20).optional(),
    bone.circle("Body", 0, 0, 100, 20),
    bone.hollow("Upper waist", 160, -80, 60, 20).optional(),
  ]
  pip = bone.circle("Pip", 0, 0, 10, 0).optional()
  Sketch.of(Figure { rings: [ring, [pip]] }) else panic("the pear can't be sketched")
}

pub fn disc(x: F64, radius: Int) -> List<Arc> {
  [Arc { center: Vector { x }, radius, start: 0.0, sweep: tau }]
}
