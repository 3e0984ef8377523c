import ../rules/figure { Bone, Figure, Peg }

// These features stand apart from the body.
pub const drops: List<Text> = ["Back drop", "Front drop"]

// A whale with its flukes in the air, facing left. Each parameter runs from -1 to 1.
pub fn figure(breach: F64, lift: F64, paddle: F64, plump: F64) -> Figure {
  body = Bone {}.hinge(400, 520, 20 * breach)
  tail = body.hinge(690, 400, 4 - 20 * lift)
  girth = 200 + 34 * plump
  (top, belly) = (520 - girth, 520 + girth)
  flipper = body.hinge(420, belly, -16 * paddle)

  // A lean head can be snapped up to a larger radius, so the spout leaves it room.
  spout = top - 36 + 14 * min(plump, 0)

  // Each peg has x and y, a radius unless it's a point, and the bend on the way to the next peg.
  outline: List<Peg> = [
    tail.point("Notch", 835, 270, 55),
    tail.point("Right fluke", 1005, 205, 8),
    tail.circle("Right lobe", 895, 232, 105, 6).optional(),
    tail.hollow("Stock", 915, 392, 46, 35),
    body.circle("Flank", 600 - 10 * plump, 490, girth + 10, 10),
    body.hollow("Armpit", 500, belly + 12, 12, 20).part_of("Flipper"),
    flipper.point("Flipper tip", 560, belly + 130, 12).part_of("Flipper"),
    flipper.circle("Flipper", 480, belly + 4, 105, 6).optional(),
    body.hollow("Shoulder", 358, belly + 20, 12, 6).part_of("Flipper"),
    body.circle("Head", 250, 520, girth, 24),
    body.hollow("Saddle", 690, 400, 105, -8),
    tail.hollow("Wrist", 746, 376, 46, 6),
    tail.circle("Left lobe", 785, 222, 105, 8).optional(),
    tail.point("Left fluke", 678, 175, 55),
  ]
  mouth: List<Peg> = [
    body.point("Lip", 295 - girth, 580, -35).part_of("Smile"),
    body.circle("Smile", 330, 590, 12, 40).optional(),
  ]
  near_drop: List<Peg> = [
    body.point("Spout", 240, spout, -35).part_of("Front drop"),
    body.circle("Front drop", 165, top - 135, 46, 45).optional(),
  ]
  far_drop: List<Peg> = [
    body.point("Spray", 262, spout, 40).part_of("Back drop"),
    body.circle("Back drop", 330, top - 170, 46, -30).optional(),
  ]
  Figure {
    rings: [outline, mouth, near_drop, far_drop, [body.circle("Eye", 300, 510, 12, 0).optional()]],
  }
}
