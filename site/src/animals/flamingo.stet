import ../rules/figure { Bone, Figure, Peg }

// A flamingo on one leg, facing left. Each parameter runs from -1 to 1.
pub fn figure(reach: F64, gaze: F64, lift: F64, plump: F64) -> Figure {
  body = Bone {}
  neck = body.hinge(372, 410, -6 - 12 * reach)
  head = neck.hinge(372, 166, 6 + 17 * gaze + 8 * reach)
  thigh = body.hinge(615, 640, -10 * lift)
  shin = thigh.hinge(715, 765, 24 * lift)
  belly = 16 * plump

  // The tiny mark needs a leg 36 units wide, even if the beak leaves the rest little room to grow.
  leg = Bone { ..body, least_thickening: 11 }

  // Each peg has x and y, a radius unless it's a point, and the bend on the way to the next peg.
  outline: List<Peg> = [
    head.point("Beak", 204, 312, 28),
    head.circle("Bill", 212, 206, 52, 42),
    neck.circle("Crown", 366, 162, 106 + 4 * plump, 10),
    body.hollow("Nape", 372, 406, 52, -8),
    body.circle("Body", 560 + 24 * plump, 495, 140 + 28 * plump, 30),
    body.point("Tail", 812 + belly, 590, -25),
    body.hollow("Tail feather", 744 + belly, 584, 12, 8).optional(),
    body.point("Plume", 768 + belly, 640 + belly, -25).part_of("Tail feather"),
    body.hollow("Rump", 654, 642 + belly, 12, -8).part_of("Raised knee"),
    thigh.circle("Raised knee", 715, 765, 12, -6).optional(),
    shin.hollow("Sole", 622, 834, 12, 8).part_of("Raised knee"),
    shin.point("Raised toe", 618, 890, 35).part_of("Raised knee"),
    shin.circle("Ankle", 600, 820, 12, -6).part_of("Raised knee"),
    thigh.point("Crook", 692, 762, -8).part_of("Raised knee"),
    body.hollow("Groin", 586, 650 + belly, 12, 4).part_of("Raised knee"),
    // An arc that spans a removed circle can stray far, so none is optional above the foot.
    // Each side of the knee has a circle of its own, so that thickening can push them apart.
    leg.hollow("Hip", 554, 650 + belly, 12, -8),
    leg.circle("Shank", 532, 800, 12, -8),
    leg.hollow("Tendon", 551, 938, 12, 1),
    leg.circle("Hind toe", 554, 967, 12, 2).optional(),
    leg.point("Claw", 584, 970, -4).part_of("Hind toe"),
    leg.circle("Heel", 531, 958, 12, 6),
    leg.point("Toe", 428, 970, 11),
    leg.hollow("Instep", 505, 935, 12, -8),
    leg.circle("Shin", 529, 800, 12, -8),
    leg.hollow("Thigh", 464, 682 + belly, 52, 26),
    body.circle("Breast", 396 + 6 * plump, 448 + 6 * plump, 134 + 18 * plump, 12),
    neck.hollow("Throat", 370, 166, 52, -8),
    head.circle("Cheek", 262, 142, 52, -8).optional(),
    head.hollow("Chin", 264, 250, 52, -8).optional(),
  ]
  wing: List<Peg> = [
    body.point("Wing tip", 704 + belly, 528, 10).part_of("Wing"),
    body.circle("Wing", 576 + belly, 424, 140, 6).optional(),
    body.point("Shoulder", 442 + belly, 474, -38).part_of("Wing"),
  ]
  Figure { rings: [outline, wing, [head.circle("Eye", 266, 140, 12, 0).optional()]] }
}
