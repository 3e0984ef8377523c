import ../rules/figure { Bone, Figure, Peg }

// A sitting fox, facing left. Each parameter runs from -1 to 1.
pub fn figure(gaze: F64, perk: F64, swish: F64, plump: F64) -> Figure {
  body = Bone {}
  head = body.hinge(345, 270, 16 * gaze - 4)
  ears = head.hinge(360, 200, 2 - 11 * perk)
  tail = body.moved(34 * plump, 0).hinge(700, 720, 4 + 9 * swish)
  tip = tail.hinge(835, 510, 15 * swish)
  (haunch, brush, chest) = (170 + 26 * plump, 122 + 18 * plump, 124 + 24 * plump)

  // Each peg has x and y, a radius unless it's a point, and the bend on the way to the next peg.
  outline: List<Peg> = [
    head.point("Nose", 95, 290, -8),
    head.hollow("Muzzle", 152, 156, 110, 4).optional(),
    head.circle("Head", 345, 270, 112, 4),
    head.hollow("Brow", 290, 156, 12, 25),
    ears.point("Far ear", 325, 20, 30),
    ears.hollow("Parting", 392, 140, 12, 20),
    ears.point("Ear", 492, 58, 35),
    body.hollow("Nape", 572 + 10 * plump, 330 - 10 * plump, 112, 22 + 14 * plump),
    body.circle("Haunch", 545, 870 - haunch, haunch, 4),
    body.hollow("Dock", 560 + haunch, 700, 12, -20),
    tail.circle("Brush", 835, 510, brush, 4),
    tip.hollow("Flick", 690, 305, 112, -8).optional(),
    tip.point("Tail", 800, 225, 20),
    body.circle("Sweep", 660 + 34 * swish + 42 * plump, 552, 315, 10),
    body.point("Hind paw", 414, 870, 60),
    body.hollow("Hock", 438, 812, 12, 55).optional(),
    body.hollow("Leg gap", 392, 665, 12, -8),
    body.circle("Heel", 354, 858, 12, 5),
    body.point("Paw", 262, 870, 60),
    body.hollow("Wrist", 296, 818, 12, -25),
    body.circle("Chest", 388, 540 + 10 * plump, chest, 4),
    body.hollow("Throat", 258 - 14 * gaze, 414 - 10 * gaze, 46, 30),
  ]
  bib: List<Peg> = [
    body.point("Bib tip", 350, 630, 35).part_of("Bib"),
    body.circle("Bib", 366, 495, 46, -10).optional(),
  ]
  tag: List<Peg> = [
    tip.point("Tag tip", 832, 315, 30).part_of("Tail tag"),
    tip.circle("Tail tag", 850, 455, 46, -20).optional(),
  ]
  inner_ear: List<Peg> = [
    ears.point("Inner ear tip", 464, 116, 20).part_of("Inner ear"),
    ears.circle("Inner ear", 432, 195, 12, 8).optional(),
  ]
  Figure { rings: [outline, bib, tag, inner_ear, [head.circle("Eye", 285, 258, 12, 0).optional()]] }
}
