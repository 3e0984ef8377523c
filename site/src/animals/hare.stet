import ../rules/figure { Bone, Figure, Peg }

// A leaping hare, facing left. Each parameter runs from -1 to 1.
pub fn figure(leap: F64, perk: F64, stride: F64, plump: F64) -> Figure {
  body = Bone {}.hinge(500, 500, 6 + 18 * leap)
  ears = body.hinge(255, 320, -14 * perk)
  fore = body.moved(0, 24 * plump).hinge(320, 580, 2 + 14 * stride)
  hind = body.hinge(690, 540, -14 * stride)
  (haunch, chest) = (152 + 28 * plump, 114 + 26 * plump)

  // A lean belly rises, so the crescent in the haunch has to end higher.
  stifle = 562 + 20 * min(plump, 0)

  // Each peg has x and y, a radius unless it's a point, and the bend on the way to the next peg.
  outline: List<Peg> = [
    ears.point("Ear", 560, 135, 16),
    ears.circle("Ear blade", 383, 128, 152, 16),
    body.hollow("Nape", 360, 350, 46, 22 + 18 * plump),
    body.circle("Haunch", 780 - haunch, 480 - 12 * plump, haunch, 4),
    body.hollow("Dock", 752 + 6 * plump, 378 - 6 * plump, 12, 4).part_of("Scut"),
    body.circle("Scut", 812, 392, 46, 4).optional(),
    body.hollow("Rump", 794, 450, 12, 8).part_of("Scut"),
    hind.hollow("Hamstring", 835, 535, 48, -6),
    hind.circle("Hock", 850, 634, 46, 12),
    hind.point("Hind paw", 995, 795, 45),
    hind.hollow("Instep", 790, 700, 46, 8),
    hind.circle("Knee", 690, 535 + 20 * plump, 112, 6).optional(),
    body.hollow("Flank", 545, 688 + 44 * plump, 112, 6),
    body.circle("Chest", 352 + 14 * plump, 514 + 14 * plump, chest, -18),
    fore.hollow("Wrist", 205, 690, 46, 35),
    fore.point("Paw", 55, 745, 22),
    fore.circle("Foreleg", 180, 646, 46, -6),
    body.hollow("Breast", 236 - 12 * plump, 564 + 20 * plump - 12 * stride, 12, 4),
    body.circle("Chest", 352 + 14 * plump, 514 + 14 * plump, chest, 4),
    body.hollow("Throat", 238 - 12 * plump, 456, 12, 25),
    body.circle("Nose", 136, 400, 46, 16),
    body.circle("Head", 232, 402, 112, 4).optional(),
    body.hollow("Brow", 222, 276, 12, 18),
    ears.circle("Far ear blade", 414, 200, 152, 18),
    ears.point("Far ear", 395, 5, 45),
    ears.hollow("Parting", 312, 244, 12, 40),
  ]
  thigh: List<Peg> = [
    body.point("Thigh tip", 662, 400, -55).part_of("Thigh"),
    body.point("Stifle", 578, stifle, 8).part_of("Thigh"),
    body.circle("Thigh", 680, 512, 112, 8).optional(),
  ]
  inner_ear: List<Peg> = [
    ears.point("Inner ear tip", 500, 172, 10).part_of("Inner ear"),
    ears.circle("Inner ear", 385, 245, 12, 10).optional(),
  ]
  far_inner_ear: List<Peg> = [
    ears.point("Far inner ear tip", 358, 66, 10).part_of("Far inner ear"),
    ears.circle("Far inner ear", 304, 170, 12, 10).optional(),
  ]
  eye = body.circle("Eye", 195, 358, 12, 0).optional()
  Figure { rings: [outline, thigh, inner_ear, far_inner_ear, [eye]] }
}
