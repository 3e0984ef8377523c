// The tiny mark, which is barer and bolder than the full one.
import ./figure { Role }
import ./joining { join }
import ./points { are_points_of }
import ./shape { Shape, as_chosen }
import ./silhouette { is_one_piece }
import ./simplifying { Version, can_be_drawn }
import ./sketch { Sketch }
import ./snapping { snap }

// How far the tiny mark's outline may be pushed outward, from the boldest down.
const thickenings = [11.0, 8.0, 5.0, 2.0]

// This has no features but the kept ones, and is as much bolder as it can be without a pinch. A
// part that's one circle wide grows only if a larger radius is near on the list.
pub fn tiny_version(shape: Shape, sketch: Sketch, radii: [Int]) -> Version? {
  require not radii.has(0)
  claim if result is some(version) { is_tiny(version, sketch, shape, radii) }
  claim if result is some(version) { are_points_of(version.mark.corners, version.sketch) }

  for i, thickening in thickenings {
    invariant every j in 0..i {
      not could_be_tiny(thickened(sketch, shape, radii, thickenings[j]), radii)
    }

    bare = snap(sketch, radii, thickening: thickening).bare(kept_in_tiny(shape))
    version = Version.of(shape.orient(bare), radii) else continue
    if is_one_piece(version.mark.outlines) { return version }
  }

  none
}

// The tiny mark is one piece, so it can't have a kept feature that stands apart.
pub fn left_out_of_tiny(shape: Shape) -> List<Text> {
  claim every name: Text {
    result.has(name) == (shape.kept.has(name) and not kept_in_tiny(shape).has(name))
  }

  shape.kept.filter(name => shape.animal.stands_apart(name))
}

fn kept_in_tiny(shape: Shape) -> List<Text> {
  claim every name: Text {
    result.has(name)
      == (shape.kept.has(name)
        and not (shape.animal == :whale and name is "Back drop" | "Front drop"))
  }

  shape.kept.filter(name => not shape.animal.stands_apart(name))
}

// The version is one piece, has no features but the kept ones, and is drawn from the sketch made as
// much thicker as the rules allow. The amounts are written out, so that `thickenings` is held to
// them.
pub spec fn is_tiny(version: Version, sketch: Sketch, shape: Shape, radii: [Int]) -> Bool {
  amounts = [2.0, 5.0, 8.0, 11.0]
  has_just_the_kept = every role: Role {
    version.sketch.has(role) == (sketch.has(role) and role.stays(kept_in_tiny(shape)))
  }

  is_one_piece(version.mark.outlines) and has_just_the_kept and any thickening in amounts {
    version.is_drawn_from(thickened(sketch, shape, radii, thickening), radii)
      and every bolder in amounts {
        if bolder > thickening {
          not could_be_tiny(thickened(sketch, shape, radii, bolder), radii)
        }
      }
  }
}

spec fn thickened(sketch: Sketch, shape: Shape, radii: [Int], thickening: F64) -> Sketch {
  as_chosen(snap(sketch, radii, thickening: thickening).bare(kept_in_tiny(shape)), shape)
}

spec fn could_be_tiny(sketch: Sketch, radii: [Int]) -> Bool {
  can_be_drawn(sketch, radii) and join(sketch, radii) is some(outlines) and is_one_piece(outlines)
}
