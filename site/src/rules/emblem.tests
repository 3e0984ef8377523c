import ../animals/animal { Animal }
import ../geometry/arc { Arc }
import ./joining { join }
import ./pixels { differing_pixels }
import ./shapes { keeping_shapes, keeping_some, scattered_shapes }
import ./silhouette { area }

test "all of an emblem's marks together keep within the limit" (shape: Shape) {
  emblem = Emblem.of(shape)
  versions = emblem.steps.map(step => step.left) + [emblem.full, emblem.tiny]
  arcs = versions.flat_map(version => version.mark.outlines).flat_map(outline => outline)
  expect Set.of(arcs.map(arc => arc.radius)).size <= shape.most_radii
}

test "counting pixels agrees that each step changes the silhouette least" {
  set_time_limit(5m)
  posed = Animal.all.map(animal => Shape { animal, pose: [12, -7, 16], plumpness: 9 })
  shape = each(posed + scattered_shapes(1) + keeping_some(scattered_shapes(1)))
  emblem = Emblem.of(shape)
  for i, step in emblem.steps {
    before = emblem.simplified(i)
    changed = differing_pixels(before.mark.outlines, step.left.mark.outlines)
    expect step.area.is_near(F64(changed), F64(10 + changed / 100))
    for feature in before.sketch.features() {
      if shape.kept.has(feature) { continue }
      other_way = join(before.sketch.without(feature), emblem.radii) else panic("not joined")
      expect changed <= differing_pixels(before.mark.outlines, other_way)
    }
  }
}

test "a plumper animal covers more" {
  for animal in Animal.all {
    areas =
      [-20, 0, 20].map(plumpness => area(Emblem.of(Shape { animal, plumpness }).full.mark.outlines))
    expect areas[0] * 1.1 < areas[1] and areas[1] * 1.1 < areas[2]
  }
}

test "facing right gives the mirror image, arc for arc" {
  set_time_limit(5m)
  posed = Animal.all.map(animal => Shape { animal, pose: [5, 10, -15] })
  shape = each(posed + scattered_shapes(2))
  left = Emblem.of(Shape { ..shape, faces_right: false })
  right = Emblem.of(Shape { ..shape, faces_right: true })
  expect_mirrored(left.full.mark.arcs(), right.full.mark.arcs())
  expect_mirrored(left.tiny.mark.arcs(), right.tiny.mark.arcs())
  expect_mirrored(left.simplified(7).mark.arcs(), right.simplified(7).mark.arcs())
}

fn expect_mirrored(left: [Arc], right: [Arc]) {
  expect left.size == right.size
  for arc in left {
    var middle = arc.point(0.5)
    middle.x = 1000.0 - middle.x
    expect arc.sweep > 6.28
      or right.any(
        other => other.radius == arc.radius and other.point(0.5).distance_to(middle) < 0.5
      )
  }
}

test "a hare loses its eye before a head circle that changes two square units more" {
  // The eye is a disc of radius 12, which is 452.4 square units. Lines that are ruled a twentieth
  // of a unit apart give 454.5 for the head.
  faces_right = each(false, true)
  hare = Shape { animal: :hare, pose: [19, 8, -6], plumpness: 20, most_radii: 5, faces_right }
  expect Emblem.of(hare).steps[..2].map(step => step.feature) == ["Eye", "Head"]
}

test "keeping changes neither the pose, the full mark nor the radii, and leaves a step for the rest" {
  set_time_limit(5m)
  shape = each(keeping_shapes())
  (emblem, plain) = (Emblem.of(shape), Emblem.of(Shape { ..shape, kept: [] }))
  expect emblem.pose == shape.pose and emblem.radii == plain.radii and emblem.full == plain.full
  expect (emblem.steps.map(step => step.feature) + shape.kept).sorted() == shape.animal.features()
  for step in emblem.steps {
    expect kept_stops(step.left, shape) == kept_stops(plain.full, shape)
  }
}

fn kept_stops(version: Version, shape: Shape) -> List<Stop> {
  version.sketch.stops().filter(stop => stop.peg.feature is some(name) and shape.kept.has(name))
}

test "keeping a lean flamingo's cheek brings its chin before its tail feather" {
  lean = Shape { plumpness: -20 }
  usual = Emblem.of(lean).steps.map(step => step.feature)
  expect usual.filter(name => name is "Chin" | "Tail feather") == ["Tail feather", "Chin"]
  expect Emblem.of(Shape { ..lean, kept: ["Cheek", "Eye"] }).steps.map(step => step.feature)
    == ["Hind toe", "Chin", "Tail feather", "Wing", "Raised knee"]
}
