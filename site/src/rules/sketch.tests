import ./figure { Bone }

// A drop that points to the right, with sides that bend by `bend` degrees.
pub fn drop(tip_x: F64 = 100.0, bend: F64 = 20.0) -> Sketch {
  ring: List<Peg> = [Bone {}.point("Tip", tip_x, 0, bend), Bone {}.circle("Drop", 0, 0, 50, bend)]
  Sketch.of(Figure { rings: [ring] }) else panic("the drop can't be sketched")
}

test "with straight sides, a drop twice as long as its radius wraps two thirds of its circle" {
  [tip, body] = drop(bend: 0.01).stops() else panic("expected two stops")
  expect tip.turn().to_degrees().is_near(120.0, 0.1)
  expect body.turn().to_degrees().is_near(240.0, 0.1)
}

test "the turns and the bends of a ring add up to one whole turn" {
  bend = each(-30.0, 5.0, 40.0)
  turns = drop(bend: bend).stops().sum(stop => stop.turn())
  expect (turns.to_degrees() + 2.0 * bend).is_near(360.0, 1e-6)
}

test "a point that's inside its neighbor is pushed out of it" {
  [tip, body] = drop(tip_x: 30.0).stops() else panic("expected two stops")
  expect tip.peg.circle.center == Vector { x: 51.5 } and body.peg.circle.center == Vector {}
}

test "a ring of one circle goes all the way round it" {
  eye = Sketch.of(Figure { rings: [[Bone {}.circle("Eye", 0, 0, 9, 0)]] }) else panic("no sketch")
  expect eye.stops().map(stop => stop.turn()) == [tau]
}
