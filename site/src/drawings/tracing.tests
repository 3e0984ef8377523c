import ../geometry/vector { Vector }

test "five eighths of the way through two like arcs is a quarter of the second" {
  arc = Arc { center: Vector {}, radius: 50, start: 0.0, sweep: -2.0 }
  expect drawn_so_far([arc, arc], 0.625).map(part => part.sweep) == [-2.0, -0.5]
  expect drawn_so_far([arc, arc], 1.0) == [arc, arc] and drawn_so_far([arc], 0.0).is_empty()
}
