import ./camera { Camera, View }
import ./mesh { Mesh }
import ./shapes { as_lines, box, point, straight_view, two_boxes }

// Traces the top 10 rows in two bands, which meet at row `seam`.
fn traced(mesh: Mesh, seam: Int) -> Text {
  camera = Camera.new(straight_view())
  figure = Figure.new(mesh, camera, 1.0e6)
  var letters = List.filled<Str>(30 * 10, ".")
  for rows in [Interval { start: 0, end: seam }, Interval { start: seam, end: 10 }] {
    trace(figure, camera, rows, (column, row, _, _) => { letters[row * 30 + column] = "+" })
  }

  as_lines(letters)
}

// The block's front is columns 1 to 8 of rows 1 to 5, and its right side and its bottom run away.
test "creases are traced both ways, wherever the bands meet" {
  block = box("block", point(-7.0, -4.5, 5.0), point(-3.0, -2.0, 19.0))
  expect traced(block.mesh, each(1..10)) == """
    ..............................
    .++++++++.....................
    .+......++....................
    .+......+.+...................
    .+......+.+...................
    .+++++++++.+..................
    ...+++...++.+.................
    ......+++++++.................
    ..........+++.................
    ..............................
    """
}

test "a part is traced where it passes in front of itself, and along the picture's edge" {
  part = two_boxes(
    "part",
    (point(-2.0, -2.8, 4.0), point(2.0, -0.8, 4.001)),
    (point(-50.0, -50.0, 8.0), point(50.0, 50.0, 9.0)),
  )
  expect traced(part.mesh, each(1..10)) == """
    ++++++++++++++++++++++++++++++
    +............................+
    +............................+
    +.........++++++++++.........+
    +.........+........+.........+
    +.........+........+.........+
    +.........+........+.........+
    +.........++++++++++.........+
    +............................+
    +............................+
    """
}

test "the line along a large picture's edge is thicker" {
  camera = Camera.new(View { ..straight_view(), width: 1600, height: 1200 })
  figure =
    Figure.new(box("wall", point(-50.0, -50.0, 8.0), point(50.0, 50.0, 9.0)).mesh, camera, 1.0e9)
  var counts = [0; 8]
  trace(figure, camera, Interval { start: 1192, end: 1200 }, (_, row, _, _) => {
    counts[row - 1192] += 1
  })

  expect counts == [8, 8, 8, 8, 1600, 1600, 1600, 1600]
}
