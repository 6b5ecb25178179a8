import ./camera { View }
import ./mesh { Mesh, Point }
import ./raster { Interval }
import ./shapes { box_corners, box_triangles, point, straight_view, valve }

// The plug is sunk in the valve, and reaches its front along one edge. This tries just the top and
// the bottom row of the largest picture.
fn is_plug_in_front(eye: Point, field_of_view: F64) -> Bool {
  look_at = point(0.0, 0.0, 10.0)
  camera =
    Camera.new(View { ..straight_view(), eye, look_at, field_of_view, width: 8192, height: 8192 })
  corners = box_corners(point(-0.5, -1.7, 10.0), point(1.8, 1.6, 10.5))
    .map(corner => corner + point(0.0, 0.0, (corner.x + 0.5) / 1000.0))
  plug = Part { name: "plug", mesh: Mesh.new(corners, box_triangles) }
  figures = project_parts([valve(), plug], 0, camera)
  for rows in [Interval { start: 0, end: 1 }, Interval { start: 8191, end: 8192 }] {
    var depth = List.filled<Nearness>(8192, no_surface)
    add_depth(edit depth, figures[0].strokes(rows, 8192))
    if is_in_front(figures[1].strokes(rows, 8192), depth) { return true }
  }

  false
}

test "a sunken plug isn't in the way in the largest picture, at the narrowest view" {
  expect not is_plug_in_front(point(-97.0, -25.0, -90.0), 1.0)
}

test "a sunken plug is never in the way, however fine the pixels" (x: i8, y: i8) {
  expect not is_plug_in_front(point(F64(x), F64(y), -90.0), each(1.0, 2.0, 4.0, 40.0))
}
