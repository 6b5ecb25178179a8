import ./shapes { point, straight_view }

test "a point falls where perspective puts it" {
  camera = Camera.new(straight_view())
  expect camera.position(camera.locate(point(2.0, -1.0, 4.0))) == (20 * 65536, 15 * 32768)
}

test "a view with no direction or no up is refused" {
  expect Camera.new(View { ..straight_view(), look_at: point(0.0, 0.0, 0.0) }) fails :no_direction
  up = each(point(0.0, 0.0, -3.0), point(0.0, 0.0, 0.0))
  expect Camera.new(View { ..straight_view(), up }) fails :looks_along_up
}

test "clipping drops what's behind the eye" {
  expect clip([point(0.0, 0.0, -1.0), point(5.0, 0.0, -1.0), point(0.0, 5.0, -1.0)]).is_empty()
  clipped = clip([point(0.0, 0.0, 2.0), point(4.0, 0.0, 2.0), point(0.0, 1.0, 2.0)])
  expect clipped.map(corner => (corner.x, corner.y))
    == [(0.0, 0.0), (2.0, 0.0), (2.0, 0.5), (0.0, 1.0)]
}
