import ./shapes { box, box_corners, box_triangles, point }

fn cube_corners() -> List<Point> { box_corners(point(0.0, 0.0, 0.0), point(1.0, 1.0, 1.0)) }

test "a box is closed, and has a center" {
  mesh = box("box", point(0.0, 2.0, -4.0), point(2.0, 4.0, 0.0)).mesh
  expect mesh.points.size == 8 and mesh.triangles.size == 12
  expect mesh.center() == point(1.0, 3.0, -2.0)
}

test "a missing or flipped triangle is refused" {
  var triangles = copy box_triangles
  at = each(0..12)
  if each(true, false) { _ = triangles.remove(at) } else { triangles[at].swap(0, 1) }
  expect Mesh.new(cube_corners(), triangles) fails OpenEdge { .. }
}

test "repeated points are joined, whatever the sign of a zero" {
  corners = cube_corners() + box_corners(point(-0.0, -0.0, -0.0), point(1.0, 1.0, 1.0))
  var triangles = copy box_triangles
  for edit corner in triangles[0] { corner += 8 }
  expect Mesh.new(corners, triangles).points.size == 8
}

type Corner = u32 where it < 4

fn count_edges(triangles: [Triangle], from: Int, to: Int) -> Int {
  triangles.sum(
    t => [(t[0], t[1]), (t[1], t[2]), (t[2], t[0])].count(((a, b)) => a == from and b == to)
  )
}

test "an edge is open just if it's used more one way than the other" (
  corners: List<(Corner, Corner, Corner)>,
  mirrored: u8,
) {
  var triangles = List<Triangle>()
  for at, (a, b, c) in corners {
    triangles.push([a, b, c])
    if at < mirrored { triangles.push([c, b, a]) }
  }

  if find_open_edge(triangles) is some((from, to)) {
    expect count_edges(triangles, from, to) != count_edges(triangles, to, from)
  } else {
    for edge in 0..16 {
      expect count_edges(triangles, edge / 4, edge % 4)
        == count_edges(triangles, edge % 4, edge / 4)
    }
  }
}
