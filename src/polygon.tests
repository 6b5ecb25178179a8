import ./shapes { point }

// The area that the triangles cover, which is too large if any of them spills outside the face.
fn covered_area(outline: [(Int, Int)], start: Int, is_reversed: Bool) -> F64 {
  points = outline.map(((x, y)) => point(F64(x), 7.0, F64(y)))
  var face = List.filled_by(points.size, at => u32((at + start) % points.size))
  if is_reversed { face.reverse() }
  var triangles = List<Triangle>(), area = 0.0
  triangulate(points, face, edit triangles)
  expect triangles.size == face.size - 2
  for t in triangles {
    area += (points[t[1]] - points[t[0]]).cross(points[t[2]] - points[t[0]]).length() / 2.0
  }

  area
}

test "a bracket is covered exactly, from any corner and either side" {
  bracket = [(0, 0), (4, 0), (4, 1), (1, 1), (1, 4), (0, 4)]
  expect covered_area(bracket, each(0..6), each(true, false)) == 7.0
}

test "a hole that's reached by a doubled edge stays open" {
  plate = [(0, 0), (6, 0), (6, 6), (0, 6), (0, 0), (2, 2), (2, 4), (4, 4), (4, 2), (2, 2)]
  expect covered_area(plate, each(0..10), each(true, false)) == 32.0
}

type Height = Int where 1 <= it <= 4

test "a skyline is covered exactly" (first: Height, rest: List<Height>, start: u8, flip: Bool) {
  heights = [first] + rest
  var outline: List<(Int, Int)> = [(heights.size, 0), (0, 0)]
  for x, height in heights { outline.extend([(x, height), (x + 1, height)]) }
  expect covered_area(outline, start, flip) == F64(heights.sum())
}

test "a figure of eight is refused" {
  outline = [(0, 0), (6, 0), (6, 6), (8, 6), (9, 5), (9, 4), (8, 3), (0, 3)]
  expect covered_area(outline, 0, each(true, false)) fails Tangled {}
}
