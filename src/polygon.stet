// Splits a face into triangles. A plain fan would spill outside a concave face, such as the side of
// a bracket, so this clips ears.
import vectors { Vec2, vec2 }
import ./mesh { Point, Triangle }

// The face's outline crosses itself.
pub data Tangled {}

type Corner { index: u32, at: Vec2<F64> }

// Adds triangles that cover the face, and that turn the same way as it does.
pub fn triangulate(points: [Point], face: [u32], edit triangles: List<Triangle>) {
  require face.size >= 3

  if face.size == 3 {
    triangles.push([face[0], face[1], face[2]])
    return
  }

  var corners = flatten(points, face), at = 0
  while corners.size > 3 and not is_convex(corners) {
    at = find_ear(corners, at) else fail Tangled {}
    (before, ear, after) = around(corners, at)
    triangles.push([before.index, ear.index, after.index])
    _ = corners.remove(at)
  }

  for next in 2..corners.size {
    triangles.push([corners[0].index, corners[next - 1].index, corners[next].index])
  }
}

// Drops the axis that the face looks along the most, so that what's left runs counterclockwise.
fn flatten(points: [Point], face: [u32]) -> List<Corner> {
  origin = points[face[0]]
  var normal = Point.zero()
  for next in 2..face.size {
    normal += (points[face[next - 1]] - origin).cross(points[face[next]] - origin)
  }

  axis = normal.dominant_axis()
  face.map(index => {
    x = points[index].component((axis + 1) % 3)
    y = points[index].component((axis + 2) % 3)
    Corner { index, at: if normal.component(axis) < 0.0 { vec2(y, x) } else { vec2(x, y) } }
  })
}

fn around(corners: [Corner], at: Int) -> (Corner, Corner, Corner) {
  (corners[(at + corners.size - 1) % corners.size], corners[at], corners[(at + 1) % corners.size])
}

// Positive for a left turn.
fn turn(a: Corner, b: Corner, c: Corner) -> F64 { (b.at - a.at).cross(c.at - a.at) }

// The outline goes straight on or turns left at every corner, and never doubles back.
fn is_convex(corners: [Corner]) -> Bool {
  for at in 0..corners.size {
    (a, b, c) = around(corners, at)
    is_straight = turn(a, b, c) == 0.0 and (b.at - a.at).dot(c.at - b.at) > 0.0
    if not (turn(a, b, c) > 0.0 or is_straight) { return false }
  }

  true
}

// An ear is a corner whose triangle has no area, or else lies inside the face. Corners at the same
// place as the triangle's own don't count, since a face reaches a hole by an edge that it uses
// twice.
fn find_ear(corners: [Corner], start: Int) -> Int? {
  for step in 0..corners.size {
    at = (start + step) % corners.size
    (a, b, c) = around(corners, at)
    if turn(a, b, c) == 0.0 { return at }
    if turn(a, b, c) > 0.0 and not corners.any(other => intrudes(other, a, b, c)) { return at }
  }

  none
}

fn intrudes(other: Corner, a: Corner, b: Corner, c: Corner) -> Bool {
  if other.at == a.at or other.at == b.at or other.at == c.at { return false }
  turn(a, b, other) >= 0.0 and turn(b, c, other) >= 0.0 and turn(c, a, other) >= 0.0
}
