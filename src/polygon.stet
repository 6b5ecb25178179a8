// Splits a face into triangles. A plain fan would spill outside a concave face, such as the side of
// a bracket, so this clips ears.
import ./mesh { Point, Triangle }

// The face's outline crosses itself.
pub data Tangled {}

// Corners are placed in integers. With floats, a corner that's in line with two others could seem
// to be on both sides of them. With this many bits, the products in a turn fit in an Int.
const place_bits = 29
type Coordinate = Int where -(1 << place_bits) <= it <= 1 << place_bits
data Position { x: Coordinate, y: Coordinate }

type Corner { index: u32, at: Position }

// Adds triangles that cover the face, and that turn the same way as it does.
pub fn triangulate(points: [Point], face: [u32], edit triangles: List<Triangle>) {
  require face.size >= 3

  if face.size == 3 {
    triangles.push([face[0], face[1], face[2]])
    return
  }

  var corners = flatten(points, face), at = 0
  while corners.size > 3 and not is_convex(corners) {
    at = find_ear(corners, at) else fail Tangled {}
    (before, ear, after) = around(corners, at)
    triangles.push([before.index, ear.index, after.index])
    _ = corners.remove(at)
  }

  for next in 2..corners.size {
    triangles.push([corners[0].index, corners[next - 1].index, corners[next].index])
  }
}

// Drops the axis that the face looks along the most, so that what's left runs counterclockwise.
fn flatten(points: [Point], face: [u32]) -> List<Corner> {
  origin = points[face[0]]
  var normal = Point.zero()
  for next in 2..face.size {
    normal += (points[face[next - 1]] - origin).cross(points[face[next]] - origin)
  }

  axis = normal.dominant_axis()
  var across = (axis + 1) % 3, up = (axis + 2) % 3
  if normal.component(axis) < 0.0 { swap(edit across, edit up) }

  // Scaling by a power of two keeps corners in line.
  var reach = 0.0
  for index in face {
    reach = max(reach, (points[index] - origin).max_abs_component())
  }

  shift = place_bits - reach.frexp().1
  face.map(index => {
    offset = points[index] - origin
    x = offset.component(across).ldexp(shift).to_int() else panic("it's within reach")
    y = offset.component(up).ldexp(shift).to_int() else panic("it's within reach")
    Corner { index, at: Position { x, y } }
  })
}

fn around(corners: [Corner], at: Int) -> (Corner, Corner, Corner) {
  (corners[(at + corners.size - 1) % corners.size], corners[at], corners[(at + 1) % corners.size])
}

// Positive for a left turn.
fn turn(a: Corner, b: Corner, c: Corner) -> Int {
  (b.at.x - a.at.x) * (c.at.y - a.at.y) - (b.at.y - a.at.y) * (c.at.x - a.at.x)
}

fn goes_straight_on(a: Corner, b: Corner, c: Corner) -> Bool {
  turn(a, b, c) == 0
    and (b.at.x - a.at.x) * (c.at.x - b.at.x) + (b.at.y - a.at.y) * (c.at.y - b.at.y) > 0
}

// The outline goes straight on or turns left at every corner, and never doubles back.
fn is_convex(corners: [Corner]) -> Bool {
  for at in 0..corners.size {
    (a, b, c) = around(corners, at)
    if not (turn(a, b, c) > 0 or goes_straight_on(a, b, c)) { return false }
  }

  true
}

// An ear is a corner whose triangle has no area, or else lies inside the face. Corners at the same
// place as the triangle's own don't count, since a face reaches a hole by an edge that it uses
// twice.
fn find_ear(corners: [Corner], start: Int) -> Int? {
  // A straight corner is the last resort. Another corner may be at the same place, and would be
  // left in the middle of an edge, where it blocks every ear along that edge.
  var straight: Int? = none
  for step in 0..corners.size {
    at = (start + step) % corners.size
    (a, b, c) = around(corners, at)
    if goes_straight_on(a, b, c) {
      straight = at
    } else if turn(a, b, c) == 0
        or (turn(a, b, c) > 0 and not corners.any(other => intrudes(other, a, b, c))) {
      return at
    }
  }

  straight
}

fn intrudes(other: Corner, a: Corner, b: Corner, c: Corner) -> Bool {
  if other.at == a.at or other.at == b.at or other.at == c.at { return false }
  turn(a, b, other) >= 0 and turn(b, c, other) >= 0 and turn(c, a, other) >= 0
}
