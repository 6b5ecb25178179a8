// Splits a face into triangles. A plain fan would spill outside a concave face, such as the side of
// a bracket, so this clips ears. Where that goes wrong, region.stet takes over.
import ./mesh { Point, Triangle }

part region

// The face's outline crosses itself.
pub data Tangled {}

// Corners are placed in integers. With floats, a corner that's in line with two others could seem
// to be on both sides of them. With this many bits, the products in a turn fit in an Int.
const place_bits = 29
type Coordinate = Int where -(1 << place_bits) <= it <= 1 << place_bits
data Position { x: Coordinate, y: Coordinate }

// `index` is its point's, and `slot` is its own position in the face.
type Corner { index: u32, slot: u32, at: Position }

// Adds triangles that cover the face, and that turn the same way as it does.
pub fn triangulate(points: [Point], face: [u32], edit triangles: List<Triangle>) {
  require face.size >= 3

  if face.size == 3 {
    triangles.push([face[0], face[1], face[2]])
    return
  }

  start = triangles.size
  area = area_of(points, face)
  outcome = clip_ears(flatten(points, face, area, area.net.dominant_axis()), edit triangles)
  if outcome is :exact and not area.cancels_out() { return }

  facing = if area.cancels_out() { area.spanned } else { area.net }
  corners = flatten(points, face, area, facing.dominant_axis())
  for slack in slacks {
    exact = split_region(corners, slack) else continue
    triangles.truncate(start)
    triangles.extend(exact)
    return
  }

  // No exact split was found, so the face crosses itself as it's seen here. A warped quad can do
  // that in a sound mesh, and refusing it would refuse the whole machine. So a split that clipped
  // every ear is kept: it leaves the mesh closed, even if a triangle is turned over. The price is
  // that a true bow tie gets through too, and is drawn with a false shape.
  if outcome is :stuck { fail Tangled {} }
}

// The triangles' edges always add up to the outline. So unless one is `turned_over`, they cover
// each place just as often as the outline goes around it.
type Outcome = exact | turned_over | stuck

// What's known of a corner. It's blocked by the slot of another that was found in its triangle.
type Status = untried | blocked_by(u32) | clipped

fn clip_ears(take corners: List<Corner>, edit triangles: List<Triangle>) -> Outcome {
  var at = 0, outcome = Outcome.exact, statuses = List<Status>()
  while corners.size > 3 and not is_convex(corners) {
    statuses.grow_to(corners.size, :untried)  // Most faces are convex, and never need these.
    at = find_ear(corners, at, edit statuses) else return :stuck
    (before, ear, after) = around(corners, at)
    triangles.push([before.index, ear.index, after.index])
    statuses[ear.slot] = :clipped
    statuses[before.slot] = :untried
    statuses[after.slot] = :untried
    _ = corners.remove(at)
  }

  for next in 2..corners.size {
    triangles.push([corners[0].index, corners[next - 1].index, corners[next].index])
    if turn(corners[0], corners[next - 1], corners[next]) < 0 { outcome = :turned_over }
  }

  outcome
}

// Twice the area, as seen along each axis, of the face and of a wide triangle of its corners.
data Area { net: Point, spanned: Point }

fn area_of(points: [Point], face: [u32]) -> Area {
  origin = points[face[0]]
  var net = Point.zero(), spanned = Point.zero(), longest = Point.zero()
  for next in 2..face.size {
    (first, second) = (points[face[next - 1]] - origin, points[face[next]] - origin)
    if first.dot(first) > longest.dot(longest) { longest = first }
    net += first.cross(second)
    spanned = spanned.max(longest.cross(second).abs())
  }

  Area { net, spanned }
}

// If every edge is doubled, the net area is only rounding, and doesn't tell how the face lies.
fn Area.cancels_out(self) -> Bool {
  @net.max_abs_component() < @spanned.max_abs_component() / 1.0e4
}

// Drops an axis, so that what's left runs counterclockwise.
fn flatten(points: [Point], face: [u32], area: Area, axis: Int) -> List<Corner> {
  origin = points[face[0]]
  var across = (axis + 1) % 3, up = (axis + 2) % 3
  if area.net.component(axis) < 0.0 { swap(edit across, edit up) }

  // Scaling by a power of two keeps corners in line.
  var reach = 0.0
  for index in face {
    reach = max(reach, (points[index] - origin).max_abs_component())
  }

  shift = place_bits - reach.frexp().1
  List.filled_by(face.size, slot => {
    offset = points[face[slot]] - origin
    x = offset.component(across).ldexp(shift).to_int() else panic("it's within reach")
    y = offset.component(up).ldexp(shift).to_int() else panic("it's within reach")
    Corner { index: face[slot], slot: u32(slot), at: Position { x, y } }
  })
}

fn around(corners: [Corner], at: Int) -> (Corner, Corner, Corner) {
  (corners[(at + corners.size - 1) % corners.size], corners[at], corners[(at + 1) % corners.size])
}

// Positive for a left turn.
fn turn(a: Corner, b: Corner, c: Corner) -> Int {
  (b.at.x - a.at.x) * (c.at.y - a.at.y) - (b.at.y - a.at.y) * (c.at.x - a.at.x)
}

// How far c is from a in the direction of b, times the distance from a to b.
fn advance(a: Corner, b: Corner, c: Corner) -> Int {
  (b.at.x - a.at.x) * (c.at.x - a.at.x) + (b.at.y - a.at.y) * (c.at.y - a.at.y)
}

fn goes_straight_on(a: Corner, b: Corner, c: Corner) -> Bool {
  turn(a, b, c) == 0 and advance(a, b, c) > advance(a, b, b)
}

// The outline goes straight on or turns left at every corner, and never doubles back.
fn is_convex(corners: [Corner]) -> Bool {
  for at in 0..corners.size {
    (a, b, c) = around(corners, at)
    if not (turn(a, b, c) > 0 or goes_straight_on(a, b, c)) { return false }
  }

  true
}

// An ear is a corner whose triangle has no area, or else lies inside the face. Corners at the same
// place as the triangle's own don't count, since a face reaches a hole by an edge that it uses
// twice.
fn find_ear(corners: [Corner], start: Int, edit statuses: [Status]) -> Int? {
  // A straight corner is the last resort. Another corner may be at the same place, and would be
  // left in the middle of an edge, where it blocks every ear along that edge.
  var straight: Int? = none
  for step in 0..corners.size {
    at = (start + step) % corners.size
    if statuses[corners[at].slot] is :blocked_by(slot) and statuses[slot] is not :clipped {
      continue
    }

    (a, b, c) = around(corners, at)
    if goes_straight_on(a, b, c) {
      straight = at
    } else if turn(a, b, c) == 0 {
      return at
    } else if turn(a, b, c) > 0 {
      blocker = deepest_intruder(corners, a, b, c) else return at
      statuses[b.slot] = :blocked_by(blocker.slot)
    }
  }

  straight
}

// Of the corners in a triangle, the one that's farthest from the side across from b. Unless the
// face touches or crosses itself, the outline can't turn left there, so it isn't clipped while the
// triangle stands. Each triangle is then searched just once, which keeps the time to the square.
fn deepest_intruder(corners: [Corner], a: Corner, b: Corner, c: Corner) -> Corner? {
  var deepest: Corner? = none, depth = -1
  for other in corners {
    if turn(c, a, other) > depth and intrudes(other, a, b, c) {
      (deepest, depth) = (other, turn(c, a, other))
    }
  }

  deepest
}

fn intrudes(other: Corner, a: Corner, b: Corner, c: Corner) -> Bool {
  if other.at == a.at or other.at == b.at or other.at == c.at { return false }
  turn(a, b, other) >= 0 and turn(b, c, other) >= 0 and turn(c, a, other) >= 0
}
