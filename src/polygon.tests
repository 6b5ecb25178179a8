import random
import ./shapes { outline_of, point }

// The area that the triangles cover, which is too large if any of them spills outside the face.
// The outline's numbers count `parts` to the unit.
fn covered_area(outline: [(Int, Int)], start: Int, is_reversed: Bool, parts: F64 = 1.0) -> F64 {
  points = outline.map(((x, y)) => point(F64(x) / parts, 7.0, F64(y) / parts))
  var face = List.filled_by(points.size, at => u32((at + start) % points.size))
  if is_reversed { face.reverse() }
  var triangles = List<Triangle>(), area = 0.0
  triangulate(points, face, edit triangles)
  expect triangles.size == face.size - 2
  for t in triangles {
    area += (points[t[1]] - points[t[0]]).cross(points[t[2]] - points[t[0]]).length() / 2.0
  }

  area
}

test "a bracket is covered exactly, from any corner and either side" {
  bracket = [(0, 0), (4, 0), (4, 1), (1, 1), (1, 4), (0, 4)]
  expect covered_area(bracket, each(0..6), each(true, false)) == 7.0
}

test "a hole that's reached by a doubled edge stays open" {
  plate = [(0, 0), (6, 0), (6, 6), (0, 6), (0, 0), (2, 2), (2, 4), (4, 4), (4, 2), (2, 2)]
  expect covered_area(plate, each(0..10), each(true, false)) == 32.0
}

test "holes stay open where corners line up in tenths" {
  plate = outline_of(
    "4,3 6,3 6,1 4,1 4,3 3,7 0,0 10,0 10,10 0,10 0,0 3,7 1,7 1,9 3,9 "
      + "4,8 5,8 5,7 4,7 4,8 3,9 3,7"
  )
  expect covered_area(plate, each(0..22), each(false, true), 10.0).is_near(0.91, 1.0e-9)
}

test "a face isn't refused where an edge to a hole runs straight on" {
  plate = outline_of(
    "6,8 6,7 4,8 2,9 2,7 1,7 0,0 1,6 2,6 4,6 5,6 5,4 4,6 2,6 2,4 4,3 6,3 9,2 9,1 "
      + "7,1 7,2 9,2 6,3 4,1 4,3 2,4 1,4 1,2 2,2 2,1 1,1 1,2 1,4 1,6 0,0 10,0 10,10 9,6 9,4 7,4 "
      + "7,7 7,9 9,9 9,7 7,7 7,4 9,6 10,10 0,10 0,0 1,7 1,9 2,9 4,8"
  )
  expect covered_area(plate, 0, each(false, true)) == 83.0
}

type Place = (Int, Int)

// Positive if c is to the left of the line from a to b.
fn side(a: Place, b: Place, c: Place) -> Int {
  (b.0 - a.0) * (c.1 - a.1) - (b.1 - a.1) * (c.0 - a.0)
}

// Whether a line from this corner of a ring sets out into the face.
fn sets_out_inside(ring: [Place], at: Int, toward: Place) -> Bool {
  (a, b, c) = (ring[(at + ring.size - 1) % ring.size], ring[at], ring[(at + 1) % ring.size])
  (first, second) = (side(a, b, toward) > 0, side(b, c, toward) > 0)
  if side(a, b, c) >= 0 { first and second } else { first or second }
}

fn edges_cross(a: Place, b: Place, c: Place, d: Place) -> Bool {
  side(a, b, c) * side(a, b, d) < 0 and side(c, d, a) * side(c, d, b) < 0
}

// Whether the line from a to b crosses an edge of the ring. Unless it `may_touch`, a corner on the
// way blocks it too.
fn is_blocked(ring: [Place], a: Place, b: Place, may_touch: Bool) -> Bool {
  for at, c in ring {
    if not may_touch and side(a, b, c) == 0 and (a < c < b or b < c < a) { return true }
    if edges_cross(a, b, c, ring[(at + 1) % ring.size]) { return true }
  }

  false
}

// Joins each hole to the outline by a doubled edge, between any two corners that see each other.
fn join_holes(
  edit outline: List<Place>,
  take holes: List<List<Place>>,
  may_touch: Bool,
  edit rng: random.Rng,
) {
  while not holes.is_empty() {
    which = rng.below(holes.size)
    (from, to) = (rng.below(outline.size), rng.below(holes[which].size))
    (a, b) = (outline[from], holes[which][to])
    if not sets_out_inside(outline, from, b) or not sets_out_inside(holes[which], to, a) {
      continue
    }

    if is_blocked(outline, a, b, may_touch) { continue }
    if holes.any(hole => is_blocked(hole, a, b, may_touch)) { continue }

    hole = holes.remove(which)
    outline = outline[..from + 1] + hole[to..] + hole[..to + 1] + outline[from..]
  }
}

// The outline of a plate with up to nine holes, and its area.
fn random_plate(may_touch: Bool, edit rng: random.Rng) -> (List<Place>, F64) {
  var holes = List<List<Place>>(), area = 100.0
  for cell in 0..9 {
    if rng.below(8) == 0 { continue }
    (x, y) = (1 + 3 * (cell % 3), 1 + 3 * (cell / 3))
    (width, height) = (1 + rng.below(2), 1 + rng.below(2))
    var hole: List<Place> = [(x, y), (x, y + height), (x + width, y + height), (x + width, y)]
    if rng.below(3) == 0 { _ = hole.remove(rng.below(4)) }
    area -= F64(width * height * (hole.size - 2)) / 2.0
    holes.push(hole)
  }

  var outline: List<Place> = [(0, 0), (10, 0), (10, 10), (0, 10)]
  join_holes(edit outline, holes, may_touch, edit rng)
  (outline, area)
}

test "a plate with up to nine holes is covered exactly, in any unit" (seed: u32) {
  var rng = random.new(seed)
  (outline, area) = random_plate(may_touch: false, edit rng)
  for parts in [1.0, 10.0, 25.4, 1000.0] {
    covered = covered_area(outline, rng.below(outline.size), rng.below(2) == 0, parts)
    expect (covered * parts * parts).is_near(area, 1.0e-9)
  }
}

// How often the outline goes counterclockwise around a place that's given in thirds.
fn winding(outline: [Place], thirds: Place) -> Int {
  var total = 0
  for at, (x, y) in outline {
    next = outline[(at + 1) % outline.size]
    a = (3 * x, 3 * y)
    b = (3 * next.0, 3 * next.1)
    if a.1 <= thirds.1 < b.1 and side(a, b, thirds) > 0 { total += 1 }
    if b.1 <= thirds.1 < a.1 and side(a, b, thirds) < 0 { total -= 1 }
  }

  total
}

// No two edges cross, and the outline goes around each place once or not at all. Its corners are
// whole numbers below `size`, so every area between its edges has a place that's in thirds.
fn is_sound(outline: [Place], size: Int) -> Bool {
  for at, a in outline {
    if is_blocked(outline, a, outline[(at + 1) % outline.size], may_touch: true) { return false }
  }

  for cell in 0..9 * size * size {
    if winding(outline, (cell % (3 * size), cell / (3 * size))) is not (0 | 1) { return false }
  }

  true
}

// How a flat outline is put in a file. A `rounded` one is turned, and written with six decimals.
type Placing = whole | tenths | inches | turned | rounded

fn Placing.point(self, place: Place) -> Point {
  (x, y) = (F64(place.0), F64(place.1))
  turned = point(0.6, 0.64, 0.48) * (x / 0.7) + point(-0.8, 0.48, 0.36) * (y / 0.7) + 30.0
  match self {
    :whole => point(x, 7.0, y)
    :tenths => point(x / 10.0, y / 10.0, 7.0)
    :inches => point(7.0, x / 25.4, y / 25.4)
    :turned => turned
    :rounded => turned.map(number => (number * 1.0e6).round() / 1.0e6)
  }
}

// If the triangles' edges add up to the outline, and none is turned over, then they cover each
// place just as often as the outline goes around it. It also keeps the mesh closed.
fn check_shape(outline: [Place], placing: Placing, start: Int, is_reversed: Bool) {
  points = outline.map(place => placing.point(place))
  var face = List.filled_by(points.size, at => u32((at + start) % points.size))
  if is_reversed { face.reverse() }
  var triangles = List<Triangle>(), uses = Map<(Place, Place), Int>()
  triangulate(points, face, edit triangles)
  for triangle in triangles {
    (a, b, c) = (outline[triangle[0]], outline[triangle[1]], outline[triangle[2]])
    expect if is_reversed { side(a, b, c) <= 0 } else { side(a, b, c) >= 0 }
    for edge in [(a, b), (b, c), (c, a)] { uses.increment(edge) }
  }

  for at, index in face {
    uses.increment((outline[face[(at + 1) % face.size]], outline[index]))
  }

  for (from, to), count in uses { expect uses.get((to, from)) == count }
}

test "a plate whose doubled edges pass through corners has just its own shape" (seed: u32) {
  var rng = random.new(seed)
  (outline, _) = random_plate(may_touch: true, edit rng)
  for placing in Placing.all {
    check_shape(outline, placing, rng.below(outline.size), rng.below(2) == 0)
  }
}

// On so few places, an outline touches itself in every way: at corners, on the middle of edges, and
// along edges that overlap.
test "any outline that doesn't cross itself has just its own shape" (seed: u32) {
  var rng = random.new(seed), outline: List<Place> = [(0, 0), (4, 0), (2, 4)]
  for _ in 0..100 {
    at = rng.below(outline.size)
    added = (rng.below(5), rng.below(5))
    changed = match rng.below(4) {
      0 => outline[..at + 1] + [added] + outline[at..]
      1 => outline[..at] + [added] + outline[at + 1..]
      else => outline[..at] + [added] + outline[at..]
    }

    if not is_sound(changed, 5) { continue }
    outline = changed
    placing = Placing.all[rng.below(Placing.all.size)]
    check_shape(outline, placing, rng.below(outline.size), rng.below(2) == 0)
  }
}

test "a face whose every edge is doubled covers nothing" {
  outline = outline_of(each("4,0 0,0 4,0 2,4 4,4 2,4", "0,0 4,0 1,0 2,0 1,1 2,0"))
  check_shape(outline, each(Placing.all), each(0..6), each(false, true))
}

type Height = Int where 1 <= it <= 4

test "a skyline is covered exactly" (first: Height, rest: List<Height>, start: u8, flip: Bool) {
  heights = [first] + rest
  var outline: List<(Int, Int)> = [(heights.size, 0), (0, 0)]
  for x, height in heights { outline.extend([(x, height), (x + 1, height)]) }
  expect covered_area(outline, start, flip) == F64(heights.sum())
}

test "a thin ragged sheet has just its own shape" (seed: u32) {
  var rng = random.new(seed)
  (swing, thickness) = (2 + rng.below(20), 1 + rng.below(3))
  line = List.filled_by(2 + rng.below(40), x => (x, rng.below(swing)))
  outline = line + line.reversed().map(((x, y)) => (x, y + thickness))
  for placing in Placing.all {
    check_shape(outline, placing, rng.below(outline.size), rng.below(2) == 0)
  }
}

test "a figure of eight is refused" {
  outline = [(0, 0), (6, 0), (6, 6), (8, 6), (9, 5), (9, 4), (8, 3), (0, 3)]
  expect covered_area(outline, 0, each(true, false)) fails Tangled {}
}

test "a twisted quad, which crosses itself, is still split in two" {
  expect covered_area(outline_of("0,0 4,0 1,2 3,2"), each(0..4), each(false, true)) > 0.0
}

fn corners_of(outline: [Place]) -> List<Corner> {
  List.filled_by(outline.size, at => {
    Corner { index: u32(at), slot: u32(at), at: Position { x: outline[at].0, y: outline[at].1 } }
  })
}

// Most of these outlines touch or cross themselves, where a corner that blocks an ear may be
// clipped.
test "remembering what blocks an ear never changes which one is clipped" (seed: u32) {
  var rng = random.new(seed), triangles = List<Triangle>(), at = 0, done = 0
  size = 3 + rng.below(10)
  var corners =
    corners_of(List.filled_by(4 + rng.below(20), _ => (rng.below(size), rng.below(size))))
  statuses = List.filled(corners.size, Status.untried)
  outcome = clip_ears(corners, edit triangles)
  while corners.size > 3 and not is_convex(corners) {
    var blank = copy statuses
    at = find_ear(corners, at, edit blank) else break
    expect triangles[done][1] == corners.remove(at).index
    done += 1
  }

  expect (outcome is :stuck) == (corners.size > 3 and not is_convex(corners))
}

test "an outline that crosses itself at a corner has no region" {
  outline = outline_of(
    each(
      "0,0 4,0 2,2 1,3 3,3 2,2",          // Its loops run opposite ways.
      "0,0 6,0 6,6 0,6 0,0 4,1 4,4 1,4",  // It goes twice around the middle.
      "0,0 4,0 4,2 2,2 2,0 2,-1 0,-1",    // It goes through the middle of an edge.
    )
  )
  expect split_region(corners_of(outline), 0) is none
}
