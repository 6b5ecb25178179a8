import random
import ./shapes { outline_of, point }

// The area that the triangles cover, which is too large if any of them spills outside the face.
// The outline's numbers count `parts` to the unit.
fn covered_area(outline: [(Int, Int)], start: Int, is_reversed: Bool, parts: F64 = 1.0) -> F64 {
  points = outline.map(((x, y)) => point(F64(x) / parts, 7.0, F64(y) / parts))
  var face = List.filled_by(points.size, at => u32((at + start) % points.size))
  if is_reversed { face.reverse() }
  var triangles = List<Triangle>(), area = 0.0
  triangulate(points, face, edit triangles)
  expect triangles.size == face.size - 2
  for t in triangles {
    area += (points[t[1]] - points[t[0]]).cross(points[t[2]] - points[t[0]]).length() / 2.0
  }

  area
}

test "a bracket is covered exactly, from any corner and either side" {
  bracket = [(0, 0), (4, 0), (4, 1), (1, 1), (1, 4), (0, 4)]
  expect covered_area(bracket, each(0..6), each(true, false)) == 7.0
}

test "a hole that's reached by a doubled edge stays open" {
  plate = [(0, 0), (6, 0), (6, 6), (0, 6), (0, 0), (2, 2), (2, 4), (4, 4), (4, 2), (2, 2)]
  expect covered_area(plate, each(0..10), each(true, false)) == 32.0
}

test "holes stay open where corners line up in tenths" {
  plate = outline_of(
    "4,3 6,3 6,1 4,1 4,3 3,7 0,0 10,0 10,10 0,10 0,0 3,7 1,7 1,9 3,9 "
      + "4,8 5,8 5,7 4,7 4,8 3,9 3,7"
  )
  expect covered_area(plate, each(0..22), each(false, true), 10.0).is_near(0.91, 1.0e-9)
}

test "a face isn't refused where an edge to a hole runs straight on" {
  plate = outline_of(
    "6,8 6,7 4,8 2,9 2,7 1,7 0,0 1,6 2,6 4,6 5,6 5,4 4,6 2,6 2,4 4,3 6,3 9,2 9,1 "
      + "7,1 7,2 9,2 6,3 4,1 4,3 2,4 1,4 1,2 2,2 2,1 1,1 1,2 1,4 1,6 0,0 10,0 10,10 9,6 9,4 7,4 "
      + "7,7 7,9 9,9 9,7 7,7 7,4 9,6 10,10 0,10 0,0 1,7 1,9 2,9 4,8"
  )
  expect covered_area(plate, 0, each(false, true)) == 83.0
}

type Place = (Int, Int)

// Positive if c is to the left of the line from a to b.
fn side(a: Place, b: Place, c: Place) -> Int {
  (b.0 - a.0) * (c.1 - a.1) - (b.1 - a.1) * (c.0 - a.0)
}

// Whether a line from this corner of a ring sets out into the face.
fn sets_out_inside(ring: [Place], at: Int, toward: Place) -> Bool {
  (a, b, c) = (ring[(at + ring.size - 1) % ring.size], ring[at], ring[(at + 1) % ring.size])
  (first, second) = (side(a, b, toward) > 0, side(b, c, toward) > 0)
  if side(a, b, c) >= 0 { first and second } else { first or second }
}

// Whether the line from a to b crosses an edge of the ring, or passes through a corner.
fn is_blocked(ring: [Place], a: Place, b: Place) -> Bool {
  for at, c in ring {
    d = ring[(at + 1) % ring.size]
    if side(a, b, c) == 0 and (a < c < b or b < c < a) { return true }
    if side(a, b, c) * side(a, b, d) < 0 and side(c, d, a) * side(c, d, b) < 0 { return true }
  }

  false
}

// Joins each hole to the outline by a doubled edge, between any two corners that see each other.
fn join_holes(edit outline: List<Place>, take holes: List<List<Place>>, edit rng: random.Rng) {
  while not holes.is_empty() {
    which = rng.below(holes.size)
    (from, to) = (rng.below(outline.size), rng.below(holes[which].size))
    (a, b) = (outline[from], holes[which][to])
    if not sets_out_inside(outline, from, b) or not sets_out_inside(holes[which], to, a) {
      continue
    }

    if is_blocked(outline, a, b) or holes.any(hole => is_blocked(hole, a, b)) { continue }

    hole = holes.remove(which)
    outline = outline[..from + 1] + hole[to..] + hole[..to + 1] + outline[from..]
  }
}

test "a plate with up to nine holes is covered exactly, in any unit" (seed: u32) {
  var rng = random.new(seed), holes = List<List<Place>>(), area = 100.0
  for cell in 0..9 {
    if rng.below(8) == 0 { continue }
    (x, y) = (1 + 3 * (cell % 3), 1 + 3 * (cell / 3))
    (width, height) = (1 + rng.below(2), 1 + rng.below(2))
    var hole: List<Place> = [(x, y), (x, y + height), (x + width, y + height), (x + width, y)]
    if rng.below(3) == 0 { _ = hole.remove(rng.below(4)) }
    area -= F64(width * height * (hole.size - 2)) / 2.0
    holes.push(hole)
  }

  var outline: List<Place> = [(0, 0), (10, 0), (10, 10), (0, 10)]
  join_holes(edit outline, holes, edit rng)
  for parts in [1.0, 10.0, 25.4, 1000.0] {
    covered = covered_area(outline, rng.below(outline.size), rng.below(2) == 0, parts)
    expect (covered * parts * parts).is_near(area, 1.0e-9)
  }
}

type Height = Int where 1 <= it <= 4

test "a skyline is covered exactly" (first: Height, rest: List<Height>, start: u8, flip: Bool) {
  heights = [first] + rest
  var outline: List<(Int, Int)> = [(heights.size, 0), (0, 0)]
  for x, height in heights { outline.extend([(x, height), (x + 1, height)]) }
  expect covered_area(outline, start, flip) == F64(heights.sum())
}

test "a figure of eight is refused" {
  outline = [(0, 0), (6, 0), (6, 6), (8, 6), (9, 5), (9, 4), (8, 3), (0, 3)]
  expect covered_area(outline, 0, each(true, false)) fails Tangled {}
}
