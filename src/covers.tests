import random
import ./camera { Camera, View }
import ./mesh { Mesh, Part }
import ./projection
import ./shapes { box, box_corners, box_triangles, point, slab, straight_view, two_boxes }
import ./step_model { closure }

fn sheet(near: F64) -> Part {
  box("sheet", point(-9.0, -9.0, near), point(9.0, 9.0, near + 0.5))
}

// The valve covers the middle 6 by 6 pixels.
fn covers_of(others: [Part]) -> Covers {
  parts = [slab("valve", 3.0, 3.0, 10.0, 11.0)] + others
  lineup = Lineup.new(parts, 0, Camera.new(straight_view()))
  find(lineup, lineup.in_the_way())
}

test "a stack needs only the pairs of neighbors" {
  expect covers_of([sheet(7.0), sheet(5.0), sheet(12.0), sheet(6.0)])
    == Covers { hidden: [36, 36, 36], covered: [[], [2], [0]] }
}

// The margin is 1/640 of the depth in this view, or 0.01 at 6.4.
test "a part covers another only from more than the margin in front" {
  expect covers_of([sheet(6.4), sheet(6.4099)]).covered == [[], []]
  expect covers_of([sheet(6.4), sheet(6.4101)]).covered == [[1], []]
  expect covers_of([sheet(6.4), sheet(6.407), sheet(6.414)]).covered == [[2], [], []]
}

test "only the nearest surfaces count, so a part doesn't cover one that it's inside" {
  block = box("block", point(-9.0, -9.0, 4.0), point(9.0, 9.0, 8.0))
  expect covers_of([sheet(6.0), block]).covered == [[], [0]]
}

test "parts that overlap only beside the chosen one don't cover each other" {
  left = box("left", point(-4.0, -4.0, 5.0), point(-0.5, 4.0, 5.001))
  hook = two_boxes(
    "hook",
    (point(0.6, -1.8, 6.0), point(1.8, 1.8, 6.001)),
    (point(-5.0, 3.0, 6.0), point(5.0, 4.0, 6.001)),
  )
  expect covers_of([left, hook]) == Covers { hidden: [12, 12], covered: [[], []] }
}

// Its depth is one of a few that are about half a margin apart, and some are a little tilted.
fn random_tile(edit rng: random.Rng, levels: Int) -> Part {
  low = point(
    rng.float() * 5.0 - 4.0,
    rng.float() * 5.0 - 4.0,
    6.4 + 0.006 * F64(rng.below(levels)),
  )
  tilt = if rng.below(8) == 0 { 0.02 * (rng.float() - 0.5) } else { 0.0 }
  corners = box_corners(low, low + point(rng.float() * 4.0, rng.float() * 4.0, 0.01))
  mesh = Mesh.new(corners.map(at => at + point(0.0, 0.0, tilt * at.x)), box_triangles)
  Part { name: "tile", mesh }
}

test "the sweep agrees with trying every pair at every pixel" {
  var rng = random.new(each(0..40))
  (count, levels) = (each(8, 100), 1 + rng.below(12))
  wide = box("valve", point(-5.0, -8.0, 10.0), point(5.0, 8.0, 11.0))
  camera = Camera.new(View { ..straight_view(), width: 12 })
  lineup = Lineup.new([wide] + List.filled_by(count, _ => random_tile(edit rng, levels)), 0, camera)
  parts = lineup.in_the_way()
  fronts = parts.map(part => projection.render_depth(lineup.figures[part], camera).cells)
  hidden = fronts.map(front => {
    List.filled_by(front.size, at => at).filter(at => 0 < lineup.depth.cells[at] < front[at])
  })

  covers = List.filled_by(parts.size, a => List.filled_by(parts.size, b => {
    hidden[b].any(at => F64(fronts[a][at]) > F64(fronts[b][at]) * (1.0 + 1.0 / 640.0))
  }))

  found = find(lineup, parts)
  expect found.hidden == hidden.map(pixels => pixels.size)
  expect closure(found.covered.map(under => List.filled_by(parts.size, b => under.has(u32(b)))))
    == closure(covers)
}
