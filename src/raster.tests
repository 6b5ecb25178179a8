// Corners are on or just beside half pixels, so that edges often pass right through a center.
type Halves = Int where 0 <= it <= 16
type Nudge = Int where 0 <= it <= 1
data Corner { x: Halves, y: Halves, nudge_x: Nudge, nudge_y: Nudge, nearness: u32 }

fn Corner.vertex(self) -> Vertex {
  Vertex {
    x: i32(@x * 32768 + @nudge_x),
    y: i32(@y * 32768 + @nudge_y),
    nearness: Int(@nearness) + 1,
  }
}

// The plain version weighs each corner by the triangle that the pixel's center makes with the
// other two. To break ties, it moves the center a hair to the right, and much less than that down.
fn plain_sample(corners: [Vertex], column: Int, row: Int) -> (Int, Int)? {
  var signs = 0, total: i128 = 0, weighted: i128 = 0
  for at, corner in corners {
    from = corners[(at + 1) % 3]
    to = corners[(at + 2) % 3]
    across = Int(to.x) - from.x
    down = Int(to.y) - from.y
    weight = across * (row * 65536 + 32768 - from.y) - down * (column * 65536 + 32768 - from.x)
    signs += ([weight, -down, across].first_where(term => term != 0) else 0).sign()
    total += weight
    weighted += i128(weight) * corner.nearness
  }

  if signs.abs() == 3 { (signs / 3, Int(weighted / total)) } else { none }
}

// Maps each covered pixel to its winding and nearness.
fn samples(corners: [Vertex], rows: Interval) -> Map<(Int, Int), (Int, Int)> {
  var found = Map<(Int, Int), (Int, Int)>()
  facet = Facet.new(corners[0], corners[1], corners[2]) else return found
  facet.each_span(rows, span => {
    for column in span.columns.start..span.columns.end {
      nearness = span.nearness + span.step * (column - span.columns.start)
      found[(column, span.row)] = (Int(facet.winding), nearness)
    }
  })

  found
}

test "spans agree with a test of each pixel" (a: Corner, b: Corner, c: Corner) {
  corners = [a.vertex(), b.vertex(), c.vertex()]
  found = samples(corners, Interval { start: 0, end: 9 })
  var count = 0
  for at in 0..81 {
    (winding, nearness) = plain_sample(corners, at % 9, at / 9) else continue
    sample = found.get((at % 9, at / 9)) else panic("a pixel was left out")
    expect sample.0 == winding

    // The step is rounded, which loses up to 1 at each pixel of a span.
    expect (sample.1 - nearness).abs() <= 9
    count += 1
  }

  expect found.size == count
}

test "a closed surface is left as often as it's entered" (
  a: Corner,
  b: Corner,
  c: Corner,
  d: Corner,
) {
  var windings = Map<(Int, Int), Int>()
  for face in [[a, c, b], [a, b, d], [b, c, d], [a, d, c]] {
    for pixel, sample in samples(face.map(corner => corner.vertex()), Interval {
      start: 0,
      end: 9,
    }) {
      windings.get_or_insert(pixel, 0) += sample.0
    }
  }

  expect windings.all((_, winding) => winding == 0)
}

test "a plane is used only if it meets the corners" {
  corners = [(0, 0), (4, 0), (0, 4)].map(((x, y)) => {
    Vertex { x: i32(x * pixel_steps), y: i32(y * pixel_steps), nearness: 1_000_000 + 1000 * x }
  })

  facet = Facet.new(corners[0], corners[1], corners[2]) else panic("it covers pixels")
  for (corner, across, expected) in [
    (1_000_510.0, 1001.0, (1_000_510, 1001)),
    (1_000_600.0, 1000.0, (1_000_500, 1000)),
    (1_000_500.0, 1030.0, (1_000_500, 1000)),
    (F64.nan(), F64.infinity(), (1_000_500, 1000)),
  ] {
    var spans = List<(Int, Int)>()
    facet.on(Plane { corner, across, down: 0.0 })
      .each_span(Interval { start: 0, end: 1 }, span => { spans.push((span.nearness, span.step)) })
    expect spans == [expected]
  }
}

test "the largest triangle doesn't overflow" {
  edge = i32(max_side * pixel_steps)
  corners = [
    Vertex { x: 0, y: 0, nearness: 1 },
    Vertex { x: edge, y: edge, nearness: max_nearness },
    Vertex { x: 0, y: edge, nearness: max_nearness },
  ]
  expect samples(corners, Interval { start: max_side - 1, end: max_side }).size == max_side - 1
}
