import math { tau }

const side = 200

fn hidden_dot(x: F64, y: F64) -> Dot {
  (column, row) = (x.round().to_int_clamped(0, side - 1), y.round().to_int_clamped(0, side - 1))
  Dot { column: u16(column), row: u16(row), part: 0, is_hidden: true }
}

fn drawn(take dots: List<Dot>) -> Set<Dot> {
  remove_gaps(edit dots, side, side)
  Set.of(dots)
}

// Expects dashes and gaps of 4 to 12 pixels along a path, apart from the two at its ends. Each
// point is a tenth of a pixel from the one before.
fn check_dashes(path: [Dot], kept: Set<Dot>) {
  runs = path.chunks_by(dot => kept.has(dot)).map(run => run.size)
  expect runs.size >= 3
  for run in runs[1..runs.size - 1] { expect 40 <= run <= 120 }
}

fn straight_path(degrees: Int, offset: F64) -> List<Dot> {
  angle = F64(degrees).to_radians()
  List.filled_by(1500, at => {
    along = F64(at - 750) / 10.0
    hidden_dot(100.0 + offset + along * angle.cos(), 100.3 + along * angle.sin())
  })
}

test "a line is dashed whichever way it runs" {
  for degrees in 0..180 {
    path = straight_path(degrees, 0.0)
    check_dashes(path, drawn(path))
  }
}

test "a ring is dashed all the way around, wherever that begins" (start: u8) {
  radius = each(8.0, 13.5, 40.0, 97.0)
  steps = (radius * tau * 10.0).to_int_clamped(1, 10_000)
  path = List.filled_by(steps, at => {
    angle = F64(at) / F64(steps) * tau + F64(start)
    hidden_dot(100.0 + radius * angle.cos(), 100.0 + radius * angle.sin())
  })

  check_dashes(path + path, drawn(path))
}

test "borders that lie side by side have their gaps in the same places" {
  left = straight_path(90, 0.0)
  right = straight_path(90, each(0.0, 1.0))[each(0, 30, 60)..].map(dot => Dot { ..dot, part: 1 })
  kept = drawn(left + right)
  check_dashes(right, kept)
  for dot in right[100..] {
    expect kept.has(dot) == kept.has(Dot { ..dot, column: 100, part: 0 })
  }
}

test "a line that's seen through narrow slots is still dashed between them" {
  path = straight_path(0, 0.0).map(dot => Dot { ..dot, is_hidden: dot.column % 4 != 0 })
  kept = drawn(path)
  expect path.all(dot => dot.is_hidden or kept.has(dot))
  expect path.count(dot => not kept.has(dot)) > path.size / 4
}

type Near = u16 where it < 12

test "some of any border is drawn, and all that isn't hidden" (places: List<(Near, Near, Bool)>) {
  dots = places.map(((column, row, is_hidden)) => Dot { column, row, part: 0, is_hidden })
  kept = drawn(dots)
  expect kept.is_empty() == dots.is_empty()
  expect dots.all(dot => dot.is_hidden or kept.has(dot)) and kept.all(dot => dots.has(dot))
}
