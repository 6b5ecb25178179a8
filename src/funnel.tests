type SmallSide = Int where 1 <= it <= 24
data Tip { column: u8, row: u8, height: u8 }

// The plain version tries the cone of every pixel of the silhouette.
fn farthest_cone(depth: Grid<Nearness>, column: Int, row: Int, slope: F64) -> F64 {
  var farthest = F64.infinity()
  for at, tip in depth.cells {
    if tip == no_surface { continue }
    distance = F64((at % depth.width - column).pow(2) + (at / depth.width - row).pow(2)).sqrt()
    farthest = min(farthest, F64(tip) + slope * distance)
  }

  farthest
}

test "the funnel is the farthest of the silhouette's cones" (
  width: SmallSide,
  height: SmallSide,
  tips: List<Tip>,
) {
  var depth = Grid.filled<Nearness>(width, height, no_surface)
  for tip in tips {
    at = Int(tip.row) % height * width + Int(tip.column) % width
    depth.cells[at] = 1_000_000_000 + Int(tip.height) * 1_000_000
  }

  found = from_depth(depth, 45.0, 100.0)
  expect (found is none) == tips.is_empty()
  funnel = found else return
  slope = F64(depth.cells.filter(tip => tip != no_surface).min() else 0) / 100.0
  for at, cell in funnel.cells {
    expect F64(cell) >= farthest_cone(depth, at % width, at / width, slope).floor()
    expect F64(cell) <= farthest_cone(depth, at % width, at / width, slope * 1.005)
  }
}

test "a funnel that rises past the eye stops at the greatest nearness" {
  var depth = Grid.filled<Nearness>(3, 2, no_surface)
  depth.cells[0] = max_nearness - 1
  funnel = from_depth(depth, 1.0, 0.1) else panic("there's a surface")
  expect funnel.cells == [max_nearness - 1] + List.filled(5, max_nearness)
}
