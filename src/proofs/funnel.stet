// Why the sweeps never take the funnel behind the cones.
part of funnel

spec fn row_keeps_to_cones(line: [Nearness], row: Int, cones: Cones) -> Bool {
  every column, cell in line { cones.has(column, row, cell) }
}

proof fn tips_keep_to_cones(start: Grid<Nearness>, cones: Cones) {
  require start.width == cones.tips.width and start.cells.size == cones.tips.cells.size
  require every at, tip in cones.tips.cells {
    start.cells[at] == if tip == no_surface { max_nearness } else { tip }
  }

  claim keeps_to_cones(start, cones)
}

proof fn never_behind(funnel: Grid<Nearness>, cones: Cones, deepest: Nearness) {
  require keeps_to_cones(funnel, cones), deepest == deepest_in(cones.tips.cells)
  claim every cell in funnel.cells { cell >= deepest }
}

// A point that's in front of a cone still is after a step that rises steeply enough.
proof fn moved(
  cones: Cones,
  column: Int,
  row: Int,
  nearness: Int,
  across: Int,
  down: Int,
  rise: Int,
  to_column: Int,
  to_row: Int,
) {
  require nearness >= 0, cones.has(column, row, nearness), may_rise(rise, across, down, cones.slope)
  require (to_column - column).abs() == across.abs(), (to_row - row).abs() == down.abs()
  claim cones.has(to_column, to_row, nearness + rise)

  spec width = cones.tips.width
  if rise != max_nearness {
    prove every at, tip in cones.tips.cells {
      if is_steep_enough(nearness - tip, column - at % width, row - at / width, cones.slope) {
        is_steep_enough(
          nearness + rise - tip,
          to_column - at % width,
          to_row - at / width,
          cones.slope,
        )
      }
    } by {
      triangle(
        cones.slope,
        column - at % width,
        row - at / width,
        nearness - tip,
        to_column - column,
        to_row - row,
        rise,
      )
    }
  }
}

// The triangle inequality, by way of Cauchy and Schwarz's.
proof fn triangle(slope: Int, x: Int, y: Int, height: Int, across: Int, down: Int, rise: Int) {
  require is_steep_enough(height, x, y, slope), is_steep_enough(rise, across, down, slope)
  claim is_steep_enough(height + rise, x + across, y + down, slope)

  spec first = slope * slope * (x * x + y * y)
  spec second = slope * slope * (across * across + down * down)
  spec dot = slope * slope * (x * across + y * down)
  spec cross = slope * slope * (x * down - y * across)

  // This is Lagrange's identity. A square isn't negative, so it bounds `dot`.
  prove dot * dot + cross * cross == first * second
  products_keep_order(first, height * height, second, rise * rise)
  roots_keep_order(dot, cross, height * rise)
}

proof fn products_keep_order(a: Int, more_than_a: Int, b: Int, more_than_b: Int) {
  require 0 <= a <= more_than_a, 0 <= b <= more_than_b
  claim a * b <= more_than_a * more_than_b
}

proof fn roots_keep_order(a: Int, b: Int, limit: Int) {
  require limit >= 0, a * a + b * b <= limit * limit
  claim a <= limit
}
