// The places where a balloon's center might go, and how far each is from the opening.
import parallel
import ./balloon { Place }
import ./cutaway { Spot }
import ./grid { Grid }

// `room` is the largest radius that fits there. The opening includes the chosen part.
pub data Site { place: Place, room: F64, to_opening: F64 }

// A balloon stays this many pixels from the chosen part, from other balloons and from their lines.
pub const gap = 3.0

// Sites are on a lattice that has at least this many points, or else is every pixel.
const lattice_points = 40_000

// The sites that are less than `reach` pixels from the opening.
pub fn find(spots: Grid<Spot>, reach: Int) -> List<Site> {
  spacing = max((spots.cells.size / lattice_points).isqrt(), 1)
  to_chosen = row_distances(spots, spacing, reach, spot => spot.sight is :chosen)
  to_opening = row_distances(spots, spacing, reach, spot => spot.sight is :chosen or spot.is_opened)
  columns = spots.width.ceil_div(spacing)
  sites = parallel.filled_by(columns * spots.height.ceil_div(spacing), at => {
    (column, row) = (at % columns * spacing, at / columns * spacing)
    inset = min(min(column, spots.width - 1 - column), min(row, spots.height - 1 - row))
    Site {
      place: Place { column, row },
      room: min(F64(inset), distance(to_chosen, at % columns, row) - gap),
      to_opening: distance(to_opening, at % columns, row),
    }
  })

  sites.filter(site => site.to_opening < F64(reach))
}

// For each row, and each of the lattice's columns, how far along the row the nearest marked pixel
// is. It's `reach` if that's nearer.
fn row_distances(
  spots: Grid<Spot>,
  spacing: Int,
  reach: Int,
  is_marked: pure fn(Spot) -> Bool,
) -> List<List<Int>> {
  parallel.filled_by(spots.height, row => {
    var distances = List.filled(spots.width, reach)
    for column in 0..spots.width {
      if is_marked(spots.at(column, row)) { distances[column] = 0 }
    }

    for at in 1..spots.width { distances[at] = min(distances[at], distances[at - 1] + 1) }
    for at in reverse 1..spots.width {
      distances[at - 1] = min(distances[at - 1], distances[at] + 1)
    }

    List.filled_by(spots.width.ceil_div(spacing), column => distances[column * spacing])
  })
}

// The distance to the nearest marked pixel in any row.
fn distance(along_rows: [List<Int>], column: Int, row: Int) -> F64 {
  var squared = along_rows[row][column].pow(2), down = 1
  while down * down < squared {
    for other in [row - down, row + down] {
      if along_rows.get(other) is some(line) {
        squared = min(squared, down * down + line[column] * line[column])
      }
    }

    down += 1
  }

  F64(squared).sqrt()
}
