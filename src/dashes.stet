// Breaks hidden borders into dashes. They're measured along the line itself, since any pattern
// that's fixed to the picture leaves a line unbroken, or missing, in some direction.
import ./grid { Grid }
import ./pixel { PartId }
import ./raster { Side }

// A pixel of an outlined part's border. It's hidden if the picture shows something nearer there.
pub data Dot { column: u16, row: u16, part: PartId, is_hidden: Bool }

// About how many steps make a dash, or a gap. A step is to any of a pixel's eight neighbors.
const dash_steps = 6

type Cell = blank | waiting | dash | gap

// Removes the hidden dots that fall in gaps. Borders that touch count as one line, so that the
// dashes of one don't fill the gaps of another.
pub fn remove_gaps(edit dots: List<Dot>, width: Side, height: Side) {
  if not dots.any(dot => dot.is_hidden) { return }

  var pattern = Grid.filled(width, height, Cell.blank)
  for dot in dots { pattern.set(dot.column, dot.row, :waiting) }
  for dot in dots {
    if dot.is_hidden and pattern.at(dot.column, dot.row) is :waiting {
      dash_line(edit pattern, dot)
    }
  }

  dots.retain(dot => not dot.is_hidden or pattern.at(dot.column, dot.row) is :dash)
}

// Dashes the line that runs through `start`, which is in the middle of a dash.
fn dash_line(edit pattern: Grid<Cell>, start: Dot) {
  line = follow(edit pattern, start)
  length = line[line.size - 1].steps

  // The two ways around a loop meet at its far side, so that's made the middle of a dash or a gap.
  // A loop that's too small for both is all dash.
  changes = (length + 2) / dash_steps
  if changes == 0 { return }

  for stop in line {
    nearest_middle = (2 * stop.steps * changes + length) / (2 * length)
    if nearest_middle % 2 == 1 { pattern.set(stop.column, stop.row, :gap) }
  }
}

data Stop { column: Int, row: Int, steps: Int }

// Makes a dash of all the waiting cells that are joined to `start`, and returns them, nearest
// first.
fn follow(edit pattern: Grid<Cell>, start: Dot) -> List<Stop> {
  var line: List<Stop> = [Stop { column: start.column, row: start.row, steps: 0 }], done = 0
  pattern.set(start.column, start.row, :dash)
  while done < line.size {
    from = line[done]
    done += 1
    for row in max(from.row - 1, 0)..min(from.row + 2, pattern.height) {
      for column in max(from.column - 1, 0)..min(from.column + 2, pattern.width) {
        if pattern.at(column, row) is not :waiting { continue }
        pattern.set(column, row, :dash)
        line.push(Stop { column, row, steps: from.steps + 1 })
      }
    }
  }

  line
}
