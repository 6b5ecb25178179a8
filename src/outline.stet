// Traces an uncuttable part that blocks the view. Each such part is traced alone, so that one which
// is inside or behind another still shows.
import ./camera { Camera }
import ./figure { Figure, Normal }
import ./grid { Grid }
import ./lines { Sample }
import ./raster { Interval }

const nothing_there = Sample { nearness: 0.0, normal: Normal { x: 0, y: 0, z: 0 } }

// A `border` goes around all that the figure covers. An `inner` line is a crease, or a place where
// the figure passes in front of itself.
pub type Line = border | inner

// Along the picture's edge, a thin line would be overlooked. So there it's a pixel thick for each
// this many of the picture's shorter side.
const side_per_thickness = 300

// Calls `visit` with the column and row of each pixel in these rows that's on one of the figure's
// lines, and with the figure's nearness there.
pub fn trace(figure: Figure, camera: Camera, rows: Interval, visit: fn(Int, Int, Line, F32)) {
  around = Interval { start: max(rows.start - 1, 0), end: min(rows.end + 1, camera.height) }
  samples = render_alone(figure, camera, around)
  thickness = max(min(camera.width, camera.height) / side_per_thickness, 1)
  for row in rows.start..rows.end {
    for column in 0..camera.width {
      nearness = samples.at(column, row - around.start).nearness
      if nearness == 0.0 { continue }

      inset = min(min(column, camera.width - 1 - column), min(row, camera.height - 1 - row))
      if inset < thickness {
        visit(column, row, :border, nearness)
      } else if line_at(samples, column, row - around.start, F32(camera.focal_length))
          is some(line) {
        visit(column, row, line, nearness)
      }
    }
  }
}

fn render_alone(figure: Figure, camera: Camera, rows: Interval) -> Grid<Sample> {
  var samples = Grid.filled(camera.width, rows.end - rows.start, nothing_there)
  figure.each_span(rows, (span, face) => {
    first = (span.row - rows.start) * camera.width
    for at, edit sample in samples.cells[first..][span.columns.start..span.columns.end] {
      nearness = F32(span.nearness_at(at))
      if nearness > sample.nearness { sample = Sample { nearness, normal: face.normal } }
    }
  })

  samples
}

fn line_at(samples: Grid<Sample>, column: Int, row: Int, focal_length: F32) -> Line? {
  (left, right) = (samples.at(column - 1, row), samples.at(column + 1, row))
  (above, below) = (samples.at(column, row - 1), samples.at(column, row + 1))
  if [left, right, above, below].any(sample => sample.nearness == 0.0) { return :border }

  here = samples.at(column, row)
  is_inner = lines.is_line(left, here, right, focal_length)
    or lines.is_line(above, here, below, focal_length)
  if is_inner { :inner } else { none }
}
