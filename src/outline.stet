// Traces an uncuttable part that blocks the view. Each such part is traced alone, so that one which
// is inside or behind another still shows.
import ./camera { Camera }
import ./figure { Figure, Normal }
import ./grid { Grid }
import ./lines { Sample }
import ./raster { Interval }

const nothing_there = Sample { nearness: 0.0, normal: Normal { x: 0, y: 0, z: 0 } }

// Calls `visit` with the column, row and nearness of each pixel in these rows that's on the
// figure's silhouette, or on one of its lines.
pub fn trace(figure: Figure, camera: Camera, rows: Interval, visit: fn(Int, Int, F32)) {
  around = Interval { start: max(rows.start - 1, 0), end: min(rows.end + 1, camera.height) }
  samples = render_alone(figure, camera, around)
  for row in rows.start..rows.end {
    for column in 0..camera.width {
      nearness = samples.at(column, row - around.start).nearness
      if nearness > 0.0
          and is_on_line(samples, column, row - around.start, F32(camera.focal_length)) {
        visit(column, row, nearness)
      }
    }
  }
}

fn render_alone(figure: Figure, camera: Camera, rows: Interval) -> Grid<Sample> {
  var samples = Grid.filled(camera.width, rows.end - rows.start, nothing_there)
  figure.each_span(rows, (span, face) => {
    first = (span.row - rows.start) * camera.width
    for at, edit sample in samples.cells[first..][span.columns.start..span.columns.end] {
      nearness = F32(span.nearness_at(at))
      if nearness > sample.nearness { sample = Sample { nearness, normal: face.normal } }
    }
  })

  samples
}

fn is_on_line(samples: Grid<Sample>, column: Int, row: Int, focal_length: F32) -> Bool {
  [(1, 0), (0, 1)].any(((across, down)) => {
    before = samples.nearest(column - across, row - down)
    after = samples.nearest(column + across, row + down)
    is_silhouette = before.nearness == 0.0 or after.nearness == 0.0
    is_silhouette or lines.is_line(before, samples.at(column, row), after, focal_length)
  })
}
