// Projects a machine onto the screen, and finds which parts are in front of the chosen one. Nothing
// is cut here, so the cutaway and the steps both start from it.
import parallel
import ./camera { Camera }
import ./figure { Figure, Stroke, front_of }
import ./grid { Grid, band_rows, rows_of }
import ./mesh { Part }
import ./pixel { PartId }
import ./raster { Nearness, max_side, no_surface }

pub type Unseen = out_of_view | eye_touches(part: Text)

// Whether the chosen part covers this pixel, whatever else does.
pub spec fn is_on_silhouette(parts: [Part], chosen: PartId, camera: Camera, at: Int) -> Bool {
  project_parts(parts, chosen, camera) returns figures
    and figures[chosen].front_at(camera, at) != no_surface
}

// Whether one figure is in front of another at any
pub spec fn hides(figure: Figure, other: Figure, camera: Camera) -> Bool {
  any at in 0..camera.width * camera.height {
    no_surface < other.front_at(camera, at) < figure.front_at(camera, at)
  }
}

// The nearness of the chosen part's farthest point. That leaves room for surfaces that are 65,536
// times nearer, and tells depths apart far more finely than a pixel.
const chosen_nearness = F64(1 << 36)

// Where another part touches the chosen one, rounding would put it in front at stray pixels. So the
// chosen part is brought forward by this much of a pixel's width.
const contact_margin = 1.0 / 64.0

// But it's at least this share of the part's depth. Each of two surfaces may be rounded by up to 1
// of nearness for each pixel across the picture.
const least_margin = F64(2 * max_side) / chosen_nearness

pub fn chosen_margin(camera: Camera) -> F64 {
  max(contact_margin / camera.focal_length, least_margin)
}

// Returns a figure for each part. Their nearnesses are all on one scale, which the chosen part
// sets.
pub fn project_parts(parts: [Part], chosen: PartId, camera: Camera) -> List<Figure> {
  claim if succeeds {
    result.size == parts.size and every id, part in parts {
      if part.is_left_out() { result[id].rows.is_empty() }
    }
  }

  var farthest = 0.0
  for point in parts[chosen].mesh.points { farthest = max(farthest, camera.locate(point).z) }
  if farthest == 0.0 { fail Unseen.out_of_view }

  parallel.filled_by(parts.size, part => {
    margin = if part == chosen { chosen_margin(camera) } else { 0.0 }
    Figure.new(parts[part].mesh, camera, chosen_nearness * farthest * (1.0 + margin)) catch _ {
      fail Unseen.eye_touches(parts[part].name)
    }
  })
}

// The figure's nearest surface at each pixel of the picture.
pub fn render_depth(figure: Figure, camera: Camera) -> Grid<Nearness> {
  claim result.width == camera.width and result.height == camera.height
  claim every at, cell in result.cells { cell == figure.front_at(camera, at) }

  var depth = Grid.filled<Nearness>(camera.width, camera.height, no_surface)
  depth.each_band((rows, edit band) => {
    prove every cell in band { cell == no_surface }
    add_depth(edit band, figure.strokes(rows, camera.width))
    prove rows == rows_of(rows.start / band_rows, camera.height)
    prove band.size == (rows.end - rows.start) * camera.width
    prove every at, cell in band {
      cell == figure.front_at(camera, rows.start * camera.width + at)
    } by {
      index_splits(rows.start / band_rows, at, band_rows * camera.width)
    }
  })

  depth
}

pub fn add_depth(edit cells: [Nearness], strokes: [Stroke]) {
  claim every at, cell in cells { cell == max((old cells)[at], front_of(strokes, at)) }

  for stroke in strokes {
    for at in stroke.cells.start..stroke.cells.end {
      cells[at] = max(cells[at], stroke.nearness_at(at))
    }
  }
}

// Whether the figure is in front of the depth image's surface at any pixel.
pub fn blocks_view(figure: Figure, depth: Grid<Nearness>, camera: Camera) -> Bool {
  proved require depth.width == camera.width and depth.height == camera.height
  claim result
    == any at, cell in depth.cells { cell != no_surface and figure.front_at(camera, at) > cell }

  for band in 0..depth.band_count() {
    invariant every at in 0..min(band * band_rows * camera.width, depth.cells.size) {
      depth.cells[at] == no_surface or figure.front_at(camera, at) <= depth.cells[at]
    }

    rows = rows_of(band, camera.height)
    cells = depth.band(rows)
    strokes = figure.strokes(rows, camera.width)
    if is_in_front(strokes, cells) { return true }
  }

  false
}

fn is_in_front(strokes: [Stroke], depth: [Nearness]) -> Bool {
  claim result == any at, cell in depth { cell != no_surface and front_of(strokes, at) > cell }

  for stroke in strokes {
    for at in stroke.cells.start..stroke.cells.end {
      if depth[at] != no_surface and stroke.nearness_at(at) > depth[at] { return true }
    }
  }

  false
}
