// Draws a scene, a band of rows on each core.
part of cutaway

fn Scene.draw(self) -> Cutaway {
  claim @is_drawn_as(result)

  var spots = Grid.filled(@camera.width, @camera.height, Spot {})
  cut_in_bands = spots.map_bands((rows, edit band) => {
    prove rows == rows_of(rows.start / band_rows, @camera.height)
    @draw_band(rows, edit band)
  })

  prove every band, cut in cut_in_bands {
    every part: PartId {
      cut.has(part)
        == @is_cut_in(part, band * band_rows, min((band + 1) * band_rows, @camera.height))
    }
  }

  var cut_parts = Set<PartId>()
  for band, cut in cut_in_bands {
    invariant every part: PartId {
      cut_parts.has(part) == @is_cut_in(part, 0, min(band * band_rows, @camera.height))
    }

    cut_parts.extend(cut)
  }

  // Each pixel is right by now, and lines and shading don't change what it shows.
  prove every at, spot in spots.cells { @is_right(spot, at) }
  shading_parts = @tracer().draw(edit spots)
  prove every at, spot in spots.cells { @is_right(spot, at) }

  Cutaway { spots, roles: @roles, cut_parts, shading_parts }
}

fn Scene.tracer(self) -> Tracer { Tracer { figures: @figures, roles: @roles, camera: @camera } }

spec fn Scene.is_band(self, rows: Interval, size: Int) -> Bool {
  0 <= rows.start < @camera.height
    and rows.start % band_rows == 0
    and rows.end == min(rows.start + band_rows, @camera.height)
    and size == (rows.end - rows.start) * @camera.width
}

// Returns the parts that are cut in these rows.
fn Scene.draw_band(self, rows: Interval, edit spots: [Spot]) -> List<PartId> {
  proved require @is_band(rows, spots.size)
  claim every at, spot in spots { @is_right(spot, rows.start * @camera.width + at) }
  claim every part: PartId { result.has(part) == @is_cut_in(part, rows.start, rows.end) }

  width = @camera.width
  var band = Band.new(@funnel.band(rows))
  cut_parts = @add_parts(edit band, rows)
  for row in rows.start..rows.end {
    for column in 0..width {
      at = (row - rows.start) * width + column
      spots[at] = @to_spot(band.pixels[at], column, row)
    }
  }

  prove every at, spot in spots { @is_right(spot, rows.start * width + at) } by {
    all_parts_make_it_right(self, band.pixels[at], spot, rows.start * width + at)
  }

  cut_parts
}

// Returns the parts that are cut.
fn Scene.add_parts(self, edit band: Band, rows: Interval) -> List<PartId> {
  spec first = rows.start * @camera.width
  proved require @is_band(rows, band.pixels.size)
  proved require every at, pixel in band.pixels {
    pixel == Pixel.new(@funnel.cells[rows.start * @camera.width + at])
  }

  claim band.pixels.size == (old band).pixels.size
  claim every at, pixel in band.pixels { @has_parts(pixel, first + at, @figures.size) }
  claim every part: PartId { result.has(part) == @is_cut_in(part, rows.start, rows.end) }

  // The chosen part goes first, so that it wins any tie.
  _ = @add_part(edit band, rows, @chosen)

  var cut_parts = List<PartId>()
  for part in 0..@figures.size {
    invariant every id: PartId {
      cut_parts.has(id) == (id < part and @is_cut_in(id, rows.start, rows.end))
    }

    invariant every at, pixel in band.pixels {
      @has_parts(pixel, first + at, part) and pixel.funnel == @funnel.cells[first + at]
    }

    spec before = band.pixels
    if part != @chosen and @add_part(edit band, rows, u32(part)) { cut_parts.push(u32(part)) }
    prove every at, pixel in band.pixels { @has_parts(pixel, first + at, part + 1) } by {
      next_part(self, pixel, before[at], first + at, part)
    }
  }

  cut_parts
}

// Returns true if the part is cut in these rows.
fn Scene.add_part(self, edit band: Band, rows: Interval, part: PartId) -> Bool {
  spec first = rows.start * @camera.width
  proved require @is_band(rows, band.pixels.size) and part < @figures.size
  proved require every at, pixel in band.pixels {
    pixel.funnel == @funnel.cells[rows.start * @camera.width + at]
  }

  claim band.pixels.size == (old band).pixels.size
  claim every at, before in (old band).pixels {
    has_layer(band.pixels[at], before, @layer(part, first + at), part)
  }

  claim result == @is_cut_in(part, rows.start, rows.end)

  strokes = @figures[part].strokes(rows, @camera.width)
  prove every at, pixel in band.pixels {
    @layer(part, first + at) == layer_of(strokes, at, @roles[part], pixel.funnel)
  }

  not strokes.is_empty() and band.add_part(strokes, part, @roles[part])
}

fn Scene.to_spot(self, pixel: Pixel, column: Int, row: Int) -> Spot {
  Spot {
    sight: sight_of(pixel.shown.nearness != no_surface, pixel.is_cap, pixel.shown.part == @chosen),
    part: pixel.shown.part,
    nearness: F32(pixel.shown.nearness),
    normal: if pixel.is_cap { @wall_normal(column, row) } else { pixel.shown.normal },
    is_opened: pixel.is_opened(),
    outlined_part: pixel.outlined_part,
    cut_part: pixel.cut_part,
  }
}

table sight_of(is_covered: Bool, is_cap: Bool, is_chosen: Bool) -> Sight {
  false | _    | _    => :background
  _     | true | _    => :cap
  _     | _    | true => :chosen
  _     | _    | _    => :surface
}

// The wall's slope is measured over this many pixels each way, to smooth the steps that the
// silhouette's pixels leave in it.
const wall_reach = 4

fn Scene.wall_normal(self, column: Int, row: Int) -> Normal {
  (left, right) = (max(column - wall_reach, 0), min(column + wall_reach, @camera.width - 1))
  (above, below) = (max(row - wall_reach, 0), min(row + wall_reach, @camera.height - 1))
  across = F64(@funnel.at(right, row) - @funnel.at(left, row)) / F64(max(right - left, 1))
  down = F64(@funnel.at(column, below) - @funnel.at(column, above)) / F64(max(below - above, 1))
  at_middle = F64(@funnel.at(column, row))
    - across * F64(column - @camera.width / 2)
    - down * F64(row - @camera.height / 2)
  Normal.of(-vec3(across * @camera.focal_length, down * @camera.focal_length, at_middle))
}
