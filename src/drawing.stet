// Draws a scene, a band of rows on each core.
part of cutaway

fn Scene.draw(self) -> Cutaway {
  claim @is_drawn_as(result)

  var spots = Grid.filled(@camera.width, @camera.height, Spot {})
  cut_in_bands = spots.map_bands((rows, edit band) => {
    prove rows == rows_of(rows.start / band_rows, @camera.height)
    @draw_band(rows, edit band)
  })

  prove every band, cut in cut_in_bands {
    every part: PartId {
      cut.has(part)
        == @is_cut_in(part, band * band_rows, min((band + 1) * band_rows, @camera.height))
    }
  }

  var cut_parts = Set<PartId>()
  for band, cut in cut_in_bands {
    invariant every part: PartId {
      cut_parts.has(part) == @is_cut_in(part, 0, min(band * band_rows, @camera.height))
    }

    cut_parts.extend(cut)
  }

  // Each pixel is right by now, and lines and shading don't change what it shows.
  prove every at, spot in spots.cells { @is_right(spot, at) }
  shaded_parts = @trace_outlines(edit spots)
  prove every at, spot in spots.cells { @is_right(spot, at) }

  Cutaway { spots, roles: @roles, cut_parts, shaded_parts }
}

spec fn Scene.is_band(self, rows: Interval, size: Int) -> Bool {
  0 <= rows.start < @camera.height
    and rows.start % band_rows == 0
    and rows.end == min(rows.start + band_rows, @camera.height)
    and size == (rows.end - rows.start) * @camera.width
}

// Returns the parts that are cut in these rows.
fn Scene.draw_band(self, rows: Interval, edit spots: [Spot]) -> List<PartId> {
  proved require @is_band(rows, spots.size)
  claim every at, spot in spots { @is_right(spot, rows.start * @camera.width + at) }
  claim every part: PartId { result.has(part) == @is_cut_in(part, rows.start, rows.end) }

  width = @camera.width
  var band = Band.new(@funnel.band(rows))
  cut_parts = @add_parts(edit band, rows)
  for row in rows.start..rows.end {
    for column in 0..width {
      at = (row - rows.start) * width + column
      spots[at] = @to_spot(band.pixels[at], column, row)
    }
  }

  prove every at, spot in spots { @is_right(spot, rows.start * width + at) } by {
    all_parts_make_it_right(self, band.pixels[at], spot, rows.start * width + at)
  }

  cut_parts
}

// Returns the parts that are cut.
fn Scene.add_parts(self, edit band: Band, rows: Interval) -> List<PartId> {
  spec first = rows.start * @camera.width
  proved require @is_band(rows, band.pixels.size)
  proved require every at, pixel in band.pixels {
    pixel == Pixel.new(@funnel.cells[rows.start * @camera.width + at])
  }

  claim band.pixels.size == (old band).pixels.size
  claim every at, pixel in band.pixels { @has_parts(pixel, first + at, @figures.size) }
  claim every part: PartId { result.has(part) == @is_cut_in(part, rows.start, rows.end) }

  // The chosen part goes first, so that it wins any tie.
  _ = @add_part(edit band, rows, @chosen)

  var cut_parts = List<PartId>()
  for part in 0..@figures.size {
    invariant every id: PartId {
      cut_parts.has(id) == (id < part and @is_cut_in(id, rows.start, rows.end))
    }

    invariant every at, pixel in band.pixels {
      @has_parts(pixel, first + at, part) and pixel.funnel == @funnel.cells[first + at]
    }

    spec before = band.pixels
    if part != @chosen and @add_part(edit band, rows, u32(part)) { cut_parts.push(u32(part)) }
    prove every at, pixel in band.pixels { @has_parts(pixel, first + at, part + 1) } by {
      next_part(self, pixel, before[at], first + at, part)
    }
  }

  cut_parts
}

// Returns true if the part is cut in these rows.
fn Scene.add_part(self, edit band: Band, rows: Interval, part: PartId) -> Bool {
  spec first = rows.start * @camera.width
  proved require @is_band(rows, band.pixels.size) and part < @figures.size
  proved require every at, pixel in band.pixels {
    pixel.funnel == @funnel.cells[rows.start * @camera.width + at]
  }

  claim band.pixels.size == (old band).pixels.size
  claim every at, before in (old band).pixels {
    has_layer(band.pixels[at], before, @layer(part, first + at), part)
  }

  claim result == @is_cut_in(part, rows.start, rows.end)

  strokes = @figures[part].strokes(rows, @camera.width)
  prove every at, pixel in band.pixels {
    @layer(part, first + at) == layer_of(strokes, at, @roles[part], pixel.funnel)
  }

  not strokes.is_empty() and band.add_part(strokes, part, @roles[part])
}

// Returns the parts that shade the chosen one.
fn Scene.trace_outlines(self, edit spots: Grid<Spot>) -> Set<PartId> {
  claim spots.width == (old spots).width and spots.height == (old spots).height
  claim are_same_but_traced(spots.cells, (old spots).cells)

  var borders = spots.map_bands((rows, edit band) => @trace_band(rows, edit band)).join([])
  shaded_parts = @dash_borders(edit borders, spots)
  for part in shaded_parts { shade_blocked(@figures[part], edit spots) }
  for dot in borders {
    edit spot = spots.cells[Int(dot.row) * spots.width + dot.column]
    if spot.trace is :untraced { spot.trace = :line }
    if spot.trace is :shaded and not shaded_parts.has(dot.part) { spot.trace = :crossed }
  }

  shaded_parts
}

// Removes the gaps between dashes, and returns the parts that then show less than a quarter of
// their borders. A dot doesn't show on ink, such as the edge of a panel that its part lines.
fn Scene.dash_borders(self, edit borders: List<Dot>, spots: Grid<Spot>) -> Set<PartId> {
  var sizes = List.filled(@figures.size, 0), shown = List.filled(@figures.size, 0)
  for dot in borders { sizes[dot.part] += 1 }

  dashes.remove_gaps(edit borders, spots.width, spots.height)
  for dot in borders {
    if 4 * shown[dot.part] >= sizes[dot.part] { continue }  // There's no need to count on.
    if not paint.is_inked(spots, dot.column, dot.row, @camera.focal_length) { shown[dot.part] += 1 }
  }

  var faint = Set<PartId>()
  for part, size in sizes {
    if 4 * shown[part] < size { faint.add(u32(part)) }
  }

  faint
}

// Draws the outlined parts' inner lines in these rows, and returns their borders.
fn Scene.trace_band(self, rows: Interval, edit spots: [Spot]) -> List<Dot> {
  claim are_same_but_traced(spots, old spots)

  var borders = List<Dot>()
  for part, figure in @figures {
    if @roles[part] != :outlined or figure.rows.overlap(rows).is_empty() { continue }
    outline.trace(figure, @camera, rows, (column, row, line, nearness) => {
      edit spot = spots[(row - rows.start) * @camera.width + column]
      match line {
        :border => {
          is_hidden = @is_nearer(spot, nearness)
          borders.push(Dot { column: u16(column), row: u16(row), part: u32(part), is_hidden })
        }
        :inner => if nearness > spot.nearness { spot.trace = :line }
      }
    })
  }

  borders
}

// The chosen part was brought forward, so this takes it back as far the other way. Then it doesn't
// hide a border that only touches it.
fn Scene.is_nearer(self, spot: Spot, nearness: F32) -> Bool {
  margin = if spot.sight is :chosen { 2.0 * chosen_margin(@camera) } else { 0.0 }
  F64(spot.nearness) > F64(nearness) * (1.0 + margin)
}

// Shades the chosen part where the figure is in front of it, which an outlined one is somewhere.
// As F32s, the two may be equally near there.
fn shade_blocked(figure: Figure, edit spots: Grid<Spot>) {
  claim spots.width == (old spots).width and spots.height == (old spots).height
  claim are_same_but_traced(spots.cells, (old spots).cells)

  width = spots.width
  figure.each_span(figure.rows, (span, _) => {
    for at, edit spot in spots.cells[span.row * width..][span.columns.start..span.columns.end] {
      if spot.sight is :chosen and F32(span.nearness_at(at)) >= spot.nearness {
        spot.trace = :shaded
      }
    }
  })
}

fn Scene.to_spot(self, pixel: Pixel, column: Int, row: Int) -> Spot {
  Spot {
    sight: sight_of(pixel.shown.nearness != no_surface, pixel.is_cap, pixel.shown.part == @chosen),
    part: pixel.shown.part,
    nearness: F32(pixel.shown.nearness),
    normal: if pixel.is_cap { @wall_normal(column, row) } else { pixel.shown.normal },
    is_opened: pixel.is_opened(),
    outlined_part: pixel.outlined_part,
    cut_part: pixel.cut_part,
  }
}

table sight_of(is_covered: Bool, is_cap: Bool, is_chosen: Bool) -> Sight {
  false | _    | _    => :background
  _     | true | _    => :cap
  _     | _    | true => :chosen
  _     | _    | _    => :surface
}

// The wall's slope is measured over this many pixels each way, to smooth the steps that the
// silhouette's pixels leave in it.
const wall_reach = 4

fn Scene.wall_normal(self, column: Int, row: Int) -> Normal {
  (left, right) = (max(column - wall_reach, 0), min(column + wall_reach, @camera.width - 1))
  (above, below) = (max(row - wall_reach, 0), min(row + wall_reach, @camera.height - 1))
  across = F64(@funnel.at(right, row) - @funnel.at(left, row)) / F64(max(right - left, 1))
  down = F64(@funnel.at(column, below) - @funnel.at(column, above)) / F64(max(below - above, 1))
  at_middle = F64(@funnel.at(column, row))
    - across * F64(column - @camera.width / 2)
    - down * F64(row - @camera.height / 2)
  Normal.of(-vec3(across * @camera.focal_length, down * @camera.focal_length, at_middle))
}
