// The parts as they lie along the lines of sight to the chosen one, with nothing cut or outlined.
import parallel
import ./camera { Camera }
import ./figure { Figure }
import ./grid { Grid, band_rows }
import ./mesh { Part }
import ./pixel { PartId }
import ./projection
import ./raster { Interval, Nearness, max_nearness, no_surface }

// `depth` is the chosen part's, and `margin` is the share by which that was brought forward.
pub type Lineup {
  pub readonly figures: List<Figure>,
  pub readonly chosen: PartId,
  pub readonly camera: Camera,
  pub readonly depth: Grid<Nearness>,
  margin: F64,
}
  claim @chosen < @figures.size
    and @depth.width == @camera.width
    and @depth.height == @camera.height
  claim every at, cell in @depth.cells { cell == @figures[@chosen].front_at(@camera, at) }

pub spec fn Lineup.is_in_the_way(self, part: Int) -> Bool {
  0 <= part < @figures.size and projection.hides(@figures[part], @figures[@chosen], @camera)
}

// Whether one part covers another at a pixel that the other hides. It then hides that pixel too.
pub spec fn Lineup.covers_at(self, upper: Int, lower: Int, at: Int) -> Bool {
  front = @figures[lower].front_at(@camera, at)
  no_surface < @depth.cells[at] < front <= max_nearness
    and @figures[upper].front_at(@camera, at) > @flush_limit(front)
}

pub fn Lineup.new(parts: [Part], chosen: PartId, camera: Camera) -> Lineup {
  require chosen < parts.size
  claim if succeeds {
    identical(result.figures, projection.project_parts(parts, chosen, camera))
      and result.chosen == chosen
      and identical(result.camera, camera)
  }

  // A part that's left out isn't in the way, so it gets no step.
  claim if succeeds {
    every id, part in parts {
      if part.is_left_out() { not result.is_in_the_way(id) }
    }
  }

  figures = projection.project_parts(parts, chosen, camera)
  depth = projection.render_depth(figures[chosen], camera)
  Lineup { figures, chosen, camera, depth, margin: projection.chosen_margin(camera) }
}

// The parts that are in front of the chosen one at any pixel, in the order given.
pub fn Lineup.in_the_way(self) -> List<PartId> {
  claim every later in 0..result.size {
    every earlier in 0..later { result[earlier] < result[later] }
  }

  claim every part in result { @is_in_the_way(part) }
  claim every part in 0..@figures.size {
    if @is_in_the_way(part) {
      any found in result { found == part }
    }
  }

  is_blocking = parallel.map(@figures, figure => projection.blocks_view(figure, @depth, @camera))
  var parts = List<PartId>()
  for part, blocks in is_blocking {
    if blocks { parts.push(u32(part)) }
  }

  parts
}

// A part covers another only if its nearness is greater than this, given the other's.
pub inline fn Lineup.flush_limit(self, nearness: Nearness) -> Nearness {
  claim result >= nearness

  (F64(nearness) * (1.0 + @margin)).to_int_clamped(nearness, max_nearness)
}

// The bands of rows that the chosen part reaches into.
pub fn Lineup.bands(self) -> Interval {
  rows = @figures[@chosen].rows
  Interval { start: rows.start / band_rows, end: rows.end.ceil_div(band_rows) }
}
