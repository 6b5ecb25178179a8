// The parts as they lie along the lines of sight to the chosen one, with nothing cut or outlined.
import parallel
import ./camera { Camera }
import ./cutaway
import ./figure { Figure }
import ./grid { Grid, band_rows }
import ./mesh { Part }
import ./pixel { PartId }
import ./raster { Interval, Nearness, max_nearness }

// `depth` is the chosen part's, and `margin` is the share by which that was brought forward.
pub type Lineup {
  pub readonly figures: List<Figure>,
  pub readonly chosen: PartId,
  pub readonly camera: Camera,
  pub readonly depth: Grid<Nearness>,
  margin: F64,
}

pub fn Lineup.new(parts: [Part], chosen: PartId, camera: Camera) -> Lineup {
  require chosen < parts.size

  figures = cutaway.project(parts, chosen, camera)
  depth = cutaway.render_depth(figures[chosen], camera)
  Lineup { figures, chosen, camera, depth, margin: cutaway.chosen_margin(camera) }
}

// The parts that are in front of the chosen one at any pixel, in the order given.
pub fn Lineup.in_the_way(self) -> List<PartId> {
  is_blocking = parallel.map(@figures, figure => cutaway.blocks_view(figure, @depth, @camera))
  var parts = List<PartId>()
  for part, blocks in is_blocking {
    if blocks { parts.push(u32(part)) }
  }

  parts
}

// A part covers another only if its nearness is greater than this, given the other's.
pub inline fn Lineup.flush_limit(self, nearness: Nearness) -> Nearness {
  (F64(nearness) * (1.0 + @margin)).to_int_clamped(nearness, max_nearness)
}

// The bands of rows that the chosen part reaches into.
pub fn Lineup.bands(self) -> Interval {
  rows = @figures[@chosen].rows
  Interval { start: rows.start / band_rows, end: rows.end.ceil_div(band_rows) }
}
