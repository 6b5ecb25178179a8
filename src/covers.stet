// Finds how much each part in the way hides, and which others it covers.
//
// Thousands of parts may be stacked on each pixel, so this neither stores the stacks nor tries each
// pair in one. It sweeps along the rows, and keeps the strokes in order from one pixel to the next.
import parallel
import ./figure { Stroke }
import ./grid { rows_of }
import ./lineup { Lineup }
import ./pixel { PartId }
import ./raster { Nearness, no_surface }

// These have an item for each part that was asked about, and name a part by its position there.
// `covered` may leave out a part that's reached by way of the ones that it has.
pub data Covers { hidden: List<Int>, covered: List<List<u32>> }

// The bands are swept in up to this many batches, each of which has to find its pairs afresh.
const batches = 16

pub fn find(lineup: Lineup, parts: [PartId]) -> Covers {
  bands = lineup.bands()
  tally = parallel.fold(
    bands.end - bands.start,
    batches,
    Tally { hidden: List.filled(parts.size, 0), last_seen: List.filled(parts.size, never_seen) },
    (edit batch, band) => batch.sweep(lineup, parts, bands.start + band),
    (edit total, take later) => total.join(later),
  )

  var covered = List.filled(parts.size, List<u32>())
  for (upper, word), bits in tally.pairs {
    for bit in 0..64 {
      if ((bits >> bit) & 1) == 1 { covered[upper].push(u32(64 * Int(word) + bit)) }
    }
  }

  Covers { hidden: tally.hidden, covered }
}

// A part's nearest surface at a pixel that it hides, and what it takes to cover it there.
data Sighting { pixel: Int, front: Nearness, flush_limit: Nearness }

const never_seen = Sighting { pixel: -1, front: no_surface, flush_limit: no_surface }

fn Sighting.covers(self, other: Sighting) -> Bool {
  @pixel == other.pixel and @front > other.flush_limit
}

// One of the parts that hide a pixel, as it is there, and as it was at the last one that it hid.
// Whatever covered it before also covered the hiders between this one and `skip_to`.
data Hider { part: u32, now: Sighting, before: Sighting, skip_to: Int = 0 }

// `pairs` has a bit for each part that's covered, by the one that covers it and in words of 64.
data Tally { hidden: List<Int>, last_seen: List<Sighting>, pairs: Map<(u32, u32), u64> = Map() }

fn Tally.join(edit self, other: Tally) {
  for part, pixels in other.hidden { @hidden[part] += pixels }
  for key, bits in other.pairs { @pairs.get_or_insert(key, 0) |= bits }
}

// A part's stroke, and its nearness at the pixel that the sweep has reached.
data Track { part: u32, stroke: Stroke, nearness: Nearness = no_surface }

fn Tally.sweep(edit self, lineup: Lineup, parts: [PartId], band: Int) {
  rows = rows_of(band, lineup.camera.height)
  var ahead = List<Track>(), tracks = List<Track>(), stack = List<Hider>()
  for part, id in parts {
    for stroke in lineup.figures[id].strokes(rows, lineup.camera.width) {
      ahead.push(Track { part: u32(part), stroke })
    }
  }

  ahead.sort_by_int(track => -track.stroke.cells.start)
  for cell, surface in lineup.depth.band(rows) {
    if surface == no_surface { continue }
    advance(edit tracks, edit ahead, cell)

    pixel = rows.start * lineup.camera.width + cell
    stack.clear()
    for track in tracks {
      if track.nearness <= surface { break }
      before = @last_seen[track.part]
      if before.pixel == pixel { continue }  // This is a surface behind the part's nearest.

      now = Sighting {
        pixel,
        front: track.nearness,
        flush_limit: lineup.flush_limit(track.nearness),
      }

      stack.push(Hider { part: track.part, now, before })
      @last_seen[track.part] = now
      @hidden[track.part] += 1
    }

    link_skips(edit stack)
    @add_pairs(stack)
  }
}

// Moves `tracks` on to be the strokes that cover this cell, nearest first. `ahead` has those that
// haven't been reached, with the next one last.
fn advance(edit tracks: List<Track>, edit ahead: List<Track>, cell: Int) {
  while ahead.last() is some(next) and next.stroke.cells.start <= cell {
    tracks.push(next)
    _ = ahead.pop()
  }

  tracks.retain(track => cell < track.stroke.cells.end)
  for edit track in tracks { track.nearness = track.stroke.nearness_at(cell) }
  tracks.sort_with((a, b) => a.nearness > b.nearness)
}

fn link_skips(edit stack: [Hider]) {
  for at in reverse 0..stack.size {
    before = stack[at].before
    var next = at + 1
    while stack.get(next) is some(lower)
        and lower.before.pixel == before.pixel
        and lower.before.flush_limit <= before.flush_limit {
      next = lower.skip_to
    }

    stack[at].skip_to = next
  }
}

// Each hider covers all from `first` down. Only those above `end` need a pair, since the hider at
// `first` covers the rest. Nor does one that it covered when both were last seen.
fn Tally.add_pairs(edit self, stack: [Hider]) {
  var first = 0, end = 0
  for upper in stack {
    while first < stack.size and not upper.now.covers(stack[first].now) { first += 1 }
    if first == stack.size { return }
    while end < stack.size and not stack[first].now.covers(stack[end].now) { end += 1 }

    var at = first
    while at < end {
      lower = stack[at]
      if upper.before.covers(lower.before) {
        at = lower.skip_to
      } else {
        @pairs.get_or_insert((upper.part, lower.part / 64), 0) |= u64(1) << (lower.part % 64)
        at += 1
      }
    }
  }
}
