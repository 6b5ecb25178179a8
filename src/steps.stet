// What has to come off to see the chosen part, in what order, and how much that brings into sight.
import parallel
import printf
import ./covers
import ./figure { Stroke, front_of }
import ./grid { band_rows, rows_of }
import ./lineup { Lineup }
import ./mesh { Part }
import ./order
import ./pixel { PartId }
import ./projection
import ./raster { Nearness, max_nearness, no_surface }

part proofs/steps

// A part in the way, and how many of the chosen part's pixels it hides.
pub data Removal { part: PartId, step: Int, pixels: Int }

// `in_sight` has the chosen part's pixels that can be seen after each number of steps, from none.
pub data Plan { removals: List<Removal>, in_sight: List<Int> }

// Whether no part comes off before one that covers it at this pixel.
spec fn is_in_order_at(lineup: Lineup, removals: [Removal], at: Int) -> Bool {
  every upper in removals {
    every lower in removals {
      if lineup.covers_at(upper.part, lower.part, at) { upper.step <= lower.step }
    }
  }
}

pub fn plan(lineup: Lineup) -> Plan {
  // The steps name exactly the parts that hide the chosen one, once each.
  claim every part: PartId {
    result.removals.count(removal => removal.part == part)
      == if lineup.is_in_the_way(part) { 1 } else { 0 }
  }

  // This holds because `rehearse` checks it, on every call.
  claim every at in 0..lineup.depth.cells.size { is_in_order_at(lineup, result.removals, at) }
  claim is_by_step(result.removals)

  parts = lineup.in_the_way()
  found = covers.find(lineup, parts)
  steps = order.number_steps(found.hidden, found.covered)
  var removals = List.filled_by(parts.size, at => Removal {
    part: parts[at],
    step: steps[at],
    pixels: found.hidden[at],
  })

  removals.sort_by_int(removal => removal.step)
  in_sight = rehearse(lineup, removals) catch _ { panic("each part follows those that cover it") }
  Plan { removals, in_sight }
}

// A part would come off before one that covers it.
data OutOfOrder {}

// Takes the parts off in this order, and returns the pixels in sight after each number of steps.
fn rehearse(lineup: Lineup, removals: [Removal]) -> List<Int> {
  proved require is_by_step(removals)
  proved require every removal in removals { removal.part < lineup.figures.size }
  claim if succeeds {
    every at in 0..lineup.depth.cells.size { is_in_order_at(lineup, removals, at) }
  }

  step_count = removals.last()?.step else 0
  revealed = parallel.filled_by(lineup.depth.band_count(), band => {
    rehearse_band(lineup, removals, band, step_count)
  })

  proof bands_make_the_picture(lineup, removals, revealed.size)

  var in_sight = List<Int>(), total = 0
  for step in 0..=step_count {
    total += revealed.sum(counts => counts[step])
    in_sight.push(total)
  }

  in_sight
}

// What has come off one pixel so far. `step` is the last that took anything off it. A surface would
// cover one that's gone if it were nearer than `limit`, or one from before that step if it were
// nearer than `earlier_limit`.
data Progress {
  step: Int = 0,
  limit: Nearness = max_nearness,
  earlier_limit: Nearness = max_nearness,
}

fn Progress.take_off(edit self, front: Nearness, flush_limit: Nearness, step: Int) {
  if step != @step { @earlier_limit = @limit }
  if front > @earlier_limit { fail OutOfOrder {} }
  @step = step
  @limit = min(@limit, flush_limit)
}

// Returns how many of the band's pixels each step brings into sight. Step 0 removes nothing.
fn rehearse_band(lineup: Lineup, removals: [Removal], band: Int, step_count: Int) -> List<Int> {
  proved require 0 <= band and band * band_rows < lineup.camera.height and is_by_step(removals)
  proved require every removal in removals { removal.part < lineup.figures.size }
  spec first = band * band_rows * lineup.camera.width
  claim if succeeds { is_in_order_in(lineup, removals, band) }

  rows = rows_of(band, lineup.camera.height)
  depth = lineup.depth.band(rows)
  var revealed = List.filled(step_count + 1, 0)
  if depth.all(cell => cell == no_surface) { return revealed }

  var pixels = List.filled(depth.size, Progress {})
  var fronts = List.filled<Nearness>(depth.size, no_surface)
  for done, removal in removals {
    invariant every at, pixel in pixels { has_removals(pixel, lineup, removals, done, first + at) }

    strokes = lineup.figures[removal.part].strokes(rows, lineup.camera.width)
    projection.add_depth(edit fronts, strokes)
    spec before = pixels
    spec nearest = fronts

    take_off(edit pixels, edit fronts, strokes, depth, lineup, removal.step)
    prove every at, pixel in pixels {
      has_removals(pixel, lineup, removals, done + 1, first + at)
    } by {
      next_removal(pixel, before[at], nearest[at], lineup, removals, done, first + at)
    }
  }

  for at, pixel in pixels {
    if depth[at] != no_surface { revealed[pixel.step] += 1 }
  }

  revealed
}

// `fronts` has the nearest of the strokes at each pixel, and is left blank for the next part.
fn take_off(
  edit pixels: [Progress],
  edit fronts: [Nearness],
  strokes: [Stroke],
  depth: [Nearness],
  lineup: Lineup,
  step: Int,
) {
  proved require fronts.size == pixels.size and depth.size == pixels.size
  proved require every at, front in fronts { front == front_of(strokes, at) }
  claim if succeeds {
    every at, front in old fronts {
      fronts[at] == no_surface
        and is_next(pixels[at], (old pixels)[at], front, depth[at], lineup, step)
    }
  }

  for done, stroke in strokes {
    for at in stroke.cells.start..stroke.cells.end {
      invariant every cell, front in old fronts {
        if fronts[cell] == no_surface {
          is_next(pixels[cell], (old pixels)[cell], front, depth[cell], lineup, step)
        } else {
          fronts[cell] == front
            and pixels[cell] == (old pixels)[cell]
            and front_of(strokes[..done], cell) == no_surface
            and not (stroke.cells.start <= cell < at)
        }
      }

      front = replace(edit fronts[at], no_surface)
      if no_surface < depth[at] < front {
        pixels[at].take_off(front, lineup.flush_limit(front), step)
      }
    }
  }
}

// The `sight` line, and a `step` line for each part in the way.
pub fn report(plan: Plan, parts: [Part], chosen: PartId) -> Text {
  silhouette = plan.in_sight[plan.in_sight.size - 1]
  percents = plan.in_sight.map(pixels => 100 * pixels / silhouette)
  var text = "sight\t{silhouette}\t{percents[0]}\t{name_of(parts[chosen])}\n"
  for removal in plan.removals {
    name = name_of(parts[removal.part])
    text.add("step\t{removal.step}\t{removal.pixels}\t{percents[removal.step]}\t{name}\n")
  }

  text
}

fn name_of(part: Part) -> Text { printf.replace_control_chars(part.name) }
