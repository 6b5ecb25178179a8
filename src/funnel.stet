// Spreads the chosen part's depth image into the surface that cuts the other parts.
//
// Each pixel of the silhouette is the tip of a cone that opens toward the viewer, and the funnel is
// the farthest of those cones at each pixel. Perspective keeps straight lines straight in terms of
// nearness, so a cone that rises evenly across the picture is a cone in the machine too.
//
// This is a chamfer distance transform: one sweep down the picture and one up, in each of which a
// pixel looks at the finished pixels near it. A cone comes out as a pyramid of 80 sides, whose
// radius is at most 0.5% short.
import ./grid { Grid }
import ./raster { Nearness, max_nearness, no_surface }

// The angle between the funnel's wall and the line of sight.
pub type Taper = F64 where 1.0 <= it <= 80.0, "must be from 1 to 80 degrees"

// Turns a depth image into its funnel, or returns none if the image has no surface in it.
pub fn from_depth(take depth: Grid<Nearness>, taper: Taper, focal_length: F64) -> Grid<Nearness>? {
  // On the silhouette, the funnel is never in front of the chosen part.
  claim if result is some(funnel) {
    funnel.cells.size == (old depth).cells.size and every at, surface in (old depth).cells {
      surface == no_surface or funnel.cells[at] <= surface
    }
  }

  var deepest: Nearness? = none
  for edit cell in depth.cells {
    if cell == no_surface { cell = max_nearness } else { deepest = min(deepest else cell, cell) }
  }

  spread(edit depth, F64(try deepest) / (focal_length * taper.to_radians().tan()))
  depth
}

spec fn is_no_nearer(after: [Nearness], before: [Nearness]) -> Bool {
  after.size == before.size and every at in 0..before.size { after[at] <= before[at] }
}

// How many pixels away a pixel looks, across and down.
const reach = 5

// A move to another row, and how much nearer a cone comes over that distance.
data Step { across: Int, down: Int, rise: Nearness }

// `slope` is how much nearer a cone comes for each pixel from its tip.
fn spread(edit funnel: Grid<Nearness>, slope: F64) {
  claim is_no_nearer(funnel.cells, old funnel.cells)

  steps = steps_for(slope)
  for row in 0..funnel.height {
    finish_row(edit funnel, row, -1, steps, rise_over(1, 0, slope))
  }

  for row in reverse 0..funnel.height {
    finish_row(edit funnel, row, 1, steps, rise_over(1, 0, slope))
  }
}

// A step that's a multiple of a shorter one would add nothing.
fn steps_for(slope: F64) -> List<Step> {
  var steps = List<Step>()
  for down in 1..=reach {
    for across in -reach..=reach {
      if down.gcd(across.abs()) != 1 { continue }
      steps.push(Step { across, down, rise: rise_over(across, down, slope) })
    }
  }

  steps
}

// Nothing is nearer than max_nearness, so any greater rise would mean the same.
fn rise_over(across: Int, down: Int, slope: F64) -> Nearness {
  (slope * F64(across * across + down * down).sqrt()).ceil().to_int_clamped(0, max_nearness)
}

// Deepens a row from the rows above it, if `side` is -1, or below it, and then along itself.
fn finish_row(edit funnel: Grid<Nearness>, row: Int, side: Int, steps: [Step], rise: Nearness) {
  claim is_no_nearer(funnel.cells, old funnel.cells)

  width = funnel.width
  var line = copy funnel.cells[row * width..][..width]
  for step in steps {
    source = row + side * step.down
    size = width - step.across.abs()
    if size <= 0 or not (0 <= source < funnel.height) { continue }

    from = funnel.cells[source * width + max(-step.across, 0)..][..size]
    deepen(edit line[max(step.across, 0)..][..size], from, step.rise)
  }

  for at in 1..width { line[at] = min(line[at], line[at - 1] + rise) }
  for at in reverse 1..width { line[at - 1] = min(line[at - 1], line[at] + rise) }
  funnel.cells[row * width..][..width].copy_from(line)
}

simd fn deepen(edit line: [Nearness], from: [Nearness], rise: Nearness) {
  require from.size == line.size
  claim is_no_nearer(line, old line)

  for at in 0..line.size { line[at] = min(line[at], from[at] + rise) }
}
