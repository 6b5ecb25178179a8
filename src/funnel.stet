// Spreads the chosen part's depth image into the surface that cuts the other parts.
//
// Each pixel of the silhouette is the tip of a cone that opens toward the viewer, and the funnel is
// the farthest of those cones at each pixel. Perspective keeps straight lines straight in terms of
// nearness, so a cone that rises evenly across the picture is a cone in the machine too.
//
// This is a chamfer distance transform: one sweep down the picture and one up, in each of which a
// pixel looks at the finished pixels near it. A cone comes out as a pyramid of 80 sides, whose
// radius is at most 0.5% short.
import ./grid { Grid }
import ./raster { Nearness, max_nearness, no_surface }

part proofs/funnel

// The angle between the funnel's wall and the line of sight.
pub type Taper = F64 where 1.0 <= it <= 80.0, "must be from 1 to 80 degrees"

// Turns a depth image into its funnel, or returns none if the image has no surface in it.
pub fn from_depth(take depth: Grid<Nearness>, taper: Taper, focal_length: F64) -> Grid<Nearness>? {
  // On the silhouette, the funnel is never in front of the chosen part.
  claim if result is some(funnel) {
    funnel.cells.size == (old depth).cells.size and every at, surface in (old depth).cells {
      surface == no_surface or funnel.cells[at] <= surface
    }
  }

  claim (result is none) == every surface in (old depth).cells { surface == no_surface }

  // It's nowhere deeper than the cones, and so never behind the deepest point of the silhouette.
  claim if result is some(funnel) {
    funnel.width == (old depth).width and funnel.height == (old depth).height
  }

  spec least = deepest_in((old depth).cells)
  spec cones = Cones { tips: old depth, slope: slope_of(least, taper, focal_length) }
  claim if result is some(funnel) {
    keeps_to_cones(funnel, cones) and every cell in funnel.cells { cell >= least }
  }

  var deepest: Nearness? = none
  for at, edit cell in depth.cells {
    invariant (deepest else max_nearness) == deepest_in((old depth).cells[..at])

    if cell == no_surface { cell = max_nearness } else { deepest = min(deepest else cell, cell) }
  }

  slope = slope_of(try deepest, taper, focal_length)
  prove keeps_to_cones(depth, cones) by { tips_keep_to_cones(depth, cones) }
  spread(edit depth, slope, proof_only(cones))
  proof never_behind(depth, cones, least)
  depth
}

// How much nearer a cone comes for each pixel from its tip.
fn slope_of(deepest: Nearness, taper: Taper, focal_length: F64) -> Nearness {
  (F64(deepest) / (focal_length * taper.to_radians().tan())).ceil().to_int_clamped(0, max_nearness)
}

spec fn deepest_in(depth: [Nearness]) -> Nearness {
  claim every surface in depth { surface == no_surface or result <= surface }
  claim result == max_nearness or (result != no_surface and depth.has(result))

  last = depth.last() else return max_nearness
  rest = deepest_in(depth[..depth.size - 1])
  if last == no_surface { rest } else { min(rest, last) }
}

data Cones { tips: Grid<Nearness>, slope: Nearness }

// Whether `rise` is at least `slope` times the straight-line distance.
spec fn is_steep_enough(rise: Int, across: Int, down: Int, slope: Int) -> Bool {
  rise >= 0 and rise * rise >= slope * slope * (across * across + down * down)
}

// Whether a point is on or in front of one of the cones. Nothing is nearer than max_nearness.
spec fn Cones.has(self, column: Int, row: Int, nearness: Int) -> Bool {
  opaque
  nearness >= max_nearness or any at, tip in @tips.cells {
    tip != no_surface
      and is_steep_enough(nearness - tip, column - at % @tips.width, row - at / @tips.width, @slope)
  }
}

spec fn keeps_to_cones(funnel: Grid<Nearness>, cones: Cones) -> Bool {
  every at, cell in funnel.cells { cones.has(at % funnel.width, at / funnel.width, cell) }
}

spec fn is_no_nearer(after: [Nearness], before: [Nearness]) -> Bool {
  after.size == before.size and every at in 0..before.size { after[at] <= before[at] }
}

// How many pixels away a pixel looks, across and down.
const reach = 5

// A move to another row, and how much nearer a cone comes over that distance.
data Step { across: Int, down: Int, rise: Nearness }

spec fn are_steep_enough(steps: [Step], slope: Int) -> Bool {
  every step in steps { may_rise(step.rise, step.across, step.down, slope) }
}

spec fn may_rise(rise: Int, across: Int, down: Int, slope: Int) -> Bool {
  opaque
  rise == max_nearness or is_steep_enough(rise, across, down, slope)
}

fn spread(edit funnel: Grid<Nearness>, slope: Nearness, cones: ProofOnly<Cones>) {
  proved require slope == cones.slope and keeps_to_cones(funnel, cones)
  claim is_no_nearer(funnel.cells, old funnel.cells)
  claim keeps_to_cones(funnel, cones)

  steps = steps_for(slope)
  rise = rise_over(1, 0, slope)
  for row in 0..funnel.height { finish_row(edit funnel, row, -1, steps, rise, cones) }
  for row in reverse 0..funnel.height { finish_row(edit funnel, row, 1, steps, rise, cones) }
}

// A step that's a multiple of a shorter one would add nothing.
fn steps_for(slope: Nearness) -> List<Step> {
  claim are_steep_enough(result, slope)

  var steps = List<Step>()
  for down in 1..=reach {
    for across in -reach..=reach {
      if down.gcd(across.abs()) != 1 { continue }
      steps.push(Step { across, down, rise: rise_over(across, down, slope) })
    }
  }

  steps
}

// Lengths are rounded up to a whole number of this many parts of a pixel.
const length_parts = 1 << 20

// Nothing is nearer than max_nearness, so any greater rise would mean the same.
fn rise_over(across: Int, down: Int, slope: Nearness) -> Nearness {
  claim may_rise(result, across, down, slope)

  squared = across * across + down * down
  length = (squared * length_parts * length_parts).isqrt() + 1
  rise = (i128(slope) * length + length_parts - 1) / length_parts
  prove (slope * length) * (slope * length) <= rise * rise * length_parts * length_parts
  Int(min(rise, max_nearness))
}

// Deepens a row from the rows above it, if `side` is -1, or below it, and then along itself.
fn finish_row(
  edit funnel: Grid<Nearness>,
  row: Int,
  side: Int,
  steps: [Step],
  rise: Nearness,
  cones: ProofOnly<Cones>,
) {
  proved require side == 1 or side == -1
  proved require are_steep_enough(steps, cones.slope) and may_rise(rise, 1, 0, cones.slope)
  proved require keeps_to_cones(funnel, cones)
  claim is_no_nearer(funnel.cells, old funnel.cells)
  claim keeps_to_cones(funnel, cones)

  width = funnel.width
  var line = copy funnel.cells[row * width..][..width]
  for step in steps {
    source = row + side * step.down
    size = width - step.across.abs()
    if size <= 0 or not (0 <= source < funnel.height) { continue }

    from = funnel.cells[source * width + max(-step.across, 0)..][..size]
    prove every at, cell in from { cones.has(max(step.across, 0) + at, row, cell + step.rise) } by {
      moved(
        cones,
        max(-step.across, 0) + at,
        source,
        cell,
        step.across,
        step.down,
        step.rise,
        max(step.across, 0) + at,
        row,
      )
    }

    deepen(edit line[max(step.across, 0)..][..size], from, step.rise)
  }

  for at in 1..width {
    proof moved(cones, at - 1, row, line[at - 1], 1, 0, rise, at, row)
    line[at] = min(line[at], line[at - 1] + rise)
  }

  for at in reverse 1..width {
    invariant row_keeps_to_cones(line, row, cones)

    proof moved(cones, at, row, line[at], 1, 0, rise, at - 1, row)
    line[at - 1] = min(line[at - 1], line[at] + rise)
  }

  funnel.cells[row * width..][..width].copy_from(line)
}

simd fn deepen(edit line: [Nearness], from: [Nearness], rise: Nearness) {
  require from.size == line.size
  claim every at, cell in line { cell == min((old line)[at], from[at] + rise) }

  for at in 0..line.size { line[at] = min(line[at], from[at] + rise) }
}
