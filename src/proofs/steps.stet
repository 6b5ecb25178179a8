// Why a rehearsal that doesn't fail has taken no part off before one that covers it.
part of steps

spec fn is_by_step(removals: [Removal]) -> Bool {
  every later in 0..removals.size {
    every earlier in 0..later { removals[earlier].step <= removals[later].step }
  }
}

// Whether `after` is `before` with a surface taken off that covers none from an earlier step.
spec fn is_taken_off(after: Progress, before: Progress, front: Int, limit: Int, step: Int) -> Bool {
  after.step == step
    and after.limit == min(before.limit, limit)
    and after.earlier_limit
      == (if step == before.step { before.earlier_limit } else { before.limit })
    and front <= after.earlier_limit
}

spec fn is_next(
  after: Progress,
  before: Progress,
  front: Nearness,
  depth: Int,
  lineup: Lineup,
  step: Int,
) -> Bool {
  if no_surface < depth < front {
    is_taken_off(after, before, front, lineup.flush_limit(front), step)
  } else {
    after == before
  }
}

// Whether a pixel's progress allows for each of the first `count` removals, which are in order
// there.
spec fn has_removals(
  pixel: Progress,
  lineup: Lineup,
  removals: [Removal],
  count: Int,
  at: Int,
) -> Bool {
  opaque
  is_in_order_at(lineup, removals[..count], at) and every done in 0..count {
    front = lineup.figures[removals[done].part].front_at(lineup.camera, at)
    if no_surface < lineup.depth.cells[at] < front <= max_nearness {
      pixel.limit <= lineup.flush_limit(front)
        and (removals[done].step >= pixel.step or pixel.earlier_limit <= lineup.flush_limit(front))
    }
  }
}

proof fn next_removal(
  after: Progress,
  before: Progress,
  front: Nearness,
  lineup: Lineup,
  removals: [Removal],
  done: Int,
  at: Int,
) {
  require 0 <= done < removals.size, 0 <= at < lineup.depth.cells.size, is_by_step(removals)
  require every removal in removals { removal.part < lineup.figures.size }
  require has_removals(before, lineup, removals, done, at)
  require front == lineup.figures[removals[done].part].front_at(lineup.camera, at)
  require is_next(after, before, front, lineup.depth.cells[at], lineup, removals[done].step)
  claim has_removals(after, lineup, removals, done + 1, at)
}

spec fn is_in_order_in(lineup: Lineup, removals: [Removal], band: Int) -> Bool {
  opaque
  size = band_rows * lineup.camera.width
  every at in band * size..min(band * size + size, lineup.depth.cells.size) {
    is_in_order_at(lineup, removals, at)
  }
}

proof fn bands_make_the_picture(lineup: Lineup, removals: [Removal], band_count: Int) {
  require band_count * band_rows >= lineup.camera.height
  require every removal in removals { removal.part < lineup.figures.size }
  require every band in 0..band_count { is_in_order_in(lineup, removals, band) }
  claim every at in 0..lineup.depth.cells.size { is_in_order_at(lineup, removals, at) }

  spec size = band_rows * lineup.camera.width
  prove every at in 0..lineup.depth.cells.size { is_in_order_at(lineup, removals, at) } by {
    prove 0 <= at / size < band_count
    prove at / size * size <= at < at / size * size + size
    prove is_in_order_in(lineup, removals, at / size)
  }
}
