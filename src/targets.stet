// Finds the pixels at which the line from a part's balloon may end.
import parallel
import ./cutaway { Cutaway, Spot }
import ./grid { Grid, rows_of }
import ./lineup { Lineup }
import ./paint
import ./pixel { PartId }
import ./png { Color }
import ./raster { no_surface }
import ./steps { Removal }
import ./tracing { Tracer }

// `cost` is how much longer a line we'd draw to avoid this end, in thousandths of the picture's
// height.
pub data End { column: Int, row: Int, cost: Int }

// A part that the picture doesn't show has its ends where it was. The cheapest end is first.
pub data Target { part: PartId, step: Int, is_shown: Bool, ends: List<End> }

// The cost of an end that's on a line which isn't the part's alone.
const unclear_cost = 10_000

// The cost of one that's right beside something else that it could be taken for, and also of one on
// an outline that has another numbered part behind it.
const doubtful_cost = 150

spec fn is_on(end: End, part: Int, spots: Grid<Spot>) -> Bool {
  spots.cells.get(end.row * spots.width + end.column) is some(spot)
    and 0 <= end.column < spots.width
    and spot.sight is :surface | :cap
    and spot.part == part
}

// Returns a target for each removal. `picture` is the painted cutaway.
pub fn find(
  removals: [Removal],
  cut: Cutaway,
  picture: Grid<Color>,
  lineup: Lineup,
) -> List<Target> {
  // Unless a part is outlined, an unbroken line can only end on its surface or its wall.
  claim result.size == removals.size and every at, target in result {
    target.part == removals[at].part
      and target.step == removals[at].step
      and if target.is_shown and cut.roles[target.part] != :outlined {
        every end in target.ends { is_on(end, target.part, cut.spots) }
      }
  }

  var choices = Choices.new(removals, cut)
  choices.add_surfaces(cut, picture)
  choices.add_outlines(cut, picture, lineup)
  parallel.map(removals, removal => {
    is_outlined = cut.roles[removal.part] is :outlined
    visible = choices.ends_of(removal.part)
    var ends = if is_outlined and cut.shading_parts.has(removal.part) {
      shading_ends(removal.part, cut.spots, lineup)
    } else if visible.is_empty() {
      blocked_ends(removal.part, lineup)
    } else {
      visible
    }

    ends.sort_by_int(end => end.cost)
    is_shown = is_outlined or not visible.is_empty()
    Target { part: removal.part, step: removal.step, is_shown, ends }
  })
}

const directions = 16

// Each part in the way has its best end so far in each direction from the middle of the chosen
// part. Other parts have no list.
type Choices { best: List<List<End?>>, column: Int, row: Int, height: Int }

spec fn Choices.are_on_their_parts(self, cut: Cutaway) -> Bool {
  @best.size == cut.roles.size and every part, ends in @best {
    cut.roles[part] == :outlined or every best in ends {
      if best is some(end) { is_on(end, part, cut.spots) }
    }
  }
}

fn Choices.new(removals: [Removal], cut: Cutaway) -> Choices {
  claim result.are_on_their_parts(cut)

  var best = List.filled(cut.roles.size, List<End?>())
  for removal in removals { best[removal.part] = List.filled<End?>(directions, none) }

  var columns = 0, rows = 0, count = 0
  for at, spot in cut.spots.cells {
    if spot.sight is not :chosen { continue }
    columns += at % cut.spots.width
    rows += at / cut.spots.width
    count += 1
  }

  Choices { best, column: columns / count, row: rows / count, height: cut.spots.height }
}

fn Choices.wants(self, part: PartId) -> Bool { not @best[part].is_empty() }

fn Choices.ends_of(self, part: PartId) -> List<End> { @best[part].filter_map(end => end) }

fn Choices.direction(self, end: End) -> Int {
  (across, down) = ((end.column - @column).abs(), (end.row - @row).abs())
  (if end.column < @column { 8 } else { 0 })
    + (if end.row < @row { 4 } else { 0 })
    + (if across < down { 2 } else { 0 })
    + (if 2 * min(across, down) < max(across, down) { 1 } else { 0 })
}

fn Choices.total_cost(self, end: End) -> F64 {
  (across, down) = (end.column - @column, end.row - @row)
  1000.0 * F64(across * across + down * down).sqrt() + F64(end.cost * @height)
}

fn Choices.is_better(self, part: PartId, end: End) -> Bool {
  rival = @best[part][@direction(end)] else return true
  @total_cost(end) < @total_cost(rival)
}

fn Choices.offer(edit self, part: PartId, end: End) {
  if @is_better(part, end) { @best[part][@direction(end)] = end }
}

fn Choices.add_surfaces(edit self, cut: Cutaway, picture: Grid<Color>) {
  proved require @are_on_their_parts(cut)
  claim @are_on_their_parts(cut)

  spots = cut.spots
  for row in 0..spots.height {
    for column in 0..spots.width {
      part = spots.at(column, row).part
      if not @wants(part) or not spots.at(column, row).shows(part) { continue }
      if @is_better(part, End { column, row, cost: 0 }) {
        @offer(part, End { column, row, cost: surface_cost(spots, picture, column, row) })
      }
    }
  }
}

fn surface_cost(spots: Grid<Spot>, picture: Grid<Color>, column: Int, row: Int) -> Int {
  part = spots.at(column, row).part
  if not is_plain(part, spots.at(column, row), picture.at(column, row)) { return unclear_cost }
  crowding_cost(spots, picture, column, row, (spot, color) => is_plain(part, spot, color))
}

fn is_plain(part: PartId, spot: Spot, color: Color) -> Bool {
  spot.shows(part) and not spot.is_traced() and not is_line(color)
}

fn is_line(color: Color) -> Bool { color == paint.ink or color == paint.opening_red }

// An end is best with this share of the picture's height clear all around it.
const height_per_clearance = 250

fn crowding_cost(
  spots: Grid<Spot>,
  picture: Grid<Color>,
  column: Int,
  row: Int,
  is_clear: fn(Spot, Color) -> Bool,
) -> Int {
  wanted = 1 + spots.height / height_per_clearance
  for distance in 1..=wanted {
    for y in [row - distance, row, row + distance] {
      for x in [column - distance, column, column + distance] {
        if not is_clear(spots.nearest(x, y), picture.nearest(x, y)) {
          return doubtful_cost * (wanted + 1 - distance) / wanted
        }
      }
    }
  }

  0
}

fn Choices.add_outlines(edit self, cut: Cutaway, picture: Grid<Color>, lineup: Lineup) {
  proved require @are_on_their_parts(cut)
  claim @are_on_their_parts(cut)

  bands =
    parallel.filled_by(picture.band_count(), band => @outline_ends(band, cut, picture, lineup))
  for band in bands {
    for (part, end) in band {
      if not @is_better(part, end) { continue }
      crowding = crowding_cost(cut.spots, picture, end.column, end.row, (spot, color) => {
        spot.sight != :chosen and not is_line(color)
      })

      @offer(part, End { ..end, cost: end.cost + crowding })
    }
  }
}

// The pixels of a band at which an outlined part's own line can be seen.
fn Choices.outline_ends(
  self,
  band: Int,
  cut: Cutaway,
  picture: Grid<Color>,
  lineup: Lineup,
) -> List<(PartId, End)> {
  claim every found in result { cut.roles.get(found.0) == :outlined }

  rows = rows_of(band, picture.height)
  var ends = List<(PartId, End)>(), lines = Grid.filled(picture.width, rows.end - rows.start, 0)
  tracer = Tracer { figures: lineup.figures, roles: cut.roles, camera: lineup.camera }
  tracer.each_line(rows, (part, column, row, line, nearness) => {
    spot = cut.spots.at(column, row)
    if not tracing.is_drawn(line, nearness, spot) or picture.at(column, row) == paint.ink { return }

    is_doubtful = spot.shows(spot.part) and @wants(spot.part)
    ends.push((part, End { column, row, cost: if is_doubtful { doubtful_cost } else { 0 } }))
    lines.set(column, row - rows.start, lines.at(column, row - rows.start) + 1)
  })

  for edit found in ends {
    if lines.at(found.1.column, found.1.row - rows.start) > 1 { found.1.cost = unclear_cost }
  }

  ends
}

// A part's shading is the pixels that it hides. Another part's border may cross it.
fn shading_ends(part: PartId, spots: Grid<Spot>, lineup: Lineup) -> List<End> {
  blocked_ends(part, lineup).map(end => {
    if spots.at(end.column, end.row).trace is :crossed {
      End { ..end, cost: unclear_cost }
    } else {
      end
    }
  })
}

// This many give the layout a choice, without its trying every pixel.
const most_blocked_ends = 16

// A few of the chosen part's pixels that this part hides, which is where a dashed line ends, and
// where the part's shading is. Those toward their middle cost less.
fn blocked_ends(part: PartId, lineup: Lineup) -> List<End> {
  var all = List<End>()
  lineup.figures[part].each_span(lineup.figures[lineup.chosen].rows, (span, _) => {
    depth =
      lineup.depth.cells[span.row * lineup.depth.width..][span.columns.start..span.columns.end]
    var run = 0
    for at in 0..=depth.size {
      if at < depth.size and no_surface < depth[at] < span.nearness_at(at) {
        run += 1
      } else if run > 0 {
        all.push(End { column: span.columns.start + at - 1 - run / 2, row: span.row, cost: 0 })
        run = 0
      }
    }
  })

  (column, row) = (all.sum(end => end.column) / all.size, all.sum(end => end.row) / all.size)
  count = min(all.size, most_blocked_ends)
  List.filled_by(count, at => {
    end = all[(2 * at + 1) * all.size / (2 * count)]
    distance = (end.column - column).abs() + (end.row - row).abs()
    End { ..end, cost: 2000 * distance / lineup.depth.height }
  })
}
