// Draws the outlined parts over a cutaway that's otherwise finished. Each is a faint line, whose
// border is dashed where it's hidden. If too little of that shows, it shades the chosen part too.
import ./camera { Camera }
import ./cutaway { Spot }
import ./dashes { Dot }
import ./figure { Figure }
import ./grid { Grid }
import ./outline { Line }
import ./paint
import ./pixel { PartId, Role }
import ./projection
import ./raster { Interval }

// What the outlined parts draw over a pixel. The chosen part is `shaded` behind one that shows too
// little of its border, and that shading is `crossed` by the borders of those that show enough.
//
// The line and the shading share this one field to save memory. As two, they make each Spot four
// bytes larger, which is 260 MB in the largest picture.
pub type Trace = untraced | line | shaded | crossed

pub spec fn are_same_but_traced(after: [Spot], before: [Spot]) -> Bool {
  after.size == before.size
    and every at, spot in after { identical(spot, Spot { ..before[at], trace: spot.trace }) }
}

// All of a machine's figures, with a role for each. Only the outlined ones are traced.
pub data Tracer { figures: [Figure], roles: [Role], camera: Camera }

// Returns the parts that shade the chosen one.
pub fn Tracer.draw(self, edit spots: Grid<Spot>) -> Set<PartId> {
  claim spots.width == (old spots).width and spots.height == (old spots).height
  claim are_same_but_traced(spots.cells, (old spots).cells)

  var borders = spots.map_bands((rows, edit band) => @trace_band(rows, edit band)).join([])

  // A border's size includes the gaps between its dashes.
  var sizes = List.filled(@figures.size, 0)
  for dot in borders { sizes[dot.part] += 1 }
  dashes.remove_gaps(edit borders, spots.width, spots.height)

  shading_parts = find_shading_parts(sizes, borders, spots, @camera)
  for part in shading_parts { shade_blocked(edit spots, @figures[part]) }
  draw_borders(edit spots, borders, shading_parts)
  shading_parts
}

// Calls `visit` for each pixel in these rows that's on one of an outlined part's lines, whether or
// not it's drawn there. It's given the part, the column, the row, the line and the line's nearness.
pub inline fn Tracer.each_line(self, rows: Interval, visit: fn(PartId, Int, Int, Line, F32)) {
  for part, figure in @figures {
    if @roles[part] != :outlined or figure.rows.overlap(rows).is_empty() { continue }
    outline.trace(figure, @camera, rows, (column, row, line, nearness) => {
      visit(u32(part), column, row, line, nearness)
    })
  }
}

// A border goes over whatever the pixel shows, but an inner line has to be in front of that.
fn goes_over(line: Line, nearness: F32, spot: Spot) -> Bool {
  line is :border or nearness > spot.nearness
}

// Whether a line from `each_line` is there in the finished picture. It isn't if it fell in a gap
// between dashes, or blends into the shading.
pub fn is_drawn(line: Line, nearness: F32, spot: Spot) -> Bool {
  spot.trace is :line | :crossed and goes_over(line, nearness, spot)
}

// Draws the inner lines in these rows. Returns the borders, which can't be dashed until every band
// is done.
pub fn Tracer.trace_band(self, rows: Interval, edit spots: [Spot]) -> List<Dot> {
  claim are_same_but_traced(spots, old spots)

  var borders = List<Dot>()
  @each_line(rows, (part, column, row, line, nearness) => {
    edit spot = spots[(row - rows.start) * @camera.width + column]
    if not goes_over(line, nearness, spot) { return }

    match line {
      :border => {
        is_hidden = hides_border(spot, nearness, @camera)
        borders.push(Dot { column: u16(column), row: u16(row), part, is_hidden })
      }
      :inner => spot.trace = :line
    }
  })

  borders
}

// The chosen part was brought forward, so this takes it back as far the other way. Then it doesn't
// hide a border that only touches it.
fn hides_border(spot: Spot, nearness: F32, camera: Camera) -> Bool {
  margin = if spot.sight is :chosen { 2.0 * projection.chosen_margin(camera) } else { 0.0 }
  F64(spot.nearness) > F64(nearness) * (1.0 + margin)
}

// With less than this share of its border showing, a part could be overlooked.
const least_percent_shown = 25

fn shows_enough(shown: Int, size: Int) -> Bool { 100 * shown >= least_percent_shown * size }

// The parts that show too little of their borders. `sizes` has the size of each part's border, and
// `dots` are what's left once it's dashed. A dot doesn't show on ink, such as the edge of a panel
// that its part lines.
fn find_shading_parts(sizes: [Int], dots: [Dot], spots: Grid<Spot>, camera: Camera) -> Set<PartId> {
  var shown = List.filled(sizes.size, 0)
  for dot in dots {
    // Looking for ink is slow, so a part is only counted until it has enough.
    if shows_enough(shown[dot.part], sizes[dot.part]) { continue }
    if not paint.is_inked(spots, dot.column, dot.row, camera.focal_length) { shown[dot.part] += 1 }
  }

  var parts = Set<PartId>()
  for part, size in sizes {
    if not shows_enough(shown[part], size) { parts.add(u32(part)) }
  }

  parts
}

// Shades the chosen part where the figure is in front of it, which an outlined one is somewhere.
// As F32s, the two may be equally near there.
fn shade_blocked(edit spots: Grid<Spot>, figure: Figure) {
  claim spots.width == (old spots).width and spots.height == (old spots).height
  claim are_same_but_traced(spots.cells, (old spots).cells)

  width = spots.width
  figure.each_span(figure.rows, (span, _) => {
    for at, edit spot in spots.cells[span.row * width..][span.columns.start..span.columns.end] {
      if spot.sight is :chosen and F32(span.nearness_at(at)) >= spot.nearness {
        spot.trace = :shaded
      }
    }
  })
}

// A part that doesn't shade has only its border to be seen by, so that stands out from the shading.
fn draw_borders(edit spots: Grid<Spot>, dots: [Dot], shading_parts: Set<PartId>) {
  claim spots.width == (old spots).width and spots.height == (old spots).height
  claim are_same_but_traced(spots.cells, (old spots).cells)

  for dot in dots {
    edit spot = spots.cells[Int(dot.row) * spots.width + dot.column]
    if spot.trace is :untraced { spot.trace = :line }
    if spot.trace is :shaded and not shading_parts.has(dot.part) { spot.trace = :crossed }
  }
}
