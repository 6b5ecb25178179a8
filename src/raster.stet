// Turns triangles on the screen into runs of pixels. Coverage is worked out in integers, so
// triangles that share an edge never leave a gap or cover a pixel twice.

// With this limit, the product of two positions fits in an Int.
pub const max_side = 8192
pub type Side = Int where 1 <= it <= max_side

// A pixel is this many steps wide.
pub const pixel_steps = 1 << 16
const half_pixel = pixel_steps / 2
pub type Position = i32 where 0 <= it <= max_side * pixel_steps

// Depth is kept as a multiple of its reciprocal, because that changes linearly across the screen.
// Larger is nearer, and a surface's is at least 1.
pub const max_nearness = 1 << 52
pub type Nearness = Int where 0 <= it <= max_nearness
pub const no_surface = 0

// y runs down the picture.
pub data Vertex { x: Position, y: Position, nearness: Nearness }

// The numbers from `start` up to, but not including, `end`.
pub data Interval { start: Int, end: Int }

pub fn Interval.is_empty(self) -> Bool { @end <= @start }

pub fn Interval.overlap(self, other: Interval) -> Interval {
  Interval { start: max(@start, other.start), end: min(@end, other.end) }
}

// The least interval that holds the numbers of both.
pub fn Interval.hull(self, other: Interval) -> Interval {
  if @is_empty() { return other }
  if other.is_empty() { return self }
  Interval { start: min(@start, other.start), end: max(@end, other.end) }
}

// The pixels that a facet covers in one row. `nearness` is the first one's, and grows by `step`.
pub data Span { row: Int, columns: Interval, nearness: Int, step: Int }

// The nearness of the pixel that's `offset` from the span's start.
pub inline fn Span.nearness_at(self, offset: Int) -> Nearness { @nearness + @step * offset }

// A plane's nearness at the top left pixel, and how much that grows with each pixel right and down.
// They're whole numbers, so a pixel's nearness is the same whichever span it's reached by.
pub data Plane { corner: F64, across: F64, down: F64 }

fn Plane.at(self, column: F64, row: F64) -> F64 { @corner + @across * column + @down * row }

// The share of a corner's nearness by which a plane may miss it.
const plane_tolerance = 1.0 / F64(1 << 14)

fn Plane.meets(self, vertex: Vertex) -> Bool {
  found = @at(F64(vertex.x) / pixel_steps - 0.5, F64(vertex.y) / pixel_steps - 0.5)
  (found - F64(vertex.nearness)).abs() <= F64(vertex.nearness) * plane_tolerance
}

// `winding` is 1 or -1, by which side of the triangle faces the viewer. A facet with no `plane`
// takes its nearness from its corners.
pub type Facet {
  top: Vertex,
  middle: Vertex,
  bottom: Vertex,
  plane: Plane? = none,
  pub readonly winding: i8,
}

// Returns none for a triangle that plainly covers no pixel's center.
pub fn Facet.new(a: Vertex, b: Vertex, c: Vertex) -> Facet? {
  if first_pixel(min(a.x, min(b.x, c.x))) == first_pixel(max(a.x, max(b.x, c.x))) { return none }

  var top = a, middle = b, bottom = c
  if middle.y < top.y { swap(edit top, edit middle) }
  if bottom.y < middle.y { swap(edit middle, edit bottom) }
  if middle.y < top.y { swap(edit top, edit middle) }

  area = twice_area(a, b, c)
  facet = Facet { top, middle, bottom, winding: if area > 0 { 1 } else { -1 } }
  if area == 0 or facet.rows().is_empty() { none } else { facet }
}

// Facets on one plane tie at every pixel, which they wouldn't by their rounded corners. But a plane
// that's all but edge-on misses the corners, and then they're the better guide.
pub fn Facet.on(self, plane: Plane) -> Facet {
  is_met = plane.meets(@top) and plane.meets(@middle) and plane.meets(@bottom)
  if is_met { Facet { ..self, plane } } else { self }
}

pub fn Facet.rows(self) -> Interval {
  Interval { start: first_pixel(@top.y), end: first_pixel(@bottom.y) }
}

// Calls `visit` for each of these rows in which the facet covers a pixel. A center that's exactly
// on an edge belongs to the triangle below it, or to its right.
pub inline fn Facet.each_span(self, rows: Interval, visit: fn(Span)) {
  covered = @rows().overlap(rows)
  for row in covered.start..covered.end {
    y = center(row)
    long = crossing(@top, @bottom, y)
    short = if y < @middle.y { crossing(@top, @middle, y) } else { crossing(@middle, @bottom, y) }
    if long == short { continue }

    columns = Interval { start: min(long, short), end: max(long, short) }
    first = @nearness_at(columns.start, row)
    last = @nearness_at(columns.end - 1, row)
    step = if first == last { 0 } else { (last - first) / (columns.end - 1 - columns.start) }
    visit(Span { row, columns, nearness: first, step })
  }
}

// How much nearer a facet comes with each step right and down.
data Slope { x: F64, y: F64 }

fn Facet.slope(self) -> Slope {
  scale = 1.0 / F64(twice_area(@top, @middle, @bottom))
  to_middle = F64(@middle.nearness - @top.nearness) * scale
  to_bottom = F64(@bottom.nearness - @top.nearness) * scale
  Slope {
    x: to_middle * F64(@bottom.y - @top.y) - to_bottom * F64(@middle.y - @top.y),
    y: to_bottom * F64(@middle.x - @top.x) - to_middle * F64(@bottom.x - @top.x),
  }
}

fn Facet.nearness_at(self, column: Int, row: Int) -> Int {
  if @plane is some(plane) {
    return plane.at(F64(column), F64(row)).to_int_clamped(1, max_nearness)
  }

  // A sliver's slope is so steep that rounding could take the answer beyond that of its corners.
  slope = @slope()
  low = min(@top.nearness, min(@middle.nearness, @bottom.nearness))
  high = max(@top.nearness, max(@middle.nearness, @bottom.nearness))
  rise = slope.x * F64(center(column) - @top.x) + slope.y * F64(center(row) - @top.y)
  (F64(@top.nearness) + rise).to_int_clamped(low, high)
}

fn center(pixel: Int) -> Int { pixel * pixel_steps + half_pixel }

// The first pixel whose center is at or past this position.
fn first_pixel(position: Position) -> Int { (Int(position) + half_pixel - 1) / pixel_steps }

// The first pixel whose center is on or to the right of an edge, at height y.
fn crossing(upper: Vertex, lower: Vertex, y: Int) -> Int {
  require upper.y <= y < lower.y

  height = Int(lower.y) - upper.y
  reach = (Int(upper.x) - half_pixel) * height + (Int(lower.x) - upper.x) * (y - upper.y)
  (reach + height * pixel_steps - 1) / (height * pixel_steps)
}

fn twice_area(a: Vertex, b: Vertex, c: Vertex) -> Int {
  (Int(b.x) - a.x) * (Int(c.y) - a.y) - (Int(c.x) - a.x) * (Int(b.y) - a.y)
}
