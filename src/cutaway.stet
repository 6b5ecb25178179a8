// Renders the chosen part's depth, spreads it into a funnel, and draws the machine behind that.
import parallel
import vectors { vec3 }
import ./band { Band, Layer, has_layer, layer_of }
import ./camera { Camera }
import ./figure { Figure, Normal, Stroke, front_of }
import ./funnel { Taper }
import ./grid { Grid, band_rows, rows_of }
import ./mesh { Part }
import ./outline
import ./pixel { PartId, Pixel, Role }
import ./raster { Interval, Nearness, no_surface }

part proofs/cutaway

pub type Sight = background | chosen | surface | cap

// What one pixel shows, before it's given a color.
pub data Spot {
  sight: Sight = :background,
  part: PartId = 0,
  nearness: F32 = 0.0,
  normal: Normal = Normal { x: 0, y: 0, z: 0 },
  is_opened: Bool = false,
  is_traced: Bool = false,  // An outlined part has a line in front of what the pixel shows.
  lost_by: PartId? = none,
}

// `roles` has an item for each part. `cut_parts` have a surface cut away at some pixel, even if it
// was a hidden one.
pub data Cutaway { spots: Grid<Spot>, roles: List<Role>, cut_parts: Set<PartId> }

pub type Unseen = out_of_view | eye_touches(part: Text)

pub fn render(
  parts: [Part],
  chosen: PartId,
  uncuttable: [PartId],
  camera: Camera,
  taper: Taper,
) -> Cutaway {
  require chosen < parts.size

  // The chosen part is never cut, and it shows at just the pixels of its silhouette.
  claim if succeeds {
    result.spots.width == camera.width and result.spots.height == camera.height
  }

  claim if succeeds {
    not result.cut_parts.has(chosen) and every at, spot in result.spots.cells {
      spot.lost_by != chosen
        and (spot.sight == :chosen)
          == (project(parts, chosen, camera)[chosen].front_at(camera, at) != no_surface)
    }
  }

  // An uncuttable part is never cut or capped. It's outlined just if it hides some of the chosen
  // one, and then no pixel shows it. Otherwise it loses none.
  claim if succeeds {
    result.roles.size == parts.size and every part in uncuttable {
      if part != chosen and part < parts.size {
        hides(project(parts, chosen, camera)[part], project(parts, chosen, camera)[chosen], camera)
            == (result.roles[part] == :outlined)
          and not result.cut_parts.has(part)
          and every spot in result.spots.cells { spares(spot, part, result.roles[part]) }
      }
    }
  }

  // Every pixel, and the set of parts that are cut, are as the spec functions of Scene say.
  claim if succeeds {
    Scene.new(project(parts, chosen, camera), chosen, uncuttable, camera, taper).is_drawn_as(result)
  }

  scene = Scene.new(project(parts, chosen, camera), chosen, uncuttable, camera, taper)
  cutaway = scene.draw()
  prove every at, spot in cutaway.spots.cells {
    spot.lost_by != chosen
      and (spot.sight == :chosen) == (scene.figures[chosen].front_at(camera, at) != no_surface)
  } by {
    silhouette_shows(scene, spot, at)
  }

  prove every part in 0..parts.size {
    if scene.roles[part] is :solid | :outlined {
      every spot in cutaway.spots.cells { spares(spot, part, scene.roles[part]) }
    }
  } by {
    uncuttable_is_spared(scene, cutaway, part)
  }

  cutaway
}

spec fn spares(spot: Spot, part: Int, role: Role) -> Bool {
  is_shown = spot.sight != :background and spot.part == part
  if role == :outlined { return not is_shown }
  not (is_shown and spot.sight == :cap) and not (spot.lost_by is some(loser) and loser == part)
}

// The nearness of the chosen part's farthest point. That leaves room for surfaces that are 65,536
// times nearer, and tells depths apart far more finely than a pixel.
const chosen_nearness = F64(1 << 36)

// Where another part touches the chosen one, rounding would put it in front at stray pixels. So the
// chosen part is brought forward by this much of a pixel's width.
const contact_margin = 1.0 / 64.0

fn project(parts: [Part], chosen: PartId, camera: Camera) -> List<Figure> {
  var farthest = 0.0
  for point in parts[chosen].mesh.points { farthest = max(farthest, camera.locate(point).z) }
  if farthest == 0.0 { fail Unseen.out_of_view }

  parallel.filled_by(parts.size, part => {
    margin = if part == chosen { contact_margin / camera.focal_length } else { 0.0 }
    Figure.new(parts[part].mesh, camera, chosen_nearness * farthest * (1.0 + margin)) catch _ {
      fail Unseen.eye_touches(parts[part].name)
    }
  })
}

fn render_depth(figure: Figure, camera: Camera) -> Grid<Nearness> {
  claim result.width == camera.width and result.height == camera.height
  claim every at, cell in result.cells { cell == figure.front_at(camera, at) }

  var depth = Grid.filled<Nearness>(camera.width, camera.height, no_surface)
  depth.each_band((rows, edit band) => {
    prove every cell in band { cell == no_surface }
    add_depth(edit band, figure.strokes(rows, camera.width))
    prove rows == rows_of(rows.start / band_rows, camera.height)
    prove band.size == (rows.end - rows.start) * camera.width
    prove every at, cell in band {
      cell == figure.front_at(camera, rows.start * camera.width + at)
    } by {
      index_splits(rows.start / band_rows, at, band_rows * camera.width)
    }
  })

  depth
}

fn add_depth(edit cells: [Nearness], strokes: [Stroke]) {
  claim every at, cell in cells { cell == max((old cells)[at], front_of(strokes, at)) }

  for stroke in strokes {
    for at in stroke.cells.start..stroke.cells.end {
      cells[at] = max(cells[at], stroke.nearness_at(at))
    }
  }
}

table role_of(is_chosen: Bool, is_uncuttable: Bool, is_blocking: Bool) -> Role {
  true | _     | _    => :chosen
  _    | false | _    => :cuttable
  _    | _     | true => :outlined
  _    | _     | _    => :solid
}

// Whether the figure is in front of the depth image's surface at any pixel.
fn blocks_view(figure: Figure, depth: Grid<Nearness>, camera: Camera) -> Bool {
  proved require depth.width == camera.width and depth.height == camera.height
  claim result
    == any at, cell in depth.cells { cell != no_surface and figure.front_at(camera, at) > cell }

  for band in 0..depth.band_count() {
    invariant every at in 0..min(band * band_rows * camera.width, depth.cells.size) {
      depth.cells[at] == no_surface or figure.front_at(camera, at) <= depth.cells[at]
    }

    rows = rows_of(band, camera.height)
    cells = depth.band(rows)
    strokes = figure.strokes(rows, camera.width)
    spec first = band * band_rows * camera.width
    prove every at in first..first + cells.size {
      figure.front_at(camera, at) == front_of(strokes, at - first)
        and depth.cells[at] == cells[at - first]
    } by {
      index_splits(band, at - first, band_rows * camera.width)
    }

    if is_in_front(strokes, cells) { return true }
  }

  false
}

fn is_in_front(strokes: [Stroke], depth: [Nearness]) -> Bool {
  claim result == any at, cell in depth { cell != no_surface and front_of(strokes, at) > cell }

  for stroke in strokes {
    for at in stroke.cells.start..stroke.cells.end {
      if depth[at] != no_surface and stroke.nearness_at(at) > depth[at] { return true }
    }
  }

  false
}

type Scene {
  figures: List<Figure>,
  roles: List<Role>,
  chosen: PartId,
  funnel: Grid<Nearness>,
  camera: Camera,
}
  claim @roles.size == @figures.size and @chosen < @figures.size
  claim @funnel.width == @camera.width and @funnel.height == @camera.height
  claim every part, role in @roles { (role == :chosen) == (part == @chosen) }

  // Neither the funnel nor a solid part is ever in front of the chosen part.
  claim every at, cell in @funnel.cells {
    @figures[@chosen].front_at(@camera, at) == no_surface
      or cell <= @figures[@chosen].front_at(@camera, at)
  }

  claim every part, role in @roles {
    if role == :solid { not hides(@figures[part], @figures[@chosen], @camera) }
  }

// Whether one figure is in front of another at any pixel.
spec fn hides(figure: Figure, other: Figure, camera: Camera) -> Bool {
  any at in 0..camera.width * camera.height {
    no_surface < other.front_at(camera, at) < figure.front_at(camera, at)
  }
}

fn Scene.new(
  take figures: List<Figure>,
  chosen: PartId,
  uncuttable: [PartId],
  camera: Camera,
  taper: Taper,
) -> Scene {
  claim if succeeds {
    identical(result.figures, old figures)
      and result.chosen == chosen
      and identical(result.camera, camera)
  }

  claim if succeeds {
    every part, role in result.roles {
      if part != chosen {
        (role == :cuttable) == not (any id in uncuttable { id == part })
          and (role == :outlined)
            == (role != :cuttable and hides(result.figures[part], result.figures[chosen], camera))
      }
    }
  }

  claim if succeeds {
    result.funnel
      == funnel.from_depth(render_depth(result.figures[chosen], camera), taper, camera.focal_length)
  }

  depth = render_depth(figures[chosen], camera)
  roles = parallel.filled_by(figures.size, part => {
    is_uncuttable = uncuttable.has(u32(part))
    role_of(
      part == chosen,
      is_uncuttable,
      is_uncuttable and blocks_view(figures[part], depth, camera),
    )
  })

  surface = funnel.from_depth(depth, taper, camera.focal_length) else fail Unseen.out_of_view
  Scene { figures, roles, chosen, funnel: surface, camera }
}

// What a part has at a pixel of the picture, counted row by row.
spec fn Scene.layer(self, part: Int, at: Int) -> Layer {
  if not (0 <= part < @figures.size and 0 <= at < @funnel.cells.size) {
    return Layer { front: no_surface, kept: no_surface, is_cut: false, is_cap: false }
  }

  size = band_rows * @camera.width
  strokes = @figures[part].strokes(rows_of(at / size, @camera.height), @camera.width)
  layer_of(strokes, at % size, @roles[part], @funnel.cells[at])
}

spec fn Scene.wins_tie(self, part: Int, other: Int) -> Bool {
  part == @chosen or (other != @chosen and part <= other)
}

// Whether the uncut picture shows this part here.
spec fn Scene.showed(self, part: Int, at: Int) -> Bool {
  front = @layer(part, at).front
  front != no_surface and every other in 0..@figures.size {
    @layer(other, at).front < front or (@layer(other, at).front == front and @wins_tie(part, other))
  }
}

// Whether this part is the nearest once the cuts are made.
spec fn Scene.shows(self, part: Int, at: Int) -> Bool {
  kept = @layer(part, at).kept
  kept != no_surface and every other in 0..@figures.size {
    @layer(other, at).kept < kept or (@layer(other, at).kept == kept and @wins_tie(part, other))
  }
}

spec fn Scene.is_drawn_right(self, spot: Spot, at: Int) -> Bool {
  if spot.sight == :background {
    return every part in 0..@figures.size { @layer(part, at).kept == no_surface }
  }

  @shows(spot.part, at)
    and (spot.sight == :cap) == @layer(spot.part, at).is_cap
    and (spot.sight == :chosen) == (spot.part == @chosen)
}

// A part loses a pixel just if the uncut picture shows it there, and that surface is gone.
spec fn Scene.is_lost_right(self, spot: Spot, at: Int) -> Bool {
  if spot.lost_by is some(part) {
    return @showed(part, at) and @layer(part, at).kept < @layer(part, at).front
  }

  every part in 0..@figures.size {
    if @showed(part, at) { @layer(part, at).kept == @layer(part, at).front }
  }
}

spec fn Scene.is_right(self, spot: Spot, at: Int) -> Bool {
  opaque
  @is_drawn_right(spot, at) and @is_lost_right(spot, at)
}

// Whether any of the part is cut away between these rows, even where it's hidden.
spec fn Scene.is_cut_in(self, part: Int, top: Int, bottom: Int) -> Bool {
  opaque
  any at in top * @camera.width..bottom * @camera.width { @layer(part, at).is_cut }
}

spec fn Scene.is_drawn_as(self, cutaway: Cutaway) -> Bool {
  cutaway.roles == @roles
    and cutaway.spots.width == @camera.width
    and cutaway.spots.height == @camera.height
    and (every at, spot in cutaway.spots.cells { @is_right(spot, at) })
    and every part: PartId {
      cutaway.cut_parts.has(part) == @is_cut_in(part, 0, @camera.height)
    }
}

fn Scene.draw(self) -> Cutaway {
  claim @is_drawn_as(result)

  var spots = Grid.filled(@camera.width, @camera.height, Spot {})
  cut_in_bands = spots.map_bands((rows, edit band) => {
    prove rows == rows_of(rows.start / band_rows, @camera.height)
    prove band.size == (rows.end - rows.start) * @camera.width
    @draw_band(rows, edit band)
  })

  prove every band, cut in cut_in_bands {
    every part: PartId {
      cut.has(part)
        == @is_cut_in(part, band * band_rows, min((band + 1) * band_rows, @camera.height))
    }
  }

  var cut_parts = Set<PartId>()
  for band, cut in cut_in_bands {
    invariant every part: PartId {
      cut_parts.has(part) == @is_cut_in(part, 0, min(band * band_rows, @camera.height))
    }

    spec top = band * band_rows
    spec bottom = min(top + band_rows, @camera.height)
    prove every part: PartId {
      @is_cut_in(part, 0, bottom) == (@is_cut_in(part, 0, top) or @is_cut_in(part, top, bottom))
    }

    cut_parts.extend(cut)
  }

  Cutaway { spots, roles: @roles, cut_parts }
}

spec fn Scene.is_band(self, rows: Interval, size: Int) -> Bool {
  0 <= rows.start < @camera.height
    and rows.start % band_rows == 0
    and rows.end == min(rows.start + band_rows, @camera.height)
    and size == (rows.end - rows.start) * @camera.width
}

// Returns the parts that are cut in these rows.
fn Scene.draw_band(self, rows: Interval, edit spots: [Spot]) -> List<PartId> {
  proved require @is_band(rows, spots.size)
  claim every at, spot in spots { @is_right(spot, rows.start * @camera.width + at) }
  claim every part: PartId { result.has(part) == @is_cut_in(part, rows.start, rows.end) }

  width = @camera.width
  var band = Band.new(@funnel.band(rows))
  cut_parts = @add_parts(edit band, rows)
  for row in rows.start..rows.end {
    for column in 0..width {
      at = (row - rows.start) * width + column
      spots[at] = @to_spot(band.pixels[at], column, row)
    }
  }

  prove every at, spot in spots { @is_right(spot, rows.start * width + at) } by {
    all_parts_make_it_right(self, band.pixels[at], spot, rows.start * width + at)
  }

  spec untraced = spots
  @trace_outlines(rows, edit spots)
  prove every at, spot in spots { @is_right(spot, rows.start * width + at) } by {
    tracing_keeps_it_right(self, untraced[at], spot, rows.start * width + at)
  }

  cut_parts
}

// Returns the parts that are cut.
fn Scene.add_parts(self, edit band: Band, rows: Interval) -> List<PartId> {
  spec first = rows.start * @camera.width
  proved require @is_band(rows, band.pixels.size)
  proved require every at, pixel in band.pixels {
    pixel == Pixel.new(@funnel.cells[rows.start * @camera.width + at])
  }

  claim band.pixels.size == (old band).pixels.size
  claim every at, pixel in band.pixels { @has_parts(pixel, first + at, @figures.size) }
  claim every part: PartId { result.has(part) == @is_cut_in(part, rows.start, rows.end) }

  // The chosen part goes first, so that it wins any tie.
  _ = @add_part(edit band, rows, @chosen)
  prove every at, pixel in band.pixels { @has_parts(pixel, first + at, 0) } by {
    first_part(self, pixel, (old band).pixels[at], first + at)
  }

  var cut_parts = List<PartId>()
  for part in 0..@figures.size {
    invariant band.pixels.size == (old band).pixels.size
    invariant every id: PartId {
      cut_parts.has(id) == (id < part and @is_cut_in(id, rows.start, rows.end))
    }

    invariant every at, pixel in band.pixels {
      @has_parts(pixel, first + at, part) and pixel.funnel == @funnel.cells[first + at]
    }

    spec before = band.pixels
    if part != @chosen and @add_part(edit band, rows, u32(part)) { cut_parts.push(u32(part)) }
    prove every at, pixel in band.pixels { @has_parts(pixel, first + at, part + 1) } by {
      next_part(self, pixel, before[at], first + at, part)
    }
  }

  cut_parts
}

// Returns true if the part is cut in these rows.
fn Scene.add_part(self, edit band: Band, rows: Interval, part: PartId) -> Bool {
  spec first = rows.start * @camera.width
  proved require @is_band(rows, band.pixels.size) and part < @figures.size
  proved require every at, pixel in band.pixels {
    pixel.funnel == @funnel.cells[rows.start * @camera.width + at]
  }

  claim band.pixels.size == (old band).pixels.size
  claim every at, before in (old band).pixels {
    has_layer(band.pixels[at], before, @layer(part, first + at), part)
  }

  claim result == @is_cut_in(part, rows.start, rows.end)

  strokes = @figures[part].strokes(rows, @camera.width)
  prove every at, pixel in band.pixels {
    @layer(part, first + at) == layer_of(strokes, at, @roles[part], pixel.funnel)
  } by {
    index_splits(rows.start / band_rows, at, band_rows * @camera.width)
  }

  not strokes.is_empty() and band.add_part(strokes, part, @roles[part])
}

fn Scene.trace_outlines(self, rows: Interval, edit spots: [Spot]) {
  claim every at, spot in spots { is_same_but_traced(spot, (old spots)[at]) }

  for part, figure in @figures {
    if @roles[part] != :outlined or figure.rows.overlap(rows).is_empty() { continue }
    outline.trace(figure, @camera, rows, (column, row, nearness) => {
      edit spot = spots[(row - rows.start) * @camera.width + column]
      if nearness > spot.nearness { spot.is_traced = true }
    })
  }
}

fn Scene.to_spot(self, pixel: Pixel, column: Int, row: Int) -> Spot {
  Spot {
    sight: sight_of(pixel.shown.nearness != no_surface, pixel.is_cap, pixel.shown.part == @chosen),
    part: pixel.shown.part,
    nearness: F32(pixel.shown.nearness),
    normal: if pixel.is_cap { @wall_normal(column, row) } else { pixel.shown.normal },
    is_opened: pixel.is_opened(),
    lost_by: pixel.lost_by,
  }
}

table sight_of(is_covered: Bool, is_cap: Bool, is_chosen: Bool) -> Sight {
  false | _    | _    => :background
  _     | true | _    => :cap
  _     | _    | true => :chosen
  _     | _    | _    => :surface
}

// The wall's slope is measured over this many pixels each way, to smooth the steps that the
// silhouette's pixels leave in it.
const wall_reach = 4

fn Scene.wall_normal(self, column: Int, row: Int) -> Normal {
  (left, right) = (max(column - wall_reach, 0), min(column + wall_reach, @camera.width - 1))
  (above, below) = (max(row - wall_reach, 0), min(row + wall_reach, @camera.height - 1))
  across = F64(@funnel.at(right, row) - @funnel.at(left, row)) / F64(max(right - left, 1))
  down = F64(@funnel.at(column, below) - @funnel.at(column, above)) / F64(max(below - above, 1))
  at_middle = F64(@funnel.at(column, row))
    - across * F64(column - @camera.width / 2)
    - down * F64(row - @camera.height / 2)
  Normal.of(-vec3(across * @camera.focal_length, down * @camera.focal_length, at_middle))
}
