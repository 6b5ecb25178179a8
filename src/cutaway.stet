// Renders the chosen part's depth, spreads it into a funnel, and draws the machine behind that.
import parallel
import vectors { vec3 }
import ./band { Band, Layer, has_layer, layer_of, no_layer }
import ./camera { Camera }
import ./dashes { Dot }
import ./figure { Figure, Normal, Stroke, front_of }
import ./funnel { Taper }
import ./grid { Grid, band_rows, rows_of }
import ./mesh { Part }
import ./outline
import ./paint
import ./pixel { PartId, Pixel, Role }
import ./raster { Interval, Nearness, max_side, no_surface }

part drawing, picture_rules, proofs/cutaway

pub type Sight = background | chosen | surface | cap

// What the outlined parts draw over a pixel. The chosen part is `shaded` behind one that shows too
// little of its border, and that shading is `crossed` by the borders of those that show enough.
pub type Trace = untraced | line | shaded | crossed

// What one pixel shows, before it's given a color.
pub data Spot {
  sight: Sight = :background,
  part: PartId = 0,
  nearness: F32 = 0.0,
  normal: Normal = Normal { x: 0, y: 0, z: 0 },
  is_opened: Bool = false,
  trace: Trace = :untraced,
  outlined_part: PartId? = none,  // It was the nearest of all here, and is now seen through.
  cut_part: PartId? = none,       // It was the nearest that isn't outlined, and is cut away here.
}

pub fn Spot.is_traced(self) -> Bool { @trace != :untraced }

pub fn Spot.is_lost_by(self, part: PartId) -> Bool { @outlined_part == part or @cut_part == part }

// Whether the pixel shows the surface or the wall of this part, which isn't the chosen one.
pub fn Spot.shows(self, part: PartId) -> Bool { @sight is :surface | :cap and @part == part }

// `roles` has an item for each part. `cut_parts` have a surface cut away at some pixel, even if it
// was a hidden one. `shaded_parts` are the outlined ones that shade the chosen part.
pub data Cutaway {
  spots: Grid<Spot>,
  roles: List<Role>,
  cut_parts: Set<PartId>,
  shaded_parts: Set<PartId>,
}

pub type Unseen = out_of_view | eye_touches(part: Text)

pub fn render(
  parts: [Part],
  chosen: PartId,
  uncuttable: [PartId],
  camera: Camera,
  taper: Taper,
) -> Cutaway {
  require chosen < parts.size

  // The chosen part is never cut, and it shows at just the pixels of its silhouette.
  claim if succeeds {
    result.spots.width == camera.width and result.spots.height == camera.height
  }

  claim if succeeds {
    not result.cut_parts.has(chosen) and every at, spot in result.spots.cells {
      not spot.is_lost_by(chosen)
        and (spot.sight == :chosen) == is_on_silhouette(parts, chosen, camera, at)
    }
  }

  // An uncuttable part is never cut or capped. It's outlined just if it hides some of the chosen
  // one, and then no pixel shows it. Otherwise it loses none.
  claim if succeeds {
    result.roles.size == parts.size and every part in uncuttable {
      if part != chosen and part < parts.size {
        hides(project(parts, chosen, camera)[part], project(parts, chosen, camera)[chosen], camera)
            == (result.roles[part] == :outlined)
          and not result.cut_parts.has(part)
          and every spot in result.spots.cells { spares(spot, part, result.roles[part]) }
      }
    }
  }

  // A part that's left out isn't cut or outlined, and no pixel shows it or is lost by it.
  claim if succeeds {
    every id, part in parts {
      if id != chosen and part.is_left_out() { result.has_no_trace_of(id) }
    }
  }

  // Every pixel, and the set of parts that are cut, are as the spec functions of Scene say.
  claim if succeeds {
    Scene.new(project(parts, chosen, camera), chosen, uncuttable, camera, taper).is_drawn_as(result)
  }

  scene = Scene.new(project(parts, chosen, camera), chosen, uncuttable, camera, taper)
  cutaway = scene.draw()
  prove every at, spot in cutaway.spots.cells {
    not spot.is_lost_by(chosen)
      and (spot.sight == :chosen) == (scene.figures[chosen].front_at(camera, at) != no_surface)
  } by {
    silhouette_shows(scene, spot, at)
  }

  prove every part in 0..parts.size {
    if scene.roles[part] is :solid | :outlined {
      every spot in cutaway.spots.cells { spares(spot, part, scene.roles[part]) }
    }
  } by {
    uncuttable_is_spared(scene, cutaway, part)
  }

  prove every id, part in parts {
    if id != chosen and part.is_left_out() { cutaway.has_no_trace_of(id) }
  } by {
    blank_leaves_no_trace(scene, cutaway, id)
  }

  cutaway
}

// The nearness of the chosen part's farthest point. That leaves room for surfaces that are 65,536
// times nearer, and tells depths apart far more finely than a pixel.
const chosen_nearness = F64(1 << 36)

// Where another part touches the chosen one, rounding would put it in front at stray pixels. So the
// chosen part is brought forward by this much of a pixel's width.
const contact_margin = 1.0 / 64.0

// But it's at least this share of the part's depth. Each of two surfaces may be rounded by up to 1
// of nearness for each pixel across the picture.
const least_margin = F64(2 * max_side) / chosen_nearness

pub fn chosen_margin(camera: Camera) -> F64 {
  max(contact_margin / camera.focal_length, least_margin)
}

pub fn project(parts: [Part], chosen: PartId, camera: Camera) -> List<Figure> {
  claim if succeeds {
    result.size == parts.size and every id, part in parts {
      if part.is_left_out() { result[id].rows.is_empty() }
    }
  }

  var farthest = 0.0
  for point in parts[chosen].mesh.points { farthest = max(farthest, camera.locate(point).z) }
  if farthest == 0.0 { fail Unseen.out_of_view }

  parallel.filled_by(parts.size, part => {
    margin = if part == chosen { chosen_margin(camera) } else { 0.0 }
    Figure.new(parts[part].mesh, camera, chosen_nearness * farthest * (1.0 + margin)) catch _ {
      fail Unseen.eye_touches(parts[part].name)
    }
  })
}

pub fn render_depth(figure: Figure, camera: Camera) -> Grid<Nearness> {
  claim result.width == camera.width and result.height == camera.height
  claim every at, cell in result.cells { cell == figure.front_at(camera, at) }

  var depth = Grid.filled<Nearness>(camera.width, camera.height, no_surface)
  depth.each_band((rows, edit band) => {
    prove every cell in band { cell == no_surface }
    add_depth(edit band, figure.strokes(rows, camera.width))
    prove rows == rows_of(rows.start / band_rows, camera.height)
    prove band.size == (rows.end - rows.start) * camera.width
    prove every at, cell in band {
      cell == figure.front_at(camera, rows.start * camera.width + at)
    } by {
      index_splits(rows.start / band_rows, at, band_rows * camera.width)
    }
  })

  depth
}

pub fn add_depth(edit cells: [Nearness], strokes: [Stroke]) {
  claim every at, cell in cells { cell == max((old cells)[at], front_of(strokes, at)) }

  for stroke in strokes {
    for at in stroke.cells.start..stroke.cells.end {
      cells[at] = max(cells[at], stroke.nearness_at(at))
    }
  }
}

table role_of(is_chosen: Bool, is_uncuttable: Bool, is_blocking: Bool) -> Role {
  true | _     | _    => :chosen
  _    | false | _    => :cuttable
  _    | _     | true => :outlined
  _    | _     | _    => :solid
}

// Whether the figure is in front of the depth image's surface at any pixel.
pub fn blocks_view(figure: Figure, depth: Grid<Nearness>, camera: Camera) -> Bool {
  proved require depth.width == camera.width and depth.height == camera.height
  claim result
    == any at, cell in depth.cells { cell != no_surface and figure.front_at(camera, at) > cell }

  for band in 0..depth.band_count() {
    invariant every at in 0..min(band * band_rows * camera.width, depth.cells.size) {
      depth.cells[at] == no_surface or figure.front_at(camera, at) <= depth.cells[at]
    }

    rows = rows_of(band, camera.height)
    cells = depth.band(rows)
    strokes = figure.strokes(rows, camera.width)
    if is_in_front(strokes, cells) { return true }
  }

  false
}

fn is_in_front(strokes: [Stroke], depth: [Nearness]) -> Bool {
  claim result == any at, cell in depth { cell != no_surface and front_of(strokes, at) > cell }

  for stroke in strokes {
    for at in stroke.cells.start..stroke.cells.end {
      if depth[at] != no_surface and stroke.nearness_at(at) > depth[at] { return true }
    }
  }

  false
}

type Scene {
  figures: List<Figure>,
  roles: List<Role>,
  chosen: PartId,
  funnel: Grid<Nearness>,
  camera: Camera,
}
  claim @roles.size == @figures.size and @chosen < @figures.size
  claim @funnel.width == @camera.width and @funnel.height == @camera.height
  claim every part, role in @roles { (role == :chosen) == (part == @chosen) }

  // Neither the funnel nor a solid part is ever in front of the chosen part.
  claim every at, cell in @funnel.cells {
    @figures[@chosen].front_at(@camera, at) == no_surface
      or cell <= @figures[@chosen].front_at(@camera, at)
  }

  claim every part, role in @roles {
    if role == :solid { not hides(@figures[part], @figures[@chosen], @camera) }
  }

fn Scene.new(
  take figures: List<Figure>,
  chosen: PartId,
  uncuttable: [PartId],
  camera: Camera,
  taper: Taper,
) -> Scene {
  claim if succeeds {
    identical(result.figures, old figures)
      and result.chosen == chosen
      and identical(result.camera, camera)
  }

  claim if succeeds {
    every part, role in result.roles {
      if part != chosen {
        (role == :cuttable) == not (any id in uncuttable { id == part })
          and (role == :outlined)
            == (role != :cuttable and hides(result.figures[part], result.figures[chosen], camera))
      }
    }
  }

  claim if succeeds {
    result.funnel
      == funnel.from_depth(render_depth(result.figures[chosen], camera), taper, camera.focal_length)
  }

  depth = render_depth(figures[chosen], camera)
  roles = parallel.filled_by(figures.size, part => {
    is_uncuttable = uncuttable.has(u32(part))
    role_of(
      part == chosen,
      is_uncuttable,
      is_uncuttable and blocks_view(figures[part], depth, camera),
    )
  })

  surface = funnel.from_depth(depth, taper, camera.focal_length) else fail Unseen.out_of_view
  Scene { figures, roles, chosen, funnel: surface, camera }
}
