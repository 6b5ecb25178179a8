// Renders the chosen part's depth, spreads it into a funnel, and draws the machine behind that.
import parallel
import vectors { vec3 }
import ./band { Band, Layer, has_layer, layer_of, no_layer }
import ./camera { Camera }
import ./figure { Figure, Normal }
import ./funnel { Taper }
import ./grid { Grid, band_rows, rows_of }
import ./mesh { Part }
import ./pixel { PartId, Pixel, Role }
import ./projection { Unseen, blocks_view, hides, is_on_silhouette, project_parts, render_depth }
import ./raster { Interval, Nearness, no_surface }
import ./tracing { Trace, Tracer }

part drawing, picture_rules, proofs/cutaway

pub type Sight = background | chosen | surface | cap

// What one pixel shows, before it's given a color.
pub data Spot {
  sight: Sight = :background,
  part: PartId = 0,
  nearness: F32 = 0.0,
  normal: Normal = Normal { x: 0, y: 0, z: 0 },
  is_opened: Bool = false,
  trace: Trace = :untraced,
  outlined_part: PartId? = none,  // It was the nearest of all here, and is now seen through.
  cut_part: PartId? = none,       // It was the nearest that isn't outlined, and is cut away here.
}

pub fn Spot.is_traced(self) -> Bool { @trace != :untraced }

pub fn Spot.is_lost_by(self, part: PartId) -> Bool { @outlined_part == part or @cut_part == part }

// Whether the pixel shows the surface or the wall of this part, which isn't the chosen one.
pub fn Spot.shows(self, part: PartId) -> Bool { @sight is :surface | :cap and @part == part }

// `roles` has an item for each part. `cut_parts` have a surface cut away at some pixel, even if it
// was a hidden one. `shading_parts` are the outlined ones that shade the chosen part.
pub data Cutaway {
  spots: Grid<Spot>,
  roles: List<Role>,
  cut_parts: Set<PartId>,
  shading_parts: Set<PartId>,
}

pub fn render(
  parts: [Part],
  chosen: PartId,
  uncuttable: [PartId],
  camera: Camera,
  taper: Taper,
) -> Cutaway {
  require chosen < parts.size

  // The chosen part is never cut, and it shows at just the pixels of its silhouette.
  claim if succeeds {
    result.spots.width == camera.width and result.spots.height == camera.height
  }

  claim if succeeds {
    not result.cut_parts.has(chosen) and every at, spot in result.spots.cells {
      not spot.is_lost_by(chosen)
        and (spot.sight == :chosen) == is_on_silhouette(parts, chosen, camera, at)
    }
  }

  // An uncuttable part is never cut or capped. It's outlined just if it hides some of the chosen
  // one, and then no pixel shows it. Otherwise it loses none.
  claim if succeeds {
    result.roles.size == parts.size and every part in uncuttable {
      if part != chosen and part < parts.size {
        hides(
          project_parts(parts, chosen, camera)[part],
          project_parts(parts, chosen, camera)[chosen],
          camera,
        ) == (result.roles[part] == :outlined)
          and not result.cut_parts.has(part)
          and every spot in result.spots.cells { spares(spot, part, result.roles[part]) }
      }
    }
  }

  // A part that's left out isn't cut or outlined, and no pixel shows it or is lost by it.
  claim if succeeds {
    every id, part in parts {
      if id != chosen and part.is_left_out() { result.has_no_trace_of(id) }
    }
  }

  // Every pixel, and the set of parts that are cut, are as the spec functions of Scene say.
  claim if succeeds {
    Scene.new(project_parts(parts, chosen, camera), chosen, uncuttable, camera, taper)
      .is_drawn_as(result)
  }

  scene = Scene.new(project_parts(parts, chosen, camera), chosen, uncuttable, camera, taper)
  cutaway = scene.draw()
  prove every at, spot in cutaway.spots.cells {
    not spot.is_lost_by(chosen)
      and (spot.sight == :chosen) == (scene.figures[chosen].front_at(camera, at) != no_surface)
  } by {
    silhouette_shows(scene, spot, at)
  }

  prove every part in 0..parts.size {
    if scene.roles[part] is :solid | :outlined {
      every spot in cutaway.spots.cells { spares(spot, part, scene.roles[part]) }
    }
  } by {
    uncuttable_is_spared(scene, cutaway, part)
  }

  prove every id, part in parts {
    if id != chosen and part.is_left_out() { cutaway.has_no_trace_of(id) }
  } by {
    blank_leaves_no_trace(scene, cutaway, id)
  }

  cutaway
}

table role_of(is_chosen: Bool, is_uncuttable: Bool, is_blocking: Bool) -> Role {
  true | _     | _    => :chosen
  _    | false | _    => :cuttable
  _    | _     | true => :outlined
  _    | _     | _    => :solid
}

type Scene {
  figures: List<Figure>,
  roles: List<Role>,
  chosen: PartId,
  funnel: Grid<Nearness>,
  camera: Camera,
}
  claim @roles.size == @figures.size and @chosen < @figures.size
  claim @funnel.width == @camera.width and @funnel.height == @camera.height
  claim every part, role in @roles { (role == :chosen) == (part == @chosen) }

  // Neither the funnel nor a solid part is ever in front of the chosen part.
  claim every at, cell in @funnel.cells {
    @figures[@chosen].front_at(@camera, at) == no_surface
      or cell <= @figures[@chosen].front_at(@camera, at)
  }

  claim every part, role in @roles {
    if role == :solid { not hides(@figures[part], @figures[@chosen], @camera) }
  }

fn Scene.new(
  take figures: List<Figure>,
  chosen: PartId,
  uncuttable: [PartId],
  camera: Camera,
  taper: Taper,
) -> Scene {
  claim if succeeds {
    identical(result.figures, old figures)
      and result.chosen == chosen
      and identical(result.camera, camera)
  }

  claim if succeeds {
    every part, role in result.roles {
      if part != chosen {
        (role == :cuttable) == not (any id in uncuttable { id == part })
          and (role == :outlined)
            == (role != :cuttable and hides(result.figures[part], result.figures[chosen], camera))
      }
    }
  }

  claim if succeeds {
    result.funnel
      == funnel.from_depth(render_depth(result.figures[chosen], camera), taper, camera.focal_length)
  }

  depth = render_depth(figures[chosen], camera)
  roles = parallel.filled_by(figures.size, part => {
    is_uncuttable = uncuttable.has(u32(part))
    role_of(
      part == chosen,
      is_uncuttable,
      is_uncuttable and blocks_view(figures[part], depth, camera),
    )
  })

  surface = funnel.from_depth(depth, taper, camera.focal_length) else fail Unseen.out_of_view
  Scene { figures, roles, chosen, funnel: surface, camera }
}
