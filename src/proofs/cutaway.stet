// How the parts add up to a pixel, one at a time.
part of cutaway

// The chosen part is drawn first, and then the others in order.
spec fn Scene.is_among(self, part: Int, count: Int) -> Bool { part == @chosen or 0 <= part < count }

spec fn Scene.shows_among(self, pixel: Pixel, at: Int, count: Int) -> Bool {
  (pixel.shown.nearness == no_surface
      or (@is_among(pixel.shown.part, count)
        and @layer(pixel.shown.part, at).kept == pixel.shown.nearness
        and @layer(pixel.shown.part, at).is_cap == pixel.is_cap))
    and every other in 0..@figures.size {
      if @is_among(other, count) {
        @layer(other, at).kept <= pixel.shown.nearness
          and if no_surface < @layer(other, at).kept == pixel.shown.nearness {
            @wins_tie(pixel.shown.part, other)
          }
      }
    }
}

spec fn Scene.showed_among(self, pixel: Pixel, at: Int, count: Int, part: Int) -> Bool {
  layer = @layer(part, at)
  @is_among(part, count)
    and layer.front == pixel.uncut
    and (if pixel.outlined_part is some(loser) {
      loser == part and layer.visible < layer.front
    } else {
      layer.visible == layer.front
    })
    and every other in 0..@figures.size {
      if @is_among(other, count) {
        @layer(other, at).front < pixel.uncut
          or (@layer(other, at).front == pixel.uncut and @wins_tie(part, other))
      }
    }
}

spec fn Scene.was_visible_among(self, pixel: Pixel, at: Int, count: Int, part: Int) -> Bool {
  layer = @layer(part, at)
  @is_among(part, count)
    and layer.visible == pixel.visible
    and (if pixel.cut_part is some(loser) {
      loser == part and layer.kept < layer.visible
    } else {
      layer.kept == layer.visible
    })
    and every other in 0..@figures.size {
      if @is_among(other, count) {
        @layer(other, at).visible < pixel.visible
          or (@layer(other, at).visible == pixel.visible and @wins_tie(part, other))
      }
    }
}

spec fn Scene.has_parts(self, pixel: Pixel, at: Int, count: Int) -> Bool {
  opaque
  @shows_among(pixel, at, count)
    and (any part in 0..@figures.size { @showed_among(pixel, at, count, part) })
    and any part in 0..@figures.size { @was_visible_among(pixel, at, count, part) }
}

proof fn next_part(scene: Scene, pixel: Pixel, before: Pixel, at: Int, part: Int) {
  require 0 <= part < scene.figures.size, part <= u32.max_value(), scene.has_parts(before, at, part)
  require if part == scene.chosen {
    pixel == before
  } else {
    has_layer(pixel, before, scene.layer(part, at), u32(part))
  }

  claim scene.has_parts(pixel, at, part + 1)
}

spec fn Scene.is_spot_of(self, spot: Spot, pixel: Pixel) -> Bool {
  spot.part == pixel.shown.part
    and spot.outlined_part == pixel.outlined_part
    and spot.cut_part == pixel.cut_part
    and spot.sight
      == sight_of(pixel.shown.nearness != no_surface, pixel.is_cap, pixel.shown.part == @chosen)
}

proof fn all_parts_make_it_right(scene: Scene, pixel: Pixel, spot: Spot, at: Int) {
  require scene.has_parts(pixel, at, scene.figures.size), scene.is_spot_of(spot, pixel)
  claim scene.is_right(spot, at)
}

proof fn silhouette_shows(scene: Scene, spot: Spot, at: Int) {
  require 0 <= at < scene.funnel.cells.size, scene.is_right(spot, at)
  claim not spot.is_lost_by(scene.chosen)
  claim (spot.sight == :chosen)
    == (scene.figures[scene.chosen].front_at(scene.camera, at) != no_surface)

  spec front = scene.figures[scene.chosen].front_at(scene.camera, at)
  prove every part in 0..scene.figures.size {
    front == no_surface or scene.layer(part, at).kept <= front
  }
}

// A solid part keeps all of its layer and an outlined one keeps none, so neither is cut or capped.
proof fn uncuttable_is_spared(scene: Scene, cutaway: Cutaway, part: Int) {
  require scene.is_drawn_as(cutaway),
    0 <= part < scene.roles.size,
    scene.roles[part] is :solid | :outlined
  claim every spot in cutaway.spots.cells { spares(spot, part, scene.roles[part]) }
}

proof fn blank_leaves_no_trace(scene: Scene, cutaway: Cutaway, part: Int) {
  require scene.is_drawn_as(cutaway),
    0 <= part < scene.roles.size,
    scene.figures[part].rows.is_empty(),
    scene.roles[part] != :outlined
  claim cutaway.has_no_trace_of(part)
}
