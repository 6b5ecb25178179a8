// What a picture has to be, in terms of the rasterizer's strokes. Only claims use these.
part of cutaway

// Whether a pixel treats an uncuttable part as it should.
spec fn spares(spot: Spot, part: Int, role: Role) -> Bool {
  is_shown = spot.sight != :background and spot.part == part
  if spot.cut_part is some(cut) and cut == part { return false }
  if role == :outlined { return not is_shown }
  not (is_shown and spot.sight == :cap)
    and not (spot.outlined_part is some(outlined) and outlined == part)
}

spec fn Cutaway.has_no_trace_of(self, part: Int) -> Bool {
  0 <= part < @roles.size
    and @roles[part] != :outlined
    and (every cut in @cut_parts { cut != part })
    and every spot in @spots.cells {
      (spot.sight == :background or spot.part != part)
        and not (spot.cut_part is some(cut) and cut == part)
        and not (spot.outlined_part is some(outlined) and outlined == part)
    }
}

// What a part has at a pixel of the picture, counted row by row.
spec fn Scene.layer(self, part: Int, at: Int) -> Layer {
  if not (0 <= part < @figures.size and 0 <= at < @funnel.cells.size) { return no_layer() }

  size = band_rows * @camera.width
  strokes = @figures[part].strokes(rows_of(at / size, @camera.height), @camera.width)
  layer_of(strokes, at % size, @roles[part], @funnel.cells[at])
}

spec fn Scene.wins_tie(self, part: Int, other: Int) -> Bool {
  part == @chosen or (other != @chosen and part <= other)
}

// Whether the uncut picture shows this part here.
spec fn Scene.showed(self, part: Int, at: Int) -> Bool {
  front = @layer(part, at).front
  front != no_surface and every other in 0..@figures.size {
    @layer(other, at).front < front or (@layer(other, at).front == front and @wins_tie(part, other))
  }
}

// Whether the uncut picture would show this part here, with every outlined part left out.
spec fn Scene.was_visible(self, part: Int, at: Int) -> Bool {
  visible = @layer(part, at).visible
  visible != no_surface and every other in 0..@figures.size {
    @layer(other, at).visible < visible
      or (@layer(other, at).visible == visible and @wins_tie(part, other))
  }
}

// Whether this part is the nearest once the cuts are made.
spec fn Scene.shows(self, part: Int, at: Int) -> Bool {
  kept = @layer(part, at).kept
  kept != no_surface and every other in 0..@figures.size {
    @layer(other, at).kept < kept or (@layer(other, at).kept == kept and @wins_tie(part, other))
  }
}

spec fn Scene.is_drawn_right(self, spot: Spot, at: Int) -> Bool {
  if spot.sight == :background {
    return every part in 0..@figures.size { @layer(part, at).kept == no_surface }
  }

  @shows(spot.part, at)
    and (spot.sight == :cap) == @layer(spot.part, at).is_cap
    and (spot.sight == :chosen) == (spot.part == @chosen)
}

// An outlined part loses a pixel just if the uncut picture shows it there.
spec fn Scene.is_outlined_right(self, spot: Spot, at: Int) -> Bool {
  if spot.outlined_part is some(part) { return @showed(part, at) and @roles[part] == :outlined }
  every part in 0..@figures.size {
    if @showed(part, at) { @roles[part] != :outlined }
  }
}

// Any other part loses it just if it was visible there, and that surface is gone.
spec fn Scene.is_lost_right(self, spot: Spot, at: Int) -> Bool {
  if spot.cut_part is some(part) {
    return @was_visible(part, at) and @layer(part, at).kept < @layer(part, at).front
  }

  every part in 0..@figures.size {
    if @was_visible(part, at) { @layer(part, at).kept == @layer(part, at).front }
  }
}

spec fn Scene.is_right(self, spot: Spot, at: Int) -> Bool {
  opaque
  @is_drawn_right(spot, at) and @is_outlined_right(spot, at) and @is_lost_right(spot, at)
}

// Whether any of the part is cut away between these rows, even where it's hidden.
spec fn Scene.is_cut_in(self, part: Int, top: Int, bottom: Int) -> Bool {
  opaque
  any at in top * @camera.width..bottom * @camera.width { @layer(part, at).is_cut }
}

spec fn Scene.is_drawn_as(self, cutaway: Cutaway) -> Bool {
  cutaway.roles == @roles
    and cutaway.spots.width == @camera.width
    and cutaway.spots.height == @camera.height
    and (every at, spot in cutaway.spots.cells { @is_right(spot, at) })
    and every part: PartId {
      cutaway.cut_parts.has(part) == @is_cut_in(part, 0, @camera.height)
    }
}
