// A band of the picture's rows, onto which the parts are drawn one at a time.
import ./figure { Stroke, front_of }
import ./grid { band_rows }
import ./pixel { Hit, PartId, Pixel, Role }
import ./raster { Interval, Nearness, no_surface }

part proofs/band

// What one part has along one pixel's ray. `front` is its nearest surface, and so is `visible`
// unless the part is outlined. `kept` is the nearest that's left of it, which may be a cap. Each is
// no_surface if there's none.
pub spec data Layer { front: Int, visible: Int, kept: Int, is_cut: Bool, is_cap: Bool }

pub spec fn no_layer() -> Layer {
  Layer { front: no_surface, visible: no_surface, kept: no_surface, is_cut: false, is_cap: false }
}

pub spec fn layer_of(strokes: [Stroke], cell: Int, role: Role, funnel: Int) -> Layer {
  front = front_of(strokes, cell)
  match role {
    :chosen | :solid => Layer { ..no_layer(), front, visible: front, kept: front }
    :outlined => Layer { ..no_layer(), front }
    :cuttable => {
      behind = front_behind(strokes, cell, funnel)
      is_cap = winding_at(strokes, cell, funnel) != 0 and behind < funnel
      kept = if is_cap { funnel } else { behind }
      Layer { front, visible: front, kept, is_cut: front > funnel, is_cap }
    }
  }
}

// The nearest stroke that isn't in front of the funnel.
pub spec fn front_behind(strokes: [Stroke], cell: Int, funnel: Int) -> Int {
  claim no_surface <= result <= max(funnel, no_surface) and result <= front_of(strokes, cell)
  claim if front_of(strokes, cell) <= funnel { result == front_of(strokes, cell) }

  last = strokes.last() else return no_surface
  rest = front_behind(strokes[..strokes.size - 1], cell, funnel)
  if last.sample(cell) > funnel { rest } else { max(rest, last.sample(cell)) }
}

// How often the ray enters the part on its way to the funnel, less how often it leaves. The funnel
// is inside the part unless that's zero.
pub spec fn winding_at(strokes: [Stroke], cell: Int, funnel: Int) -> Int {
  claim if front_of(strokes, cell) <= funnel { result == 0 }

  last = strokes.last() else return 0
  rest = winding_at(strokes[..strokes.size - 1], cell, funnel)
  if last.sample(cell) > funnel { rest + last.winding } else { rest }
}

// Whether `after` is `before` with one more part on it, which loses any tie.
pub spec fn has_layer(after: Pixel, before: Pixel, layer: Layer, part: PartId) -> Bool {
  is_shown = if layer.kept > before.shown.nearness {
    after.shown.nearness == layer.kept and after.shown.part == part and after.is_cap == layer.is_cap
  } else {
    after.shown == before.shown and after.is_cap == before.is_cap
  }

  is_outlined = if layer.front <= before.uncut {
    after.outlined_part == before.outlined_part
  } else if layer.visible < layer.front {
    after.outlined_part == part
  } else {
    after.outlined_part is none
  }

  is_lost = if layer.visible <= before.visible {
    after.cut_part == before.cut_part
  } else if layer.kept < layer.visible {
    after.cut_part == part
  } else {
    after.cut_part is none
  }

  is_shown
    and is_outlined
    and is_lost
    and after.funnel == before.funnel
    and after.uncut == max(before.uncut, layer.front)
    and after.visible == max(before.visible, layer.visible)
    and after.cut == if layer.is_cut { max(before.cut, layer.front) } else { before.cut }
}

// `windings` is scratch space for the part that's being drawn.
pub type Band { pub readonly pixels: List<Pixel>, windings: List<i32> }
  claim @windings.size == @pixels.size and every winding in @windings { winding == 0 }

pub fn Band.new(funnel: [Nearness]) -> Band {
  claim result.pixels.size == funnel.size
  claim every at, pixel in result.pixels { pixel == Pixel.new(funnel[at]) }

  Band {
    pixels: funnel.map(nearness => Pixel.new(nearness)),
    windings: List.filled(funnel.size, i32(0)),
  }
}

// Returns true if any of the part is cut away.
pub fn Band.add_part(edit self, strokes: [Stroke], part: PartId, role: Role) -> Bool {
  claim @pixels.size == (old @pixels).size
  claim every at, before in old @pixels {
    has_layer(@pixels[at], before, layer_of(strokes, at, role, before.funnel), part)
  }

  claim result
    == any at, before in old @pixels { layer_of(strokes, at, role, before.funnel).is_cut }

  touched = add_surfaces(edit @pixels, edit @windings, strokes, part, role)
  add_caps(edit @pixels, edit @windings, touched, part)
  touched.any(run => not run.is_empty())
}

// Returns, for each row, the cells at which the part may have been cut.
fn add_surfaces(
  edit pixels: [Pixel],
  edit windings: [i32],
  strokes: [Stroke],
  part: PartId,
  role: Role,
) -> [Interval; band_rows] {
  proved require windings.size == pixels.size and every winding in windings { winding == 0 }
  claim every at, before in old pixels {
    is_drawn(pixels[at], windings[at], before, strokes, at, part, role)
  }

  claim are_within(windings, result)

  claim (any run in result { not run.is_empty() })
    == (role == :cuttable
      and any at, before in old pixels { front_of(strokes, at) > before.funnel })

  var touched = [Interval { start: 0, end: 0 }; band_rows]
  for done, stroke in strokes {
    invariant every at, before in old pixels {
      is_drawn(pixels[at], windings[at], before, strokes[..done], at, part, role)
    }

    invariant are_within(windings, touched)

    invariant (any run in touched { not run.is_empty() })
      == (role == :cuttable
        and any at, before in old pixels { front_of(strokes[..done], at) > before.funnel })

    if add_stroke(edit pixels, edit windings, stroke, part, role) {
      touched[stroke.row] = touched[stroke.row].hull(stroke.cells)
    }
  }

  touched
}

// Returns true if any of the stroke is cut away.
fn add_stroke(
  edit pixels: [Pixel],
  edit windings: [i32],
  stroke: Stroke,
  part: PartId,
  role: Role,
) -> Bool {
  proved require windings.size == pixels.size
  claim every at, before in old pixels {
    has_layer(pixels[at], before, stroke_layer(stroke, at, role, before.funnel), part)
      and windings[at]
        == (old windings)[at]
          + if stroke_layer(stroke, at, role, before.funnel).is_cut { stroke.winding } else { 0 }
  }

  claim result
    == any at, before in old pixels { stroke_layer(stroke, at, role, before.funnel).is_cut }

  var is_cut = false
  for at in stroke.cells.start..stroke.cells.end {
    hit = Hit { nearness: stroke.nearness_at(at), part, normal: stroke.normal }
    if pixels[at].add_surface(hit, role) {
      windings[at] += stroke.winding
      is_cut = true
    }
  }

  is_cut
}

fn add_caps(edit pixels: [Pixel], edit windings: [i32], touched: [Interval], part: PartId) {
  proved require windings.size == pixels.size
  proved require are_within(windings, touched)

  claim every winding in windings { winding == 0 }
  claim every at, before in old pixels { is_capped(pixels[at], before, (old windings)[at], part) }

  for done, run in touched {
    invariant is_partly_capped(pixels, windings, old pixels, old windings, part)
    invariant are_within(windings, touched[done..])

    for at in run.start..run.end {
      if replace(edit windings[at], 0) != 0 { pixels[at].add_cap(part) }
    }
  }
}
