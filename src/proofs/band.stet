// The stages that a pixel goes through as one part is drawn.
part of band

// The layer that a part makes before it's capped.
spec fn open_layer(strokes: [Stroke], cell: Int, role: Role, funnel: Int) -> Layer {
  layer = layer_of(strokes, cell, role, funnel)
  if layer.is_cap {
    Layer { ..layer, kept: front_behind(strokes, cell, funnel), is_cap: false }
  } else {
    layer
  }
}

spec fn is_drawn(
  pixel: Pixel,
  winding: Int,
  before: Pixel,
  strokes: [Stroke],
  cell: Int,
  part: PartId,
  role: Role,
) -> Bool {
  has_layer(pixel, before, open_layer(strokes, cell, role, before.funnel), part)
    and winding == if role == :cuttable { winding_at(strokes, cell, before.funnel) } else { 0 }
}

spec fn stroke_layer(stroke: Stroke, cell: Int, role: Role, funnel: Int) -> Layer {
  front = stroke.sample(cell)
  is_cut = role == :cuttable and front > funnel
  Layer {
    front,
    visible: if role == :outlined { no_surface } else { front },
    kept: if is_cut or role == :outlined { no_surface } else { front },
    is_cut,
    is_cap: false,
  }
}

spec fn is_capped(after: Pixel, before: Pixel, winding: Int, part: PartId) -> Bool {
  if winding == 0 { return after == before }
  has_layer(after, before, Layer { ..no_layer(), kept: before.funnel, is_cap: true }, part)
}

// Each pixel is either waiting for its cap, or done.
spec fn is_partly_capped(
  pixels: [Pixel],
  windings: [i32],
  first_pixels: [Pixel],
  first_windings: [i32],
  part: PartId,
) -> Bool {
  pixels.size == windings.size == first_pixels.size == first_windings.size
    and every at, before in first_pixels {
      if windings[at] == 0 {
        is_capped(pixels[at], before, first_windings[at], part)
      } else {
        pixels[at] == before and first_windings[at] != 0
      }
    }
}

spec fn is_within(cell: Int, runs: [Interval]) -> Bool {
  any run in runs { run.start <= cell < run.end }
}

spec fn are_within(windings: [i32], runs: [Interval]) -> Bool {
  every at, winding in windings { winding == 0 or is_within(at, runs) }
}
