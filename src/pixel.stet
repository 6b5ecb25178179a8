// What happens to the surfaces along one pixel's ray. Every decision to cut, cap or list a part is
// made here.
import ./figure { Normal }
import ./raster { Nearness, no_surface }

// A position in the machine's list of parts.
pub type PartId = u32

// An uncuttable part is `outlined` if it blocks the view of the chosen one, and `solid` if not.
pub type Role = chosen | cuttable | solid | outlined

pub data Hit { nearness: Nearness, part: PartId, normal: Normal }

const miss = Hit { nearness: no_surface, part: 0, normal: Normal { x: 0, y: 0, z: 0 } }

// `shown` is the nearest surface that stays, `cut` the nearest that's cut away, and `outlined` the
// nearest of an outlined part. Of two that are equally near, the one that was added first counts.
pub type Pixel {
  pub readonly funnel: Nearness,
  pub readonly shown: Hit = miss,
  pub readonly is_cap: Bool = false,
  pub readonly cut: Hit = miss,
  pub readonly outlined: Hit = miss,
}

pub fn Pixel.new(funnel: Nearness) -> Pixel { Pixel { funnel } }

// Returns true if the surface is cut away.
pub inline fn Pixel.add_surface(edit self, hit: Hit, role: Role) -> Bool {
  if role is :cuttable and hit.nearness > @funnel {
    if hit.nearness > @cut.nearness { @cut = hit }
    return true
  }

  if role is :outlined {
    if hit.nearness > @outlined.nearness { @outlined = hit }
  } else if hit.nearness > @shown.nearness {
    @shown = hit
    @is_cap = false
  }

  false
}

// Records that the funnel passes through the inside of a part here. The wall's normal depends on
// the pixels around this one, so it's left for the caller to find.
pub fn Pixel.add_cap(edit self, part: PartId) {
  if @funnel > @shown.nearness {
    @shown = Hit { ..miss, nearness: @funnel, part }
    @is_cap = true
  }
}

// Whether this pixel looks through the window.
pub fn Pixel.is_opened(self) -> Bool { @cut.nearness > @shown.nearness }

// The part that the uncut picture shows here, if that surface is gone.
pub fn Pixel.lost_by(self) -> PartId? {
  gone = if @outlined.nearness > @cut.nearness { @outlined } else { @cut }
  if gone.nearness > @shown.nearness { gone.part } else { none }
}
