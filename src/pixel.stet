// What happens to the surfaces along one pixel's ray. Every decision to cut, cap or list a part is
// made here.
import ./figure { Normal }
import ./raster { Nearness, no_surface }

// A position in the machine's list of parts.
pub type PartId = u32

// An uncuttable part is `outlined` if it blocks the view of the chosen one, and `solid` if not.
pub type Role = chosen | cuttable | solid | outlined

pub data Hit { nearness: Nearness, part: PartId, normal: Normal }

const miss = Hit { nearness: no_surface, part: 0, normal: Normal { x: 0, y: 0, z: 0 } }

// `shown` is the nearest surface that stays, `cut` the nearest that's cut away, `uncut` the nearest
// of all, and `visible` the nearest that isn't outlined. Of two that are equally near, the one that
// was added first counts. Two parts can lose the pixel: `outlined_part` has the `uncut` surface, if
// that's outlined, and `cut_part` has the `visible` one, if that's cut away.
pub type Pixel {
  pub readonly funnel: Nearness,
  pub readonly shown: Hit = miss,
  pub readonly is_cap: Bool = false,
  pub readonly cut: Nearness = no_surface,
  pub readonly uncut: Nearness = no_surface,
  pub readonly visible: Nearness = no_surface,
  pub readonly outlined_part: PartId? = none,
  pub readonly cut_part: PartId? = none,
}

pub fn Pixel.new(funnel: Nearness) -> Pixel { Pixel { funnel } }

// Returns true if the surface is cut away.
pub inline fn Pixel.add_surface(edit self, hit: Hit, role: Role) -> Bool {
  claim result == (role == :cuttable and hit.nearness > old @funnel)
  claim @funnel == old @funnel

  // A surface that stays is shown, unless something at least as near already is.
  claim @shown
    == if not result and role != :outlined and hit.nearness > old @shown.nearness {
      hit
    } else {
      old @shown
    }

  // Nothing hides the chosen part, whose surface is at or in front of the funnel, but a solid
  // uncuttable part or more of itself.
  claim if old @shown.nearness >= @funnel and role is :cuttable | :outlined {
    @shown == old @shown and @is_cap == old @is_cap
  }

  // The surface that could be seen decides a loss, even if another is flush with it.
  claim @uncut == max(old @uncut, hit.nearness)
  claim if hit.nearness <= old @uncut {
    @outlined_part == old @outlined_part
  } else if role == :outlined {
    @outlined_part == hit.part
  } else {
    @outlined_part is none
  }

  // An outlined part hides no other's loss.
  claim @visible == if role == :outlined { old @visible } else { max(old @visible, hit.nearness) }
  claim if role == :outlined or hit.nearness <= old @visible {
    @cut_part == old @cut_part
  } else if result {
    @cut_part == hit.part
  } else {
    @cut_part is none
  }

  if hit.nearness > @uncut {
    @uncut = hit.nearness
    @outlined_part = if role is :outlined { hit.part } else { none }
  }

  if role is :outlined { return false }

  is_cut = role is :cuttable and hit.nearness > @funnel
  if hit.nearness > @visible {
    @visible = hit.nearness
    @cut_part = if is_cut { hit.part } else { none }
  }

  if is_cut { @cut = max(@cut, hit.nearness) }
  if not is_cut and hit.nearness > @shown.nearness {
    @shown = hit
    @is_cap = false
  }

  is_cut
}

// Records that the funnel passes through the inside of a part here. The wall's normal depends on
// the pixels around this one, so it's left for the caller to find.
pub fn Pixel.add_cap(edit self, part: PartId) {
  claim if old @shown.nearness >= old @funnel {
    self == old self
  } else {
    @is_cap and @shown.part == part and @shown.nearness == old @funnel
  }

  if @funnel > @shown.nearness {
    @shown = Hit { ..miss, nearness: @funnel, part }
    @is_cap = true
  }
}

// Whether this pixel looks through the window.
pub fn Pixel.is_opened(self) -> Bool { @cut > @shown.nearness }
