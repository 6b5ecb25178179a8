// The list of parts that lost visible pixels.
import printf
import ./cutaway { Cutaway, Spot }
import ./mesh { Part }

pub data Loss { part: Size, pixels: Int }

spec fn pixels_lost(spots: [Spot], part: Int) -> Int {
  spots.count(spot => spot.outlined_part is some(loser) and loser == part)
    + spots.count(spot => spot.cut_part is some(loser) and loser == part)
}

// No part is there twice, and they're in the order that they were given.
spec fn is_in_order(losses: [Loss]) -> Bool {
  every later in 0..losses.size {
    every earlier in 0..later { losses[earlier].part < losses[later].part }
  }
}

spec fn names(losses: [Loss], part: Int) -> Bool {
  any loss in losses { loss.part == part }
}

pub fn find(spots: [Spot], part_count: Size) -> List<Loss> {
  claim is_in_order(result)
  claim every loss in result {
    loss.part < part_count and loss.pixels > 0 and loss.pixels == pixels_lost(spots, loss.part)
  }

  claim every part in 0..part_count { names(result, part) == (pixels_lost(spots, part) > 0) }

  var losses = List<Loss>()
  for part, pixels in tally(spots, part_count) {
    if pixels > 0 { losses.push(Loss { part, pixels }) }
  }

  losses
}

fn tally(spots: [Spot], part_count: Size) -> List<Int> {
  claim result.size == part_count
  claim every part in 0..part_count { result[part] == pixels_lost(spots, part) }

  var counts = List.filled(part_count, 0)
  for spot in spots {
    if spot.outlined_part is some(part) { counts[part] += 1 }
    if spot.cut_part is some(part) { counts[part] += 1 }
  }

  counts
}

// The other parts that are cut or outlined. What they lost couldn't be seen.
fn find_hidden(cutaway: Cutaway, visible: [Loss]) -> List<Loss> {
  claim is_in_order(result)
  claim every loss in result { loss.part < cutaway.roles.size and loss.pixels == 0 }
  claim every part, role in cutaway.roles {
    names(result, part)
      == (not names(visible, part)
        and (role == :outlined or any cut in cutaway.cut_parts { cut == part }))
  }

  listed = Set.of(visible.map(loss => loss.part))
  var hidden = List<Loss>()
  for part, role in cutaway.roles {
    is_changed = role is :outlined or cutaway.cut_parts.has(u32(part))
    if is_changed and not listed.has(part) { hidden.push(Loss { part, pixels: 0 }) }
  }

  hidden
}

// A line for each part, with tabs between what happened to it, the pixels it lost and its name.
pub fn report(cutaway: Cutaway, parts: [Part], with_hidden: Bool) -> Text {
  var text = "", listed = find(cutaway.spots.cells, parts.size)
  if with_hidden { listed.append(find_hidden(cutaway, listed)) }
  for loss in listed {
    fate = if cutaway.roles[loss.part] is :outlined { "outlined" } else { "cut" }
    text.add("{fate}\t{loss.pixels}\t{printf.replace_control_chars(parts[loss.part].name)}\n")
  }

  text
}
