// The list of parts that lost visible pixels.
import printf
import ./cutaway { Cutaway, Spot }
import ./mesh { Part }

pub data Loss { part: Size, pixels: Int }

// The parts are in the order that they were given.
pub fn find(spots: [Spot], part_count: Size) -> List<Loss> {
  var losses = List<Loss>()
  for part, pixels in tally(spots, part_count) {
    if pixels > 0 { losses.push(Loss { part, pixels }) }
  }

  losses
}

fn tally(spots: [Spot], part_count: Size) -> List<Int> {
  var counts = List.filled(part_count, 0)
  for spot in spots {
    if spot.lost_by is some(part) { counts[part] += 1 }
  }

  counts
}

// A line for each part, with tabs between what happened to it, the pixels it lost and its name.
pub fn report(cutaway: Cutaway, parts: [Part]) -> Text {
  var text = ""
  for loss in find(cutaway.spots.cells, parts.size) {
    fate = if cutaway.roles[loss.part] is :outlined { "outlined" } else { "cut" }
    text.add("{fate}\t{loss.pixels}\t{printf.replace_control_chars(parts[loss.part].name)}\n")
  }

  text
}
