// Colors a cutaway in the manner of a service manual. Amber is kept for the chosen part, and red
// for what the cut made: its hatched walls, and the outline of the opening.
import ./cutaway { Spot }
import ./figure { Normal, normal_length }
import ./grid { Grid }
import ./lines { Sample }
import ./png { Color }

const paper = Color { red: 250, green: 250, blue: 250 }
pub const ink = Color { red: 24, green: 28, blue: 36 }
const amber = Color { red: 255, green: 196, blue: 0 }
const bronze = Color { red: 150, green: 70, blue: 0 }
const wall_red = Color { red: 240, green: 130, blue: 130 }
pub const opening_red = Color { red: 190, green: 16, blue: 32 }

// The other parts take these in turn.
const part_colors: [Color; 6] = [
  Color { red: 150, green: 196, blue: 160 },
  Color { red: 196, green: 202, blue: 210 },
  Color { red: 140, green: 172, blue: 208 },
  Color { red: 150, green: 154, blue: 162 },
  Color { red: 150, green: 198, blue: 204 },
  Color { red: 180, green: 172, blue: 208 },
]

// Over the viewer's left shoulder.
const light = Normal { x: -45, y: -85, z: -82 }

const hatch_spacing = 7
const opening_thickness = 2

pub fn paint(spots: Grid<Spot>, focal_length: F64) -> Grid<Color> {
  // The picture is amber at just the pixels that show the chosen part.
  claim result.width == spots.width and result.height == spots.height
  claim every at, spot in spots.cells { is_amber(result.cells[at]) == (spot.sight == :chosen) }

  var picture = Grid.filled(spots.width, spots.height, paper)
  picture.each_band((rows, edit band) => {
    for row in rows.start..rows.end {
      for column, edit color in band[(row - rows.start) * spots.width..][..spots.width] {
        color = color_of(spots.at(column, row), marks_at(spots, column, row, F32(focal_length)))
      }
    }
  })

  picture
}

// Whether the pixel is painted in ink, on which an outlined part's line doesn't show.
pub fn is_inked(spots: Grid<Spot>, column: Int, row: Int, focal_length: F64) -> Bool {
  solid_color(spots.at(column, row), marks_at(spots, column, row, F32(focal_length))) == ink
}

// What's drawn over a pixel, which depends on its place and on its neighbors.
data Marks { is_line: Bool, is_hatch: Bool, is_opening: Bool }

pub spec fn is_amber(color: Color) -> Bool { color.red > color.green > color.blue + 30 }

spec fn brightness(color: Color) -> Int { Int(color.red) + color.green + color.blue }

// An outlined part's line is faint, so that what's behind it still shows.
fn color_of(spot: Spot, marks: Marks) -> Color {
  // No line or shadow hides the chosen part, and nothing else can be mistaken for it.
  claim is_amber(result) == (spot.sight == :chosen)

  // An outline can be seen on anything but a line of ink, and what's under it keeps half its light.
  spec under = solid_color(spot, marks)
  claim if not spot.is_traced() { result == under }
  claim if spot.is_traced() and under != ink {
    brightness(under) / 2 <= brightness(result) <= brightness(under) - 50
  }

  mix(solid_color(spot, marks), ink, if spot.is_traced() { 40 } else { 0 })
}

fn solid_color(spot: Spot, marks: Marks) -> Color {
  match spot.sight {
    // Its lines are only a darker amber, and the opening's outline stops short of it.
    :chosen if marks.is_line => bronze

    // Shading is as dark as a faint line, so a border that crosses it needs a darker base to show.
    :chosen if spot.trace is :crossed => bronze
    :chosen => mix(amber, bronze, shadow(spot.normal))
    _ if marks.is_opening => opening_red
    :background => paper
    _ if marks.is_line => ink
    :cap => mix(shade(wall_red, spot.normal), opening_red, if marks.is_hatch { 55 } else { 0 })
    :surface => shade(part_colors[spot.part % 6], spot.normal)
  }
}

// Hatching stands out from its wall, whichever way the wall is lit.
pub proof fn hatching_shows(wall: Spot) {
  require wall.sight == :cap

  spec plain = Marks { is_line: false, is_hatch: false, is_opening: false }
  claim brightness(solid_color(wall, Marks { ..plain, is_hatch: true }))
    <= brightness(solid_color(wall, plain)) - 40
}

type Percent = Int where 0 <= it <= 100

fn shade(color: Color, normal: Normal) -> Color { mix(color, ink, shadow(normal)) }

fn shadow(normal: Normal) -> Percent {
  lit = (100 * lines.dot(normal, light) / (normal_length * normal_length)).clamp(0, 100)
  (100 - lit) * 45 / 100
}

fn mix(base: Color, other: Color, share: Percent) -> Color {
  Color {
    red: mix_channel(base.red, other.red, share),
    green: mix_channel(base.green, other.green, share),
    blue: mix_channel(base.blue, other.blue, share),
  }
}

fn mix_channel(base: u8, other: u8, share: Percent) -> u8 {
  u8((Int(base) * (100 - share) + Int(other) * share) / 100)
}

fn marks_at(spots: Grid<Spot>, column: Int, row: Int, focal_length: F32) -> Marks {
  here = spots.at(column, row)
  is_line = here.sight != :background
    and (is_line_between(
      spots.nearest(column - 1, row),
      here,
      spots.nearest(column + 1, row),
      focal_length,
    )
      or is_line_between(
        spots.nearest(column, row - 1),
        here,
        spots.nearest(column, row + 1),
        focal_length,
      ))

  // Neighboring parts are usually hatched opposite ways.
  diagonal = if here.part % 2 == 0 { column + row } else { column + spots.height - row }
  Marks {
    is_line,
    is_hatch: diagonal % hatch_spacing == 0,
    is_opening: is_on_rim(spots, column, row),
  }
}

// The line between two parts goes on the nearer one.
fn is_line_between(before: Spot, here: Spot, after: Spot, focal_length: F32) -> Bool {
  if is_same_piece(before, here) and is_same_piece(here, after) {
    return here.sight != :cap
      and lines.is_line(sample(before), sample(here), sample(after), focal_length)
  }

  (not is_same_piece(before, here) and before.nearness < here.nearness)
    or (not is_same_piece(here, after) and after.nearness <= here.nearness)
}

fn is_same_piece(a: Spot, b: Spot) -> Bool { a.sight == b.sight and a.part == b.part }

fn sample(spot: Spot) -> Sample { Sample { nearness: spot.nearness, normal: spot.normal } }

// The outline goes just inside the opening, or just outside it where the chosen part is in the way.
fn is_on_rim(spots: Grid<Spot>, column: Int, row: Int) -> Bool {
  is_opened = spots.at(column, row).is_opened
  for (across, down) in [(1, 0), (-1, 0), (0, 1), (0, -1)] {
    for distance in 1..=opening_thickness {
      other = spots.nearest(column + across * distance, row + down * distance)
      if is_opened and not other.is_opened { return true }
      if not is_opened and other.sight == :chosen {
        if other.is_opened { return true }
        break
      }
    }
  }

  false
}
