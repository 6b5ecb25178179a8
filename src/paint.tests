import random
import ./camera { Camera, View }
import ./cutaway { Sight }
import ./lineup { Lineup }
import ./mesh { Part }
import ./projection
import ./shapes { as_lines, box, point, straight_view, valve }
import ./steps
import ./targets

// O is the opening's outline, | a line, # amber, / a wall, . paper and = any other part.
fn letter(color: Color) -> Str {
  if color == opening_red { return "O" }
  if color == ink { return "|" }
  if color == paper { return "." }
  if color.red <= color.green or color.red <= color.blue { return "=" }
  if Int(color.green) > Int(color.blue) + 30 { "#" } else { "/" }
}

fn picture_of(others: [Part], uncuttable: [u32] = []) -> Grid<Color> {
  camera = Camera.new(straight_view())
  parts = [valve()] + others
  paint(cutaway.render(parts, 0, uncuttable, camera, 45.0).spots, camera.focal_length)
}

fn middle_row(others: [Part]) -> Text {
  picture_of(others).cells[10 * 30..][..30].map(color => letter(color)).join("")
}

test "the opening is outlined, and its walls have a line at their far edge" {
  panel = box("panel", point(-50.0, -50.0, 6.0), point(50.0, 50.0, 8.0))
  expect middle_row([panel]) == "======|OO/|..####..|/OO|======"
}

test "the opening is outlined all the way around" {
  sheet = box("sheet", point(-50.0, -50.0, 7.0), point(50.0, 50.0, 7.001))
  expect as_lines(picture_of([sheet]).cells.map(color => letter(color))) == """
    ==============================
    ==============================
    ==============================
    ============||||||============
    ==========||OOOOOO||==========
    =========|OOOOOOOOOO|=========
    =========|OO......OO|=========
    ========|OO........OO|========
    ========|OO..####..OO|========
    ========|OO..####..OO|========
    ========|OO..####..OO|========
    ========|OO..####..OO|========
    ========|OO........OO|========
    =========|OO......OO|=========
    =========|OOOOOOOOOO|=========
    ==========||OOOOOO||==========
    ============||||||============
    ==============================
    ==============================
    ==============================
    """
}

test "an opening that's no wider than the chosen part is outlined just outside it" {
  cover = box("cover", point(-50.0, -50.0, 9.9), point(50.0, 50.0, 10.0))
  expect middle_row([cover]) == "===========OO####OO==========="
}

// The rim runs between an opened pixel and one beside it that isn't.
test "the rim is red on one side, unless it's within the chosen part, and red keeps to the rim" (
  pixels: [(Sight, Bool); 20],
) {
  cells = pixels.map(((sight, is_opened)) => Spot { sight, is_opened, nearness: 1.0 })
  picture = paint(Grid { width: 5, height: 4, cells }, 10.0)
  for at, here in cells {
    var is_near_rim = false
    for other, there in cells {
      if here.is_opened == there.is_opened { continue }
      distance = (at % 5 - other % 5).abs() + (at / 5 - other / 5).abs()
      if distance <= 2 { is_near_rim = true }
      if distance == 1 and here.sight != :chosen {
        expect picture.cells[at] == opening_red or picture.cells[other] == opening_red
      }
    }

    if not is_near_rim { expect picture.cells[at] != opening_red }
  }
}

fn light_in(color: Color) -> Int { Int(color.red) + color.green + color.blue }

// The pixels that an uncuttable part darkens: + if the line is faint but clear, and ? if it isn't.
fn darkened_by(parts: [Part]) -> Text {
  without = picture_of([])
  outlined = picture_of(parts, List.filled_by(parts.size, at => u32(at + 1)))
  as_lines(List.filled_by(30 * 20, at => {
    percent = 100 * light_in(outlined.cells[at]) / light_in(without.cells[at])
    if outlined.cells[at] == without.cells[at] {
      "."
    } else if 50 <= percent <= 75 {
      "+"
    } else {
      "?"
    }
  }))
}

test "a part in the way is a faint line on all four sides, which crosses the chosen part" {
  strap = box("strap", point(-0.5, -4.0, 5.0), point(3.0, 3.0, 5.001))
  expect darkened_by([strap]) == """
    ..............................
    ..............................
    ..............+++++++.........
    ..............+.....+.........
    ..............+.....+.........
    ..............+.....+.........
    ..............+.....+.........
    ..............+.....+.........
    ..............+.....+.........
    ..............+.....+.........
    ..............+.....+.........
    ..............+.....+.........
    ..............+.....+.........
    ..............+.....+.........
    ..............+.....+.........
    ..............+++++++.........
    ..............................
    ..............................
    ..............................
    ..............................
    """
}

test "a liner whose border is all on its panel's edge shades the valve, and nothing else" {
  panel = box("panel", point(-9.0, -7.2, 9.0), point(9.0, 7.2, 9.01))
  liner = box("liner", point(-9.0, -7.2, 9.01), point(9.0, 7.2, 9.02))
  (lined, plain) = (picture_of([panel, liner], [2]), picture_of([panel]))
  expect plain.cells.count(color => letter(color) == "#") == 4 * 4
  for at, color in plain.cells {
    if letter(color) == "#" {
      expect light_in(lined.cells[at]) < light_in(color)
    } else {
      expect lined.cells[at] == color
    }
  }
}

// A thin sheet in front of the valve. It has few sizes in the picture, so edges often coincide.
type Reach = Int where 0 <= it <= 2
data Sheet { across: Reach, down: Reach, depth: Reach }

fn Sheet.part(self) -> Part {
  z = 9.0 + 0.3 * F64(@depth)
  (x, y) = (F64(1 + 4 * @across) * z / 10.0, F64(1 + 4 * @down) * z / 10.0)
  box("sheet", point(-x, -y, z), point(x, y, z + 0.001))
}

test "an uncuttable part in the way always darkens the picture" (
  shield: Sheet,
  others: [Sheet; 2],
) {
  covers = others.map(sheet => sheet.part())
  with_shield = picture_of(covers + [shield.part()], [3]).cells.sum(color => light_in(color))
  expect with_shield < picture_of(covers).cells.sum(color => light_in(color))
}

// A valve, a panel and a liner behind that. Most of the liner's edges are at the panel's, and the
// others are beside them or across the valve.
fn lined_panel(edit rng: random.Rng) -> List<Part> {
  (across, down) = (F64(8 + rng.below(4)), F64(5 + rng.below(4)))
  insets = List.filled_by(4, _ => [0.0, 0.0, 0.0, 0.0, -0.5, 0.2, 2.0, 4.5][rng.below(8)])
  [
    box("valve", point(-5.0, -3.0, 10.0), point(5.0, 3.0, 11.0)),
    box("panel", point(-across, -down, 9.0), point(across, down, 9.02)),
    box(
      "liner",
      point(insets[0] - across, insets[1] - down, 9.02),
      point(across - insets[2], down - insets[3], 9.04),
    ),
  ]
}

fn painted(parts: [Part], uncuttable: [u32], camera: Camera) -> Grid<Color> {
  paint(cutaway.render(parts, 0, uncuttable, camera, 25.0).spots, camera.focal_length)
}

// The pixels that a part covers, and that are beside one which it doesn't or at the picture's edge.
fn border_of(part: Int, lineup: Lineup) -> List<Int> {
  depth = projection.render_depth(lineup.figures[part], lineup.camera)
  List.filled_by(depth.cells.size, at => at).filter(at => {
    is_inland = 0 < at % depth.width < depth.width - 1 and 0 < at / depth.width < depth.height - 1
    depth.cells[at] > 0
      and not (is_inland
        and [1, -1, depth.width, -depth.width].all(step => depth.cells[at + step] > 0))
  })
}

// This goes by the painted pictures alone, with the liner and without it.
test "a part in the way shows a quarter of its border, or else shades all that it hides" {
  var rng = random.new(each(0..300))
  parts = lined_panel(edit rng)
  eye = point(rng.float() - 0.5, rng.float() - 0.5, 0.0) * F64(3 * rng.below(3))
  camera = Camera.new(View {
    ..straight_view(),
    eye,
    look_at: point(0.0, 0.0, 10.0),
    width: 60,
    height: 40,
  })

  cut = cutaway.render(parts, 0, [2], camera, 25.0)
  (lined, plain) = (paint(cut.spots, camera.focal_length), painted(parts[..2], [], camera))
  lineup = Lineup.new(parts, 0, camera)
  front = projection.render_depth(lineup.figures[2], camera).cells
  pixels = List.filled_by(front.size, at => at)
  darker = Set.of(pixels.filter(at => light_in(lined.cells[at]) < light_in(plain.cells[at])))
  hidden = Set.of(pixels.filter(at => 0 < lineup.depth.cells[at] < front[at]))
  border = border_of(2, lineup)
  expect darker.all(at => front[at] > 0)

  // A liner that's a mere sliver is all lines, so there's no telling whether it's shading too.
  is_shaded = darker.has_all(hidden)
  expect is_shaded or 4 * border.count(at => darker.has(at)) >= border.size
  if not is_shaded or hidden.size < 100 { return }

  expect 4 * border.count(at => darker.has(at) and not hidden.has(at)) < border.size
  found = targets.find(steps.plan(lineup).removals, cut, lined, lineup)
  liner = found.first_where(target => target.part == 2) else panic("it's in the way")
  expect liner.is_shown and liner.ends.all(end => hidden.has(end.row * 60 + end.column))
}

test "one part's shading doesn't hide another's border" (seed: u32) {
  var rng = random.new(seed)
  parts = lined_panel(edit rng)
  corner = point(3.0 * rng.float() - 4.0, rng.float() - 2.0, 9.5)
  clip = box("clip", corner, corner + point(4.0, 2.5, 0.001))
  camera = Camera.new(View { ..straight_view(), width: 60, height: 40 })
  (clipped, plain) = (painted(parts + [clip], [2, 3], camera), painted(parts, [2], camera))
  border = border_of(3, Lineup.new(parts + [clip], 0, camera))
  shown = border.count(at => light_in(clipped.cells[at]) + 30 <= light_in(plain.cells[at]))
  expect 4 * shown >= border.size
}

test "walls are hatched in clear diagonal lines, which slant the other way on the next part" {
  part = each(u32(0), 1)
  wall = Spot { sight: :cap, part, nearness: 1.0, normal: Normal { x: 0, y: 0, z: -127 } }
  picture = paint(Grid.filled(30, 3, wall), 10.0)
  plain = picture.cells.max_by(color => light_in(color)) else panic("there are pixels")
  letters = picture.cells.map(color => {
    if color == plain { "." } else if Int(plain.green) - color.green >= 30 { "x" } else { "?" }
  })

  expect as_lines(letters)
    == if part == 0 {
      """
        x......x......x......x......x.
        ......x......x......x......x..
        .....x......x......x......x...
        """
    } else {
      """
        ....x......x......x......x....
        .....x......x......x......x...
        ......x......x......x......x..
        """
    }
}

test "the opening's outline never covers the chosen part" {
  speck = box("speck", point(-0.5, -0.5, 5.0), point(0.5, 0.5, 5.1))
  expect middle_row([speck]) == ".............####............."
}

// It shows its front in columns 1 to 8 of rows 1 to 5, its right side and its bottom.
fn corner_block() -> Part {
  box("block", point(-7.0, -4.5, 5.0), point(-3.0, -2.0, 19.0))
}

test "a part has lines on its creases, and is lightest where it faces the light" {
  camera = Camera.new(straight_view())
  chosen = paint(cutaway.render([corner_block()], 0, [], camera, 45.0).spots, camera.focal_length)
  for (picture, line) in [(picture_of([corner_block()], [1]), ink), (chosen, bronze)] {
    expect picture.at(8, 3) == line and picture.at(4, 5) == line
    (front, side) = (picture.at(4, 3), picture.at(9, 4))
    expect front != line and side != line and light_in(front) >= light_in(side) + 30
  }
}

test "parts that are flush side by side have their own colors, and one line between them" {
  left = box("left", point(-50.0, -50.0, 20.0), point(-20.0, 50.0, 21.0))
  right = box("right", point(-20.0, -50.0, 20.0), point(50.0, 50.0, 21.0))
  expect middle_row([left, right]) == "====|========####============="
  expect picture_of([left, right]).at(0, 0) != picture_of([left, right]).at(29, 0)
}

test "a wall has no lines across it, however it bends" {
  var spots = Grid.filled(3, 1, Spot { sight: :cap, nearness: 1.0 })
  spots.cells[1].nearness = 9.0
  expect not paint(spots, 10.0).cells.has(ink)
}

fn flat(nearness: F32) -> Sample { Sample { nearness, normal: Normal { x: 0, y: 0, z: -127 } } }

test "a step and a crease make a line, and a steep plane doesn't" {
  expect lines.is_line(flat(100.0), flat(100.0), flat(90.0), 100.0)
  expect not lines.is_line(flat(100.0), flat(90.0), flat(90.0), 100.0)
  expect not lines.is_line(flat(110.0), flat(100.0), flat(90.0), 100.0)
  bent = Sample { nearness: 100.0, normal: Normal { x: 63, y: 0, z: -110 } }
  expect not lines.is_line(flat(100.0), flat(100.0), bent, 100.0)
  folded = Sample { nearness: 100.0, normal: Normal { x: 90, y: 0, z: -90 } }
  expect lines.is_line(flat(100.0), flat(100.0), folded, 100.0)
}
