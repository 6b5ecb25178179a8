import random
import ./camera { View }
import ./dashes { Dot }
import ./lineup { Lineup }
import ./losses
import ./mesh { Mesh, Point }
import ./ray_model { Answer, Answers, Block, Form, Seen }
import ./shapes { as_lines, as_part, box, point, straight_view, two_boxes, valve }
import ./step_model
import ./steps

fn panel(near: F64, far: F64) -> Part {
  box("panel", point(-50.0, -50.0, near), point(50.0, 50.0, far))
}

fn cut(parts: [Part], uncuttable: [PartId] = []) -> Cutaway {
  render(parts, 0, uncuttable, Camera.new(straight_view()), 45.0)
}

// The middle row: # is the chosen part, a digit another part, / a cap and . the background.
fn middle_row(cutaway: Cutaway) -> Text {
  cutaway.spots.band(Interval { start: 10, end: 11 })
    .map(spot => match spot.sight {
      :background => "."
      :chosen => "#"
      :cap => "/"
      :surface => "{spot.part}"
    })
    .join("")
}

test "a panel gets a tapered window with capped walls" {
  // At 45 degrees, the funnel is 2.5 pixels from the valve at depth 8, and 6.7 at depth 6.
  expect middle_row(cut([valve(), panel(6.0, 8.0)])) == "1111111////..####..////1111111"
}

test "what's behind the funnel is seen through the window, and isn't cut" {
  cutaway = cut([valve(), panel(6.0, 8.0), panel(12.0, 13.0)])
  expect middle_row(cutaway) == "1111111////22####22////1111111"
  expect cutaway.spots.cells.all(spot => not spot.is_lost_by(2))
}

test "a part that's buried in a solid is dug out" {
  expect middle_row(cut([valve(), panel(6.0, 20.0)])) == "1111111//////####//////1111111"
}

test "a wall faces the viewer and the middle of the window" {
  spots = cut([valve(), panel(6.0, 20.0)]).spots
  expect spots.at(10, 10).normal.x > 60 and spots.at(19, 10).normal.x < -60
  expect spots.at(15, 5).normal.y > 60 and spots.at(15, 14).normal.y < -60
  expect spots.cells.all(spot => spot.sight != :cap or spot.normal.z < 0)
}

test "a part made of overlapping shells, or turned inside out, is capped as one solid" {
  var shells = two_boxes(
    "shells",
    (point(-50.0, -50.0, 6.0), point(50.0, 50.0, 7.5)),
    (point(-50.0, -50.0, 6.5), point(50.0, 50.0, 8.0)),
  )
  if each(false, true) {
    shells.mesh = Mesh.new(shells.mesh.points, shells.mesh.triangles.map(t => [t[1], t[0], t[2]]))
  }

  expect middle_row(cut([valve(), shells])) == "1111111////..####..////1111111"
}

test "a panel that's flush with the chosen part hides none of it, and loses nothing" {
  cutaway = render([panel(10.0, 12.0), valve()], 1, [], Camera.new(straight_view()), 45.0)
  expect middle_row(cutaway) == "0000000000000####0000000000000"
  expect cutaway.spots.cells.all(spot => spot.answer().lost_by.is_empty())
}

test "a chosen part that's behind the eye, out of the picture or under a pixel is refused" {
  corner = each(point(0.0, 0.0, -5.0), point(90.0, 0.0, 5.0), point(0.0, 0.0, 900.0))
  expect cut([box("valve", corner, corner + 1.0)]) fails :out_of_view
}

test "an eye inside a part is refused" {
  expect cut([valve(), panel(-1.0, 1.0)]) fails Unseen.eye_touches("panel")
}

// The columns that have a line in any of so many rows, from the middle one down.
fn traced_columns(cutaway: Cutaway, rows: Int = 1) -> List<Int> {
  top = cutaway.spots.height / 2
  lines =
    cutaway.spots.band(Interval { start: top, end: top + rows }).chunks(cutaway.spots.width).list()
  List
    .filled_by(cutaway.spots.width, column => column)
    .filter(column => lines.any(line => line[column].is_traced()))
}

fn traced(cutaway: Cutaway) -> Text {
  as_lines(cutaway.spots.cells.map(spot => if spot.is_traced() { "+" } else { "." }))
}

test "an uncuttable part in the way is an outline, even behind another one" {
  outer = box("outer", point(-2.0, -2.0, 5.0), point(2.0, 2.0, 5.1))
  inner = box("inner", point(-2.1, -2.1, 7.0), point(0.7, 2.1, 7.1))
  cutaway = cut([valve(), outer, inner], [1, 2])
  expect middle_row(cutaway) == ".............####............."
  expect traced_columns(cutaway) == [11, 12, 15, 18]
}

test "a solid part hides an outlined part's inner lines, but not its border" {
  rod = two_boxes(
    "rod with a tag",
    (point(-10.8, -1.8, 9.0), point(0.9, 1.8, 9.1)),
    (point(-8.1, -0.81, 8.1), point(-6.48, 0.81, 8.101)),
  )
  camera = Camera.new(View { ..straight_view(), width: 300, height: 200 })
  expect traced_columns(render([valve(), rod], 0, [1], camera, 45.0)) == [30, 50, 69, 159]
  covered = render([valve(), rod, panel(6.0, 8.0)], 0, [1], camera, 45.0)
  expect traced_columns(covered, rows: 8) == [30, 159]
}

test "an uncuttable shield is dashed if a panel covers its edges, unless that's outlined too" {
  shield = box("shield", point(-9.0, -7.2, 9.0), point(9.0, 7.2, 9.1))
  expect traced(cut([valve(), shield, panel(7.0, 8.0)], [1])) == """
    ..............................
    ..............................
    .....++++......+++++++........
    .....+........................
    .....+........................
    .....+........................
    ..............................
    ..............................
    ........................+.....
    ........................+.....
    ........................+.....
    ........................+.....
    .....+..................+.....
    .....+..................+.....
    .....+........................
    .....+........................
    .....+........................
    .....+++.......++++++.........
    ..............................
    ..............................
    """
  expect traced(cut([valve(), shield, panel(7.0, 8.0)], [1, 2])).count("+") == 96 + 68
}

test "a border is dashed behind a wall, and unbroken in front of one or flush with a surface" {
  bar = box("bar", point(-8.4, -0.6, 6.0), point(8.4, 0.6, 6.001))
  for block in [panel(6.0, 20.0), panel(6.5, 20.0)] {
    expect traced_columns(cut([valve(), bar, block], [1])).size == 28
  }

  // The wall is nearer than the bar in the six columns at each end.
  expect traced(cut([valve(), bar, panel(1.0, 20.0)], [1])).lines()[10]
    == ".++++..++++++++++++++++..++++."
}

// The outlined parts' borders, before they're dashed.
fn Scene.borders(self, spots: Grid<Spot>) -> List<Dot> {
  var scratch = copy spots.cells
  @tracer().trace_band(Interval { start: 0, end: spots.height }, edit scratch)
}

test "a border that's flush with the chosen part is unbroken, from any side" (x: i8, y: i8) {
  wall = box("valve", point(-20.0, -20.0, 10.0), point(20.0, 20.0, 11.0))
  inlay = pinned("inlay", point(-6.1, -6.1, 10.0), point(6.1, 6.1, 10.0), point(0.0, 0.0, 9.9))
  eye = point(F64(x) / 50.0, F64(y) / 50.0, 0.0)
  camera = Camera.new(View { ..straight_view(), eye, look_at: point(0.0, 0.0, 10.0), height: 40 })
  scene = Scene.new(project_parts([wall, inlay], 0, camera), 0, [1], camera, 45.0)
  borders = scene.borders(scene.draw().spots)
  expect borders.size > 50 and borders.count(dot => dot.is_hidden) == 0
}

// The speck's tip is in front of the valve at one pixel, and the rest of it is sunk in the valve.
// The wire is sunk there too, but for its end, and passes just beside the speck.
test "however small an outlined part is, it leaves a mark, even beside another's dashes" {
  wall = box("valve", point(-20.0, -20.0, 10.0), point(20.0, 20.0, 11.0))
  wire = pinned("wire", point(-13.0, -2.0, 10.1), point(13.0, -1.0, 10.2), point(-13.0, -2.0, 9.9))
  x = F64(each(-8..8))
  speck = pinned("speck", point(x - 1.0, -1.0, 10.1), point(x + 2.0, 2.0, 10.2), point(x, 0.0, 9.9))
  cutaway = if each(false, true) {
    cut([wall, wire, speck], [1, 2])
  } else {
    cut([wall, speck], [1])
  }

  expect cutaway.roles[1..].all(role => role is :outlined)
  expect cutaway.spots.band(Interval { start: 9, end: 12 }).any(spot => spot.is_traced())
}

// A box with a pin on it, which is one unit wide and has its lowest corner at `pin`.
fn pinned(name: Str, low: Point, high: Point, pin: Point) -> Part {
  two_boxes(name, (low, high), (pin, pin + point(1.0, 1.0, 0.25)))
}

test "an uncuttable panel that fills the view is outlined along the picture's edge" {
  expect traced_columns(cut([valve(), panel(6.0, 8.0)], [1])) == [0, 29]
}

test "an uncuttable part that's in the funnel, but not in the way, stays solid" {
  post = box("post", point(1.5, -1.0, 5.0), point(2.5, 1.0, 5.1))
  cutaway = cut([valve(), panel(6.0, 8.0), post], [2])
  expect middle_row(cutaway) == "1111111////..####.22///1111111"
  expect traced_columns(cutaway).is_empty()
}

test "the block that the chosen part stands on isn't in its way" (x: i8, y: i8) {
  eye = point(F64(x) / 7.0, F64(y) / 7.0, 0.0)
  view = View { ..straight_view(), eye, look_at: point(0.0, 0.0, 10.0), field_of_view: 20.0 }
  cutaway = render([valve(), panel(11.0, 12.0)], 0, [1], Camera.new(view), 45.0)
  expect cutaway.roles == [:chosen, :solid]
}

fn random_point(edit rng: random.Rng) -> Point { point(rng.float(), rng.float(), rng.float()) }

fn random_block(edit rng: random.Rng, spread: F64, size: F64) -> Block {
  center = (random_point(edit rng) - 0.5) * spread
  half = (random_point(edit rng) + 0.2) * size
  Block { low: center - half, high: center + half, is_uncuttable: rng.below(4) == 0 }
}

fn Spot.answer(self) -> Answer {
  seen: Seen = match @sight {
    :background => :nothing
    :chosen | :surface => :surface(@part)
    :cap => :cap(@part)
  }

  lost_by = [@outlined_part, @cut_part].filter_map(loser => loser.map(part => Int(part)))
  Answer { seen, lost_by, is_opened: @is_opened }
}

// The list as README.md describes it, for parts that are named by their positions.
fn plain_list(pixels: [Answer], outlined: [Int], hidden: [Int], part_count: Int) -> Text {
  var visible = "", behind = ""
  for part in 0..part_count {
    lost = pixels.count(pixel => pixel.lost_by.has(part))
    line = "{if outlined.has(part) { "outlined" } else { "cut" }}\t{lost}\t{part}\n"
    if lost > 0 { visible.add(line) } else if hidden.has(part) { behind.add(line) }
  }

  visible + behind
}

// Each part in the way has a border all around what it covers. That's drawn wherever it's in view,
// and is never far from a dash where it's hidden. No line is anywhere else but on such a part.
fn check_outlines(scene: Scene, spots: Grid<Spot>, exact: Answers, steeper: Answers) {
  var border_size = 0
  dots = Set.of(scene.borders(spots))
  for at, spot in spots.cells {
    (column, row) = (at % spots.width, at / spots.width)
    if spot.is_traced() {
      expect exact.silhouettes.any(covers => covers[at] != :absent)
    }

    is_inland = 0 < column < spots.width - 1 and 0 < row < spots.height - 1
    for which, covers in exact.silhouettes {
      if covers[at] is :absent { continue }
      if is_inland
          and [1, -1, spots.width, -spots.width].all(step => covers[at + step] != :absent) {
        continue
      }

      border_size += 1
      part = u32(exact.outlined[which])
      dot = Dot { column: u16(column), row: u16(row), part, is_hidden: covers[at] is :hidden }
      expect dots.has(dot) or covers[at] != steeper.silhouettes[which][at]
      expect spot.is_traced()
        or (dots.has(Dot { ..dot, is_hidden: true }) and is_near_line(spots, column, row))
    }
  }

  expect dots.size == border_size
}

fn is_near_line(spots: Grid<Spot>, column: Int, row: Int) -> Bool {
  for down in -6..=6 {
    for across in -6..=6 {
      if spots.nearest(column + across, row + down).is_traced() { return true }
    }
  }

  false
}

fn compare_with_rays(blocks: [Block], chosen: Int, view: View, taper: F64) {
  ids = List.filled_by(blocks.size, part => part)
  parts = ids.map(part => as_part("{part}", blocks[part]))
  uncuttable = ids.filter(part => blocks[part].is_uncuttable).map(part => u32(part))
  camera = Camera.new(view)
  cutaway = render(parts, u32(chosen), uncuttable, camera, taper)

  // The funnel lies between the true one and one that's 0.5% steeper.
  exact = ray_model.answers(blocks, chosen, view, taper, 1.0)
  steeper = ray_model.answers(blocks, chosen, view, taper, 1.005)
  pixels = cutaway.spots.cells.map(spot => spot.answer())
  for at, pixel in pixels {
    if pixel != steeper.pixels[at] { expect (at, pixel) == (at, exact.pixels[at]) }
  }

  cut_parts = ids.filter(part => cutaway.cut_parts.has(u32(part)))
  expect steeper.cut.all(part => cut_parts.has(part)) and cut_parts.all(part => exact.cut.has(part))
  expect ids.filter(part => cutaway.roles[part] is :outlined) == exact.outlined
  scene =
    Scene.new(project_parts(parts, u32(chosen), camera), u32(chosen), uncuttable, camera, taper)
  check_outlines(scene, cutaway.spots, exact, steeper)
  expect losses.report(cutaway, parts, false) == plain_list(pixels, exact.outlined, [], parts.size)
  expect losses.report(cutaway, parts, true)
    == plain_list(pixels, exact.outlined, exact.outlined + cut_parts, parts.size)

  plan = steps.plan(Lineup.new(parts, u32(chosen), camera))
  expect steps.report(plan, parts, u32(chosen))
    == step_model.plain_text(exact.hiders, chosen, 1.0 / 64.0 / camera.focal_length)
}

// The seeds are fixed, because once in a great while a ray passes so close to an edge that rounding
// decides. Blocks overlap, run out of the picture, and reach behind the eye.
test "every pixel agrees with a ray caster" {
  var rng = random.new(each(0..150))
  eye = random_direction(edit rng) * (3.5 + 5.0 * rng.float())
  var blocks: List<Block> = [random_block(edit rng, 0.0, 0.8)]
  while blocks.size < 8 {
    block = random_block(edit rng, 7.0, 2.0)
    if not block.has(eye) { blocks.push(block) }
  }

  view = View { ..straight_view(), eye, look_at: random_point(edit rng), field_of_view: 50.0 }
  compare_with_rays(blocks, 0, view, 5.0 + 60.0 * rng.float())
}

fn random_direction(edit rng: random.Rng) -> Point {
  (random_point(edit rng) - 0.5).normalize_or_zero()
}

// Its axes may be left-handed, which turns its mesh inside out.
fn turned_block(edit rng: random.Rng, spread: F64, size: F64) -> Block {
  first = random_direction(edit rng)
  second = first.cross(random_direction(edit rng)).normalize_or_zero()
  third = first.cross(second) * if rng.below(2) == 0 { 1.0 } else { -1.0 }
  form = Form.all[rng.below(3)]
  Block { ..random_block(edit rng, spread, size), form, axes: [first, second, third] }
}

// The large blocks often have the chosen part or the eye in their cavities.
test "turned blocks, hollow ones and tubes agree too, whichever part is chosen" {
  var rng = random.new(each(0..150)), blocks = List<Block>()
  eye = random_direction(edit rng) * (3.5 + 5.0 * rng.float())
  while blocks.size < 7 {
    block = turned_block(edit rng, 7.0, if blocks.size == 3 { 6.0 } else { 2.0 })
    if not block.has(eye) { blocks.push(block) }
  }

  chosen = rng.below(8)
  blocks.insert(chosen, turned_block(edit rng, 0.0, 1.0))
  view = View { ..straight_view(), eye, look_at: random_point(edit rng), field_of_view: 50.0 }
  compare_with_rays(blocks, chosen, view, 5.0 + 60.0 * rng.float())
}

// Each block's front and back are at one of a few depths and face the eye, so many tie exactly.
test "blocks whose faces are flush agree too" {
  var rng = random.new(each(0..150))
  blocks = List.filled_by(6, _ => {
    block = random_block(edit rng, 9.0, 3.0)
    near = F64(4 + 2 * rng.below(4))
    Block {
      low: point(block.low.x, block.low.y, near),
      high: point(block.high.x, block.high.y, near + F64(2 + 2 * rng.below(2))),
      is_uncuttable: rng.below(2) == 0,
    }
  })

  valve = Block { low: point(-1.7, -1.3, 8.0), high: point(1.1, 1.9, 10.0), is_uncuttable: false }
  chosen = rng.below(7)
  taper = 5.0 + 60.0 * rng.float()
  compare_with_rays(blocks[..chosen] + [valve] + blocks[chosen..], chosen, straight_view(), taper)
}

fn lattice_point(edit rng: random.Rng) -> Point {
  point(F64(rng.below(3)), F64(rng.below(3)), F64(rng.below(3)))
}

// The corners are on a coarse lattice, so faces on all six sides are flush or touch. Half of the
// lattices are turned.
test "flush and touching blocks agree from any side" {
  var rng = random.new(each(0..150))
  model = if each(false, true) {
    turned_block(edit rng, 0.0, 1.0)
  } else {
    random_block(edit rng, 0.0, 1.0)
  }

  blocks = List.filled_by(6, _ => Block {
    axes: model.axes,
    low: (lattice_point(edit rng) - 2.0) * 0.7,
    high: (lattice_point(edit rng) + 1.0) * 0.7,
    is_uncuttable: rng.below(4) == 0,
  })

  eye = random_direction(edit rng) * (4.0 + 5.0 * rng.float())
  view = View { ..straight_view(), eye, look_at: random_point(edit rng), field_of_view: 50.0 }
  compare_with_rays(blocks, rng.below(6), view, 5.0 + 60.0 * rng.float())
}

test "a badge that's flush with its panel loses no pixel, from a slanted view too" {
  badge = box("badge", point(-1.0, -1.0, 6.0), point(3.0, 2.0, 6.5))
  view = View { ..straight_view(), eye: point(1.0, -1.3, 0.0), look_at: point(0.0, 0.0, 10.0) }
  cutaway = render([valve(), panel(6.0, 8.0), badge], 0, [], Camera.new(view), 45.0)
  expect cutaway.spots.cells.count(spot => spot.is_lost_by(2)) == 0
}

table Magnitude | factor: F64 {
  zero          | 0.0
  least         | 1.0e-300
  tiny          | 1.0e-9
  plain         | 1.0
  large         | 1.0e9
  greatest      | 7.0e35
}

data Odd { x: i8, y: i8, z: i8, magnitude: Magnitude }
type TinySide = Int where 1 <= it <= 10

fn Odd.point(self) -> Point { point(F64(@x), F64(@y), F64(@z)) * @magnitude.factor }

test "at any scale, every pixel of the silhouette shows the chosen part" (
  others: List<(Odd, Odd, Bool)>,
  eye: Odd,
  width: TinySide,
  height: TinySide,
) {
  view = View {
    ..straight_view(),
    eye: eye.point(),
    look_at: point(0.0, 0.0, 10.0),
    field_of_view: each(1.0, 150.0),
    width,
    height,
  }

  camera = Camera.new(view) catch _ { return }
  alone = render([valve()], 0, [], camera, 45.0) catch _ { return }
  var parts: List<Part> = [valve()], uncuttable = List<PartId>()
  for (low, high, is_uncuttable) in others {
    if is_uncuttable { uncuttable.push(u32(parts.size)) }
    parts.push(box("other", low.point(), high.point()))
  }

  cutaway = render(parts, 0, uncuttable, camera, each(1.0, 80.0)) catch problem {
    expect problem == :eye_touches("other")
    return
  }

  for at, spot in cutaway.spots.cells {
    expect (spot.sight == :chosen) == (alone.spots.cells[at].sight == :chosen)
    expect not spot.is_lost_by(0)
  }
}
