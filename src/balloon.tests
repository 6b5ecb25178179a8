import ./shapes { as_lines }

const gray = Color { red: 150, green: 150, blue: 150 }

fn balloon_at(
  center: Place,
  end: Place,
  is_dashed: Bool,
  step: Int = 1,
  scale: Int = 1,
) -> Balloon {
  Balloon { part: 1, step, center, radius: radius_for(step, scale), end, is_dashed }
}

fn drawn(balloon: Balloon, spots: Grid<Spot>, under: Color = gray) -> Grid<Color> {
  var picture = Grid.filled(spots.width, spots.height, under)
  draw(edit picture, [balloon], spots)
  picture
}

fn letter(color: Color) -> Str {
  if color == ink { return "#" }
  if color == dark_amber { return "a" }
  if color == white { "-" } else { "." }
}

test "a balloon has its number, and a line that's amber over the chosen part and ends in a dot" {
  var spots = Grid.filled(30, 19, Spot {})
  for row in 0..19 {
    for column in 21..24 { spots.set(column, row, Spot { sight: :chosen }) }
    for column in 26..29 { spots.set(column, row, Spot { sight: :cap, part: 1 }) }
  }

  balloon = balloon_at(Place { column: 9, row: 9 }, Place { column: 28, row: 14 }, false, 4)
  expect as_lines(drawn(balloon, spots).cells.map(color => letter(color))) == """
    ..............................
    .......#####..................
    .....##-----##................
    ...##---------##..............
    ...#------#----#..............
    ..#------##-----#.............
    ..#-----#-#-----#.............
    .#-----#--#------#............
    .#----#---#------#............
    .#----#---#------#............
    .#----######-----#............
    .#--------#------##...........
    ..#-------#-----#..##aa.......
    ..#-------#-----#......a#####.
    ...#-----------#...........##.
    ...##---------##...........##.
    .....##-----##................
    .......#####..................
    ..............................
    """
}

test "a dashed line has a dash at each end, and shows its gaps even on a black line" {
  balloon = balloon_at(Place { column: 9, row: 9 }, Place { column: 37, row: 9 }, true)
  for (under, line) in [(gray, "####....####....####"), (ink, "####----####----####")] {
    picture = drawn(balloon, Grid.filled(38, 19, Spot {}), under)
    expect picture.cells[9 * 38 + 18..][..20].map(color => letter(color)).join("") == line
  }
}

test "a dashed line has a gap in any direction, however short it is" (across: i8, down: i8) {
  end = Place { column: 50 + across / 4, row: 50 + down / 4 }
  balloon = balloon_at(Place { column: 50, row: 50 }, end, true)
  if balloon.length() < F64(shortest_line(true, 1)) { return }

  picture = drawn(balloon, Grid.filled(100, 100, Spot {}))
  expect picture.at(end.column, end.row) == ink
  var gaps = 0
  balloon.each_on_line(1, (place, _) => {
    is_first = (place.point() - balloon.first_gap(1)).length() < 1.0
    if is_first { expect picture.at(place.column, place.row) == gray }
    if is_first { gaps += 1 }
  })

  expect gaps > 0
}

test "digits are at least 10 pixels and 1/60 of the picture tall" {
  for height in 1..=8192 {
    expect digit_height * scale_for(height) >= max(10, height.ceil_div(60))
  }

  var rows = Set<Int>()
  digits.each_square(each(0..10), (_, row) => rows.add(row))
  expect rows.size == digit_height
}

test "a number of any length has white all around it" {
  (step, height) = (each(7, 25, 505, 2525, 55555), each(100, 601, 1300))
  scale = scale_for(height)
  reach = radius_for(step, scale) - scale - 1
  digits.each_square(step, (across, down) => {
    for (right, below) in [(0, 0), (0, scale - 1), (scale - 1, 0), (scale - 1, scale - 1)] {
      x = across * scale + right - digits.width_of(step) * scale / 2
      y = down * scale + below - digit_height * scale / 2
      expect x * x + y * y <= reach * (reach + 1)
    }
  })
}

test "on an outline, a line ends in a dot that's centered on it" {
  var spots = Grid.filled(30, 19, Spot { sight: :surface, part: 2 })
  for row in 0..19 {
    spots.set(25, row, Spot { sight: :surface, part: 2, trace: :line })
  }

  picture =
    drawn(balloon_at(Place { column: 9, row: 9 }, Place { column: 25, row: 9 }, false), spots)
  expect List.filled_by(
    5,
    row => picture.cells[(7 + row) * 30 + 22..][..6].map(color => letter(color)).join(""),
  ) == ["......", "..###.", "#####.", "..###.", "......"]
}
