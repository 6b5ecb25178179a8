import ./png_reader { decode }
import ./raster { max_side }

type Narrow = Int where 1 <= it <= 100

test "a picture reads back the same" (width: Narrow, runs: List<(Color, u8)>) {
  var cells = List<Color>()
  for (color, length) in runs { cells.grow_by(length, color) }
  height = min(cells.size / width + 1, max_side)
  cells.truncate(width * height)
  cells.grow_to(width * height, Color { red: 1, green: 2, blue: 3 })
  picture = Grid { width, height, cells }
  expect decode(encode(picture)) == picture
}

test "the widest row can refer to the one above" {
  cells = List.filled_by(2 * 8192, at => Color { red: u8.wrap(at), green: u8(at % 32), blue: 200 })
  picture = Grid { width: 8192, height: 2, cells }
  file = encode(picture)
  expect decode(file) == picture
  expect file.size < 4 * 8192
}

expect adler32("Wikipedia") == 0x11e6_0398
