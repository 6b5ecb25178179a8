// The digits that are written in balloons.

pub const digit_height = 10
const digit_width = 6

// From the start of one digit to the start of the next.
const pitch = digit_width + 2

const font: List<Text> = [
  ".####.  ...#..  .####.  .####.  ....#.  ######  ..###.  ######  .####.  .####.",
  "#....#  ..##..  #....#  #....#  ...##.  #.....  .#....  .....#  #....#  #....#",
  "#....#  .#.#..  .....#  .....#  ..#.#.  #.....  #.....  ....#.  #....#  #....#",
  "#....#  ...#..  .....#  .....#  .#..#.  #####.  #.....  ....#.  #....#  #....#",
  "#....#  ...#..  ....#.  ..###.  #...#.  .....#  #####.  ...#..  .####.  #....#",
  "#....#  ...#..  ...#..  .....#  #...#.  .....#  #....#  ...#..  #....#  .#####",
  "#....#  ...#..  ..#...  .....#  ######  .....#  #....#  ..#...  #....#  .....#",
  "#....#  ...#..  .#....  .....#  ....#.  .....#  #....#  ..#...  #....#  .....#",
  "#....#  ...#..  #.....  #....#  ....#.  #....#  #....#  ..#...  #....#  ....#.",
  ".####.  .#####  ######  .####.  ....#.  .####.  .####.  ..#...  .####.  .###..",
]

pub fn width_of(number: Int) -> Int { ("{number}".size - 1) * pitch + digit_width }

// Calls `visit` with the column and row of each dark square, from the number's top left.
pub fn each_square(number: Int, visit: fn(Int, Int)) {
  for place, digit in "{number}".bytes {
    for row, line in font {
      for column, square in line.bytes[Int(digit - '0') * pitch..][..digit_width] {
        if square == '#' { visit(place * pitch + column, row) }
      }
    }
  }
}
