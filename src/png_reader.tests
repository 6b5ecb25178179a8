// Reads back the PNGs that this program writes. It follows RFC 1951's tables, and shares no code
// with the writer. It passes over the checksums.
import ./grid { Grid }
import ./png { Color }

type Bits { bytes: [u8], at: Int = 0 }

fn Bits.number(edit self, count: Int) -> Int {
  var number = 0
  for bit in 0..count {
    number += Int((@bytes[@at / 8] >> (@at % 8)) & 1) << bit
    @at += 1
  }

  number
}

fn Bits.code(edit self, count: Int) -> Int {
  var code = 0
  for _ in 0..count { code = 2 * code + @number(1) }
  code
}

fn Bits.symbol(edit self) -> Int {
  seven = @code(7)
  if seven < 24 { return 256 + seven }
  eight = 2 * seven + @number(1)
  if eight < 192 { return eight - 48 }
  if eight < 200 { return 280 + eight - 192 }
  144 + 2 * eight + @number(1) - 400
}

// Reads the extra bits of a length or a distance. Each code's range follows the one before it.
fn Bits.ranged(edit self, code: Int, first: Int, codes_per_width: Int) -> Int {
  var base = first
  for earlier in 0..code { base += 1 << max(earlier / codes_per_width - 1, 0) }
  base + @number(max(code / codes_per_width - 1, 0))
}

fn inflate(stream: [u8]) -> List<u8> {
  var bits = Bits { bytes: stream[2..] }, out = List<u8>()
  expect bits.number(3) == 3
  loop {
    symbol = bits.symbol()
    if symbol == 256 { break }
    if symbol < 256 {
      out.push(u8(symbol))
      continue
    }

    length = if symbol == 285 { 258 } else { bits.ranged(symbol - 257, 3, 4) }
    code = bits.code(5)
    distance = bits.ranged(code, 1, 2)
    for _ in 0..length { out.push(out[out.size - distance]) }
  }

  expect stream.size == 2 + bits.at.ceil_div(8) + 4
  out
}

pub fn decode(file: [u8]) -> Grid<Color> {
  width = Int(file.load_be32(16))
  height = Int(file.load_be32(20))
  lines = inflate(file[41..][..Int(file.load_be32(33))])
  expect lines.size == height * (1 + 3 * width)
  cells = List.filled_by(width * height, pixel => {
    at = 3 * pixel + pixel / width + 1
    Color { red: lines[at], green: lines[at + 1], blue: lines[at + 2] }
  })

  Grid { width, height, cells }
}
