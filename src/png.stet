// Writes a picture as a PNG. Flat shading leaves long runs, so the compressor only looks for
// repeats of the pixel to the left and of the row above, and uses DEFLATE's fixed codes.
import crc
import ./grid { Grid }

pub data Color { red: u8, green: u8, blue: u8 }

const signature: List<u8> = [0x89, 'P', 'N', 'G', '\r', '\n', 0x1a, '\n']

pub fn encode(picture: Grid<Color>) -> List<u8> {
  var header = List<u8>()
  header.put_be32(u32(picture.width))
  header.put_be32(u32(picture.height))
  header.extend([8, 2, 0, 0, 0])  // 8 bits each of red, green and blue, and not interlaced

  var file = copy signature
  add_chunk(edit file, "IHDR", header)
  add_chunk(edit file, "IDAT", compress(scanlines(picture), 1 + 3 * picture.width))
  add_chunk(edit file, "IEND", [])
  file
}

fn add_chunk(edit file: List<u8>, kind: [u8], contents: [u8]) {
  file.put_be32(u32(contents.size))
  file.extend(kind)
  file.extend(contents)
  file.put_be32(crc.crc32(crc.crc32(0, kind), contents))
}

// Each row begins with a 0, which says that it isn't filtered.
fn scanlines(picture: Grid<Color>) -> List<u8> {
  stride = 1 + 3 * picture.width
  var bytes = List.filled(stride * picture.height, u8(0))
  bytes.parallel_chunks(stride, (first, edit line) => {
    for column, color in picture.cells[first / stride * picture.width..][..picture.width] {
      line[1 + 3 * column..][..3].copy_from([color.red, color.green, color.blue])
    }
  })

  bytes
}

const shortest_match = 3
const longest_match = 258
const end_of_block = 256

// Returns a zlib stream of one block.
fn compress(bytes: [u8], stride: Int) -> List<u8> {
  require 1 <= stride <= 32768

  var out = BitWriter { bytes: [0x78, 0x01] }, at = 0
  out.put(0b011, 3)  // the last block, with fixed codes
  while at < bytes.size {
    beside = match_length(bytes, at, 3)
    above = if beside == longest_match { 0 } else { match_length(bytes, at, stride) }
    length = max(beside, above)
    if length < shortest_match {
      out.put_symbol(bytes[at])
      at += 1
    } else {
      out.put_length(length)
      out.put_distance(if beside == length { 3 } else { stride })
      at += length
    }
  }

  out.put_symbol(end_of_block)
  out.put(0, 7)  // This pushes out the last partial byte.
  out.bytes.put_be32(adler32(bytes))
  take out.bytes
}

fn match_length(bytes: [u8], at: Int, distance: Int) -> Int {
  if at < distance { return 0 }

  limit = min(longest_match, bytes.size - at)
  var length = 0
  while length + 8 <= limit
      and bytes.load_le64(at + length) == bytes.load_le64(at + length - distance) {
    length += 8
  }

  while length < limit and bytes[at + length] == bytes[at + length - distance] { length += 1 }
  length
}

fn adler32(bytes: [u8]) -> u32 {
  var low = 1, high = 0
  for chunk in bytes.chunks(1 << 16) {
    for byte in chunk {
      low += byte
      high += low
    }

    low %= 65521
    high %= 65521
  }

  u32((high << 16) | low)
}

// `pending` has the `count` bits that don't yet fill a byte.
type BitWriter { bytes: List<u8>, pending: Int = 0, count: Int = 0 }

fn BitWriter.put(edit self, bits: Int, count: Int) {
  @pending |= bits << @count
  @count += count
  while @count >= 8 {
    @bytes.push(u8.wrap(@pending))
    @pending >>= 8
    @count -= 8
  }
}

// Unlike other numbers, a Huffman code is written from its highest bit.
fn BitWriter.put_code(edit self, code: Int, count: Int) {
  @put(Int(u32(code).reverse_bits() >> (32 - count)), count)
}

// The codes are from RFC 1951, section 3.2.6.
fn BitWriter.put_symbol(edit self, symbol: Int) {
  match symbol {
    0..=143 => @put_code(0x30 + symbol, 8)
    144..=255 => @put_code(0x190 + symbol - 144, 9)
    256..=279 => @put_code(symbol - 256, 7)
    else => @put_code(0xc0 + symbol - 280, 8)
  }
}

// A length's code holds its top three bits, and the others follow it.
fn BitWriter.put_length(edit self, length: Int) {
  if length == longest_match { return @put_symbol(285) }

  offset = length - shortest_match
  extra = max(u32(offset).bit_width() - 3, 0)
  @put_symbol(257 + 4 * extra + (offset >> extra))
  @put(offset % (1 << extra), extra)
}

// A distance's code holds its top two bits.
fn BitWriter.put_distance(edit self, distance: Int) {
  offset = distance - 1
  extra = max(u32(offset).bit_width() - 2, 0)
  @put_code(2 * extra + (offset >> extra), 5)
  @put(offset % (1 << extra), extra)
}
