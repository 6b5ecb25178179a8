// Reads one part from STL, in its binary or its text form.
import vectors { vec3 }
import ./mesh { Part, Point, is_coordinate }
import ./reading { BadFile, Fault }

// An 80-byte comment, and then the number of triangles.
const header_size = 84

// A normal and three corners, each of three F32s, and then two spare bytes.
const record_size = 50

pub fn read_part(contents: [u8], name: Str) -> Part {
  // Some binary files begin with "solid" too, so the size is the better sign.
  points = if contents.le32(80) is some(count)
      and contents.size == header_size + record_size * Int(count) {
    binary_corners(contents[header_size..])
  } else {
    text_corners(contents)
  }

  if points.is_empty() { fail BadFile.no_faces }
  triangles = List.filled_by(points.size / 3, at => [u32(3 * at), u32(3 * at + 1), u32(3 * at + 2)])
  reading.closed_part(name, points, triangles)
}

fn binary_corners(records: [u8]) -> List<Point> {
  var points = List<Point>()
  for record in records.chunks(record_size) {
    for at in [12, 24, 36] {
      points.push(vec3(number_at(record, at), number_at(record, at + 4), number_at(record, at + 8)))
    }
  }

  points
}

fn number_at(record: [u8], at: Int) -> F64 {
  number = F64(F32.from_bits(record.load_le32(at)))
  if not is_coordinate(number) { fail BadFile.not_stl }
  number
}

fn text_corners(text: [u8]) -> List<Point> {
  var points = List<Point>(), corners = 0, is_ended = false
  reading.each_statement(text, wrappable: [], (_, edit words) => {
    keyword = words.next()
    if keyword.equals_no_case_ascii("vertex") {
      points.push(words.next_point() else fail Fault.bad_point)
      corners += 1
    } else if keyword.equals_no_case_ascii("endloop") {
      if corners != 3 { fail Fault.bad_facet }
      corners = 0
    }

    if not keyword.is_empty() { is_ended = keyword.equals_no_case_ascii("endsolid") }
  })

  if corners != 0 or not is_ended { fail BadFile.not_stl }
  points
}
