// What the readers of mesh files share.
import vectors { vec3 }
import ./mesh { Mesh, Part, Point, Triangle, is_coordinate }

pub table Fault | message: Str {
  bad_point     | "a point needs three numbers between -1e38 and 1e38"
  bad_face      | "a face needs three or more of the points above it"
  tangled_face  | "the face crosses itself"
  not_faces     | "only faces can be drawn, so export it as one file of polygons"
  bad_facet     | "a facet needs three corners"
  bad_name      | "a name has to be UTF-8"
}

pub type BadFile =
  | at_line(Int, Fault)
  | open_part(name: Text, from: Point, to: Point)
  | no_faces
  | cut_short(bad_point_line: Int?)
  | not_stl

pub fn BadFile.message(self) -> Text {
  match self {
    :at_line(number, fault) => "line {number}: {fault.message}"
    :open_part(name, from, to) => {
      edge = "from {from.x},{from.y},{from.z} to {to.x},{to.y},{to.z}"
      "{name} isn't closed: there's a hole or a flipped face at the edge {edge}"
    }
    :not_stl => "it's damaged or cut short, or isn't STL"
    :cut_short(some(number)) => {
      "{BadFile.at_line(number, :bad_point).message()}, and the file seems cut short"
    }
    :cut_short(none) => "it's cut short, since no face follows its last point"
    :no_faces => "there are no faces in it"
  }
}

pub fn closed_part(name: Str, points: [Point], triangles: [Triangle]) -> Part {
  mesh = Mesh.new(points, triangles) catch edge { fail BadFile.open_part(name, edge.from, edge.to) }
  Part { name, mesh }
}

const blank = ascii_set(" \t\r")

// The part of a line that hasn't been read yet.
pub data Words { rest: [u8] }

// Returns an empty word at the end of the line.
pub fn Words.next(edit self) -> [u8] {
  rest = @rest[@rest.skip(0, blank)..]
  size = rest.find_in(blank) else rest.size
  @rest = rest[size..]
  rest[..size]
}

pub fn Words.next_point(edit self) -> Point? {
  x = try coordinate(@next())
  y = try coordinate(@next())
  z = try coordinate(@next())
  vec3(x, y, z)
}

pub fn coordinate(word: [u8]) -> F64? {
  number = try word.to_float()
  if is_coordinate(number) { number } else { none }
}

// Calls `read_statement` with the number of each statement's first line, and its words. That number
// is added to a Fault that it fails with. A statement is one line, unless its keyword is one of
// `wrappable`.
pub fn each_statement(
  text: [u8],
  wrappable: [Str],
  read_statement: fn(Int, edit Words) fails Fault,
) {
  var lines = (text.strip_prefix("\u{feff}") else text).split('\n'), number = 0, joined = List<u8>()
  while lines.next() is some(first_line) {
    number += 1
    first_number = number
    var line = first_line
    joined.clear()
    if before_wrap(line) is some(start) and starts_with_any(start, wrappable) {
      while before_wrap(line) is some(piece) {
        joined.extend(piece)
        joined.push(' ')
        line = lines.next() else ""
        number += 1
      }

      joined.extend(line)
    }

    var words = Words { rest: if joined.is_empty() { line } else { joined } }
    read_statement(first_number, edit words) catch fault {
      fail BadFile.at_line(first_number, fault)
    }
  }
}

// What comes before the backslash that ends this line. One in a comment doesn't count.
fn before_wrap(line: [u8]) -> [u8]? {
  piece = try (line.strip_suffix("\r") else line).strip_suffix("\\")
  if piece.has('#') { none } else { piece }
}

fn starts_with_any(line: [u8], keywords: [Str]) -> Bool {
  var words = Words { rest: line }
  first = words.next()
  keywords.any(keyword => first == keyword)
}
