// Shapes that the tests build machines from.
import vectors { vec3 }
import ./camera { View }
import ./mesh { Mesh, Part, Point, Triangle }
import ./ray_model { Block }

pub fn point(x: F64, y: F64, z: F64) -> Point { vec3(x, y, z) }

// Bits 0, 1 and 2 of a corner's position choose the high end of x, y and z.
pub fn box_corners(low: Point, high: Point) -> List<Point> {
  List.filled_by(
    8,
    corner => point(
      if (corner & 1) == 0 { low.x } else { high.x },
      if (corner & 2) == 0 { low.y } else { high.y },
      if (corner & 4) == 0 { low.z } else { high.z },
    ),
  )
}

pub const box_triangles: List<Triangle> = [
  [0, 2, 3],
  [0, 3, 1],
  [4, 5, 7],
  [4, 7, 6],
  [0, 1, 5],
  [0, 5, 4],
  [2, 6, 7],
  [2, 7, 3],
  [0, 4, 6],
  [0, 6, 2],
  [1, 3, 7],
  [1, 7, 5],
]

pub fn box(name: Str, low: Point, high: Point) -> Part {
  mesh = Mesh.new(box_corners(low, high), box_triangles) catch _ { panic("a box is closed") }
  Part { name, mesh }
}

// A box that's centered on the line of sight, and reaches `across` and `down` from it.
pub fn slab(name: Str, across: F64, down: F64, near: F64, far: F64) -> Part {
  box(name, point(-across, -down, near), point(across, down, far))
}

// The usual part to find. It covers the middle 4 by 4 pixels of the straight view.
pub fn valve() -> Part { slab("valve", 2.0, 2.0, 10.0, 11.0) }

// One part of two shells, each of which is given by its low and its high corner.
pub fn two_boxes(name: Str, first: (Point, Point), second: (Point, Point)) -> Part {
  points = box_corners(first.0, first.1) + box_corners(second.0, second.1)
  triangles = box_triangles + box_triangles.map(t => [t[0] + 8, t[1] + 8, t[2] + 8])
  Part { name, mesh: Mesh.new(points, triangles) catch _ { panic("both boxes are closed") } }
}

// The corners of a box's two ends, in the direction that their faces run.
const box_ends: [[u32; 4]; 2] = [[0, 2, 3, 1], [4, 5, 7, 6]]

pub fn as_part(name: Str, block: Block) -> Part {
  (low, high) = block.inner()
  points = (box_corners(block.low, block.high) + box_corners(low, high)).map(
    at => block.axes[0] * at.x + block.axes[1] * at.y + block.axes[2] * at.z
  )

  // A box's first four triangles are its ends.
  var triangles = copy box_triangles[if block.form is :tube { 4 } else { 0 }..]
  if block.form is not :full {
    triangles += triangles.map(t => [t[1] + 8, t[0] + 8, t[2] + 8])
  }

  if block.form is :tube {
    for end in box_ends {
      for at, corner in end {
        next = end[(at + 1) % 4]
        triangles.extend([[corner, next, next + 8], [corner, next + 8, corner + 8]])
      }
    }
  }

  Part { name, mesh: Mesh.new(points, triangles) catch _ { panic("a block is closed") } }
}

// From the origin along z, with y down, so that the point (x, y, z) is at 10x/z, 10y/z pixels from
// the middle of the picture.
pub fn straight_view() -> View {
  View {
    eye: point(0.0, 0.0, 0.0),
    look_at: point(0.0, 0.0, 1.0),
    up: point(0.0, -1.0, 0.0),
    field_of_view: 90.0,
    width: 30,
    height: 20,
  }
}

// Reads corners such as "0,0 4,0 0,4".
pub fn outline_of(text: Str) -> List<(Int, Int)> {
  text.words().map(word => {
    [x, y] = word.split(',').filter_map(number => number.to_int()) else panic("it's a pair")
    (x, y)
  })
}

pub fn as_obj(parts: [Part]) -> Text {
  var text = "", first = 1
  for part in parts {
    text.add("o {part.name}\n")
    for at in part.mesh.points { text.add("v {at.x} {at.y} {at.z}\n") }
    for t in part.mesh.triangles { text.add("f {first + t[0]} {first + t[1]} {first + t[2]}\n") }
    first += part.mesh.points.size
  }

  text
}

// The text form of STL.
pub fn as_stl(mesh: Mesh) -> Text {
  var text = "solid shape\n"
  for triangle in mesh.triangles {
    text.add(" facet normal 0 0 0\n  outer loop\n")
    for corner in triangle {
      at = mesh.points[corner]
      text.add("   vertex {at.x} {at.y} {at.z}\n")
    }

    text.add("  endloop\n endfacet\n")
  }

  text + "endsolid shape\n"
}

// Lays out a letter for each pixel of a picture that's as wide as the straight view.
pub fn as_lines(letters: [Str]) -> Text { letters.chunks(30).map(row => row.join("")).join("\n") }
