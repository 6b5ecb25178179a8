// Closed triangle meshes. Capping a cut relies on every ray leaving a part as often as it enters,
// so a Mesh can only be made from triangles that enclose a volume.
import vectors { Vec3 }

pub type Point = Vec3<F64>

// Three positions in a list of points.
pub type Triangle = [u32; 3]

pub type Mesh { pub readonly points: List<Point>, pub readonly triangles: List<Triangle> }

pub data Part { name: Text, mesh: Mesh }

// More triangles run along this edge one way than the other: there's a hole or a flipped face.
pub data OpenEdge { from: Point, to: Point }

// About the range of an F32. Products of several such numbers still fit in an F64.
const max_coordinate = 1.0e38

// This is false for NaN too.
pub fn is_coordinate(number: F64) -> Bool { number.abs() <= max_coordinate }

// Keeps just the points that the triangles use, and joins those at the same place, as exporters
// often repeat them. Fails with an OpenEdge unless the surface is closed.
pub fn Mesh.new(points: [Point], triangles: [Triangle]) -> Mesh {
  mesh = weld(points, triangles)
  if find_open_edge(mesh.triangles) is some((from, to)) {
    fail OpenEdge { from: mesh.points[from], to: mesh.points[to] }
  }

  mesh
}

// The middle of the box around the mesh, or none if the mesh is empty.
pub fn Mesh.center(self) -> Point? {
  var low = try @points.first(), high = low
  for point in @points {
    low = low.min(point)
    high = high.max(point)
  }

  (low + high) * 0.5
}

fn weld(points: [Point], triangles: [Triangle]) -> Mesh {
  var mesh = Mesh { points: [], triangles: [] }, indexes = Map<(u64, u64, u64), u32>()
  for triangle in triangles {
    var welded = [u32(0); 3]
    for corner in 0..3 {
      point = points[triangle[corner]]
      welded[corner] = indexes.get_or_insert(place_key(point), u32(mesh.points.size))
      if welded[corner] == mesh.points.size { mesh.points.push(point) }
    }

    mesh.triangles.push(welded)
  }

  mesh
}

// Adding zero turns -0.0 into 0.0, which has other bits.
fn place_key(point: Point) -> (u64, u64, u64) {
  ((point.x + 0.0).bits(), (point.y + 0.0).bits(), (point.z + 0.0).bits())
}

// In a closed mesh, the edges that run up to a higher index are those that run down, reversed.
fn find_open_edge(triangles: [Triangle]) -> (Int, Int)? {
  var rising = List<Int>(), falling = List<Int>()
  for triangle in triangles {
    for corner in 0..3 {
      from = Int(triangle[corner])
      to = Int(triangle[(corner + 1) % 3])
      if from < to { rising.push((from << 32) | to) }
      if to < from { falling.push((to << 32) | from) }
    }
  }

  rising.sort_by_int(edge => edge)
  falling.sort_by_int(edge => edge)
  edge = try first_unpaired(rising, falling)
  (edge >> 32, edge & 0xffff_ffff)
}

// The least number that one sorted list has more often than the other.
fn first_unpaired(left: [Int], right: [Int]) -> Int? {
  claim (result is none) == (left == right)

  for at, number in left {
    other = right.get(at) else return number
    if number != other { return min(number, other) }
  }

  right.get(left.size)
}
