// Closed triangle meshes. Capping a cut relies on every ray leaving a part as often as it enters,
// so a Mesh can only be made from triangles that enclose a volume.
import vectors { Vec3 }

pub type Point = Vec3<F64>

// Three positions in a list of points.
pub type Triangle = [u32; 3]

pub type Mesh { pub readonly points: List<Point>, pub readonly triangles: List<Triangle> }
  claim is_closed(@triangles)

// Each edge is used as often one way as the other.
pub spec fn is_closed(triangles: [Triangle]) -> Bool {
  every from: u32 {
    every to: u32 { uses_of(triangles, from, to) == uses_of(triangles, to, from) }
  }
}

pub spec fn uses_of(triangles: [Triangle], from: Int, to: Int) -> Int {
  triangles.sum(triangle => uses_in(triangle, 3, from, to))
}

// How many of a triangle's first `sides` run from one point to the other.
pub spec fn uses_in(triangle: Triangle, sides: Int, from: Int, to: Int) -> Int {
  (if sides > 0 and triangle[0] == from and triangle[1] == to { 1 } else { 0 })
    + (if sides > 1 and triangle[1] == from and triangle[2] == to { 1 } else { 0 })
    + (if sides > 2 and triangle[2] == from and triangle[0] == to { 1 } else { 0 })
}

pub data Part { name: Text, mesh: Mesh }

pub spec fn Part.is_left_out(self) -> Bool { @mesh.triangles.is_empty() }

// More triangles run along this edge one way than the other: there's a hole or a flipped face.
pub data OpenEdge { from: Point, to: Point }

// About the range of an F32. Products of several such numbers still fit in an F64.
const max_coordinate = 1.0e38

// This is false for NaN too.
pub fn is_coordinate(number: F64) -> Bool { number.abs() <= max_coordinate }

// Keeps just the points that the triangles use, and joins those at the same place, as exporters
// often repeat them. Fails with an OpenEdge unless the surface is closed.
pub fn Mesh.new(points: [Point], triangles: [Triangle]) -> Mesh {
  claim if succeeds { result.triangles.size == triangles.size }

  Surface { points: places, triangles: welded } = weld(points, triangles)
  if find_open_edge(welded) is some((from, to)) {
    fail OpenEdge { from: places[from], to: places[to] }
  }

  Mesh { points: places, triangles: welded }
}

pub fn Mesh.empty() -> Mesh { Mesh { points: [], triangles: [] } }

// The middle of the box around the mesh, or none if the mesh is empty.
pub fn Mesh.center(self) -> Point? {
  var low = try @points.first(), high = low
  for point in @points {
    low = low.min(point)
    high = high.max(point)
  }

  (low + high) * 0.5
}

// A mesh that isn't yet known to be closed.
type Surface { points: List<Point>, triangles: List<Triangle> }

fn weld(points: [Point], triangles: [Triangle]) -> Surface {
  var surface = Surface { points: [], triangles: [] }, indexes = Map<(u64, u64, u64), u32>()
  for triangle in triangles {
    var welded = [u32(0); 3]
    for corner in 0..3 {
      point = points[triangle[corner]]
      welded[corner] = indexes.get_or_insert(place_key(point), u32(surface.points.size))
      if welded[corner] == surface.points.size { surface.points.push(point) }
    }

    surface.triangles.push(welded)
  }

  surface
}

// Adding zero turns -0.0 into 0.0, which has other bits.
fn place_key(point: Point) -> (u64, u64, u64) {
  ((point.x + 0.0).bits(), (point.y + 0.0).bits(), (point.z + 0.0).bits())
}

// Whether the lists have just the edges of the `whole` triangles, and the first `sides` of the
// next.
spec fn are_edges_of(
  rising: [Int],
  falling: [Int],
  whole: [Triangle],
  next: Triangle,
  sides: Int,
) -> Bool {
  every low: u32 {
    every high: u32 {
      if low < high {
        rising.count_of(low * (1 << 32) + high)
            == uses_of(whole, low, high) + uses_in(next, sides, low, high)
          and falling.count_of(low * (1 << 32) + high)
            == uses_of(whole, high, low) + uses_in(next, sides, high, low)
      }
    }
  }
}

// In a closed mesh, the edges that run up to a higher index are those that run down, reversed.
fn find_open_edge(triangles: [Triangle]) -> (Int, Int)? {
  claim if result is none { is_closed(triangles) }

  var rising = List<Int>(), falling = List<Int>()
  for done, triangle in triangles {
    for corner in 0..3 {
      invariant are_edges_of(rising, falling, triangles[..done], triangle, corner)

      from = Int(triangle[corner])
      to = Int(triangle[(corner + 1) % 3])
      if from < to { rising.push((from << 32) | to) }
      if to < from { falling.push((to << 32) | from) }
    }
  }

  rising.sort_by_int(edge => edge)
  falling.sort_by_int(edge => edge)
  edge = try first_unpaired(rising, falling)
  (edge >> 32, edge & 0xffff_ffff)
}

// The least number that one sorted list has more often than the other.
fn first_unpaired(left: [Int], right: [Int]) -> Int? {
  claim (result is none) == (left == right)

  for at, number in left {
    other = right.get(at) else return number
    if number != other { return min(number, other) }
  }

  right.get(left.size)
}
