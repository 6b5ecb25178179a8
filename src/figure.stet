// A part's mesh as it falls on the screen, sorted into bands of rows so that each core can draw its
// own band.
import ./camera { Camera, borders_crossed, clip }
import ./grid { band_rows, rows_of }
import ./mesh { Mesh, Point }
import ./raster { Facet, Interval, Nearness, Plane, Span, Vertex, max_nearness, no_surface }

// A unit vector in the camera's axes, times `normal_length`, that points to the viewer's side.
pub data Normal { x: i8, y: i8, z: i8 }
pub const normal_length = 127

pub data Face { facet: Facet, normal: Normal }

// `bands` lists the faces that reach into each band, from the one that has the first of `rows`.
pub type Figure { faces: List<Face>, pub readonly rows: Interval, bands: List<List<u32>> }

// The eye is inside the mesh, or so close to it that its nearness can't be stored.
pub data TouchesEye {}

// A surface's nearness is `unit_nearness` divided by its depth.
pub fn Figure.new(mesh: Mesh, camera: Camera, unit_nearness: F64) -> Figure {
  claim if mesh.triangles.is_empty() { succeeds and result.rows.is_empty() }

  figure = sort_into_bands(faces_of(mesh, camera, unit_nearness))
  if figure.surrounds_eye() { fail TouchesEye {} }
  figure
}

// Calls `visit` for each span of each face in these rows.
pub inline fn Figure.each_span(self, rows: Interval, visit: fn(Span, Face)) {
  covered = @rows.overlap(rows)
  if covered.is_empty() { return }

  for band in covered.start / band_rows..covered.end.ceil_div(band_rows) {
    in_band = covered.overlap(Interval { start: band * band_rows, end: (band + 1) * band_rows })
    for index in @bands[band - @rows.start / band_rows] {
      face = @faces[index]
      face.facet.each_span(in_band, span => visit(span, face))
    }
  }
}

// A span of a face. `row` and `cells` count from the top left of the rows that were asked for.
pub data Stroke { row: u16, cells: Interval, nearness: Int, step: Int, normal: Normal, winding: i8 }

pub inline fn Stroke.nearness_at(self, cell: Int) -> Nearness {
  @nearness + @step * (cell - @cells.start)
}

// The stroke's nearness at a cell, or no_surface if it doesn't cover that cell.
pub spec fn Stroke.sample(self, cell: Int) -> Int {
  if @cells.start <= cell < @cells.end {
    @nearness + @step * (cell - @cells.start)
  } else {
    no_surface
  }
}

// The nearest of these strokes at a cell, or no_surface if none covers it.
pub spec fn front_of(strokes: [Stroke], cell: Int) -> Int {
  claim every stroke in strokes { stroke.sample(cell) <= result }
  claim result >= no_surface
  claim result == no_surface or any stroke in strokes { stroke.sample(cell) == result }

  last = strokes.last() else return no_surface
  max(front_of(strokes[..strokes.size - 1], cell), last.sample(cell))
}

// The figure's nearest surface at a pixel of the picture, counted row by row. Its silhouette is the
// pixels at which this isn't no_surface.
pub spec fn Figure.front_at(self, camera: Camera, at: Int) -> Int {
  size = band_rows * camera.width
  front_of(@strokes(rows_of(at / size, camera.height), camera.width), at % size)
}

// The figure's spans in these rows of a picture that's `width` wide.
pub fn Figure.strokes(self, rows: Interval, width: Int) -> List<Stroke> {
  claim if @rows.is_empty() { result.is_empty() }

  var strokes = List<Stroke>()
  @each_span(rows, (span, face) => {
    row = span.row - rows.start
    strokes.push(Stroke {
      row: u16(row),
      cells: Interval {
        start: row * width + span.columns.start,
        end: row * width + span.columns.end,
      },
      nearness: span.nearness,
      step: span.step,
      normal: face.normal,
      winding: face.facet.winding,
    })
  })

  strokes
}

// A ray from outside a closed mesh leaves it as often as it enters. Any pixel's ray will do.
fn Figure.surrounds_eye(self) -> Bool {
  var winding = 0
  @each_span(Interval { start: 0, end: 1 }, (span, face) => {
    if span.columns.start == 0 { winding += face.facet.winding }
  })

  winding != 0
}

// `vertex` is none for a point that's outside the picture, or too near.
type Corner { located: Point, borders: u8, vertex: Vertex? }

fn faces_of(mesh: Mesh, camera: Camera, unit_nearness: F64) -> List<Face> {
  corners = mesh.points.map(point => {
    located = camera.locate(point)
    borders = borders_crossed(located)
    vertex = if borders == 0 { to_vertex(located, camera, unit_nearness) } else { none }
    Corner { located, borders, vertex }
  })

  var faces = List<Face>()
  for triangle in mesh.triangles {
    (a, b, c) = (corners[triangle[0]], corners[triangle[1]], corners[triangle[2]])
    points = [mesh.points[triangle[0]], mesh.points[triangle[1]], mesh.points[triangle[2]]]
    if a.vertex is some(first) and b.vertex is some(second) and c.vertex is some(third) {
      facet = Facet.new(first, second, third) else continue
      faces.push(to_face(facet, points, camera, unit_nearness))
    } else if (a.borders & b.borders & c.borders) == 0 {
      fan = clip([a.located, b.located, c.located]).map(located => {
        to_vertex(located, camera, unit_nearness) else fail TouchesEye {}
      })

      for next in 2..fan.size {
        facet = Facet.new(fan[0], fan[next - 1], fan[next]) else continue
        faces.push(to_face(facet, points, camera, unit_nearness))
      }
    }
  }

  faces
}

fn to_vertex(located: Point, camera: Camera, unit_nearness: F64) -> Vertex? {
  if located.z <= 0.0 { return none }

  // The 1 keeps even the farthest surface in front of the background.
  nearness = try (unit_nearness / located.z + 1.0).to_int(1, max_nearness)
  (x, y) = camera.position(located)
  Vertex { x, y, nearness }
}

// The facet is all or part of the triangle that has these points.
fn to_face(facet: Facet, points: [Point; 3], camera: Camera, unit_nearness: F64) -> Face {
  normal = (points[1] - points[0]).cross(points[2] - points[0])
  plane = camera.plane(normal, points[0], unit_nearness)
  Face {
    facet: facet.on(Plane { ..plane, corner: plane.corner + 1.0 }),  // as in `to_vertex`
    normal: Normal.of(
      camera.turn(if camera.is_facing(normal, points[0]) { normal } else { -normal })
    ),
  }
}

pub fn Normal.of(direction: Point) -> Normal {
  unit = direction.normalize_or_zero()
  Normal { x: to_component(unit.x), y: to_component(unit.y), z: to_component(unit.z) }
}

fn to_component(unit: F64) -> i8 {
  i8((unit * normal_length).to_int_clamped(-normal_length, normal_length))
}

fn sort_into_bands(take faces: List<Face>) -> Figure {
  var rows = faces.first()?.facet.rows() else Interval { start: 0, end: 0 }
  for face in faces { rows = rows.hull(face.facet.rows()) }

  first_band = rows.start / band_rows
  var bands = List.filled(rows.end.ceil_div(band_rows) - first_band, List<u32>())
  for index, face in faces {
    covered = face.facet.rows()
    for band in covered.start / band_rows..covered.end.ceil_div(band_rows) {
      bands[band - first_band].push(u32(index))
    }
  }

  Figure { faces, rows, bands }
}
