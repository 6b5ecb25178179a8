// Reads parts from Wavefront OBJ. Only the shapes matter, so normals and materials are passed over.
import parallel
import ./mesh { Part, Point, Triangle }
import ./polygon
import ./reading { BadFile, Fault, Words }

// An `o` or a `g` line, which names the triangles from `start` on.
type Heading { is_object: Bool, name: Text, start: Size }

type Model {
  points: List<Point> = [],
  triangles: List<Triangle> = [],
  headings: List<Heading> = [],
}

// Faces that nothing names belong to a part called `file_name`.
pub fn read_parts(text: [u8], file_name: Str) -> List<Part> {
  model = read_model(text) catch BadFile.at_line(line, :bad_point) {
    fail BadFile.at_line(line, if is_cut_short(text) { :cut_point } else { :bad_point })
  }

  if model.triangles.is_empty() { fail BadFile.no_faces }
  if is_cut_short(text) { fail BadFile.cut_short }
  groups = model.triangles_by_part(file_name).entry_list()
  parallel.map(groups, group => reading.closed_part(group.key, model.points, group.value))
}

const wrappable = ["v", "f"]

// Whether there are faces, but nothing that could use a point comes after the last one.
fn is_cut_short(text: [u8]) -> Bool {
  var has_faces = false, ends_in_points = false
  reading.each_statement(text, wrappable, (edit words) => {
    keyword = words.next()
    if keyword == "v" {
      ends_in_points = true
    } else if keyword == "f" {
      (has_faces, ends_in_points) = (true, false)
    } else if keyword == "l" or keyword == "p" or keyword == "curv" {
      ends_in_points = false
    }
  })

  has_faces and ends_in_points
}

fn read_model(text: [u8]) -> Model {
  var model = Model {}, face = List<u32>()
  reading.each_statement(text, wrappable, (edit words) => {
    keyword = words.next()
    if keyword == "v" {
      model.points.push(words.next_point() else fail Fault.bad_point)
    } else if keyword == "f" {
      read_face(edit words, model.points.size, edit face)
      polygon.triangulate(model.points, face, edit model.triangles) catch _ {
        fail Fault.tangled_face
      }
    } else if keyword == "o" or keyword == "g" {
      name = words.rest.trim().utf8() else fail Fault.bad_name
      model.headings.push(Heading { is_object: keyword == "o", name, start: model.triangles.size })
    } else if keyword == "surf" or keyword == "call" {
      // A free-form surface, or another file's contents, would be missing from the picture.
      fail Fault.not_faces
    }
  })

  model
}

// A corner is `point`, `point/texture` or `point/texture/normal`. Points count from 1, or back from
// the latest if the number is negative.
fn read_face(edit words: Words, point_count: Size, edit face: List<u32>) {
  claim if succeeds {
    face.size >= 3 and every index in face { index < point_count }
  }

  face.clear()
  loop {
    corner = words.next()
    if corner.is_empty() or corner[0] == '#' { break }
    number = corner[..corner.find_or_end('/')].to_int() else fail Fault.bad_face
    if number == 0 or number > point_count or number < -point_count { fail Fault.bad_face }
    face.push(u32(if number > 0 { number - 1 } else { point_count + number }))
  }

  if face.size < 3 { fail Fault.bad_face }
}

// In a file that has objects, groups only divide an object's faces, and needn't be closed.
fn Model.triangles_by_part(self, file_name: Str) -> Map<Text, List<Triangle>> {
  has_objects = @headings.any(heading => heading.is_object)
  headings = [Heading { is_object: has_objects, name: "", start: 0 }]
    + @headings.filter(heading => heading.is_object == has_objects)

  var parts = Map<Text, List<Triangle>>()
  for at, heading in headings {
    end = headings.get(at + 1)?.start else @triangles.size
    if end == heading.start { continue }
    name: Str = if heading.name.is_empty() { file_name } else { heading.name }
    parts.get_or_insert(name, []).extend(@triangles[heading.start..end])
  }

  parts
}
