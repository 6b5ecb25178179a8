// Reads parts from Wavefront OBJ. Only the shapes matter, so normals and materials are passed over.
import parallel
import ./mesh { Part, Point, Triangle }
import ./polygon
import ./reading { BadFile, Fault, Words }

// An `o` or a `g` line, which names the triangles from `start` on.
type Heading { is_object: Bool, name: Text, start: Size }

type Model {
  points: List<Point> = [],
  triangles: List<Triangle> = [],
  headings: List<Heading> = [],
}

// Faces that nothing names belong to a part called `file_name`.
pub fn read_parts(text: [u8], file_name: Str) -> List<Part> {
  model = read_model(text)
  groups = model.triangles_by_part(file_name).entry_list()
  parallel.map(groups, group => reading.closed_part(group.key, model.points, group.value))
}

// A `line` is any statement that uses points and has no surface. A `foreign` one is a free-form
// surface or another file's contents, which would be missing from the picture.
type Kind = point | face | object | group | line | foreign | other

table kind_of(keyword: [u8]) -> Kind {
  "v"                  => :point
  "f"                  => :face
  "o"                  => :object
  "g"                  => :group
  "l" or "p" or "curv" => :line
  "surf" or "call"     => :foreign
  else                 => :other
}

// How the file would end if it stopped here. It's cut short if it has faces, but nothing that could
// use a point comes after the last one.
type Ending = before_faces | whole | cut_short

table ending_after(ending: Ending, kind: Kind) -> Ending {
  _          | :face  => :whole
  :whole     | :point => :cut_short
  :cut_short | :line  => :whole
  _          | _      => ending
}

fn read_model(text: [u8]) -> Model {
  var model = Model {}, face = List<u32>(), ending = Ending.before_faces
  var bad_point_line: Int? = none
  reading.each_statement(text, wrappable: ["v", "f"], (line_number, edit words) => {
    kind = kind_of(words.next())
    ending = ending_after(ending, kind)

    // A cut often falls in the middle of a point. So after a bad one, the rest of the file is
    // skimmed to see how it ends.
    if bad_point_line is not none { return }

    match kind {
      :point => if words.next_point() is some(point) {
        model.points.push(point)
      } else {
        bad_point_line = line_number
      }
      :face => {
        read_face(edit words, model.points.size, edit face)
        polygon.triangulate(model.points, face, edit model.triangles) catch _ {
          fail Fault.tangled_face
        }
      }
      :object | :group => {
        name = words.rest.trim().utf8() else fail Fault.bad_name
        start = model.triangles.size
        model.headings.push(Heading { is_object: kind is :object, name, start })
      }
      :foreign => fail Fault.not_faces
      :line | :other => {}
    }
  })

  if bad_point_line is none and model.triangles.is_empty() { fail BadFile.no_faces }
  if ending is :cut_short { fail BadFile.cut_short(bad_point_line) }
  if bad_point_line is some(number) { fail BadFile.at_line(number, :bad_point) }
  model
}

// A corner is `point`, `point/texture` or `point/texture/normal`. Points count from 1, or back from
// the latest if the number is negative.
fn read_face(edit words: Words, point_count: Size, edit face: List<u32>) {
  claim if succeeds {
    face.size >= 3 and every index in face { index < point_count }
  }

  face.clear()
  loop {
    corner = words.next()
    if corner.is_empty() or corner[0] == '#' { break }
    number = corner[..corner.find_or_end('/')].to_int() else fail Fault.bad_face
    if number == 0 or number > point_count or number < -point_count { fail Fault.bad_face }
    face.push(u32(if number > 0 { number - 1 } else { point_count + number }))
  }

  if face.size < 3 { fail Fault.bad_face }
}

// In a file that has objects, groups only divide an object's faces, and needn't be closed.
fn Model.triangles_by_part(self, file_name: Str) -> Map<Text, List<Triangle>> {
  has_objects = @headings.any(heading => heading.is_object)
  headings = [Heading { is_object: has_objects, name: "", start: 0 }]
    + @headings.filter(heading => heading.is_object == has_objects)

  var parts = Map<Text, List<Triangle>>()
  for at, heading in headings {
    end = headings.get(at + 1)?.start else @triangles.size
    if end == heading.start { continue }
    name: Str = if heading.name.is_empty() { file_name } else { heading.name }
    parts.get_or_insert(name, []).extend(@triangles[heading.start..end])
  }

  parts
}
