import ./shapes { as_obj, box, point }

const corners = "v 0 0 0\nv 1 0 0\nv 0 1 0\nv 0 0 1\n"
const half = "f 1 3 2\nf 1 2 4\n"
const other_half = "f 2 3 4\nf 1 4 3\n"
const solid = half + other_half

fn summary(text: Str) -> Text {
  parts = read_parts(text, "file") catch problem { return problem.message() }
  parts.map(part => "{part.name}={part.mesh.triangles.size}").join(", ")
}

test "parts are named by objects, or else by groups, or else by the file" {
  expect summary("{corners}{solid}") == "file=4"
  expect summary("{corners}g a\n{solid}g left wheel \n{solid}") == "a=4, left wheel=4"
  expect summary("{corners}o a\ng top\n{half}g bottom\n{other_half}") == "a=4"
  expect summary("{corners}{solid}o empty\no a\n{solid}") == "file=4, a=4"
}

test "a name that comes again continues its part" {
  expect summary("{corners}o a\n{half}o b\n{solid}o a\n{other_half}") == "a=4, b=4"
}

test "the forms that exporters write are read" {
  text = "\u{feff}v 0 0 0 1\r\n# note\r\n\tv 2e0 0 0\r\nv 0 +2 0\nv 0 0 2.\nvn 0 0 1\nusemtl x\n"
    + "f 1/1 3/1 2/1\r\nf 1//1 2//1 4//1 # note\nf -3/1/1 -2/1/1 -1/1/1\nf  1  4  3"
  expect read_parts(text, "file")[0].mesh.center() == point(1.0, 1.0, 1.0)
}

test "a bad point is refused with its line" {
  line = each("v 1 2", "v 1 2 x", "v nan 0 0", "v inf 0 0", "v 1e39 0 0")
  expect read_parts("{corners}{line}", "file") fails BadFile.at_line(5, :bad_point)
}

test "a bad face is refused with its line" {
  line = each("f 1 2", "f 0 1 2", "f 1 2 5", "f -5 1 2", "f 1 2 x", "f 1 2 -9223372036854775808")
  expect read_parts("{corners}{line}", "file") fails BadFile.at_line(5, :bad_face)
}

test "a face that crosses itself is refused with its line" {
  points = "v 0 0 0\nv 6 0 0\nv 6 6 0\nv 8 6 0\nv 9 5 0\nv 9 4 0\nv 8 3 0\nv 0 3 0\n"
  expect read_parts("{points}f 1 2 3 4 5 6 7 8", "file") fails BadFile.at_line(9, :tangled_face)
}

test "a free-form surface is refused, and not left out" {
  hood =
    "o hood\ncstype bspline\ndeg 1 1\nsurf 0 1 0 1 1 2 3 4\nparm u 0 0 1 1\nparm v 0 0 1 1\nend\n"
  expect summary("{corners}o valve\n{solid}{hood}")
    == "line 13: only faces can be drawn, so export it as one file of polygons"
}

// The format's other statements. Only these two add a surface: `call` reads another file.
const adds_surface = "surf call"

const adds_none =
  "vt vn vp p l curv curv2 cstype deg bmat step parm trim hole scrv sp end con s mg "
    + "bevel c_interp d_interp lod usemtl mtllib usemap maplib shadow_obj trace_obj ctech stech csh"

test "a statement is passed over just if it adds no surface" {
  for keyword in adds_none.words() {
    expect summary("{corners}{solid}{keyword} 1 2 3") == "file=4"
  }

  for keyword in adds_surface.words() {
    expect summary("{corners}{solid}{keyword} 1 2 3").starts_with("line 9: only faces")
  }
}

// What comes after a word of a `v` or an `f` line.
table Gap   | text: Str {
  space     | " "
  wrap      | "\\\n"
  wrap_crlf | "\\\r\n"
  padded    | " \\\n\t"
  twice     | "\\\n\\\r\n"
}

// None of these carries a statement on to the line after it.
table LineEnd  | text: Str {
  plain        | "\n"
  crlf         | "\r\n"
  comment      | " # C:\\\n"
  into_blank   | "\\\n\n"
  into_comment | " \\\r\n# C:\\\r\n"
  comment_line | "\n#v 1 \\\n"
  normal_line  | "\nvn 0 0 \\\n"
  group_line   | "\ng left\\\r\n"
  bare_line    | "\n\\\n"
}

data Layout { gaps: [Gap; 3], ending: LineEnd }

// The solid, as an object, with each statement laid out in its own way.
fn laid_out(layouts: [Layout; 8]) -> Text {
  var text = "o a\n"
  for at, line in "{corners}{solid}".trim().lines() {
    (gaps, ending) = (layouts[at].gaps, layouts[at].ending)
    for place, word in line.words().list() {
      text.add(word + if place < 3 { gaps[place].text } else { ending.text })
    }
  }

  text
}

test "however its lines are wrapped, a file has the same parts" (layouts: [Layout; 8]) {
  expect read_parts(laid_out(layouts), "file") == read_parts("o a\n{corners}{solid}", "file")
}

test "a fault is at the line where its statement began" (layouts: [Layout; 8], gap: Gap) {
  before = laid_out(layouts)
  line = before.count("\n") + 1
  bad_point = "{before}v 1{gap.text}2\n3"
  expect read_parts("{bad_point}\n{half}", "file") fails BadFile.at_line(line, :bad_point)
  expect read_parts(bad_point, "file") fails BadFile.cut_short(some(line))
  expect read_parts("{before}f 1 2{gap.text}9", "file") fails BadFile.at_line(line, :bad_face)
}

test "a backslash that ends the file is a space" {
  expect summary("{corners}{solid.trim()}\\{each("", "\n", "\r\n", "\n\\")}") == "file=4"
}

test "a backslash continues nothing unless it ends a point's or a face's line" {
  expect summary("o a\\\n{corners}{solid}") == "a\\=4"
  expect read_parts("v 0 0 \\ \n0", "file") fails BadFile.at_line(1, :bad_point)
}

test "an open part and an empty file are refused" {
  expect summary("{corners}o lid\n{half}")
    == "lid isn't closed: there's a hole or a flipped face at the edge from 0,0,0 to 0,1,0"
  expect summary(corners) == "there are no faces in it"
}

test "cut at any byte, a file is refused unless it has all of each part whose points it began" {
  parts = [1.0, 2.5, -30.0].map(z => box("at {z}", point(-0.25, 0.5, z), point(1.75, 2.0, z + 1.0)))
  whole = as_obj(parts).replace("\n", each("\n", "\r\n"))
  for size in 0..=whole.size {
    keywords = whole[..size].lines().map(line => line.first_bytes(1))
    found = read_parts(whole[..size], "file") catch problem {
      is_among_points = keywords.has("f") and keywords.last() == "v"
      expect problem.message().contains("cut short") == is_among_points
      continue
    }

    expect found == parts[..keywords.count(keyword => keyword == "v").ceil_div(8)]
  }
}

table Statement | text: Str          | uses_points: Bool {
  point         | "v 1 2 3"          | false
  wrapped_point | "\tv 1 2 3 \\\nf"  | false
  faces         | "f 1 2 3\nf 3 2 1" | true
  line          | "l 1 -1"           | true
  dot           | "  p -1"           | true
  curve         | "curv 0 1 1 2"     | true
  flat_curve    | "curv2 1 2"        | false
  normal        | "vn 0 0 1"         | false
  texture       | "vt 0 0"           | false
  object        | "o last"           | false
  group         | "g"                | false
  comment       | "# f 1 2 3"        | false
}

test "a file is cut short just if nothing that uses points follows its last one" (
  tail: List<Statement>,
) {
  text = "{corners}{solid}{tail.map(statement => statement.text).join("\n")}"
  last = tail.last_where(statement => statement.uses_points or statement is :point | :wrapped_point)
  if last is some(statement) and not statement.uses_points {
    expect summary(text).contains("cut short")
  } else {
    expect summary(text).starts_with("file=")
  }
}

test "a bad point is the fault that's reported, and the file's ending only adds to it" {
  bad_point = "line 2: a point needs three numbers between -1e38 and 1e38"
  start = "v 0 0 0\nv 1\nv x\nf 1 2 9\nsurf\n"
  expect summary(start) == bad_point
  expect summary("{start}v 0 0 0\n") == "{bad_point}, and the file seems cut short"
}

test "damaged text is read or refused, without a panic" (changes: List<(u8, u8)>, size: u8) {
  var text = copy "{corners}o a\ng b\n{solid}f 1/1 2 3 4\nf -1 3 2 1\n".bytes
  for (at, byte) in changes { text[Int(at) % text.size] = byte }
  text.truncate(text.size - Int(size) % text.size)
  _ = read_parts(text, "file") catch _ { [] }
}
