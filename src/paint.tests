import ./camera { Camera }
import ./cutaway
import ./mesh { Part }
import ./shapes { box, point, straight_view }

// O is the opening's outline, | a line, # amber, / a wall, . paper and = any other part.
fn letter(color: Color) -> Str {
  if color == opening_red { return "O" }
  if color == ink { return "|" }
  if color == paper { return "." }
  if color.red <= color.green or color.red <= color.blue { return "=" }
  if Int(color.green) > Int(color.blue) + 30 { "#" } else { "/" }
}

fn middle_row(others: [Part]) -> Text {
  camera = Camera.new(straight_view())
  parts = [box("valve", point(-2.0, -2.0, 10.0), point(2.0, 2.0, 11.0))] + others
  picture = paint(cutaway.render(parts, 0, [], camera, 45.0).spots, camera.focal_length)
  picture.cells[10 * 30..][..30].map(color => letter(color)).join("")
}

test "the opening is outlined, and its walls have a line at their far edge" {
  panel = box("panel", point(-50.0, -50.0, 6.0), point(50.0, 50.0, 8.0))
  expect middle_row([panel]) == "======|OO/|..####..|/OO|======"
}

test "the opening's outline never covers the chosen part" {
  speck = box("speck", point(-0.5, -0.5, 5.0), point(0.5, 0.5, 5.1))
  expect middle_row([speck]) == ".............####............."
}

fn flat(nearness: F32) -> Sample { Sample { nearness, normal: Normal { x: 0, y: 0, z: -127 } } }

test "a step and a crease make a line, and a steep plane doesn't" {
  expect lines.is_line(flat(100.0), flat(100.0), flat(90.0), 100.0)
  expect not lines.is_line(flat(100.0), flat(90.0), flat(90.0), 100.0)
  expect not lines.is_line(flat(110.0), flat(100.0), flat(90.0), 100.0)
  folded = Sample { nearness: 100.0, normal: Normal { x: 90, y: 0, z: -90 } }
  expect lines.is_line(flat(100.0), flat(100.0), folded, 100.0)
}
