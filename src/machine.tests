import ./shapes { as_obj, box, point }

const solid = "v 0 0 0\nv 1 0 0\nv 0 1 0\nv 0 0 1\nf 1 3 2\nf 1 2 4\nf 2 3 4\nf 1 4 3\n"

// Two faces back to back are closed.
const sheet = "vertex 0 0 0\nvertex 1 0 0\nvertex 0 1 0\nendloop\n"
  + "vertex 0 0 0\nvertex 0 1 0\nvertex 1 0 0\nendloop\nendsolid\n"

test "a part with no name takes its file's, without the folder or the extension" {
  var machine = Machine.new()
  machine.add_file("cad/v1.2/oil.pump.STL", sheet)
  machine.add_file("cad.stl/lid", solid)
  machine.add_file("hose.obj", solid)
  expect machine.parts.map(part => part.name) == ["oil.pump", "lid", "hose"]
  expect machine.find("lid") == 1 and machine.find("Lid") is none
}

test "at most 20 names are suggested" {
  var machine = Machine.new()
  names = List.filled_by(22, at => "bolt{at}")
  parts = names.map(name => box(name, point(0.0, 0.0, 0.0), point(1.0, 1.0, 1.0)))
  machine.add_file("bolts.obj", as_obj(parts))
  expect machine.suggest("nut") == names[..20].join(", ") + " or 2 more"
  expect machine.suggest("T2") == "bolt2, bolt20, bolt21"
}
