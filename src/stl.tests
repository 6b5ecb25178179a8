import ./mesh { Mesh }
import ./shapes { as_stl, box, point }

fn cube() -> Mesh {
  box("cube", point(0.0, 0.0, 0.0), point(1.0, 2.0, -0.5)).mesh
}

fn as_binary(mesh: Mesh) -> List<u8> {
  var file = copy "solid, but binary".pad_end(80).bytes
  file.put_le32(u32(mesh.triangles.size))
  for triangle in mesh.triangles {
    file.grow_by(12, 0)
    for corner in triangle {
      for axis in 0..3 {
        file.put_le32(F32(mesh.points[corner].component(axis)).bits())
      }
    }

    file.grow_by(2, 0)
  }

  file
}

test "both forms read back as the same mesh" {
  for file in [
    as_binary(cube()),
    as_stl(cube()).into_bytes(),
    as_stl(cube()).upper_ascii().into_bytes(),
  ] {
    expect read_part(file, "cube") == Part { name: "cube", mesh: cube() }
  }
}

test "a file that's cut short is refused" {
  file = each(as_binary(cube()), as_stl(cube()).into_bytes())
  for size in 0..file.size - " shape\n".size { expect read_part(file[..size], "cube") fails _ }
}

test "a number that isn't finite, and a facet with four corners, are refused" {
  var file = as_binary(cube())
  file.store_le32(96, each(0x7fc0_0000, 0x7f80_0000))
  expect read_part(file, "cube") fails BadFile.not_stl
  square = "solid\n" + "vertex 0 0 0\n".repeat(4) + "endloop\nendsolid\n"
  expect read_part(square, "square") fails BadFile.at_line(6, :bad_facet)
}

test "a file with no facets, or with a hole, is refused" {
  expect read_part(
    each(List.filled(84, u8(0)), copy "solid\nendsolid\n".bytes),
    "none",
  ) fails BadFile.no_faces
  var file = as_binary(cube())
  file.truncate(file.size - 50)
  file.store_le32(80, 11)
  expect read_part(file, "cube") fails BadFile.open_part("cube", _, _)
}
