// Where the command saves its picture, and the files that it must never overwrite.
import server/scenarios {
  CommandResult, check_all_or_nothing, read_file, read_file_bytes, run_command, write_file,
}
import ../main { with_tool }
import ../shapes { as_obj, as_stl, slab, valve }
import ./helpers { layers, named_as_mesh, picture_in, refusal, small_view, usual }

table Extension | text: Str | is_mesh: Bool {
  obj           | ".obj"    | true
  stl           | ".stl"    | true
  obj_upper     | ".OBJ"    | true
  stl_mixed     | ".sTl"    | true
  png           | ".png"    | false
  longer        | ".objx"   | false
  shorter       | ".st"     | false
  no_dot        | "stl"     | false
  only_dot      | "."       | false
}

test "the picture never overwrites a mesh" with scenarios {
  with_tool(() => {
    expect run_command("{usual} -o ./valve.obj") == named_as_mesh("./valve.obj")
    expect read_file("valve.obj") == as_obj([valve()])

    write_file("valve.txt", as_obj([valve()]))
    expect run_command("valve.txt lid.obj --find valve {small_view} -o ./valve.txt")
      == refusal(2, "the picture would overwrite valve.txt")
    expect read_file("valve.txt") == as_obj([valve()])
  })
}

test "it doesn't overwrite a later mesh either" with scenarios {
  with_tool(() => {
    hood = as_obj(layers()[..1])
    write_file("hood", hood)
    for after in ["", "bad.obj"] {
      expect run_command("{usual} hood {after} -o hood")
        == refusal(2, "the picture would overwrite hood")
      expect read_file("hood") == hood
    }
  })
}

test "it doesn't overwrite a mesh whose parts are all left out" with scenarios {
  with_tool(() => {
    expect run_command("{usual} --without lid -o lid.obj") == named_as_mesh("lid.obj")
    write_file("hood", as_obj(layers()[..1]))
    expect run_command("{usual} hood --without hood -o hood")
      == refusal(2, "the picture would overwrite hood")
  })
}

test "a mesh that the shell put after -o is left alone" with scenarios {
  with_tool(() => {
    hood = as_stl(slab("hood", 2.5, 2.0, 5.0, 5.5).mesh)
    write_file("hood.stl", hood)
    write_file("valve.stl", as_stl(slab("valve", 3.0, 2.0, 10.0, 12.0).mesh))
    options = "--find valve {small_view}"
    expect run_command("{options} -o hood.stl valve.stl") == named_as_mesh("hood.stl")
    expect read_file("hood.stl") == hood
    expect run_command("{options} -o hood.stl.png hood.stl valve.stl")
      == CommandResult { stdout: "cut\t80\thood\n" }
    expect run_command("{usual} --steps -o New.OBJ") == named_as_mesh("New.OBJ")
    expect read_file_bytes("New.OBJ") is none
  })
}

test "just the names that end as a mesh's does are refused, whether or not the file exists"
    with scenarios {
  last = each(Extension.all)
  with_tool(() => {
    for stem in ["", "a", "./é.png", "a.obj", "a.STL"] {
      name = stem + last.text
      if name == "." { continue }
      for exists in [false, true] {
        if exists { write_file(name, "mine") }
        ran = run_command("{usual} -o {name}")
        if last.is_mesh {
          expect ran == named_as_mesh(name)
          expect if exists { read_file(name) == "mine" } else { read_file_bytes(name) is none }
        } else {
          expect ran == CommandResult { stdout: "cut\t64\tlid\n" }
          expect picture_in(name).width == 30
        }
      }
    }
  })
}

test "whatever fails, the picture is whole or isn't there" with scenarios {
  with_tool(() => check_all_or_nothing("{usual} -o a.png"))
}
