// These tests run the real main on a simulated machine.
import server/scenarios {
  CommandResult, check_all_or_nothing, read_file, read_file_bytes, run_command,
}
import ./png_reader
import ./shapes { as_obj, box, point }

fn valve() -> Text {
  as_obj([box("valve", point(-2.0, -2.0, 10.0), point(2.0, 2.0, 11.0))])
}

fn with_tool(scene: fn()) {
  lid = as_obj([box("lid", point(-2.0, -2.0, 5.0), point(2.0, 2.0, 5.5))])
  inside = valve()
  scenarios.run(
    main,
    autostart: false,
    files: [
      ("valve.obj", inside),
      ("lid.obj", lid),
      ("bad.STL", lid),
      ("bad.obj", "v 0 0 0\nf 1 2 3\n"),
    ],
    scene,
  )
}

const lens = "--up 0,-1,0 --fov 90 --width 30 --height 20"
const usual = "valve.obj lid.obj --find valve --eye 0,0,0 {lens}"

fn refusal(exit_code: u8, message: Str) -> CommandResult {
  CommandResult { exit_code, stderr: "cutaway: {message}\n" }
}

test "it writes the picture and prints the list" with scenarios {
  with_tool(() => {
    expect run_command("{usual} -o a.png") == CommandResult { stdout: "cut\t64\tlid\n" }
    picture = png_reader.decode(read_file_bytes("a.png") else panic("there's no picture"))
    expect picture.width == 30 and picture.height == 20
    amber = picture.cells.count(
      color => color.red > color.green and Int(color.green) > Int(color.blue) + 30
    )
    expect amber == 4 * 4
  })
}

test "what can't be drawn is refused, and no picture is written" with scenarios {
  with_tool(() => {
    for (arguments, message) in [
      ("bad.obj {usual}", "bad.obj: line 2: a face needs three or more of the points above it"),
      ("bad.STL {usual}", "bad.STL: it's damaged or cut short, or isn't STL"),
      ("lid.obj {usual}", "lid.obj: an earlier file has a part named lid too"),
      ("valve.obj lid.obj --find pump --eye 0,0,0", "no part is named pump. Try valve, lid"),
      ("valve.obj lid.obj --find VAL --eye 0,0,0", "no part is named VAL. Try valve"),
      ("{usual} --uncuttable hose", "no part is named hose. Try valve, lid"),
      ("{usual} --look-at 0,0,-1", "valve covers no pixel of the picture from this viewpoint"),
      ("{usual} --look-at 0,0,0", "the eye is at the point that it looks at"),
      ("valve.obj --find valve --eye 1,1,10.2", "the eye is inside valve, or right against it"),
    ] {
      expect run_command("{arguments} -o a.png") == refusal(1, message)
      expect read_file_bytes("a.png") is none
    }
  })
}

test "a wrong option is refused" with scenarios {
  with_tool(() => {
    for wrong in ["1,2", "1,2,nan", "0,0,0 --taper 0", "0,0,0 --fov nan", "0,0,0 --width 8193"] {
      expect run_command("valve.obj --find valve -o a.png --eye {wrong}").exit_code == 2
    }

    expect run_command("--help").stdout.contains("usage")
  })
}

test "a file that can't be read or written is reported, with no list" with scenarios {
  with_tool(() => {
    expect run_command("x.obj {usual} -o a.png") == refusal(2, "x.obj: no such file or folder")
    expect run_command("{usual} -o x/a.png")
      == refusal(3, "the picture wasn't written: x/a.png: no such file or folder")
  })
}

test "the picture never overwrites a mesh" with scenarios {
  with_tool(() => {
    expect run_command("{usual} -o ./valve.obj")
      == refusal(2, "the picture would overwrite valve.obj")
    expect read_file("valve.obj") == valve()
  })
}

test "it doesn't overwrite a later mesh either" with scenarios {
  with_tool(() => {
    before = read_file("lid.obj")
    for after in ["", "bad.obj"] {
      expect run_command("{usual} {after} -o lid.obj")
        == refusal(2, "the picture would overwrite lid.obj")
      expect read_file("lid.obj") == before
    }
  })
}

test "whatever fails, the picture is whole or isn't there" with scenarios {
  with_tool(() => check_all_or_nothing("{usual} -o a.png"))
}
