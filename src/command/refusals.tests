// The options, names, views and files that the command refuses, and in what order. meshes.tests has
// the faults in a mesh, and saving.tests those in the picture's name.
import server/scenarios { read_file_bytes, run_command, write_file }
import ../main { with_tool }
import ../shapes { as_obj, slab, valve }
import ./helpers { layers, named_as_mesh, refusal, run_on, usual, valve_and_hood }

test "a wrong option is refused" with scenarios {
  with_tool(() => {
    for wrong in ["1,2", "1,2,nan", "0,0,0 --taper 0", "0,0,0 --fov nan", "0,0,0 --width 8193"] {
      expect run_command("valve.obj --find valve -o a.png --eye {wrong}").exit_code == 2
    }

    help = run_command("--help").stdout
    expect help.contains("usage") and help.lines().all(line => line.count("repeated") <= 1)
  })
}

test "what can't be drawn is refused, and no picture is written" with scenarios {
  with_tool(() => {
    for (arguments, message) in [
      ("bad.obj {usual}", "bad.obj: line 2: a face needs three or more of the points above it"),
      ("bad.STL {usual}", "bad.STL: it's damaged or cut short, or isn't STL"),
      ("lid.obj {usual}", "lid.obj: an earlier file has a part named lid too"),
      ("valve.obj lid.obj --find pump --eye 0,0,0", "no part is named pump. Try valve, lid"),
      ("valve.obj lid.obj --find VAL --eye 0,0,0", "no part is named VAL. Try valve"),
      ("{usual} --uncuttable hose", "no part is named hose. Try valve, lid"),
      ("{usual} --look-at 0,0,-1", "valve covers no pixel of the picture from this viewpoint"),
      ("{usual} --look-at 0,0,0", "the eye is at the point that it looks at"),
      ("valve.obj --find valve --eye 1,1,10.2", "the eye is inside valve, or right against it"),
    ] {
      expect run_command("{arguments} -o a.png") == refusal(1, message)
      expect read_file_bytes("a.png") is none
    }
  })
}

test "a pattern that matches no part is refused, and no picture is written" with scenarios {
  with_tool(() => {
    write_file("hood.obj", as_obj(layers()[..1]))
    for typo in ["hoo?", "Hood", "hoo", "*.obj", "nut-*"] {
      expect run_command("{usual} hood.obj --steps --without lid --without {typo} -o a.png")
        == refusal(1, "no part matches --without '{typo}'")
      expect read_file_bytes("a.png") is none
    }
  })
}

test "an eye that's inside another part is refused with that part's name" with scenarios {
  with_tool(() => {
    write_file("cab.obj", as_obj([slab("cab", 2.0, 2.0, -2.0, 2.0)]))
    expect run_on(valve_and_hood(), "cab.obj --steps")
      == refusal(1, "the eye is inside cab, or right against it")
  })
}

test "a file that can't be read or written is reported, with no list" with scenarios {
  with_tool(() => {
    expect run_command("x.obj {usual} -o a.png") == refusal(2, "x.obj: no such file or folder")
    expect run_command("{usual} -o x/a.png")
      == refusal(3, "the picture wasn't written: x/a.png: no such file or folder")
  })
}

// Each command has one fault fewer than the one before it.
test "of several faults, the one that's met first is reported" with scenarios {
  with_tool(() => {
    write_file("valve.txt", as_obj([valve()]))
    (pattern, spared, view) =
      ("--without nut-*", "--uncuttable hose", "--eye 0,0,0 --look-at 0,0,0")
    names = "--find VAL {pattern} {spared} {view}"
    for (arguments, expected) in [
      ("bad.obj {names} -o bad.obj", named_as_mesh("bad.obj")),
      ("bad.obj {names} -o ./valve.txt", refusal(2, "the picture would overwrite valve.txt")),
      (
        "bad.STL {names} -o x/a.png",
        refusal(1, "bad.STL: it's damaged or cut short, or isn't STL"),
      ),
      ("{names} -o x/a.png", refusal(1, "no part is named VAL. Try valve")),
      (
        "--find valve {pattern} {spared} {view} -o x/a.png",
        refusal(1, "no part matches --without 'nut-*'"),
      ),
      ("--find valve {spared} {view} -o x/a.png", refusal(1, "no part is named hose. Try valve")),
      ("--find valve {view} -o x/a.png", refusal(1, "the eye is at the point that it looks at")),
    ] {
      expect run_command("valve.txt {arguments}") == expected
    }
  })
}
