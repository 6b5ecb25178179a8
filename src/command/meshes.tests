// The meshes that the command reads, and those that it refuses.
import server/scenarios { CommandResult, read_file_bytes, run_command, write_file }
import ../main { with_tool }
import ../shapes { as_obj, box, outline_of, point, slab }
import ./helpers { hose, layers, refusal, run_on, small_view, usual, valve_and_hood }

// A plate from depth 5 to 5.5. Its front and its back are each one face, which begins at `start`.
fn plate(outline: [(Int, Int)], start: Int) -> Text {
  prism((outline[start..] + outline[..start]).map(((x, y)) => (F64(x), F64(y))), 5.0, 5.5)
}

fn prism(outline: [(F64, F64)], near: F64, far: F64) -> Text {
  var text = "", size = outline.size
  for depth in [near, far] {
    for (x, y) in outline { text.add("v {x} {y} {depth}\n") }
  }

  text.add("f {List.filled_by(size, at => "{size - at}").join(" ")}\n")
  text.add("f {List.filled_by(size, at => "{size + at + 1}").join(" ")}\n")
  for at in 1..=size {
    next = at % size + 1
    text.add("f {at} {next} {size + next} {size + at}\n")
  }

  text
}

test "groups name the parts of a file with no objects, and a name may come again" with scenarios {
  with_tool(() => {
    parts = [
      box("clip", point(-2.1, -1.4, 7.0), point(-0.7, 1.4, 7.1)),
      slab("valve", 3.0, 2.0, 10.0, 12.0),
      hose("oil hose"),
      box("clip", point(1.4, -1.4, 7.0), point(2.1, 0.0, 7.1)),
    ]

    expect run_on(as_obj(parts).replace("o ", "g "), "--steps") == CommandResult {
      stdout: "cut\t10\tclip\ncut\t6\toil hose\n"
        + "sight\t24\t41\tvalve\nstep\t1\t10\t75\tclip\nstep\t2\t6\t100\toil hose\n",
      stderr: "cutaway: 2 parts have no balloon, for lack of room\n",
    }
  })
}

test "faces before the first object take the file's name, and a group doesn't split an object"
    with scenarios {
  with_tool(() => {
    var lines =
      as_obj([slab("hood", 2.5, 2.0, 5.0, 5.5), slab("valve", 3.0, 2.0, 10.0, 12.0)]).lines()
    lines.insert(lines.size - 6, "g sides")
    expect run_on(lines[1..].join("\n")) == CommandResult { stdout: "cut\t80\tmachine\n" }
  })
}

test "wrapped lines are read, and a fault in one is at its first line" with scenarios {
  with_tool(() => {
    write_file(
      "lid.obj",
      "# from C:\\models\\\no lid\nv -2 -2 \\\n  5\nv 2 -2 5 # see C:\\\nv 2 2 5\nv -2 2 5\n"
        + "v -2 -2 5.5\nv 2 -2 5.5\nv 2 2 5.5\nv -2 2 5.5\nf 4 3 \\\r\n 2 1\r\nf 5\\\n6 \\\n7 8\n"
        + "f 1 2 6 5\nf 2 3 7 6\nf 3 4 8 7\nf 4 1 5 8\n",
    )
    expect run_command("{usual} -o a.png") == CommandResult { stdout: "cut\t64\tlid\n" }

    write_file("lid.obj", "v 0 0 \\\n5\nv 1 0 5\nv 0 1 5\nf 1 2 \\\n9\n")
    expect run_command("{usual} -o a.png")
      == refusal(1, "lid.obj: line 5: a face needs three or more of the points above it")
  })
}

test "a plate is read if an edge to one hole passes through a corner of another" with scenarios {
  with_tool(() => {
    outline = outline_of(
      "1,2 -1,2 -3,-1 -4,-1 -4,1 -3,1 -3,-1 -1,2 -1,3 -5,-5 5,-5 5,5 -5,5 -5,-5 -1,3 1,3"
    )
    for start in 0..outline.size {
      write_file("plate.obj", plate(outline, start))
      expect run_command("valve.obj plate.obj --find valve --taper 80 {small_view} -o a.png")
        == CommandResult { stdout: "cut\t392\tplate\n" }
    }
  })
}

test "a zigzag fin hides the valve just where it is" with scenarios {
  with_tool(() => {
    line = List.filled_by(21, at => (0.6 * F64(at - 10), if at % 2 == 0 { -1.13 } else { 0.61 }))
    write_file("fin.obj", prism(line + line.reversed().map(((x, y)) => (x, y + 0.9)), 5.0, 5.01))
    write_file("valve.obj", as_obj([slab("valve", 3.0, 2.0, 10.0, 12.0)]))
    options = "--find valve --steps --uncuttable fin {small_view}"
    ran = run_command("valve.obj fin.obj {options} -o a.png")
    expect ran.exit_code == 0
    expect ran.stdout == "outlined\t44\tfin\nsight\t24\t50\tvalve\nstep\t1\t12\t100\tfin\n"
  })
}

test "a plate that crosses itself is refused" with scenarios {
  with_tool(() => {
    write_file("plate.obj", plate(outline_of("0,0 6,0 6,6 8,6 9,5 9,4 8,3 0,3"), 0))
    expect run_command("{usual} plate.obj -o a.png")
      == refusal(1, "plate.obj: line 17: the face crosses itself")
  })
}

test "an open part is refused, even if it's out of view" with scenarios {
  with_tool(() => {
    write_file("flap.obj", "v 0 0 -9\nv 1 0 -9\nv 0 1 -9\nf 1 2 3\n")
    reason = "there's a hole or a flipped face at the edge from 0,0,-9 to 1,0,-9"
    expect run_command("{usual} flap.obj -o a.png")
      == refusal(1, "flap.obj: flap isn't closed: {reason}")
    expect read_file_bytes("a.png") is none
  })
}

test "a file that ends among a part's points is refused, even if that part is left out"
    with scenarios {
  with_tool(() => {
    cut_short =
      valve_and_hood() + "o fuel-line\nv -4 0 8\nv 4 0 8\nv 4 0.8 8\nv -4 0.8 8\nv -4 0 8.5\n"
    for options in ["", "--without fuel-line", "--without *"] {
      expect run_on(cut_short, "--steps {options}")
        == refusal(1, "machine.obj: it's cut short, since no face follows its last point")
      expect read_file_bytes("a.png") is none
    }

    ran = run_on(valve_and_hood() + "o axis\nv 0 0 3\nv 0 0 20\nl -2 -1\ng\n# end\n", "--steps")
    expect ran.exit_code == 0
    expect ran.stdout == "cut\t80\thood\nsight\t24\t0\tvalve\nstep\t1\t24\t100\thood\n"
  })
}

test "a file that ends in the middle of a point is refused with that line, and as cut short"
    with scenarios {
  with_tool(() => {
    reason = "a point needs three numbers between -1e38 and 1e38, and the file seems cut short"
    expect run_on(valve_and_hood() + "o hose\nv -4 0 8\nv 4 0")
      == refusal(1, "machine.obj: line 45: {reason}")
  })
}

test "a name that an earlier file has is refused, even for another shape" with scenarios {
  with_tool(() => {
    write_file("spare.obj", as_obj([hose("hood")]))
    expect run_on(valve_and_hood(), "spare.obj")
      == refusal(1, "spare.obj: an earlier file has a part named hood too")
  })
}

test "a part that's left out is still read and checked" with scenarios {
  with_tool(() => {
    write_file("hood.obj", as_obj(layers()[..1]).lines()[..19].join("\n"))
    for (arguments, exit_code, reason) in [
      ("hood.obj --without hood", 1, "hood.obj: hood isn't closed"),
      ("bad.obj --without bad", 1, "bad.obj: line 2"),
      ("lid.obj --without lid", 1, "an earlier file has a part named lid too"),
      ("x.obj --without x", 2, "x.obj: no such file"),
    ] {
      ran = run_command("{usual} --steps {arguments} -o a.png")
      expect ran.exit_code == exit_code and ran.stdout == "" and ran.stderr.contains(reason)
      expect read_file_bytes("a.png") is none
    }
  })
}
