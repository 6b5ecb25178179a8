// What --steps prints, draws and warns of.
import random
import server/scenarios { CommandResult, run_command, write_file }
import ../main { with_tool }
import ../mesh { Part }
import ../shapes { as_obj, box, point, slab, valve }
import ./helpers { is_amber, lines_for, picture_in, roomy_view, run_on, usual }

const out_of_picture =
  "cutaway: valve runs out of the picture, so the steps count only what's in it"

// A valve of 6 by 6 pixels, and then these parts.
fn valve_then(others: [Part]) -> List<Part> { [slab("valve", 3.0, 3.0, 10.0, 11.0)] + others }

test "the steps name what hides the part, and not what's only cut or is behind it" with scenarios {
  with_tool(() => {
    parts = [
      box("engine", point(-7.2, -7.2, 12.0), point(7.2, 7.2, 13.0)),
      box("shield", point(-3.5, -3.5, 7.0), point(0.7, 3.5, 7.1)),
      box("hood", point(-4.5, -4.0, 5.0), point(4.5, 4.0, 5.1)),
      box("tire", point(1.8, -1.2, 3.0), point(3.3, 1.2, 3.1)),
    ]

    expect lines_for(valve_then(parts), "--steps") == [
      "cut 176 hood",
      "cut 40 tire",
      "sight 36 0 valve",
      "step 1 36 33 hood",
      "step 2 24 100 shield",
    ]
    expect lines_for(valve_then(parts), "") == ["cut 176 hood", "cut 40 tire"]
  })
}

test "the steps are the same whatever is uncuttable, and at any taper" with scenarios {
  with_tool(() => {
    parts = [
      box("fuel-line", point(-8.0, 0.0, 8.0), point(8.0, 0.8, 8.1)),
      box("cable", point(-7.0, 2.8, 7.0), point(7.0, 3.5, 7.1)),
      box("shield", point(-3.0, -3.0, 6.0), point(3.0, 3.0, 6.1)),
      box("hood", point(-4.8, -3.2, 4.0), point(4.8, 3.2, 4.1)),
    ]

    uncuttable = "--uncuttable fuel-line --uncuttable cable --uncuttable hood"
    lines = lines_for(valve_then(parts), "--steps --list-hidden {uncuttable} --taper 40")
    expect lines == [
      "cut 100 shield",
      "outlined 384 hood",
      "outlined 0 fuel-line",
      "sight 36 0 valve",
      "step 1 36 0 hood",
      "step 2 36 83 shield",
      "step 3 6 100 fuel-line",
    ]
    expect lines_for(valve_then(parts), "--steps")[1..] == lines[3..]
  })
}

test "two parts that cover each other share a step" with scenarios {
  with_tool(() => {
    parts = [
      box("guard", point(-3.6, 0.9, 9.0), point(3.6, 3.6, 9.1)),
      box("hose", point(-2.4, -0.6, 6.0), point(0.0, 1.2, 6.1)),
      box("hose", point(0.0, -0.8, 8.0), point(3.2, 1.6, 8.1)),
      box("bracket", point(-1.4, -2.8, 7.0), point(1.4, 2.8, 7.1)),
      box("hood", point(-4.8, -3.2, 4.0), point(4.8, 3.2, 4.1)),
    ]

    expect lines_for(valve_then(parts), "--steps") == [
      "cut 276 hood",
      "sight 36 0 valve",
      "step 1 36 11 hood",
      "step 2 18 66 hose",
      "step 2 24 66 bracket",
      "step 3 12 100 guard",
    ]
  })
}

test "so does a ring of three, and only a part's nearest surface can be covered" with scenarios {
  with_tool(() => {
    parts = [
      box("hood", point(-4.8, -3.2, 4.0), point(4.8, 3.2, 4.1)),
      box("a", point(-1.8, -1.8, 6.0), point(-0.6, -0.6, 6.1)),
      box("a", point(0.8, 0.8, 8.0), point(2.4, 2.4, 8.1)),
      box("b", point(-2.4, -2.4, 8.0), point(-0.8, -0.8, 8.1)),
      box("b", point(0.6, -1.8, 6.0), point(1.8, -0.6, 6.1)),
      box("c", point(0.8, -2.4, 8.0), point(2.4, -0.8, 8.1)),
      box("c", point(0.6, 0.6, 6.0), point(1.8, 1.8, 6.1)),
      box("pipe", point(-2.1, 0.0, 7.0), point(-0.7, 2.1, 7.1)),
      box("clamp", point(-1.8, 0.6, 6.0), point(-0.6, 1.2, 6.1)),
      box("clamp", point(-2.4, 0.8, 8.0), point(-0.8, 1.6, 8.1)),
    ]

    expect lines_for(valve_then(parts), "--steps") == [
      "cut 276 hood", "sight 36 0 valve", "step 1 36 50 hood", "step 2 8 83 a", "step 2 8 83 b",
      "step 2 8 83 c", "step 3 2 83 clamp", "step 4 6 100 pipe",
    ]
  })
}

test "of the steps that could go next, the one that hides most goes first" with scenarios {
  with_tool(() => {
    parts = [
      box("right", point(1.2, -1.8, 6.0), point(3.6, 1.8, 6.1)),
      box("left", point(-3.0, -1.5, 5.0), point(-1.0, 1.5, 5.1)),
      box("cover", point(-1.6, -2.4, 8.0), point(0.8, 2.4, 8.1)),
      box("cover", point(-4.8, 3.2, 8.0), point(4.8, 4.8, 8.1)),
      box("strap", point(0.5, -1.5, 5.0), point(1.0, 1.5, 5.1)),
      box("strap", point(-3.0, 2.0, 5.0), point(3.0, 3.0, 5.1)),
      box("hood", point(-4.8, -3.2, 4.0), point(4.8, 3.2, 4.1)),
      box("bolt", point(-1.35, 0.0, 4.5), point(-0.9, 0.45, 4.6)),
    ]

    expect lines_for(valve_then(parts), "--steps") == [
      "cut 276 hood", "sight 36 0 valve", "step 1 36 0 hood", "step 2 18 50 cover",
      "step 3 6 66 right", "step 4 6 83 strap", "step 5 1 83 bolt", "step 6 6 100 left",
    ]
  })
}

test "flush parts don't cover each other, and one that's flush with the valve isn't in the way"
    with scenarios {
  with_tool(() => {
    parts = [
      box("label", point(-0.6, -0.6, 6.0), point(0.6, 0.6, 6.1)),
      box("panel", point(-2.4, -2.4, 6.0), point(2.4, 1.2, 6.5)),
      box("gasket", point(-4.0, -4.0, 10.0), point(4.0, 4.0, 10.5)),
      box("hood", point(-4.8, -3.2, 4.0), point(4.8, 3.2, 4.1)),
    ]

    expect lines_for(valve_then(parts), "--steps") == [
      "cut 276 hood", "sight 36 0 valve", "step 1 36 16 hood", "step 2 30 88 panel",
      "step 3 4 100 label",
    ]
  })
}

test "with nothing in the way, there's just the sight line" with scenarios {
  with_tool(() => {
    parts = [
      box("engine", point(-7.2, -7.2, 12.0), point(7.2, 7.2, 13.0)),
      box("tire", point(1.8, -1.2, 3.0), point(3.3, 1.2, 3.1)),
    ]

    expect lines_for(valve_then(parts), "--steps") == ["cut 40 tire", "sight 36 100 valve"]
  })
}

test "--steps adds a balloon to the picture, and leaves the list and the amber as they were"
    with scenarios {
  with_tool(() => {
    command = "valve.obj lid.obj --find valve {roomy_view}"
    (plain, numbered) =
      (run_command("{command} -o a.png"), run_command("{command} --steps -o b.png"))
    expect numbered
      == CommandResult { stdout: "{plain.stdout}sight\t144\t0\tvalve\nstep\t1\t144\t100\tlid\n" }

    (before, after) = (picture_in("a.png").cells, picture_in("b.png").cells)
    expect before.count(color => color.blue == 255) == 0
    expect 120 < after.count(color => color.blue == 255) < 200
    expect before.map(is_amber) == after.map(is_amber)
  })
}

test "a part with no room for its balloon is counted on standard error, and still has its step"
    with scenarios {
  with_tool(() => {
    expect run_command("{usual} --steps -o a.png") == CommandResult {
      stdout: "cut\t64\tlid\nsight\t16\t0\tvalve\nstep\t1\t16\t100\tlid\n",
      stderr: "cutaway: 1 part has no balloon, for lack of room\n",
    }

    write_file("shim.obj", as_obj([slab("shim", 1.0, 1.0, 7.0, 8.0)]))
    expect run_command("{usual} shim.obj --steps -o a.png").stderr
      == "cutaway: 2 parts have no balloon, for lack of room\n"
  })
}

test "the steps warn if some of the part is out of the picture" with scenarios {
  with_tool(() => {
    parts = [
      slab("valve", 3.0, 2.0, 10.0, 12.0),
      box("valve", point(30.0, -2.0, 10.0), point(33.0, 2.0, 12.0)),
      slab("hood", 2.5, 2.0, 5.0, 5.5),
      box("fuel-line", point(23.0, 0.0, 8.0), point(28.0, 0.8, 8.5)),
    ]

    expect run_on(as_obj(parts), "--look-at 0,0,10 --steps") == CommandResult {
      stdout: "cut\t80\thood\nsight\t24\t0\tvalve\nstep\t1\t24\t100\thood\n",
      stderr: "{out_of_picture}\ncutaway: 1 part has no balloon, for lack of room\n",
    }

    expect run_on(as_obj(parts), "--look-at 0,0,10") == CommandResult { stdout: "cut\t80\thood\n" }
  })
}

// The picture takes in x up to 1.5 z, and y up to z. The corners are whole numbers, so many are
// just on its edge. The floor always runs out of it, and so does a point of the valve's that no
// face uses.
test "the warning comes just with --steps, and just if a corner is out of the picture"
    with scenarios {
  var rng = random.new(each(0..100))
  low = point(F64(rng.below(21) - 11), F64(rng.below(15) - 8), [-6.0, 4.0, 6.0, 8.0][rng.below(4)])
  piece = box("valve", low, low + 2.0)
  is_out = piece.mesh.points.any(at => at.x.abs() > 1.5 * at.z or at.y.abs() > at.z)
  parts = [slab("floor", 90.0, 90.0, 30.0, 31.0), piece, valve()]
  with_tool(() => {
    text = as_obj(parts) + "v 0 0 -9\np -1\n"
    expect run_on(text, "--look-at 0,0,1") == CommandResult {}
    ran = run_on(text, "--look-at 0,0,1 --steps")
    expect ran.exit_code == 0 and ran.stderr == if is_out { "{out_of_picture}\n" } else { "" }
  })
}
