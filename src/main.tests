// These tests run the real main on a simulated machine. Those for its picture and its list are
// here, and command/ has a file for each other subject.
import random
import server/scenarios { CommandResult, run_command, write_file }
import ./mesh { Part }
import ./shapes { as_obj, box, point, slab, straight_view, valve }
import ./command/helpers {
  bytes_of, hose, is_amber, layers, lines_for, outcome, picture_in, roomy_view, small_view, usual,
}

// Starts the machine with a few meshes on its disk.
pub fn with_tool(scene: fn()) {
  lid = as_obj([box("lid", point(-2.0, -2.0, 5.0), point(2.0, 2.0, 5.5))])
  inside = as_obj([valve()])
  scenarios.run(
    main,
    autostart: false,
    files: [
      ("valve.obj", inside),
      ("lid.obj", lid),
      ("bad.STL", lid),
      ("bad.obj", "v 0 0 0\nf 1 2 3\n"),
    ],
    scene,
  )
}

// The left, top, right and bottom pixels of the amber in the picture that these options give.
fn amber_bounds(options: Str) -> (Int, Int, Int, Int) {
  expect run_command("valve.obj --find valve --width 30 --height 20 {options} -o a.png")
    == CommandResult {}
  picture = picture_in("a.png")
  var left = 30, top = 20, right = -1, bottom = -1
  for at, color in picture.cells {
    if not is_amber(color) { continue }
    (left, right) = (min(left, at % 30), max(right, at % 30))
    (top, bottom) = (min(top, at / 30), max(bottom, at / 30))
  }

  (left, top, right, bottom)
}

// These parts, and then a valve of 6 by 4 pixels.
fn then_valve(others: [Part]) -> List<Part> { others + [slab("valve", 3.0, 2.0, 10.0, 11.0)] }

fn bolts() -> List<Part> {
  [
    box("bolt-1", point(-2.1, -1.4, 7.0), point(-1.4, -0.7, 7.1)),
    box("bolt-22", point(-0.7, -1.4, 7.0), point(0.0, -0.7, 7.1)),
    box("bolt-", point(0.7, -1.4, 7.0), point(1.4, -0.7, 7.1)),
    box("eye-bolt-3", point(-2.1, 0.7, 7.0), point(-0.7, 1.4, 7.1)),
    box("Bolt-4", point(0.0, 0.7, 7.0), point(2.1, 1.4, 7.1)),
  ]
}

fn random_box(edit rng: random.Rng, name: Str) -> Part {
  low = point(4.0 * rng.float() - 4.0, 3.0 * rng.float() - 3.0, F64(5 + rng.below(7)))
  box(name, low, low + point(1.0 + 4.0 * rng.float(), 1.0 + 3.0 * rng.float(), 2.0 * rng.float()))
}

test "it writes the picture and prints the list" with scenarios {
  with_tool(() => {
    expect run_command("{usual} -o a.png") == CommandResult { stdout: "cut\t64\tlid\n" }
    picture = picture_in("a.png")
    expect picture.width == 30 and picture.height == 20
    expect picture.cells.count(is_amber) == 4 * 4
  })
}

test "the file has the pixels that were painted, with a taper of 25 unless one is given"
    with scenarios {
  with_tool(() => {
    // Its two pieces are far enough apart in depth to have a line between them.
    pieces = [
      box("frame", point(-9.0, -9.0, 4.0), point(9.0, 0.0, 4.5)),
      box("frame", point(-90.0, -90.0, 30.0), point(90.0, 90.0, 31.0)),
    ]
    write_file("frame.obj", as_obj(pieces))
    expect run_command("{usual} frame.obj -o a.png").exit_code == 0

    var machine = Machine.new()
    for name in ["valve.obj", "lid.obj", "frame.obj"] { machine.add_file(name, bytes_of(name)) }

    camera = Camera.new(straight_view())
    spots = cutaway.render(machine.parts, 0, [], camera, 25.0).spots
    expect picture_in("a.png") == paint.paint(spots, camera.focal_length)
  })
}

// The funnel reaches a part that's at half of the valve's depth 10 tan(taper) pixels from the
// valve. The lid's 64 pixels are the valve's 16, then 16, 4, 16, 8 and 4 at 1, 1.4, 2, 2.2 and 2.8
// away.
test "the taper sets how wide the window is" with scenarios {
  with_tool(() => {
    for (taper, lost) in [(5, 16), (7, 32), (10, 36), (12, 52), (14, 60), (17, 64)] {
      expect run_command("{usual} --taper {taper} -o a.png").stdout == "cut\t{lost}\tlid\n"
    }
  })
}

test "the eye, the point looked at, up and the field of view each move the part" with scenarios {
  with_tool(() => {
    expect amber_bounds("--eye 0,0,0 --up 0,-1,0 --fov 90") == (13, 8, 16, 11)
    expect amber_bounds("--eye 0,0,5 --up 0,-1,0 --fov 90") == (11, 6, 18, 13)
    expect amber_bounds("--eye 0,0,0 --up 0,-1,0 --fov 53.13") == (11, 6, 18, 13)
    expect amber_bounds("--eye 1,0,0 --look-at 1,0,1 --up 0,-1,0 --fov 90") == (12, 8, 15, 11)
    expect amber_bounds("--eye 1,0,0 --look-at 1,0,1 --up 1,0,0 --fov 90") == (13, 9, 16, 12)
  })
}

test "any part can be the one to find, and any others uncuttable" with scenarios {
  with_tool(() => {
    write_file("shim.obj", as_obj([box("shim", point(-1.0, -1.0, 7.0), point(1.0, 1.0, 8.0))]))
    for (options, list) in [
      ("--find lid", ""),
      ("--find valve", "cut\t64\tlid\n"),
      ("--find valve --uncuttable valve", "cut\t64\tlid\n"),
      ("--find valve --list-hidden", "cut\t64\tlid\ncut\t0\tshim\n"),
      ("--find valve --uncuttable shim --uncuttable lid", "outlined\t64\tlid\n"),
      ("--find valve --uncuttable shim --list-hidden", "cut\t64\tlid\noutlined\t0\tshim\n"),
    ] {
      expect run_command("shim.obj valve.obj lid.obj {options} {small_view} -o a.png")
        == CommandResult { stdout: list }
    }
  })
}

test "a part that's cut behind an outline is listed, unless a solid part hides it" with scenarios {
  with_tool(() => {
    inside = valve()
    (hood, shield) = (slab("hood", 3.2, 3.2, 4.0, 4.5), slab("shield", 3.0, 3.0, 6.0, 6.5))
    expect lines_for([inside, hood, shield], "--uncuttable hood")
      == ["outlined 256 hood", "cut 80 shield"]

    (shim, cage) = (slab("shim", 1.0, 1.0, 7.0, 8.0), slab("cage", 2.0, 2.0, 5.0, 5.2))
    options = "--uncuttable hood --uncuttable cage --list-hidden"
    expect lines_for([shim, shield, inside, cage, hood], options)
      == ["cut 80 shield", "outlined 256 hood", "cut 0 shim", "outlined 0 cage"]

    (strap, lid) = (slab("strap", 0.4, 3.2, 4.0, 4.2), slab("lid", 2.0, 2.0, 5.0, 5.5))
    expect lines_for([inside, strap, lid], "--uncuttable strap")
      == ["outlined 32 strap", "cut 64 lid"]

    post = box("post", point(1.5, -3.0, 5.0), point(2.0, 3.0, 5.2))
    expect lines_for(
      [inside, hood, post, shield],
      "--uncuttable hood --uncuttable post --list-hidden",
    ) == ["outlined 256 hood", "cut 72 shield"]
  })
}

// The shield's border is all on the panel's black edge, but for one pixel.
test "a thin shield behind a panel of its own size shades all of the valve" with scenarios {
  set_time_limit(120s)
  with_tool(() => {
    parts = [
      box("valve", point(-0.1, 0.3, -0.1), point(0.1, 0.5, 0.1)),
      box("panel", point(-0.5, 0.0, -0.4), point(0.5, 0.002, 0.4)),
      box("shield", point(-0.5, 0.002, -0.4), point(0.5, 0.004, 0.4)),
    ]

    write_file("shield.obj", as_obj(parts))
    [shielded, clear] = ["--uncuttable", "--without"].map(option => {
      expect run_command("shield.obj --find valve --eye -2,-8,0 {option} shield -o a.png")
        == CommandResult { stdout: "cut\t13326\tpanel\n" }
      picture_in("a.png").cells
    }) else panic("there are two")

    var on_valve = 0, elsewhere = List<Int>()
    for at, color in clear {
      if shielded[at] == color { continue }
      if is_amber(color) { on_valve += 1 } else { elsewhere.push(at) }
    }

    expect on_valve == 1748 and clear.count(is_amber) == 1748
    expect elsewhere == [520 * 1600 + 771]
  })
}

test "--without gives the list and the steps of what remains, from step 1" with scenarios {
  with_tool(() => {
    expect lines_for(then_valve(layers()), "--steps --without hood") == [
      "cut 28 heat-shield",
      "cut 2 fuel-line",
      "sight 24 25 valve",
      "step 1 16 75 heat-shield",
      "step 2 6 100 fuel-line",
    ]
  })
}

test "a pattern has to match the whole name, in the same case" with scenarios {
  with_tool(() => {
    expect lines_for(then_valve(bolts()), "--steps --without bolt-*") == [
      "cut 2 eye-bolt-3",
      "cut 3 Bolt-4",
      "sight 24 79 valve",
      "step 1 3 91 Bolt-4",
      "step 2 2 100 eye-bolt-3",
    ]
  })
}

test "patterns may overlap" with scenarios {
  with_tool(() => {
    parts = [layers()[0], Part { ..layers()[2], name: "oil-pipe-to-pipe" }, layers()[1]]
    expect lines_for(then_valve(parts), "--steps --without h*d --without hood --without oil*pipe")
      == ["sight 24 100 valve"]
  })
}

test "an uncuttable part may be left out, and then isn't outlined" with scenarios {
  with_tool(() => {
    options = "--steps --list-hidden --uncuttable fuel-line --uncuttable hood --without fuel-line"
    expect lines_for(then_valve(layers()), options) == [
      "outlined 80 hood",
      "cut 28 heat-shield",
      "sight 24 0 valve",
      "step 1 24 33 hood",
      "step 2 16 100 heat-shield",
    ]
  })
}

test "a ring of three no longer shares a step once one is left out" with scenarios {
  with_tool(() => {
    parts = [
      box("a", point(-2.1, -1.4, 7.0), point(-1.4, 1.4, 7.1)),
      box("a", point(1.6, -1.6, 8.0), point(2.4, 1.6, 8.1)),
      box("b", point(-2.4, -1.6, 8.0), point(0.0, 1.6, 8.1)),
      box("c", point(-0.9, -1.8, 9.0), point(0.0, 1.8, 9.1)),
      box("c", point(0.7, -1.4, 7.0), point(2.1, 1.4, 7.1)),
    ]

    expect lines_for(then_valve(parts), "--steps --without b")
      == ["cut 4 a", "cut 12 c", "sight 24 33 valve", "step 1 12 66 c", "step 2 8 100 a"]
  })
}

test "the eye may be inside a part that's left out" with scenarios {
  with_tool(() => {
    parts = [slab("cab", 2.0, 2.0, -2.0, 2.0), layers()[0]]
    expect lines_for(then_valve(parts), "--without cab") == ["cut 80 hood"]
  })
}

test "the part to find is shown even if a pattern matches it" with scenarios {
  with_tool(() => {
    expect lines_for(then_valve(layers()), "--steps --without *") == ["sight 24 100 valve"]
    expect picture_in("a.png").cells.count(is_amber) == 24
    expect lines_for(then_valve(layers()), "--steps --without valve")
      == lines_for(then_valve(layers()), "--steps")
  })
}

test "the parts that remain keep their colors and hatching" with scenarios {
  with_tool(() => {
    // The shim is wholly cut away, so the picture is the same with it or without it.
    (shim, block) = (slab("shim", 0.5, 0.5, 4.0, 4.1), slab("block", 7.0, 5.0, 6.0, 20.0))
    inside = valve()
    picture = outcome([shim, block, inside], "--without shim", roomy_view).png
    expect picture == outcome([shim, block, inside], "", roomy_view).png
    expect picture != outcome([block, inside], "", roomy_view).png
  })
}

// Deleting a part from the file gives the same text, but changes the later parts' colors. Moving it
// behind the eye gives the same picture too.
test "leaving parts out is like deleting them, or moving them out of sight" with scenarios {
  var rng = random.new(each(0..40)), options = "--steps --list-hidden", uncuttable_off = ""
  var parts = List.filled_by(8, at => {
    random_box(edit rng, if at == 0 or rng.below(3) == 0 { "off{at}" } else { "on{at}" })
  })

  for part in parts {
    if rng.below(3) != 0 { continue }
    edit listed = if part.name.starts_with("off") { uncuttable_off } else { options }
    listed.add(" --uncuttable {part.name}")
  }

  parts.push(valve())
  rng.shuffle(edit parts)
  deleted = parts.filter(part => not part.name.starts_with("off"))
  moved = parts.map(part => {
    if part.name.starts_with("off") { slab(part.name, 1.0, 1.0, -9.0, -8.0) } else { part }
  })

  with_tool(() => {
    left_out = outcome(parts, "{options}{uncuttable_off} --without off*", roomy_view)
    expect left_out.printed == outcome(deleted, options, roomy_view).printed
    expect left_out == outcome(moved, options, roomy_view)
  })
}

test "a pattern that matches the part to find still leaves out the others" with scenarios {
  with_tool(() => {
    parts = [
      slab("valve-cover", 2.5, 2.0, 5.0, 5.5),
      slab("valve", 3.0, 2.0, 10.0, 12.0),
      hose("hose"),
    ]
    expect lines_for(parts, "--steps --without valve*")
      == ["cut 8 hose", "sight 24 75 valve", "step 1 6 100 hose"]
  })
}
