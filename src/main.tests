// These tests run the real main on a simulated machine. Those for its picture and its list are
// here, and command/ has a file for each other subject.
import server/scenarios { CommandResult, run_command, write_file }
import ./command/helpers { bytes_of, is_amber, lines_for, picture_in, small_view, usual }
import ./shapes { as_obj, box, point, slab, straight_view, valve }

// Starts the machine with a few meshes on its disk.
pub fn with_tool(scene: fn()) {
  lid = as_obj([box("lid", point(-2.0, -2.0, 5.0), point(2.0, 2.0, 5.5))])
  inside = as_obj([valve()])
  scenarios.run(
    main,
    autostart: false,
    files: [
      ("valve.obj", inside),
      ("lid.obj", lid),
      ("bad.STL", lid),
      ("bad.obj", "v 0 0 0\nf 1 2 3\n"),
    ],
    scene,
  )
}

// The left, top, right and bottom pixels of the amber in the picture that these options give.
fn amber_bounds(options: Str) -> (Int, Int, Int, Int) {
  expect run_command("valve.obj --find valve --width 30 --height 20 {options} -o a.png")
    == CommandResult {}
  picture = picture_in("a.png")
  var left = 30, top = 20, right = -1, bottom = -1
  for at, color in picture.cells {
    if not is_amber(color) { continue }
    (left, right) = (min(left, at % 30), max(right, at % 30))
    (top, bottom) = (min(top, at / 30), max(bottom, at / 30))
  }

  (left, top, right, bottom)
}

test "it writes the picture and prints the list" with scenarios {
  with_tool(() => {
    expect run_command("{usual} -o a.png") == CommandResult { stdout: "cut\t64\tlid\n" }
    picture = picture_in("a.png")
    expect picture.width == 30 and picture.height == 20
    expect picture.cells.count(is_amber) == 4 * 4
  })
}

test "the file has the pixels that were painted, with a taper of 25 unless one is given"
    with scenarios {
  with_tool(() => {
    // Its two pieces are far enough apart in depth to have a line between them.
    pieces = [
      box("frame", point(-9.0, -9.0, 4.0), point(9.0, 0.0, 4.5)),
      box("frame", point(-90.0, -90.0, 30.0), point(90.0, 90.0, 31.0)),
    ]
    write_file("frame.obj", as_obj(pieces))
    expect run_command("{usual} frame.obj -o a.png").exit_code == 0

    var machine = Machine.new()
    for name in ["valve.obj", "lid.obj", "frame.obj"] { machine.add_file(name, bytes_of(name)) }

    camera = Camera.new(straight_view())
    spots = cutaway.render(machine.parts, 0, [], camera, 25.0).spots
    expect picture_in("a.png") == paint.paint(spots, camera.focal_length)
  })
}

// The funnel reaches a part that's at half of the valve's depth 10 tan(taper) pixels from the
// valve. The lid's 64 pixels are the valve's 16, then 16, 4, 16, 8 and 4 at 1, 1.4, 2, 2.2 and 2.8
// away.
test "the taper sets how wide the window is" with scenarios {
  with_tool(() => {
    for (taper, lost) in [(5, 16), (7, 32), (10, 36), (12, 52), (14, 60), (17, 64)] {
      expect run_command("{usual} --taper {taper} -o a.png").stdout == "cut\t{lost}\tlid\n"
    }
  })
}

test "the eye, the point looked at, up and the field of view each move the part" with scenarios {
  with_tool(() => {
    expect amber_bounds("--eye 0,0,0 --up 0,-1,0 --fov 90") == (13, 8, 16, 11)
    expect amber_bounds("--eye 0,0,5 --up 0,-1,0 --fov 90") == (11, 6, 18, 13)
    expect amber_bounds("--eye 0,0,0 --up 0,-1,0 --fov 53.13") == (11, 6, 18, 13)
    expect amber_bounds("--eye 1,0,0 --look-at 1,0,1 --up 0,-1,0 --fov 90") == (12, 8, 15, 11)
    expect amber_bounds("--eye 1,0,0 --look-at 1,0,1 --up 1,0,0 --fov 90") == (13, 9, 16, 12)
  })
}

test "any part can be the one to find, and any others uncuttable" with scenarios {
  with_tool(() => {
    write_file("shim.obj", as_obj([box("shim", point(-1.0, -1.0, 7.0), point(1.0, 1.0, 8.0))]))
    for (options, list) in [
      ("--find lid", ""),
      ("--find valve", "cut\t64\tlid\n"),
      ("--find valve --uncuttable valve", "cut\t64\tlid\n"),
      ("--find valve --list-hidden", "cut\t64\tlid\ncut\t0\tshim\n"),
      ("--find valve --uncuttable shim --uncuttable lid", "outlined\t64\tlid\n"),
      ("--find valve --uncuttable shim --list-hidden", "cut\t64\tlid\noutlined\t0\tshim\n"),
    ] {
      expect run_command("shim.obj valve.obj lid.obj {options} {small_view} -o a.png")
        == CommandResult { stdout: list }
    }
  })
}

test "a part that's cut behind an outline is listed, unless a solid part hides it" with scenarios {
  with_tool(() => {
    inside = valve()
    (hood, shield) = (slab("hood", 3.2, 3.2, 4.0, 4.5), slab("shield", 3.0, 3.0, 6.0, 6.5))
    expect lines_for([inside, hood, shield], "--uncuttable hood")
      == ["outlined 256 hood", "cut 80 shield"]

    (shim, cage) = (slab("shim", 1.0, 1.0, 7.0, 8.0), slab("cage", 2.0, 2.0, 5.0, 5.2))
    options = "--uncuttable hood --uncuttable cage --list-hidden"
    expect lines_for([shim, shield, inside, cage, hood], options)
      == ["cut 80 shield", "outlined 256 hood", "cut 0 shim", "outlined 0 cage"]

    (strap, lid) = (slab("strap", 0.4, 3.2, 4.0, 4.2), slab("lid", 2.0, 2.0, 5.0, 5.5))
    expect lines_for([inside, strap, lid], "--uncuttable strap")
      == ["outlined 32 strap", "cut 64 lid"]

    post = box("post", point(1.5, -3.0, 5.0), point(2.0, 3.0, 5.2))
    expect lines_for(
      [inside, hood, post, shield],
      "--uncuttable hood --uncuttable post --list-hidden",
    ) == ["outlined 256 hood", "cut 72 shield"]
  })
}

// The shield's border is all on the panel's black edge, but for one pixel.
test "a thin shield behind a panel of its own size shades all of the valve" with scenarios {
  set_time_limit(120s)
  with_tool(() => {
    parts = [
      box("valve", point(-0.1, 0.3, -0.1), point(0.1, 0.5, 0.1)),
      box("panel", point(-0.5, 0.0, -0.4), point(0.5, 0.002, 0.4)),
      box("shield", point(-0.5, 0.002, -0.4), point(0.5, 0.004, 0.4)),
    ]

    write_file("shield.obj", as_obj(parts))
    [shielded, clear] = ["--uncuttable", "--without"].map(option => {
      expect run_command("shield.obj --find valve --eye -2,-8,0 {option} shield -o a.png")
        == CommandResult { stdout: "cut\t13326\tpanel\n" }
      picture_in("a.png").cells
    }) else panic("there are two")

    var on_valve = 0, elsewhere = List<Int>()
    for at, color in clear {
      if shielded[at] == color { continue }
      if is_amber(color) { on_valve += 1 } else { elsewhere.push(at) }
    }

    expect on_valve == 1748 and clear.count(is_amber) == 1748
    expect elsewhere == [520 * 1600 + 771]
  })
}
