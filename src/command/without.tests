// What remains with --without.
import random
import server/scenarios
import ../main { with_tool }
import ../mesh { Part }
import ../shapes { box, point, slab, valve }
import ./helpers { hose, is_amber, layers, lines_for, outcome, picture_in, roomy_view }

// These parts, and then a valve of 6 by 4 pixels.
fn then_valve(others: [Part]) -> List<Part> { others + [slab("valve", 3.0, 2.0, 10.0, 11.0)] }

fn bolts() -> List<Part> {
  [
    box("bolt-1", point(-2.1, -1.4, 7.0), point(-1.4, -0.7, 7.1)),
    box("bolt-22", point(-0.7, -1.4, 7.0), point(0.0, -0.7, 7.1)),
    box("bolt-", point(0.7, -1.4, 7.0), point(1.4, -0.7, 7.1)),
    box("eye-bolt-3", point(-2.1, 0.7, 7.0), point(-0.7, 1.4, 7.1)),
    box("Bolt-4", point(0.0, 0.7, 7.0), point(2.1, 1.4, 7.1)),
  ]
}

fn random_box(edit rng: random.Rng, name: Str) -> Part {
  low = point(4.0 * rng.float() - 4.0, 3.0 * rng.float() - 3.0, F64(5 + rng.below(7)))
  box(name, low, low + point(1.0 + 4.0 * rng.float(), 1.0 + 3.0 * rng.float(), 2.0 * rng.float()))
}

test "--without gives the list and the steps of what remains, from step 1" with scenarios {
  with_tool(() => {
    expect lines_for(then_valve(layers()), "--steps --without hood") == [
      "cut 28 heat-shield",
      "cut 2 fuel-line",
      "sight 24 25 valve",
      "step 1 16 75 heat-shield",
      "step 2 6 100 fuel-line",
    ]
  })
}

test "a pattern has to match the whole name, in the same case" with scenarios {
  with_tool(() => {
    expect lines_for(then_valve(bolts()), "--steps --without bolt-*") == [
      "cut 2 eye-bolt-3",
      "cut 3 Bolt-4",
      "sight 24 79 valve",
      "step 1 3 91 Bolt-4",
      "step 2 2 100 eye-bolt-3",
    ]
  })
}

test "patterns may overlap" with scenarios {
  with_tool(() => {
    parts = [layers()[0], Part { ..layers()[2], name: "oil-pipe-to-pipe" }, layers()[1]]
    expect lines_for(then_valve(parts), "--steps --without h*d --without hood --without oil*pipe")
      == ["sight 24 100 valve"]
  })
}

test "the part to find is shown even if a pattern matches it" with scenarios {
  with_tool(() => {
    expect lines_for(then_valve(layers()), "--steps --without *") == ["sight 24 100 valve"]
    expect picture_in("a.png").cells.count(is_amber) == 24
    expect lines_for(then_valve(layers()), "--steps --without valve")
      == lines_for(then_valve(layers()), "--steps")
  })
}

test "a pattern that matches the part to find still leaves out the others" with scenarios {
  with_tool(() => {
    parts = [
      slab("valve-cover", 2.5, 2.0, 5.0, 5.5),
      slab("valve", 3.0, 2.0, 10.0, 12.0),
      hose("hose"),
    ]
    expect lines_for(parts, "--steps --without valve*")
      == ["cut 8 hose", "sight 24 75 valve", "step 1 6 100 hose"]
  })
}

test "an uncuttable part may be left out, and then isn't outlined" with scenarios {
  with_tool(() => {
    options = "--steps --list-hidden --uncuttable fuel-line --uncuttable hood --without fuel-line"
    expect lines_for(then_valve(layers()), options) == [
      "outlined 80 hood",
      "cut 28 heat-shield",
      "sight 24 0 valve",
      "step 1 24 33 hood",
      "step 2 16 100 heat-shield",
    ]
  })
}

test "a ring of three no longer shares a step once one is left out" with scenarios {
  with_tool(() => {
    parts = [
      box("a", point(-2.1, -1.4, 7.0), point(-1.4, 1.4, 7.1)),
      box("a", point(1.6, -1.6, 8.0), point(2.4, 1.6, 8.1)),
      box("b", point(-2.4, -1.6, 8.0), point(0.0, 1.6, 8.1)),
      box("c", point(-0.9, -1.8, 9.0), point(0.0, 1.8, 9.1)),
      box("c", point(0.7, -1.4, 7.0), point(2.1, 1.4, 7.1)),
    ]

    expect lines_for(then_valve(parts), "--steps --without b")
      == ["cut 4 a", "cut 12 c", "sight 24 33 valve", "step 1 12 66 c", "step 2 8 100 a"]
  })
}

test "the eye may be inside a part that's left out" with scenarios {
  with_tool(() => {
    parts = [slab("cab", 2.0, 2.0, -2.0, 2.0), layers()[0]]
    expect lines_for(then_valve(parts), "--without cab") == ["cut 80 hood"]
  })
}

test "the parts that remain keep their colors and hatching" with scenarios {
  with_tool(() => {
    // The shim is wholly cut away, so the picture is the same with it or without it.
    (shim, block) = (slab("shim", 0.5, 0.5, 4.0, 4.1), slab("block", 7.0, 5.0, 6.0, 20.0))
    inside = valve()
    picture = outcome([shim, block, inside], "--without shim", roomy_view).png
    expect picture == outcome([shim, block, inside], "", roomy_view).png
    expect picture != outcome([block, inside], "", roomy_view).png
  })
}

// Deleting a part from the file gives the same text, but changes the later parts' colors. Moving it
// behind the eye gives the same picture too.
test "leaving parts out is like deleting them, or moving them out of sight" with scenarios {
  var rng = random.new(each(0..40)), options = "--steps --list-hidden", uncuttable_off = ""
  var parts = List.filled_by(8, at => {
    random_box(edit rng, if at == 0 or rng.below(3) == 0 { "off{at}" } else { "on{at}" })
  })

  for part in parts {
    if rng.below(3) != 0 { continue }
    edit listed = if part.name.starts_with("off") { uncuttable_off } else { options }
    listed.add(" --uncuttable {part.name}")
  }

  parts.push(valve())
  rng.shuffle(edit parts)
  deleted = parts.filter(part => not part.name.starts_with("off"))
  moved = parts.map(part => {
    if part.name.starts_with("off") { slab(part.name, 1.0, 1.0, -9.0, -8.0) } else { part }
  })

  with_tool(() => {
    left_out = outcome(parts, "{options}{uncuttable_off} --without off*", roomy_view)
    expect left_out.printed == outcome(deleted, options, roomy_view).printed
    expect left_out == outcome(moved, options, roomy_view)
  })
}
