import ./camera { Camera }
import ./shapes { box, point, straight_view, valve }

// The valve covers the middle 4 by 4 pixels. The lid hides all of them, and the shim two columns.
fn machine() -> List<Part> {
  [
    Part { ..valve(), name: "the\tvalve" },
    box("shim", point(0.0, -2.0, 7.0), point(2.0, 2.0, 7.1)),
    box("the\nlid", point(-2.0, -2.0, 5.0), point(2.0, 2.0, 5.5)),
  ]
}

fn lineup() -> Lineup { Lineup.new(machine(), 0, Camera.new(straight_view())) }

test "a name can't add a line or a column" {
  expect report(plan(lineup()), machine(), 0)
    == "sight\t16\t0\tthe\u{fffd}valve\nstep\t1\t16\t50\tthe\u{fffd}lid\nstep\t2\t8\t100\tshim\n"
}

test "the rehearsal stops at an order that takes a covered part off first" {
  (shim, lid) = (Removal { part: 1, step: 1, pixels: 8 }, Removal { part: 2, step: 1, pixels: 16 })
  expect rehearse(lineup(), [shim, lid]) == [0, 16]
  expect rehearse(lineup(), [shim, Removal { ..lid, step: 2 }]) fails OutOfOrder {}
}
