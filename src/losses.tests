import ./camera { Camera }
import ./cutaway
import ./shapes { box, point, straight_view, valve }

fn list_for(others: [Part], uncuttable: [u32] = [], with_hidden: Bool = false) -> Text {
  parts = [valve()] + others
  report(
    cutaway.render(parts, 0, uncuttable, Camera.new(straight_view()), 45.0),
    parts,
    with_hidden,
  )
}

// It covers the middle 8 by 8 pixels.
fn lid(name: Str) -> Part { box(name, point(-2.0, -2.0, 5.0), point(2.0, 2.0, 5.5)) }

test "a part in the way is listed with the pixels it lost" {
  expect list_for([lid("lid")]) == "cut\t64\tlid\n"
}

test "nothing is listed if nothing is in the way" {
  behind = box("behind", point(-9.0, -9.0, 12.0), point(9.0, 9.0, 13.0))
  beside = box("beside", point(9.0, -1.0, 8.0), point(10.0, 1.0, 9.0))
  expect list_for([behind, beside], with_hidden: each(false, true)) == ""
}

test "a part that's cut, but couldn't be seen before, is only listed on request" {
  hidden = box("hidden", point(-1.0, -1.0, 7.0), point(1.0, 1.0, 8.0))
  expect list_for([hidden, lid("lid")]) == "cut\t64\tlid\n"
  expect list_for([hidden, lid("lid")], [], true) == "cut\t64\tlid\ncut\t0\thidden\n"
  expect list_for([hidden, lid("lid")], [1], true) == "cut\t64\tlid\noutlined\t0\thidden\n"
}

test "a part that shows only its own cap where it was cut is listed" {
  block = box("block", point(2.1, 0.0, 7.0), point(2.8, 0.7, 20.0))
  expect list_for([block]) == "cut\t2\tblock\n"
}

test "a name can't add a line or a column" {
  expect list_for([lid("a\tb\rc")]) == "cut\t64\ta\u{fffd}b\u{fffd}c\n"
}

test "an outlined part is listed as that, and so is what's cut beside and behind it" {
  strap = box("strap", point(-0.8, -1.6, 4.0), point(0.8, 1.6, 4.1))
  expect list_for([lid("lid"), strap], [2]) == "cut\t64\tlid\noutlined\t32\tstrap\n"
}

test "of two parts that are flush, the one given first could be seen, and loses the pixels" {
  expect list_for([lid("first"), lid("second")]) == "cut\t64\tfirst\n"
  expect list_for([lid("first"), lid("second")], [1]) == "outlined\t64\tfirst\ncut\t64\tsecond\n"
  expect list_for([lid("first"), lid("second")], [2]) == "cut\t64\tfirst\n"
}

test "a part is listed if one that's flush with it shows in its place" {
  sticker = box("sticker", point(1.0, 0.0, 5.0), point(2.0, 1.0, 5.5))
  post = box("post", point(1.0, 0.0, 5.0), point(2.0, 1.0, 5.1))
  expect list_for([sticker, post], [2]) == "cut\t4\tsticker\n"
  expect list_for([post, sticker], [1]) == ""
}
