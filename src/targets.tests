import ./camera { Camera, View }
import ./mesh { Part }
import ./shapes { box, point, straight_view, valve }

data Found { targets: List<Target>, spots: Grid<Spot>, picture: Grid<Color> }

// The valve covers columns 130 to 169 and rows 80 to 119.
fn found_for(others: [Part], uncuttable: [PartId] = []) -> Found {
  parts = [valve()] + others
  camera = Camera.new(View { ..straight_view(), width: 300, height: 200 })
  cut = cutaway.render(parts, 0, uncuttable, camera, 25.0)
  picture = paint.paint(cut.spots, camera.focal_length)
  lineup = Lineup.new(parts, 0, camera)
  targets = find(steps.plan(lineup).removals, cut, picture, lineup)
  Found { targets, spots: cut.spots, picture }
}

fn panel() -> Part {
  box("panel", point(-50.0, -50.0, 5.0), point(50.0, 50.0, 5.5))
}

test "a cut part's ends are on it, on every side, and clear of the lines" {
  found = found_for([panel()])
  [target] = found.targets else panic("one part is in the way")
  expect target.is_shown and target.ends.size == 16
  for end in target.ends {
    expect found.spots.at(end.column, end.row).shows(1)
    expect not [paint.ink, paint.opening_red].has(found.picture.at(end.column, end.row))
  }
}

test "a part that's all cut away, or is left only behind another, has its ends where it was" {
  shim = box("shim", point(0.0, 0.0, 7.0), point(each(0.7, 30.0), 0.7, 7.001))
  sheet = box("sheet", point(-50.0, -50.0, 6.99), point(50.0, 50.0, 7.01))
  target = found_for([shim, sheet]).targets[1]
  expect target.part == 1 and target.step == 2 and not target.is_shown and target.ends.size > 0
  expect target.ends.all(end => 150 <= end.column < 170 and 100 <= end.row < 110)
}

test "a wire that's all black line is still shown" {
  wire = box("wire", point(-50.0, 0.0, 5.0), point(50.0, 0.05, 5.001))
  found = found_for([wire])
  expect found.targets[0].is_shown
  expect found.targets[0].ends.all(end => found.spots.at(end.column, end.row).shows(1))
}

test "an outlined part's ends are on its dashes, and not in the gaps" {
  shield = box("shield", point(-9.0, -7.2, 9.0), point(9.0, 7.2, 9.001))
  found = found_for([panel(), shield], [2])
  expect found.targets[1].is_shown and found.targets[1].ends.size == 16
  for end in found.targets[1].ends {
    expect found.spots.at(end.column, end.row).is_traced()
    expect end.column is 50 | 249 or end.row is 20 | 179
  }
}

test "of two outlines that share three sides, each is best pointed at where it's alone" {
  short = box("short", point(-1.5, -1.5, 5.0), point(0.5, 1.5, 5.001))
  long = box("long", point(-1.8, -1.8, 6.0), point(6.0, 1.8, 6.001))
  found = found_for([short, long], [1, 2])
  expect found.targets[0].ends[0].column == 159 and found.targets[1].ends[0].column > 159
}

test "an outlined part whose border is all on ink has its ends on the shading" {
  lid = box("lid", point(-6.0, -4.0, 5.0), point(6.0, 4.0, 5.001))
  liner = box("liner", point(-6.6, -4.4, 5.5), point(6.6, 4.4, 5.501))
  found = found_for([lid, liner], [2])
  expect found.targets[1].is_shown
  for end in found.targets[1].ends {
    spot = found.spots.at(end.column, end.row)
    expect spot.sight is :chosen and spot.is_traced()
  }
}

test "the shading is best pointed at clear of a wire across it, which has its ends on its own line" {
  lid = box("lid", point(-6.0, -4.0, 5.0), point(6.0, 4.0, 5.001))
  liner = box("liner", point(-6.6, -4.4, 5.5), point(6.6, 4.4, 5.501))
  wire = box("wire", point(-1.05, 0.0, 7.0), point(1.05, 0.14, 7.001))
  found = found_for([lid, liner, wire], [2, 3])
  expect found.targets[1].ends[0].row is not (100 | 101) and found.targets[2].ends.size > 0
  for end in found.targets[2].ends { expect found.spots.at(end.column, end.row).trace is :crossed }
}

test "an outline is best pointed at away from the chosen part, and from the parts that it crosses" {
  wire = box("wire", point(-50.0, 0.0, 7.0), point(50.0, 0.07, 7.001))
  found = found_for([panel(), wire], [2])
  best = found.targets[1].ends[0]
  expect best.cost == 0 and best.row == 100
  for column in best.column - 1..=best.column + 1 {
    expect found.spots.at(column, 100).sight == :background
  }
}
