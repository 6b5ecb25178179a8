import random
import ./camera { Camera, View }
import ./cutaway { Cutaway }
import ./lineup { Lineup }
import ./mesh { Part }
import ./paint
import ./projection
import ./shapes { box, point, straight_view, valve }
import ./steps
import ./targets { End }

// A picture whose middle pixel shows the chosen part, in an opening of this radius.
fn window(side: Int, radius: Int) -> Grid<Spot> {
  cells = List.filled_by(side * side, at => {
    squared = (at % side - side / 2).pow(2) + (at / side - side / 2).pow(2)
    Spot {
      sight: if squared == 0 { :chosen } else { :background },
      is_opened: squared <= radius * radius,
    }
  })

  Grid { width: side, height: side, cells }
}

fn targets_at(places: [(Int, Int)]) -> List<Target> {
  List.filled_by(places.size, at => {
    end = End { column: places[at].0, row: places[at].1, cost: 0 }
    Target { part: u32(at + 1), step: at + 1, is_shown: false, ends: [end] }
  })
}

fn pixels_of(balloon: Balloon) -> List<Place> {
  var pixels = List<Place>()
  for row in balloon.center.row - balloon.radius..=balloon.center.row + balloon.radius {
    for column in balloon.center.column - balloon.radius..=balloon.center.column + balloon.radius {
      if is_on(balloon, Place { column, row }.point(), 0.5) { pixels.push(Place { column, row }) }
    }
  }

  pixels
}

fn is_on(balloon: Balloon, point: Vec2<F64>, margin: F64) -> Bool {
  (point - balloon.center.point()).length() <= F64(balloon.radius) + margin
}

// Balloons are in the picture, off the chosen part and each other, and no line runs through one.
fn check_apart(balloons: [Balloon], spots: Grid<Spot>) {
  var taken = Set<Place>()
  for balloon in balloons {
    for pixel in pixels_of(balloon) {
      expect 0 <= pixel.column < spots.width and 0 <= pixel.row < spots.height
      expect spots.at(pixel.column, pixel.row).sight != :chosen and not taken.has(pixel)
      taken.add(pixel)
    }

    expect not is_on(balloon, balloon.end.point(), 2.0)
    for share in 0..=100 {
      point = balloon.center.point().mix(balloon.end.point(), F64(share) / 100.0)
      expect balloons.count(other => other != balloon and is_on(other, point, 1.5)) == 0
    }
  }
}

fn is_outside(balloon: Balloon, spots: Grid<Spot>) -> Bool {
  pixels_of(balloon).all(pixel => not spots.at(pixel.column, pixel.row).is_opened)
}

test "balloons go just outside the opening, and their lines don't cross" {
  spots = window(160, 30)
  balloons = place(targets_at([(70, 70), (90, 70), (70, 90), (90, 90), (80, 75)]), spots)
  check_apart(balloons, spots)
  expect balloons.size == 5 and balloons.all(balloon => is_outside(balloon, spots))
  for a in balloons {
    expect (a.center.point() - Place { column: 80, row: 80 }.point()).length() < 60.0
    expect balloons.all(b => a == b or not (straddles(a, b) and straddles(b, a)))
  }
}

test "they go inside the opening only once the corners outside it are full" {
  spots = window(120, 52)
  balloons = place(targets_at(List.filled(7, (60, 60))), spots)
  check_apart(balloons, spots)
  expect balloons.map(balloon => is_outside(balloon, spots))
    == [true, true, true, true, false, false, false]
}

test "a balloon stays near the opening, even if its part shows only far away" {
  spots = window(590, 10)
  [balloon] = place(targets_at([(0, 0)]), spots) else panic("there's room")
  expect (balloon.center.point() - Place { column: 295, row: 295 }.point()).length() < 40.0
}

test "a tight ring of balloons doesn't wall the rest out" {
  spots = window(260, 2)
  all = targets_at(List.filled(24, (130, 130)))
  tight = Layout { scale: 1, sites: sites.find(spots, 150), best_length: 8.0 }.fill(all, spots)
  balloons = place(all, spots)
  check_apart(balloons, spots)
  expect tight.size < 20 and balloons.size == 24
}

test "if there's no room for all, the first ones get it, and each dashed line keeps a gap" {
  spots = window(70, 5)
  balloons = place(targets_at(List.filled(50, (35, 35))), spots)
  check_apart(balloons, spots)
  expect 4 <= balloons.size < 50
  expect balloons.map(balloon => balloon.step) == List.filled_by(balloons.size, at => at + 1)
  for a in balloons {
    expect balloons.all(b => a == b or distance_to_line(a.first_gap(1), b) > 2.0)
  }

  expect place(targets_at([(0, 0)]), window(each(1, 16), 0)).is_empty()
}

fn random_box(edit rng: random.Rng) -> Part {
  center = point(rng.float() * 3.0 - 1.5, rng.float() * 3.0 - 1.5, 4.0 + 5.0 * rng.float())
  half = point(rng.float().powi(3) * 9.0, rng.float().powi(3) * 9.0, rng.float() * 0.3) + 0.1
  box("part", center - half, center + half)
}

// An unbroken line ends on its part's surface, wall or outline. A dashed one ends where it hid the
// chosen part, and is only for a part that isn't in the picture.
fn check_end(balloon: Balloon, cut: Cutaway, lineup: Lineup) {
  (column, row) = (balloon.end.column, balloon.end.row)
  spot = cut.spots.at(column, row)
  front = projection.render_depth(lineup.figures[balloon.part], lineup.camera).at(column, row)
  if cut.roles[balloon.part] is :outlined {
    expect not balloon.is_dashed and spot.is_traced() and front > 0
    expect not paint.is_inked(cut.spots, column, row, lineup.camera.focal_length)
  } else if cut.spots.cells.any(
    other => other.sight != :background and other.part == balloon.part
  ) {
    expect not balloon.is_dashed and spot.sight != :background and spot.part == balloon.part
  } else {
    expect balloon.is_dashed and spot.sight == :chosen and front > lineup.depth.at(column, row)
  }
}

test "on random machines, balloons keep apart and point at their own parts" {
  var rng = random.new(each(0..60))
  parts = [valve()] + List.filled_by(8, _ => random_box(edit rng))
  uncuttable = List.filled_by(rng.below(4), _ => u32(1 + rng.below(8)))
  (width, height) = (20 + rng.below(100), 20 + rng.below(70))
  camera = Camera.new(View { ..straight_view(), width, height })
  cut = cutaway.render(parts, 0, uncuttable, camera, 5.0 + 50.0 * rng.float())
  lineup = Lineup.new(parts, 0, camera)
  removals = steps.plan(lineup).removals
  picture = paint.paint(cut.spots, camera.focal_length)
  balloons = place(targets.find(removals, cut, picture, lineup), cut.spots)
  check_apart(balloons, cut.spots)
  if min(width, height) >= 60 { expect balloons.size >= min(removals.size, 3) }
  for at, balloon in balloons {
    expect (balloon.part, balloon.step) == (removals[at].part, removals[at].step)
    check_end(balloon, cut, lineup)
  }
}
