// A round balloon with a step's number in it, and its line to a part.
import vectors { Vec2, vec2 }
import ./cutaway { Spot }
import ./digits { digit_height }
import ./grid { Grid }
import ./paint { ink }
import ./pixel { PartId }
import ./png { Color }
import ./raster { Side }

// A pixel's column and row.
pub data Place { column: Int, row: Int }

pub fn Place.point(self) -> Vec2<F64> { vec2(F64(@column), F64(@row)) }

// Everything about a balloon is this many times its smallest size. So digits are at least 10 pixels
// tall, and at least 1/60 of the picture's height.
pub fn scale_for(height: Side) -> Int { height.ceil_div(60 * digit_height) }

// This leaves room for the rim, and for some white between that and the digits.
pub fn radius_for(step: Int, scale: Int) -> Int {
  (across, down) = (digits.width_of(step) * scale / 2, digit_height * scale / 2)
  (across * across + down * down).isqrt() + 2 * scale + 1
}

// The line runs from `center` to `end`.
pub data Balloon {
  part: PartId,
  step: Int,
  center: Place,
  radius: Int,
  end: Place,
  is_dashed: Bool,
}

// The length of the line, outside the balloon.
pub fn Balloon.length(self) -> F64 { (@end.point() - @center.point()).length() - F64(@radius) }

const least_dash = 4

// A dashed line needs room for a dash, a gap and a dash.
pub fn shortest_line(is_dashed: Bool, scale: Int) -> Int {
  least_dash * scale * if is_dashed { 3 } else { 1 }
}

// The length of a dash or a gap. They're stretched so that both ends of the line have a dash.
fn Balloon.dash_length(self, scale: Int) -> F64 {
  pairs = ((@length() / F64(least_dash * scale) - 1.0) / 2.0).floor()
  @length() / (2.0 * pairs + 1.0)
}

// The middle of the gap that's nearest to the balloon.
pub fn Balloon.first_gap(self, scale: Int) -> Vec2<F64> {
  direction = (@end.point() - @center.point()).normalize_or_zero()
  @center.point() + direction * (F64(@radius) + 1.5 * @dash_length(scale))
}

// Calls `visit` with each pixel from the end of the line to the balloon, and whether it's in a gap.
fn Balloon.each_on_line(self, scale: Int, visit: fn(Place, Bool)) {
  (across, down) = (@center.column - @end.column, @center.row - @end.row)
  steps = max(across.abs(), down.abs())
  for step in 0..steps {
    distance = (@length() + F64(@radius)) * F64(step) / F64(steps)
    is_gap = @is_dashed and distance < @length() and (distance / @dash_length(scale)) % 2.0 >= 1.0
    column = @end.column + (2 * across * step + steps).floor_div(2 * steps)
    row = @end.row + (2 * down * step + steps).floor_div(2 * steps)
    visit(Place { column, row }, is_gap)
  }
}

const white = Color { red: 255, green: 255, blue: 255 }

// A line is this color where it crosses the chosen part.
const dark_amber = Color { red: 96, green: 48, blue: 0 }

pub spec fn is_amber_on_chosen(picture: Grid<Color>, spots: Grid<Spot>) -> Bool {
  picture.width == spots.width
    and picture.height == spots.height
    and every at, spot in spots.cells {
      paint.is_amber(picture.cells[at]) == (spot.sight == :chosen)
    }
}

// Draws the balloons over the picture that was painted from `spots`.
pub fn draw(edit picture: Grid<Color>, balloons: [Balloon], spots: Grid<Spot>) {
  // The picture stays amber at just the pixels that show the chosen part.
  proved require is_amber_on_chosen(picture, spots)
  claim is_amber_on_chosen(picture, spots)

  scale = scale_for(picture.height)

  // A dashed line that ran along a black edge would look unbroken.
  for balloon in balloons {
    balloon.each_on_line(scale, (place, is_gap) => {
      if is_gap and picture.at(place.column, place.row) == ink {
        put(edit picture, spots, place, white)
      }
    })
  }

  for balloon in balloons { draw_line(edit picture, spots, balloon, scale) }
  for balloon in balloons { draw_number(edit picture, spots, balloon, scale) }
}

// An unbroken line ends in a dot. That's trimmed to the part's surface or wall, and is a smaller
// one on an outline.
fn draw_line(edit picture: Grid<Color>, spots: Grid<Spot>, balloon: Balloon, scale: Int) {
  proved require is_amber_on_chosen(picture, spots)
  claim is_amber_on_chosen(picture, spots)

  balloon.each_on_line(scale, (place, is_gap) => {
    if not is_gap { put(edit picture, spots, place, ink) }
  })

  if balloon.is_dashed { return }

  is_outline = not spots.at(balloon.end.column, balloon.end.row).shows(balloon.part)
  each_in_disc(balloon.end, if is_outline { scale } else { dot_radius(scale) }, place => {
    if not (0 <= place.column < spots.width and 0 <= place.row < spots.height) { return }
    if is_outline or spots.at(place.column, place.row).shows(balloon.part) {
      put(edit picture, spots, place, ink)
    }
  })
}

pub fn dot_radius(scale: Int) -> Int { 3 * scale / 2 }

fn draw_number(edit picture: Grid<Color>, spots: Grid<Spot>, balloon: Balloon, scale: Int) {
  proved require is_amber_on_chosen(picture, spots)
  claim is_amber_on_chosen(picture, spots)

  each_in_disc(balloon.center, balloon.radius, place => put(edit picture, spots, place, ink))
  each_in_disc(
    balloon.center,
    balloon.radius - scale,
    place => put(edit picture, spots, place, white),
  )

  left = balloon.center.column - digits.width_of(balloon.step) * scale / 2
  top = balloon.center.row - digit_height * scale / 2
  digits.each_square(balloon.step, (across, down) => {
    for row in top + down * scale..top + (down + 1) * scale {
      for column in left + across * scale..left + (across + 1) * scale {
        put(edit picture, spots, Place { column, row }, ink)
      }
    }
  })
}

fn each_in_disc(center: Place, radius: Int, visit: fn(Place)) {
  for down in -radius..=radius {
    for across in -radius..=radius {
      if across * across + down * down <= radius * (radius + 1) {
        visit(Place { column: center.column + across, row: center.row + down })
      }
    }
  }
}

// Only a line ever reaches the chosen part, which stays amber under it.
fn put(edit picture: Grid<Color>, spots: Grid<Spot>, place: Place, color: Color) {
  proved require is_amber_on_chosen(picture, spots) and not paint.is_amber(color)
  claim is_amber_on_chosen(picture, spots)

  is_chosen = spots.at(place.column, place.row).sight is :chosen
  picture.set(place.column, place.row, if is_chosen { dark_amber } else { color })
}
