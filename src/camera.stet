// The viewpoint, and the edges of what it sees.
import vectors { vec3 }
import ./mesh { Point }
import ./raster { Plane, Side, pixel_steps, Position }

pub type FieldOfView = F64 where 1.0 <= it <= 150.0, "must be from 1 to 150 degrees"

// `field_of_view` is the angle from the top of the picture to the bottom.
pub data View {
  eye: Point,
  look_at: Point,
  up: Point,
  field_of_view: FieldOfView,
  width: Side,
  height: Side,
}

pub table BadView | message: Str {
  no_direction    | "the eye is at the point that it looks at"
  looks_along_up  | "the view runs along the up direction, so choose another with --up"
}

pub type Camera {
  eye: Point,
  right: Point,
  down: Point,
  forward: Point,
  pub readonly width: Side,
  pub readonly height: Side,
  pub readonly focal_length: F64,  // in pixels
}

// Any less of an angle between the view and `up`, and rounding would choose the picture's roll.
const least_sine = 1.0e-9

pub fn Camera.new(view: View) -> Camera {
  forward = (view.look_at - view.eye).normalize() else fail BadView.no_direction
  across = forward.cross(view.up.normalize_or_zero())
  if across.length() < least_sine { fail BadView.looks_along_up }

  right = across / across.length()
  Camera {
    eye: view.eye,
    right,
    down: forward.cross(right),
    forward,
    width: view.width,
    height: view.height,
    focal_length: F64(view.height) / 2.0 / (view.field_of_view / 2.0).to_radians().tan(),
  }
}

// Turns a direction so that x runs right, y down and z away from the viewer.
pub fn Camera.turn(self, direction: Point) -> Point {
  vec3(direction.dot(@right), direction.dot(@down), direction.dot(@forward))
}

// Whether the eye is on the side of a plane that its normal points to.
pub fn Camera.is_facing(self, normal: Point, on_plane: Point) -> Bool {
  normal.dot(@eye - on_plane) > 0.0
}

// The nearness of a plane across the picture, where that's `unit_nearness` divided by the depth.
// It's rounded at the middle pixel, to keep the error at the edges small.
pub fn Camera.plane(self, normal: Point, on_plane: Point, unit_nearness: F64) -> Plane {
  // Every face of a plane gives the same direction, whatever its size and its side.
  direction = normal / normal.component(normal.dominant_axis())
  tilt = @turn(direction) * (unit_nearness / direction.dot(on_plane - @eye))
  (across, down) = (tilt.x / @focal_length, tilt.y / @focal_length)
  (column, row) = (F64(@width / 2), F64(@height / 2))
  middle =
    tilt.z + across * (column + 0.5 - F64(@width) / 2.0) + down * (row + 0.5 - F64(@height) / 2.0)
  Plane {
    corner: middle.round() - across.round() * column - down.round() * row,
    across: across.round(),
    down: down.round(),
  }
}

// A point as the camera sees it. z is its depth, and it's in the picture if x and y are both
// between -z and z.
pub fn Camera.locate(self, point: Point) -> Point {
  turned = @turn(point - @eye)
  zoom = 2.0 * @focal_length
  vec3(turned.x * (zoom / F64(@width)), turned.y * (zoom / F64(@height)), turned.z)
}

// Rounding can put a point that's just on the picture's edge outside it, by far less than this
// share.
const edge_margin = 1.0e-9

// Whether a point is in the picture or on its edge. One that's behind the eye isn't.
pub fn Camera.takes_in(self, point: Point) -> Bool {
  located = @locate(point)
  max(located.x.abs(), located.y.abs()) <= located.z * (1.0 + edge_margin)
}

// Where a located point that's in the picture falls on the screen.
pub fn Camera.position(self, located: Point) -> (Position, Position) {
  (snap(located.x / located.z, @width), snap(located.y / located.z, @height))
}

// Rounding can leave a clipped point just outside the picture.
fn snap(offset: F64, side: Side) -> Position {
  steps = side * pixel_steps
  i32(((offset + 1.0) * 0.5 * F64(steps) + 0.5).to_int_clamped(0, steps))
}

// The four planes through the eye and an edge of the picture. Nothing behind the eye is inside them
// all, so there's no need for a near plane, which would slice parts open.
const borders: List<Point> = [
  vec3(1.0, 0.0, 1.0),
  vec3(-1.0, 0.0, 1.0),
  vec3(0.0, 1.0, 1.0),
  vec3(0.0, -1.0, 1.0),
]

// Has a bit for each border that a located point is outside.
pub fn borders_crossed(located: Point) -> u8 {
  var bits: u8 = 0
  for at in 0..4 {
    bits |= if located.dot(borders[at]) < 0.0 { u8(1) << at } else { 0 }
  }

  bits
}

// The part of a convex polygon of located points that's in the picture.
pub fn clip(take polygon: List<Point>) -> List<Point> {
  for border in borders { polygon = clip_to(border, polygon) }
  polygon
}

fn clip_to(border: Point, polygon: [Point]) -> List<Point> {
  var kept = List<Point>()
  for at, corner in polygon {
    next = polygon[(at + 1) % polygon.size]
    if corner.dot(border) >= 0.0 {
      kept.push(corner)
      if next.dot(border) < 0.0 { kept.push(crossing(border, corner, next)) }
    } else if next.dot(border) >= 0.0 {
      kept.push(crossing(border, next, corner))
    }
  }

  kept
}

// This always starts from the inside, so the two faces along an edge get the very same point.
fn crossing(border: Point, inside: Point, outside: Point) -> Point {
  inside + (outside - inside) * (inside.dot(border) / (inside.dot(border) - outside.dot(border)))
}
