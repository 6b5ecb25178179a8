import ./camera { View }
import ./shapes { box, point, straight_view }

fn figure_of(low: Point, high: Point, view: View) -> Figure {
  Figure.new(box("box", low, high).mesh, Camera.new(view), 1.0e6)
}

test "a box's front covers its pixels at its depth, and faces the viewer" {
  figure = figure_of(point(-2.0, -1.0, 5.0), point(2.0, 1.0, 6.0), straight_view())
  var front = 0
  figure.each_span(Interval { start: 0, end: 20 }, (span, face) => {
    if span.nearness == 200_001 and face.normal == Normal { x: 0, y: 0, z: -127 } {
      front += span.columns.end - span.columns.start
    }
  })

  expect front == 8 * 4
  expect figure.rows == Interval { start: 8, end: 12 }
}

test "an eye inside a part, or on it, is refused" {
  low = point(-1.0, -1.0, each(-1.0, 0.0, 1.0e-12))
  expect figure_of(low, point(1.0, 1.0, 1.0), straight_view()) fails TouchesEye {}
}

test "a clipped part is still closed at every pixel" (x: i8, y: i8, z: i8, is_huge: Bool) {
  reach = if is_huge { 1.0e6 } else { 9.0 }
  view = View { ..straight_view(), look_at: point(F64(x) + 0.5, F64(y), F64(z)) }
  figure = figure_of(point(-reach, 1.0, -reach), point(reach, 2.0, reach), view)
  var windings = List.filled(30 * 20, 0)
  figure.each_span(Interval { start: 0, end: 20 }, (span, face) => {
    for edit winding in windings[span.row * 30..][span.columns.start..span.columns.end] {
      winding += face.facet.winding
    }
  })

  expect windings.all(winding => winding == 0)
}

test "a part that's inside out still faces the viewer, and still can't hold the eye" {
  (low, high) = (point(1.0, -1.0, 5.0), point(-1.0, 1.0, 6.0))
  figure_of(low, high, straight_view())
    .each_span(Interval { start: 0, end: 20 }, (_, face) => { expect face.normal.z <= 0 })

  expect figure_of(point(1.0, -1.0, -1.0), high, straight_view()) fails TouchesEye {}
}
