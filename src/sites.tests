import random

test "each site's room and distance agree with measuring to every pixel" {
  var rng = random.new(each(0..4))
  (width, height, reach) = each((40, 30, 12), (500, 330, 100))
  var spots = Grid.filled(width, height, Spot {})
  marked = List.filled_by(6, _ => Place { column: rng.below(width), row: rng.below(height) })
  for at, place in marked {
    spot = if at < 2 { Spot { sight: :chosen } } else { Spot { is_opened: true } }
    spots.set(place.column, place.row, spot)
  }

  var expected = List<Site>()
  for row in 0..height by if width == 40 { 1 } else { 2 } {
    for column in 0..width by if width == 40 { 1 } else { 2 } {
      place = Place { column, row }
      away = marked.map(other => (other.point() - place.point()).length())
      to_opening = away.min() else panic("some are marked")
      insets = [column, row, width - 1 - column, height - 1 - row].map(inset => F64(inset))
      room = (insets + [away[0] - gap, away[1] - gap, F64(reach) - gap]).min() else 0.0
      if to_opening < F64(reach) { expected.push(Site { place, room, to_opening }) }
    }
  }

  expect find(spots, reach) == expected
}
