// Splits a face that touches itself, where clipping ears can go wrong. It goes by the region that
// the edges enclose, so the order in which the outline visits them doesn't matter.
part of polygon

// Rounding moves a corner off the edge that it's on, so it counts as there within one of these
// distances. The first allows for placing it in integers. The second is for a file's few digits,
// and is at most 1/32,768 of the face's size.
const slacks = [4, 1 << (place_bits - 16)]

data Edge { from: Corner, to: Corner }

// Returns none if the outline crosses itself.
fn split_region(corners: [Corner], slack: Int) -> List<Triangle>? {
  // Corners that are at one place all go by the first of them.
  var places = List<Corner>()
  joined = corners.map(corner => {
    if places.first_where(place => is_near(place, corner, slack)) is some(place) { return place }
    places.push(corner)
    corner
  })

  var triangles = List<Triangle>(), seen = Set<Edge>(), border = List<Edge>()
  for at, corner in corners {
    next = (at + 1) % corners.size
    stops = places_along(joined[at], joined[next], places, slack)
    for stop in 1..stops.size {
      edge = Edge { from: stops[stop - 1], to: stops[stop] }
      if not seen.has(edge) and seen.any(other => edge.crosses(other)) { return none }
      seen.add(edge)
      add_edge(edit border, edge)
    }

    add_slivers(edit triangles, corner, stops + [corners[next]])
  }

  while not border.is_empty() {
    (a, b, c) = try outer_triangle(border)
    triangles.push([a.index, b.index, c.index])
    for (from, to) in [(b, a), (c, b), (a, c)] { add_edge(edit border, Edge { from, to }) }
  }

  triangles
}

fn is_near(a: Corner, b: Corner, slack: Int) -> Bool {
  (a.at.x - b.at.x).abs() <= slack and (a.at.y - b.at.y).abs() <= slack
}

// The places that an edge passes through, in order, with its ends.
fn places_along(from: Corner, to: Corner, places: [Corner], slack: Int) -> List<Corner> {
  if from == to { return [from] }

  length = (to.at.x - from.at.x).abs() + (to.at.y - from.at.y).abs()
  between = places.filter(place => {
    turn(from, to, place).abs() <= slack * length
      and 0 < advance(from, to, place) < advance(from, to, to)
  })

  [from] + between.sorted_by(place => (advance(from, to, place), turn(from, to, place))) + [to]
}

fn Edge.crosses(self, other: Edge) -> Bool { @separates(other) and other.separates(self) }

fn Edge.separates(self, other: Edge) -> Bool {
  turn(@from, @to, other.from).sign() * turn(@from, @to, other.to).sign() < 0
}

// An edge that's used both ways borders nothing.
fn add_edge(edit border: List<Edge>, edge: Edge) {
  if border.find(Edge { from: edge.to, to: edge.from }) is some(at) {
    _ = border.swap_remove(at)
  } else {
    border.push(edge)
  }
}

// The face beside this one has the whole edge from `start` to the path's end. These triangles have
// no area, and join that edge to the path's pieces, so that the mesh stays closed.
fn add_slivers(edit triangles: List<Triangle>, start: Corner, path: [Corner]) {
  for at in 1..path.size {
    (a, b, c) = (start.index, path[at].index, path[at - 1].index)
    if a != b and b != c and c != a { triangles.push([a, b, c]) }
  }
}

// A triangle at the leftmost corner that's wholly inside the border. There's none if the border
// runs the wrong way there, or goes around twice.
fn outer_triangle(border: [Edge]) -> (Corner, Corner, Corner)? {
  tip = (try border.min_by(edge => (edge.from.at.x, edge.from.at.y))).from
  var spokes = border.filter(edge => edge.from == tip or edge.to == tip)
  spokes.sort_with((one, other) => turn(tip, one.far_end(tip), other.far_end(tip)) > 0)
  if spokes[0].from != tip or spokes[1].to != tip { return none }

  // Swing a line about `after`, from the tip toward `before`, until it meets a corner.
  (before, after) = (spokes[1].from, spokes[0].to)
  var apex = before
  for edge in border {
    if intrudes(edge.from, before, tip, after)
        and (turn(after, apex, edge.from) > 0 or goes_straight_on(after, edge.from, apex)) {
      apex = edge.from
    }
  }

  (tip, after, apex)
}

fn Edge.far_end(self, near_end: Corner) -> Corner {
  if @from == near_end { @to } else { @from }
}
