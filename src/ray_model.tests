// The spec, done the slow way for machines made of blocks: a ray for each pixel, and a true cone
// for each pixel of the silhouette. It calls none of the renderer's code, and never sees a
// triangle.
import vectors { vec3 }
import ./camera { View }
import ./mesh { Point }

// A hollow block has a closed cavity, and a tube is open at both ends of its third axis.
pub type Form = full | hollow | tube

// `low` and `high` are measured along `axes`, which are unit vectors at right angles.
pub data Block {
  low: Point,
  high: Point,
  is_uncuttable: Bool,
  form: Form = :full,
  axes: [Point; 3] = [vec3(1.0, 0.0, 0.0), vec3(0.0, 1.0, 0.0), vec3(0.0, 0.0, 1.0)],
}

// The corners of the cavity or the bore.
pub fn Block.inner(self) -> (Point, Point) {
  size = @high - @low
  wall = vec3(size.x, size.y, if @form is :tube { 0.0 } else { size.z }) * 0.15
  (@low + wall, @high - wall)
}

fn Block.along_axes(self, point: Point) -> Point {
  vec3(point.dot(@axes[0]), point.dot(@axes[1]), point.dot(@axes[2]))
}

pub fn Block.has(self, point: Point) -> Bool {
  at = @along_axes(point)
  (low, high) = @inner()
  at.max(@low).min(@high) == at and (@form is :full or at.max(low).min(high) != at)
}

// Parts are positions in the list of blocks.
pub type Seen = nothing | surface(Int) | cap(Int)

// `lost_by` has the parts that lose the pixel, nearest first.
pub data Answer { seen: Seen, lost_by: List<Int>, is_opened: Bool }

// An outlined part is `hidden` where the picture shows something nearer.
pub type Cover = absent | in_view | hidden

// `cut` has the parts that reach in front of the funnel, whether or not that could be seen.
// `silhouettes` has the pixels that each of the `outlined` parts covers. `hiders` has an item
// for each pixel of the chosen part: the parts in front of it, and the depth where each begins.
pub data Answers {
  pixels: List<Answer>,
  outlined: List<Int>,
  silhouettes: List<List<Cover>>,
  cut: List<Int>,
  hiders: List<Map<Int, F64>>,
}

// The depths between which a ray is inside something.
data Passage { enter: F64, leave: F64 }

fn through_box(low: Point, high: Point, eye: Point, ray: Point) -> Passage {
  a = (low - eye) / ray
  b = (high - eye) / ray
  Passage {
    enter: max(min(a.x, b.x), max(min(a.y, b.y), min(a.z, b.z))),
    leave: min(max(a.x, b.x), min(max(a.y, b.y), max(a.z, b.z))),
  }
}

// The nearest comes first.
fn passages(block: Block, eye: Point, ray: Point) -> List<Passage> {
  (from, along) = (block.along_axes(eye), block.along_axes(ray))
  (low, high) = block.inner()
  outer = through_box(block.low, block.high, from, along)
  inner = through_box(low, high, from, along)
  pieces: List<Passage> = if block.form is :full or inner.leave <= inner.enter {
    [outer]
  } else {
    [Passage { ..outer, leave: inner.enter }, Passage { ..outer, enter: inner.leave }]
  }

  pieces.filter(piece => 0.0 < piece.enter < piece.leave)
}

// `steepness` multiplies the cones' slope.
pub fn answers(blocks: [Block], chosen: Int, view: View, taper: F64, steepness: F64) -> Answers {
  focal = F64(view.height) / (2.0 * (view.field_of_view.to_radians() / 2.0).tan())
  forward = (view.look_at - view.eye).normalize_or_zero()
  right = forward.cross(view.up).normalize_or_zero()
  rays = List.filled_by(view.width * view.height, at => {
    x = F64(at % view.width) + 0.5 - F64(view.width) / 2.0
    y = F64(view.height) / 2.0 - F64(at / view.width) - 0.5
    ray = forward + right * (x / focal) + right.cross(forward) * (y / focal)
    blocks.map(block => passages(block, view.eye, ray))
  })

  // The chosen part counts as 1/64 of a pixel nearer than it is, as NOTES.md says.
  var tips = Map<Int, F64>(), deepest = 0.0
  for at, ray in rays {
    through = ray[chosen].first() else continue
    tips[at] = through.enter / (1.0 + 1.0 / 64.0 / focal)
    deepest = max(deepest, through.enter / (1.0 + 1.0 / 64.0 / focal))
  }

  slope = steepness / (deepest * focal * taper.to_radians().tan())
  funnels = List.filled_by(rays.size, at => {
    var funnel = 0.0
    for from, tip in tips {
      across = F64(at % view.width - from % view.width)
      down = F64(at / view.width - from / view.width)
      funnel = max(funnel, 1.0 / (1.0 / tip + slope * (across * across + down * down).sqrt()))
    }

    funnel
  })

  var outlined = List<Int>(), cut = List<Int>()
  for part, block in blocks {
    if part == chosen { continue }
    if block.is_uncuttable {
      if tips.any((at, tip) => starts_before(rays[at][part], tip)) { outlined.push(part) }
    } else {
      for at, funnel in funnels {
        if starts_before(rays[at][part], funnel) { cut.push_unique(part) }
      }
    }
  }

  shown = List.filled_by(rays.size, at => {
    answer(blocks, chosen, outlined, rays[at], tips.get(at), funnels[at])
  })

  // To hide a border, the chosen part counts as 1/64 of a pixel farther than it is.
  silhouettes = outlined.map(part => {
    List.filled_by(rays.size, at => {
      cover(rays[at][part], shown[at].1 * if tips.has(at) { 1.0 + 2.0 / 64.0 / focal } else { 1.0 })
    })
  })

  hiders = tips.map((at, tip) => hiders_of(rays[at], tip))
  Answers { pixels: shown.map(pixel => pixel.0), outlined, silhouettes, cut, hiders }
}

fn hiders_of(ray: [List<Passage>], tip: F64) -> Map<Int, F64> {
  var hiders = Map<Int, F64>()
  for part, pieces in ray {
    if starts_before(pieces, tip) { hiders[part] = pieces[0].enter }
  }

  hiders
}

fn cover(pieces: [Passage], shown_depth: F64) -> Cover {
  front = pieces.first() else return :absent
  if shown_depth < front.enter { :hidden } else { :in_view }
}

fn starts_before(pieces: [Passage], depth: F64) -> Bool { pieces.any(piece => piece.enter < depth) }

// Of surfaces at the same depth, the part that was given first is the one that's seen. Also
// returns the depth of what's seen.
fn answer(
  blocks: [Block],
  chosen: Int,
  outlined: [Int],
  ray: [List<Passage>],
  tip: F64?,
  funnel: F64,
) -> (Answer, F64) {
  var before = List<(F64, Int)>(), after = List<(F64, Seen)>(), first_cut = F64.infinity()
  if tip is some(depth) {
    before.push((depth, chosen))
    after.push((depth, :surface(chosen)))
  }

  for part, pieces in ray {
    if part == chosen { continue }
    for through in pieces {
      before.push((through.enter, part))
      if outlined.has(part) { continue }
      if blocks[part].is_uncuttable or through.enter >= funnel {
        after.push((through.enter, :surface(part)))
        continue
      }

      first_cut = min(first_cut, through.enter)
      if through.leave >= funnel { after.push((funnel, :cap(part))) }
    }
  }

  // A cap that's level with the chosen part doesn't hide it, whichever way the division rounded.
  (depth, seen) = after.min_by(hit => if hit.1 is :cap(_) { hit.0 + 1.0e-12 } else { hit.0 })
    else (F64.infinity(), Seen.nothing)

  var lost_by = List<Int>()
  if before.min_by(hit => hit.0) is some((_, part)) and outlined.has(part) { lost_by.push(part) }

  // What's seen through an outlined part is visible.
  before.retain(hit => not outlined.has(hit.1))
  if before.min_by(hit => hit.0) is some((old_depth, part)) {
    if depth != old_depth or seen != :surface(part) { lost_by.push(part) }
  }

  (Answer { seen, lost_by, is_opened: first_cut < depth }, depth)
}
