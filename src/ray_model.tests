// The spec, done the slow way for machines made of boxes: a ray for each pixel, and a true cone for
// each pixel of the silhouette. It calls none of the renderer's code.
import ./camera { View }
import ./mesh { Point }

pub data Block { low: Point, high: Point, is_uncuttable: Bool }

// Parts are positions in the list of blocks, and the first is the chosen one.
pub type Seen = nothing | surface(Int) | cap(Int)

pub data Answer { seen: Seen, lost_by: Int? }

// The depths between which a ray is inside a block.
data Passage { enter: F64, leave: F64 }

fn passage(block: Block, eye: Point, ray: Point) -> Passage? {
  a = (block.low - eye) / ray
  b = (block.high - eye) / ray
  enter = max(min(a.x, b.x), max(min(a.y, b.y), min(a.z, b.z)))
  leave = min(max(a.x, b.x), min(max(a.y, b.y), max(a.z, b.z)))
  if 0.0 < enter < leave { Passage { enter, leave } } else { none }
}

// `steepness` multiplies the cones' slope.
pub fn answers(blocks: [Block], view: View, taper: F64, steepness: F64) -> List<Answer> {
  focal = F64(view.height) / (2.0 * (view.field_of_view.to_radians() / 2.0).tan())
  forward = (view.look_at - view.eye).normalize_or_zero()
  right = forward.cross(view.up).normalize_or_zero()
  rays = List.filled_by(view.width * view.height, at => {
    x = F64(at % view.width) + 0.5 - F64(view.width) / 2.0
    y = F64(view.height) / 2.0 - F64(at / view.width) - 0.5
    ray = forward + right * (x / focal) + right.cross(forward) * (y / focal)
    blocks.map(block => passage(block, view.eye, ray))
  })

  // The chosen part counts as 1/64 of a pixel nearer than it is, as NOTES.md says.
  var tips = Map<Int, F64>(), deepest = 0.0
  for at, passages in rays {
    through = passages[0] else continue
    tips[at] = through.enter / (1.0 + 1.0 / 64.0 / focal)
    deepest = max(deepest, through.enter / (1.0 + 1.0 / 64.0 / focal))
  }

  is_outlined = List.filled_by(
    blocks.size,
    part => blocks[part].is_uncuttable
      and tips.any((at, tip) => rays[at][part] is some(through) and through.enter < tip),
  )

  slope = steepness / (deepest * focal * taper.to_radians().tan())
  List.filled_by(rays.size, at => {
    var funnel = 0.0
    for from, tip in tips {
      across = F64(at % view.width - from % view.width)
      down = F64(at / view.width - from / view.width)
      funnel = max(funnel, 1.0 / (1.0 / tip + slope * (across * across + down * down).sqrt()))
    }

    answer(blocks, is_outlined, rays[at], tips.get(at), funnel)
  })
}

fn answer(blocks: [Block], is_outlined: [Bool], ray: [Passage?], tip: F64?, funnel: F64) -> Answer {
  var before = List<(F64, Seen, Int)>(), after = List<(F64, Seen)>()
  if tip is some(depth) {
    before.push((depth, :surface(0), 0))
    after.push((depth, :surface(0)))
  }

  for part in 1..blocks.size {
    through = ray[part] else continue
    before.push((through.enter, :surface(part), part))
    if is_outlined[part] { continue }
    if blocks[part].is_uncuttable or through.enter >= funnel {
      after.push((through.enter, :surface(part)))
    } else if through.leave >= funnel {
      after.push((funnel, :cap(part)))
    }
  }

  (_, was_seen, part) = before.min_by(hit => hit.0)
    else return Answer { seen: :nothing, lost_by: none }

  // A cap that's level with the chosen part doesn't hide it, whichever way the division rounded.
  seen =
    after.min_by(hit => if hit.1 is :cap(_) { hit.0 + 1.0e-12 } else { hit.0 })?.1 else :nothing
  Answer { seen, lost_by: if seen == was_seen { none } else { part } }
}
