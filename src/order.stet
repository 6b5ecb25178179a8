// Numbers the steps in which parts come off, given which of them cover which.
import graph { Components, Graph }

// Returns each part's step, from 1. A part hides `hidden[part]` pixels, and comes off before those
// in `covered[part]`, unless they lead back to it. Then the whole ring shares a step.
pub fn number_steps(hidden: [Int], covered: [List<u32>]) -> List<Int> {
  require covered.size == hidden.size

  rings = Graph.of_u32_lists(covered).strongly_connected_components()
  var waiting_for = List.filled(rings.count, 0)
  for ring in 0..rings.count {
    each_ring_under(ring, rings, covered, under => waiting_for[under] += 1)
  }

  var ready = Heap<Rank>()
  for ring, count in waiting_for {
    if count == 0 {
      ready.push(rank_of(rings.members(ring), hidden), (a, b) => a < b)
    }
  }

  var steps = List.filled(hidden.size, 0), step = 0
  while ready.pop((a, b) => a < b) is some((_, leader)) {
    ring = rings.labels[leader]
    step += 1
    for part in rings.members(ring) { steps[part] = step }
    each_ring_under(ring, rings, covered, under => {
      waiting_for[under] -= 1
      if waiting_for[under] == 0 {
        ready.push(rank_of(rings.members(under), hidden), (a, b) => a < b)
      }
    })
  }

  steps
}

// Minus the pixels that a part hides, and then its position. The least goes first.
type Rank = (Int, u32)

fn rank_of(ring: [u32], hidden: [Int]) -> Rank {
  ring.map(part => (-hidden[part], part)).min() else panic("a ring has a part")
}

// Calls `visit` with another ring each time that one of its parts is covered by one of this ring's.
fn each_ring_under(ring: Size, rings: Components, covered: [List<u32>], visit: fn(Size)) {
  for part in rings.members(ring) {
    for other in covered[part] {
      if rings.labels[other] != ring { visit(rings.labels[other]) }
    }
  }
}
