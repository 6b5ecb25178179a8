// The steps, done the slow way from README.md's rules for what has to come off. It calls none of
// the program's code.

// `covers[a][b]` says whether a covers b. This adds each part itself, and all that it leads to.
pub fn closure(covers: [List<Bool>]) -> List<List<Bool>> {
  parts = List.filled_by(covers.size, part => part)
  var leads_to = parts.map(a => parts.map(b => a == b or covers[a][b]))
  for middle in parts {
    for a in parts {
      for b in parts {
        if leads_to[a][middle] and leads_to[middle][b] { leads_to[a][b] = true }
      }
    }
  }

  leads_to
}

// Returns each part's step.
pub fn plain_steps(hidden: [Int], covers: [List<Bool>]) -> List<Int> {
  parts = List.filled_by(hidden.size, part => part)
  leads_to = closure(covers)
  var steps = parts.map(_ => 0)
  for step in 1..=parts.size {
    left = parts.filter(part => steps[part] == 0)
    free =
      left.filter(part => left.all(other => leads_to[part][other] or not leads_to[other][part]))
    most = free.map(part => hidden[part]).max() else break
    next = free.filter(part => hidden[part] == most)[0]
    for part in left {
      if leads_to[part][next] and leads_to[next][part] { steps[part] = step }
    }
  }

  steps
}

// The text for parts that are named by their positions. `hiders` is the ray caster's.
pub fn plain_text(hiders: [Map<Int, F64>], chosen: Int, margin: F64) -> Text {
  parts = Set.of(hiders.flat_map(pixel => pixel.keys())).keys().sorted()
  hidden = parts.map(part => hiders.count(pixel => pixel.has(part)))
  covers = parts.map(a => parts.map(b => hiders.any(pixel => {
    pixel.get(a) is some(near) and pixel.get(b) is some(far) and near * (1.0 + margin) < far
  })))

  steps = plain_steps(hidden, covers)
  var text = "sight\t{hiders.size}\t{percent_in_sight(hiders, [])}\t{chosen}\n", gone = List<Int>()
  for step in 1..=parts.size {
    members = List.filled_by(parts.size, at => at).filter(at => steps[at] == step)
    gone += members.map(at => parts[at])
    for at in members {
      text.add("step\t{step}\t{hidden[at]}\t{percent_in_sight(hiders, gone)}\t{parts[at]}\n")
    }
  }

  text
}

fn percent_in_sight(hiders: [Map<Int, F64>], gone: [Int]) -> Int {
  100 * hiders.count(pixel => pixel.all((part, _) => gone.has(part))) / hiders.size
}
