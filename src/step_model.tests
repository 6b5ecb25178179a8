// The order of the steps, done the slow way from the ticket's words.

// `covers[a][b]` says whether a covers b. This adds each part itself, and all that it leads to.
pub fn closure(covers: [List<Bool>]) -> List<List<Bool>> {
  parts = List.filled_by(covers.size, part => part)
  var leads_to = parts.map(a => parts.map(b => a == b or covers[a][b]))
  for middle in parts {
    for a in parts {
      for b in parts {
        if leads_to[a][middle] and leads_to[middle][b] { leads_to[a][b] = true }
      }
    }
  }

  leads_to
}

// Returns each part's step.
pub fn plain_steps(hidden: [Int], covers: [List<Bool>]) -> List<Int> {
  parts = List.filled_by(hidden.size, part => part)
  leads_to = closure(covers)
  var steps = parts.map(_ => 0)
  for step in 1..=parts.size {
    left = parts.filter(part => steps[part] == 0)
    free =
      left.filter(part => left.all(other => leads_to[part][other] or not leads_to[other][part]))
    most = free.map(part => hidden[part]).max() else break
    next = free.filter(part => hidden[part] == most)[0]
    for part in left {
      if leads_to[part][next] and leads_to[next][part] { steps[part] = step }
    }
  }

  steps
}
