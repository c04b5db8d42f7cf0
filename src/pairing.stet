// Lines up a rule's blocs with the first rule's, for the rows of a comparison.

// The blocs are given by their positions. An admitted bloc has none before, a merged one has
// several, and a dropped one has none after.
pub data Pairing { before: List<Size>, after: Size? }

spec fn times_before(rows: [Pairing], bloc: Int) -> Int {
  rows.sum(row => row.before.count(its => its == bloc))
}

spec fn times_after(rows: [Pairing], bloc: Int) -> Int {
  rows.count(row => row.after is some(its) and its == bloc)
}

// The row only compares blocs with what they became.
spec fn Pairing.follows(self, successors: [Size?]) -> Bool {
  every bloc in @before { bloc < successors.size and successors[bloc] == @after }
}

pub spec fn are_below(successors: [Size?], bloc_count: Int) -> Bool {
  every successor in successors {
    if successor is some(after) { after < bloc_count }
  }
}

// For each of the first rule's blocs, `successors` has its position under the other rule, which has
// `bloc_count` blocs. It has none for one that's dropped.
pub fn pair_up(successors: [Size?], bloc_count: Size) -> List<Pairing> {
  proved require are_below(successors, bloc_count)

  // Each bloc of either senate is in exactly one row, and only once.
  claim every bloc in 0..successors.size { times_before(result, bloc) == 1 }
  claim every bloc in 0..bloc_count { times_after(result, bloc) == 1 }
  claim every row in result { row.follows(successors) }

  var rows = List<Pairing>(), next: Size = 0
  for bloc, successor in successors {
    // A merged bloc's row is added at its earliest member, and already has the later ones.
    invariant next <= bloc_count and are_paired_so_far(rows, successors, bloc, next)

    if successor is none {
      rows.push(Pairing { before: [bloc], after: none })
    } else if successor == next {
      rows.push(row_for(successors, next))
      next += 1
    }
  }

  for after in next..bloc_count {
    invariant are_paired_so_far(rows, successors, successors.size, after)

    rows.push(row_for(successors, after))
  }

  rows
}

// The rows have the dropped blocs below `passed`, and the other rule's blocs below `next`.
spec fn are_paired_so_far(rows: [Pairing], successors: [Size?], passed: Int, next: Int) -> Bool {
  (every bloc, successor in successors {
    has_a_row = if successor is some(after) { after < next } else { bloc < passed }
    times_before(rows, bloc) == if has_a_row { 1 } else { 0 }
  })
    and (every bloc: Size {
      times_after(rows, bloc) == if bloc < next { 1 } else { 0 }
    })
    and every row in rows { row.follows(successors) }
}

fn row_for(successors: [Size?], after: Size) -> Pairing {
  claim result.after == after and result.follows(successors)
  claim every bloc, successor in successors {
    result.before.count(its => its == bloc) == if successor == after { 1 } else { 0 }
  }

  var before = List<Size>()
  for bloc, successor in successors {
    invariant every other in 0..successors.size {
      before.count(its => its == other)
        == if other < bloc and successors[other] == after { 1 } else { 0 }
    }

    if successor == after { before.push(bloc) }
  }

  Pairing { before, after }
}

test "the rows follow the rule's blocs, with each dropped one in its old place" {
  expect pair_up([none, 0, none, 1, 0, none], 3) == [
    Pairing { before: [0], after: none },
    Pairing { before: [1, 4], after: 0 },
    Pairing { before: [2], after: none },
    Pairing { before: [3], after: 1 },
    Pairing { before: [5], after: none },
    Pairing { before: [], after: 2 },
  ]
}
