// Lines up a rule's blocs with the first rule's, for the rows of a comparison.

// The blocs are given by their positions. An admitted bloc has none before, a merged one has
// several, and a dropped one has none after.
pub data Pairing { before: List<Size>, after: Size? }

// For each of the first rule's blocs, `successors` has its position under the other rule, which has
// `bloc_count` blocs. It has none for one that's dropped.
pub fn pair_up(successors: [Size?], bloc_count: Size) -> List<Pairing> {
  require successors.all(successor => successor is not some(after) or after < bloc_count)

  // Each bloc of either senate is in exactly one row, and only once.
  claim every bloc in 0..successors.size {
    result.sum(row => row.before.count(its => its == bloc)) == 1
  }

  claim every bloc in 0..bloc_count { result.count(row => row.after == bloc) == 1 }

  // A row only compares a bloc with what it became.
  claim every row in result {
    every bloc in row.before { bloc < successors.size and successors[bloc] == row.after }
  }

  var rows = List<Pairing>(), next: Size = 0
  for bloc, successor in successors {
    if successor is none {
      rows.push(Pairing { before: [bloc], after: none })
    } else if successor == next {
      rows.push(row_for(successors, next))
      next += 1
    }
  }

  for after in next..bloc_count { rows.push(row_for(successors, after)) }
  rows
}

fn row_for(successors: [Size?], after: Size) -> Pairing {
  var before = List<Size>()
  for bloc, successor in successors {
    if successor == after { before.push(bloc) }
  }

  Pairing { before, after }
}

test "the rows follow the rule's blocs, with each dropped one in its old place" {
  expect pair_up([none, 0, none, 1, 0, none], 3) == [
    Pairing { before: [0], after: none },
    Pairing { before: [1, 4], after: 0 },
    Pairing { before: [2], after: none },
    Pairing { before: [3], after: 1 },
    Pairing { before: [5], after: none },
    Pairing { before: [], after: 2 },
  ]
}
