// Counting winners. A count over numbered coalitions equals `ways`, which has no numbers in it, and
// so doesn't depend on the blocs' order.
import ../tallies { Tallies }
import ../voting {
  Held, changes_no_outcome, count_decisive, count_winning, exact, held, is_decisive, is_member,
  wins,
}
import ./members { first_bloc_is_the_lowest_bit, leaving_subtracts }

// A negative bloc stands for no condition, so that a total is counted as a bloc's wins are.
pub spec fn includes(coalition: Int, bloc: Int) -> Bool { bloc < 0 or is_member(coalition, bloc) }

// How many of the coalitions below `end` include the bloc and reach what's needed.
pub spec fn winners(weights: [Tallies], needed: Held, bloc: Int, end: Int) -> Int {
  opaque

  range_list(0, end)
    .count(coalition => includes(coalition, bloc) and held(weights, coalition).reaches(needed))
}

// The number of ways to choose blocs that reach what's needed.
spec fn ways(weights: [Tallies], needed: Held) -> Int {
  first = weights.first() else return Int(Held {}.reaches(needed))
  ways(weights[1..], needed) + ways(weights[1..], needed.minus(exact(first)))
}

proof fn winners_split_on_the_first_bloc(weights: [Tallies], needed: Held, bloc: Int, half: Int) {
  require 0 < weights.size <= 30, 0 <= half <= 1 << 30, bloc < 30
  decreases half

  spec rest = weights[1..]
  claim winners(weights, needed, bloc, 2 * half)
    == winners(rest, needed.minus(exact(weights[0])), bloc - 1, half)
      + if bloc == 0 { 0 } else { winners(rest, needed, bloc - 1, half) }

  if half > 0 {
    others = half - 1
    winners_split_on_the_first_bloc(weights, needed, bloc, others)
    first_bloc_is_the_lowest_bit(weights, 2 * others, bloc)
    first_bloc_is_the_lowest_bit(weights, 2 * others + 1, bloc)
    one_more_coalition(weights, needed, bloc, 2 * others)
    one_more_coalition(weights, needed, bloc, 2 * others + 1)
    one_more_coalition(rest, needed, bloc - 1, others)
    one_more_coalition(rest, needed.minus(exact(weights[0])), bloc - 1, others)
  }
}

pub proof fn one_more_coalition(weights: [Tallies], needed: Held, bloc: Int, end: Int) {
  require end >= 0
  claim winners(weights, needed, bloc, end + 1)
    == winners(weights, needed, bloc, end)
      + Int(includes(end, bloc) and held(weights, end).reaches(needed))
}

proof fn winners_are_ways(weights: [Tallies], needed: Held, bloc: Int) {
  require bloc < weights.size <= 30
  decreases weights.size
  claim winners(weights, needed, bloc, 1 << weights.size)
    == if bloc < 0 {
      ways(weights, needed)
    } else {
      ways(weights.without(bloc), needed.minus(exact(weights[bloc])))
    }

  if weights.size > 0 {
    rest = weights[1..]
    winners_split_on_the_first_bloc(weights, needed, bloc, 1 << rest.size)
    winners_are_ways(rest, needed, bloc - 1)
    winners_are_ways(rest, needed.minus(exact(weights[0])), bloc - 1)
    prove if bloc > 0 { weights.without(bloc)[1..] == rest.without(bloc - 1) }
    prove if bloc == 0 { weights.without(bloc) == rest }
  }
}

proof fn ways_split_on_any_bloc(weights: [Tallies], needed: Held, bloc: Int) {
  require 0 <= bloc < weights.size
  decreases bloc

  spec others = weights.without(bloc)
  claim ways(weights, needed)
    == ways(others, needed) + ways(others, needed.minus(exact(weights[bloc])))

  if bloc > 0 {
    ways_split_on_any_bloc(weights[1..], needed, bloc - 1)
    ways_split_on_any_bloc(weights[1..], needed.minus(exact(weights[0])), bloc - 1)
    prove others[1..] == weights[1..].without(bloc - 1)
  } else {
    prove others == weights[1..]
  }
}

proof fn order_is_ignored(a: [Tallies], b: [Tallies], needed: Held) {
  require is_permutation(a, b)
  decreases a.size
  claim ways(a, needed) == ways(b, needed)

  permutation_size(a, b)
  if a.size > 0 {
    prove b.has(a[0])
    if b.find(a[0]) is some(at) {
      others_are_the_same(a, 0, b, at)
      ways_split_on_any_bloc(a, needed, 0)
      ways_split_on_any_bloc(b, needed, at)
      order_is_ignored(a.without(0), b.without(at), needed)
      order_is_ignored(a.without(0), b.without(at), needed.minus(exact(a[0])))
    }
  }
}

proof fn others_are_the_same(a: [Tallies], i: Int, b: [Tallies], j: Int) {
  require is_permutation(a, b), 0 <= i < a.size, 0 <= j < b.size, a[i] == b[j]
  claim is_permutation(a.without(i), b.without(j))
}

// A winner doesn't need a member exactly if it has that member's weights to spare.
proof fn decisive_unless_spare(weights: [Tallies], thresholds: Tallies, bloc: Int, end: Int) {
  require 0 <= bloc < weights.size, end >= 0
  decreases end

  spec needed = exact(thresholds)
  claim range_list(0, end).count(coalition => is_decisive(weights, thresholds, coalition, bloc))
    == winners(weights, needed, bloc, end)
      - winners(weights, needed.plus(exact(weights[bloc])), bloc, end)

  if end > 0 {
    decisive_unless_spare(weights, thresholds, bloc, end - 1)
    if is_member(end - 1, bloc) { leaving_subtracts(weights, end - 1, bloc) }
  }
}

proof fn counts_are_ways(weights: [Tallies], thresholds: Tallies, bloc: Int) {
  require 0 <= bloc < weights.size <= 30

  spec needed = exact(thresholds)
  spec others = weights.without(bloc)
  claim count_decisive(weights, thresholds, bloc)
    == ways(others, needed.minus(exact(weights[bloc]))) - ways(others, needed)

  decisive_unless_spare(weights, thresholds, bloc, 1 << weights.size)
  winners_are_ways(weights, needed, bloc)
  winners_are_ways(weights, needed.plus(exact(weights[bloc])), bloc)
}

pub proof fn decisive_is_wins_with_less_wins_without(
  weights: [Tallies],
  thresholds: Tallies,
  bloc: Int,
) {
  require 0 <= bloc < weights.size <= 30

  spec wins_with = winners(weights, exact(thresholds), bloc, 1 << weights.size)
  claim count_decisive(weights, thresholds, bloc)
    == wins_with - (count_winning(weights, thresholds) - wins_with)

  total_has_no_condition(weights, thresholds)
  counts_are_ways(weights, thresholds, bloc)
  winners_are_ways(weights, exact(thresholds), bloc)
  ways_split_on_any_bloc(weights, exact(thresholds), bloc)
}

pub proof fn total_has_no_condition(weights: [Tallies], thresholds: Tallies) {
  require weights.size <= 30
  claim count_winning(weights, thresholds)
    == winners(weights, exact(thresholds), -1, 1 << weights.size)
  claim count_winning(weights, thresholds) == ways(weights, exact(thresholds))

  winners_are_ways(weights, exact(thresholds), -1)
}

// A bloc's count depends only on its own weights and the senate's, in any order.
pub proof fn same_weights_same_count(
  a: [Tallies],
  i: Int,
  b: [Tallies],
  j: Int,
  thresholds: Tallies,
) {
  require is_permutation(a, b), 0 <= i < a.size <= 30, 0 <= j < b.size <= 30, a[i] == b[j]
  claim count_decisive(a, thresholds, i) == count_decisive(b, thresholds, j)

  counts_are_ways(a, thresholds, i)
  counts_are_ways(b, thresholds, j)
  others_are_the_same(a, i, b, j)
  order_is_ignored(a.without(i), b.without(j), exact(thresholds))
  order_is_ignored(a.without(i), b.without(j), exact(thresholds).minus(exact(a[i])))
}

pub proof fn never_decisive_means_powerless(weights: [Tallies], thresholds: Tallies, bloc: Int) {
  require 0 <= bloc < weights.size <= 30
  claim (count_decisive(weights, thresholds, bloc) == 0)
    == changes_no_outcome(weights, thresholds, bloc)

  all = range_list(0, 1 << weights.size)
  count_range(all, coalition => is_decisive(weights, thresholds, coalition, bloc))
  prove every coalition in 0..1 << weights.size {
    if is_member(coalition, bloc) and not is_decisive(weights, thresholds, all[coalition], bloc) {
      wins(weights, thresholds, coalition) == wins(weights, thresholds, coalition - (1 << bloc))
    }
  } by {
    leaving_subtracts(weights, coalition, bloc)
  }
}

// The same blocs, followed by some that have no weight.
pub spec fn is_padded(padded: [Tallies], weights: [Tallies]) -> Bool {
  weights.size <= padded.size and every bloc, weight in padded {
    if bloc < weights.size { weight == weights[bloc] } else { exact(weight) == Held {} }
  }
}

proof fn padding_doubles_the_ways(padded: [Tallies], weights: [Tallies], needed: Held) {
  require is_padded(padded, weights), padded.size <= 30
  decreases padded.size
  claim ways(padded, needed) == ways(weights, needed) * (1 << (padded.size - weights.size))

  if weights.size > 0 {
    padding_doubles_the_ways(padded[1..], weights[1..], needed)
    padding_doubles_the_ways(padded[1..], weights[1..], needed.minus(exact(weights[0])))
  } else {
    if padded.size > 0 { padding_doubles_the_ways(padded[1..], weights, needed) }
  }
}

pub proof fn placing_scales_the_winning_count(
  weights: [Tallies],
  padded: [Tallies],
  shuffled: [Tallies],
  thresholds: Tallies,
) {
  require is_padded(padded, weights),
    is_permutation(shuffled, padded),
    shuffled.size == padded.size,
    padded.size <= 30
  claim count_winning(shuffled, thresholds)
    == count_winning(weights, thresholds) * (1 << (padded.size - weights.size))

  total_has_no_condition(shuffled, thresholds)
  total_has_no_condition(weights, thresholds)
  order_is_ignored(shuffled, padded, exact(thresholds))
  padding_doubles_the_ways(padded, weights, exact(thresholds))
}

pub proof fn padding_scales_a_decisive_count(
  weights: [Tallies],
  padded: [Tallies],
  thresholds: Tallies,
  bloc: Int,
) {
  require is_padded(padded, weights), 0 <= bloc < weights.size, padded.size <= 30
  claim count_decisive(padded, thresholds, bloc)
    == count_decisive(weights, thresholds, bloc) * (1 << (padded.size - weights.size))

  counts_are_ways(padded, thresholds, bloc)
  counts_are_ways(weights, thresholds, bloc)
  padding_doubles_the_ways(padded.without(bloc), weights.without(bloc), exact(thresholds))
  padding_doubles_the_ways(
    padded.without(bloc),
    weights.without(bloc),
    exact(thresholds).minus(exact(weights[bloc])),
  )
}
