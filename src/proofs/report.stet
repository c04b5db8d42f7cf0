// Taking the lowest bit each time names every member once, in the senate's order. And a count is 0
// just for a bloc that's powerless.
part of report

// It has the coalition's members from its own first one on.
spec fn is_rest_of(coalition: Coalition, left: Coalition) -> Bool {
  left != 0 and left == coalition & ~((u32(1) << left.trailing_zeros()) - 1)
}

proof fn the_lowest_is_named_next(coalition: Coalition, left: Coalition) {
  require is_rest_of(coalition, left)

  spec bloc = left.trailing_zeros()
  spec rest = left & (left - 1)
  claim is_member(coalition, bloc) and bloc < rest.trailing_zeros() by bits
  claim (rest == 0) == (coalition < 2 << bloc) by bits
  claim rest == 0 or is_rest_of(coalition, rest) by bits
  claim every other in bloc + 1..rest.trailing_zeros() { not is_member(coalition, other) } by bits
}

proof fn outsiders_are_skipped(names: [Text], coalition: Coalition, from: Int, to: Int) {
  require 0 <= from <= to, every bloc in from..to { not is_member(coalition, bloc) }
  decreases to - from
  claim names_from(names, coalition, from) == names_from(names, coalition, to)

  if from < to { outsiders_are_skipped(names, coalition, from + 1, to) }
}

proof fn only_the_powerless_have_no_count(rule: Rule, power: Power) {
  require power.is_exact(rule.senate.weights, rule.thresholds)
  claim every bloc, count in power.decisive {
    (count == 0) == changes_no_outcome(rule.senate.weights, rule.thresholds, bloc)
  } by {
    never_decisive_means_powerless(rule.senate.weights, rule.thresholds, bloc)
  }
}
