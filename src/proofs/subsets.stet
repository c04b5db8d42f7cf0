// Coalitions as sets: their unions, and the subsets of a list of blocs.
import ../tallies { Tallies }
import ../voting { exact, held, is_member }
import ./members { leaving_subtracts }
import ./ones { a_full_adder_keeps_the_ones, count_ones_counts }

pub spec fn is_within(part: u32, whole: u32) -> Bool { part & ~whole == 0 }

pub spec fn only(bloc: Int) -> u32 {
  if 0 <= bloc < 32 { u32(1) << bloc } else { 0 }
}

pub spec fn are_different_blocs(blocs: [Int], bloc_count: Int) -> Bool {
  blocs.size <= bloc_count <= 30
    and (every bloc in blocs { 0 <= bloc < bloc_count })
    and every j in 0..blocs.size {
      every i in 0..j { blocs[i] != blocs[j] }
    }
}

// The coalition of all these blocs.
pub spec fn set_of(blocs: [Int]) -> u32 {
  opaque

  if blocs.size == 0 { 0 } else { set_of(blocs[1..]) | only(blocs[0]) }
}

// The coalition of those whose positions in the list are the subset's bits.
pub spec fn chosen_from(blocs: [Int], subset: Int) -> u32 {
  opaque

  if blocs.size == 0 { return 0 }
  others = chosen_from(blocs[1..], subset / 2)
  if subset % 2 == 1 { others | only(blocs[0]) } else { others }
}

pub proof fn union_has_both(a: u32, b: u32) {
  claim every bloc in 0..32 {
    is_member(a | b, bloc) == (is_member(a, bloc) or is_member(b, bloc))
  } by bits
}

pub proof fn only_has_one(bloc: Int) {
  require 0 <= bloc < 32
  claim every other in 0..32 { is_member(only(bloc), other) == (other == bloc) } by bits
  claim only(bloc).count_ones() == 1 and only(bloc).reverse_bits() == 1 << (31 - bloc) by bits
}

pub proof fn apart_sets_add_up(a: u32, b: u32) {
  require a & b == 0
  claim a | b == a + b by bits
  claim (a | b).reverse_bits() == a.reverse_bits() + b.reverse_bits() by bits
  claim (a | b).count_ones() == a.count_ones() + b.count_ones() by {
    a_full_adder_keeps_the_ones(a, b, 0, a | b, 0, u64.max_value())
    count_ones_counts(a, u64.max_value())
    count_ones_counts(b, u64.max_value())
    count_ones_counts(a | b, u64.max_value())
  }
}

pub proof fn apart_sets_hold_their_sum(weights: [Tallies], a: u32, b: u32) {
  require a & b == 0, weights.size <= 32
  claim held(weights, a | b) == held(weights, a).plus(held(weights, b))

  if weights.size > 0 {
    last = weights.size - 1
    union_has_both(a, b)
    prove not (is_member(a, last) and is_member(b, last)) by bits
    apart_sets_hold_their_sum(weights[..last], a, b)
  }
}

pub proof fn outsider_joins(part: u32, whole: u32, bloc: Int) {
  require is_within(part, whole), 0 <= bloc < 32, not is_member(whole, bloc)
  claim part & only(bloc) == 0 and not is_member(part, bloc) by bits
  claim is_member(part | only(bloc), bloc) and part | only(bloc) == part + (1 << bloc) by bits
}

pub proof fn set_has_its_blocs(blocs: [Int], bloc: Int) {
  require 0 <= bloc < 32
  claim is_member(set_of(blocs), bloc) == any at in 0..blocs.size { blocs[at] == bloc }

  unfold set_of(blocs)
  if blocs.size > 0 {
    set_has_its_blocs(blocs[1..], bloc)
    union_has_both(set_of(blocs[1..]), only(blocs[0]))
    if 0 <= blocs[0] < 32 { only_has_one(blocs[0]) }
    prove every at in 1..blocs.size { blocs[at] == blocs[1..][at - 1] }
  }
}

pub proof fn first_is_not_among_the_rest(blocs: [Int], bloc_count: Int) {
  require are_different_blocs(blocs, bloc_count), blocs.size > 0
  claim are_different_blocs(blocs[1..], bloc_count) and not is_member(set_of(blocs[1..]), blocs[0])
  claim set_of(blocs) == set_of(blocs[1..]) | only(blocs[0])

  set_has_its_blocs(blocs[1..], blocs[0])
}

proof fn halving_drops_a_member(subset: u32) {
  claim subset.count_ones() == (subset / 2).count_ones() + subset % 2
}

pub proof fn union_keeps_within(part: u32, whole: u32, more: u32) {
  require is_within(part, whole)
  claim is_within(part, whole | more) and is_within(part | more, whole | more) by bits
}

pub proof fn a_choice_is_a_subset(blocs: [Int], subset: Int) {
  require are_different_blocs(blocs, 30), 0 <= subset < 1 << blocs.size
  decreases blocs.size
  claim is_within(chosen_from(blocs, subset), set_of(blocs))
  claim chosen_from(blocs, subset).count_ones() == u32(subset).count_ones()

  unfold chosen_from(blocs, subset)
  if blocs.size > 0 {
    others = chosen_from(blocs[1..], subset / 2)
    first_is_not_among_the_rest(blocs, 30)
    a_choice_is_a_subset(blocs[1..], subset / 2)
    outsider_joins(others, set_of(blocs[1..]), blocs[0])
    apart_sets_add_up(others, only(blocs[0]))
    only_has_one(blocs[0])
    halving_drops_a_member(u32(subset))
    union_keeps_within(others, set_of(blocs[1..]), only(blocs[0]))
  }
}

pub proof fn higher_choices_have_earlier_blocs(blocs: [Int], low: Int, high: Int) {
  require are_different_blocs(blocs, 30), every at in 1..blocs.size { blocs[at - 1] > blocs[at] }
  require 0 <= low < high < 1 << blocs.size
  decreases blocs.size
  claim chosen_from(blocs, high).reverse_bits() - chosen_from(blocs, low).reverse_bits()
    >= 1 << (31 - blocs[0])

  first_is_not_among_the_rest(blocs, 30)
  first_bloc_adds_its_mirror(blocs, low)
  first_bloc_adds_its_mirror(blocs, high)
  if low / 2 < high / 2 {
    higher_choices_have_earlier_blocs(blocs[1..], low / 2, high / 2)
    prove 1 << (31 - blocs[1]) >= 2 << (31 - blocs[0])
  } else {
    prove low / 2 == high / 2 and low % 2 == 0 and high % 2 == 1
    prove chosen_from(blocs[1..], low / 2) == chosen_from(blocs[1..], high / 2)
  }
}

proof fn first_bloc_adds_its_mirror(blocs: [Int], subset: Int) {
  require are_different_blocs(blocs, 30), blocs.size > 0, 0 <= subset < 1 << blocs.size

  spec others = chosen_from(blocs[1..], subset / 2)
  claim chosen_from(blocs, subset).reverse_bits()
    == others.reverse_bits() + if subset % 2 == 1 { 1 << (31 - blocs[0]) } else { 0 }

  unfold chosen_from(blocs, subset)
  first_is_not_among_the_rest(blocs, 30)
  a_choice_is_a_subset(blocs[1..], subset / 2)
  outsider_joins(others, set_of(blocs[1..]), blocs[0])
  apart_sets_add_up(others, only(blocs[0]))
  only_has_one(blocs[0])
}

pub proof fn same_members_same_set(a: u32, b: u32) {
  claim if every bloc in 0..32 { is_member(a, bloc) == is_member(b, bloc) } { a == b } by bits
}

pub proof fn order_changes_no_set(a: [Int], b: [Int], bloc_count: Int) {
  require is_permutation(a, b), are_different_blocs(b, bloc_count)
  claim are_different_blocs(a, bloc_count) and a.size == b.size and set_of(a) == set_of(b)

  permutation_size(a, b)
  permutation_distinct(a, b, bloc => bloc)
  permutation_has_same_items(a, b)
  prove every bloc in 0..32 { is_member(set_of(a), bloc) == is_member(set_of(b), bloc) } by {
    set_has_its_blocs(a, bloc)
    set_has_its_blocs(b, bloc)
  }

  same_members_same_set(set_of(a), set_of(b))
}

pub proof fn one_more_member(weights: [Tallies], others: u32, bloc: Int) {
  require 0 <= bloc < weights.size <= 30, not is_member(others, bloc)
  claim held(weights, others | only(bloc)) == held(weights, others).plus(exact(weights[bloc]))
  claim (others | only(bloc)).count_ones() == others.count_ones() + 1

  outsider_joins(others, others, bloc)
  leaving_subtracts(weights, others | only(bloc), bloc)
  apart_sets_add_up(others, only(bloc))
  only_has_one(bloc)
}

pub proof fn a_subset_has_the_bloc_or_not(part: u32, others: u32, bloc: Int) {
  require 0 <= bloc < 32, is_within(part, others | only(bloc))

  spec rest = part & ~only(bloc)
  claim is_within(rest, others) and not is_member(rest, bloc) by bits
  claim part == if is_member(part, bloc) { rest | only(bloc) } else { rest } by bits
}

pub proof fn one_more_undecided(order: [Int], at: Int, bloc_count: Int) {
  require are_different_blocs(order, bloc_count), 0 <= at < order.size

  spec later = set_of(order[at + 1..])
  claim set_of(order[at..]) == later | only(order[at]) and not is_member(later, order[at])

  first_is_not_among_the_rest(order[at..], bloc_count)
  prove order[at..][1..] == order[at + 1..]
}

pub proof fn a_set_has_no_other_bits(blocs: [Int], bloc_count: Int) {
  require 0 <= bloc_count <= 30, every bloc in blocs { 0 <= bloc < bloc_count }
  claim set_of(blocs) < 1 << bloc_count

  unfold set_of(blocs)
  if blocs.size > 0 {
    a_set_has_no_other_bits(blocs[1..], bloc_count)
    joining_keeps_the_size(set_of(blocs[1..]), blocs[0], bloc_count)
  }
}

proof fn joining_keeps_the_size(others: u32, bloc: Int, bloc_count: Int) {
  require 0 <= bloc < bloc_count <= 30, others < 1 << bloc_count
  claim others | only(bloc) < 1 << bloc_count by bits
}

pub proof fn one_is_added(set: u32, bloc: Int) {
  require 0 <= bloc < 32
  claim every other in 0..32 {
    is_member(set | only(bloc), other) == (is_member(set, other) or other == bloc)
  }

  union_has_both(set, only(bloc))
  only_has_one(bloc)
}

pub proof fn some_are_removed(set: u32, removed: u32) {
  claim every bloc in 0..32 {
    is_member(set & ~removed, bloc) == (is_member(set, bloc) and not is_member(removed, bloc))
  } by bits
}

// The opposite of chosen_from.
pub spec fn positions_in(blocs: [Int], set: u32) -> Int {
  if blocs.size == 0 { return 0 }
  2 * positions_in(blocs[1..], set & ~only(blocs[0])) + Int(is_member(set, blocs[0]))
}

pub proof fn every_subset_is_a_choice(blocs: [Int], set: u32) {
  require are_different_blocs(blocs, 30), is_within(set, set_of(blocs))
  decreases blocs.size
  claim 0 <= positions_in(blocs, set) < 1 << blocs.size
  claim chosen_from(blocs, positions_in(blocs, set)) == set

  unfold set_of(blocs)
  unfold chosen_from(blocs, positions_in(blocs, set))
  if blocs.size > 0 {
    a_subset_has_the_bloc_or_not(set, set_of(blocs[1..]), blocs[0])
    every_subset_is_a_choice(blocs[1..], set & ~only(blocs[0]))
  }
}

pub proof fn all_the_blocs_are_everyone(blocs: [Int]) {
  require are_different_blocs(blocs, blocs.size)
  claim set_of(blocs) == (1 << blocs.size) - 1

  everyone = u32((1 << blocs.size) - 1)
  pigeonhole_in_range(blocs, bloc => bloc, 0, blocs.size)
  prove every bloc in 0..32 { is_member(everyone, bloc) == (bloc < blocs.size) } by bits
  prove every bloc in 0..32 { is_member(set_of(blocs), bloc) == (bloc < blocs.size) } by {
    set_has_its_blocs(blocs, bloc)
  }

  same_members_same_set(set_of(blocs), everyone)
}
