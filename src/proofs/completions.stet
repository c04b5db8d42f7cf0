// Counting the minimal winning coalitions that some members can be completed to.
import ../game { Game, zeroing_changes_no_outcome }
import ../tallies { Tallies }
import ../voting {
  Held, count_minimal, exact, held, is_member, is_minimal_with, wins, wins_with_nobody_to_spare,
}
import ./members { first_bloc_is_the_lowest_bit, leaving_subtracts, nobody_holds_nothing }
import ./subsets {
  a_choice_is_a_subset, a_set_has_no_other_bits, are_different_blocs, chosen_from,
  first_is_not_among_the_rest, is_within, one_more_member, only, only_has_one, outsider_joins,
  set_of, union_has_both,
}

pub spec fn is_minimal(game: Game, coalition: u32) -> Bool {
  opaque

  wins_with_nobody_to_spare(game.weights, game.thresholds, coalition)
}

// A winner that has this much over the thresholds needs each of these members.
pub spec fn are_all_needed(weights: [Tallies], members: Int, surplus: Held) -> Bool {
  every bloc, weight in weights {
    if is_member(members, bloc) { not surplus.reaches(exact(weight)) }
  }
}

pub proof fn minimal_means_all_are_needed(game: Game, coalition: u32) {
  spec surplus = held(game.counted, coalition).minus(exact(game.thresholds))
  claim is_minimal(game, coalition)
    == (surplus.reaches(Held {}) and are_all_needed(game.counted, coalition, surplus))

  unfold is_minimal(game, coalition)
  zeroing_changes_no_outcome(game.weights, game.counted, game.thresholds, coalition)
  prove every bloc, weight in game.counted {
    if is_member(coalition, bloc) {
      wins(game.weights, game.thresholds, coalition - (1 << bloc)) == surplus.reaches(exact(weight))
    }
  } by {
    zeroing_changes_no_outcome(game.weights, game.counted, game.thresholds, coalition - (1 << bloc))
    leaving_subtracts(game.counted, coalition, bloc)
  }
}

// How many subsets of the free blocs make a minimal winning coalition of these members.
pub spec fn completions(game: Game, free: u32, members: u32) -> Int {
  opaque

  completions_below(game, free, members, 1 << game.weights.size)
}

pub spec fn completions_below(game: Game, free: u32, members: u32, end: Int) -> Int {
  if not 0 < end <= 1 << 30 { return 0 }
  added = u32(end - 1)
  completions_below(game, free, members, end - 1)
    + Int(is_within(added, free) and is_minimal(game, members | added))
}

pub proof fn completions_split(game: Game, free: u32, members: u32, bloc: Int) {
  require 0 <= bloc < game.weights.size,
    not is_member(free, bloc),
    free | only(bloc) < 1 << game.weights.size
  claim completions(game, free | only(bloc), members)
    == completions(game, free, members) + completions(game, free, members | only(bloc))

  end = 1 << game.weights.size
  unfold completions(game, free | only(bloc), members)
  unfold completions(game, free, members)
  unfold completions(game, free, members | only(bloc))
  outsider_joins(free, free, bloc)
  completions_below_split(game, free, members, bloc, end)
  no_subset_is_above_its_set(game, free, members | only(bloc), end - (1 << bloc), end)
}

proof fn completions_below_split(game: Game, free: u32, members: u32, bloc: Int, end: Int) {
  require 0 <= bloc < 30, not is_member(free, bloc), 0 <= end <= 1 << 30
  decreases end
  claim completions_below(game, free | only(bloc), members, end)
    == completions_below(game, free, members, end)
      + completions_below(game, free, members | only(bloc), end - only(bloc))

  if end > 0 {
    completions_below_split(game, free, members, bloc, end - 1)
    subsets_split(u32(end - 1), free, members, bloc)
  }
}

proof fn subsets_split(added: u32, free: u32, members: u32, bloc: Int) {
  require 0 <= bloc < 30, not is_member(free, bloc)
  claim if added >= only(bloc) and is_within(added - only(bloc), free) {
    is_within(added, free | only(bloc))
      and not is_within(added, free)
      and members | added == (members | only(bloc)) | (added - only(bloc))
  } else {
    is_within(added, free | only(bloc)) == is_within(added, free)
  } by bits
}

proof fn no_subset_is_above_its_set(game: Game, free: u32, members: u32, from: Int, end: Int) {
  require free < from <= end <= 1 << 30
  decreases end
  claim completions_below(game, free, members, end) == completions_below(game, free, members, from)

  if end > from {
    no_subset_is_above_its_set(game, free, members, from, end - 1)
    prove not is_within(u32(end - 1), free) by bits
  }
}

pub proof fn nothing_can_be_added(game: Game, free: u32, members: u32) {
  require every added: u32 {
    if added != 0 and is_within(added, free) { not is_minimal(game, members | added) }
  }

  claim completions(game, free, members) == Int(is_minimal(game, members))

  unfold completions(game, free, members)
  prove every end in 1..(1 << game.weights.size) + 1 {
    completions_below(game, free, members, end) == Int(is_minimal(game, members))
  }
}

pub proof fn completions_of_nobody_are_all(game: Game, everyone: u32, end: Int) {
  require everyone == (1 << game.weights.size) - 1, 0 <= end <= 1 << game.weights.size
  decreases end
  claim completions_below(game, everyone, 0, end) == range_list(0, end)
    .count(coalition => is_minimal_with(game.weights, game.thresholds, none, coalition))

  if end > 0 {
    completions_of_nobody_are_all(game, everyone, end - 1)
    small_numbers_are_subsets(u32(end - 1), everyone, game.weights.size)
    unfold is_minimal(game, u32(end - 1))
  }
}

pub proof fn completions_of_a_bloc_are_all_of_its(game: Game, others: u32, bloc: Size) {
  require bloc < game.weights.size, not is_member(others, bloc)
  require others | only(bloc) == (1 << game.weights.size) - 1
  claim completions(game, others, only(bloc)) == count_minimal(game.weights, game.thresholds, bloc)

  end = 1 << game.weights.size
  completions_below_have_the_bloc(game, others, bloc, end)
  no_subset_is_above_its_set(game, others, only(bloc), end - (1 << bloc), end)
}

proof fn completions_below_have_the_bloc(game: Game, others: u32, bloc: Size, end: Int) {
  require bloc < game.weights.size, not is_member(others, bloc)
  require others | only(bloc) == (1 << game.weights.size) - 1, 0 <= end <= 1 << game.weights.size
  decreases end
  claim completions_below(game, others, only(bloc), end - only(bloc)) == range_list(0, end)
    .count(coalition => is_minimal_with(game.weights, game.thresholds, bloc, coalition))

  if end > 0 {
    completions_below_have_the_bloc(game, others, bloc, end - 1)
    a_member_is_added_to_its_partners(u32(end - 1), others, bloc)
  }
}

pub proof fn a_member_is_added_to_its_partners(coalition: u32, others: u32, bloc: Int) {
  require 0 <= bloc < 30, not is_member(others, bloc), is_within(coalition, others | only(bloc))
  claim if coalition >= only(bloc) and is_within(coalition - only(bloc), others) {
    is_member(coalition, bloc) and only(bloc) | (coalition - only(bloc)) == coalition
  } else {
    not is_member(coalition, bloc)
  } by bits
}

pub proof fn a_completion_is_counted(game: Game, free: u32, members: u32, added: u32, end: Int) {
  require is_within(added, free), is_minimal(game, members | added), 0 <= end <= 1 << 30
  decreases end
  claim completions_below(game, free, members, end) >= Int(added < end)

  if end > 0 { a_completion_is_counted(game, free, members, added, end - 1) }
}

pub proof fn small_numbers_are_subsets(coalition: u32, everyone: u32, bloc_count: Int) {
  require 0 <= bloc_count <= 30, everyone == (1 << bloc_count) - 1
  claim is_within(coalition, everyone) == (coalition <= everyone) by bits
}

// The same count, with the subsets numbered by their positions in a list, as the tail's are.
pub spec fn choices_below(game: Game, blocs: [Int], members: u32, end: Int) -> Int {
  if end <= 0 { return 0 }
  choices_below(game, blocs, members, end - 1)
    + Int(is_minimal(game, members | chosen_from(blocs, end - 1)))
}

proof fn choices_split(game: Game, blocs: [Int], members: u32, half: Int) {
  require blocs.size > 0, half >= 0
  decreases half
  claim choices_below(game, blocs, members, 2 * half)
    == choices_below(game, blocs[1..], members, half)
      + choices_below(game, blocs[1..], members | only(blocs[0]), half)

  if half > 0 {
    others = chosen_from(blocs[1..], half - 1)
    choices_split(game, blocs, members, half - 1)
    unfold choices_below(game, blocs, members, 2 * half) 2
    prove chosen_from(blocs, 2 * half - 2) == others by { unfold chosen_from(blocs, 2 * half - 2) }
    prove members | chosen_from(blocs, 2 * half - 1) == (members | only(blocs[0])) | others by {
      unfold chosen_from(blocs, 2 * half - 1)
    }
  }
}

pub proof fn choices_are_the_completions(game: Game, blocs: [Int], members: u32) {
  require are_different_blocs(blocs, game.weights.size)
  decreases blocs.size
  claim choices_below(game, blocs, members, 1 << blocs.size)
    == completions(game, set_of(blocs), members)

  if blocs.size > 0 {
    rest = blocs[1..]
    first_is_not_among_the_rest(blocs, game.weights.size)
    a_set_has_no_other_bits(blocs, game.weights.size)
    choices_split(game, blocs, members, 1 << rest.size)
    choices_are_the_completions(game, rest, members)
    choices_are_the_completions(game, rest, members | only(blocs[0]))
    completions_split(game, set_of(rest), members, blocs[0])
  } else {
    prove set_of(blocs) == 0 and chosen_from(blocs, 0) == 0
    nothing_can_be_added(game, 0, members)
    unfold choices_below(game, blocs, members, 1) 2
  }
}

pub proof fn a_choice_has_its_blocs_weights(
  all: [Tallies],
  blocs: [Int],
  weights: [Tallies],
  subset: Int,
  surplus: Held,
) {
  require are_different_blocs(blocs, all.size), 0 <= subset < 1 << blocs.size
  require weights.size == blocs.size, every at, bloc in blocs { weights[at] == all[bloc] }
  decreases blocs.size
  claim held(all, chosen_from(blocs, subset)) == held(weights, subset)
  claim are_all_needed(all, chosen_from(blocs, subset), surplus)
    == are_all_needed(weights, subset, surplus)

  unfold chosen_from(blocs, subset)
  if blocs.size > 0 {
    others = chosen_from(blocs[1..], subset / 2)
    first_is_not_among_the_rest(blocs, all.size)
    a_choice_has_its_blocs_weights(all, blocs[1..], weights[1..], subset / 2, surplus)
    a_choice_is_a_subset(blocs[1..], subset / 2)
    outsider_joins(others, set_of(blocs[1..]), blocs[0])
    one_more_member(all, others, blocs[0])
    one_more_is_needed(all, others, blocs[0], surplus)
    first_bloc_is_the_lowest_bit(weights, subset, 0)
    the_first_is_needed_too(weights, subset, surplus)
  } else {
    nobody_holds_nothing(all)
  }
}

pub proof fn one_more_is_needed(weights: [Tallies], others: u32, bloc: Int, surplus: Held) {
  require 0 <= bloc < weights.size <= 30
  claim are_all_needed(weights, others | only(bloc), surplus)
    == (are_all_needed(weights, others, surplus) and not surplus.reaches(exact(weights[bloc])))

  union_has_both(others, only(bloc))
  only_has_one(bloc)
}

proof fn the_first_is_needed_too(weights: [Tallies], subset: Int, surplus: Held) {
  require 0 < weights.size <= 30, 0 <= subset < 1 << 30
  claim are_all_needed(weights, subset, surplus)
    == (are_all_needed(weights[1..], subset / 2, surplus)
      and not (subset % 2 == 1 and surplus.reaches(exact(weights[0]))))

  first_bloc_is_the_lowest_bit(weights, subset, 0)
  prove every bloc in 1..weights.size {
    is_member(subset, bloc) == is_member(subset / 2, bloc - 1)
      and weights[bloc] == weights[1..][bloc - 1]
  } by {
    first_bloc_is_the_lowest_bit(weights, subset, bloc)
  }
}
