// Ties the search's words and tables to the plain sums in plan.stet.
part of minimal

import ../voting { exact, held, held_by_all }
import ./completions {
  a_choice_has_its_blocs_weights, a_completion_is_counted, a_member_is_added_to_its_partners,
  choices_are_the_completions, choices_below, completions, completions_of_a_bloc_are_all_of_its,
  completions_of_nobody_are_all, completions_split, is_minimal, minimal_means_all_are_needed,
  nothing_can_be_added, small_numbers_are_subsets,
}
import ./members {
  leaving_clears_one_bit, leaving_subtracts, members_split, nobody_holds_more_than_all,
}
import ./plan {
  a_bloc_may_join_or_not, a_changed_word_shows_the_change, a_winner_can_spare_any_addition,
  additions_add_up, implied_levels_need_no_watching, needing_a_bloc_implies_a_stronger,
  outweighing_the_undecided_implies, settled_tallies_dont_matter, solutions_are_the_completions,
  stronger_levels_are_implied_too,
}
import ./subsets {
  a_choice_is_a_subset, a_set_has_no_other_bits, a_subset_has_the_bloc_or_not,
  all_the_blocs_are_everyone, chosen_from, every_subset_is_a_choice, first_is_not_among_the_rest,
  one_more_member, one_more_undecided, only, positions_in, some_are_removed, union_has_both,
}

// Its fields are what their comments say, with the blocs from this level on still undecided.
spec fn Partial.is_sound(self, plan: Plan, at: Int) -> Bool {
  0 <= at <= plan.order.size
    and @members & plan.undecided(at) == 0
    and @word == plan.word(@members)
    and plan.are_members(@watched, @members, at)
    and plan.are_settled(plan.short(@members), @watched, @settled)
    and plan.is_enough(at, @members, plan.short(@members), @watched)
}

spec fn Partial.loses(self, plan: Plan) -> Bool { not Held {}.reaches(plan.short(@members)) }

// The count is right for these members, and each coalition in it that could be listed was offered.
spec fn is_searched(plan: Plan, at: Int, members: Coalition, count: Int, list: Shortlist) -> Bool {
  count == completions(plan.game, plan.undecided(at), members)
    and are_offered(plan, at, members, list)
}

spec fn are_offered(plan: Plan, at: Int, members: Coalition, list: Shortlist) -> Bool {
  opaque

  every added: Coalition {
    if is_within(added, plan.undecided(at)) and is_minimal(plan.game, members | added) {
      list.covers(members | added)
    }
  }
}

// The count for a key, from nothing but its two words.
spec fn answer_to(plan: Plan, word: u64, watched: Levels) -> Int {
  opaque

  at = watched.bit_width() - 1
  plan.solutions_below(
    at,
    plan.game.layout.shortfalls(word),
    watched ^ only(at),
    1 << plan.order.size,
  )
}

proof fn word_is_true(plan: Plan, members: Coalition) {
  claim plan.shows(plan.word(members), plan.short(members))

  nobody_holds_more_than_all(plan.game.counted, members)
  a_changed_word_shows_the_change(plan, members, Held {}, Held {})
}

proof fn word_without_a_member_is_true(
  plan: Plan,
  at: Int,
  partial: Partial,
  member_at: Int,
  level: Level,
  added: Coalition,
) {
  require partial.is_sound(plan, at),
    is_member(partial.watched, member_at),
    level.is_for(plan.game, plan.order, member_at)
  require is_within(added, plan.undecided(at))

  spec short = plan.short(partial.members).plus(exact(plan.weights()[member_at]))
  claim plan.shows(partial.word - level.weight, short)
  claim plan.shows(
    partial.word - level.weight + plan.game.layout.packed(plan.sum(added)),
    short.minus(plan.sum(added)),
  )

  unfold level.is_for(plan.game, plan.order, member_at)
  leaving_subtracts(plan.game.counted, partial.members, plan.order[member_at])
  additions_add_up(plan, partial.members, plan.undecided(at), added)
  a_changed_word_shows_the_change(plan, partial.members, Held {}, exact(plan.weights()[member_at]))
  a_changed_word_shows_the_change(
    plan,
    partial.members,
    plan.sum(added),
    exact(plan.weights()[member_at]),
  )
}

proof fn guards_show_what_is_reached(plan: Plan, word: u64, short: Held, other: u64) {
  spec fields = plan.game.layout

  require fields.shortfalls(word) == short

  claim every tally in 0..3 {
    fields.has_guard(word, tally) == (short.at(tally) <= 0)
      and fields.has_guard(other & word, tally)
        == (fields.has_guard(other, tally) and short.at(tally) <= 0)
  } by {
    a_guard_means_no_shortfall(fields, word, other, tally)
  }
}

proof fn a_loser_is_not_minimal(plan: Plan, at: Int, members: Coalition, added: Coalition) {
  require members & plan.undecided(at) == 0, is_within(added, plan.undecided(at))
  claim plan.sum(plan.undecided(at)).reaches(plan.sum(added))
  claim if is_minimal(plan.game, members | added) { plan.sum(added).reaches(plan.short(members)) }

  additions_add_up(plan, members, plan.undecided(at), added)
  minimal_means_all_are_needed(plan.game, members | added)
}

proof fn the_hopeless_have_no_completions(
  plan: Plan,
  at: Int,
  partial: Partial,
  level: Level,
  list: Shortlist,
) {
  require partial.is_sound(plan, at), level.is_for(plan.game, plan.order, at)
  require not is_winning(partial.word +% level.undecided_weight, plan.game.guards)
  claim is_searched(plan, at, partial.members, 0, list)

  free = plan.undecided(at)
  unfold level.is_for(plan.game, plan.order, at)
  additions_add_up(plan, partial.members, free, free)
  a_changed_word_shows_the_change(plan, partial.members, plan.sum(free), Held {})
  prove not plan.sum(free).reaches(plan.short(partial.members))
  prove every added: Coalition {
    if is_within(added, free) { not is_minimal(plan.game, partial.members | added) }
  } by {
    a_loser_is_not_minimal(plan, at, partial.members, added)
  }

  a_loser_is_not_minimal(plan, at, partial.members, 0)
  nothing_can_be_added(plan.game, free, partial.members)
}

proof fn a_winner_is_its_only_completion(
  plan: Plan,
  at: Int,
  winner: Partial,
  count: Int,
  list: Shortlist,
) {
  spec short = plan.short(winner.members)

  require winner.is_sound(plan, at), not winner.loses(plan)
  require count == Int(are_all_needed(plan.weights(), winner.watched, Held {}.minus(short)))
  require count == 0 or list.covers(winner.members)

  claim is_searched(plan, at, winner.members, count, list)

  unfold plan.is_enough(at, winner.members, short, winner.watched)
  prove every added: Coalition {
    if is_within(added, plan.undecided(at)) {
      is_minimal(plan.game, winner.members | added) == (added == 0 and count == 1)
    }
  } by {
    a_winner_can_spare_any_addition(plan, at, short, winner.watched, added)
  }

  a_winner_can_spare_any_addition(plan, at, short, winner.watched, 0)
  nothing_can_be_added(plan.game, plan.undecided(at), winner.members)
}

proof fn both_choices_are_all(
  plan: Plan,
  at: Int,
  members: Coalition,
  with_bloc: Int,
  between: Shortlist,
  without_bloc: Int,
  list: Shortlist,
) {
  require 0 <= at < plan.order.size, list.follows(between)

  spec joined = members | only(plan.order[at])

  require is_searched(plan, at + 1, joined, with_bloc, between),
    is_searched(plan, at + 1, members, without_bloc, list)

  claim is_searched(plan, at, members, with_bloc + without_bloc, list)

  bloc = plan.order[at]
  one_more_undecided(plan.order, at, plan.order.size)
  a_set_has_no_other_bits(plan.order[at..], plan.order.size)
  completions_split(plan.game, plan.undecided(at + 1), members, bloc)
  unfold are_offered(plan, at + 1, joined, between)
  unfold are_offered(plan, at + 1, members, list)
  prove every added: Coalition {
    if is_within(added, plan.undecided(at)) and is_minimal(plan.game, members | added) {
      list.covers(members | added)
    }
  } by {
    rest = added & ~only(bloc)
    a_subset_has_the_bloc_or_not(added, plan.undecided(at + 1), bloc)
    if is_member(added, bloc) {
      prove members | added == joined | rest by bits
      prove between.covers(joined | rest)
    }
  }
}

proof fn skipping_a_bloc_is_sound(plan: Plan, at: Int, partial: Partial) {
  require partial.is_sound(plan, at), at < plan.order.size
  claim not is_member(partial.members, plan.order[at])
  claim (partial.members | only(plan.order[at])) & plan.undecided(at + 1) == 0
  claim partial.is_sound(plan, at + 1)

  one_more_undecided(plan.order, at, plan.order.size)
  an_undecided_bloc_is_no_member(partial.members, plan.undecided(at + 1), plan.order[at])
  a_bloc_may_join_or_not(plan, at, partial.members, partial.watched)
}

proof fn an_undecided_bloc_is_no_member(members: Coalition, later: Coalition, bloc: Int) {
  require 0 <= bloc < 32, members & (later | only(bloc)) == 0, not is_member(later, bloc)
  claim not is_member(members, bloc)
    and members & later == 0
    and (members | only(bloc)) & later == 0 by bits
}

proof fn joining_is_sound(plan: Plan, at: Int, partial: Partial, level: Level, joined: Partial) {
  require partial.is_sound(plan, at), at < plan.order.size, level.is_for(plan.game, plan.order, at)

  spec strong = level.at_least_as_strong[partial.settled]

  require joined.members == partial.members | only(level.bloc),
    joined.word == partial.word + level.weight
  require joined.watched == (partial.watched & ~strong) | only(at),
    joined.settled == partial.settled

  claim joined.members == partial.members | only(plan.order[at])
  claim joined.is_sound(plan, at + 1)

  short = plan.short(joined.members)
  unfold level.is_for(plan.game, plan.order, at)
  skipping_a_bloc_is_sound(plan, at, partial)
  one_more_member(plan.game.counted, partial.members, level.bloc)
  packed_sums_add_up(plan.game.layout, plan.sum(partial.members), exact(plan.weights()[at]))
  one_is_added(partial.members, level.bloc)
  one_is_added(partial.watched, at)
  one_is_added(partial.watched & ~strong, at)
  some_are_removed(partial.watched, strong)
  prove plan.are_settled(short, joined.watched, joined.settled)
  a_bloc_may_join_or_not(plan, at, partial.members, partial.watched)
  needing_a_bloc_implies_a_stronger(plan, at + 1, short, joined.watched, joined.settled, at, strong)
  implied_levels_need_no_watching(
    plan,
    at + 1,
    joined.members,
    short,
    partial.watched | only(at),
    joined.watched,
  )
}

spec fn is_among(some_levels: Levels, watched: Levels) -> Bool {
  every level in 0..32 {
    if is_member(some_levels, level) { is_member(watched, level) }
  }
}

spec fn Partial.can_watch_just(self, plan: Plan, at: Int, kept: Levels) -> Bool {
  is_among(kept, @watched) and plan.is_enough(at, @members, plan.short(@members), kept)
}

proof fn the_strongest_need_no_watching(plan: Plan, at: Int, partial: Partial, level: Level) {
  require partial.is_sound(plan, at), partial.loses(plan), level.is_for(plan.game, plan.order, at)

  spec strong = level.outweighing_the_undecided[partial.settled]
  spec kept = partial.watched & ~strong
  claim partial.can_watch_just(plan, at, kept)

  short = plan.short(partial.members)
  unfold level.is_for(plan.game, plan.order, at)
  some_are_removed(partial.watched, strong)
  prove every member_at in 0..plan.order.size {
    if is_member(strong, member_at) { plan.is_implied(at, short, kept, member_at) }
  } by {
    outweighing_the_undecided_implies(plan, at, short, kept, partial.settled, strong, member_at)
  }

  implied_levels_need_no_watching(plan, at, partial.members, short, partial.watched, kept)
}

// A member stays watched, or can never be spared. Either way, the stronger ones need no watching.
proof fn one_member_is_tested(
  plan: Plan,
  at: Int,
  partial: Partial,
  member_at: Int,
  level: Level,
  kept: Levels,
  untested: Levels,
  now_kept: Levels,
) {
  require partial.is_sound(plan, at), partial.can_watch_just(plan, at, kept | untested)
  require 0 <= member_at < plan.order.size,
    is_member(untested, member_at),
    level.is_for(plan.game, plan.order, member_at)

  spec short = plan.short(partial.members)
  spec strong = level.at_least_as_strong[partial.settled]
  spec may_be_spare =
    plan.sum(plan.undecided(at)).reaches(short.plus(exact(plan.weights()[member_at])))
  spec left = now_kept | (untested & ~strong)

  require now_kept == if may_be_spare { kept | only(member_at) } else { kept }

  claim partial.can_watch_just(plan, at, left)

  prove all_outweigh(plan.weights(), strong, plan.weights()[member_at], partial.settled) by {
    unfold level.is_for(plan.game, plan.order, member_at)
  }

  one_is_added(kept, member_at)
  some_are_removed(untested, strong)
  union_has_both(kept, untested)
  union_has_both(now_kept, untested & ~strong)
  prove is_member(partial.watched, member_at) and is_among(left, partial.watched)
  if may_be_spare {
    needing_a_bloc_implies_a_stronger(plan, at, short, left, partial.settled, member_at, strong)
  } else {
    prove every added: Coalition {
      if is_within(added, plan.undecided(at)) {
        plan.sum(plan.undecided(at)).reaches(plan.sum(added))
      }
    } by {
      additions_add_up(plan, 0, plan.undecided(at), added)
    }

    unfold plan.is_implied(at, short, left, member_at)
    stronger_levels_are_implied_too(plan, at, short, left, partial.settled, member_at, strong)
  }

  implied_levels_need_no_watching(plan, at, partial.members, short, kept | untested, left)
}

proof fn a_key_has_its_partials_count(plan: Plan, at: Int, partial: Partial, key: MemoKey) {
  require partial.is_sound(plan, at), key.watched == partial.watched | only(at)
  require key.word == partial.word | plan.game.layout.field_mask(partial.settled)
  claim key.watched != 0
  claim answer_to(plan, key.word, key.watched)
    == completions(plan.game, plan.undecided(at), partial.members)

  short = plan.short(partial.members)
  filled = plan.game.layout.shortfalls(key.word)
  the_level_is_the_top_bit(partial.watched, at)
  word_is_true(plan, partial.members)
  prove every weight in plan.game.counted { held_by_all(plan.game.counted).reaches(exact(weight)) }
  prove every weight in plan.weights() { plan.game.layout.most().reaches(exact(weight)) }
  prove every tally in 0..3 {
    if is_member(partial.settled, tally) {
      plan.is_settled(filled, partial.watched, tally)
    } else {
      short.at(tally) == filled.at(tally)
    }
  } by {
    filling_settles_a_field(plan.game.layout, partial.word, partial.settled, tally)
  }

  settled_tallies_dont_matter(plan, at, partial.members, short, filled, partial.watched)
  solutions_are_the_completions(
    plan,
    at,
    partial.members,
    filled,
    partial.watched,
    1 << plan.order.size,
  )
  unfold answer_to(plan, key.word, key.watched)
  unfold completions(plan.game, plan.undecided(at), partial.members)
}

proof fn the_level_is_the_top_bit(watched: Levels, at: Int) {
  require 0 <= at < 32

  spec key = watched | only(at)
  claim if every level in 0..32 { level < at or not is_member(watched, level) } {
    key != 0 and key.bit_width() == at + 1 and key ^ only(at) == watched
  } by bits
}

proof fn too_few_cannot_win(
  plan: Plan,
  at: Int,
  partial: Partial,
  level: Level,
  room: Int,
  list: Shortlist,
) {
  require partial.is_sound(plan, at), partial.loses(plan), level.is_for(plan.game, plan.order, at)
  require every coalition: Coalition {
    if is_within(coalition, partial.members | level.undecided)
        and coalition.count_ones() > room + partial.members.count_ones() {
      list.excludes(coalition)
    }
  }

  spec count = min(room, level.most_from.size - 1)

  require room <= 0
    or (count >= 0 and not is_winning(partial.word +% level.most_from[count], plan.game.guards))

  claim are_offered(plan, at, partial.members, list)

  free = plan.undecided(at)
  prove level.undecided == free and level.has_limits_for(plan.game) by {
    unfold level.is_for(plan.game, plan.order, at)
  }

  nobody_holds_nothing(plan.game.counted)
  additions_add_up(plan, partial.members, free, free)
  prove every added: Coalition {
    if is_within(added, free) and is_minimal(plan.game, partial.members | added) {
      list.excludes(partial.members | added)
    }
  } by {
    a_loser_is_not_minimal(plan, at, partial.members, added)
    additions_add_up(plan, partial.members, free, added)
    prove is_within(partial.members | added, partial.members | free) by bits
    prove added != 0
    prove added.count_ones() > 0
    if added.count_ones() <= room {
      so_many_hold_no_more(level, plan.game, added, count)
      a_changed_word_shows_the_change(plan, partial.members, level.most_held_by(count), Held {})
    }
  }
}

// The tail's subsets that make up the shortfall, and need their own blocs and the tested levels.
spec fn are_tail_solutions(
  subsets: Subsets,
  plan: Plan,
  weights: [Tallies],
  short: Held,
  tested: Levels,
) -> Bool {
  every k in 0..subset_count {
    surplus = held(weights, k).minus(short)
    has_subset(subsets, k)
      == (k < 1 << weights.size
        and surplus.reaches(Held {})
        and are_all_needed(weights, k, surplus)
        and are_all_needed(plan.weights(), tested, surplus))
  }
}

spec fn are_completing(subsets: Subsets, weights: [Tallies], short: Held) -> Bool {
  every k in 0..subset_count {
    has_subset(subsets, k) == (k < 1 << weights.size and held(weights, k).reaches(short))
  }
}

proof fn the_tails_own_blocs_are_needed(
  plan: Plan,
  weights: [Tallies],
  short: Held,
  winning: Subsets,
  needing: Subsets,
) {
  require weights.size <= max_tail_blocs, are_completing(winning, weights, short)
  require every k in 0..subset_count {
    has_subset(needing, k) == needs_the_first(winning, k, max_tail_blocs)
  }

  claim are_tail_solutions(needing, plan, weights, short, 0)

  prove every k in 0..subset_count {
    if has_subset(winning, k) {
      needs_the_first(winning, k, max_tail_blocs)
        == are_all_needed(weights, k, held(weights, k).minus(short))
    }
  } by {
    prove every bloc in 0..max_tail_blocs {
      if is_member(k, bloc) {
        bloc < weights.size
          and has_subset(winning, k - (1 << bloc))
            == held(weights, k).minus(short).reaches(exact(weights[bloc]))
      }
    } by {
      members_split(k, 0, weights.size, bloc)
      leaving_clears_one_bit(k, bloc, bloc)
      leaving_subtracts(weights, k, bloc)
    }
  }
}

proof fn the_tail_needs_one_more(
  plan: Plan,
  weights: [Tallies],
  short: Held,
  tested: Levels,
  member_at: Int,
  was: Subsets,
  sparing: Subsets,
  now: Subsets,
) {
  require 0 <= member_at < plan.order.size, are_tail_solutions(was, plan, weights, short, tested)
  require are_completing(sparing, weights, short.plus(exact(plan.weights()[member_at])))
  require every k in 0..subset_count {
    has_subset(now, k) == (has_subset(was, k) and not has_subset(sparing, k))
  }

  claim are_tail_solutions(now, plan, weights, short, tested | only(member_at))

  prove every k in 0..subset_count {
    surplus = held(weights, k).minus(short)
    are_all_needed(plan.weights(), tested | only(member_at), surplus)
      == (are_all_needed(plan.weights(), tested, surplus)
        and not surplus.reaches(exact(plan.weights()[member_at])))
  } by {
    one_more_is_needed(plan.weights(), tested, member_at, held(weights, k).minus(short))
  }
}

proof fn the_lowest_is_tested_next(watched: Levels, untested: Levels) {
  require untested != 0, is_within(untested, watched)

  spec member_at = untested.trailing_zeros()
  spec left = untested & (untested - 1)
  claim is_member(watched, member_at) and is_within(left, watched) by bits
  claim watched & ~left == (watched & ~untested) | only(member_at) by bits
}

proof fn the_tail_has_every_completion(
  plan: Plan,
  at: Int,
  partial: Partial,
  last: Tail,
  subsets: Subsets,
  list: Shortlist,
) {
  require partial.is_sound(plan, at), last.is_for(plan.game, plan.order[at..])

  spec short = plan.short(partial.members)

  require are_tail_solutions(subsets, plan, last.weights, short, partial.watched)
  require are_offered(plan, at, partial.members, list) or every k in 0..1 << last.blocs.size {
    if has_subset(subsets, k) { list.covers(partial.members | chosen_from(last.blocs, k)) }
  }

  claim is_searched(plan, at, partial.members, subsets_below(subsets, subset_count), list)

  prove 1 << last.blocs.size <= subset_count
  prove every k in 0..1 << last.blocs.size {
    has_subset(subsets, k) == is_minimal(plan.game, partial.members | chosen_from(last.blocs, k))
  } by {
    a_choice_is_a_subset(last.blocs, k)
    a_choice_has_its_blocs_weights(
      plan.game.counted,
      last.blocs,
      last.weights,
      k,
      held(last.weights, k).minus(short),
    )
    unfold plan.is_enough(at, partial.members, short, partial.watched)
    unfold plan.solves(short, partial.watched, chosen_from(last.blocs, k))
  }

  subsets_are_the_choices(
    plan.game,
    last.blocs,
    partial.members,
    subsets,
    1 << last.blocs.size,
    subset_count,
  )
  choices_are_the_completions(plan.game, last.blocs, partial.members)
  if not are_offered(plan, at, partial.members, list) {
    prove every added: Coalition {
      if is_within(added, plan.undecided(at)) and is_minimal(plan.game, partial.members | added) {
        list.covers(partial.members | added)
      }
    } by {
      every_subset_is_a_choice(last.blocs, added)
      prove has_subset(subsets, positions_in(last.blocs, added))
    }

    unfold are_offered(plan, at, partial.members, list)
  }
}

proof fn subsets_are_the_choices(
  game: Game,
  blocs: [Int],
  members: Coalition,
  subsets: Subsets,
  used: Int,
  end: Int,
) {
  require 0 <= used, 0 <= end <= subset_count
  require every k in 0..subset_count {
    has_subset(subsets, k) == (k < used and is_minimal(game, members | chosen_from(blocs, k)))
  }

  decreases end
  claim subsets_below(subsets, end) == choices_below(game, blocs, members, min(end, used))

  if end > 0 {
    subsets_are_the_choices(game, blocs, members, subsets, used, end - 1)
  }
}

proof fn no_completions_leave_nothing_to_offer(
  plan: Plan,
  at: Int,
  members: Coalition,
  list: Shortlist,
) {
  spec free = plan.undecided(at)

  require 0 <= at <= plan.order.size, completions(plan.game, free, members) == 0

  claim are_offered(plan, at, members, list)

  unfold completions(plan.game, free, members)
  a_set_has_no_other_bits(plan.order[at..], plan.order.size)
  prove every added: Coalition {
    if is_within(added, free) { not is_minimal(plan.game, members | added) }
  } by {
    prove added <= free by bits

    // A completion would have made the count at least 1.
    if is_minimal(plan.game, members | added) {
      a_completion_is_counted(plan.game, free, members, added, 1 << plan.order.size)
    }
  }
}

// The count is exact, and each coalition in it that could be listed was offered.
spec fn are_all_found(game: Game, member: Size?, count: Int, list: Shortlist) -> Bool {
  count == count_minimal(game.weights, game.thresholds, member)
    and every coalition in 0..1 << game.weights.size {
      if is_minimal_with(game.weights, game.thresholds, member, coalition) {
        list.covers(u32(coalition))
      }
    }
}

proof fn searching_from_nobody_finds_all(plan: Plan, count: Int, list: Shortlist) {
  spec game = plan.game

  require is_searched(plan, 0, 0, count, list)

  claim are_all_found(game, none, count, list)

  all_the_blocs_are_everyone(plan.order)
  prove plan.order[0..] == plan.order
  prove every coalition in 0..1 << game.weights.size {
    if is_minimal_with(game.weights, game.thresholds, none, coalition) {
      list.covers(u32(coalition))
    }
  } by {
    small_numbers_are_subsets(u32(coalition), plan.undecided(0), game.weights.size)
    unfold are_offered(plan, 0, 0, list)
    unfold is_minimal(game, u32(coalition))
  }

  unfold completions(game, plan.undecided(0), 0)
  unfold count_minimal(game.weights, game.thresholds, none)
  completions_of_nobody_are_all(game, plan.undecided(0), 1 << game.weights.size)
}

proof fn searching_from_a_bloc_finds_all_of_its(
  plan: Plan,
  bloc: Size,
  count: Int,
  list: Shortlist,
) {
  spec game = plan.game

  require plan.order.size > 0, plan.order[0] == bloc, is_searched(plan, 1, only(bloc), count, list)

  claim are_all_found(game, bloc, count, list)

  others = plan.undecided(1)
  all_the_blocs_are_everyone(plan.order)
  first_is_not_among_the_rest(plan.order, plan.order.size)
  completions_of_a_bloc_are_all_of_its(game, others, bloc)
  prove every coalition in 0..1 << game.weights.size {
    if is_minimal_with(game.weights, game.thresholds, bloc, coalition) {
      list.covers(u32(coalition))
    }
  } by {
    small_numbers_are_subsets(u32(coalition), others | only(bloc), game.weights.size)

    // The search added the coalition's other members to the bloc.
    a_member_is_added_to_its_partners(u32(coalition), others, bloc)
    unfold are_offered(plan, 1, only(bloc), list)
    unfold is_minimal(game, u32(coalition))
  }
}

proof fn a_loser_with_nobody_left_has_no_completions(plan: Plan, loser: Partial, list: Shortlist) {
  require loser.loses(plan)
  claim is_searched(plan, plan.order.size, loser.members, 0, list)

  prove plan.undecided(plan.order.size) == 0

  minimal_means_all_are_needed(plan.game, loser.members)
  nothing_can_be_added(plan.game, 0, loser.members)
}
