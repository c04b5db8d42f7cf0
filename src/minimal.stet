// Finds the minimal winning coalitions: those that win, and lose when any one member leaves.
//
// The search decides on one bloc at a time, from the largest down. It turns back when the members
// already win, or can't win even with all the blocs that are left. The last few blocs are tried in
// every combination at once (tail.stet). Many different choices leave the same work for the
// remaining blocs, so it remembers recent counts.
//
// If only one bloc's coalitions are wanted, that bloc comes first, and has joined from the start.
part proofs/minimal

import ./audit { is_minimal_winning }
import ./coalitions { Bloc, Coalition, has_member }
import ./game { Game }
import ./layout {
  Layout, a_guard_means_no_shortfall, filling_settles_a_field, is_winning, packed_sums_add_up,
}
import ./levels { Level, Levels, all_outweigh, so_many_hold_no_more }
import ./proofs/completions { are_all_needed, one_more_is_needed }
import ./proofs/members { nobody_holds_nothing }
import ./proofs/plan { Plan, nobody_needs_no_watching, plan_for }
import ./proofs/subsets { are_different_blocs, is_within, one_is_added, order_changes_no_set }
import ./shortlist { Shortlist, full_lists_start_alike, is_accounted_for, is_in_order }
import ./tail {
  Subsets, Tail, has_subset, max_tail_blocs, needs_the_first, subset_count, subsets_below,
}
import ./tallies { Tallies, TallySet }
import ./voting { Held, count_minimal, is_listed_before, is_member, is_minimal_with }

const max_memo_bits = 12

pub data Minimal {
  count: Size,
  // As many as were asked for, starting with those that have the fewest members.
  smallest: List<Coalition>,
}

// Given a member, it counts and lists only the coalitions that have that bloc.
pub fn find(game: Game, member: Size?, list_size: Size) -> Minimal {
  require if member is some(bloc) { bloc < game.weights.size } else { true }
  claim every coalition in result.smallest {
    coalition < 1 << game.weights.size
      and is_minimal_with(game.weights, game.thresholds, member, coalition)
  }

  // The list is as long as it can be, is in order, and repeats nothing.
  claim result.smallest.size == min(result.count, list_size)
  claim every j, later in result.smallest {
    every i in 0..j {
      is_listed_before(result.smallest[i], later) and result.smallest[i] != later
    }
  }

  // The count is exact, and one is left off the list only if the list is full of earlier ones.
  claim result.count == count_minimal(game.weights, game.thresholds, member)
  claim every coalition in 0..1 << game.weights.size {
    if is_minimal_with(game.weights, game.thresholds, member, coalition) {
      is_accounted_for(u32(coalition), result.smallest, list_size)
    }
  }

  found = search(game, member, list_size, max_tail_blocs)
  for coalition in found.smallest {
    if not is_minimal_winning(game.weights, game.thresholds, coalition) {
      panic("the search found a coalition that isn't a minimal winning one")
    }

    if member is some(bloc) and not has_member(coalition, bloc) {
      panic("the search found a coalition that lacks the bloc that was asked for")
    }
  }

  if found.smallest.size != min(found.count, list_size) or not is_in_order(found.smallest) {
    panic("the search's list is the wrong length, is out of order or repeats a coalition")
  }

  found
}

// The length that's asked for changes neither the count nor the lines that both lists have.
pub proof fn a_shorter_list_is_the_start(game: Game, member: Size?, short: Size, long: Size) {
  require short <= long, if member is some(bloc) { bloc < game.weights.size } else { true }

  claim if find(game, member, short) returns shorter and find(game, member, long) returns longer {
    shorter.count == longer.count and shorter.smallest == longer.smallest.first_items(short)
  }

  if find(game, member, short) returns shorter and find(game, member, long) returns longer {
    full_lists_start_alike(shorter.smallest, short, longer.smallest, long, shorter.smallest.size)
  }
}

// The blocs that have joined so far.
type Partial {
  members: Coalition,
  word: u64,
  // If the finished coalition can spare any of these members, it can spare one of the watched ones
  // or a later one. They're given by their levels, and `member_at` below is one of those.
  watched: Levels,
  // The tallies that would still be reached if any one watched member left. They no longer matter.
  settled: TallySet,
}

// All that a count depends on: the unsettled tallies, the watched members and the level, which is
// the highest bit.
type MemoKey { word: u64, watched: Levels }

type Memo { word: u64, watched: Levels, count: u32 }

type Search {
  layout: Layout,
  guards: u64,
  field_masks: [u64; 8],
  levels: List<Level>,
  tail_level: Int,
  tail: Tail,
  // A key has one slot here, and takes it from any other. The size is a power of two.
  memos: List<Memo>,
  shortlist: Shortlist,
  plan: ProofOnly<Plan>,
}
  claim @layout == @plan.game.layout and @guards == @plan.game.guards
  claim every chosen in 0..8 { @field_masks[chosen] == @layout.field_mask(chosen) }
  claim @levels.size == @plan.order.size
    and every at, level in @levels { level.is_for(@plan.game, @plan.order, at) }
  claim 0 <= @tail_level <= @plan.order.size
    and @tail.is_for(@plan.game, @plan.order[@tail_level..])
  // No remembered count is wrong.
  claim every memo in @memos {
    memo.watched == 0 or memo.count == answer_to(@plan, memo.word, memo.watched)
  }

// Tests pass a short tail, so that a small senate has many levels.
fn search(game: Game, member: Size?, list_size: Size, tail_size: Size) -> Minimal {
  claim result.count == count_minimal(game.weights, game.thresholds, member)
  claim every coalition in 0..1 << game.weights.size {
    if is_minimal_with(game.weights, game.thresholds, member, coalition) {
      is_accounted_for(u32(coalition), result.smallest, list_size)
    }
  }

  var state = Search(game, member, list_size, tail_size)
  nobody = Partial { members: 0, word: game.empty_word, watched: 0, settled: 0 }
  proof {
    nobody_holds_nothing(game.counted)
    nobody_needs_no_watching(state.plan)
  }

  (at, start) = if member is none { (0, nobody) } else { (1, nobody.joined_by(state.levels[0], 0)) }
  proof if member is not none {
    joining_is_sound(state.plan, 0, nobody, state.levels[0], start)
  }

  proof word_is_true(state.plan, start.members)
  count = if is_winning(start.word, game.guards) {
    state.count_winner(proof_only(at), start)
  } else if at < game.bloc_count() {
    state.count_from(at, start)
  } else {
    proof a_loser_with_nobody_left_has_no_completions(state.plan, start, state.shortlist)
    0
  }

  proof if member is some(bloc) {
    searching_from_a_bloc_finds_all_of_its(state.plan, bloc, count, state.shortlist)
  } else {
    searching_from_nobody_finds_all(state.plan, count, state.shortlist)
  }

  Minimal { count, smallest: state.shortlist.into_list() }
}

fn Search.new(game: Game, member: Size?, list_size: Size, tail_size: Size) -> Search {
  require 1 <= tail_size <= max_tail_blocs
  claim result.plan.game == game and result.shortlist.limit == list_size
  claim if member is some(bloc) { result.plan.order.size > 0 and result.plan.order[0] == bloc }

  order = deciding_order(game, member)

  // The tail tries its blocs both in and out, so it can't have the member.
  tail_level = max(order.size - tail_size, if member is none { 0 } else { 1 })
  var field_masks = [u64(0); 8]
  for chosen in 0..8 { field_masks[chosen] = game.layout.field_mask(chosen) }
  Search {
    layout: game.layout,
    guards: game.guards,
    field_masks,
    levels: levels.in_order(game, order),
    tail_level,
    tail: Tail(game, order[tail_level..]),
    memos: List.filled(1 << min(tail_level, max_memo_bits), Memo { word: 0, watched: 0, count: 0 }),
    shortlist: Shortlist(list_size),
    plan: proof_only(plan_for(game, order)),
  }
}

// The member comes first if there is one, and then the others from the largest down.
fn deciding_order(game: Game, member: Size?) -> List<Bloc> {
  claim result.size == game.weights.size and are_different_blocs(result, result.size)
  claim if member is some(bloc) { result.size > 0 and result[0] == bloc }

  var order = game.largest_first()
  proof order_changes_no_set(order, range_list(0, game.weights.size), game.weights.size)
  if member is some(bloc) {
    _ = order.remove(order.find(Bloc(bloc)) else panic("the member is one of the game's blocs"))
    order.insert(0, bloc)
  }

  order
}

// Counts the minimal coalitions that undecided blocs can make of a partial one that doesn't win,
// and offers those that might make the list.
simd fn Search.count_from(edit self, at: Int, before: Partial) -> u32 {
  proved require before.is_sound(@plan, at) and before.loses(@plan)
  claim @plan == old @plan and @shortlist.follows(old @shortlist)
  claim is_searched(@plan, at, before.members, result, @shortlist)

  if not is_winning(before.word + @levels[at].undecided_weight, @guards) {
    proof the_hopeless_have_no_completions(@plan, at, before, @levels[at], @shortlist)
    return 0
  }

  partial = @simplified(at, before)
  key = MemoKey {
    word: partial.word | @field_masks[partial.settled],
    watched: partial.watched | (u32(1) << at),
  }

  proof a_key_has_its_partials_count(@plan, at, partial, key)
  slot = key.hash() & (@memos.size - 1)
  memo = @memos[slot]
  may_list = @may_list(at, partial)
  is_remembered = memo.word == key.word and memo.watched == key.watched

  // A count of 0 leaves nothing to list. That matters most for a member whose list never fills.
  if is_remembered and (not may_list or memo.count == 0) {
    proof if may_list {
      no_completions_leave_nothing_to_offer(@plan, at, partial.members, @shortlist)
    }

    return memo.count
  }

  count = if at == @tail_level {
    @count_in_tail(partial, may_list)
  } else {
    joined = partial.joined_by(@levels[at], at)
    proof joining_is_sound(@plan, at, partial, @levels[at], joined)
    proof word_is_true(@plan, joined.members)
    with_bloc = if is_winning(joined.word, @guards) {
      @count_winner(proof_only(at + 1), joined)
    } else {
      @count_from(at + 1, joined)
    }

    spec between = @shortlist
    proof skipping_a_bloc_is_sound(@plan, at, partial)
    without_bloc = @count_from(at + 1, partial)
    proof both_choices_are_all(
      @plan, at, partial.members, with_bloc, between, without_bloc, @shortlist,
    )
    with_bloc + without_bloc
  }

  @memos[slot] = Memo { word: key.word, watched: key.watched, count }
  count
}

inline fn MemoKey.hash(self) -> Int {
  Int(
    (((@word *% 0x9e37_79b9_7f4a_7c15) ^ @watched) *% 0xd6e8_feb8_6659_fd93) >> (64 - max_memo_bits)
  )
}

inline fn Partial.joined_by(self, level: Level, at: Int) -> Partial {
  Partial {
    members: @members | (u32(1) << level.bloc),
    word: @word + level.weight,
    watched: (@watched & ~level.at_least_as_strong[@settled]) | (u32(1) << at),
    settled: @settled,
  }
}

// Stops watching the members that needn't be.
inline fn Search.simplified(self, at: Int, partial: Partial) -> Partial {
  proved require partial.is_sound(@plan, at) and partial.loses(@plan)
  claim result.members == partial.members and result.is_sound(@plan, at)

  level = @levels[at]
  proof word_is_true(@plan, partial.members)
  proof the_strongest_need_no_watching(@plan, at, partial, level)

  // One of the undecided has to join, and a coalition that needs it needs any stronger bloc.
  var untested = partial.watched & ~level.outweighing_the_undecided[partial.settled]
  var watched: Levels = 0, reached_by_all = partial.word
  prove level.undecided_weight == @layout.packed(@plan.sum(@plan.undecided(at))) by {
    unfold level.is_for(@plan.game, @plan.order, at)
  }

  proof guards_show_what_is_reached(@plan, partial.word, @plan.short(partial.members), 0)
  while untested != 0 {
    invariant partial.can_watch_just(@plan, at, watched | untested)
    invariant every tally in 0..3 {
      if @layout.has_guard(reached_by_all, tally) {
        @plan.is_settled(@plan.short(partial.members), watched, tally)
      }
    }

    spec (was_watched, was_untested) = (watched, untested)
    member_at = untested.bit_width() - 1
    prove is_member(untested, member_at) and is_member(watched | untested, member_at) by bits
    proof word_without_a_member_is_true(
      @plan,
      at,
      partial,
      member_at,
      @levels[member_at],
      @plan.undecided(at),
    )
    untested &= ~@levels[member_at].at_least_as_strong[partial.settled]

    // If the others can't win without it even with all of the undecided, it's never spare.
    left_behind = partial.word - @levels[member_at].weight
    if is_winning(left_behind + level.undecided_weight, @guards) {
      watched |= u32(1) << member_at
      proof guards_show_what_is_reached(
        @plan,
        left_behind,
        @layout.shortfalls(left_behind),
        reached_by_all,
      )
      proof one_is_added(was_watched, member_at)
      reached_by_all &= left_behind
    }

    proof one_member_is_tested(
      @plan,
      at,
      partial,
      member_at,
      @levels[member_at],
      was_watched,
      was_untested,
      watched,
    )
  }

  Partial { ..partial, watched, settled: @layout.reached(reached_by_all) }
}

// Returns false if winning would take too many more members for the list.
inline fn Search.may_list(self, at: Int, partial: Partial) -> Bool {
  proved require partial.is_sound(@plan, at) and partial.loses(@plan)
  claim result or are_offered(@plan, at, partial.members, @shortlist)

  level = @levels[at]
  room = @shortlist.most_members(partial.members | level.undecided) - partial.members.count_ones()
  can_win = room > 0
    and is_winning(partial.word + level.most_from[min(room, level.most_from.size - 1)], @guards)
  proof if not can_win {
    too_few_cannot_win(@plan, at, partial, level, room, @shortlist)
  }

  can_win
}

fn Search.count_winner(edit self, at: ProofOnly<Int>, winner: Partial) -> u32 {
  proved require winner.is_sound(@plan, at) and not winner.loses(@plan)
  claim @plan == old @plan and @shortlist.follows(old @shortlist)
  claim is_searched(@plan, at, winner.members, result, @shortlist)

  spec surplus = Held {}.minus(@plan.short(winner.members))
  var untested = winner.watched
  while untested != 0 {
    invariant is_within(untested, winner.watched)
    invariant are_all_needed(@plan.weights(), winner.watched & ~untested, surplus)

    member_at = untested.trailing_zeros()
    proof {
      the_lowest_is_tested_next(winner.watched, untested)
      word_without_a_member_is_true(@plan, at, winner, member_at, @levels[member_at], 0)
      one_more_is_needed(@plan.weights(), winner.watched & ~untested, member_at, surplus)
    }

    if is_winning(winner.word - @levels[member_at].weight, @guards) {
      proof a_winner_is_its_only_completion(@plan, at, winner, 0, @shortlist)
      return 0
    }

    untested &= untested - 1
  }

  _ = @shortlist.offer(winner.members)
  proof a_winner_is_its_only_completion(@plan, at, winner, 1, @shortlist)
  1
}

simd fn Search.count_in_tail(edit self, partial: Partial, may_list: Bool) -> u32 {
  proved require partial.is_sound(@plan, @tail_level)
  proved require may_list or are_offered(@plan, @tail_level, partial.members, @shortlist)
  claim @plan == old @plan and @shortlist.follows(old @shortlist)
  claim is_searched(@plan, old @tail_level, partial.members, result, @shortlist)

  spec short = @plan.short(partial.members)
  winning = @tail.completing(partial.word)
  var subsets = tail.needing_every_bloc(winning), untested = partial.watched
  proof word_is_true(@plan, partial.members)
  proof the_tails_own_blocs_are_needed(@plan, @tail.weights, short, winning, subsets)
  while untested != 0 {
    invariant is_within(untested, partial.watched)
    invariant are_tail_solutions(subsets, @plan, @tail.weights, short, partial.watched & ~untested)

    spec before = subsets
    member_at = untested.trailing_zeros()
    proof the_lowest_is_tested_next(partial.watched, untested)
    proof word_without_a_member_is_true(
      @plan,
      @tail_level,
      partial,
      member_at,
      @levels[member_at],
      0,
    )
    sparing = @tail.completing(partial.word - @levels[member_at].weight)
    subsets = tail.without(subsets, sparing)
    proof the_tail_needs_one_more(
      @plan,
      @tail.weights,
      short,
      partial.watched & ~untested,
      member_at,
      before,
      sparing,
      subsets,
    )
    untested &= untested - 1
  }

  if may_list { @tail.offer(subsets, partial.members, edit @shortlist) }
  proof the_tail_has_every_completion(@plan, @tail_level, partial, @tail, subsets, @shortlist)
  u32(tail.count(subsets))
}
