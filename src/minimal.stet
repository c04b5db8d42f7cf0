// Finds the minimal winning coalitions: those that win, and lose when any one member leaves.
//
// The search decides on one bloc at a time, from the largest down. It turns back when the members
// already win, or can't win even with all the blocs that are left. The last few blocs are tried in
// every combination at once (tail.stet). Many different choices leave the same problem for the
// remaining blocs, so it remembers recent counts.
import ./audit { is_minimal_winning }
import ./coalitions { Coalition }
import ./game { Game }
import ./layout { Layout, is_winning }
import ./levels { Level, Levels }
import ./proofs/subsets { order_changes_no_set }
import ./shortlist { Shortlist, is_in_order }
import ./tail { Tail, max_tail_blocs }
import ./tallies { TallySet }
import ./voting { is_listed_before, wins_with_nobody_to_spare }

const max_memo_bits = 12

pub data Minimal {
  count: Size,
  // As many as were asked for, starting with those that have the fewest members.
  smallest: List<Coalition>,
}

pub fn find(game: Game, list_size: Size) -> Minimal {
  claim every coalition in result.smallest {
    wins_with_nobody_to_spare(game.weights, game.thresholds, coalition)
  }

  // The list is as long as it can be, is in order, and repeats nothing.
  claim result.smallest.size == min(result.count, list_size)
  claim every j, later in result.smallest {
    every i in 0..j {
      is_listed_before(result.smallest[i], later) and result.smallest[i] != later
    }
  }

  found = search(game, list_size, max_tail_blocs)
  for coalition in found.smallest {
    if not is_minimal_winning(game.weights, game.thresholds, coalition) {
      panic("the search found a coalition that isn't a minimal winning one")
    }
  }

  if found.smallest.size != min(found.count, list_size) or not is_in_order(found.smallest) {
    panic("the search's list is the wrong length, is out of order or repeats a coalition")
  }

  found
}

// The blocs that have joined so far.
type Partial {
  members: Coalition,
  word: u64,
  // If the finished coalition can spare any of these members, it can spare one of the watched ones
  // or a later one.
  watched: Levels,
  // The tallies that would still be reached if any one watched member left. They no longer matter.
  settled: TallySet,
}

// All that a count depends on: the unsettled tallies, the watched members and the level, which is
// the highest bit.
type Problem { word: u64, watched: Levels }

type Memo { word: u64, watched: Levels, count: u32 }

type Search {
  layout: Layout,
  guards: u64,
  field_bits: [u64; 8],
  levels: List<Level>,
  tail_level: Int,
  tail: Tail,
  // A problem has one slot here, and takes it from any other. The size is a power of two.
  memos: List<Memo>,
  shortlist: Shortlist,
}

// Tests pass a short tail, so that a small senate has many levels.
fn search(game: Game, list_size: Size, tail_size: Size) -> Minimal {
  var state = Search(game, list_size, tail_size)
  nobody = Partial { members: 0, word: game.empty_word, watched: 0, settled: 0 }
  count = if is_winning(nobody.word, game.guards) {
    state.count_winner(nobody)
  } else if game.bloc_count() > 0 {
    state.count_from(0, nobody)
  } else {
    0
  }

  Minimal { count, smallest: state.shortlist.into_list() }
}

fn Search.new(game: Game, list_size: Size, tail_size: Size) -> Search {
  require 1 <= tail_size <= max_tail_blocs

  order = game.largest_first()
  proof order_changes_no_set(order, range_list(0, game.weights.size), game.weights.size)
  tail_level = max(order.size - tail_size, 0)
  var field_bits = [u64(0); 8]
  for chosen in 0..8 { field_bits[chosen] = game.layout.field_bits(chosen) }
  Search {
    layout: game.layout,
    guards: game.guards,
    field_bits,
    levels: levels.in_order(game, order),
    tail_level,
    tail: Tail(game, order[tail_level..]),
    memos: List.filled(1 << min(tail_level, max_memo_bits), Memo { word: 0, watched: 0, count: 0 }),
    shortlist: Shortlist(list_size),
  }
}

// Counts the minimal coalitions that undecided blocs can make of a partial one that doesn't win,
// and offers those that might make the list.
simd fn Search.count_from(edit self, at: Int, before: Partial) -> u32 {
  if not is_winning(before.word + @levels[at].undecided_weight, @guards) { return 0 }

  partial = @simplified(at, before)
  problem = Problem {
    word: partial.word | @field_bits[partial.settled],
    watched: partial.watched | (u32(1) << at),
  }

  slot = problem.hash() & (@memos.size - 1)
  memo = @memos[slot]
  may_list = @may_list(at, partial)
  if memo.word == problem.word and memo.watched == problem.watched and not may_list {
    return memo.count
  }

  count = if at == @tail_level {
    @count_in_tail(partial, may_list)
  } else {
    joined = partial.joined_by(@levels[at], at)
    with_bloc = if is_winning(joined.word, @guards) {
      @count_winner(joined)
    } else {
      @count_from(at + 1, joined)
    }

    with_bloc + @count_from(at + 1, partial)
  }

  @memos[slot] = Memo { word: problem.word, watched: problem.watched, count }
  count
}

inline fn Problem.hash(self) -> Int {
  Int(
    (((@word *% 0x9e37_79b9_7f4a_7c15) ^ @watched) *% 0xd6e8_feb8_6659_fd93) >> (64 - max_memo_bits)
  )
}

inline fn Partial.joined_by(self, level: Level, at: Int) -> Partial {
  Partial {
    members: @members | (u32(1) << level.bloc),
    word: @word + level.weight,
    watched: (@watched & ~level.at_least_as_strong[@settled]) | (u32(1) << at),
    settled: @settled,
  }
}

// Stops watching the members that needn't be.
inline fn Search.simplified(self, at: Int, partial: Partial) -> Partial {
  level = @levels[at]

  // One of the undecided has to join, and a coalition that needs it needs any stronger bloc.
  var untested = partial.watched & ~level.outweighing_the_undecided[partial.settled]
  var watched: Levels = 0, reached_by_all = partial.word
  while untested != 0 {
    member = untested.bit_width() - 1
    untested &= ~@levels[member].at_least_as_strong[partial.settled]

    // If the others can't win without it even with all of the undecided, it's never spare.
    left_behind = partial.word - @levels[member].weight
    if is_winning(left_behind + level.undecided_weight, @guards) {
      watched |= u32(1) << member
      reached_by_all &= left_behind
    }
  }

  Partial { ..partial, watched, settled: @layout.reached(reached_by_all) }
}

// Returns false if winning would take too many more members for the list.
inline fn Search.may_list(self, at: Int, partial: Partial) -> Bool {
  level = @levels[at]
  room = @shortlist.most_members(partial.members | level.undecided) - partial.members.count_ones()
  room > 0
    and is_winning(partial.word + level.most_from[min(room, level.most_from.size - 1)], @guards)
}

fn Search.count_winner(edit self, winner: Partial) -> u32 {
  var untested = winner.watched
  while untested != 0 {
    if is_winning(winner.word - @levels[untested.trailing_zeros()].weight, @guards) { return 0 }
    untested &= untested - 1
  }

  _ = @shortlist.offer(winner.members)
  1
}

simd fn Search.count_in_tail(edit self, partial: Partial, may_list: Bool) -> u32 {
  var subsets = tail.needing_every_bloc(@tail.completing(partial.word)), untested = partial.watched
  while untested != 0 {
    left_behind = partial.word - @levels[untested.trailing_zeros()].weight
    subsets = tail.without(subsets, @tail.completing(left_behind))
    untested &= untested - 1
  }

  if may_list { @tail.offer(subsets, partial.members, edit @shortlist) }
  u32(tail.count(subsets))
}
