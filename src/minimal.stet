// Finds the minimal winning coalitions: those that win, and lose when any one member leaves.
//
// The search decides on one bloc at a time, from the largest down. It turns back when the members
// already win, or can't win even with all the blocs that are left. The last few blocs are tried in
// every combination at once (tail.stet).
import ./audit { is_minimal_winning, wins_with_nobody_to_spare }
import ./coalitions { Bloc, Coalition }
import ./game { Game }
import ./layout { is_winning }
import ./shortlist { Shortlist }
import ./tail { Tail, max_tail_blocs }

pub data Minimal {
  count: Size,
  // As many as were asked for, starting with those that have the fewest members.
  smallest: List<Coalition>,
}

pub fn find(game: Game, list_size: Size) -> Minimal {
  tested claim every coalition in result.smallest {
    wins_with_nobody_to_spare(game.weights, game.thresholds, coalition)
  }

  found = search(game, list_size, max_tail_blocs)
  for coalition in found.smallest {
    if not is_minimal_winning(game.weights, game.thresholds, coalition) {
      panic("the search found a coalition that isn't a minimal winning one")
    }
  }

  found
}

// Bit i is set for the bloc that's decided at level i.
type Levels = u32

// One bloc's turn in the search.
type Level {
  bloc: Bloc,
  weight: u64,
  // This bloc and all the later ones, and their weights together.
  undecided: Coalition,
  undecided_weight: u64,
  // The levels whose blocs have at least as much of every tally as this one, including itself.
  at_least_as_strong: Levels,
  // Those that are at least as strong as each of the undecided blocs.
  outweighing_the_undecided: Levels,
}

type Plan { guards: u64, levels: List<Level>, tail_level: Int, tail: Tail }

// The blocs that have joined so far.
type Partial {
  members: Coalition,
  word: u64,
  // If the finished coalition can spare any of these members, it can spare one of the watched ones
  // or a later one.
  watched: Levels,
}

// Tests pass a short tail, so that a small senate has many levels.
fn search(game: Game, list_size: Size, tail_size: Size) -> Minimal {
  plan = Plan(game, tail_size)
  var shortlist = Shortlist(list_size)
  nobody = Partial { members: 0, word: game.empty_word, watched: 0 }
  count = if is_winning(nobody.word, game.guards) {
    plan.count_winner(nobody, edit shortlist)
  } else if game.bloc_count() > 0 {
    plan.count_from(0, nobody, edit shortlist)
  } else {
    0
  }

  Minimal { count, smallest: shortlist.into_list() }
}

fn Plan.new(game: Game, tail_size: Size) -> Plan {
  require 1 <= tail_size <= max_tail_blocs

  order = game.largest_first()
  var levels = List<Level>(), undecided: Coalition = 0, undecided_weight: u64 = 0
  var outweighing_the_undecided = u32.max_value()
  for bloc in reverse order {
    var at_least_as_strong: Levels = 0
    for level, other in order {
      if game.counted[other].covers(game.counted[bloc]) { at_least_as_strong |= u32(1) << level }
    }

    weight = game.packed_weights[bloc]
    undecided |= u32(1) << bloc
    undecided_weight += weight
    outweighing_the_undecided &= at_least_as_strong
    levels.push(Level {
      bloc,
      weight,
      undecided,
      undecided_weight,
      at_least_as_strong,
      outweighing_the_undecided,
    })
  }

  levels.reverse()
  tail_level = max(order.size - tail_size, 0)
  Plan { guards: game.guards, levels, tail_level, tail: Tail(game, order[tail_level..]) }
}

// Counts the minimal coalitions that undecided blocs can make of a partial one that doesn't win.
fn Plan.count_from(self, at: Int, partial: Partial, edit shortlist: Shortlist) -> Size {
  level = @levels[at]
  if not is_winning(partial.word + level.undecided_weight, @guards) { return 0 }

  // One of the undecided has to join, and a coalition that needs it needs any stronger bloc.
  watched = partial.watched & ~level.outweighing_the_undecided
  if at == @tail_level {
    return @count_in_tail(Partial { ..partial, watched }, edit shortlist)
  }

  joined = Partial {
    members: partial.members | (u32(1) << level.bloc),
    word: partial.word + level.weight,
    watched: (watched & ~level.at_least_as_strong) | (u32(1) << at),
  }

  with_bloc = if is_winning(joined.word, @guards) {
    @count_winner(joined, edit shortlist)
  } else {
    @count_from(at + 1, joined, edit shortlist)
  }

  with_bloc + @count_from(at + 1, Partial { ..partial, watched }, edit shortlist)
}

fn Plan.count_winner(self, winner: Partial, edit shortlist: Shortlist) -> Size {
  var untested = winner.watched
  while untested != 0 {
    if is_winning(winner.word - @levels[untested.trailing_zeros()].weight, @guards) { return 0 }
    untested &= untested - 1
  }

  _ = shortlist.offer(winner.members)
  1
}

simd fn Plan.count_in_tail(self, partial: Partial, edit shortlist: Shortlist) -> Size {
  var subsets = tail.needing_every_bloc(@tail.completing(partial.word)), untested = partial.watched
  while untested != 0 {
    left_behind = partial.word - @levels[untested.trailing_zeros()].weight
    subsets = tail.without(subsets, @tail.completing(left_behind))
    untested &= untested - 1
  }

  among = partial.members | @levels[@tail_level].undecided
  if shortlist.has_room_for(partial.members.count_ones() + 1, among) {
    @tail.offer(subsets, partial.members, edit shortlist)
  }

  tail.count(subsets)
}
