// What the search for minimal coalitions needs to know at each bloc's turn, which is its level.
part proofs/levels

import ./coalitions { Bloc, Coalition }
import ./game { Game }
import ./layout { packed_sums_add_up }
import ./proofs/members { nobody_holds_nothing }
import ./proofs/places { weight_in }
import ./proofs/subsets {
  are_different_blocs, is_within, one_more_member, one_more_undecided, set_of,
}
import ./tallies { Amount, Tallies, Tally }
import ./voting { Held, exact, held, is_member }

// Bit i is set for the bloc at level i.
pub type Levels = u32

pub data Level {
  bloc: Bloc,
  weight: u64,
  // This bloc and all the later ones, and their weights together.
  undecided: Coalition,
  undecided_weight: u64,
  // For each number of the undecided blocs, the most of each tally that so many have.
  most_from: List<u64>,
  largest: ProofOnly<[List<Amount>; 3]>,
  // For each set of tallies to ignore, the levels whose blocs have at least as much of all the
  // others as this one has. That includes this level.
  at_least_as_strong: [Levels; 8],
  // The same, but at least as much as each of the undecided blocs has.
  outweighing_the_undecided: [Levels; 8],
}

// Each of these levels has a bloc that has at least this much, apart from the ignored tallies.
pub spec fn all_outweigh(weights: [Tallies], strong: Levels, least: Tallies, ignored: Int) -> Bool {
  every at, weight in weights {
    every tally in 0..3 {
      if is_member(strong, at) and not is_member(ignored, tally) {
        weight.at(tally) >= least.at(tally)
      }
    }
  }
}

pub spec fn weights_in(game: Game, order: [Bloc]) -> [Tallies] {
  opaque

  claim result.size == order.size
  claim every at, bloc in order {
    if bloc < game.counted.size { result[at] == game.counted[bloc] }
  }

  order.map(bloc => weight_in(game.counted, bloc))
}

// Its fields are what their comments say.
pub spec fn Level.is_for(self, game: Game, order: [Bloc], at: Int) -> Bool {
  opaque

  weights = weights_in(game, order)
  0 <= at < order.size
    and @bloc == order[at]
    and @weight == game.layout.packed(exact(weights[at]))
    and @undecided == set_of(order[at..])
    and @undecided_weight == game.layout.packed(held(game.counted, @undecided))
    and @has_limits_for(game)
    and every ignored in 0..8 {
      all_outweigh(weights, @at_least_as_strong[ignored], weights[at], ignored)
        and every later in at..order.size {
          all_outweigh(weights, @outweighing_the_undecided[ignored], weights[later], ignored)
        }
    }
}

pub spec fn Level.has_limits_for(self, game: Game) -> Bool {
  @most_from.size == @undecided.count_ones() + 1
    and (every count, word in @most_from { word == game.layout.packed(@most_held_by(count)) })
    and every tally in 0..3 {
      are_largest_first(@largest[tally], game.counted, @undecided, tally)
    }
}

pub spec fn Level.most_held_by(self, count: Int) -> Held { first_sums(@largest, count) }

pub proof fn so_many_hold_no_more(level: Level, game: Game, part: Coalition, count: Int) {
  require level.has_limits_for(game), is_within(part, level.undecided)
  require min(part.count_ones(), level.most_from.size - 1) <= count
  claim level.most_held_by(count).reaches(held(game.counted, part))
  claim held(game.counted, level.undecided).reaches(level.most_held_by(count))

  few_hold_little(level.largest[0], game.counted, level.undecided, 0, part, count)
  few_hold_little(level.largest[1], game.counted, level.undecided, 1, part, count)
  few_hold_little(level.largest[2], game.counted, level.undecided, 2, part, count)
}

pub fn in_order(game: Game, order: [Bloc]) -> List<Level> {
  proved require are_different_blocs(order, game.weights.size)
  claim result.size == order.size and every at, level in result { level.is_for(game, order, at) }

  weights = order.map(bloc => game.counted[bloc])
  prove weights == weights_in(game, order)
  prove every tally in 0..3 { are_largest_first([], game.counted, 0, tally) } by {
    no_blocs_have_no_amounts(game.counted, tally)
  }

  var levels = List<Level>(), undecided: Coalition = 0, undecided_weight: u64 = 0
  var outweighing_the_undecided = [u32.max_value(); 8], largest: [List<Amount>; 3] = [[], [], []]
  proof nobody_holds_nothing(game.counted)
  for at, bloc in reverse order {
    invariant levels.size == order.size - at
    invariant every back, done in levels { done.is_for(game, order, order.size - 1 - back) }
    invariant undecided == set_of(order[at..]) and undecided.count_ones() == order.size - at
    invariant undecided_weight == game.layout.packed(held(game.counted, undecided))
    invariant every tally in 0..3 {
      largest[tally].size == order.size - at
        and are_largest_first(largest[tally], game.counted, undecided, tally)
    }

    invariant every ignored in 0..8 {
      every later in at..order.size {
        all_outweigh(weights, outweighing_the_undecided[ignored], weights[later], ignored)
      }
    }

    spec others = undecided
    proof one_more_undecided(order, at, game.weights.size)
    proof one_more_member(game.counted, others, bloc)
    proof packed_sums_add_up(game.layout, held(game.counted, others), exact(weights[at]))
    undecided |= u32(1) << bloc
    undecided_weight += game.packed_weights[bloc]
    for tally in 0..3 {
      invariant every its in 0..3 {
        largest[its].size == order.size - at - Int(its >= tally)
          and are_largest_first(
            largest[its],
            game.counted,
            if its < tally { undecided } else { others },
            its,
          )
      }

      amount = weights[at].at(tally)
      position = largest[tally].partition_point(other => other > amount)
      spec before = largest[tally]
      largest[tally].insert(position, amount)
      proof inserting_keeps_the_limits(
        before,
        largest[tally],
        position,
        game.counted,
        others,
        bloc,
        tally,
      )
    }

    at_least_as_strong = levels_covering(weights, weights[at])
    outweighing_the_undecided = in_both(outweighing_the_undecided, at_least_as_strong)

    level = Level {
      bloc,
      weight: game.packed_weights[bloc],
      undecided,
      undecided_weight,
      most_from: packed_first_sums(game, largest),
      largest: proof_only(largest),
      at_least_as_strong,
      outweighing_the_undecided,
    }

    prove level.is_for(game, order, at) by { unfold level.is_for(game, order, at) }
    levels.push(level)
  }

  levels.reverse()
  levels
}

inline fn packed_first_sums(game: Game, largest: [List<Amount>; 3]) -> List<u64> {
  claim result.size == largest[0].size + 1
  claim every count, word in result { word == game.layout.packed(first_sums(largest, count)) }

  var sums: List<u64> = [0]
  for i in 0..largest[0].size {
    invariant sums.size == i + 1
    invariant every count, word in sums { word == game.layout.packed(first_sums(largest, count)) }

    next = Tallies(largest[0][i], largest[1][i], largest[2][i])
    proof {
      one_more_amount(largest[0], i)
      one_more_amount(largest[1], i)
      one_more_amount(largest[2], i)
      packed_sums_add_up(game.layout, first_sums(largest, i), exact(next))
    }

    sums.push(sums[i] + game.layout.pack(next))
  }

  sums
}

inline fn in_both(a: [Levels; 8], b: [Levels; 8]) -> [Levels; 8] {
  claim every ignored in 0..8 {
    every at in 0..32 {
      is_member(result[ignored], at) == (is_member(a[ignored], at) and is_member(b[ignored], at))
    }
  }

  var both = [u32(0); 8]
  for ignored in 0..8 { both[ignored] = a[ignored] & b[ignored] }
  both
}

fn levels_covering(weights: [Tallies], least: Tallies) -> [Levels; 8] {
  claim every ignored in 0..8 { all_outweigh(weights, result[ignored], least, ignored) }

  var covering = [u32.max_value(); 8]
  for tally in 0..3 {
    invariant every ignored in 0..8 {
      every at, weight in weights {
        every done in 0..tally {
          if is_member(covering[ignored], at) and not is_member(ignored, done) {
            weight.at(done) >= least.at(done)
          }
        }
      }
    }

    var enough: Levels = 0
    for at, weight in weights {
      invariant every other, its in weights {
        if is_member(enough, other) { its.at(tally) >= least.at(tally) }
      }

      enough |= u32(Int(weight.at(tally) >= least.at(tally))) << at
    }

    for ignored in 0..8 {
      if (ignored >> tally) & 1 == 0 { covering[ignored] &= enough }
    }
  }

  covering
}
