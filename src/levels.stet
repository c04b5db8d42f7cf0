// What the search for minimal coalitions needs to know at each bloc's turn, which is its level.
import ./coalitions { Bloc, Coalition }
import ./game { Game }
import ./tallies { Amount, Tallies }

// Bit i is set for the bloc at level i.
pub type Levels = u32

pub data Level {
  bloc: Bloc,
  weight: u64,
  // This bloc and all the later ones, and their weights together.
  undecided: Coalition,
  undecided_weight: u64,
  // For each number of the undecided blocs, the most of each tally that so many have.
  most_from: List<u64>,
  // For each set of tallies to ignore, the levels whose blocs have at least as much of all the
  // others as this one has. That includes this level.
  at_least_as_strong: [Levels; 8],
  // The same, but at least as much as each of the undecided blocs has.
  outweighing_the_undecided: [Levels; 8],
}

pub fn in_order(game: Game, order: [Bloc]) -> List<Level> {
  weights = order.map(bloc => game.counted[bloc])
  var levels = List<Level>(), undecided: Coalition = 0, undecided_weight: u64 = 0
  var outweighing_the_undecided = [u32.max_value(); 8], largest: [List<Amount>; 3] = [[], [], []]
  for at, bloc in reverse order {
    undecided |= u32(1) << bloc
    undecided_weight += game.packed_weights[bloc]
    for tally in 0..3 {
      amount = weights[at].at(tally)
      largest[tally].insert(largest[tally].partition_point(other => other > amount), amount)
    }

    var most_from: List<u64> = [0]
    for i in 0..largest[0].size {
      next = Tallies(largest[0][i], largest[1][i], largest[2][i])
      most_from.push(most_from[i] + game.layout.pack(next))
    }

    at_least_as_strong = levels_covering(weights, weights[at])
    for ignored in 0..8 {
      outweighing_the_undecided[ignored] &= at_least_as_strong[ignored]
    }

    levels.push(Level {
      bloc,
      weight: game.packed_weights[bloc],
      undecided,
      undecided_weight,
      most_from,
      at_least_as_strong,
      outweighing_the_undecided,
    })
  }

  levels.reverse()
  levels
}

fn levels_covering(weights: [Tallies], least: Tallies) -> [Levels; 8] {
  var covering = [u32.max_value(); 8]
  for tally in 0..3 {
    var enough: Levels = 0
    for at, weight in weights {
      enough |= u32(Int(weight.at(tally) >= least.at(tally))) << at
    }

    for ignored in 0..8 {
      if (ignored >> tally) & 1 == 0 { covering[ignored] &= enough }
    }
  }

  covering
}
