// The blocs' weights under one rule, both as plain numbers and packed into words.
import ./coalitions { Bloc, max_blocs }
import ./layout { Layout, is_winning, packed_sums_add_up, word_shows_its_tallies }
import ./proofs/members { members_sum, nobody_holds_more_than_all }
import ./tallies { Tallies }
import ./voting { Held, exact, held, held_by_all, wins }

pub type Game {
  pub readonly weights: List<Tallies>,
  pub readonly thresholds: Tallies,
  // The weights, with 0 for each tally that the rule doesn't ask for. These are what's packed.
  pub readonly counted: List<Tallies>,
  pub readonly layout: Layout,
  pub readonly packed_weights: List<u64>,
  pub readonly guards: u64,
  pub readonly empty_word: u64,
} where weights.size <= max_blocs
  claim @counted == @weights.map(weight => asked_for(weight, @thresholds))
  claim @layout.holds(@thresholds) and @layout.has_room(held_by_all(@counted))
  claim @packed_weights.size == @counted.size
    and every bloc, weight in @counted { @packed_weights[bloc] == @layout.packed(exact(weight)) }
  claim @guards == @layout.guards()
  claim @empty_word == @layout.word(@thresholds, Held {})

pub spec fn asked_for(weight: Tallies, thresholds: Tallies) -> Tallies {
  Tallies {
    seats: if thresholds.seats == 0 { 0 } else { weight.seats },
    regions: if thresholds.regions == 0 { 0 } else { weight.regions },
    committees: if thresholds.committees == 0 { 0 } else { weight.committees },
  }
}

pub spec fn has_only_asked_tallies(weights: [Tallies], thresholds: Tallies) -> Bool {
  every weight in weights { weight == asked_for(weight, thresholds) }
}

// Returns none if the tallies don't fit in one word.
pub fn Game.new(weights: [Tallies], thresholds: Tallies) -> Game? {
  require weights.size <= max_blocs
  claim never panics
  claim if result is some(game) { game.weights == weights and game.thresholds == thresholds }

  // It refuses exactly the numbers that no layout has room for.
  claim if result is some(game) {
    game.layout.has_room(held_by_all(weights))
  } else {
    every layout: Layout {
      not (layout.has_room(held_by_all(weights)) and layout.holds(thresholds))
    }
  }

  layout = try Layout.fitting(try tallies.total(weights), thresholds)
  counted = weights.map(weight => Tallies {
    seats: if thresholds.seats > 0 { weight.seats } else { 0 },
    regions: if thresholds.regions > 0 { weight.regions } else { 0 },
    committees: if thresholds.committees > 0 { weight.committees } else { 0 },
  })

  prove held_by_all(weights).reaches(held_by_all(counted))
  prove every weight in counted { layout.holds(weight) }
  Game {
    weights,
    thresholds,
    counted,
    layout,
    packed_weights: counted.map(weight => layout.pack(weight)),
    guards: layout.guards(),
    empty_word: layout.empty_word(thresholds),
  }
}

pub fn Game.bloc_count(self) -> Int { @weights.size }

// Orders the blocs by their shares of the tallies that count. The order only affects speed.
pub fn Game.largest_first(self) -> List<Bloc> {
  claim is_permutation(result, range_list(0, @weights.size))

  totals = tallies.total(@counted) else panic("the totals fit in the word")
  blocs = List.filled_by(@bloc_count(), bloc => Bloc(bloc))
  prove blocs == range_list(0, @weights.size)
  blocs.sorted_by(bloc => {
    var share = 0.0
    for tally in 0..3 {
      share += F64(@counted[bloc].at(tally)) / F64(totals.at(tally) + 1)
    }

    -share
  })
}

// Add any coalition's packed weights to a game's empty word. The sum fits, the mask passes exactly
// if the coalition wins on the weights that were entered, and the shortfalls are its own.
pub proof fn words_decide_every_coalition(game: Game, coalition: Int) {
  spec word = game.empty_word + members_sum(game.packed_weights, coalition)
  claim 0 <= word < 1 << 64
  claim is_winning(u64(word), game.guards) == wins(game.weights, game.thresholds, coalition)
  claim every tally in 0..3 {
    needed = game.thresholds.at(tally)
    game.layout.shortfall(u64(word), tally)
      == if needed == 0 { 0 } else { needed - held(game.weights, coalition).at(tally) }
  }

  packed_weights_add_up(game.layout, game.counted, game.packed_weights, coalition)
  nobody_holds_more_than_all(game.counted, coalition)
  word_shows_its_tallies(game.layout, game.thresholds, held(game.counted, coalition))
  zeroing_changes_no_outcome(game.weights, game.counted, game.thresholds, coalition)
}

pub proof fn packed_weights_add_up(
  layout: Layout,
  weights: [Tallies],
  packed: [u64],
  coalition: Int,
) {
  require packed.size == weights.size
  require every bloc, weight in weights { packed[bloc] == layout.packed(exact(weight)) }
  claim members_sum(packed, coalition) == layout.packed(held(weights, coalition))

  if weights.size > 0 {
    last = weights.size - 1
    packed_weights_add_up(layout, weights[..last], packed[..last], coalition)
    packed_sums_add_up(layout, held(weights[..last], coalition), exact(weights[last]))
  }
}

pub proof fn zeroing_changes_no_outcome(
  weights: [Tallies],
  counted: [Tallies],
  thresholds: Tallies,
  coalition: Int,
) {
  require counted.size == weights.size
  require every bloc, weight in weights { counted[bloc] == asked_for(weight, thresholds) }
  claim every tally in 0..3 {
    held(counted, coalition).at(tally)
      == if thresholds.at(tally) == 0 { 0 } else { held(weights, coalition).at(tally) }
  }

  claim wins(counted, thresholds, coalition) == wins(weights, thresholds, coalition)

  if weights.size > 0 {
    last = weights.size - 1
    zeroing_changes_no_outcome(weights[..last], counted[..last], thresholds, coalition)
  }
}
