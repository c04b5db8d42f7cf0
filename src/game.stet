// The blocs' weights under one rule, both as plain numbers and packed into words.
import ./coalitions { Bloc, max_blocs }
import ./layout { Layout }
import ./tallies { Tallies }

pub type Game {
  pub readonly weights: List<Tallies>,
  pub readonly thresholds: Tallies,
  // The weights, with 0 for each tally that the rule doesn't ask for. These are what's packed.
  pub readonly counted: List<Tallies>,
  pub readonly layout: Layout,
  pub readonly packed_weights: List<u64>,
  pub readonly guards: u64,
  pub readonly empty_word: u64,
} where weights.size <= max_blocs

// Returns none if the tallies don't fit in one word.
pub fn Game.new(weights: [Tallies], thresholds: Tallies) -> Game? {
  require weights.size <= max_blocs

  layout = try Layout.fitting(try tallies.total(weights), thresholds)
  counted = weights.map(weight => Tallies {
    seats: if thresholds.seats > 0 { weight.seats } else { 0 },
    regions: if thresholds.regions > 0 { weight.regions } else { 0 },
    committees: if thresholds.committees > 0 { weight.committees } else { 0 },
  })

  Game {
    weights,
    thresholds,
    counted,
    layout,
    packed_weights: counted.map(weight => layout.pack(weight)),
    guards: layout.guards(),
    empty_word: layout.empty_word(thresholds),
  }
}

pub fn Game.bloc_count(self) -> Int { @weights.size }

// Orders the blocs by their shares of the tallies that count. The order only affects speed.
pub fn Game.largest_first(self) -> List<Bloc> {
  totals = tallies.total(@counted) else panic("the totals fit in the word")
  List.filled_by(@bloc_count(), bloc => Bloc(bloc)).sorted_by(bloc => {
    var share = 0.0
    for tally in 0..3 {
      share += F64(@counted[bloc].at(tally)) / F64(totals.at(tally) + 1)
    }

    -share
  })
}
