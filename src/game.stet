// The blocs' weights under one rule, both as plain numbers and packed into words.
import ./coalitions { Coalition, has_member, max_blocs }
import ./layout { Layout }
import ./tallies { Tallies }

pub type Game {
  pub readonly weights: List<Tallies>,
  pub readonly thresholds: Tallies,
  pub readonly packed_weights: List<u64>,
  pub readonly guards: u64,
  empty_word: u64,
  // For each bloc, those that have at least as much of all three tallies, including itself.
  pub readonly at_least_as_strong: List<Coalition>,
} where weights.size <= max_blocs

// Returns none if the tallies don't fit in one word.
pub fn Game.new(weights: [Tallies], thresholds: Tallies) -> Game? {
  require weights.size <= max_blocs

  fields = try Layout.fitting(try tallies.total(weights), thresholds)
  Game {
    weights,
    thresholds,
    packed_weights: weights.map(weight => fields.pack(weight)),
    guards: fields.guards(),
    empty_word: fields.empty_word(thresholds),
    at_least_as_strong: weights.map(weight => blocs_covering(weights, weight)),
  }
}

fn blocs_covering(weights: [Tallies], least: Tallies) -> Coalition {
  var blocs: Coalition = 0
  for bloc, weight in weights {
    if weight.covers(least) { blocs |= u32(1) << bloc }
  }

  blocs
}

pub fn Game.bloc_count(self) -> Int { @weights.size }

// Adds up a coalition from scratch, for the start of a walk.
pub fn Game.word_of(self, coalition: Coalition) -> u64 {
  var word = @empty_word
  for bloc, weight in @packed_weights {
    if has_member(coalition, bloc) { word += weight }
  }

  word
}
