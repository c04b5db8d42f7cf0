// A slow model, written from the spec's words, and votes to try it on. It uses none of the code's
// functions: no packing, no Gray code, and no shortcut for counting.
import random
import ./tallies { Tallies }

pub data Vote { weights: List<Tallies>, thresholds: Tallies }

// Bit i of members is set if bloc i is in the coalition.
pub fn Vote.wins(self, members: Int) -> Bool {
  var seats = 0, regions = 0, committees = 0
  for bloc, weight in @weights {
    if (members >> bloc) & 1 == 0 { continue }
    seats += weight.seats
    regions += weight.regions
    committees += weight.committees
  }

  seats >= @thresholds.seats
    and regions >= @thresholds.regions
    and committees >= @thresholds.committees
}

// Whether each coalition wins.
pub fn Vote.outcomes(self) -> List<Bool> {
  List.filled_by(1 << @weights.size, members => @wins(members))
}

pub fn decisive_count(outcomes: [Bool], bloc: Int) -> Int {
  var count = 0
  for members, wins in outcomes {
    if (members >> bloc) & 1 == 1 and wins and not outcomes[members - (1 << bloc)] { count += 1 }
  }

  count
}

// Returns the smallest first, and those of one size in dictionary order.
pub fn minimal_coalitions(outcomes: [Bool], bloc_count: Size) -> List<Int> {
  var found = List<(Int, List<Int>, Int)>()
  for members, wins in outcomes {
    if not wins { continue }
    blocs = List.filled_by(bloc_count, bloc => bloc).filter(bloc => (members >> bloc) & 1 == 1)
    if blocs.all(bloc => not outcomes[members - (1 << bloc)]) {
      found.push((blocs.size, blocs, members))
    }
  }

  found.sorted().map(entry => entry.2)
}

// Keeps the coalitions that the bloc is in.
pub fn those_with(coalitions: [Int], bloc: Int) -> List<Int> {
  coalitions.filter(members => (members >> bloc) & 1 == 1)
}

// The model tries every coalition, so these senates are small. They have inner and lane blocs but
// no outer ones, and a test that needs those asks for a larger senate.
pub type BlocCount = Int where 0 <= it <= 10

// Small weights make ties and twins common, and large ones fill the word.
pub table Scale | seats: Int      | regions: Int | committees: Int {
  tiny          | 2               | 1            | 1
  small         | 30              | 4            | 3
  medium        | 100             | 40           | 30
  huge          | 100_000_000_000 | 400          | 20
}

// Each threshold is usually one that some coalition meets exactly, and sometimes one more or 0.
pub fn random_vote(bloc_count: Size, scale: Scale, seed: u64) -> Vote {
  var rng = random.new(seed)

  // Ten huge blocs fill the word, so more of them need fewer seats each to fit.
  most_seats = if scale is :huge and bloc_count > 10 { scale.seats / 64 } else { scale.seats }
  weights = List.filled_by(bloc_count, _ => Tallies {
    seats: rng.between(0, most_seats),
    regions: rng.between(0, scale.regions),
    committees: rng.between(0, scale.committees),
  })

  thresholds = Tallies {
    seats: random_threshold(edit rng, weights.map(weight => weight.seats)),
    regions: random_threshold(edit rng, weights.map(weight => weight.regions)),
    committees: random_threshold(edit rng, weights.map(weight => weight.committees)),
  }

  Vote { weights, thresholds }
}

fn random_threshold(edit rng: random.Rng, amounts: [Int]) -> Int {
  if rng.chance(0.2) { return 0 }
  var threshold = rng.below(2)
  for amount in amounts { threshold += amount * rng.below(2) }
  threshold
}
