import ./fixtures { game_of }
import ./model { BlocCount, Scale, Vote, decisive_count, random_vote }
import ./tallies { Tallies }

fn power_of(vote: Vote) -> Power { measure(game_of(vote)) }

fn by_seats(threshold: Int, seats: [Int]) -> Power {
  weights = seats.map(count => Tallies(count, 0, 0))
  power_of(Vote { weights, thresholds: Tallies(threshold, 0, 0) })
}

test "the counts are the model's" (bloc_count: BlocCount, scale: Scale, seed: u64) {
  vote = random_vote(bloc_count, scale, seed)
  outcomes = vote.outcomes()
  power = power_of(vote)
  expect power.winning == outcomes.count(wins => wins)
  expect power.decisive == List.filled_by(bloc_count, bloc => decisive_count(outcomes, bloc))
}

test "the counts are the model's when there are several sheets" {
  vote = random_vote(18, :small, 3)
  outcomes = vote.outcomes()
  power = power_of(vote)
  expect 0 < power.winning < 1 << 18 and power.winning == outcomes.count(wins => wins)
  expect power.decisive == List.filled_by(18, bloc => decisive_count(outcomes, bloc))
}

// With 16 blocs, a twin may be a lane bloc, an inner one or an outer one.
test "blocs with identical weights get identical counts" (scale: Scale, seed: u64) {
  // Drawn for 16 blocs, so that twice the first eight still fit in the word.
  vote = random_vote(16, scale, seed)
  half = vote.weights[..8]
  decisive = power_of(Vote { ..vote, weights: half + half }).decisive
  expect decisive[..8] == decisive[8..]
}

test "eight huge blocs that fit in the word are refused when their twins take it past 61 bits" {
  half = random_vote(8, :huge, 10111542092461995460)
  expect Game(half.weights, half.thresholds) is not none
  expect Game(half.weights + half.weights, half.thresholds) is none
}

test "Luxembourg had no power in the Council of Ministers of 1958" {
  expect by_seats(12, [4, 4, 4, 2, 2, 1]) == Power { winning: 14, decisive: [10, 10, 10, 6, 6, 0] }
}

test "the Security Council needs nine votes and all five permanent members" {
  weights = List.filled(5, Tallies(1, 0, 1)) + List.filled(10, Tallies(1, 0, 0))
  power = power_of(Vote { weights, thresholds: Tallies(9, 0, 5) })
  expect power == Power { winning: 848, decisive: List.filled(5, 848) + List.filled(10, 84) }
}

test "a bloc that changes just one outcome is counted" {
  expect by_seats(16, List.filled(16, 1)) == Power { winning: 1, decisive: List.filled(16, 1) }
}

test "nobody is decisive if every coalition wins, or none does" {
  expect by_seats(0, [1, 2, 3]) == Power { winning: 8, decisive: [0, 0, 0] }
  expect by_seats(7, [1, 2, 3]) == Power { winning: 0, decisive: [0, 0, 0] }
}

test "totals that don't fit in one word are refused" {
  none_needed = Tallies(0, 0, 0)
  expect Game(List.filled(30, Tallies((1 << 61) - 1, 0, 0)), none_needed) is none
  expect Game(List.filled(2, Tallies(1 << 19, 1 << 19, 1 << 19)), none_needed) is none
  expect by_seats(1 << 60, [1 << 60, (1 << 60) - 1]).decisive == [2, 0]
}
