import ./model { BlocCount, Scale, Vote, minimal_coalitions, random_vote }
import ./tallies { Tallies }

fn minimal_of(vote: Vote, list_size: Size) -> Minimal {
  find(Game(vote.weights, vote.thresholds) else panic("the test's numbers fit"), list_size)
}

fn expect_the_models(vote: Vote, list_size: Size) {
  expected = minimal_coalitions(vote.outcomes(), vote.weights.size)
  found = minimal_of(vote, list_size)
  expect found.count == expected.size
  expect found.smallest.map(coalition => Int(coalition)) == expected.first_items(list_size)
}

test "they are the model's" (bloc_count: BlocCount, scale: Scale, seed: u64, list_size: u8) {
  expect_the_models(random_vote(bloc_count, scale, seed), list_size)
}

type TailSize = Int where 1 <= it <= 4

test "they are the model's when the search has many levels" (
  scale: Scale,
  seed: u64,
  list_size: u8,
  tail_size: TailSize,
) {
  vote = random_vote(10, scale, seed)
  expected = minimal_coalitions(vote.outcomes(), 10).map(members => u32(members))
  game = Game(vote.weights, vote.thresholds) else panic("the test's numbers fit")
  expect search(game, list_size, tail_size)
    == Minimal { count: expected.size, smallest: expected.first_items(list_size) }
}

test "they are the model's when the tail is full" {
  scale = each(Scale.all)
  first = random_vote(7, scale, u64(each(0..3)))
  expect_the_models(
    Vote { ..first, weights: first.weights + random_vote(6, scale, 9).weights },
    9999,
  )
}

test "the empty coalition is the only one if nothing is needed, and there's none if too much is" {
  weights = List.filled(8, Tallies(1, 1, 1))
  expect minimal_of(Vote { weights, thresholds: Tallies(0, 0, 0) }, 5)
    == Minimal { count: 1, smallest: [0] }
  expect minimal_of(Vote { weights, thresholds: Tallies(0, 9, 0) }, 5)
    == Minimal { count: 0, smallest: [] }
}
