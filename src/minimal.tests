import ./fixtures { game_of }
import ./model { BlocCount, Scale, Vote, minimal_coalitions, random_vote, those_with }
import ./tallies { Tallies }

fn minimal_of(vote: Vote, list_size: Size, member: Size? = none) -> Minimal {
  find(game_of(vote), member, list_size)
}

fn start_of(coalitions: [Int], list_size: Size) -> Minimal {
  Minimal {
    count: coalitions.size,
    smallest: coalitions.first_items(list_size).map(members => u32(members)),
  }
}

fn expect_the_models(vote: Vote, list_size: Size) {
  expected = minimal_coalitions(vote.outcomes(), vote.weights.size)
  expect minimal_of(vote, list_size) == start_of(expected, list_size)
  for bloc in 0..vote.weights.size {
    expect minimal_of(vote, list_size, member: bloc)
      == start_of(those_with(expected, bloc), list_size)
  }
}

test "they are the model's" (bloc_count: BlocCount, scale: Scale, seed: u64, list_size: u8) {
  expect_the_models(random_vote(bloc_count, scale, seed), list_size)
}

type TailSize = Int where 1 <= it <= 4

test "they are the model's when the search has many levels" (
  scale: Scale,
  seed: u64,
  list_size: u8,
  tail_size: TailSize,
) {
  vote = random_vote(10, scale, seed)
  expected = minimal_coalitions(vote.outcomes(), 10)
  game = game_of(vote)
  expect search(game, none, list_size, tail_size) == start_of(expected, list_size)
  for bloc in 0..10 {
    expect search(game, bloc, list_size, tail_size)
      == start_of(those_with(expected, bloc), list_size)
  }
}

test "they are the model's when the tail is full" {
  scale = each(Scale.all)
  first = random_vote(7, scale, u64(each(0..3)))
  expect_the_models(
    Vote { ..first, weights: first.weights + random_vote(6, scale, 9).weights },
    9999,
  )
}

test "the empty coalition is the only one if nothing is needed, and there's none if too much is" {
  weights = List.filled(8, Tallies(1, 1, 1))
  expect minimal_of(Vote { weights, thresholds: Tallies(0, 0, 0) }, 5)
    == Minimal { count: 1, smallest: [0] }
  expect minimal_of(Vote { weights, thresholds: Tallies(0, 9, 0) }, 5)
    == Minimal { count: 0, smallest: [] }
}

test "a bloc has no coalition that would win without it, even one that needs every partner" {
  weights = [Tallies(2, 0, 0), Tallies(2, 0, 0), Tallies(1, 0, 0)]
  expect minimal_of(Vote { weights, thresholds: Tallies(each(0, 2, 4), 0, 0) }, 5, member: 2)
    == Minimal { count: 0, smallest: [] }
}

test "a bloc that's the whole senate has a coalition only if it wins and is needed" {
  (seats, expected) = each((0, List<Int>()), (1, [1]), (2, List<Int>()))
  vote = Vote { weights: [Tallies(1, 0, 0)], thresholds: Tallies(seats, 0, 0) }
  expect minimal_of(vote, 5, member: 0) == start_of(expected, 5)
}
