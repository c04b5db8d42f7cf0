import ./tallies { Tallies }

// Each bloc has different weights, so a wrong bloc gives a wrong word.
fn game_of(bloc_count: Size) -> Game {
  weights = List.filled_by(bloc_count, bloc => Tallies(1 << bloc, bloc, 1))
  Game(weights, Tallies(1, 1, 1)) else panic("these weights fit")
}

test "every coalition is visited once, with the right tallies" {
  bloc_count = each(0..=10)
  game = game_of(bloc_count)
  var visited = List<Coalition>()
  for steps in split(game, each(1, 4)) {
    each_step(game, steps, walk => {
      for lane in 0..lane_count {
        if (walk.lanes_in_use >> lane) & 1 == 0 { continue }
        coalition = walk.members | u32(lane)
        expect walk.words[lane] == game.word_of(coalition)
        visited.push(coalition)
      }
    })
  }

  expect visited.sorted() == List.filled_by(1 << bloc_count, i => u32(i))
}

test "a walk can start anywhere, and changes one bloc at a time" {
  game = game_of(30)
  middle = u32(1) << 23
  var visited = List<Coalition>()
  each_step(game, Steps { first: middle - 5, end: middle + 5 }, walk => {
    expect walk.words[63] == game.word_of(walk.members | 63)
    visited.push(walk.members)
  })

  expect visited.size == 10
  for i in 1..visited.size { expect (visited[i - 1] ^ visited[i]).count_ones() == 1 }
}

test "lanes_with has the lanes whose number has the bloc's bit" {
  for bloc, lanes in lanes_with {
    for lane in 0..lane_count {
      expect ((lanes >> lane) & 1 == 1) == has_member(u32(lane), bloc)
    }
  }
}
