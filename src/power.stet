// Measures each bloc's power under one rule.
//
// A bloc is decisive in a coalition that wins with it and loses without it. No weight is negative,
// so each winning coalition without the bloc still wins when the bloc joins, and those are the
// winning coalitions with it that it isn't decisive in. So the number that it is decisive in is the
// wins with it less the wins without it, and a coalition needs testing only once.
import parallel
import ./game { Game }
import ./walk { lane_blocs, lanes_with }

// The steps are shared among the cores in this many parts.
const max_parts = 256

pub data Power {
  winning: Size,
  // For each bloc, the number of coalitions that it's decisive in.
  decisive: List<Size>,
}

// No count is above 2^30. The array has a whole number of vectors.
type Wins { total: u32 = 0, with_bloc: [u32; 32] = [0; 32] }

pub fn measure(game: Game) -> Power {
  parts = parallel.map(walk.split(game, max_parts), steps => count_wins(game, steps))
  winning = parts.sum(part => Int(part.total))
  decisive = List.filled_by(game.bloc_count(), bloc => {
    wins_with = parts.sum(part => Int(part.with_bloc[bloc]))
    wins_without = winning - wins_with
    Size(wins_with - wins_without)
  })

  Power { winning, decisive }
}

simd fn count_wins(game: Game, steps: walk.Steps) -> Wins {
  // The lane blocs are counted apart, so that the other counts can stay in vector registers.
  var wins = Wins {}, with_lane_bloc = [0; lane_blocs]
  walk.each_step(game, steps, now => {
    winners = now.winners(game)
    count = u32(winners.count_ones())
    wins.total += count
    for bloc in 0..32 {
      wins.with_bloc[bloc] += if (now.members >> bloc) & 1 == 1 { count } else { 0 }
    }

    for bloc in 0..lane_blocs {
      with_lane_bloc[bloc] += (winners & lanes_with[bloc]).count_ones()
    }
  })

  for bloc, count in with_lane_bloc { wins.with_bloc[bloc] = u32(count) }
  wins
}
