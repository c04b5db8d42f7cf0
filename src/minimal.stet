// Finds the minimal winning coalitions: those that win, and lose when any one member leaves.
import masks
import parallel
import ./audit { is_minimal_winning, wins_with_nobody_to_spare }
import ./coalitions { Coalition }
import ./game { Game }
import ./shortlist { Shortlist }
import ./walk { Lanes, Walk, lane_blocs, lanes_with }

// Each part keeps a shortlist of its own, so more parts would take more memory.
const max_parts = 32

pub data Minimal {
  count: Size,
  // As many as were asked for, starting with those that have the fewest members.
  smallest: List<Coalition>,
}

type Found { count: Size, shortlist: Shortlist }

pub fn find(game: Game, list_size: Size) -> Minimal {
  claim every coalition in result.smallest {
    wins_with_nobody_to_spare(game.weights, game.thresholds, coalition)
  }

  parts = walk.split(game, max_parts)
  found = parallel.fold(
    parts.size,
    max_parts,
    Found { count: 0, shortlist: Shortlist(list_size) },
    (edit sum, part) => search(game, parts[part], edit sum),
    (edit sum, take later) => {
      sum.count += later.count
      sum.shortlist.merge(later.shortlist)
    },
  )

  smallest = found.shortlist.into_list()
  for coalition in smallest {
    if not is_minimal_winning(game.weights, game.thresholds, coalition) {
      panic("the walk found a coalition that isn't a minimal winning one")
    }
  }

  Minimal { count: found.count, smallest }
}

simd fn search(game: Game, steps: walk.Steps, edit found: Found) {
  walk.each_step(game, steps, now => {
    var lanes = minimal_lanes(game, now)
    found.count += lanes.count_ones()
    while lanes != 0 {
      found.shortlist.offer(now.members | u32(masks.first_set_bit(lanes)))
      lanes = masks.clear_first_set_bit(lanes)
    }
  })
}

inline fn minimal_lanes(game: Game, now: Walk) -> Lanes {
  var lanes = needing_their_lane_blocs(now.winners(game)), untested = now.members
  while lanes != 0 and untested != 0 {
    bloc = untested.trailing_zeros()
    lanes &= ~now.winners_without(game, bloc)

    // A coalition that can't spare this bloc can't spare one that has as much of everything.
    untested &= ~game.at_least_as_strong[bloc]
  }

  lanes
}

// Without a lane bloc, a coalition is just another lane's, so a shift finds how it would fare.
inline fn needing_their_lane_blocs(winners: Lanes) -> Lanes {
  claim every lane in 0..64 {
    has_bit(result, lane)
      == (has_bit(winners, lane) and every bloc in 0..6 {
        if (lane >> bloc) & 1 == 1 { not has_bit(winners, lane - (1 << bloc)) }
      })
  } by bits

  var lanes = winners
  for bloc in 0..lane_blocs { lanes &= ~((winners <<% (1 << bloc)) & lanes_with[bloc]) }
  lanes
}
