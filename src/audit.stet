// Checks a minimal winning coalition by plain sums, with no packed word, before it's listed.
import ./coalitions { Coalition, has_member, max_blocs }
import ./proofs/members { leaving_subtracts }
import ./tallies { Tallies }
import ./voting { Held, held, is_member, wins_with_nobody_to_spare }

pub fn is_minimal_winning(weights: [Tallies], thresholds: Tallies, coalition: Coalition) -> Bool {
  require weights.size <= max_blocs
  claim result
    == (coalition < 1 << weights.size and wins_with_nobody_to_spare(weights, thresholds, coalition))

  if coalition >= u32(1) << weights.size { return false }

  var seats = 0, regions = 0, committees = 0
  for bloc, weight in weights {
    invariant Held { seats, regions, committees } == held(weights[..bloc], coalition)

    if has_member(coalition, bloc) {
      seats += weight.seats
      regions += weight.regions
      committees += weight.committees
    }
  }

  if seats < thresholds.seats
      or regions < thresholds.regions
      or committees < thresholds.committees {
    return false
  }

  for bloc, weight in weights {
    proof if is_member(coalition, bloc) { leaving_subtracts(weights, coalition, bloc) }
    can_be_spared = seats - weight.seats >= thresholds.seats
      and regions - weight.regions >= thresholds.regions
      and committees - weight.committees >= thresholds.committees
    if has_member(coalition, bloc) and can_be_spared { return false }
  }

  true
}

test "it refuses a coalition that loses, has a member to spare or has one from outside the senate" {
  weights = [Tallies(4, 1, 0), Tallies(4, 0, 1), Tallies(1, 1, 1), Tallies(0, 0, 0)]
  accepted = List
    .filled_by(32, coalition => u32(coalition))
    .filter(coalition => is_minimal_winning(weights, Tallies(5, 1, 1), coalition))
  expect accepted == [0b011, 0b101, 0b110]
}
