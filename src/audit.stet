// Checks a minimal winning coalition by plain sums, with no packed word, before it's listed.
import ./coalitions { Coalition, has_member, max_blocs }
import ./tallies { Tallies }

pub fn is_minimal_winning(weights: [Tallies], thresholds: Tallies, coalition: Coalition) -> Bool {
  require weights.size <= max_blocs
  claim result == wins_with_nobody_to_spare(weights, thresholds, coalition)

  var seats = 0, regions = 0, committees = 0
  for bloc, weight in weights {
    invariant Held { seats, regions, committees } == held(weights[..bloc], coalition, none)

    if has_member(coalition, bloc) {
      seats += weight.seats
      regions += weight.regions
      committees += weight.committees
    }
  }

  if seats < thresholds.seats
      or regions < thresholds.regions
      or committees < thresholds.committees {
    return false
  }

  for bloc, weight in weights {
    proof leaving_subtracts(weights, coalition, bloc)
    can_be_spared = seats - weight.seats >= thresholds.seats
      and regions - weight.regions >= thresholds.regions
      and committees - weight.committees >= thresholds.committees
    if has_member(coalition, bloc) and can_be_spared { return false }
  }

  true
}

pub spec fn wins_with_nobody_to_spare(
  weights: [Tallies],
  thresholds: Tallies,
  coalition: Coalition,
) -> Bool {
  wins(weights, thresholds, coalition, none) and every bloc in 0..weights.size {
    if has_bit(coalition, bloc) { not wins(weights, thresholds, coalition, bloc) }
  }
}

spec fn wins(weights: [Tallies], thresholds: Tallies, coalition: Coalition, leaver: Int?) -> Bool {
  sum = held(weights, coalition, leaver)
  sum.seats >= thresholds.seats
    and sum.regions >= thresholds.regions
    and sum.committees >= thresholds.committees
}

spec data Held { seats: Int, regions: Int, committees: Int }

// What the members hold together, apart from the one who leaves.
spec fn held(weights: [Tallies], coalition: Coalition, leaver: Int?) -> Held {
  last = weights.last() else return Held { seats: 0, regions: 0, committees: 0 }
  bloc = weights.size - 1
  others = held(weights[..bloc], coalition, leaver)
  if not has_bit(coalition, bloc) or leaver == bloc { return others }
  Held {
    seats: others.seats + last.seats,
    regions: others.regions + last.regions,
    committees: others.committees + last.committees,
  }
}

proof fn leaving_subtracts(weights: [Tallies], coalition: Coalition, bloc: Int) {
  require bloc >= 0

  spec all = held(weights, coalition, none)
  claim held(weights, coalition, bloc)
    == if bloc < weights.size and has_bit(coalition, bloc) {
      Held {
        seats: all.seats - weights[bloc].seats,
        regions: all.regions - weights[bloc].regions,
        committees: all.committees - weights[bloc].committees,
      }
    } else {
      all
    }

  if weights.size > 0 {
    leaving_subtracts(weights[..weights.size - 1], coalition, bloc)
  }
}

test "it refuses a coalition that loses, and one with a member to spare" {
  weights = [Tallies(4, 1, 0), Tallies(4, 0, 1), Tallies(1, 1, 1), Tallies(0, 0, 0)]
  accepted = List
    .filled_by(16, coalition => u32(coalition))
    .filter(coalition => is_minimal_winning(weights, Tallies(5, 1, 1), coalition))
  expect accepted == [0b011, 0b101, 0b110]
}
