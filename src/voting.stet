// What the spec's words mean, for claims to use. Nothing here runs, so it's all plain sums and
// counts, with no packed word and no shortcut. A coalition is a number with a bit for each member.
import ./proofs/counting { same_weights_same_count }
import ./tallies { Tallies }

pub spec fn is_member(coalition: Int, bloc: Int) -> Bool {
  0 <= coalition < 1 << 32 and 0 <= bloc < 32 and (u32(coalition) >> bloc) & 1 == 1
}

// Three tallies of any size or sign.
pub spec data Held { seats: Int = 0, regions: Int = 0, committees: Int = 0 }

pub spec fn exact(tallies: Tallies) -> Held {
  Held { seats: tallies.seats, regions: tallies.regions, committees: tallies.committees }
}

pub spec fn Held.plus(self, other: Held) -> Held {
  Held {
    seats: @seats + other.seats,
    regions: @regions + other.regions,
    committees: @committees + other.committees,
  }
}

pub spec fn Held.minus(self, other: Held) -> Held {
  Held {
    seats: @seats - other.seats,
    regions: @regions - other.regions,
    committees: @committees - other.committees,
  }
}

pub spec fn Held.reaches(self, needed: Held) -> Bool {
  @seats >= needed.seats and @regions >= needed.regions and @committees >= needed.committees
}

pub spec fn Held.at(self, tally: Int) -> Int {
  if tally == 0 { @seats } else if tally == 1 { @regions } else { @committees }
}

// What all the blocs hold together.
pub spec fn held_by_all(weights: [Tallies]) -> Held {
  claim result.reaches(Held {})

  Held {
    seats: weights.sum(weight => weight.seats),
    regions: weights.sum(weight => weight.regions),
    committees: weights.sum(weight => weight.committees),
  }
}

// What the members hold together.
pub spec fn held(weights: [Tallies], coalition: Int) -> Held {
  claim result.reaches(Held {})

  last = weights.last() else return Held {}
  bloc = weights.size - 1
  others = held(weights[..bloc], coalition)
  if is_member(coalition, bloc) { others.plus(exact(last)) } else { others }
}

pub spec fn wins(weights: [Tallies], thresholds: Tallies, coalition: Int) -> Bool {
  held(weights, coalition).reaches(exact(thresholds))
}

// The coalition wins with this member, and loses without it.
pub spec fn is_decisive(
  weights: [Tallies],
  thresholds: Tallies,
  coalition: Int,
  bloc: Int,
) -> Bool {
  is_member(coalition, bloc)
    and wins(weights, thresholds, coalition)
    and not wins(weights, thresholds, coalition - (1 << bloc))
}

pub spec fn wins_with_nobody_to_spare(
  weights: [Tallies],
  thresholds: Tallies,
  coalition: Int,
) -> Bool {
  wins(weights, thresholds, coalition) and every bloc in 0..weights.size {
    if is_member(coalition, bloc) { is_decisive(weights, thresholds, coalition, bloc) }
  }
}

// It's a minimal winning coalition, and has the member if one is asked for.
pub spec fn is_minimal_with(
  weights: [Tallies],
  thresholds: Tallies,
  member: Size?,
  coalition: Int,
) -> Bool {
  wins_with_nobody_to_spare(weights, thresholds, coalition)
    and if member is some(bloc) { is_member(coalition, bloc) } else { true }
}

pub spec fn count_winning(weights: [Tallies], thresholds: Tallies) -> Int {
  opaque

  range_list(0, 1 << weights.size).count(coalition => wins(weights, thresholds, coalition))
}

pub spec fn count_decisive(weights: [Tallies], thresholds: Tallies, bloc: Int) -> Int {
  opaque

  range_list(0, 1 << weights.size)
    .count(coalition => is_decisive(weights, thresholds, coalition, bloc))
}

pub spec fn count_minimal(weights: [Tallies], thresholds: Tallies, member: Size?) -> Int {
  opaque

  range_list(0, 1 << weights.size)
    .count(coalition => is_minimal_with(weights, thresholds, member, coalition))
}

// The list's order: fewer members first, and then by the first bloc that only one of the two has.
pub spec fn is_listed_before(a: u32, b: u32) -> Bool {
  opaque

  if a.count_ones() != b.count_ones() { return a.count_ones() < b.count_ones() }
  is_member(a, (a ^ b).trailing_zeros())
}

// Every coalition that has this bloc would do just the same without it.
pub spec fn changes_no_outcome(weights: [Tallies], thresholds: Tallies, bloc: Int) -> Bool {
  opaque

  every coalition in 0..1 << weights.size {
    if is_member(coalition, bloc) {
      wins(weights, thresholds, coalition) == wins(weights, thresholds, coalition - (1 << bloc))
    }
  }
}

pub proof fn identical_blocs_have_identical_counts(
  weights: [Tallies],
  thresholds: Tallies,
  a: Int,
  b: Int,
) {
  require weights.size <= 30, 0 <= a < weights.size, 0 <= b < weights.size, weights[a] == weights[b]
  claim count_decisive(weights, thresholds, a) == count_decisive(weights, thresholds, b)

  same_weights_same_count(weights, a, weights, b, thresholds)
}
