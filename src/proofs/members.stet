// How a coalition's members, and what they hold, follow from arithmetic on its number.
import ../tallies { Tallies }
import ../voting { exact, held, held_by_all, is_member }

pub proof fn leaving_clears_one_bit(coalition: Int, bloc: Int, other: Int) {
  require is_member(coalition, bloc)
  claim 0 <= coalition - (1 << bloc) by bits
  claim is_member(coalition - (1 << bloc), other) == (other != bloc and is_member(coalition, other))
}

pub proof fn leaving_subtracts(weights: [Tallies], coalition: Int, bloc: Int) {
  require is_member(coalition, bloc)

  spec others = held(weights, coalition - (1 << bloc))
  claim held(weights, coalition)
    == if bloc < weights.size { others.plus(exact(weights[bloc])) } else { others }

  if weights.size > 0 {
    leaving_clears_one_bit(coalition, bloc, weights.size - 1)
    leaving_subtracts(weights[..weights.size - 1], coalition, bloc)
  }
}

pub proof fn nobody_holds_more_than_all(weights: [Tallies], coalition: Int) {
  claim held_by_all(weights).reaches(held(weights, coalition))

  if weights.size > 0 {
    nobody_holds_more_than_all(weights[..weights.size - 1], coalition)
  }
}

// A number's low bits and high bits are two coalitions, of the first blocs and of the rest.
pub proof fn members_split(low: Int, high: Int, bits: Int, bloc: Int) {
  require 0 <= bits <= 30, 0 <= low < 1 << bits, 0 <= high < 1 << (32 - bits), bloc < 32
  claim is_member(low + (high << bits), bloc)
      == if bloc < bits { is_member(low, bloc) } else { is_member(high, bloc - bits) } by {
    cases bits
  }
}

pub proof fn held_splits(weights: [Tallies], low: Int, high: Int, bits: Int) {
  require 0 <= bits <= weights.size <= 30, 0 <= low < 1 << bits, 0 <= high < 1 << (32 - bits)
  claim held(weights, low + (high << bits))
    == held(weights[..bits], low).plus(held(weights[bits..], high))

  if weights.size > bits {
    last = weights.size - 1
    members_split(low, high, bits, last)
    held_splits(weights[..last], low, high, bits)
  } else {
    prove every bloc in 0..bits {
      is_member(low + (high << bits), bloc) == is_member(low, bloc)
    } by {
      members_split(low, high, bits, bloc)
    }

    same_members_hold_the_same(weights, low + (high << bits), low)
  }
}

pub proof fn same_members_hold_the_same(weights: [Tallies], a: Int, b: Int) {
  require every bloc in 0..weights.size { is_member(a, bloc) == is_member(b, bloc) }
  claim held(weights, a) == held(weights, b)

  if weights.size > 0 {
    same_members_hold_the_same(weights[..weights.size - 1], a, b)
  }
}

pub proof fn first_bloc_is_the_lowest_bit(weights: [Tallies], coalition: Int, bloc: Int) {
  require 0 < weights.size <= 30, 0 <= coalition < 1 << 32, bloc < 32

  spec others = held(weights[1..], coalition / 2)
  claim held(weights, coalition)
    == if coalition % 2 == 1 { others.plus(exact(weights[0])) } else { others }
  claim is_member(coalition, bloc)
    == if bloc == 0 { coalition % 2 == 1 } else { is_member(coalition / 2, bloc - 1) }

  held_splits(weights, coalition % 2, coalition / 2, 1)
  members_split(coalition % 2, coalition / 2, 1, bloc)
  unfold held(weights[..1], coalition % 2) 2
}
