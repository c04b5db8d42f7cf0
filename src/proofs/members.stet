// How a coalition's members, and what they hold, follow from arithmetic on its number.
import ../tallies { Tallies, Tally }
import ../voting { Held, exact, held, held_by_all, is_member }

pub proof fn leaving_clears_one_bit(coalition: Int, bloc: Int, other: Int) {
  require is_member(coalition, bloc)
  claim 0 <= coalition - (1 << bloc) by bits
  claim is_member(coalition - (1 << bloc), other) == (other != bloc and is_member(coalition, other))
}

pub proof fn leaving_subtracts(weights: [Tallies], coalition: Int, bloc: Int) {
  require is_member(coalition, bloc)

  spec others = held(weights, coalition - (1 << bloc))
  claim held(weights, coalition)
    == if bloc < weights.size { others.plus(exact(weights[bloc])) } else { others }

  if weights.size > 0 {
    leaving_clears_one_bit(coalition, bloc, weights.size - 1)
    leaving_subtracts(weights[..weights.size - 1], coalition, bloc)
  }
}

pub proof fn nobody_holds_more_than_all(weights: [Tallies], coalition: Int) {
  claim held_by_all(weights).reaches(held(weights, coalition))

  if weights.size > 0 {
    nobody_holds_more_than_all(weights[..weights.size - 1], coalition)
  }
}

// A number's low bits and high bits are two coalitions, of the first blocs and of the rest.
pub proof fn members_split(low: Int, high: Int, bits: Int, bloc: Int) {
  require 0 <= bits <= 30, 0 <= low < 1 << bits, 0 <= high < 1 << (32 - bits), bloc < 32
  claim is_member(low + (high << bits), bloc)
      == if bloc < bits { is_member(low, bloc) } else { is_member(high, bloc - bits) } by {
    cases bits
  }
}

pub proof fn held_splits(weights: [Tallies], low: Int, high: Int, bits: Int) {
  require 0 <= bits <= weights.size <= 30, 0 <= low < 1 << bits, 0 <= high < 1 << (32 - bits)
  claim held(weights, low + (high << bits))
    == held(weights[..bits], low).plus(held(weights[bits..], high))

  if weights.size > bits {
    last = weights.size - 1
    members_split(low, high, bits, last)
    held_splits(weights[..last], low, high, bits)
  } else {
    prove every bloc in 0..bits {
      is_member(low + (high << bits), bloc) == is_member(low, bloc)
    } by {
      members_split(low, high, bits, bloc)
    }

    same_members_hold_the_same(weights, low + (high << bits), low)
  }
}

pub proof fn same_members_hold_the_same(weights: [Tallies], a: Int, b: Int) {
  require every bloc in 0..weights.size { is_member(a, bloc) == is_member(b, bloc) }
  claim held(weights, a) == held(weights, b)

  if weights.size > 0 {
    same_members_hold_the_same(weights[..weights.size - 1], a, b)
  }
}

pub proof fn first_bloc_is_the_lowest_bit(weights: [Tallies], coalition: Int, bloc: Int) {
  require 0 < weights.size <= 30, 0 <= coalition < 1 << 32, bloc < 32

  spec others = held(weights[1..], coalition / 2)
  claim held(weights, coalition)
    == if coalition % 2 == 1 { others.plus(exact(weights[0])) } else { others }
  claim is_member(coalition, bloc)
    == if bloc == 0 { coalition % 2 == 1 } else { is_member(coalition / 2, bloc - 1) }

  held_splits(weights, coalition % 2, coalition / 2, 1)
  members_split(coalition % 2, coalition / 2, 1, bloc)
  unfold held(weights[..1], coalition % 2) 2
}

// The sum of the members' amounts, such as their packed weights.
pub spec fn members_sum(amounts: [Int], coalition: Int) -> Int {
  claim if coalition == 0 { result == 0 }

  if amounts.size == 0 { return 0 }
  bloc = amounts.size - 1
  members_sum(amounts[..bloc], coalition)
    + if is_member(coalition, bloc) { amounts[bloc] } else { 0 }
}

pub proof fn leaving_subtracts_an_amount(amounts: [Int], coalition: Int, bloc: Int) {
  require is_member(coalition, bloc)
  claim members_sum(amounts, coalition)
    == members_sum(amounts, coalition - (1 << bloc))
      + (if bloc < amounts.size { amounts[bloc] } else { 0 })

  if amounts.size > 0 {
    leaving_clears_one_bit(coalition, bloc, amounts.size - 1)
    leaving_subtracts_an_amount(amounts[..amounts.size - 1], coalition, bloc)
  }
}

pub proof fn leaving_subtracts_a_word(words: [u64], coalition: Int, bloc: Int) {
  require is_member(coalition, bloc)
  claim members_sum(words, coalition)
    == members_sum(words, coalition - (1 << bloc))
      + (if bloc < words.size { words[bloc] } else { 0 })

  if words.size > 0 {
    leaving_clears_one_bit(coalition, bloc, words.size - 1)
    leaving_subtracts_a_word(words[..words.size - 1], coalition, bloc)
  }
}

pub proof fn one_tally_adds_up(weights: [Tallies], tally: Tally, amounts: [Int], coalition: Int) {
  require amounts.size == weights.size,
    every bloc, weight in weights { amounts[bloc] == weight.at(tally) }
  claim members_sum(amounts, coalition) == held(weights, coalition).at(tally)

  if weights.size > 0 {
    last = weights.size - 1
    one_tally_adds_up(weights[..last], tally, amounts[..last], coalition)
  }
}

pub proof fn highest_bit_is_a_member(low: Int, bloc: Int) {
  require 0 <= bloc <= 30, 0 <= low < 1 << bloc
  claim is_member((1 << bloc) + low, bloc)

  members_split(low, 1, bloc, bloc)
}

pub proof fn everyone_holds_all(weights: [Tallies], coalition: Int) {
  require every bloc in 0..weights.size { is_member(coalition, bloc) }
  claim held(weights, coalition) == held_by_all(weights)

  if weights.size > 0 { everyone_holds_all(weights[..weights.size - 1], coalition) }
}

pub proof fn lowest_bit_is_a_member(coalition: u32) {
  require coalition != 0
  claim is_member(coalition, coalition.trailing_zeros()) by bits
  claim coalition & (coalition - 1) == coalition - (1 << coalition.trailing_zeros()) by bits
}

pub proof fn trailing_zeros_add_nothing(amounts: [Int], used: Int, coalition: Int) {
  require 0 <= used <= amounts.size, every bloc in used..amounts.size { amounts[bloc] == 0 }
  claim members_sum(amounts, coalition) == members_sum(amounts[..used], coalition)

  if amounts.size > used {
    trailing_zeros_add_nothing(amounts[..amounts.size - 1], used, coalition)
  }
}

pub proof fn nobody_holds_nothing(weights: [Tallies]) {
  claim held(weights, 0) == Held {}

  if weights.size > 0 { nobody_holds_nothing(weights[..weights.size - 1]) }
}
