// How a coalition's members, and what they hold, follow from arithmetic on its number.
import ../tallies { Tallies }
import ../voting { exact, held, held_by_all, is_member }

pub proof fn leaving_clears_one_bit(coalition: Int, bloc: Int, other: Int) {
  require is_member(coalition, bloc)
  claim 0 <= coalition - (1 << bloc) by bits
  claim is_member(coalition - (1 << bloc), other) == (other != bloc and is_member(coalition, other))
}

pub proof fn leaving_subtracts(weights: [Tallies], coalition: Int, bloc: Int) {
  require is_member(coalition, bloc)

  spec others = held(weights, coalition - (1 << bloc))
  claim held(weights, coalition)
    == if bloc < weights.size { others.plus(exact(weights[bloc])) } else { others }

  if weights.size > 0 {
    leaving_clears_one_bit(coalition, bloc, weights.size - 1)
    leaving_subtracts(weights[..weights.size - 1], coalition, bloc)
  }
}

pub proof fn nobody_holds_more_than_all(weights: [Tallies], coalition: Int) {
  claim held_by_all(weights).reaches(held(weights, coalition))

  if weights.size > 0 {
    nobody_holds_more_than_all(weights[..weights.size - 1], coalition)
  }
}
