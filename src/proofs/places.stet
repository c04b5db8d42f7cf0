// The walk puts the blocs in another order, and pads a small senate with places that have no
// weight.
import ../tallies { Tallies }
import ../voting { Held, held_by_all }
import ../walk { sheet_blocs }
import ./counting { is_padded }

pub spec fn places_in_order(bloc_count: Int) -> [Int?] {
  opaque

  claim result.size == max(bloc_count, sheet_blocs)
  claim every place, holder in result {
    holder == if place < bloc_count { some(place) } else { none }
  }

  range_list(0, max(bloc_count, sheet_blocs))
    .map(place => if place < bloc_count { some(place) } else { none })
}

pub spec fn weight_in(weights: [Tallies], holder: Int?) -> Tallies {
  if holder is some(bloc) and 0 <= bloc < weights.size {
    weights[bloc]
  } else {
    Tallies { seats: 0, regions: 0, committees: 0 }
  }
}

// The weights in each place.
pub spec fn placed(weights: [Tallies], places: [Int?]) -> [Tallies] {
  places.map(holder => weight_in(weights, holder))
}

pub proof fn every_bloc_has_a_place(order: [Int], places: [Int?], bloc_count: Int) {
  require bloc_count >= 0, is_permutation(order, range_list(0, bloc_count))
  require places.size == max(order.size, sheet_blocs)
  require every place, holder in places {
    holder == if place < order.size { some(order[place]) } else { none }
  }

  claim is_permutation(places, places_in_order(bloc_count))

  permutation_size(order, range_list(0, bloc_count))
  permutation_map(order, range_list(0, bloc_count), bloc => some(bloc))
  prove places == order.map(bloc => some(bloc)) + places[bloc_count..]
  prove places_in_order(bloc_count)
    == range_list(0, bloc_count).map(bloc => some(bloc)) + places[bloc_count..]
}

pub proof fn swapping_keeps_the_holders(was: [Int?], now: [Int?], a: Int, b: Int, bloc_count: Int) {
  require 0 <= a < b < was.size, now == was.swapped(a, b)
  require is_permutation(was, places_in_order(bloc_count))
  claim is_permutation(now, places_in_order(bloc_count))

  permutation_swapped(was, a, b)
  permutation_transitive(now, was, places_in_order(bloc_count))
}

pub proof fn placing_keeps_the_totals(weights: [Tallies], places: [Int?]) {
  require is_permutation(places, places_in_order(weights.size))
  claim places.size == max(weights.size, sheet_blocs)
  claim is_padded(placed(weights, places_in_order(weights.size)), weights)
  claim is_permutation(placed(weights, places), placed(weights, places_in_order(weights.size)))
  claim held_by_all(placed(weights, places)) == held_by_all(weights)

  padded = placed(weights, places_in_order(weights.size))
  permutation_size(places, places_in_order(weights.size))
  permutation_map(places, places_in_order(weights.size), holder => weight_in(weights, holder))
  prove padded == weights + padded[weights.size..]
  prove held_by_all(padded[weights.size..]) == Held {}
  prove held_by_all(placed(weights, places)) == held_by_all(padded)
}

pub proof fn no_bloc_is_left_out(places: [Int?], bloc_count: Int) {
  require is_permutation(places, places_in_order(bloc_count))
  claim every bloc in 0..bloc_count {
    any holder in places { holder == some(bloc) }
  } by {
    permutation_has_same_items(places, places_in_order(bloc_count))
    prove places_in_order(bloc_count)[bloc] == some(bloc)
  }
}
