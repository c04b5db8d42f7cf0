fn members(coalition: Coalition) -> List<Int> {
  List.filled_by(32, bloc => bloc).filter(bloc => (coalition >> bloc) & 1 == 1)
}

type Limit = Int where 0 <= it <= 6

test "it keeps what sorting them all would" (offers: List<u32>, limit: Limit) {
  var shortlist = Shortlist(limit)
  for coalition in offers { _ = shortlist.offer(coalition) }

  sorted = offers.sorted_by(coalition => (members(coalition).size, members(coalition)))
  expect shortlist.into_list() == sorted.first_items(limit)
}

test "it has room for whatever it would take" (offers: List<u8>, others: u8, limit: Limit) {
  var shortlist = Shortlist(limit)
  for coalition in offers {
    has_room = coalition.count_ones() <= shortlist.most_members(coalition | others)
    if shortlist.offer(coalition) { expect has_room }
  }
}

test "a list is in order only if each coalition comes strictly before the next" {
  expect is_in_order([]) and is_in_order([0b1000, 0b0011, 0b1001, 0b0110])
  expect not is_in_order([0b0011, 0b1000])
  expect not is_in_order([0b0001, 0b0110, 0b1001])
  expect not is_in_order([0b0001, 0b0011, 0b0011])
}
