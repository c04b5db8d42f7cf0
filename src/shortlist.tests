fn members(coalition: Coalition) -> List<Int> {
  List.filled_by(32, bloc => bloc).filter(bloc => (coalition >> bloc) & 1 == 1)
}

type Limit = Int where 0 <= it <= 6

test "it keeps what sorting them all would" (first: List<u32>, second: List<u32>, limit: Limit) {
  var shortlist = Shortlist(limit), other = Shortlist(limit)
  for coalition in first { shortlist.offer(coalition) }
  for coalition in second { other.offer(coalition) }
  shortlist.merge(other)

  sorted = (first + second).sorted_by(coalition => (members(coalition).size, members(coalition)))
  expect shortlist.into_list() == sorted.first_items(limit)
}
