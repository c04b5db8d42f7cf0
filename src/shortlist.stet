// Keeps the first few of many coalitions. Smaller ones come first, and those of one size are in
// dictionary order by their members' positions.
import ./coalitions { Coalition }

pub type Shortlist {
  limit: Size,
  candidates: List<Coalition>,
  // A coalition whose rank is this or more is known not to make the list.
  cutoff: Int,
}

pub fn Shortlist.new(limit: Size) -> Shortlist {
  Shortlist { limit, candidates: [], cutoff: if limit == 0 { 0 } else { Int.max_value() } }
}

pub inline fn Shortlist.offer(edit self, coalition: Coalition) {
  if rank(coalition) >= @cutoff { return }
  @candidates.push(coalition)

  // Letting the list double between sorts keeps the cost of each offer constant.
  if @candidates.size >= 2 * @limit { @trim() }
}

pub fn Shortlist.merge(edit self, other: Shortlist) {
  for coalition in other.candidates { @offer(coalition) }
}

pub fn Shortlist.into_list(take self) -> List<Coalition> {
  @trim()
  @candidates
}

fn Shortlist.trim(edit self) {
  @candidates.sort_by_int(coalition => rank(coalition))
  if @candidates.size <= @limit { return }
  @cutoff = rank(@candidates[@limit])
  @candidates.truncate(@limit)
}

// The size is on top. Below it is a 0 for each member, with the first bloc's the most significant.
inline fn rank(coalition: Coalition) -> Int {
  (coalition.count_ones() << 32) | Int(~coalition.reverse_bits())
}
