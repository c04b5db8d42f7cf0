// Keeps the first few of many coalitions. Smaller ones come first, and those of one size are in
// dictionary order by their members' positions.
import ./coalitions { Coalition }

pub type Shortlist {
  limit: Size,
  candidates: List<Coalition>,
  // A coalition whose rank is this or more is known not to make the list.
  cutoff: Int,
}

pub fn Shortlist.new(limit: Size) -> Shortlist {
  Shortlist { limit, candidates: [], cutoff: if limit == 0 { 0 } else { Int.max_value() } }
}

// Returns false if no coalition of this many or more of these blocs can make the list.
pub inline fn Shortlist.has_room_for(self, size: Size, among: Coalition) -> Bool {
  rank_at_size(size, among) < @cutoff
}

// Returns false if the coalition is already known not to make the list.
pub fn Shortlist.offer(edit self, coalition: Coalition) -> Bool {
  if rank(coalition) >= @cutoff { return false }
  @candidates.push(coalition)

  // Letting the list double between sorts keeps the cost of each offer constant.
  if @candidates.size >= 2 * @limit { @trim() }
  true
}

pub fn Shortlist.into_list(take self) -> List<Coalition> {
  @trim()
  @candidates
}

fn Shortlist.trim(edit self) {
  @candidates.sort_by_int(coalition => rank(coalition))
  if @candidates.size <= @limit { return }
  @cutoff = rank(@candidates[@limit])
  @candidates.truncate(@limit)
}

inline fn rank(coalition: Coalition) -> Int { rank_at_size(coalition.count_ones(), coalition) }

// The size is on top. Below it is a 0 for each member, with the first bloc's the most significant.
inline fn rank_at_size(size: Size, members: Coalition) -> Int {
  (size << 32) | Int(~members.reverse_bits())
}
