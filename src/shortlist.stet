// Keeps the first few of many coalitions. Smaller ones come first, and those of one size are in
// dictionary order by their members' positions.
import ./coalitions { Coalition }

pub type Shortlist {
  limit: Size,
  candidates: List<Coalition>,
  // A coalition whose rank is this or more is known not to make the list.
  cutoff: Int,
}

pub fn Shortlist.new(limit: Size) -> Shortlist {
  Shortlist { limit, candidates: [], cutoff: if limit == 0 { 0 } else { Int.max_value() } }
}

// No coalition of these blocs can make the list if it has more members than this.
pub inline fn Shortlist.most_members(self, among: Coalition) -> Int {
  (@cutoff - 1 - dictionary_rank(among)) >> 32
}

// Returns false if the coalition is already known not to make the list.
pub fn Shortlist.offer(edit self, coalition: Coalition) -> Bool {
  if rank(coalition) >= @cutoff { return false }
  @candidates.push(coalition)

  // Letting the list double between sorts keeps the cost of each offer constant.
  if @candidates.size >= 2 * @limit { @trim() }
  true
}

pub fn Shortlist.into_list(take self) -> List<Coalition> {
  @trim()
  @candidates
}

fn Shortlist.trim(edit self) {
  @candidates.sort_by_int(coalition => rank(coalition))
  if @candidates.size <= @limit { return }
  @cutoff = rank(@candidates[@limit])
  @candidates.truncate(@limit)
}

inline fn rank(coalition: Coalition) -> Int {
  (coalition.count_ones() << 32) | dictionary_rank(coalition)
}

// It has a 0 for each member, and the first bloc's is the most significant.
inline fn dictionary_rank(coalition: Coalition) -> Int { Int(~coalition.reverse_bits()) }
