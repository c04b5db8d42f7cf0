// Keeps the first few of many coalitions. Smaller ones come first, and those of one size are in
// dictionary order by their members' positions.
import ./coalitions { Coalition }
import ./voting { is_listed_before, is_member }

pub type Shortlist {
  pub readonly limit: Size,
  candidates: List<Coalition>,
  // A coalition whose rank is this or more is known not to make the list.
  cutoff: Int,
}
  claim @cutoff >= 0 and every coalition in @candidates { rank_of(coalition) <= @cutoff }
  claim @cutoff == Int.max_value() or @candidates.size >= @limit

// Offering this coalition would add nothing.
pub spec fn Shortlist.covers(self, coalition: Coalition) -> Bool {
  @candidates.has(coalition) or @excludes(coalition)
}

pub spec fn Shortlist.excludes(self, coalition: Coalition) -> Bool { rank_of(coalition) >= @cutoff }

pub spec fn Shortlist.follows(self, earlier: Shortlist) -> Bool {
  @limit == earlier.limit and every coalition: Coalition {
    if earlier.covers(coalition) { @covers(coalition) }
  }
}

// The coalition is in the list, or else the list is full of ones that come before it.
pub spec fn is_accounted_for(coalition: Coalition, list: [Coalition], limit: Int) -> Bool {
  list.has(coalition)
    or (list.size == limit and every listed in list { is_listed_before(listed, coalition) })
}

pub fn Shortlist.new(limit: Size) -> Shortlist {
  claim result.limit == limit

  Shortlist { limit, candidates: [], cutoff: if limit == 0 { 0 } else { Int.max_value() } }
}

// No coalition of these blocs can make the list if it has more members than this.
pub inline fn Shortlist.most_members(self, among: Coalition) -> Int {
  claim every coalition: Coalition {
    if coalition & ~among == 0 and coalition.count_ones() > result { @excludes(coalition) }
  } by {
    a_part_ranks_no_sooner(coalition, among)
  }

  (@cutoff - 1 - dictionary_rank(among)) >> 32
}

// Returns false if the coalition is already known not to make the list.
pub fn Shortlist.offer(edit self, coalition: Coalition) -> Bool {
  claim @follows(old self) and @covers(coalition)
  claim result or @excludes(coalition)

  if rank(coalition) >= @cutoff { return false }
  @candidates.push(coalition)

  // Letting the list double between sorts keeps the cost of each offer constant.
  if @candidates.size >= 2 * @limit { @trim() }
  true
}

pub fn Shortlist.into_list(take self) -> List<Coalition> {
  claim every coalition: Coalition {
    if @covers(coalition) { is_accounted_for(coalition, result, @limit) }
  }

  @trim()
  prove every coalition: Coalition {
    every listed in @candidates {
      if @excludes(coalition) { listed == coalition or is_listed_before(listed, coalition) }
    }
  } by {
    ranks_are_in_the_lists_order(listed, coalition)
  }

  @candidates
}

fn Shortlist.trim(edit self) {
  claim @follows(old self) and @candidates.size <= @limit

  @candidates.sort_by_int(coalition => rank(coalition))
  if @candidates.size <= @limit { return }
  @cutoff = rank(@candidates[@limit])
  @candidates.truncate(@limit)
}

// Returns true if each coalition comes before the next, so that none is repeated.
pub fn is_in_order(list: [Coalition]) -> Bool {
  claim result or any next in 1..list.size {
    list[next] == list[next - 1] or is_listed_before(list[next], list[next - 1])
  }

  claim if result {
    every j in 0..list.size {
      every i in 0..j { is_listed_before(list[i], list[j]) and list[i] != list[j] }
    }
  }

  for next in 1..list.size {
    invariant every j in 0..min(next, list.size) {
      every i in 0..j { rank_of(list[i]) < rank_of(list[j]) }
    }

    if rank(list[next - 1]) >= rank(list[next]) { return false }
  }

  prove every j in 0..list.size {
    every i in 0..j { is_listed_before(list[i], list[j]) }
  } by {
    ranks_are_in_the_lists_order(list[i], list[j])
  }

  true
}

inline fn rank(coalition: Coalition) -> Int {
  claim result == rank_of(coalition)

  (coalition.count_ones() << 32) | dictionary_rank(coalition)
}

// It has a 0 for each member, and the first bloc's is the most significant.
inline fn dictionary_rank(coalition: Coalition) -> Int { Int(~coalition.reverse_bits()) }

pub spec fn rank_of(coalition: Coalition) -> Int {
  opaque

  claim 0 <= result < 1 << 40

  (coalition.count_ones() << 32) + u32.max_value() - coalition.reverse_bits()
}

proof fn ranks_are_in_the_lists_order(a: Coalition, b: Coalition) {
  claim if a != b and rank_of(a) <= rank_of(b) { is_listed_before(a, b) }

  prove if a != b and a.reverse_bits() >= b.reverse_bits() {
    is_member(a, (a ^ b).trailing_zeros())
  } by bits
}

proof fn a_part_ranks_no_sooner(part: Coalition, whole: Coalition) {
  claim if part & ~whole == 0 {
    rank_of(part) >= (part.count_ones() << 32) + dictionary_rank(whole)
  }

  prove if part & ~whole == 0 { part.reverse_bits() <= whole.reverse_bits() } by bits
}

pub proof fn more_or_later_members_rank_later(a: Coalition, b: Coalition) {
  claim if a.count_ones() < b.count_ones() { rank_of(a) <= rank_of(b) }
  claim if a.count_ones() == b.count_ones() and a.reverse_bits() >= b.reverse_bits() {
    rank_of(a) <= rank_of(b)
  }
}

// Two lists in order agree as far as both go, if each accounts for all that the other has.
pub proof fn full_lists_start_alike(
  a: [Coalition],
  a_limit: Int,
  b: [Coalition],
  b_limit: Int,
  end: Int,
) {
  require 0 <= end <= min(a.size, b.size)
  require every j, later in a {
    every i in 0..j { is_listed_before(a[i], later) and a[i] != later }
  }

  require every j, later in b {
    every i in 0..j { is_listed_before(b[i], later) and b[i] != later }
  }

  require every coalition in a { is_accounted_for(coalition, b, b_limit) }
  require every coalition in b { is_accounted_for(coalition, a, a_limit) }
  decreases end
  claim every at in 0..end { a[at] == b[at] }

  if end > 0 { full_lists_start_alike(a, a_limit, b, b_limit, end - 1) }
}
