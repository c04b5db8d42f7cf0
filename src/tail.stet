// Answers for every subset of a few blocs at once, with one bit for each subset.
//
// The search for minimal coalitions settles the larger blocs one by one, and leaves the smallest,
// its tail, to this module. Subset k has the tail's blocs whose bits are set in k.
part proofs/tail

import ./coalitions { Bloc, Coalition, in_word_with, max_blocs, subset_sums }
import ./game { Game }
import ./layout { Layout }
import ./proofs/members { members_sum }
import ./proofs/ones { count_ones_counts }
import ./proofs/subsets { are_different_blocs, chosen_from, order_changes_no_set, set_of }
import ./shortlist { Shortlist, more_or_later_members_rank_later, rank_of }
import ./tallies { Amount, Tallies, Tally }
import ./voting { held, is_member }

pub const max_tail_blocs = 11
pub const subset_count = 1 << max_tail_blocs
const word_count = subset_count / 64

// Bit k of word w is for subset 64 * w + k. A short tail leaves the higher bits clear.
pub type Subsets = [u64; word_count]

pub spec fn has_subset(subsets: Subsets, k: Int) -> Bool {
  0 <= k < subset_count and has_bit(subsets[k / 64], k % 64)
}

pub spec fn subsets_below(subsets: Subsets, end: Int) -> Int {
  range_list(0, end).count(k => has_subset(subsets, k))
}

// For each size, the subsets that have some other number of blocs.
type SizeTable { rows: List<Subsets> }
  claim every size, row in @rows {
    every k in 0..subset_count { has_subset(row, k) == (u32(k).count_ones() != size) }
  }

const sizes: SizeTable = SizeTable()

fn SizeTable.new() -> SizeTable {
  var rows = List<Subsets>()
  for size in 0..max_tail_blocs + 1 { rows.push(subsets_not_of_size(size)) }
  SizeTable { rows }
}

inline fn SizeTable.those_of_size(self, subsets: Subsets, size: Int) -> Subsets {
  claim every k in 0..subset_count {
    has_subset(result, k) == (has_subset(subsets, k) and u32(k).count_ones() == size)
  }

  without(subsets, @rows[size])
}

fn subsets_not_of_size(size: Int) -> Subsets {
  claim every k in 0..subset_count { has_subset(result, k) == (u32(k).count_ones() != size) }

  var subsets: Subsets = [0; word_count]
  for subset in 0..subset_count {
    invariant every k in 0..subset_count {
      has_subset(subsets, k) == (k < subset and u32(k).count_ones() != size)
    }

    spec before = subsets
    if subset.count_ones() != size { subsets[subset / 64] |= u64(1) << (subset % 64) }
    proof if subset.count_ones() != size { one_subset_is_added(before, subsets, subset) }
  }

  subsets
}

// For one tally, the subsets that reach each amount. No subset reaches the last row.
type Reach {
  rows: List<Subsets>,
  // If there is none, the sums are small enough for each amount to have its own row.
  index: Index?,
}

// Finds an amount among large sums. Its top bits choose a bucket, which seldom has more than one.
type Index {
  sorted_sums: List<Int>,
  low_bits: Int where 0 <= it < 64,
  // Where each bucket's sums start, and where the last bucket's end.
  starts: List<u16>,
}
  claim every j, sum in @sorted_sums {
    every i in 0..j { @sorted_sums[i] <= sum }
  }
  claim @starts.size > 0 and @starts[@starts.size - 1] == @sorted_sums.size
  claim every bucket, start in @starts {
    start <= @sorted_sums.size
      and every at, sum in @sorted_sums { (at < start) == (sum >> @low_bits < bucket) }
  }

fn Index.new(sums: [Int]) -> Index {
  claim every sum in sums { result.sorted_sums.has(sum) }

  var sorted_sums = copy sums
  sorted_sums.sort_by_int(sum => sum)
  sorted_sums.dedup()

  prove every j, sum in sorted_sums {
    every i in 0..j { sorted_sums[i] <= sum }
  }

  total = sorted_sums[sorted_sums.size - 1]
  low_bits = u64(total / (4 * sums.size)).bit_width()
  var starts = List<u16>()
  for position, sum in sorted_sums {
    invariant every at in 0..position { sorted_sums[at] >> low_bits < starts.size }
    invariant every bucket, start in starts {
      start <= position
        and every at, its in sorted_sums { (at < start) == (its >> low_bits < bucket) }
    }

    prove every at in position..sorted_sums.size {
      sorted_sums[at] >> low_bits >= sum >> low_bits
    } by {
      shifting_keeps_order(sum, sorted_sums[at], low_bits)
    }

    starts.grow_to((sum >> low_bits) + 1, u16(position))
  }

  starts.push(u16(sorted_sums.size))
  Index { sorted_sums, low_bits, starts }
}

// Returns how many of the sums are less than the amount.
inline fn Index.count_below(self, amount: Int) -> Int {
  require amount >= 0
  claim 0 <= result <= @sorted_sums.size
  claim every at, sum in @sorted_sums { (at < result) == (sum < amount) }

  bucket = amount >> @low_bits
  prove every sum in @sorted_sums {
    if sum < amount { sum >> @low_bits <= bucket } else { sum >> @low_bits >= bucket }
  } by {
    shifting_keeps_order(sum, amount, @low_bits)
    shifting_keeps_order(amount, sum, @low_bits)
  }

  if bucket >= @starts.size - 1 { return @sorted_sums.size }

  first = Int(@starts[bucket])
  end = Int(@starts[bucket + 1])
  if end - first <= 1 { return first + Int(@sorted_sums[first] < amount) }
  first + @sorted_sums[first..end].partition_point(sum => sum < amount)
}

simd fn Reach.new(weights: [Amount]) -> Reach {
  proved require weights.size <= max_tail_blocs
  claim result.is_for(weights)

  sums = subset_sums(weights)
  total = sums[sums.size - 1]
  prove every k, sum in sums { 0 <= sum <= total } by {
    the_last_subset_has_all(weights.size)
    sums_are_at_most_the_last(weights, k, sums.size - 1)
  }

  index = if total >= sums.size { some(Index(sums)) } else { none }
  last_row = index?.sorted_sums.size else (total + 1)
  spec (lookup, end) = (index, last_row + 1)
  var reach = Reach { rows: List.filled(last_row + 1, [u64(0); word_count]), index }
  for subset, sum in sums {
    invariant every k in 0..subset { row_in(lookup, end, sums[k]) < end }
    invariant every at, subsets in reach.rows {
      every k in 0..subset_count {
        has_subset(subsets, k) == (k < subset and row_in(lookup, end, sums[k]) == at)
      }
    }

    row = reach.row_of(sum)
    spec before = reach.rows
    reach.rows[row][subset / 64] |= u64(1) << (subset % 64)
    proof one_subset_is_added(before[row], reach.rows[row], subset)
  }

  prove every k in 0..1 << weights.size { members_sum(weights, k) == sums[k] }
  prove tells_apart(lookup, end, weights)
  for row in reverse 0..last_row {
    invariant every at, subsets in reach.rows {
      has_rows(subsets, lookup, end, weights, at, if at < row { at + 1 } else { end })
    }

    spec before = reach.rows
    for word in 0..word_count {
      invariant every at in 0..end { at == row or reach.rows[at] == before[at] }
      invariant every w in 0..word_count {
        reach.rows[row][w]
          == if w < word { before[row][w] | before[row + 1][w] } else { before[row][w] }
      }

      reach.rows[row][word] |= reach.rows[row + 1][word]
    }

    prove every k in 0..subset_count {
      has_subset(reach.rows[row], k)
        == (has_subset(before[row], k) or has_subset(before[row + 1], k))
    }
  }

  reach
}

inline fn Reach.row_of(self, amount: Int) -> Int {
  claim result == @row_for(amount)

  needed = max(amount, 0)
  if @index is some(index) {
    row = index.count_below(needed)
    proof a_split_gives_the_count(index.sorted_sums, needed, row)
    row
  } else {
    min(needed, @rows.size - 1)
  }
}

pub type Tail {
  // The first bloc of the senate comes last, so of two subsets of one size, the one with the higher
  // number is listed first.
  pub readonly blocs: List<Bloc>,
  pub readonly weights: ProofOnly<List<Tallies>>,
  pub readonly layout: Layout,
  seats: Reach,
  regions: Reach,
  committees: Reach,
}
  claim @blocs.size <= max_tail_blocs and are_different_blocs(@blocs, max_blocs)
  claim every at in 1..@blocs.size { @blocs[at - 1] > @blocs[at] }
  claim @seats.is_for(amounts_of(@weights, 0))
    and @regions.is_for(amounts_of(@weights, 1))
    and @committees.is_for(amounts_of(@weights, 2))

pub spec fn Tail.is_for(self, game: Game, chosen: [Int]) -> Bool {
  @layout == game.layout
    and @blocs.size == chosen.size
    and set_of(@blocs) == set_of(chosen)
    and @weights.size == @blocs.size
    and every at, bloc in @blocs {
      bloc < game.counted.size and @weights[at] == game.counted[bloc]
    }
}

pub fn Tail.new(game: Game, chosen: [Bloc]) -> Tail {
  require chosen.size <= max_tail_blocs
  proved require are_different_blocs(chosen, game.weights.size)
  claim result.is_for(game, chosen)

  blocs = chosen.sorted().reversed()
  proof order_changes_no_set(blocs, chosen, game.weights.size)
  weights = blocs.map(bloc => game.counted[bloc])
  Tail {
    blocs,
    weights: proof_only(weights),
    layout: game.layout,
    seats: Reach(weights.map(weight => weight.seats)),
    regions: Reach(weights.map(weight => weight.regions)),
    committees: Reach(weights.map(weight => weight.committees)),
  }
}

// Returns the subsets that would make a winner of the coalition that has this word.
pub inline fn Tail.completing(self, word: u64) -> Subsets {
  claim every k in 0..subset_count {
    has_subset(result, k)
      == (k < 1 << @weights.size and held(@weights, k).reaches(@layout.shortfalls(word)))
  } by {
    row_has_those_that_reach(@seats, @weights, 0, @layout.shortfall(word, 0), k)
    row_has_those_that_reach(@regions, @weights, 1, @layout.shortfall(word, 1), k)
    row_has_those_that_reach(@committees, @weights, 2, @layout.shortfall(word, 2), k)
  }

  seats = @seats.rows[@seats.row_of(@layout.shortfall(word, 0))]
  regions = @regions.rows[@regions.row_of(@layout.shortfall(word, 1))]
  committees = @committees.rows[@committees.row_of(@layout.shortfall(word, 2))]
  var subsets: Subsets = [0; word_count]
  for w in 0..word_count { subsets[w] = seats[w] & regions[w] & committees[w] }
  prove every k in 0..subset_count {
    has_subset(subsets, k)
      == (has_subset(seats, k) and has_subset(regions, k) and has_subset(committees, k))
  }

  subsets
}

pub spec fn needs_the_first(winners: Subsets, k: Int, bloc_count: Int) -> Bool {
  has_subset(winners, k) and every bloc in 0..bloc_count {
    if is_member(k, bloc) { not has_subset(winners, k - (1 << bloc)) }
  }
}

// Returns the winners that stop being winners when any one of their own blocs leaves.
pub inline fn needing_every_bloc(winners: Subsets) -> Subsets {
  claim every k in 0..subset_count {
    has_subset(result, k) == needs_the_first(winners, k, max_tail_blocs)
  }

  var needing: Subsets = [0; word_count]
  for w in 0..word_count { needing[w] = needing_the_first_six(winners[w]) }
  prove every k in 0..subset_count { has_subset(needing, k) == needs_the_first(winners, k, 6) } by {
    the_first_six_share_a_word(winners, needing[k / 64], k)
  }

  for bit in 0..max_tail_blocs - 6 {
    invariant every k in 0..subset_count {
      has_subset(needing, k) == needs_the_first(winners, k, 6 + bit)
    }

    spec before = needing
    for w in 0..word_count {
      needing[w] &= ~(if (w >> bit) & 1 == 1 { winners[w ^ (1 << bit)] } else { 0 })
    }

    prove every k in 0..subset_count {
      has_subset(needing, k) == needs_the_first(winners, k, 7 + bit)
    } by {
      a_later_bloc_changes_the_word(winners, before, needing, bit, k)
    }
  }

  needing
}

// Without one of the first six blocs, a subset is another in the same word, which a shift finds.
inline fn needing_the_first_six(winners: u64) -> u64 {
  claim every subset in 0..64 {
    has_bit(result, subset)
      == (has_bit(winners, subset) and every bloc in 0..6 {
        if (subset >> bloc) & 1 == 1 { not has_bit(winners, subset - (1 << bloc)) }
      })
  } by bits

  var needing = winners
  for bloc in 0..6 { needing &= ~((winners <<% (1 << bloc)) & in_word_with[bloc]) }
  needing
}

pub inline fn without(subsets: Subsets, removed: Subsets) -> Subsets {
  claim every k in 0..subset_count {
    has_subset(result, k) == (has_subset(subsets, k) and not has_subset(removed, k))
  }

  var left: Subsets = [0; word_count]
  for w in 0..word_count { left[w] = subsets[w] & ~removed[w] }
  left
}

pub inline fn count(subsets: Subsets) -> Int {
  claim result == subsets_below(subsets, subset_count)

  var total = 0
  for w in 0..word_count {
    invariant total == subsets_below(subsets, 64 * w)

    proof count_ones_counts(subsets[w], subsets[w])
    proof a_words_subsets_add_up(subsets, w, 64)
    total += subsets[w].count_ones()
  }

  total
}

// Offers each subset together with the larger members, in the list's order, until one is refused.
pub simd fn Tail.offer(self, subsets: Subsets, members: Coalition, edit shortlist: Shortlist) {
  proved require members & set_of(@blocs) == 0
  proved require every k in 0..subset_count {
    if has_subset(subsets, k) { k < 1 << @blocs.size }
  }

  claim shortlist.follows(old shortlist)
  claim every k in 0..1 << @blocs.size {
    if has_subset(subsets, k) { shortlist.covers(members | chosen_from(@blocs, k)) }
  }

  prove every k in 0..1 << @blocs.size {
    u32(k).count_ones() <= @blocs.size
      and (members | chosen_from(@blocs, k)).count_ones()
        == members.count_ones() + u32(k).count_ones()
  } by {
    no_more_members_than_blocs(k, @blocs.size)
    a_choice_adds_its_members(self, members, k)
  }

  for size in 0..@blocs.size + 1 {
    invariant shortlist.follows(old shortlist)
    invariant @has_offered(subsets, members, shortlist, size * subset_count)

    if members.count_ones() + size > shortlist.most_members(u32.max_value()) { return }

    sized = sizes.those_of_size(subsets, size)
    proof count_range(range_list(0, subset_count), k => has_subset(sized, k))
    if count(sized) == 0 { continue }
    spec end = (size + 1) * subset_count
    for w in reverse 0..word_count {
      invariant shortlist.follows(old shortlist)
      invariant @has_offered(subsets, members, shortlist, end - 64 * w)

      var left = sized[w]
      spec var top = 64
      while left != 0 {
        invariant shortlist.follows(old shortlist)
        invariant 0 <= top <= 64 and @has_offered(subsets, members, shortlist, end - 64 * w - top)
        invariant every other in 0..64 {
          has_bit(left, other) == (has_bit(sized[w], other) and other < top)
        }

        bit = left.bit_width() - 1
        proof the_top_bit_is_dropped(left)
        prove has_subset(sized, 64 * w + bit)
        proof none_is_skipped(self, subsets, sized, size, members, shortlist, w, bit + 1, top)
        spec before = shortlist
        is_taken = shortlist.offer(members | @coalition_of(64 * w + bit))
        proof one_more_offer(self, subsets, members, before, shortlist, 64 * w + bit)
        if not is_taken { return }
        left ^= u64(1) << bit
        spec top = bit
      }

      proof none_is_skipped(self, subsets, sized, size, members, shortlist, w, 0, top)
    }
  }
}

fn Tail.coalition_of(self, subset: Int) -> Coalition {
  proved require subset >= 0
  claim result == chosen_from(@blocs, subset)

  var coalition: Coalition = 0
  for bit, bloc in @blocs {
    invariant coalition | chosen_from(@blocs[bit..], subset >> bit) == chosen_from(@blocs, subset)

    proof one_more_choice(@blocs, subset, bit)
    coalition |= u32((subset >> bit) & 1) << bloc
  }

  coalition
}
