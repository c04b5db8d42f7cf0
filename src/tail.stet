// Answers for every subset of a few blocs at once, with one bit for each subset.
//
// The search for minimal coalitions settles the larger blocs one by one, and leaves the smallest,
// its tail, to this module. Subset k has the tail's blocs whose bits are set in k.
import ./coalitions { Bloc, Coalition, in_word_with, subset_sums }
import ./game { Game }
import ./layout { Layout }
import ./shortlist { Shortlist }
import ./tallies { Amount }

pub const max_tail_blocs = 11
const subset_count = 1 << max_tail_blocs
const word_count = subset_count / 64

// Bit k of word w is for subset 64 * w + k. A short tail leaves the higher bits clear.
pub type Subsets = [u64; word_count]

const not_of_size: List<Subsets> =
  List.filled_by(max_tail_blocs + 1, size => subsets_not_of_size(size))

fn subsets_not_of_size(size: Int) -> Subsets {
  var subsets: Subsets = [0; word_count]
  for subset in 0..subset_count {
    if subset.count_ones() != size { subsets[subset / 64] |= u64(1) << (subset % 64) }
  }

  subsets
}

// For one tally, the subsets that reach each amount. No subset reaches the last row.
type Reach {
  rows: List<Subsets>,
  // If there is none, the sums are small enough for each amount to have its own row.
  index: Index?,
}

// Finds an amount among large sums. Its top bits choose a bucket, which seldom has more than one.
type Index {
  sorted_sums: List<Int>,
  low_bits: Int where 0 <= it < 64,
  // Where each bucket's sums start, and where the last bucket's end.
  starts: List<u16>,
}

fn Index.new(sums: [Int]) -> Index {
  var sorted_sums = copy sums
  sorted_sums.sort_by_int(sum => sum)
  sorted_sums.dedup()

  total = sorted_sums[sorted_sums.size - 1]
  low_bits = u64(total / (4 * sums.size)).bit_width()
  var starts = List<u16>()
  for position, sum in sorted_sums { starts.grow_to((sum >> low_bits) + 1, u16(position)) }
  starts.push(u16(sorted_sums.size))
  Index { sorted_sums, low_bits, starts }
}

// Returns how many of the sums are less than the amount.
inline fn Index.count_below(self, amount: Int) -> Int {
  require amount >= 0

  bucket = amount >> @low_bits
  if bucket >= @starts.size - 1 { return @sorted_sums.size }

  first = Int(@starts[bucket])
  end = Int(@starts[bucket + 1])
  if end - first <= 1 { return first + Int(@sorted_sums[first] < amount) }
  first + @sorted_sums[first..end].partition_point(sum => sum < amount)
}

simd fn Reach.new(weights: [Amount]) -> Reach {
  sums = subset_sums(weights)
  total = sums[sums.size - 1]
  index = if total >= sums.size { some(Index(sums)) } else { none }
  last_row = index?.sorted_sums.size else (total + 1)
  var reach = Reach { rows: List.filled(last_row + 1, [u64(0); word_count]), index }
  for subset, sum in sums {
    row = reach.row_of(sum)
    reach.rows[row][subset / 64] |= u64(1) << (subset % 64)
  }

  for row in reverse 0..last_row {
    for word in 0..word_count { reach.rows[row][word] |= reach.rows[row + 1][word] }
  }

  reach
}

inline fn Reach.row_of(self, amount: Int) -> Int {
  needed = max(amount, 0)
  if @index is some(index) { index.count_below(needed) } else { min(needed, @rows.size - 1) }
}

pub type Tail {
  // The first bloc of the senate comes last, so of two subsets of one size, the one with the higher
  // number is listed first.
  blocs: List<Bloc>,
  layout: Layout,
  seats: Reach,
  regions: Reach,
  committees: Reach,
}

pub fn Tail.new(game: Game, chosen: [Bloc]) -> Tail {
  require chosen.size <= max_tail_blocs

  blocs = chosen.sorted().reversed()
  weights = blocs.map(bloc => game.counted[bloc])
  Tail {
    blocs,
    layout: game.layout,
    seats: Reach(weights.map(weight => weight.seats)),
    regions: Reach(weights.map(weight => weight.regions)),
    committees: Reach(weights.map(weight => weight.committees)),
  }
}

// Returns the subsets that would make a winner of the coalition that has this word.
pub inline fn Tail.completing(self, word: u64) -> Subsets {
  seats = @seats.rows[@seats.row_of(@layout.shortfall(word, 0))]
  regions = @regions.rows[@regions.row_of(@layout.shortfall(word, 1))]
  committees = @committees.rows[@committees.row_of(@layout.shortfall(word, 2))]
  var subsets: Subsets = [0; word_count]
  for w in 0..word_count { subsets[w] = seats[w] & regions[w] & committees[w] }
  subsets
}

// Returns the winners that stop being winners when any one of their own blocs leaves.
pub inline fn needing_every_bloc(winners: Subsets) -> Subsets {
  var needing: Subsets = [0; word_count]
  for w in 0..word_count { needing[w] = needing_the_first_six(winners[w]) }
  for bit in 0..max_tail_blocs - 6 {
    for w in 0..word_count {
      needing[w] &= ~(if (w >> bit) & 1 == 1 { winners[w ^ (1 << bit)] } else { 0 })
    }
  }

  needing
}

// Without one of the first six blocs, a subset is another in the same word, which a shift finds.
inline fn needing_the_first_six(winners: u64) -> u64 {
  claim every subset in 0..64 {
    has_bit(result, subset)
      == (has_bit(winners, subset) and every bloc in 0..6 {
        if (subset >> bloc) & 1 == 1 { not has_bit(winners, subset - (1 << bloc)) }
      })
  } by bits

  var needing = winners
  for bloc in 0..6 { needing &= ~((winners <<% (1 << bloc)) & in_word_with[bloc]) }
  needing
}

pub inline fn without(subsets: Subsets, removed: Subsets) -> Subsets {
  var left: Subsets = [0; word_count]
  for w in 0..word_count { left[w] = subsets[w] & ~removed[w] }
  left
}

pub inline fn count(subsets: Subsets) -> Int {
  var total = 0
  for w in 0..word_count { total += subsets[w].count_ones() }
  total
}

// Offers each subset together with the larger members, in the list's order, until one is refused.
pub simd fn Tail.offer(self, subsets: Subsets, members: Coalition, edit shortlist: Shortlist) {
  for size in 0..=@blocs.size {
    if members.count_ones() + size > shortlist.most_members(u32.max_value()) { return }

    sized = without(subsets, not_of_size[size])
    if count(sized) == 0 { continue }
    for w in reverse 0..word_count {
      var left = sized[w]
      while left != 0 {
        bit = left.bit_width() - 1
        if not shortlist.offer(members | @coalition_of(64 * w + bit)) { return }
        left ^= u64(1) << bit
      }
    }
  }
}

fn Tail.coalition_of(self, subset: Int) -> Coalition {
  var coalition: Coalition = 0
  for bit, bloc in @blocs { coalition |= u32((subset >> bit) & 1) << bloc }
  coalition
}
