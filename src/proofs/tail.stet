// What the tail's tables hold, and why it offers its subsets in the list's order.
part of tail

import ./members { one_tally_adds_up }
import ./ones { ones_below }
import ./subsets { a_choice_is_a_subset, apart_sets_add_up, higher_choices_have_earlier_blocs }

spec fn Reach.row_for(self, amount: Int) -> Int { row_in(@index, @rows.size, amount) }

spec fn row_in(index: Index?, row_count: Int, amount: Int) -> Int {
  opaque

  needed = max(amount, 0)
  if index is some(found) {
    found.sorted_sums.count(sum => sum < needed)
  } else {
    min(needed, row_count - 1)
  }
}

// Any amount's row has just the subsets whose sums reach it.
spec fn Reach.is_for(self, weights: [Int]) -> Bool {
  weights.size <= max_tail_blocs
    and tells_apart(@index, @rows.size, weights)
    and every row, subsets in @rows {
      has_rows(subsets, @index, @rows.size, weights, row, @rows.size)
    }
}

// No amount that's above a subset's sum shares its row.
spec fn tells_apart(index: Index?, row_count: Int, weights: [Int]) -> Bool {
  every k in 0..1 << weights.size {
    sum = members_sum(weights, k)
    0 <= sum
      and row_in(index, row_count, sum) < row_count
      and if index is some(found) {
        any its in found.sorted_sums { its == sum }
      } else {
        sum < row_count - 1
      }
  }
}

// These are the subsets whose own rows are in from..end.
spec fn has_rows(
  subsets: Subsets,
  index: Index?,
  row_count: Int,
  weights: [Int],
  from: Int,
  end: Int,
) -> Bool {
  every k in 0..subset_count {
    has_subset(subsets, k)
      == (k < 1 << weights.size and from <= row_in(index, row_count, members_sum(weights, k)) < end)
  }
}

proof fn sums_are_at_most_the_last(weights: [Int], subset: Int, last: Int) {
  require every bit, weight in weights { weight >= 0 and is_member(last, bit) }
  claim 0 <= members_sum(weights, subset) <= members_sum(weights, last)

  if weights.size > 0 {
    sums_are_at_most_the_last(weights[..weights.size - 1], subset, last)
  }
}

proof fn the_last_subset_has_all(bits: Int) {
  require 0 <= bits <= max_tail_blocs
  claim every bit in 0..bits { is_member((1 << bits) - 1, bit) } by { cases bits }
}

proof fn a_split_gives_the_count(sums: [Int], amount: Int, split: Int) {
  require 0 <= split <= sums.size, every at, sum in sums { (at < split) == (sum < amount) }
  claim sums.count(sum => sum < amount) == split

  if sums.size > 0 {
    a_split_gives_the_count(sums[..sums.size - 1], amount, min(split, sums.size - 1))
  }
}

proof fn more_are_below_a_larger_amount(sums: [Int], low: Int, high: Int) {
  require low <= high
  claim sums.count(sum => sum < low) <= sums.count(sum => sum < high)
  claim if low < high and any sum in sums { sum == low } {
    sums.count(sum => sum < low) < sums.count(sum => sum < high)
  }

  if sums.size > 0 {
    more_are_below_a_larger_amount(sums[..sums.size - 1], low, high)
  }
}

proof fn row_has_those_that_reach(
  reach: Reach,
  weights: [Tallies],
  tally: Tally,
  amount: Int,
  k: Int,
) {
  spec amounts = amounts_of(weights, tally)

  require reach.is_for(amounts), 0 <= reach.row_for(amount) < reach.rows.size, 0 <= k < subset_count

  claim has_subset(reach.rows[reach.row_for(amount)], k)
    == (k < 1 << weights.size and held(weights, k).at(tally) >= amount)

  sum = members_sum(amounts, k)
  one_tally_adds_up(weights, tally, amounts, k)
  unfold row_in(reach.index, reach.rows.size, amount)
  unfold row_in(reach.index, reach.rows.size, sum)
  if reach.index is some(index) {
    if sum < amount {
      more_are_below_a_larger_amount(index.sorted_sums, sum, amount)
    } else {
      more_are_below_a_larger_amount(index.sorted_sums, max(amount, 0), max(sum, 0))
    }
  }
}

spec fn amounts_of(weights: [Tallies], tally: Tally) -> [Int] {
  weights.map(weight => weight.at(tally))
}

proof fn one_subset_is_added(was: Subsets, now: Subsets, subset: Int) {
  require 0 <= subset < subset_count
  require every w in 0..word_count {
    now[w] == if w == subset / 64 { was[w] | (u64(1) << (subset % 64)) } else { was[w] }
  }

  claim every k in 0..subset_count { has_subset(now, k) == (has_subset(was, k) or k == subset) }

  set_bit_if(was[subset / 64], subset % 64, true)
}

proof fn a_words_subsets_add_up(subsets: Subsets, w: Int, end: Int) {
  require 0 <= w < word_count, 0 <= end <= 64
  decreases end
  claim subsets_below(subsets, 64 * w + end)
    == subsets_below(subsets, 64 * w) + ones_below(subsets[w], subsets[w], end)

  if end > 0 { a_words_subsets_add_up(subsets, w, end - 1) }
}

// Subsets are offered in this order.
spec fn turn_of(subset: Int) -> Int {
  if 0 <= subset < subset_count {
    (u32(subset).count_ones() + 1) * subset_count - 1 - subset
  } else {
    0
  }
}

spec fn Tail.has_offered(
  self,
  subsets: Subsets,
  members: Coalition,
  shortlist: Shortlist,
  turns: Int,
) -> Bool {
  every k in 0..1 << @blocs.size {
    if has_subset(subsets, k) and turn_of(k) < turns {
      shortlist.covers(members | chosen_from(@blocs, k))
    }
  }
}

proof fn a_choice_adds_its_members(tail: Tail, members: Coalition, k: Int) {
  require members & set_of(tail.blocs) == 0, 0 <= k < 1 << tail.blocs.size

  spec chosen = chosen_from(tail.blocs, k)
  claim (members | chosen).count_ones() == members.count_ones() + u32(k).count_ones()
  claim (members | chosen).reverse_bits() == members.reverse_bits() + chosen.reverse_bits()

  a_choice_is_a_subset(tail.blocs, k)
  apart_sets_add_up(members, chosen)
}

proof fn turns_go_by_size_and_then_downward(first: Int, later: Int) {
  require 0 <= first < subset_count, 0 <= later < subset_count

  spec more = u32(later).count_ones() - u32(first).count_ones()
  claim if turn_of(first) <= turn_of(later) { more > 0 or (more == 0 and later <= first) }
}

proof fn later_turns_rank_later(tail: Tail, members: Coalition, first: Int, later: Int) {
  require members & set_of(tail.blocs) == 0,
    0 <= first < 1 << tail.blocs.size,
    0 <= later < 1 << tail.blocs.size

  spec a = members | chosen_from(tail.blocs, first)
  spec b = members | chosen_from(tail.blocs, later)
  claim if turn_of(first) <= turn_of(later) { rank_of(a) <= rank_of(b) }

  more_or_later_members_rank_later(a, b)
  a_choice_adds_its_members(tail, members, first)
  a_choice_adds_its_members(tail, members, later)
  prove 1 << tail.blocs.size <= subset_count
  turns_go_by_size_and_then_downward(first, later)
  if later < first { higher_choices_have_earlier_blocs(tail.blocs, later, first) }
}

proof fn no_more_members_than_blocs(subset: Int, bits: Int) {
  require 0 <= bits <= max_tail_blocs, 0 <= subset < 1 << bits
  claim u32(subset).count_ones() <= bits by bits
}

proof fn the_top_bit_is_dropped(word: u64) {
  require word != 0

  spec top = word.bit_width() - 1
  claim has_bit(word, top) by bits
  claim every bit in 0..64 {
    if has_bit(word, bit) { bit <= top }
  } by bits

  claim every bit in 0..64 {
    has_bit(word ^ (u64(1) << top), bit) == (has_bit(word, bit) and bit < top)
  } by bits
}

proof fn shifting_keeps_order(a: Int, b: Int, bits: Int) {
  require 0 <= bits < 64
  claim if a <= b { a >> bits <= b >> bits }
}

proof fn none_is_skipped(
  tail: Tail,
  subsets: Subsets,
  sized: Subsets,
  size: Int,
  members: Coalition,
  shortlist: Shortlist,
  w: Int,
  low: Int,
  high: Int,
) {
  spec end = (size + 1) * subset_count - 64 * w

  require 0 <= w < word_count,
    0 <= low <= high <= 64,
    every bit in low..high { not has_bit(sized[w], bit) }
  require every k in 0..subset_count {
    has_subset(sized, k) == (has_subset(subsets, k) and u32(k).count_ones() == size)
  }

  require tail.has_offered(subsets, members, shortlist, end - high)

  claim tail.has_offered(subsets, members, shortlist, end - low)
}

// Once one is refused, all the later ones would be.
proof fn one_more_offer(
  tail: Tail,
  subsets: Subsets,
  members: Coalition,
  was: Shortlist,
  now: Shortlist,
  subset: Int,
) {
  spec offered = members | chosen_from(tail.blocs, subset)

  require members & set_of(tail.blocs) == 0, 0 <= subset < 1 << tail.blocs.size
  require tail.has_offered(subsets, members, was, turn_of(subset)),
    now.follows(was),
    now.covers(offered)

  claim tail.has_offered(subsets, members, now, turn_of(subset) + 1)
  claim every k in 0..1 << tail.blocs.size {
    if now.excludes(offered) and has_subset(subsets, k) {
      now.covers(members | chosen_from(tail.blocs, k))
    }
  } by {
    later_turns_rank_later(tail, members, subset, k)
  }
}

proof fn the_first_six_share_a_word(winners: Subsets, needing: u64, k: Int) {
  require 0 <= k < subset_count, needing == needing_the_first_six(winners[k / 64])
  claim has_bit(needing, k % 64) == needs_the_first(winners, k, 6)

  prove every bloc in 0..6 { is_member(k, bloc) == (((k % 64) >> bloc) & 1 == 1) } by bits
  prove every bloc in 0..6 {
    if is_member(k, bloc) {
      has_subset(winners, k - (1 << bloc)) == has_bit(winners[k / 64], k % 64 - (1 << bloc))
    }
  } by {
    prove k % 64 >= 1 << bloc by bits
  }
}

proof fn a_later_bloc_changes_the_word(
  winners: Subsets,
  was: Subsets,
  now: Subsets,
  bit: Int,
  k: Int,
) {
  spec w = k / 64

  require 0 <= k < subset_count, 0 <= bit < max_tail_blocs - 6
  require now[w] == was[w] & ~(if (w >> bit) & 1 == 1 { winners[w ^ (1 << bit)] } else { 0 })
  require has_subset(was, k) == needs_the_first(winners, k, 6 + bit)

  claim has_subset(now, k) == needs_the_first(winners, k, 7 + bit)

  prove is_member(k, 6 + bit) == ((w >> bit) & 1 == 1) by bits
  prove if is_member(k, 6 + bit) { k - (1 << (6 + bit)) == 64 * (w ^ (1 << bit)) + k % 64 } by bits
  prove has_subset(now, k)
    == (has_subset(was, k)
      and not (is_member(k, 6 + bit) and has_subset(winners, k - (1 << (6 + bit)))))
}

proof fn one_more_choice(blocs: [Int], subset: Int, at: Int) {
  require 0 <= at < blocs.size <= max_tail_blocs, subset >= 0, 0 <= blocs[at] < 32
  claim chosen_from(blocs[at..], subset >> at)
    == chosen_from(blocs[at + 1..], subset >> (at + 1)) | (u32((subset >> at) & 1) << blocs[at])

  unfold chosen_from(blocs[at..], subset >> at)
  prove blocs[at..][1..] == blocs[at + 1..]
  prove (subset >> at) / 2 == subset >> (at + 1) by { cases at }
}
