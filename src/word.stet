// The sizes of word that a walk can use. A vector holds twice as many words of each smaller size.
import masks
import ./proofs/members { members_sum }

// There's a lane for each combination of the lane blocs (walk.stet).
pub const lane_blocs = 6
pub const lane_count = 1 << lane_blocs

pub trait Word {
  low_bits(number: u64) -> Self

  // Only claims use this.
  widened(self) -> u64

  // The sum is meant to wrap, since a weight is taken away by adding its two's complement.
  plus(self, other: Self) -> Self
  with_bits(self, other: Self) -> Self

  // Stores a bit for each lane, which is set if its word has none of the guards. The masks are
  // stored a vector at a time, because joining them first would take longer than finding them.
  mark_clear(words: [Self; lane_count], guards: Self, edit marks: [u8])
    claim every lane in 0..lane_count {
      is_marked(marks, lane) == (words[lane].widened() & guards.widened() == 0)
    }
}

pub u8 is Word {
  inline fn low_bits(number: u64) -> u8 { u8.wrap(number) }
  inline fn widened(self) -> u64 { self }
  inline fn plus(self, other: u8) -> u8 { self +% other }
  inline fn with_bits(self, other: u8) -> u8 { self | other }
  inline fn mark_clear(words: [u8; lane_count], guards: u8, edit marks: [u8]) {
    marks.store_le64(0, masks.bitmask_x64(lane => words[lane] & guards == 0))
  }
}

pub u16 is Word {
  inline fn low_bits(number: u64) -> u16 { u16.wrap(number) }
  inline fn widened(self) -> u64 { self }
  inline fn plus(self, other: u16) -> u16 { self +% other }
  inline fn with_bits(self, other: u16) -> u16 { self | other }
  inline fn mark_clear(words: [u16; lane_count], guards: u16, edit marks: [u8]) {
    for i in 0..2 {
      invariant every lane in 0..32 * i { is_marked(marks, lane) == (words[lane] & guards == 0) }

      marks.store_le32(4 * i, masks.bitmask_x32(lane => words[32 * i + lane] & guards == 0))
    }
  }
}

pub u32 is Word {
  inline fn low_bits(number: u64) -> u32 { u32.wrap(number) }
  inline fn widened(self) -> u64 { self }
  inline fn plus(self, other: u32) -> u32 { self +% other }
  inline fn with_bits(self, other: u32) -> u32 { self | other }
  inline fn mark_clear(words: [u32; lane_count], guards: u32, edit marks: [u8]) {
    for i in 0..4 {
      invariant every lane in 0..16 * i { is_marked(marks, lane) == (words[lane] & guards == 0) }

      marks.store_le16(2 * i, masks.bitmask_x16(lane => words[16 * i + lane] & guards == 0))
    }
  }
}

pub u64 is Word {
  inline fn low_bits(number: u64) -> u64 { number }
  inline fn widened(self) -> u64 { self }
  inline fn plus(self, other: u64) -> u64 { self +% other }
  inline fn with_bits(self, other: u64) -> u64 { self | other }
  inline fn mark_clear(words: [u64; lane_count], guards: u64, edit marks: [u8]) {
    for i in 0..8 {
      invariant every lane in 0..8 * i { is_marked(marks, lane) == (words[lane] & guards == 0) }

      var clear: u8 = 0
      for k in 0..8 {
        clear |= if words[8 * i + k] & guards == 0 { u8(1) << k } else { 0 }
      }

      marks[i] = clear
    }
  }
}

pub spec fn is_marked(marks: [u8], bit: Int) -> Bool {
  0 <= bit < 8 * marks.size and (marks[bit / 8] >> (bit % 8)) & 1 == 1
}

// The word that has a number's low bits.
pub spec fn wrapped<W: Word + Plain>(number: Int) -> W {
  W.low_bits(u64(number.floor_mod(1 << 64)))
}

// Whether a lane's mask passes, once these inner blocs have joined the word that it started with.
pub spec fn lane_wins<W: Word + Plain>(
  start: Int,
  guards: u64,
  inner_weights: [u64],
  members: Int,
) -> Bool {
  wrapped<W>(start - members_sum(inner_weights, members)).widened() & guards == 0
}

pub proof fn small_numbers_are_kept<W: Word + Plain>(number: Int) {
  require 0 <= number <= wrapped<W>(-1).widened()
  claim wrapped<W>(number).widened() == number
}

pub proof fn wrapped_sums_add_up<W: Word + Plain>(a: Int, b: Int) {
  claim identical(wrapped<W>(a).plus(wrapped<W>(b)), wrapped<W>(a + b))
}

pub proof fn only_low_guards_matter<W: Word + Plain>(word: W, guards: u64) {
  claim word.widened() & W.low_bits(guards).widened() == word.widened() & guards
}
