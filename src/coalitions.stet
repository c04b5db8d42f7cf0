// Sets of blocs, and the Gray code that visits them all by changing one bloc at a time.

pub const max_blocs = 30

// A bloc's position in the senate.
pub type Bloc = Int where 0 <= it < max_blocs

// Bit i is set if bloc i is a member.
pub type Coalition = u32

pub inline fn has_member(coalition: Coalition, bloc: Bloc) -> Bool { (coalition >> bloc) & 1 == 1 }

pub inline fn gray_code(step: u32) -> u32 { step ^ (step >> 1) }

// Returns the bit in which this step's code differs from the one before.
pub inline fn changed_bit(step: u32) -> Int {
  require step > 0
  claim gray_code(step) == gray_code(step - 1) ^ (u32(1) << result) by bits

  step.trailing_zeros()
}

// So 2^n steps give 2^n different codes of n bits, which is all of them.
pub proof fn no_code_is_repeated_or_out_of_range(step: u32, other: u32, bits: Int) {
  require 0 <= bits <= max_blocs
  claim if step != other { gray_code(step) != gray_code(other) } by bits
  claim if step < u32(1) << bits { gray_code(step) < u32(1) << bits } by bits
}

expect List.filled_by(8, step => gray_code(u32(step))) == [0, 1, 3, 2, 6, 7, 5, 4]
