// Sets of blocs, and the Gray code that visits them all by changing one bloc at a time.
import ./proofs/members { highest_bit_is_a_member, leaving_subtracts_an_amount, members_sum }

pub const max_blocs = 30

// A bloc's position in the senate.
pub type Bloc = Int where 0 <= it < max_blocs

// Bit i is set if bloc i is a member.
pub type Coalition = u32

pub inline fn has_member(coalition: Coalition, bloc: Bloc) -> Bool { (coalition >> bloc) & 1 == 1 }

// If bit k of a word stands for the coalition k, these are the bits that each bloc is a member in.
pub const in_word_with: [u64; 6] = [
  0xaaaa_aaaa_aaaa_aaaa,
  0xcccc_cccc_cccc_cccc,
  0xf0f0_f0f0_f0f0_f0f0,
  0xff00_ff00_ff00_ff00,
  0xffff_0000_ffff_0000,
  0xffff_ffff_0000_0000,
]

pub inline fn gray_code(step: u32) -> u32 { step ^ (step >> 1) }

// Returns the bit in which this step's code differs from the one before.
pub inline fn changed_bit(step: u32) -> Int {
  require step > 0
  claim gray_code(step) == gray_code(step - 1) ^ (u32(1) << result) by bits

  step.trailing_zeros()
}

// So 2^n steps give 2^n different codes of n bits, which is all of them.
pub proof fn no_code_is_repeated_or_out_of_range(step: u32, other: u32, bits: Int) {
  require 0 <= bits <= max_blocs
  claim if step != other { gray_code(step) != gray_code(other) } by bits
  claim if step < u32(1) << bits { gray_code(step) < u32(1) << bits } by bits
}

expect List.filled_by(8, step => gray_code(u32(step))) == [0, 1, 3, 2, 6, 7, 5, 4]

test "in_word_with has the bits whose number has the bloc's bit" {
  for bloc, bits in in_word_with {
    for k in 0..64 { expect ((bits >> k) & 1 == 1) == has_member(u32(k), bloc) }
  }
}

// Sum k is that of the amounts whose bits are set in k.
pub fn subset_sums(amounts: [Int]) -> List<Int> {
  require amounts.size <= max_blocs
  claim result.size == 1 << amounts.size
  claim every k, sum in result { sum == members_sum(amounts, k) }

  var sums = List.filled(1 << amounts.size, 0)
  for bit, amount in amounts {
    invariant every k in 0..1 << bit { sums[k] == members_sum(amounts, k) }

    for subset in 0..1 << bit {
      invariant every k in 0..(1 << bit) + subset { sums[k] == members_sum(amounts, k) }

      proof highest_bit_is_a_member(subset, bit)
      proof leaving_subtracts_an_amount(amounts, (1 << bit) + subset, bit)
      sums[(1 << bit) + subset] = sums[subset] + amount
    }
  }

  sums
}

expect subset_sums([1, 10, 5]) == [0, 1, 10, 11, 5, 6, 15, 16]
