// Counting a word's bits, in some of its lanes.

pub spec fn ones(word: u64, lanes: u64) -> Int {
  opaque

  claim result >= 0
  claim if word == 0 or lanes == 0 { result == 0 }

  ones_below(word, lanes, 64)
}

pub spec fn ones_below(word: u64, lanes: u64, end: Int) -> Int {
  claim result >= 0
  claim if word == 0 or lanes == 0 { result == 0 }

  if end <= 0 { return 0 }
  ones_below(word, lanes, end - 1) + Int(has_bit(word, end - 1) and has_bit(lanes, end - 1))
}

pub proof fn no_more_ones_than_lanes(word: u64, lanes: u64) {
  claim ones(word, lanes) <= ones(lanes, lanes)

  prove every end in 0..65 {
    ones_below(word, lanes, end) <= ones_below(lanes, lanes, end)
  }
}

pub proof fn count_ones_counts(word: u64, lanes: u64) {
  claim (word & lanes).count_ones() == ones(word, lanes)

  prove every end in 0..64 {
    (word & lanes).count_ones()
      == ones_below(word, lanes, end) + ((word & lanes) >> end).count_ones()
  } by {
    if end > 0 { shifting_drops_a_bit(word, lanes, end - 1) }
  }

  shifting_drops_a_bit(word, lanes, 63)
  unfold ones(word, lanes)
}

proof fn shifting_drops_a_bit(word: u64, lanes: u64, bit: Int) {
  require 0 <= bit < 64

  spec rest = if bit == 63 { 0 } else { ((word & lanes) >> (bit + 1)).count_ones() }
  claim ((word & lanes) >> bit).count_ones()
    == rest + Int(has_bit(word, bit) and has_bit(lanes, bit))

  halving_drops_a_bit((word & lanes) >> bit)
  prove (((word & lanes) >> bit) & 1 == 1) == (has_bit(word, bit) and has_bit(lanes, bit)) by bits
  prove ((word & lanes) >> bit) >> 1
    == if bit == 63 { 0 } else { (word & lanes) >> (bit + 1) } by bits
}

proof fn halving_drops_a_bit(word: u64) {
  claim word.count_ones() == (word >> 1).count_ones() + (word & 1)
}

pub proof fn a_full_adder_keeps_the_ones(a: u64, b: u64, c: u64, sum: u64, carry: u64, lanes: u64) {
  require sum == c ^ a ^ b, carry == (a & b) | (c & (a | b))
  claim ones(a, lanes) + ones(b, lanes) + ones(c, lanes)
    == ones(sum, lanes) + 2 * ones(carry, lanes)

  prove every bit in 0..64 {
    Int(has_bit(a, bit)) + Int(has_bit(b, bit)) + Int(has_bit(c, bit))
      == Int(has_bit(sum, bit)) + 2 * Int(has_bit(carry, bit))
  } by bits

  prove every end in 0..65 {
    ones_below(a, lanes, end) + ones_below(b, lanes, end) + ones_below(c, lanes, end)
      == ones_below(sum, lanes, end) + 2 * ones_below(carry, lanes, end)
  }
}
