fn fitted(totals: Tallies, thresholds: Tallies) -> Layout {
  Layout.fitting(totals, thresholds) else panic("the test's numbers fit")
}

fn passes(layout: Layout, thresholds: Tallies, held: Tallies) -> Bool {
  is_winning(layout.empty_word(thresholds) + layout.pack(held), layout.guards())
}

test "each field has a guard above it" {
  layout = fitted(Tallies(7, 2, 1), Tallies(4, 1, 1))
  expect layout.guards() == 0b10_100_1000
  expect layout.pack(Tallies(5, 2, 1)) == 0b01_010_0101
  expect layout.empty_word(Tallies(4, 1, 1)) == 0b01_011_0100
}

test "a coalition has to reach all three thresholds" {
  thresholds = Tallies(51, 4, 3)
  layout = fitted(Tallies(127, 7, 5), thresholds)
  expect passes(layout, thresholds, thresholds)
  expect passes(layout, thresholds, Tallies(127, 7, 5))
  for short in [Tallies(50, 7, 5), Tallies(127, 3, 5), Tallies(127, 7, 2)] {
    expect not passes(layout, thresholds, short)
  }
}

test "a word shows how far each tally is from its threshold" {
  thresholds = Tallies(51, 4, 0)
  layout = fitted(Tallies(127, 7, 5), thresholds)
  word = layout.empty_word(thresholds) + layout.pack(Tallies(1, 7, 0))
  expect List.filled_by(3, tally => layout.shortfall(word, tally)) == [50, -3, 0]
  expect layout.reached(word) == 0b110
  expect layout.field_mask(0b101) == 0b1111_0000_11111111
}

test "the fields can fill the whole word, and no more" {
  full = Tallies((1 << 41) - 1, (1 << 15) - 1, 31)
  layout = fitted(full, full)
  expect layout.guards().leading_zeros() == 0
  expect passes(layout, full, full) and passes(layout, Tallies(0, 0, 0), full)
  expect not passes(layout, full, Tallies { ..full, committees: 30 })

  too_many = Tallies { ..full, committees: 32 }
  expect Layout.fitting(too_many, full) is none and Layout.fitting(full, too_many) is none
}
