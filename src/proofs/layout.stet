// Why no field of the full word disturbs another.
part of layout

proof fn guards_show_their_fields(layout: Layout, seats: Int, regions: Int, committees: Int) {
  require 0 <= seats < 2 << layout.seat_bits
  require 0 <= regions < 2 << layout.region_bits
  require 0 <= committees < 2 << layout.committee_bits
  claim 0 <= layout.joined(seats, regions, committees) < 1 << 64
  claim is_winning(u64(layout.joined(seats, regions, committees)), layout.guards())
    == (seats >= 1 << layout.seat_bits
      and regions >= 1 << layout.region_bits
      and committees >= 1 << layout.committee_bits)

  regions_at = layout.regions_at()
  committees_at = layout.committees_at()
  below_committees = seats + (regions << regions_at)
  above_seats = regions + (committees << (layout.region_bits + 1))
  stays_below(seats, regions, regions_at, layout.region_bits)
  stays_below(below_committees, committees, committees_at, layout.committee_bits)
  word = u64(layout.joined(seats, regions, committees))
  guard_shows_its_field(word, 0, seats, above_seats, 0, layout.seat_bits)
  guard_shows_its_field(word, seats, regions, committees, regions_at, layout.region_bits)
  guard_shows_its_field(word, below_committees, committees, 0, committees_at, layout.committee_bits)
  mask_tests_each_guard(
    word,
    layout.seat_bits,
    regions_at + layout.region_bits,
    committees_at + layout.committee_bits,
  )
}

proof fn stays_below(below: Int, field: Int, at: Int, width: Int) {
  require 0 <= at, 0 <= width, at + width < 64
  require 0 <= below < 1 << at, 0 <= field < 2 << width
  claim below + (field << at) < 1 << (at + width + 1)
}

proof fn guard_shows_its_field(word: u64, below: Int, field: Int, above: Int, at: Int, width: Int) {
  require 0 <= at, 0 <= width, at + width < 64
  require 0 <= below < 1 << at, 0 <= field < 2 << width, 0 <= above
  require word == below + (field << at) + (above << (at + width + 1))
  claim has_bit(word, at + width) == (field >= 1 << width)
}

proof fn mask_tests_each_guard(word: u64, a: Int, b: Int, c: Int) {
  require 0 <= a < b < c < 64
  claim is_winning(word, (u64(1) << a) | (u64(1) << b) | (u64(1) << c))
    == (has_bit(word, a) and has_bit(word, b) and has_bit(word, c))
}

proof fn distinct_bits_add_up(a: Int, b: Int, c: Int) {
  require 0 <= a < b < c < 64
  claim (u64(1) << a) | (u64(1) << b) | (u64(1) << c) == (1 << a) + (1 << b) + (1 << c)
}

proof fn fields_read_back(layout: Layout, word: u64, seats: Int, regions: Int, committees: Int) {
  require 0 <= seats < 2 << layout.seat_bits
  require 0 <= regions < 2 << layout.region_bits
  require 0 <= committees < 2 << layout.committee_bits
  require word == layout.joined(seats, regions, committees)
  claim layout.shortfall(word, 0) == (1 << layout.seat_bits) - seats
  claim layout.shortfall(word, 1) == (1 << layout.region_bits) - regions
  claim layout.shortfall(word, 2) == (1 << layout.committee_bits) - committees

  regions_at = layout.regions_at()
  below_committees = seats + (regions << regions_at)
  above_seats = regions + (committees << (layout.region_bits + 1))
  stays_below(seats, regions, regions_at, layout.region_bits)
  field_reads_back(word, 0, seats, above_seats, 0, layout.seat_bits)
  field_reads_back(word, seats, regions, committees, regions_at, layout.region_bits)
  field_reads_back(
    word,
    below_committees,
    committees,
    0,
    layout.committees_at(),
    layout.committee_bits,
  )
}

proof fn field_reads_back(word: u64, below: Int, field: Int, above: Int, at: Int, width: Int) {
  require 0 <= at, 0 <= width <= word_number_bits, at + width < 64
  require 0 <= below < 1 << at, 0 <= field < 2 << width, 0 <= above
  require word == below + (field << at) + (above << (at + width + 1))
  claim (word >> at) & u64((2 << width) - 1) == field

  upper = field + (above << (width + 1))
  prove word == below + (upper << at)
  prove word >> at == upper by { cases at }
  mask_keeps_low_field(word >> at, field, above, width)
}

proof fn mask_keeps_low_field(word: u64, field: Int, above: Int, width: Int) {
  require 0 <= width <= word_number_bits, 0 <= field < 2 << width, 0 <= above
  require word == field + (above << (width + 1))
  claim word & u64((2 << width) - 1) == field by { cases width }
}
