// Why no field of the full word disturbs another.
part of layout

proof fn guards_show_their_fields(layout: Layout, seats: Int, regions: Int, committees: Int) {
  require 0 <= seats < 2 << layout.seat_bits
  require 0 <= regions < 2 << layout.region_bits
  require 0 <= committees < 2 << layout.committee_bits
  claim 0 <= layout.joined(seats, regions, committees) < 1 << 64
  claim is_winning(u64(layout.joined(seats, regions, committees)), layout.guards())
    == (seats >= 1 << layout.seat_bits
      and regions >= 1 << layout.region_bits
      and committees >= 1 << layout.committee_bits)

  regions_at = layout.regions_at()
  committees_at = layout.committees_at()
  below_committees = seats + (regions << regions_at)
  above_seats = regions + (committees << (layout.region_bits + 1))
  stays_below(seats, regions, regions_at, layout.region_bits)
  stays_below(below_committees, committees, committees_at, layout.committee_bits)
  word = u64(layout.joined(seats, regions, committees))
  guard_shows_its_field(word, 0, seats, above_seats, 0, layout.seat_bits)
  guard_shows_its_field(word, seats, regions, committees, regions_at, layout.region_bits)
  guard_shows_its_field(word, below_committees, committees, 0, committees_at, layout.committee_bits)
  mask_tests_each_guard(
    word,
    layout.seat_bits,
    regions_at + layout.region_bits,
    committees_at + layout.committee_bits,
  )
}

proof fn stays_below(below: Int, field: Int, at: Int, width: Int) {
  require 0 <= at, 0 <= width, at + width < 64
  require 0 <= below < 1 << at, 0 <= field < 2 << width
  claim below + (field << at) < 1 << (at + width + 1)
}

proof fn guard_shows_its_field(word: u64, below: Int, field: Int, above: Int, at: Int, width: Int) {
  require 0 <= at, 0 <= width, at + width < 64
  require 0 <= below < 1 << at, 0 <= field < 2 << width, 0 <= above
  require word == below + (field << at) + (above << (at + width + 1))
  claim has_bit(word, at + width) == (field >= 1 << width)
}

proof fn mask_tests_each_guard(word: u64, a: Int, b: Int, c: Int) {
  require 0 <= a < b < c < 64
  claim is_winning(word, (u64(1) << a) | (u64(1) << b) | (u64(1) << c))
    == (has_bit(word, a) and has_bit(word, b) and has_bit(word, c))
}

proof fn distinct_bits_add_up(a: Int, b: Int, c: Int) {
  require 0 <= a < b < c < 64
  claim (u64(1) << a) | (u64(1) << b) | (u64(1) << c) == (1 << a) + (1 << b) + (1 << c)
}

proof fn fields_read_back(layout: Layout, word: u64, seats: Int, regions: Int, committees: Int) {
  require 0 <= seats < 2 << layout.seat_bits
  require 0 <= regions < 2 << layout.region_bits
  require 0 <= committees < 2 << layout.committee_bits
  require word == layout.joined(seats, regions, committees)
  claim layout.shortfall(word, 0) == (1 << layout.seat_bits) - seats
  claim layout.shortfall(word, 1) == (1 << layout.region_bits) - regions
  claim layout.shortfall(word, 2) == (1 << layout.committee_bits) - committees

  regions_at = layout.regions_at()
  below_committees = seats + (regions << regions_at)
  above_seats = regions + (committees << (layout.region_bits + 1))
  stays_below(seats, regions, regions_at, layout.region_bits)
  field_reads_back(word, 0, seats, above_seats, 0, layout.seat_bits)
  field_reads_back(word, seats, regions, committees, regions_at, layout.region_bits)
  field_reads_back(
    word,
    below_committees,
    committees,
    0,
    layout.committees_at(),
    layout.committee_bits,
  )
}

proof fn field_reads_back(word: u64, below: Int, field: Int, above: Int, at: Int, width: Int) {
  require 0 <= at, 0 <= width <= word_number_bits, at + width < 64
  require 0 <= below < 1 << at, 0 <= field < 2 << width, 0 <= above
  require word == below + (field << at) + (above << (at + width + 1))
  claim (word >> at) & u64((2 << width) - 1) == field

  upper = field + (above << (width + 1))
  prove word == below + (upper << at)
  prove word >> at == upper by { cases at }
  mask_keeps_low_field(word >> at, field, above, width)
}

proof fn mask_keeps_low_field(word: u64, field: Int, above: Int, width: Int) {
  require 0 <= width <= word_number_bits, 0 <= field < 2 << width, 0 <= above
  require word == field + (above << (width + 1))
  claim word & u64((2 << width) - 1) == field by { cases width }
}

spec fn field_in(word: u64, at: Int, width: Width) -> u64 {
  require 0 <= at < 64

  (word >> at) & ((u64(2) << width) - 1)
}

spec fn mask_if(is_chosen: Bool, at: Int, width: Width) -> u64 {
  require 0 <= at < 64

  if is_chosen { ((u64(2) << width) - 1) <<% at } else { 0 }
}

proof fn guard_is_the_fields_top_bit(word: u64, at: Int, width: Width) {
  require 0 <= at, at + width < 64
  claim has_bit(word, at + width) == (field_in(word, at, width) >= 1 << width) by bits
}

proof fn filling_a_field(word: u64, more: u64, at: Int, width: Width) {
  require 0 <= at, at + width < 64
  claim if field_in(more, at, width) == 0 {
    field_in(word | more, at, width) == field_in(word, at, width)
  } by bits

  claim if field_in(more, at, width) == (2 << width) - 1 {
    field_in(word | more, at, width) == (2 << width) - 1
  } by bits
}

proof fn a_mask_fills_just_its_field(
  is_chosen: Bool,
  its_at: Int,
  its_width: Width,
  at: Int,
  width: Width,
) {
  require 0 <= at, at + width < 64, 0 <= its_at, its_at + its_width < 64

  spec seen = field_in(mask_if(is_chosen, its_at, its_width), at, width)
  claim if not is_chosen or its_at + its_width < at or at + width < its_at { seen == 0 } by bits
  claim if is_chosen and its_at == at and its_width == width { seen == (2 << width) - 1 } by bits
}

proof fn fields_are_apart(layout: Layout, chosen: TallySet, tally: Tally) {
  spec at = layout.field(tally).0
  spec width = layout.field(tally).1
  claim field_in(layout.field_mask(chosen), at, width)
    == if is_member(chosen, tally) { (2 << width) - 1 } else { 0 }

  seats = mask_if(is_member(chosen, 0), 0, layout.seat_bits)
  regions = mask_if(is_member(chosen, 1), layout.regions_at(), layout.region_bits)
  committees = mask_if(is_member(chosen, 2), layout.committees_at(), layout.committee_bits)
  prove layout.field_mask(chosen) == seats | regions | committees
  a_mask_fills_just_its_field(is_member(chosen, 0), 0, layout.seat_bits, at, width)
  a_mask_fills_just_its_field(
    is_member(chosen, 1),
    layout.regions_at(),
    layout.region_bits,
    at,
    width,
  )
  a_mask_fills_just_its_field(
    is_member(chosen, 2),
    layout.committees_at(),
    layout.committee_bits,
    at,
    width,
  )
  a_field_of_a_union(seats, regions, committees, at, width)
}

proof fn a_field_of_a_union(a: u64, b: u64, c: u64, at: Int, width: Width) {
  require 0 <= at < 64
  claim field_in(a | b | c, at, width)
    == field_in(a, at, width) | field_in(b, at, width) | field_in(c, at, width) by bits
}
