// Keeps three tallies in one word. From the top of the word down, it looks like this:
//
//     unused | guard, committees | guard, regions | guard, seats
//
// Each field starts at the value of its guard bit, less its threshold. So the addition that brings
// a tally up to its threshold carries into the guard, and one mask tests all three. A field is wide
// enough for all the blocs together, so nothing ever carries past a guard.
must not panic

import ./tallies { Amount, Tallies, Tally, TallySet, word_number_bits }

type Width = Int where 0 <= it <= word_number_bits

// The width of each field, without its guard.
pub type Layout { seat_bits: Width, region_bits: Width, committee_bits: Width }
  where seat_bits + region_bits + committee_bits <= word_number_bits

// Returns the narrowest layout that has room for both, or none if a word is too small.
pub fn Layout.fitting(totals: Tallies, thresholds: Tallies) -> Layout? {
  // There's room for the thresholds, and for any coalition.
  claim if result is some(layout) {
    layout.holds(thresholds) and every part: Tallies {
      if totals.covers(part) { layout.holds(part) }
    }
  }

  // It only refuses numbers that no layout has room for.
  claim if result is none {
    every layout: Layout { not (layout.holds(totals) and layout.holds(thresholds)) }
  }

  seat_bits = width_of(max(totals.seats, thresholds.seats))
  region_bits = width_of(max(totals.regions, thresholds.regions))
  committee_bits = width_of(max(totals.committees, thresholds.committees))
  if seat_bits + region_bits + committee_bits > word_number_bits { return none }
  Layout { seat_bits, region_bits, committee_bits }
}

fn width_of(amount: Amount) -> Width { u64(amount).bit_width() }

pub fn Layout.holds(self, tallies: Tallies) -> Bool {
  tallies.seats < 1 << @seat_bits
    and tallies.regions < 1 << @region_bits
    and tallies.committees < 1 << @committee_bits
}

// Returns the number to add to a word when a bloc with these weights joins.
pub fn Layout.pack(self, tallies: Tallies) -> u64 {
  require @holds(tallies)

  u64(tallies.seats)
    + (u64(tallies.regions) << @regions_at())
    + (u64(tallies.committees) << @committees_at())
}

pub fn Layout.guards(self) -> u64 {
  claim result == @joined(1 << @seat_bits, 1 << @region_bits, 1 << @committee_bits) by {
    distinct_bits_add_up(
      @seat_bits,
      @regions_at() + @region_bits,
      @committees_at() + @committee_bits,
    )
  }

  (u64(1) << @seat_bits)
    | (u64(1) << (@regions_at() + @region_bits))
    | (u64(1) << (@committees_at() + @committee_bits))
}

// Returns the word of the coalition that has no members.
pub fn Layout.empty_word(self, thresholds: Tallies) -> u64 {
  require @holds(thresholds)

  @guards() - @pack(thresholds)
}

pub inline fn is_winning(word: u64, guards: u64) -> Bool { word & guards == guards }

// Returns how far a word's tally is below its threshold. That's negative if there's some to spare.
pub inline fn Layout.shortfall(self, word: u64, tally: Tally) -> Int {
  (at, width) = @field(tally)
  (1 << width) - Int((word >> at) & ((u64(2) << width) - 1))
}

// Returns the tallies whose guards are set.
pub inline fn Layout.reached(self, word: u64) -> TallySet {
  var reached = 0
  for tally in 0..3 {
    (at, width) = @field(tally)
    reached |= Int((word >> (at + width)) & 1) << tally
  }

  reached
}

// Returns all the bits of these tallies' fields, with their guards.
pub fn Layout.field_bits(self, chosen: TallySet) -> u64 {
  var bits: u64 = 0
  for tally in 0..3 {
    (at, width) = @field(tally)
    if (chosen >> tally) & 1 == 1 { bits |= ((u64(2) << width) - 1) << at }
  }

  bits
}

// Returns where a tally's field starts, and its width.
inline fn Layout.field(self, tally: Tally) -> (Int, Width) {
  match tally {
    0 => (0, @seat_bits)
    1 => (@regions_at(), @region_bits)
    else => (@committees_at(), @committee_bits)
  }
}

fn Layout.regions_at(self) -> Int { @seat_bits + 1 }

fn Layout.committees_at(self) -> Int { @regions_at() + @region_bits + 1 }

// The value of a word whose fields, with their guards, have these values.
spec fn Layout.joined(self, seats: Int, regions: Int, committees: Int) -> Int {
  seats + (regions << @regions_at()) + (committees << @committees_at())
}

pub proof fn one_addition_updates_every_tally(
  layout: Layout,
  a: Tallies,
  b: Tallies,
  sum: Tallies,
) {
  require layout.holds(sum)
  require sum.seats == a.seats + b.seats
  require sum.regions == a.regions + b.regions
  require sum.committees == a.committees + b.committees
  claim layout.pack(a) + layout.pack(b) == layout.pack(sum) by { cases layout.seat_bits }
}

pub proof fn one_mask_tests_every_threshold(layout: Layout, thresholds: Tallies, tallies: Tallies) {
  require layout.holds(thresholds), layout.holds(tallies)
  claim is_winning(layout.empty_word(thresholds) + layout.pack(tallies), layout.guards())
    == (tallies.seats >= thresholds.seats
      and tallies.regions >= thresholds.regions
      and tallies.committees >= thresholds.committees)

  seats = (1 << layout.seat_bits) - thresholds.seats + tallies.seats
  regions = (1 << layout.region_bits) - thresholds.regions + tallies.regions
  committees = (1 << layout.committee_bits) - thresholds.committees + tallies.committees
  prove layout.guards() - layout.pack(thresholds) + layout.pack(tallies)
    == layout.joined(seats, regions, committees)
  guards_show_their_fields(layout, seats, regions, committees)
}

proof fn guards_show_their_fields(layout: Layout, seats: Int, regions: Int, committees: Int) {
  require 0 <= seats < 2 << layout.seat_bits
  require 0 <= regions < 2 << layout.region_bits
  require 0 <= committees < 2 << layout.committee_bits
  claim 0 <= layout.joined(seats, regions, committees) < 1 << 64
  claim is_winning(u64(layout.joined(seats, regions, committees)), layout.guards())
    == (seats >= 1 << layout.seat_bits
      and regions >= 1 << layout.region_bits
      and committees >= 1 << layout.committee_bits)

  regions_at = layout.regions_at()
  committees_at = layout.committees_at()
  below_committees = seats + (regions << regions_at)
  above_seats = regions + (committees << (layout.region_bits + 1))
  stays_below(seats, regions, regions_at, layout.region_bits)
  stays_below(below_committees, committees, committees_at, layout.committee_bits)
  word = u64(layout.joined(seats, regions, committees))
  guard_shows_its_field(word, 0, seats, above_seats, 0, layout.seat_bits)
  guard_shows_its_field(word, seats, regions, committees, regions_at, layout.region_bits)
  guard_shows_its_field(word, below_committees, committees, 0, committees_at, layout.committee_bits)
  mask_tests_each_guard(
    word,
    layout.seat_bits,
    regions_at + layout.region_bits,
    committees_at + layout.committee_bits,
  )
}

proof fn stays_below(below: Int, field: Int, at: Int, width: Int) {
  require 0 <= at, 0 <= width, at + width < 64
  require 0 <= below < 1 << at, 0 <= field < 2 << width
  claim below + (field << at) < 1 << (at + width + 1)
}

proof fn guard_shows_its_field(word: u64, below: Int, field: Int, above: Int, at: Int, width: Int) {
  require 0 <= at, 0 <= width, at + width < 64
  require 0 <= below < 1 << at, 0 <= field < 2 << width, 0 <= above
  require word == below + (field << at) + (above << (at + width + 1))
  claim has_bit(word, at + width) == (field >= 1 << width)
}

proof fn mask_tests_each_guard(word: u64, a: Int, b: Int, c: Int) {
  require 0 <= a < b < c < 64
  claim is_winning(word, (u64(1) << a) | (u64(1) << b) | (u64(1) << c))
    == (has_bit(word, a) and has_bit(word, b) and has_bit(word, c))
}

proof fn distinct_bits_add_up(a: Int, b: Int, c: Int) {
  require 0 <= a < b < c < 64
  claim (u64(1) << a) | (u64(1) << b) | (u64(1) << c) == (1 << a) + (1 << b) + (1 << c)
}
