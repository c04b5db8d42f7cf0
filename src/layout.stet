// Keeps three tallies in one word. From the top of the word down, it looks like this:
//
//     unused | guard, committees | guard, regions | guard, seats
//
// Each field starts at the value of its guard bit, less its threshold. So the addition that brings
// a tally up to its threshold carries into the guard, and one mask tests all three. A field is wide
// enough for all the blocs together, so nothing ever carries past a guard.
part proofs/layout

must not panic

import ./tallies { Amount, Tallies, Tally, TallySet, word_number_bits }
import ./voting { Held, exact, is_member }

type Width = Int where 0 <= it <= word_number_bits

// The width of each field, without its guard.
pub type Layout { seat_bits: Width, region_bits: Width, committee_bits: Width }
  where seat_bits + region_bits + committee_bits <= word_number_bits

// Returns the narrowest layout that has room for both, or none if a word is too small.
pub fn Layout.fitting(totals: Tallies, thresholds: Tallies) -> Layout? {
  // There's room for the thresholds, and for any coalition.
  claim if result is some(layout) {
    layout.holds(thresholds) and every part: Tallies {
      if totals.covers(part) { layout.holds(part) }
    }
  }

  // It only refuses numbers that no layout has room for.
  claim if result is none {
    every layout: Layout { not (layout.holds(totals) and layout.holds(thresholds)) }
  }

  seat_bits = width_of(max(totals.seats, thresholds.seats))
  region_bits = width_of(max(totals.regions, thresholds.regions))
  committee_bits = width_of(max(totals.committees, thresholds.committees))
  if seat_bits + region_bits + committee_bits > word_number_bits { return none }
  Layout { seat_bits, region_bits, committee_bits }
}

fn width_of(amount: Amount) -> Width { u64(amount).bit_width() }

pub fn Layout.holds(self, tallies: Tallies) -> Bool {
  tallies.seats < 1 << @seat_bits
    and tallies.regions < 1 << @region_bits
    and tallies.committees < 1 << @committee_bits
}

// Returns the number to add to a word when a bloc with these weights joins.
pub fn Layout.pack(self, tallies: Tallies) -> u64 {
  require @holds(tallies)
  claim never panics
  claim result == @packed(exact(tallies))

  prove @joined(tallies.seats, tallies.regions, tallies.committees) < 1 << 63 by {
    cases @seat_bits
  }

  u64(tallies.seats)
    + (u64(tallies.regions) << @regions_at())
    + (u64(tallies.committees) << @committees_at())
}

pub fn Layout.guards(self) -> u64 {
  claim result == @joined(1 << @seat_bits, 1 << @region_bits, 1 << @committee_bits) by {
    distinct_bits_add_up(
      @seat_bits,
      @regions_at() + @region_bits,
      @committees_at() + @committee_bits,
    )
  }

  (u64(1) << @seat_bits)
    | (u64(1) << (@regions_at() + @region_bits))
    | (u64(1) << (@committees_at() + @committee_bits))
}

// Returns the word of the coalition that has no members.
pub fn Layout.empty_word(self, thresholds: Tallies) -> u64 {
  require @holds(thresholds)
  claim result == @word(thresholds, Held {})

  @guards() - @pack(thresholds)
}

pub inline fn is_winning(word: u64, guards: u64) -> Bool { word & guards == guards }

// Returns how far a word's tally is below its threshold. That's negative if there's some to spare.
pub inline fn Layout.shortfall(self, word: u64, tally: Tally) -> Int {
  (at, width) = @field(tally)
  (1 << width) - Int((word >> at) & ((u64(2) << width) - 1))
}

pub spec fn Layout.shortfalls(self, word: u64) -> Held {
  Held { seats: @shortfall(word, 0), regions: @shortfall(word, 1), committees: @shortfall(word, 2) }
}

pub spec fn Layout.has_guard(self, word: u64, tally: Tally) -> Bool {
  (at, width) = @field(tally)
  has_bit(word, at + width)
}

// Returns the tallies whose guards are set.
pub inline fn Layout.reached(self, word: u64) -> TallySet {
  claim every tally in 0..3 { is_member(result, tally) == @has_guard(word, tally) }

  var reached = 0
  for tally in 0..3 {
    (at, width) = @field(tally)
    reached |= Int((word >> (at + width)) & 1) << tally
  }

  reached
}

// Returns all the bits of these tallies' fields, with their guards.
pub fn Layout.field_mask(self, chosen: TallySet) -> u64 {
  var bits: u64 = 0
  for tally in 0..3 {
    (at, width) = @field(tally)
    if (chosen >> tally) & 1 == 1 { bits |= ((u64(2) << width) - 1) << at }
  }

  bits
}

// Returns where a tally's field starts, and its width.
inline fn Layout.field(self, tally: Tally) -> (Int, Width) {
  match tally {
    0 => (0, @seat_bits)
    1 => (@regions_at(), @region_bits)
    else => (@committees_at(), @committee_bits)
  }
}

fn Layout.regions_at(self) -> Int { @seat_bits + 1 }

fn Layout.committees_at(self) -> Int { @regions_at() + @region_bits + 1 }

// The value of a word whose fields, with their guards, have these values.
spec fn Layout.joined(self, seats: Int, regions: Int, committees: Int) -> Int {
  seats + (regions << @regions_at()) + (committees << @committees_at())
}

pub spec fn Layout.has_room(self, sum: Held) -> Bool {
  0 <= sum.seats < 1 << @seat_bits
    and 0 <= sum.regions < 1 << @region_bits
    and 0 <= sum.committees < 1 << @committee_bits
}

pub spec fn Layout.packed(self, sum: Held) -> Int {
  opaque

  claim if sum == Held {} { result == 0 }

  @joined(sum.seats, sum.regions, sum.committees)
}

// The word of a coalition that holds this much.
pub spec fn Layout.word(self, thresholds: Tallies, sum: Held) -> Int {
  @guards() - @packed(exact(thresholds)) + @packed(sum)
}

// One addition updates every tally.
pub proof fn packed_sums_add_up(layout: Layout, a: Held, b: Held) {
  claim layout.packed(a) + layout.packed(b) == layout.packed(a.plus(b))
}

// Each way to read a word gives the truth about the tallies in it.
pub proof fn word_shows_its_tallies(layout: Layout, thresholds: Tallies, sum: Held) {
  require layout.holds(thresholds), layout.has_room(sum)

  spec word = layout.word(thresholds, sum)
  claim 0 <= word < 1 << 64
  claim is_winning(u64(word), layout.guards()) == sum.reaches(exact(thresholds))
  claim every tally in 0..3 {
    layout.shortfall(u64(word), tally) == thresholds.at(tally) - sum.at(tally)
  }

  seats = (1 << layout.seat_bits) - thresholds.seats + sum.seats
  regions = (1 << layout.region_bits) - thresholds.regions + sum.regions
  committees = (1 << layout.committee_bits) - thresholds.committees + sum.committees
  prove word == layout.joined(seats, regions, committees) by {
    unfold layout.packed(sum)
    unfold layout.packed(exact(thresholds))
  }

  guards_show_their_fields(layout, seats, regions, committees)
  fields_read_back(layout, u64(word), seats, regions, committees)
}

pub proof fn a_guard_means_no_shortfall(layout: Layout, word: u64, other: u64, tally: Tally) {
  claim layout.has_guard(word, tally) == (layout.shortfall(word, tally) <= 0)
  claim layout.has_guard(word & other, tally)
    == (layout.has_guard(word, tally) and layout.has_guard(other, tally))

  (at, width) = layout.field(tally)
  guard_is_the_fields_top_bit(word, at, width)
}

// Filling a field gives it more to spare than any bloc has, and leaves the others alone.
pub proof fn filling_settles_a_field(layout: Layout, word: u64, chosen: TallySet, tally: Tally) {
  spec filled = layout.shortfall(word | layout.field_mask(chosen), tally)
  claim if is_member(chosen, tally) {
    filled == -layout.most().at(tally)
  } else {
    filled == layout.shortfall(word, tally)
  }

  (at, width) = layout.field(tally)
  fields_are_apart(layout, chosen, tally)
  prove field_in(word | layout.field_mask(chosen), at, width)
      == if is_member(chosen, tally) { (2 << width) - 1 } else { field_in(word, at, width) } by {
    filling_a_field(word, layout.field_mask(chosen), at, width)
  }
}

pub spec fn Layout.most(self) -> Held {
  Held {
    seats: (1 << @seat_bits) - 1,
    regions: (1 << @region_bits) - 1,
    committees: (1 << @committee_bits) - 1,
  }
}
