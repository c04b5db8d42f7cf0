// What a narrow word holds, and why its fields don't disturb each other.
part of narrow

import ../voting { held_by_all }
import ./members { everyone_holds_all, members_sum }

// The bits of each tally's field, with its guard.
pub spec fn widths_for(thresholds: Tallies, inner: [Tallies]) -> Held {
  all = held_by_all(inner)
  Held {
    seats: width_for(thresholds.seats, all.seats),
    regions: width_for(thresholds.regions, all.regions),
    committees: width_for(thresholds.committees, all.committees),
  }
}

spec fn width_for(threshold: Int, total: Int) -> Int {
  if threshold == 0 { 0 } else if 0 <= total < 1 << 64 { u64(total).bit_width() + 1 } else { 65 }
}

// Where a field starts. The offset of 3 is the size of all of them.
pub spec fn offset(widths: Held, tally: Int) -> Int {
  if tally <= 0 {
    0
  } else if tally == 1 {
    widths.seats
  } else if tally == 2 {
    widths.seats + widths.regions
  } else {
    widths.seats + widths.regions + widths.committees
  }
}

spec fn are_narrow(widths: Held) -> Bool { widths.reaches(Held {}) and offset(widths, 3) <= 32 }

pub spec fn has_room_for<W: Word + Plain>(widths: Held) -> Bool {
  are_narrow(widths) and 1 << offset(widths, 3) <= wrapped<W>(-1).widened() + 1
}

spec fn fit(widths: Held, fields: Held) -> Bool {
  are_narrow(widths)
    and 0 <= fields.seats < 1 << widths.seats
    and 0 <= fields.regions < 1 << widths.regions
    and 0 <= fields.committees < 1 << widths.committees
}

// The value of a word that has the first few of these fields.
spec fn joined(widths: Held, fields: Held, count: Int) -> Int {
  opaque

  claim if count == 0 { result == 0 }

  if not are_narrow(widths) { return 0 }
  (if count > 0 { fields.seats } else { 0 })
    + (if count > 1 { fields.regions << offset(widths, 1) } else { 0 })
    + (if count > 2 { fields.committees << offset(widths, 2) } else { 0 })
}

spec fn guard_bit(width: Int) -> Int {
  if width <= 0 { 0 } else { 1 << (width - 1) }
}

spec fn guard_bits(widths: Held) -> Held {
  Held {
    seats: guard_bit(widths.seats),
    regions: guard_bit(widths.regions),
    committees: guard_bit(widths.committees),
  }
}

spec fn starting_field(guard: Int, shortfall: Int, inner_total: Int) -> Int {
  if guard == 0 { 0 } else { guard - 1 + min(max(shortfall, 0), inner_total + 1) }
}

spec fn starting_fields(widths: Held, short: Held, inner: [Tallies]) -> Held {
  all = held_by_all(inner)
  Held {
    seats: starting_field(guard_bit(widths.seats), short.seats, all.seats),
    regions: starting_field(guard_bit(widths.regions), short.regions, all.regions),
    committees: starting_field(guard_bit(widths.committees), short.committees, all.committees),
  }
}

spec fn are_rows_for<W: Word + Plain>(
  rows: [[W; lane_count]],
  widths: Held,
  lanes: [Tallies],
  inner: [Tallies],
  tally: Int,
) -> Bool {
  inner_total = held_by_all(inner).at(tally)
  guard = guard_bit(widths.at(tally))
  are_narrow(widths)
    and rows.size
      == (if guard == 0 { 1 } else { held(lanes, lane_count - 1).at(tally) + inner_total + 2 })
    and every short, row in rows {
      every lane in 0..lane_count {
        field = starting_field(guard, short - held(lanes, lane).at(tally), inner_total)
        identical(row[lane], wrapped<W>(field << offset(widths, tally)))
      }
    }
}

pub spec fn Narrow.is_for<W: Word + Plain>(
  self,
  game: Game,
  lanes: [Tallies],
  inner: [Tallies],
) -> Bool {
  opaque

  widths = widths_for(game.thresholds, inner)
  lanes.size == lane_blocs
    and has_only_asked_tallies(inner, game.thresholds)
    and has_room_for<W>(widths)
    and @layout == game.layout
    and @guards == joined(widths, guard_bits(widths), 3)
    and @inner_weights.size == inner.size
    and (every bit, weight in inner { @inner_weights[bit] == joined(widths, exact(weight), 3) })
    and every tally in 0..3 { are_rows_for(@starts[tally], widths, lanes, inner, tally) }
}

// The first few fields of a lane's starting word.
pub spec fn Narrow.start_of<W: Word + Plain>(self, outer_word: u64, lane: Int, count: Int) -> u64 {
  require 0 <= lane < lane_count, count <= 3

  if count <= 0 { return 0 }
  @start_of(outer_word, lane, count - 1) | @field_of(outer_word, lane, count - 1)
}

spec fn Narrow.field_of<W: Word + Plain>(self, outer_word: u64, lane: Int, tally: Tally) -> u64 {
  require 0 <= lane < lane_count

  rows = @starts[tally]
  if rows.size == 0 { return 0 }
  rows[min(max(@layout.shortfall(outer_word, tally), 0), rows.size - 1)][lane].widened()
}

// Each total is below its guard, or else it's 0 and has no field.
spec fn are_below_guards(widths: Held, totals: Held) -> Bool {
  totals.seats < max(guard_bit(widths.seats), 1)
    and totals.regions < max(guard_bit(widths.regions), 1)
    and totals.committees < max(guard_bit(widths.committees), 1)
}

proof fn inner_blocs_fit(thresholds: Tallies, inner: [Tallies]) {
  spec widths = widths_for(thresholds, inner)

  require has_only_asked_tallies(inner, thresholds), are_narrow(widths)

  claim are_below_guards(widths, held_by_all(inner))
  claim every weight in inner { fit(widths, exact(weight)) }

  prove every weight in inner { held_by_all(inner).reaches(exact(weight)) }
  prove are_below_guards(widths, held_by_all(inner))
}

proof fn next_field_is_clear(widths: Held, fields: Held, tally: Int) {
  require fit(widths, fields), 0 <= tally < 3
  decreases tally

  spec below = joined(widths, fields, tally)
  spec field = fields.at(tally) << offset(widths, tally)
  claim 0 <= below < 1 << offset(widths, tally) and 0 <= field
  claim joined(widths, fields, tally + 1) == below + field
  claim below + field < 1 << offset(widths, tally + 1)
  claim u64(below) | u64(field) == below + field

  if tally > 0 { next_field_is_clear(widths, fields, tally - 1) }
  field_goes_above(below, fields.at(tally), offset(widths, tally), widths.at(tally))
}

proof fn field_goes_above(below: Int, field: Int, at: Int, width: Int) {
  require 0 <= at, 0 <= width, at + width <= 32, 0 <= below < 1 << at, 0 <= field < 1 << width
  claim 0 <= field << at and below + (field << at) < 1 << (at + width)
  claim u64(below) | u64(field << at) == below + (field << at) by { cases at }
}

proof fn joined_sums_add_up(widths: Held, a: Held, b: Held) {
  claim joined(widths, a, 3) + joined(widths, b, 3) == joined(widths, a.plus(b), 3)
}

proof fn inner_weights_add_up(widths: Held, inner: [Tallies], packed: [u64], members: Int) {
  require packed.size == inner.size
  require every bit, weight in inner { packed[bit] == joined(widths, exact(weight), 3) }
  claim members_sum(packed, members) == joined(widths, held(inner, members), 3)

  if inner.size > 0 {
    last = inner.size - 1
    inner_weights_add_up(widths, inner[..last], packed[..last], members)
    joined_sums_add_up(widths, held(inner[..last], members), exact(inner[last]))
  }
}

proof fn start_joins_its_fields<W: Word + Plain>(
  words: Narrow<W>,
  widths: Held,
  lanes: [Tallies],
  inner: [Tallies],
  outer_word: u64,
  lane: Int,
  short: Held,
  count: Int,
) {
  require 0 <= lane < lane_count, 0 <= count <= 3, lanes.size == lane_blocs
  require has_room_for<W>(widths), are_below_guards(widths, held_by_all(inner))
  require every tally in 0..3 {
    are_rows_for(words.starts[tally], widths, lanes, inner, tally)
  }

  require every tally in 0..3 {
    words.layout.shortfall(outer_word, tally) == short.at(tally) + held(lanes, lane).at(tally)
  }

  decreases count

  spec start = starting_fields(widths, short, inner)
  claim words.start_of(outer_word, lane, count) == joined(widths, start, count)

  if count > 0 {
    tally = count - 1
    start_joins_its_fields(words, widths, lanes, inner, outer_word, lane, short, tally)
    everyone_holds_all(lanes, lane_count - 1)
    nobody_holds_more_than_all(lanes, lane)
    next_field_is_clear(widths, start, tally)
    small_numbers_are_kept<W>(start.at(tally) << offset(widths, tally))

    // Capping the row, and then the lane's shortfall, is the same as capping just the shortfall.
    row = min(max(words.layout.shortfall(outer_word, tally), 0), words.starts[tally].size - 1)
    prove start.at(tally) == starting_field(
      guard_bit(widths.at(tally)),
      row - held(lanes, lane).at(tally),
      held_by_all(inner).at(tally),
    )
    prove words.field_of(outer_word, lane, tally) == start.at(tally) << offset(widths, tally)
  }
}

proof fn guards_show_their_fields(widths: Held, fields: Held) {
  require fit(widths, fields)

  spec word = joined(widths, fields, 3)
  spec guards = joined(widths, guard_bits(widths), 3)
  claim 0 <= word < 1 << offset(widths, 3) and 0 <= guards < 1 << 32
  claim (u64(word) & u64(guards) == 0) == are_below_guards(widths, fields)

  next_guard_shows_its_field(widths, fields, 0)
  next_guard_shows_its_field(widths, fields, 1)
  next_guard_shows_its_field(widths, fields, 2)
  next_field_is_clear(widths, fields, 2)
}

spec fn is_clear(word: Int, guards: Int) -> Bool {
  0 <= word < 1 << 32 and 0 <= guards < 1 << 32 and u64(word) & u64(guards) == 0
}

proof fn next_guard_shows_its_field(widths: Held, fields: Held, tally: Int) {
  require fit(widths, fields), 0 <= tally < 3

  spec guards = guard_bits(widths)
  claim 0 <= joined(widths, guards, tally + 1) < 1 << 32
  claim is_clear(joined(widths, fields, tally + 1), joined(widths, guards, tally + 1))
    == (is_clear(joined(widths, fields, tally), joined(widths, guards, tally))
      and fields.at(tally) < max(guards.at(tally), 1))

  next_field_is_clear(widths, fields, tally)
  next_field_is_clear(widths, guards, tally)
  mask_splits(
    joined(widths, fields, tally),
    fields.at(tally),
    joined(widths, guards, tally),
    guards.at(tally),
    offset(widths, tally),
  )
  guard_is_the_top_bit(fields.at(tally), widths.at(tally))
}

proof fn mask_splits(low: Int, high: Int, low_mask: Int, high_mask: Int, at: Int) {
  require 0 <= at <= 32, 0 <= low < 1 << at, 0 <= low_mask < 1 << at
  require 0 <= high < 1 << 32, 0 <= high_mask < 1 << 32
  require low + (high << at) < 1 << 32, low_mask + (high_mask << at) < 1 << 32
  claim is_clear(low + (high << at), low_mask + (high_mask << at))
      == (is_clear(low, low_mask) and is_clear(high, high_mask)) by {
    cases at
  }
}

proof fn guard_is_the_top_bit(field: Int, width: Int) {
  require 0 <= width <= 32, 0 <= field < 1 << width
  claim is_clear(field, guard_bit(width)) == (field < max(guard_bit(width), 1)) by bits
}
