// Packs the tallies into a smaller word for the length of one lap.
//
// Only the inner blocs change during a lap, so a field needs room only for their total. It starts
// with what the lane's other members leave the tally short by. If that's less than 0, or more than
// the inner blocs have, the exact amount changes no outcome in the lap, so it's capped. A tally
// that the rule doesn't ask for has no field.
//
// A field holds its guard bit, less one, plus the shortfall. So its guard is set while it's short.
part proofs/narrow

import ./coalitions { subset_sums }
import ./game { Game, has_only_asked_tallies }
import ./layout { Layout, word_shows_its_tallies }
import ./proofs/members { nobody_holds_more_than_all, one_tally_adds_up }
import ./tallies { Tallies, Tally }
import ./voting { Held, exact, held }
import ./word { Word, lane_blocs, lane_count, lane_wins, small_numbers_are_kept, wrapped }

// Each amount that a tally can be short by has a row of starting values. With more rows than this,
// it's better to walk with the full word.
const max_rows = 1024

// The number of bits that a tally's field takes.
fn width_with_guard(game: Game, inner_total: Tallies, tally: Tally) -> Int {
  if game.thresholds.at(tally) == 0 { 0 } else { u64(inner_total.at(tally)).bit_width() + 1 }
}

// Returns how many bits a lap's word needs, or none if the blocs are too large for a narrow one.
pub fn bits_needed(game: Game, lanes: [Tallies], inner: [Tallies]) -> Int? {
  claim if result is some(needed) { needed == offset(widths_for(game.thresholds, inner), 3) }

  inner_total = try tallies.total(inner)
  reach = try inner_total.plus(try tallies.total(lanes))
  if reach.seats + reach.regions + reach.committees > max_rows { return none }

  var bits = 0
  for tally in 0..3 { bits += width_with_guard(game, inner_total, tally) }
  bits
}

pub type Narrow<W> {
  pub readonly guards: u64,
  pub readonly inner_weights: List<u64>,
  layout: Layout,
  // For each tally, and each amount that the outer blocs may leave it short by, its field in each
  // lane. The last row is for any amount that's out of reach.
  starts: [List<[W; lane_count]>; 3],
}
  claim every rows in @starts { rows.size > 0 }

// W has to have the bits that `bits_needed` gave.
pub fn Narrow.new<W: Word + Plain>(game: Game, lanes: [Tallies], inner: [Tallies]) -> Narrow<W> {
  spec widths = widths_for(game.thresholds, inner)
  proved require lanes.size == lane_blocs and has_only_asked_tallies(inner, game.thresholds)
  proved require has_room_for<W>(widths)
  claim result.is_for(game, lanes, inner)

  inner_total = tallies.total(inner) else panic("the totals fit in the full word")
  var guards: u64 = 0, inner_weights = List.filled(inner.size, u64(0)), at = 0
  var starts: [List<[W; lane_count]>; 3] = [[], [], []]
  for tally in 0..3 {
    invariant at == offset(widths, tally) and guards == joined(widths, guard_bits(widths), tally)
    invariant inner_weights.size == inner.size
      and every bit, weight in inner { inner_weights[bit] == joined(widths, exact(weight), tally) }
    invariant every done in 0..tally { are_rows_for(starts[done], widths, lanes, inner, done) }
    invariant every left in tally..3 { starts[left].is_empty() }

    proof next_field_is_clear(widths, guard_bits(widths), tally)
    proof inner_blocs_fit(game.thresholds, inner)
    bits = width_with_guard(game, inner_total, tally)
    prove bits == widths.at(tally)
    if bits == 0 {
      starts[tally].push([W.low_bits(0); lane_count])
      continue
    }

    guard = u32(1) << (bits - 1)
    amounts = lanes.map(weight => weight.at(tally))
    lane_sums = subset_sums(amounts)
    prove every lane in 0..lane_count { lane_sums[lane] == held(lanes, lane).at(tally) } by {
      one_tally_adds_up(lanes, tally, amounts, lane)
    }

    starts[tally] = starting_rows<W>(lane_sums, inner_total.at(tally), guard, at)
    prove are_rows_for(starts[tally], widths, lanes, inner, tally)
    guards |= u64(guard) << at
    for bit, weight in inner {
      invariant every other, its in inner {
        inner_weights[other]
          == joined(widths, exact(its), if other < bit { tally + 1 } else { tally })
      }

      proof next_field_is_clear(widths, exact(weight), tally)
      inner_weights[bit] |= u64(weight.at(tally)) << at
    }

    at += bits
  }

  Narrow { guards, inner_weights, layout: game.layout, starts }
}

// A sum of the lane blocs' and inner blocs' amounts of one tally.
type Small = Int where 0 <= it <= max_rows

simd fn starting_rows<W: Word + Plain>(
  lane_sums: [Int],
  inner_total: Small,
  guard: u32,
  at: Int,
) -> List<[W; lane_count]> {
  require guard > 0, 0 <= at < 32
  proved require lane_sums.size == lane_count
  claim result.size == lane_sums[lane_count - 1] + inner_total + 2
  claim every short, row in result {
    every lane in 0..lane_count {
      identical(
        row[lane],
        wrapped<W>(starting_field(guard, short - lane_sums[lane], inner_total) << at),
      )
    }
  }

  var sums = [i32(0); lane_count]
  for lane in 0..lane_count { sums[lane] = i32(Small(lane_sums[lane])) }

  out_of_reach = Small(lane_sums[lane_count - 1]) + inner_total + 1
  var rows = List.filled(out_of_reach + 1, [W.low_bits(0); lane_count])
  for outer_shortfall in 0..=out_of_reach {
    invariant every short in 0..outer_shortfall {
      every lane in 0..lane_count {
        identical(
          rows[short][lane],
          wrapped<W>(starting_field(guard, short - lane_sums[lane], inner_total) << at),
        )
      }
    }

    edit row = rows[outer_shortfall]
    for lane in 0..lane_count {
      invariant every done in 0..lane {
        identical(
          row[done],
          wrapped<W>(starting_field(guard, outer_shortfall - lane_sums[done], inner_total) << at),
        )
      }

      shortfall = min(max(i32(outer_shortfall) - sums[lane], 0), i32(inner_total + 1))
      row[lane] = W.low_bits((guard - 1 + u32(shortfall)) << at)
    }
  }

  rows
}

// Returns each lane's word without any inner bloc, given the outer blocs' full word.
pub inline fn Narrow.start<W: Word + Plain>(self, outer_word: u64) -> [W; lane_count] {
  claim every lane in 0..lane_count { result[lane].widened() == @start_of(outer_word, lane, 3) }

  var words = [W.low_bits(0); lane_count]
  for tally in 0..3 {
    invariant every lane in 0..lane_count {
      words[lane].widened() == @start_of(outer_word, lane, tally)
    }

    rows = @starts[tally]
    fields = rows[min(max(@layout.shortfall(outer_word, tally), 0), rows.size - 1)]
    for lane in 0..lane_count { words[lane] = words[lane].with_bits(fields[lane]) }
  }

  words
}

// Capping changes no outcome, and no field spills: a narrow word's mask passes exactly when the
// outer, lane and inner members together reach all three thresholds.
pub proof fn narrow_word_decides<W: Word + Plain>(
  words: Narrow<W>,
  game: Game,
  lanes: [Tallies],
  inner: [Tallies],
  outer: Held,
  outer_word: u64,
  lane: Int,
  members: Int,
) {
  require words.is_for(game, lanes, inner), 0 <= lane < lane_count
  require game.layout.has_room(outer), outer_word == game.layout.word(game.thresholds, outer)
  claim lane_wins<W>(
    words.start_of(outer_word, lane, 3),
    words.guards,
    words.inner_weights,
    members,
  ) == outer.plus(held(lanes, lane)).plus(held(inner, members)).reaches(exact(game.thresholds))

  unfold words.is_for(game, lanes, inner)
  widths = widths_for(game.thresholds, inner)
  short = exact(game.thresholds).minus(outer).minus(held(lanes, lane))
  start = starting_fields(widths, short, inner)
  left = start.minus(held(inner, members))
  word_shows_its_tallies(game.layout, game.thresholds, outer)
  inner_blocs_fit(game.thresholds, inner)
  start_joins_its_fields(words, widths, lanes, inner, outer_word, lane, short, 3)
  inner_weights_add_up(widths, inner, words.inner_weights, members)
  nobody_holds_more_than_all(inner, members)
  joined_sums_add_up(widths, left, held(inner, members))
  prove fit(widths, left)
  guards_show_their_fields(widths, left)
  small_numbers_are_kept<W>(joined(widths, left, 3))
}
