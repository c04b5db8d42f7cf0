// Packs the tallies into a smaller word for the length of one lap.
//
// Only the inner blocs change during a lap, so a field needs room only for their total. It starts
// with what the lane's other members leave the tally short by. If that's less than 0, or more than
// the inner blocs have, the exact amount changes no outcome in the lap, so it's capped. A tally
// that the rule doesn't ask for has no field.
//
// A field holds its guard bit, less one, plus the shortfall. So its guard is set while it's short.
import ./coalitions { subset_sums }
import ./game { Game }
import ./layout { Layout }
import ./tallies { Tallies, Tally }
import ./word { Word, lane_count }

// Each amount that a tally can be short by has a row of starting values. With more rows than this,
// it's better to walk with the full word.
const max_rows = 1024

// The bits that a tally's field takes, with its guard.
fn field_bits(game: Game, inner_total: Tallies, tally: Tally) -> Int {
  if game.thresholds.at(tally) == 0 { 0 } else { u64(inner_total.at(tally)).bit_width() + 1 }
}

// Returns how many bits a lap's word needs, or none if the blocs are too large for a narrow one.
pub fn bits_needed(game: Game, lane_blocs: [Tallies], inner: [Tallies]) -> Int? {
  inner_total = try tallies.total(inner)
  reach = try inner_total.plus(try tallies.total(lane_blocs))
  if reach.seats + reach.regions + reach.committees > max_rows { return none }

  var bits = 0
  for tally in 0..3 { bits += field_bits(game, inner_total, tally) }
  bits
}

pub type Narrow<W> {
  pub readonly guards: u64,
  pub readonly inner_weights: List<u64>,
  layout: Layout,
  // For each tally, and each amount that the outer blocs may leave it short by, its field in each
  // lane. The last row is for any amount that's out of reach.
  starts: [List<[W; lane_count]>; 3],
}

// W has to have the bits that `bits_needed` gave.
pub fn Narrow.new<W: Word + Plain>(
  game: Game,
  lane_blocs: [Tallies],
  inner: [Tallies],
) -> Narrow<W> {
  inner_total = tallies.total(inner) else panic("the totals fit in the full word")
  var guards: u64 = 0, inner_weights = List.filled(inner.size, u64(0)), at = 0
  var starts: [List<[W; lane_count]>; 3] = [[], [], []]
  for tally in 0..3 {
    bits = field_bits(game, inner_total, tally)
    if bits == 0 {
      starts[tally].push([W.low_bits(0); lane_count])
      continue
    }

    guard = u32(1) << (bits - 1)
    lane_sums = subset_sums(lane_blocs.map(weight => weight.at(tally)))
    starts[tally] = starting_rows<W>(lane_sums, inner_total.at(tally), guard, at)
    guards |= u64(guard) << at
    for bit, weight in inner { inner_weights[bit] |= u64(weight.at(tally)) << at }
    at += bits
  }

  Narrow { guards, inner_weights, layout: game.layout, starts }
}

// A sum of the lane blocs' and inner blocs' amounts of one tally.
type Small = Int where 0 <= it <= max_rows

simd fn starting_rows<W: Word + Plain>(
  lane_sums: [Int],
  inner_total: Small,
  guard: u32,
  at: Int,
) -> List<[W; lane_count]> {
  require guard > 0, 0 <= at < 32

  var sums = [i32(0); lane_count]
  for lane in 0..lane_count { sums[lane] = i32(Small(lane_sums[lane])) }

  out_of_reach = Small(lane_sums[lane_count - 1]) + inner_total + 1
  var rows = List.filled(out_of_reach + 1, [W.low_bits(0); lane_count])
  for outer_shortfall in 0..=out_of_reach {
    edit row = rows[outer_shortfall]
    for lane in 0..lane_count {
      shortfall = min(max(i32(outer_shortfall) - sums[lane], 0), i32(inner_total + 1))
      row[lane] = W.low_bits((guard - 1 + u32(shortfall)) << at)
    }
  }

  rows
}

// Returns each lane's word without any inner bloc, given the outer blocs' full word.
pub inline fn Narrow.start<W: Word + Plain>(self, outer_word: u64) -> [W; lane_count] {
  var words = [W.low_bits(0); lane_count]
  for tally in 0..3 {
    rows = @starts[tally]
    fields = rows[min(max(@layout.shortfall(outer_word, tally), 0), rows.size - 1)]
    for lane in 0..lane_count { words[lane] = words[lane].with_bits(fields[lane]) }
  }

  words
}
