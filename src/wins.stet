// Counts the winners on a stretch's sheets: all of them, and those that have each place's bloc.
part proofs/planes, proofs/wins

import ./coalitions { in_word_with }
import ./proofs/counting { includes }
import ./proofs/members { members_split }
import ./proofs/ones { count_ones_counts, ones }
import ./voting { is_member }
import ./walk { Sheet, inner_blocs, lap_blocs, lap_steps, sheet_blocs, sheet_laps }
import ./word { is_marked, lane_blocs }

pub const max_sheets = 128

// A count of laps is at most max_sheets * sheet_laps, and has this many bits.
const plane_count = 13

// No count is above 2^30. The array has a whole number of vectors.
pub data Wins { total: u32 = 0, with_place: [u32; 32] = [0; 32] }

// The total is at place -1, as it is for `includes`.
pub spec fn Wins.at(self, place: Int) -> Int {
  if place < 0 { @total } else if place < 32 { @with_place[place] } else { 0 }
}

// How many winners on a sheet have this place's bloc, counted one by one.
pub spec fn wins_on(sheet: Sheet, later_members: Int, place: Int) -> Int {
  opaque

  marked_below(sheet, later_members, place, 1 << sheet_blocs)
}

pub spec fn marked_below(sheet: Sheet, later_members: Int, place: Int, end: Int) -> Int {
  range_list(0, end)
    .count(k => is_marked(sheet, k) and includes((later_members << sheet_blocs) + k, place))
}

pub fn Wins.add(edit self, other: Wins) {
  claim every place in -1..32 { @at(place) == (old self).at(place) + other.at(place) }

  @total += other.total
  for place in 0..32 { @with_place[place] += other.with_place[place] }
}

// Eight steps of a lap, with a bit for each lane.
type Row = [u64; 8]
const lap_rows = lap_steps / 8

pub type Counter {
  // For each step and lane, the number of laps in which it won. Plane i has bit i of all those
  // numbers, so a few logical operations add to 512 of them.
  planes: [[Row; plane_count]; lap_rows],
  // For each lap of a sheet, its wins so far, in eight parts.
  lap_wins: [Row; sheet_laps],
  // The total, and the places that don't change within a sheet.
  wins: Wins,
  pub readonly sheet_count: Int,
}
  claim 0 <= @sheet_count <= max_sheets
  claim every planes in @planes { are_at_most(planes, @sheet_count * sheet_laps) }

// How many of the winners so far have this place's bloc.
pub spec fn Counter.at(self, place: Int) -> Int {
  opaque

  @wins.at(place) + from_laps(@lap_wins, place, sheet_laps) + from_steps(@planes, place, lap_steps)
}

pub fn Counter.new() -> Counter {
  claim result.sheet_count == 0 and every place in -1..32 { result.at(place) == 0 }

  proof zeros_count_nothing([[[0; 8]; plane_count]; lap_rows], [[0; 8]; sheet_laps])
  Counter {
    planes: [[[0; 8]; plane_count]; lap_rows],
    lap_wins: [[0; 8]; sheet_laps],
    wins: Wins {},
    sheet_count: 0,
  }
}

pub simd fn Counter.add(edit self, later_members: u32, sheet: Sheet) {
  require @sheet_count < max_sheets, later_members < 1 << (32 - sheet_blocs)
  claim @sheet_count == old @sheet_count + 1
  claim every place in -1..32 {
    @at(place) == (old self).at(place) + wins_on(sheet, later_members, place)
  }

  var total: Row = [0; 8]
  for lap in 0..sheet_laps {
    invariant row_sum(total) == laps_total(sheet, lap)
    invariant every other in 0..sheet_laps {
      row_sum(@lap_wins[other])
        == row_sum((old @lap_wins)[other])
          + if other < lap { lap_total(sheet, other, lap_steps) } else { 0 }
    }

    var wins: Row = [0; 8]
    for row in 0..lap_rows {
      invariant row_sum(wins) == lap_total(sheet, lap, 8 * row)

      winners = row_at(sheet, lap, row)
      proof one_more_row(sheet, lap, row, winners)
      for k in 0..8 { wins[k] += u64(winners[k].count_ones()) }
    }

    for k in 0..8 { @lap_wins[lap][k] += wins[k] }
    for k in 0..8 { total[k] += wins[k] }
  }

  on_sheet = u32(sum_of(total))
  @wins.total += on_sheet
  members = later_members << sheet_blocs
  for place in 0..32 {
    @wins.with_place[place] += if (members >> place) & 1 == 1 { on_sheet } else { 0 }
  }

  prove every place in -1..32 {
    @wins.at(place)
      == (old @wins).at(place) + if is_sheet_place(later_members, place) { on_sheet } else { 0 }
  } by {
    members_split(0, later_members, sheet_blocs, place)
  }

  for row in 0..lap_rows {
    invariant every done in 0..row { has_added((old @planes)[done], sheet, done, @planes[done]) }
    invariant every left in row..lap_rows { @planes[left] == (old @planes)[left] }

    proof limit_can_rise(@planes[row], @sheet_count * sheet_laps, max_sheets * sheet_laps)
    add_laps(edit @planes[row], sheet, row)
  }

  prove every row in 0..lap_rows { are_at_most(@planes[row], (@sheet_count + 1) * sheet_laps) } by {
    a_sheet_adds_few((old @planes)[row], sheet, row, @planes[row], @sheet_count * sheet_laps)
  }

  @sheet_count += 1
  prove every place in -1..32 {
    @at(place) == (old self).at(place) + wins_on(sheet, later_members, place)
  } by {
    parts_gain_the_sheets_wins(
      old @planes,
      @planes,
      old @lap_wins,
      @lap_wins,
      sheet,
      later_members,
      place,
    )
    unfold @at(place)
    unfold (old self).at(place)
  }
}

// Adds one row of every lap. Each plane takes two rows at a time, and carries one to the next.
inline fn add_laps(edit planes: [Row; plane_count], sheet: Sheet, row: Int) {
  proved require are_at_most(planes, max_sheets * sheet_laps)
  claim has_added(old planes, sheet, row, planes)

  spec laps = rows_of(sheet, row)
  var carries: [Row; sheet_laps / 2] = [[0; 8]; sheet_laps / 2]
  for plane in 0..lap_blocs {
    spec inputs = if plane == 0 { laps } else { carries[..sheet_laps >> plane] }

    invariant is_carrying(old planes, laps, planes, inputs, plane)

    var sum = planes[plane]
    for i in 0..sheet_laps / 2 {
      spec pairs = min(i, sheet_laps >> (plane + 1))

      invariant adds_up(planes[plane], inputs[..2 * pairs], sum, carries[..pairs])
      invariant plane == 0 or every left in pairs..inputs.size { carries[left] == inputs[left] }

      spec (was, carried) = (sum, carries)
      if plane == 0 {
        carries[i] = add_bits(edit sum, row_at(sheet, 2 * i, row), row_at(sheet, 2 * i + 1, row))
      } else if i < sheet_laps >> (plane + 1) {
        carries[i] = add_bits(edit sum, carries[2 * i], carries[2 * i + 1])
      }

      proof if i < sheet_laps >> (plane + 1) {
        one_more_pair(planes[plane], inputs, i, was, carried, sum, carries)
      }
    }

    spec before = planes
    planes[plane] = sum
    proof one_more_plane(
      old planes,
      laps,
      plane,
      before,
      inputs,
      planes,
      carries[..sheet_laps >> (plane + 1)],
    )
  }

  prove carries[..1] == [carries[0]]
  for plane in lap_blocs..plane_count {
    invariant is_carrying(old planes, laps, planes, [carries[0]], plane)

    spec (before, input) = (planes, carries[0])
    carries[0] = add_bits(edit planes[plane], carries[0], [0; 8])
    proof zero_adds_nothing(before[plane], input, [0; 8], planes[plane], carries[0])
    proof one_more_plane(old planes, laps, plane, before, [input], planes, [carries[0]])
  }

  proof no_carry_is_lost(old planes, sheet, row, planes, carries[0])
}

// A full adder for each bit. It returns the carries.
inline fn add_bits(edit sum: Row, a: Row, b: Row) -> Row {
  claim adds_up(old sum, [a, b], sum, [result])

  var carry: Row = [0; 8]
  for k in 0..8 {
    carry[k] = (a[k] & b[k]) | (sum[k] & (a[k] | b[k]))
    sum[k] = sum[k] ^ a[k] ^ b[k]
  }

  proof full_adders_add(old sum, a, b, sum, carry)
  carry
}

inline fn row_at(sheet: Sheet, lap: Int, row: Int) -> Row {
  claim result == row_of(sheet, lap, row)

  var winners: Row = [0; 8]
  for k in 0..8 {
    winners[k] = sheet.load_le64(8 * (lap * lap_steps + 8 * row + k))
  }

  winners
}

pub simd fn Counter.finish(self) -> Wins {
  claim every place in -1..32 { result.at(place) == @at(place) }

  var wins = @wins
  for lap, parts in @lap_wins {
    invariant every place in -1..32 {
      wins.at(place) == @wins.at(place) + from_laps(@lap_wins, place, lap)
    }

    proof shifting_moves_members(lap, lane_blocs + inner_blocs)
    credit(edit wins, lap << (lane_blocs + inner_blocs), u32(sum_of(parts)))
  }

  spec with_laps = wins
  for row, planes in @planes {
    invariant every place in -1..32 {
      wins.at(place) == with_laps.at(place) + from_steps(@planes, place, 8 * row)
    }

    for k, count in wins_in(planes, u64.max_value()) {
      invariant every place in -1..32 {
        wins.at(place)
          == with_laps.at(place)
            + from_steps(@planes, place, 8 * row + if 0 <= place < lane_blocs { 0 } else { k })
      }

      proof shifting_moves_members(8 * row + k, lane_blocs)
      credit(edit wins, (8 * row + k) << lane_blocs, u32(count))
    }

    for place, lanes in in_word_with {
      invariant every other in -1..32 {
        wins.at(other)
          == with_laps.at(other)
            + from_steps(@planes, other, 8 * row + if place <= other < lane_blocs { 0 } else { 8 })
      }

      in_lanes = wins_in(planes, lanes)
      proof one_more_row_of_steps(@planes, place, row, in_lanes)
      wins.with_place[place] += u32(sum_of(in_lanes))
    }
  }

  wins
}

// Returns the wins in these lanes, at each of a row's steps.
inline fn wins_in(planes: [Row; plane_count], lanes: u64) -> Row {
  claim every k in 0..8 { result[k] == worth(planes, k, lanes) }

  var wins: Row = [0; 8]
  for plane in 0..plane_count {
    invariant every k in 0..8 { wins[k] == worth_below(planes, k, lanes, plane) }

    prove every k in 0..8 {
      (planes[plane][k] & lanes).count_ones() == ones(planes[plane][k], lanes)
    } by {
      count_ones_counts(planes[plane][k], lanes)
    }

    for k in 0..8 {
      wins[k] += u64((planes[plane][k] & lanes).count_ones()) << plane
    }
  }

  wins
}

inline fn sum_of(counts: Row) -> u64 {
  claim result == row_sum(counts)

  var sum: u64 = 0
  for k in 0..8 { sum += counts[k] }
  sum
}

inline fn credit(edit wins: Wins, members: Int, count: u32) {
  proved require 0 <= members < 1 << sheet_blocs
  claim every place in -1..32 {
    wins.at(place)
      == (old wins).at(place)
        + if lane_blocs <= place < sheet_blocs and is_member(members, place) { count } else { 0 }
  }

  for place in lane_blocs..sheet_blocs {
    wins.with_place[place] += if (members >> place) & 1 == 1 { count } else { 0 }
  }
}
