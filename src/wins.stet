// Counts the winners on a stretch's sheets: all of them, and those that have each place's bloc.
import ./coalitions { in_word_with }
import ./walk { Sheet, inner_blocs, lane_blocs, lap_blocs, lap_steps, sheet_blocs, sheet_laps }

pub const max_sheets = 128

// A count of laps is at most max_sheets * sheet_laps, and has this many bits.
const plane_count = 13

// No count is above 2^30. The array has a whole number of vectors.
pub data Wins { total: u32 = 0, with_place: [u32; 32] = [0; 32] }

pub fn Wins.add(edit self, other: Wins) {
  @total += other.total
  for place in 0..32 { @with_place[place] += other.with_place[place] }
}

// Eight steps of a lap, with a bit for each lane.
type Row = [u64; 8]
const lap_rows = lap_steps / 8

pub type Counter {
  // For each step and lane, the number of laps in which it won. Plane i has bit i of all those
  // numbers, so a few logical operations add to 512 of them.
  planes: [[Row; plane_count]; lap_rows],
  // For each lap of a sheet, its wins so far, in eight parts.
  lap_wins: [Row; sheet_laps],
  // The total, and the places that don't change within a sheet.
  wins: Wins,
}

pub fn Counter.new() -> Counter {
  Counter {
    planes: [[[0; 8]; plane_count]; lap_rows],
    lap_wins: [[0; 8]; sheet_laps],
    wins: Wins {},
  }
}

// It has room for max_sheets of them.
pub simd fn Counter.add(edit self, later_members: u32, sheet: Sheet) {
  var total: Row = [0; 8]
  for lap in 0..sheet_laps {
    var wins: Row = [0; 8]
    for row in 0..lap_rows {
      winners = row_at(sheet, lap, row)
      for k in 0..8 { wins[k] += u64(winners[k].count_ones()) }
    }

    for k in 0..8 { @lap_wins[lap][k] += wins[k] }
    for k in 0..8 { total[k] += wins[k] }
  }

  on_sheet = u32(sum_of(total))
  @wins.total += on_sheet
  members = later_members << sheet_blocs
  for place in 0..32 {
    @wins.with_place[place] += if (members >> place) & 1 == 1 { on_sheet } else { 0 }
  }

  for row in 0..lap_rows { add_laps(edit @planes[row], sheet, row) }
}

// Adds one row of every lap. Each plane takes two rows at a time, and carries one to the next.
inline fn add_laps(edit planes: [Row; plane_count], sheet: Sheet, row: Int) {
  var carries: [Row; sheet_laps / 2] = [[0; 8]; sheet_laps / 2]
  for plane in 0..lap_blocs {
    var sum = planes[plane]
    for i in 0..sheet_laps / 2 {
      if plane == 0 {
        carries[i] = add_bits(edit sum, row_at(sheet, 2 * i, row), row_at(sheet, 2 * i + 1, row))
      } else if i < sheet_laps >> (plane + 1) {
        carries[i] = add_bits(edit sum, carries[2 * i], carries[2 * i + 1])
      }
    }

    planes[plane] = sum
  }

  for plane in lap_blocs..plane_count {
    carries[0] = add_bits(edit planes[plane], carries[0], [0; 8])
  }
}

// A full adder for each bit. It returns the carries.
inline fn add_bits(edit sum: Row, a: Row, b: Row) -> Row {
  var carry: Row = [0; 8]
  for k in 0..8 {
    carry[k] = (a[k] & b[k]) | (sum[k] & (a[k] | b[k]))
    sum[k] = sum[k] ^ a[k] ^ b[k]
  }

  carry
}

inline fn row_at(sheet: Sheet, lap: Int, row: Int) -> Row {
  var winners: Row = [0; 8]
  for k in 0..8 {
    winners[k] = sheet.load_le64(8 * (lap * lap_steps + 8 * row + k))
  }

  winners
}

pub simd fn Counter.finish(self) -> Wins {
  var wins = @wins
  for lap, parts in @lap_wins {
    credit(edit wins, lap << (lane_blocs + inner_blocs), u32(sum_of(parts)))
  }

  for row, planes in @planes {
    for k, count in wins_in(planes, u64.max_value()) {
      credit(edit wins, (8 * row + k) << lane_blocs, u32(count))
    }

    for place, lanes in in_word_with {
      wins.with_place[place] += u32(sum_of(wins_in(planes, lanes)))
    }
  }

  wins
}

// Returns the wins in these lanes, at each of a row's steps.
inline fn wins_in(planes: [Row; plane_count], lanes: u64) -> Row {
  var wins: Row = [0; 8]
  for plane in 0..plane_count {
    for k in 0..8 {
      wins[k] += u64((planes[plane][k] & lanes).count_ones()) << plane
    }
  }

  wins
}

inline fn sum_of(counts: Row) -> u64 {
  var sum: u64 = 0
  for k in 0..8 { sum += counts[k] }
  sum
}

inline fn credit(edit wins: Wins, members: Int, count: u32) {
  for place in lane_blocs..sheet_blocs {
    wins.with_place[place] += if (members >> place) & 1 == 1 { count } else { 0 }
  }
}
