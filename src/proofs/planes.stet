// Why adding rows to the planes loses no win. Each fact is about every step k of a row, and every
// set of lanes.
part of wins

import ./ones { a_full_adder_keeps_the_ones, no_more_ones_than_lanes }

type Planes = [Row; plane_count]

// The wins that the planes hold for these lanes.
spec fn worth(planes: Planes, k: Int, lanes: u64) -> Int {
  worth_below(planes, k, lanes, plane_count)
}

spec fn worth_below(planes: Planes, k: Int, lanes: u64, end: Int) -> Int {
  opaque

  claim result >= 0

  if not 0 < end <= plane_count { return 0 }
  worth_below(planes, k, lanes, end - 1) + (ones_at(planes[end - 1], k, lanes) << (end - 1))
}

spec fn ones_at(row: Row, k: Int, lanes: u64) -> Int {
  if 0 <= k < 8 { ones(row[k], lanes) } else { 0 }
}

spec fn column(rows: [Row], k: Int, lanes: u64) -> Int { rows.sum(row => ones_at(row, k, lanes)) }

// No lane has more wins than this at any step.
spec fn are_at_most(planes: Planes, limit: Int) -> Bool {
  every k in 0..8 {
    every lanes: u64 { worth(planes, k, lanes) <= limit * ones(lanes, lanes) }
  }
}

spec fn adds_up(was: Row, inputs: [Row], sum: Row, carries: [Row]) -> Bool {
  opaque

  every k in 0..8 {
    every lanes: u64 {
      ones_at(was, k, lanes) + column(inputs, k, lanes)
        == ones_at(sum, k, lanes) + 2 * column(carries, k, lanes)
    }
  }
}

// The planes have gained the laps, apart from the carries that are waiting to go into this plane.
spec fn is_carrying(was: Planes, laps: [Row], planes: Planes, carries: [Row], plane: Int) -> Bool {
  opaque

  plane >= 0 and every k in 0..8 {
    every lanes: u64 {
      worth(was, k, lanes) + column(laps, k, lanes)
        == worth(planes, k, lanes) + (column(carries, k, lanes) << plane)
    }
  }
}

spec fn has_added(was: Planes, sheet: Sheet, row: Int, planes: Planes) -> Bool {
  every k in 0..8 {
    every lanes: u64 {
      worth(planes, k, lanes) == worth(was, k, lanes) + column(rows_of(sheet, row), k, lanes)
    }
  }
}

spec fn word_at(sheet: Sheet, lap: Int, step: Int) -> u64 {
  at = 8 * (lap * lap_steps + step)
  if 0 <= at <= sheet.size - 8 { sheet.load_le64(at) } else { 0 }
}

spec fn row_of(sheet: Sheet, lap: Int, row: Int) -> Row {
  opaque

  claim every k in 0..8 { result[k] == word_at(sheet, lap, 8 * row + k) }

  var words: Row = [0; 8]
  for k in 0..8 { words[k] = word_at(sheet, lap, 8 * row + k) }
  words
}

spec fn rows_of(sheet: Sheet, row: Int) -> [Row] {
  opaque

  claim result.size == sheet_laps
    and every lap in 0..sheet_laps { result[lap] == row_of(sheet, lap, row) }

  range_list(0, sheet_laps).map(lap => row_of(sheet, lap, row))
}

proof fn full_adders_add(was: Row, a: Row, b: Row, sum: Row, carry: Row) {
  require every k in 0..8 {
    sum[k] == was[k] ^ a[k] ^ b[k] and carry[k] == (a[k] & b[k]) | (was[k] & (a[k] | b[k]))
  }

  claim adds_up(was, [a, b], sum, [carry])

  prove every k in 0..8 {
    every lanes: u64 {
      ones_at(was, k, lanes) + column([a, b], k, lanes)
        == ones_at(sum, k, lanes) + 2 * column([carry], k, lanes)
    }
  } by {
    a_full_adder_keeps_the_ones(a[k], b[k], was[k], sum[k], carry[k], lanes)
  }
}

proof fn zero_adds_nothing(was: Row, input: Row, zero: Row, sum: Row, carry: Row) {
  require adds_up(was, [input, zero], sum, [carry]), every word in zero { word == 0 }
  claim adds_up(was, [input], sum, [carry])
}

proof fn one_more_pair(
  first: Row,
  inputs: [Row],
  i: Int,
  was: Row,
  carried: [Row],
  sum: Row,
  carries: [Row],
) {
  require 0 <= i < carries.size,
    carried.size == carries.size,
    2 * i + 2 <= inputs.size,
    carries[..i] == carried[..i]
  require adds_up(first, inputs[..2 * i], was, carried[..i])
  require adds_up(was, [inputs[2 * i], inputs[2 * i + 1]], sum, [carries[i]])
  claim adds_up(first, inputs[..2 * i + 2], sum, carries[..i + 1])

  prove inputs[..2 * i + 2] == inputs[..2 * i] + [inputs[2 * i], inputs[2 * i + 1]]
  prove carries[..i + 1] == carried[..i] + [carries[i]]
}

proof fn one_more_plane(
  first: Planes,
  laps: [Row],
  plane: Int,
  was: Planes,
  inputs: [Row],
  planes: Planes,
  carries: [Row],
) {
  require 0 <= plane < plane_count,
    every other in 0..plane_count { other == plane or planes[other] == was[other] }
  require is_carrying(first, laps, was, inputs, plane),
    adds_up(was[plane], inputs, planes[plane], carries)
  claim is_carrying(first, laps, planes, carries, plane + 1)

  unfold is_carrying(first, laps, was, inputs, plane)
  unfold adds_up(was[plane], inputs, planes[plane], carries)
  prove every k in 0..8 {
    every lanes: u64 {
      worth(first, k, lanes) + column(laps, k, lanes)
        == worth(planes, k, lanes) + (column(carries, k, lanes) << (plane + 1))
    }
  } by {
    one_plane_changes(was, planes, plane, k, lanes, plane_count)
    carrying_doubles(
      ones_at(planes[plane], k, lanes) - ones_at(was[plane], k, lanes),
      column(inputs, k, lanes),
      column(carries, k, lanes),
      plane,
    )
  }
}

proof fn carrying_doubles(kept: Int, added: Int, carried: Int, plane: Int) {
  require 0 <= plane < plane_count, added == kept + 2 * carried
  claim added << plane == (kept << plane) + (carried << (plane + 1))
}

proof fn one_plane_changes(was: Planes, planes: Planes, plane: Int, k: Int, lanes: u64, end: Int) {
  require 0 <= plane < plane_count,
    every other in 0..plane_count { other == plane or planes[other] == was[other] }
  require 0 <= end <= plane_count
  decreases end

  spec gain = (ones_at(planes[plane], k, lanes) - ones_at(was[plane], k, lanes)) << plane
  claim worth_below(planes, k, lanes, end)
    == worth_below(was, k, lanes, end) + if plane < end { gain } else { 0 }

  unfold worth_below(planes, k, lanes, end)
  unfold worth_below(was, k, lanes, end)
  if end > 0 { one_plane_changes(was, planes, plane, k, lanes, end - 1) }
}

proof fn limit_can_rise(planes: Planes, low: Int, high: Int) {
  require are_at_most(planes, low), low <= high
  claim are_at_most(planes, high)
}

proof fn each_lap_wins_once(sheet: Sheet, row: Int, k: Int, lanes: u64) {
  require 0 <= k < 8
  claim column(rows_of(sheet, row), k, lanes) <= sheet_laps * ones(lanes, lanes)

  prove every words in rows_of(sheet, row) {
    0 <= ones_at(words, k, lanes) <= ones(lanes, lanes)
  } by {
    no_more_ones_than_lanes(words[k], lanes)
  }

  sum_bounds(rows_of(sheet, row), words => ones_at(words, k, lanes), 0, ones(lanes, lanes))
}

proof fn a_sheet_adds_few(was: Planes, sheet: Sheet, row: Int, planes: Planes, limit: Int) {
  require are_at_most(was, limit), has_added(was, sheet, row, planes)
  claim are_at_most(planes, limit + sheet_laps)

  prove every k in 0..8 {
    every lanes: u64 {
      worth(planes, k, lanes) <= (limit + sheet_laps) * ones(lanes, lanes)
    }
  } by {
    each_lap_wins_once(sheet, row, k, lanes)
  }
}

// The lanes that carried out of the last plane would have more wins than there have been laps.
proof fn no_carry_is_lost(was: Planes, sheet: Sheet, row: Int, planes: Planes, carry: Row) {
  require are_at_most(was, max_sheets * sheet_laps),
    is_carrying(was, rows_of(sheet, row), planes, [carry], plane_count)
  claim has_added(was, sheet, row, planes)

  unfold is_carrying(was, rows_of(sheet, row), planes, [carry], plane_count)
  prove every k in 0..8 { carry[k] == 0 } by {
    each_lap_wins_once(sheet, row, k, carry[k])
    prove worth(was, k, carry[k]) <= max_sheets * sheet_laps * ones(carry[k], carry[k])
    prove ones(carry[k], carry[k]) == 0
    count_ones_counts(carry[k], carry[k])
  }
}
