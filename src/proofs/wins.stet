// Why the counter's three parts add up to the winners that have a place. Each place is counted by
// just one part: by sheets, by laps, or by steps and lanes.
part of wins

import ./ones { ones_below }

spec fn all_lanes() -> u64 { u64.max_value() }

spec fn is_sheet_place(later_members: Int, place: Int) -> Bool {
  place < 0 or is_member(later_members, place - sheet_blocs)
}

spec fn is_lap_place(lap: Int, place: Int) -> Bool {
  place < sheet_blocs and is_member(lap, place - lane_blocs - inner_blocs)
}

// The lanes that have this place at this step, if it's a lane bloc's or an inner bloc's.
spec fn lanes_with(step: Int, place: Int) -> u64 {
  if 0 <= place < lane_blocs { return in_word_with[place] }
  if place < lane_blocs + inner_blocs and is_member(step, place - lane_blocs) {
    all_lanes()
  } else {
    0
  }
}

spec fn row_sum(row: Row) -> Int {
  row[0] + row[1] + row[2] + row[3] + row[4] + row[5] + row[6] + row[7]
}

spec fn from_laps(lap_wins: [Row; sheet_laps], place: Int, end: Int) -> Int {
  if not 0 < end <= sheet_laps { return 0 }
  from_laps(lap_wins, place, end - 1)
    + if is_lap_place(end - 1, place) { row_sum(lap_wins[end - 1]) } else { 0 }
}

spec fn from_steps(planes: [Planes; lap_rows], place: Int, end: Int) -> Int {
  if not 0 < end <= lap_steps { return 0 }
  step = end - 1
  from_steps(planes, place, step) + worth(planes[step / 8], step % 8, lanes_with(step, place))
}

// The winners in a lap's first steps, and in a sheet's first laps.
spec fn lap_total(sheet: Sheet, lap: Int, end: Int) -> Int {
  if end <= 0 {
    0
  } else {
    lap_total(sheet, lap, end - 1) + ones(word_at(sheet, lap, end - 1), all_lanes())
  }
}

spec fn laps_total(sheet: Sheet, end: Int) -> Int {
  if end <= 0 {
    0
  } else {
    laps_total(sheet, end - 1) + lap_total(sheet, end - 1, lap_steps)
  }
}

// The winners that the planes count for a place, in the first steps of the first laps.
spec fn steps_total(sheet: Sheet, place: Int, laps: Int, end: Int) -> Int {
  if end <= 0 or not 0 <= laps <= sheet_laps { return 0 }
  step = end - 1
  steps_total(sheet, place, laps, step)
    + column(rows_of(sheet, step / 8)[..laps], step % 8, lanes_with(step, place))
}

proof fn shifting_moves_members(members: Int, bits: Int) {
  require 0 <= members < 32, 0 <= bits <= sheet_blocs
  claim every place in 0..32 {
    is_member(members << bits, place) == is_member(members, place - bits)
  } by {
    members_split(0, members, bits, place)
  }
}

proof fn zeros_count_nothing(planes: [Planes; lap_rows], lap_wins: [Row; sheet_laps]) {
  require every rows in planes {
    every row in rows {
      every word in row { word == 0 }
    }
  }

  require every row in lap_wins {
    every word in row { word == 0 }
  }

  claim every rows in planes { are_at_most(rows, 0) }
  claim every place in -1..32 {
    from_laps(lap_wins, place, sheet_laps) == 0 and from_steps(planes, place, lap_steps) == 0
  }

  prove every rows in planes {
    every k in 0..8 {
      every lanes: u64 { worth(rows, k, lanes) == 0 }
    }
  } by {
    prove every end in 0..plane_count + 1 { worth_below(rows, k, lanes, end) == 0 } by {
      unfold worth_below(rows, k, lanes, end)
    }
  }

  prove every place in -1..32 {
    from_laps(lap_wins, place, sheet_laps) == 0 and from_steps(planes, place, lap_steps) == 0
  } by {
    prove every end in 0..sheet_laps + 1 { from_laps(lap_wins, place, end) == 0 }
    prove every end in 0..lap_steps + 1 { from_steps(planes, place, end) == 0 }
  }
}

proof fn one_more_row(sheet: Sheet, lap: Int, row: Int, words: Row) {
  require row >= 0, words == row_of(sheet, lap, row)
  claim lap_total(sheet, lap, 8 * row + 8) - lap_total(sheet, lap, 8 * row)
    == words[0].count_ones()
      + words[1].count_ones()
      + words[2].count_ones()
      + words[3].count_ones()
      + words[4].count_ones()
      + words[5].count_ones()
      + words[6].count_ones()
      + words[7].count_ones()

  prove every k in 0..8 {
    words[k].count_ones()
      == lap_total(sheet, lap, 8 * row + k + 1) - lap_total(sheet, lap, 8 * row + k)
  } by {
    count_ones_counts(words[k], all_lanes())
  }
}

proof fn one_more_row_of_steps(planes: [Planes; lap_rows], place: Int, row: Int, wins: Row) {
  require 0 <= place < lane_blocs, 0 <= row < lap_rows
  require every k in 0..8 { wins[k] == worth(planes[row], k, in_word_with[place]) }
  claim from_steps(planes, place, 8 * row + 8) == from_steps(planes, place, 8 * row) + row_sum(wins)

  prove every k in 0..8 {
    wins[k] == from_steps(planes, place, 8 * row + k + 1) - from_steps(planes, place, 8 * row + k)
  }
}

proof fn parts_gain_the_sheets_wins(
  old_planes: [Planes; lap_rows],
  planes: [Planes; lap_rows],
  old_laps: [Row; sheet_laps],
  laps: [Row; sheet_laps],
  sheet: Sheet,
  later: Int,
  place: Int,
) {
  require 0 <= later < 1 << (32 - sheet_blocs), place < 32
  require every row in 0..lap_rows { has_added(old_planes[row], sheet, row, planes[row]) }
  require every lap in 0..sheet_laps {
    row_sum(laps[lap]) == row_sum(old_laps[lap]) + lap_total(sheet, lap, lap_steps)
  }

  claim wins_on(sheet, later, place)
    == (if is_sheet_place(later, place) { laps_total(sheet, sheet_laps) } else { 0 })
      + from_laps(laps, place, sheet_laps)
      - from_laps(old_laps, place, sheet_laps)
      + from_steps(planes, place, lap_steps)
      - from_steps(old_planes, place, lap_steps)

  unfold wins_on(sheet, later, place)
  laps_add_up(old_laps, laps, sheet, later, place, sheet_laps)
  steps_gain(old_planes, planes, sheet, place, lap_steps)
}

proof fn steps_gain(
  was: [Planes; lap_rows],
  planes: [Planes; lap_rows],
  sheet: Sheet,
  place: Int,
  end: Int,
) {
  require 0 <= end <= lap_steps,
    every row in 0..lap_rows { has_added(was[row], sheet, row, planes[row]) }
  decreases end
  claim from_steps(planes, place, end)
    == from_steps(was, place, end) + steps_total(sheet, place, sheet_laps, end)

  if end > 0 {
    step = end - 1
    steps_gain(was, planes, sheet, place, step)
    prove rows_of(sheet, step / 8)[..sheet_laps] == rows_of(sheet, step / 8)
    prove has_added(was[step / 8], sheet, step / 8, planes[step / 8])
  }
}

proof fn laps_add_up(
  was: [Row; sheet_laps],
  laps: [Row; sheet_laps],
  sheet: Sheet,
  later: Int,
  place: Int,
  end: Int,
) {
  require 0 <= later < 1 << (32 - sheet_blocs), place < 32, 0 <= end <= sheet_laps
  require every lap in 0..sheet_laps {
    row_sum(laps[lap]) == row_sum(was[lap]) + lap_total(sheet, lap, lap_steps)
  }

  decreases end
  claim marked_below(sheet, later, place, 64 * lap_steps * end)
    == (if is_sheet_place(later, place) { laps_total(sheet, end) } else { 0 })
      + from_laps(laps, place, end)
      - from_laps(was, place, end)
      + steps_total(sheet, place, end, lap_steps)

  if end > 0 {
    laps_add_up(was, laps, sheet, later, place, end - 1)
    steps_add_up(sheet, later, place, end - 1, lap_steps)
  } else {
    prove every steps in 0..lap_steps + 1 { steps_total(sheet, place, 0, steps) == 0 }
  }
}

proof fn steps_add_up(sheet: Sheet, later: Int, place: Int, lap: Int, end: Int) {
  require 0 <= later < 1 << (32 - sheet_blocs),
    place < 32,
    0 <= lap < sheet_laps,
    0 <= end <= lap_steps
  decreases end

  spec has_whole_lap = is_sheet_place(later, place) or is_lap_place(lap, place)
  claim marked_below(sheet, later, place, 64 * (lap_steps * lap + end))
      - marked_below(sheet, later, place, 64 * lap_steps * lap)
    == (if has_whole_lap { lap_total(sheet, lap, end) } else { 0 })
      + steps_total(sheet, place, lap + 1, end)
      - steps_total(sheet, place, lap, end)

  if end > 0 {
    step = end - 1
    at = lap_steps * lap + step
    lanes = if has_whole_lap { all_lanes() } else { lanes_with(step, place) }
    steps_add_up(sheet, later, place, lap, step)
    prove every lane in 0..64 {
      has_bit(lanes, lane) == includes((later << sheet_blocs) + 64 * at + lane, place)
    } by {
      each_place_has_one_part(later, lap, step, lane, place)
    }

    lanes_add_up(sheet, later, place, at, lanes, 64)
    unfold ones(word_at(sheet, lap, step), lanes)
    prove if has_whole_lap { lanes_with(step, place) == 0 }
    one_more_lap_in_a_column(sheet, lap, step, lanes_with(step, place))
  }
}

proof fn one_more_lap_in_a_column(sheet: Sheet, lap: Int, step: Int, lanes: u64) {
  require 0 <= lap < sheet_laps, 0 <= step < lap_steps

  spec rows = rows_of(sheet, step / 8)
  claim column(rows[..lap + 1], step % 8, lanes)
    == column(rows[..lap], step % 8, lanes) + ones(word_at(sheet, lap, step), lanes)
}

proof fn each_place_has_one_part(later: Int, lap: Int, step: Int, lane: Int, place: Int) {
  require 0 <= later < 1 << (32 - sheet_blocs),
    place < 32,
    0 <= lap < sheet_laps,
    0 <= step < lap_steps,
    0 <= lane < 64
  claim includes((later << sheet_blocs) + 64 * (lap_steps * lap + step) + lane, place)
    == (is_sheet_place(later, place)
      or is_lap_place(lap, place)
      or has_bit(lanes_with(step, place), lane))
  claim has_bit(all_lanes(), lane)

  members_split(lane, step + lap_steps * (lap + sheet_laps * later), lane_blocs, place)
  members_split(step, lap + sheet_laps * later, inner_blocs, place - lane_blocs)
  members_split(lap, later, lap_blocs, place - lane_blocs - inner_blocs)
  prove has_bit(all_lanes(), lane) by bits
  prove if 0 <= place < lane_blocs {
    has_bit(in_word_with[place], lane) == is_member(lane, place)
  } by {
    cases place
  }
}

proof fn lanes_add_up(sheet: Sheet, later: Int, place: Int, at: Int, lanes: u64, end: Int) {
  require 0 <= at < sheet_laps * lap_steps, 0 <= end <= 64
  require every lane in 0..64 {
    has_bit(lanes, lane) == includes((later << sheet_blocs) + 64 * at + lane, place)
  }

  decreases end
  claim marked_below(sheet, later, place, 64 * at + end)
    == marked_below(sheet, later, place, 64 * at) + ones_below(sheet.load_le64(8 * at), lanes, end)

  if end > 0 {
    lanes_add_up(sheet, later, place, at, lanes, end - 1)
    a_load_has_the_marks(sheet, at, end - 1)
  }
}

proof fn a_load_has_the_marks(sheet: Sheet, at: Int, lane: Int) {
  require 0 <= at < sheet_laps * lap_steps, 0 <= lane < 64
  claim has_bit(sheet.load_le64(8 * at), lane) == is_marked(sheet, 64 * at + lane) by {
    cases lane / 8
  }
}
