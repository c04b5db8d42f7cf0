// Visits every coalition in Gray code order, on 64 walks that run side by side in vector lanes.
//
// The blocs are given places, the smallest first. Five are the inner blocs, which change most
// often, and a lap is the 32 steps that try every combination of them. Six are the lane blocs,
// which never change: lane k has those whose bits are set in k. The rest are the outer blocs, and
// one of them changes between laps. Each new coalition costs one addition and one mask.
import ./coalitions { Bloc, changed_bit, gray_code }
import ./game { Game }

pub const lane_blocs = 6
pub const inner_blocs = 5
pub const lane_count = 1 << lane_blocs
pub const lap_steps = 1 << inner_blocs

// The outcomes are handed over a sheet at a time, and this many outer blocs change within one.
pub const lap_blocs = 5
pub const sheet_laps = 1 << lap_blocs
pub const sheet_blocs = lane_blocs + inner_blocs + lap_blocs

// Bit k is set if the coalition wins whose places below `sheet_blocs` are the bits of k.
pub type Sheet = [u8; (1 << sheet_blocs) / 8]

// The sheets from first up to end. The later places are the bits of a sheet's Gray code.
pub data Stretch { first: u32, end: u32 } where first < end

pub type Course {
  // The bloc in each place: lane blocs, inner blocs and then outer ones. If a senate is too small
  // to fill a sheet, the places that are left over have no bloc, and no weight.
  pub readonly places: List<Bloc?>,
  empty_word: u64,
  guards: u64,
  lane_weights: [u64; lane_count],
  inner_weights: [u64; inner_blocs],
  outer_weights: [u64; 33],
}

pub fn Course.new(game: Game) -> Course {
  var places: List<Bloc?> = game.largest_first().reversed().map(bloc => some(bloc))
  places.grow_to(sheet_blocs, none)
  for place in 0..inner_blocs { places.swap(place, lane_blocs + place) }

  weights = places.map(place => if place is some(bloc) { game.packed_weights[bloc] } else { 0 })
  var lane_weights = [u64(0); lane_count], inner_weights = [u64(0); inner_blocs]
  var outer_weights = [u64(0); 33]
  for lane in 0..lane_count { lane_weights[lane] = weight_of(weights, u32(lane)) }
  inner_weights.copy_from(weights[lane_blocs..lane_blocs + inner_blocs])
  for bit, weight in weights[lane_blocs + inner_blocs..] { outer_weights[bit] = weight }
  Course {
    places,
    empty_word: game.empty_word,
    guards: game.guards,
    lane_weights,
    inner_weights,
    outer_weights,
  }
}

fn weight_of(weights: [u64], members: u32) -> u64 {
  var sum: u64 = 0, left = members
  while left != 0 {
    sum += weights[left.trailing_zeros()]
    left &= left - 1
  }

  sum
}

// Divides the sheets into equal stretches, which can be walked on different cores.
pub fn Course.split(self, max_sheets: Int) -> List<Stretch> {
  require max_sheets.is_power_of_two()

  sheet_count = 1 << (@places.size - sheet_blocs)
  size = min(sheet_count, max_sheets)
  List.filled_by(sheet_count / size, i => Stretch {
    first: u32(i * size),
    end: u32((i + 1) * size),
  })
}

// Passes on each sheet, with the members that all of its coalitions have in the later places.
pub fn Course.each_sheet(self, stretch: Stretch, visit: fn(u32, Sheet)) {
  var sheet: Sheet = [0; (1 << sheet_blocs) / 8]
  var outer = Outer.at(self, stretch.first * sheet_laps)
  for number in stretch.first..stretch.end {
    @fill(edit outer, edit sheet)
    visit(gray_code(u32(number)), sheet)
  }
}

// Where the outer blocs are in their Gray code, and the word of those that are members.
type Outer { lap: u32, word: u64 }

fn Outer.at(course: Course, lap: u32) -> Outer {
  Outer { lap, word: course.empty_word + weight_of(course.outer_weights, gray_code(lap)) }
}

inline fn Outer.advance(edit self, course: Course) {
  @lap += 1
  bit = changed_bit(@lap)

  // A bloc leaves by adding the two's complement of its weight, so this sum is meant to wrap.
  weight = course.outer_weights[bit]
  @word = @word +% (if (u64(gray_code(@lap)) >> bit) & 1 == 1 { weight } else { 0 -% weight })
}

simd fn Course.fill(self, edit outer: Outer, edit sheet: Sheet) {
  var now = outer
  end = now.lap + sheet_laps
  while now.lap < end {
    @run_lap(now, 0, edit sheet)
    now.advance(self)

    // A Gray code is reflected, so this lap starts with the inner blocs as the last one left them.
    @run_lap(now, lap_steps / 2, edit sheet)
    now.advance(self)
  }

  outer = now
}

// The lanes hold the complement of each word, in which a guard is set until its tally is reached.
// That makes the mask a test for zero, which is one instruction. So a bloc that joins is
// subtracted.
inline fn Course.run_lap(self, outer: Outer, first_members: u32, edit sheet: Sheet) {
  guards = @guards
  var words = [u64(0); lane_count]
  for lane in 0..lane_count { words[lane] = ~(outer.word +% @lane_weights[lane]) }
  if first_members != 0 {
    for lane in 0..lane_count { words[lane] = words[lane] -% @inner_weights[inner_blocs - 1] }
  }

  lap_at = Int(gray_code(outer.lap) % sheet_laps) * lap_steps * 8
  for step in 0..lap_steps {
    members = gray_code(u32(step)) ^ first_members
    if step > 0 {
      bit = changed_bit(u32(step))
      weight = @inner_weights[bit]
      joins = (members >> bit) & 1 == 1
      for lane in 0..lane_count {
        words[lane] = if joins { words[lane] -% weight } else { words[lane] +% weight }
      }
    }

    for byte in 0..8 {
      var winners: u8 = 0
      for k in 0..8 {
        winners |= if words[8 * byte + k] & guards == 0 { u8(1) << k } else { 0 }
      }

      sheet[lap_at + 8 * Int(members) + byte] = winners
    }
  }
}
