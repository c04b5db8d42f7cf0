// Visits every coalition in Gray code order, on 64 walks that run side by side in vector lanes.
//
// The five smallest blocs are the inner blocs, which change most often, and a lap is the 32 steps
// that try every combination of them. The next six are the lane blocs, which never change: lane k
// has those whose bits are set in k. The rest are the outer blocs, and one of them changes between
// laps. Each new coalition costs one addition and one mask.
//
// Each bloc has a place, which is its bit in the numbers that the walk gives to coalitions.
part proofs/walk

import ./coalitions { Bloc, changed_bit, gray_code }
import ./game { Game, has_only_asked_tallies, packed_weights_add_up }
import ./layout { packed_sums_add_up, word_shows_its_tallies }
import ./narrow { Narrow, narrow_word_decides }
import ./proofs/members { leaving_subtracts_a_word, lowest_bit_is_a_member, members_sum }
import ./proofs/places {
  every_bloc_has_a_place, placed, places_in_order, placing_keeps_the_totals,
  swapping_keeps_the_holders,
}
import ./tallies { Tallies }
import ./voting { exact, held, wins }
import ./word {
  Word, is_marked, lane_blocs, lane_count, lane_wins, only_low_guards_matter, wrapped,
  wrapped_sums_add_up,
}

pub const inner_blocs = 5
pub const lap_steps = 1 << inner_blocs

// The outcomes are handed over a sheet at a time, and this many outer blocs change within one.
pub const lap_blocs = 5
pub const sheet_laps = 1 << lap_blocs
pub const sheet_blocs = lane_blocs + inner_blocs + lap_blocs

// Bit k is set if the coalition wins whose places below `sheet_blocs` are the bits of k.
pub type Sheet = [u8; (1 << sheet_blocs) / 8]

// The sheets from first up to end. The later places are the bits of a sheet's Gray code.
pub data Stretch { first: u32, end: u32 } where first < end

pub type Course {
  // The bloc in each place: lane blocs, inner blocs and then outer ones. If a senate is too small
  // to fill a sheet, the places that are left over have no bloc, and no weight.
  pub readonly places: List<Bloc?>,
  empty_word: u64,
  // The rest are 0, including the one that the step after the last lap asks for.
  outer_weights: [u64; 33],
  words: Words,
}
  claim @words.inner_weights().size == inner_blocs

// What the lanes hold during a lap.
type Words = bits8(Narrow<u8>) | bits16(Narrow<u16>) | bits32(Narrow<u32>) | full(Full)

// The lanes hold the complement of the game's word, in which a guard is set until its tally is
// reached, as in a narrow word. That makes the mask a test for zero, which is one instruction.
type Full { guards: u64, inner_weights: List<u64>, lane_changes: List<u64> }
  claim @lane_changes.size == lane_count

inline fn Full.start(self, outer_word: u64) -> [u64; lane_count] {
  claim every lane in 0..lane_count { result[lane] == @start_of(outer_word, lane) }

  lane_changes = @lane_changes[..lane_count]
  var words = [u64(0); lane_count]
  for lane in 0..lane_count { words[lane] = (~outer_word).plus(lane_changes[lane]) }
  words
}

pub fn Course.new(game: Game) -> Course {
  claim is_permutation(result.places, places_in_order(game.weights.size))

  // In the words that the walk uses, the mask passes exactly when a coalition reaches all three
  // thresholds. Bit i of a coalition is for the bloc in place i.
  claim every coalition in 0..1 << result.places.size {
    result.passes(coalition)
      == wins(placed(game.counted, result.places), game.thresholds, coalition)
  }

  order = game.largest_first().reversed()
  var places: List<Bloc?> = order.map(bloc => some(bloc))
  places.grow_to(sheet_blocs, none)
  proof every_bloc_has_a_place(order, places, game.weights.size)

  // The first places are the lane blocs', since a step's 64 outcomes are stored side by side. But
  // the smallest blocs should be the inner ones, whose total sets the width of a narrow word. So
  // they trade places. That's only for speed, and any order gives the same counts.
  for place in 0..inner_blocs {
    invariant is_permutation(places, places_in_order(game.weights.size))

    spec before = places
    places.swap(place, lane_blocs + place)
    proof swapping_keeps_the_holders(before, places, place, lane_blocs + place, game.weights.size)
  }

  weights =
    places.map(place => if place is some(bloc) { game.counted[bloc] } else { Tallies(0, 0, 0) })
  prove weights == placed(game.counted, places)
  proof placing_keeps_the_totals(game.counted, places)
  var outer_weights = [u64(0); 33]
  for bit, weight in weights[lane_blocs + inner_blocs..] {
    invariant every done in 0..33 {
      outer_weights[done]
        == if done < bit {
          game.layout.packed(exact(weights[lane_blocs + inner_blocs + done]))
        } else {
          0
        }
    }

    outer_weights[bit] = game.layout.pack(weight)
  }

  words = narrowest(game, weights[..lane_blocs], weights[lane_blocs..lane_blocs + inner_blocs])
  course = Course { places, empty_word: game.empty_word, outer_weights, words }
  prove every coalition in 0..1 << weights.size {
    course.passes(coalition) == wins(weights, game.thresholds, coalition)
  } by {
    course_decides(course, game, weights, coalition)
  }

  course
}

// Whether the mask passes in the word that the walk has for a coalition of places.
pub spec fn Course.passes(self, coalition: Int) -> Bool {
  opaque

  step = coalition / lane_count
  @words.pass(@outer_word(step / lap_steps), coalition % lane_count, step % lap_steps)
}

spec fn Course.outer_word(self, members: Int) -> u64 {
  wrapped<u64>(@empty_word + members_sum(@outer_weights, members))
}

fn narrowest(game: Game, lanes: [Tallies], inner: [Tallies]) -> Words {
  proved require lanes.size == lane_blocs and inner.size == inner_blocs
  proved require has_only_asked_tallies(inner, game.thresholds)
  claim result.are_for(game, lanes, inner) and result.inner_weights().size == inner_blocs

  match narrow.bits_needed(game, lanes, inner) {
    some(0..=8) => :bits8(Narrow.new<u8>(game, lanes, inner))
    some(9..=16) => :bits16(Narrow.new<u16>(game, lanes, inner))
    some(17..=32) => :bits32(Narrow.new<u32>(game, lanes, inner))
    else => {
      packed = lanes.map(weight => game.layout.pack(weight))
      prove every lane in 0..lane_count {
        members_sum(packed, lane) == game.layout.packed(held(lanes, lane))
      } by {
        packed_weights_add_up(game.layout, lanes, packed, lane)
      }

      :full(Full {
        guards: game.guards,
        inner_weights: inner.map(weight => game.layout.pack(weight)),
        lane_changes: List.filled_by(lane_count, lane => 0 -% weight_of(packed, u32(lane))),
      })
    }
  }
}

fn weight_of(weights: [u64], members: u32) -> u64 {
  claim result == members_sum(weights, members)

  var sum: u64 = 0, left = members
  while left != 0 {
    invariant sum + members_sum(weights, left) == members_sum(weights, members)

    proof lowest_bit_is_a_member(left)
    proof leaving_subtracts_a_word(weights, left, left.trailing_zeros())
    sum += weights[left.trailing_zeros()]
    left &= left - 1
  }

  sum
}

// Divides the sheets into equal stretches, which can be walked on different cores.
pub fn Course.split(self, max_sheets: Int) -> List<Stretch> {
  require max_sheets.is_power_of_two()
  claim result.size > 0 and result[0].first == 0
  claim every i in 1..result.size { result[i].first == result[i - 1].end }
  claim result[result.size - 1].end == 1 << (@places.size - sheet_blocs)

  sheet_count = 1 << (@places.size - sheet_blocs)
  size = min(sheet_count, max_sheets)
  List.filled_by(sheet_count / size, i => Stretch {
    first: u32(i * size),
    end: u32((i + 1) * size),
  })
}

// Passes on each sheet, with the members that all of its coalitions have in the later places.
pub fn Course.each_sheet(self, stretch: Stretch, visit: fn(u32, Sheet)) {
  var sheet: Sheet = [0; (1 << sheet_blocs) / 8]
  var outer = Outer.at(self, stretch.first * sheet_laps)
  for number in stretch.first..stretch.end {
    invariant outer.lap == number * sheet_laps and outer.is_on(self)

    @next_sheet(edit outer, edit sheet)
    visit(gray_code(u32(number)), sheet)
  }
}

// The sheet has the mask's answer for each coalition that has these members in the later places.
pub spec fn Course.is_sheet_for(self, later_members: Int, sheet: Sheet) -> Bool {
  every k in 0..1 << sheet_blocs {
    is_marked(sheet, k) == @passes((later_members << sheet_blocs) + k)
  }
}

inline fn Course.next_sheet(self, edit outer: Outer, edit sheet: Sheet) {
  proved require outer.starts_a_sheet(self)
  claim @has_walked(old outer, outer, sheet)

  match @words {
    :bits8(words) => @fill_narrow(words, edit outer, edit sheet)
    :bits16(words) => @fill_narrow(words, edit outer, edit sheet)
    :bits32(words) => @fill_narrow(words, edit outer, edit sheet)
    :full(words) => @fill_full(words, edit outer, edit sheet)
  }
}

// Where the outer blocs are in their Gray code, and the word of those that are members.
type Outer { lap: u32, word: u64 }

fn Outer.at(course: Course, lap: u32) -> Outer {
  claim result.lap == lap and result.is_on(course)

  Outer { lap, word: course.empty_word + weight_of(course.outer_weights, gray_code(lap)) }
}

inline fn Outer.advance(edit self, course: Course) {
  proved require @is_on(course)
  claim @lap == old @lap + 1 and @is_on(course)

  @lap += 1
  proof step_changes_one_weight(course.outer_weights, @lap, 0)
  bit = changed_bit(@lap)

  // A bloc leaves by adding the two's complement of its weight, so this sum is meant to wrap.
  weight = course.outer_weights[bit]
  @word = @word +% (if (u64(gray_code(@lap)) >> bit) & 1 == 1 { weight } else { 0 -% weight })
}

simd fn Course.fill_narrow<W: Word + Plain>(
  self,
  words: Narrow<W>,
  edit outer: Outer,
  edit sheet: Sheet,
) {
  proved require outer.starts_a_sheet(self)
  proved require every word: u64 {
    every lane in 0..lane_count {
      @words.start_from<W>(
        word,
        lane,
        words.start_of(word, lane, 3),
        words.guards,
        words.inner_weights,
      )
    }
  }

  proved require words.inner_weights.size == inner_blocs
  claim @has_walked(old outer, outer, sheet)

  inner = Inner.new<W>(words.guards, words.inner_weights)
  @fill(inner, word => words.start(word), edit outer, edit sheet)
}

simd fn Course.fill_full(self, words: Full, edit outer: Outer, edit sheet: Sheet) {
  proved require outer.starts_a_sheet(self), @words == :full(words)
  claim @has_walked(old outer, outer, sheet)

  inner = Inner.new<u64>(words.guards, words.inner_weights)
  @fill(inner, word => words.start(word), edit outer, edit sheet)
}

inline fn Course.fill<W: Word + Plain>(
  self,
  inner: Inner<W>,
  start: fn(u64) -> [W; lane_count],
  edit outer: Outer,
  edit sheet: Sheet,
) {
  proved require outer.starts_a_sheet(self)
  proved require every word: u64 {
    if start(word) returns words {
      every lane in 0..lane_count {
        @words.start_from<W>(word, lane, words[lane].widened(), inner.full_guards, inner.packed)
      }
    }
  }

  claim @has_walked(old outer, outer, sheet)

  var now = outer
  end = now.lap + sheet_laps
  while now.lap < end {
    invariant outer.lap <= now.lap <= end and now.lap % 2 == 0 and now.is_on(self)
    invariant @has_laps(outer.lap, now.lap, sheet)

    spec before = sheet
    inner.run_lap(start(now.word), now.lap, 0, edit sheet)
    proof one_more_lap(self, inner, start(now.word), outer.lap, now, before, sheet)
    now.advance(self)

    // A Gray code is reflected, so this lap starts with the inner blocs as the last one left them.
    spec between = sheet
    inner.run_lap(start(now.word), now.lap, lap_steps / 2, edit sheet)
    proof one_more_lap(self, inner, start(now.word), outer.lap, now, between, sheet)
    now.advance(self)
  }

  outer = now
}

// All that a lap needs, which stays in registers. The words count down to their thresholds, so a
// bloc joins by adding the two's complement of its weight, and leaves by adding the weight.
type Inner<W: Word + Plain> {
  guards: W,
  joining: [W; inner_blocs],
  leaving: [W; inner_blocs],
  full_guards: ProofOnly<u64>,
  packed: ProofOnly<List<u64>>,
}
  claim identical(@guards, W.low_bits(@full_guards))
  claim @packed.size == inner_blocs and every bit, weight in @packed {
    identical(@joining[bit], wrapped<W>(-weight)) and identical(@leaving[bit], wrapped<W>(weight))
  }

inline fn Inner.new<W: Word + Plain>(guards: u64, packed: [u64]) -> Inner<W> {
  proved require packed.size == inner_blocs
  claim result.full_guards == guards and result.packed == packed

  var joining = [W.low_bits(0); inner_blocs], leaving = [W.low_bits(0); inner_blocs]
  for bit, weight in packed[..inner_blocs] {
    joining[bit] = W.low_bits(0 -% weight)
    leaving[bit] = W.low_bits(weight)
  }

  Inner {
    guards: W.low_bits(guards),
    joining,
    leaving,
    full_guards: proof_only(guards),
    packed: proof_only(packed),
  }
}

inline fn Inner.run_lap<W: Word + Plain>(
  self,
  start: [W; lane_count],
  lap: u32,
  first_members: u32,
  edit sheet: Sheet,
) {
  proved require first_members == 0 or first_members == lap_steps / 2
  claim @has_run(start, lap, old sheet, sheet)

  var words = copy start
  prove @are_words_for(start, 0, words)
  if first_members != 0 {
    for lane in 0..lane_count { words[lane] = words[lane].plus(@joining[inner_blocs - 1]) }
    proof leaving_subtracts_a_word(@packed, first_members, inner_blocs - 1)
    proof words_follow(self, start, 0, start, first_members, words)
  }

  lap_at = Int(gray_code(lap) % sheet_laps) * lap_steps * 8
  for step in 0..lap_steps {
    invariant @are_words_for(start, gray_code(u32(max(step - 1, 0))) ^ first_members, words)
    invariant @has_steps(start, lap, first_members, step, old sheet, sheet)

    members = gray_code(u32(step)) ^ first_members
    if step > 0 {
      bit = changed_bit(u32(step))
      change = if (members >> bit) & 1 == 1 { @joining[bit] } else { @leaving[bit] }
      spec earlier = words
      for lane in 0..lane_count { words[lane] = words[lane].plus(change) }
      proof step_changes_one_weight(@packed, u32(step), first_members)
      proof words_follow(
        self,
        start,
        gray_code(u32(step - 1)) ^ first_members,
        earlier,
        members,
        words,
      )
    }

    at = lap_at + 8 * Int(members)
    spec before = sheet
    W.mark_clear(words, @guards, edit sheet[at..at + 8])
    proof one_more_step(self, start, lap, first_members, step, words, old sheet, before, sheet)
  }
}
