// What the walk's words and sheets hold.
part of walk

import ../voting { Held, held_by_all, is_member }
import ./members { held_splits, nobody_holds_more_than_all, trailing_zeros_add_nothing }

spec fn Full.start_of(self, outer_word: u64, lane: Int) -> u64 {
  ~outer_word +% (@lane_changes.get(lane) else 0)
}

spec fn Full.is_for(self, game: Game, lanes: [Tallies], inner: [Tallies]) -> Bool {
  @guards == game.guards
    and @inner_weights.size == inner.size
    and (every bit, weight in inner { @inner_weights[bit] == game.layout.packed(exact(weight)) })
    and @lane_changes.size == lane_count
    and every lane, change in @lane_changes {
      change == wrapped<u64>(-game.layout.packed(held(lanes, lane)))
    }
}

spec fn Words.are_for(self, game: Game, lanes: [Tallies], inner: [Tallies]) -> Bool {
  match self {
    :bits8(words) => words.is_for(game, lanes, inner)
    :bits16(words) => words.is_for(game, lanes, inner)
    :bits32(words) => words.is_for(game, lanes, inner)
    :full(words) => words.is_for(game, lanes, inner)
  }
}

// Whether a lane's mask passes with these inner members, in the lap that has this outer word.
spec fn Words.pass(self, outer_word: u64, lane: Int, members: Int) -> Bool {
  0 <= lane < lane_count and match self {
    :bits8(words) =>
      lane_wins<u8>(words.start_of(outer_word, lane, 3), words.guards, words.inner_weights, members)
    :bits16(words) => lane_wins<u16>(
      words.start_of(outer_word, lane, 3),
      words.guards,
      words.inner_weights,
      members,
    )
    :bits32(words) => lane_wins<u32>(
      words.start_of(outer_word, lane, 3),
      words.guards,
      words.inner_weights,
      members,
    )
    :full(words) =>
      lane_wins<u64>(words.start_of(outer_word, lane), words.guards, words.inner_weights, members)
  }
}

proof fn course_decides(course: Course, game: Game, weights: [Tallies], coalition: Int) {
  spec first_outer = lane_blocs + inner_blocs

  require sheet_blocs <= weights.size <= 30, 0 <= coalition < 1 << weights.size
  require game.layout.has_room(held_by_all(weights)), course.empty_word == game.empty_word
  require course.words.are_for(game, weights[..lane_blocs], weights[lane_blocs..first_outer])
  require every bit in 0..33 {
    course.outer_weights[bit]
      == if first_outer + bit < weights.size {
        game.layout.packed(exact(weights[first_outer + bit]))
      } else {
        0
      }
  }

  claim course.passes(coalition) == wins(weights, game.thresholds, coalition)

  unfold course.passes(coalition)
  lane = coalition % lane_count
  step = coalition / lane_count
  lap = step / lap_steps
  outer = weights[first_outer..]
  inner = weights[lane_blocs..first_outer]
  held_splits(weights, lane, step, lane_blocs)
  held_splits(weights[lane_blocs..], step % lap_steps, lap, inner_blocs)
  prove weights[lane_blocs..][..inner_blocs] == inner
    and weights[lane_blocs..][inner_blocs..] == outer
  nobody_holds_more_than_all(weights, coalition)
  trailing_zeros_add_nothing(course.outer_weights, outer.size, lap)
  packed_weights_add_up(game.layout, outer, course.outer_weights[..outer.size], lap)
  word_shows_its_tallies(game.layout, game.thresholds, held(outer, lap))
  every_kind_of_word_decides(
    course.words,
    game,
    weights[..lane_blocs],
    inner,
    held(outer, lap),
    course.outer_word(lap),
    lane,
    step % lap_steps,
  )
}

// Whichever word the lanes hold, its mask passes exactly when the outer, lane and inner members
// together reach all three thresholds.
proof fn every_kind_of_word_decides(
  words: Words,
  game: Game,
  lanes: [Tallies],
  inner: [Tallies],
  outer: Held,
  outer_word: u64,
  lane: Int,
  members: Int,
) {
  spec all = outer.plus(held(lanes, lane)).plus(held(inner, members))

  require words.are_for(game, lanes, inner), 0 <= lane < lane_count
  require game.layout.has_room(outer), game.layout.has_room(all)
  require outer_word == game.layout.word(game.thresholds, outer)

  claim words.pass(outer_word, lane, members) == all.reaches(exact(game.thresholds))

  if words is :bits8(small) {
    narrow_word_decides(small, game, lanes, inner, outer, outer_word, lane, members)
  }

  if words is :bits16(small) {
    narrow_word_decides(small, game, lanes, inner, outer, outer_word, lane, members)
  }

  if words is :bits32(small) {
    narrow_word_decides(small, game, lanes, inner, outer, outer_word, lane, members)
  }

  if words is :full(full) {
    complement_decides(full, game, lanes, inner, outer, outer_word, lane, members)
  }
}

proof fn complement_decides(
  words: Full,
  game: Game,
  lanes: [Tallies],
  inner: [Tallies],
  outer: Held,
  outer_word: u64,
  lane: Int,
  members: Int,
) {
  spec all = outer.plus(held(lanes, lane)).plus(held(inner, members))

  require words.is_for(game, lanes, inner), 0 <= lane < lane_count
  require game.layout.has_room(all), outer_word == game.layout.word(game.thresholds, outer)

  claim lane_wins<u64>(words.start_of(outer_word, lane), words.guards, words.inner_weights, members)
    == all.reaches(exact(game.thresholds))

  packed_weights_add_up(game.layout, inner, words.inner_weights, members)
  packed_sums_add_up(game.layout, outer, held(lanes, lane))
  packed_sums_add_up(game.layout, outer.plus(held(lanes, lane)), held(inner, members))
  word_shows_its_tallies(game.layout, game.thresholds, all)
  plain = u64(game.layout.word(game.thresholds, all))
  prove wrapped<u64>(words.start_of(outer_word, lane) - members_sum(words.inner_weights, members))
    == ~plain
  complement_flips_the_mask(plain, game.guards)
}

proof fn complement_flips_the_mask(plain: u64, guards: u64) {
  claim (~plain & guards == 0) == (plain & guards == guards)
}

spec fn Words.inner_weights(self) -> [u64] {
  match self {
    :bits8(words) => words.inner_weights
    :bits16(words) => words.inner_weights
    :bits32(words) => words.inner_weights
    :full(words) => words.inner_weights
  }
}

// A lane that starts from this word, with these guards and weights, gives this course's answers.
spec fn Words.start_from<W: Word + Plain>(
  self,
  outer_word: u64,
  lane: Int,
  start: u64,
  guards: u64,
  packed: [u64],
) -> Bool {
  every members in 0..lap_steps {
    @pass(outer_word, lane, members) == lane_wins<W>(start, guards, packed, members)
  }
}

spec fn Outer.is_on(self, course: Course) -> Bool { @word == course.outer_word(gray_code(@lap)) }

spec fn Outer.starts_a_sheet(self, course: Course) -> Bool {
  @lap % sheet_laps == 0 and @is_on(course)
}

spec fn Course.has_walked(self, from: Outer, to: Outer, sheet: Sheet) -> Bool {
  to.lap == from.lap + sheet_laps
    and to.is_on(self)
    and @is_sheet_for(gray_code(from.lap / sheet_laps), sheet)
}

// The step at which a Gray code of five bits gets to `code`, if it starts from `first`.
spec fn turn_of(code: Int, first: u32) -> Int {
  opaque

  claim 0 <= result < 32

  bits = u32(code.floor_mod(32)) ^ (first % 32)
  bits ^ (bits >> 1) ^ (bits >> 2) ^ (bits >> 3) ^ (bits >> 4)
}

proof fn each_code_has_one_turn(code: Int, first: u32, step: u32) {
  require 0 <= code < 32, first < 32, step < 32
  claim (turn_of(code, first) == step) == (code == gray_code(step) ^ first) by {
    unfold turn_of(code, first)
  }
}

proof fn step_changes_one_weight(weights: [u64], step: u32, first: u32) {
  require step > 0

  spec now = gray_code(step) ^ first
  spec was = gray_code(step - 1) ^ first
  spec bit = changed_bit(step)
  spec weight = if bit < weights.size { weights[bit] } else { 0 }
  claim members_sum(weights, now) - members_sum(weights, was)
    == if (now >> bit) & 1 == 1 { weight } else { -weight }

  flipping_adds_or_removes(was, now, bit)
  leaving_subtracts_a_word(weights, if is_member(now, bit) { now } else { was }, bit)
}

proof fn flipping_adds_or_removes(was: u32, now: u32, bit: Int) {
  require 0 <= bit < 32, now == was ^ (u32(1) << bit)
  claim if is_member(now, bit) {
    was == now - (1 << bit)
  } else {
    is_member(was, bit) and now == was - (1 << bit)
  } by bits
}

spec fn Inner.are_words_for<W: Word + Plain>(
  self,
  start: [W; lane_count],
  members: Int,
  words: [W; lane_count],
) -> Bool {
  every lane in 0..lane_count {
    identical(words[lane], wrapped<W>(start[lane].widened() - members_sum(@packed, members)))
  }
}

proof fn words_follow<W: Word + Plain>(
  inner: Inner<W>,
  start: [W; lane_count],
  was: Int,
  before: [W; lane_count],
  now: Int,
  after: [W; lane_count],
) {
  spec change = members_sum(inner.packed, was) - members_sum(inner.packed, now)

  require inner.are_words_for(start, was, before)
  require every lane in 0..lane_count {
    identical(after[lane], before[lane].plus(wrapped<W>(change)))
  }

  claim inner.are_words_for(start, now, after)

  prove every lane in 0..lane_count {
    identical(after[lane], wrapped<W>(start[lane].widened() - members_sum(inner.packed, now)))
  } by {
    wrapped_sums_add_up<W>(start[lane].widened() - members_sum(inner.packed, was), change)
  }
}

// A bit's position on a sheet gives its lane, its inner members and its first five outer members.
spec fn inner_members(k: Int) -> Int { k / lane_count % lap_steps }

spec fn lap_members(k: Int) -> Int { k / lane_count / lap_steps }

spec fn Inner.answer<W: Word + Plain>(self, start: [W; lane_count], k: Int) -> Bool {
  opaque

  k >= 0 and lane_wins<W>(start[k % lane_count].widened(), @full_guards, @packed, inner_members(k))
}

// The sheet has the answers of a lap's first few steps, and is otherwise as it was.
spec fn Inner.has_steps<W: Word + Plain>(
  self,
  start: [W; lane_count],
  lap: u32,
  first: u32,
  steps: Int,
  was: Sheet,
  sheet: Sheet,
) -> Bool {
  every k in 0..1 << sheet_blocs {
    is_done =
      lap_members(k) == gray_code(lap) % sheet_laps and turn_of(inner_members(k), first) < steps
    is_marked(sheet, k) == if is_done { @answer(start, k) } else { is_marked(was, k) }
  }
}

spec fn Inner.has_run<W: Word + Plain>(
  self,
  start: [W; lane_count],
  lap: u32,
  was: Sheet,
  sheet: Sheet,
) -> Bool {
  every k in 0..1 << sheet_blocs {
    is_marked(sheet, k)
      == if lap_members(k) == gray_code(lap) % sheet_laps {
        @answer(start, k)
      } else {
        is_marked(was, k)
      }
  }
}

proof fn one_more_step<W: Word + Plain>(
  inner: Inner<W>,
  start: [W; lane_count],
  lap: u32,
  first: u32,
  step: Int,
  words: [W; lane_count],
  was: Sheet,
  before: Sheet,
  after: Sheet,
) {
  require first < lap_steps, 0 <= step < lap_steps

  spec members = gray_code(u32(step)) ^ first
  spec at = (gray_code(lap) % sheet_laps * lap_steps + members) * 8

  require inner.has_steps(start, lap, first, step, was, before),
    inner.are_words_for(start, members, words)
  require every i in 0..after.size { at <= i < at + 8 or after[i] == before[i] }
  require every lane in 0..lane_count {
    is_marked(after[at..at + 8], lane) == (words[lane].widened() & inner.guards.widened() == 0)
  }

  claim inner.has_steps(start, lap, first, step + 1, was, after)

  prove every k in 0..1 << sheet_blocs {
    is_marked(after, k)
      == if k / lane_count == at / 8 { inner.answer(start, k) } else { is_marked(before, k) }
  } by {
    if k / lane_count == at / 8 {
      prove is_marked(after, k) == is_marked(after[at..at + 8], k % lane_count)
      prove inner_members(k) == members
      only_low_guards_matter(words[k % lane_count], inner.full_guards)
      unfold inner.answer(start, k)
    }
  }

  prove every code in 0..lap_steps { (turn_of(code, first) == step) == (code == members) } by {
    each_code_has_one_turn(code, first, u32(step))
  }
}

// The sheet has the answers of its laps from `first` up to `end`.
spec fn Course.has_laps(self, first: u32, end: Int, sheet: Sheet) -> Bool {
  every k in 0..1 << sheet_blocs {
    if turn_of(lap_members(k), gray_code(first) % sheet_laps) < end - first {
      is_marked(sheet, k) == @passes((gray_code(first / sheet_laps) << sheet_blocs) + k)
    }
  }
}

proof fn one_more_lap<W: Word + Plain>(
  course: Course,
  inner: Inner<W>,
  start: [W; lane_count],
  first: u32,
  now: Outer,
  before: Sheet,
  after: Sheet,
) {
  require first % sheet_laps == 0, first <= now.lap < first + sheet_laps, now.is_on(course)
  require every lane in 0..lane_count {
    course.words.start_from<W>(
      now.word,
      lane,
      start[lane].widened(),
      inner.full_guards,
      inner.packed,
    )
  }

  require course.has_laps(first, now.lap, before), inner.has_run(start, now.lap, before, after)
  claim course.has_laps(first, now.lap + 1, after)

  members = gray_code(now.lap) % sheet_laps
  later = gray_code(first / sheet_laps) << sheet_blocs
  laps_code_splits(first, now.lap)
  prove every code in 0..sheet_laps {
    (turn_of(code, gray_code(first) % sheet_laps) == now.lap - first) == (code == members)
  } by {
    each_code_has_one_turn(code, gray_code(first) % sheet_laps, now.lap - first)
  }

  prove every k in 0..1 << sheet_blocs {
    if lap_members(k) == members { inner.answer(start, k) == course.passes(later + k) }
  } by {
    unfold inner.answer(start, k)
    unfold course.passes(later + k)
    prove (later + k) % lane_count == k % lane_count
      and inner_members(later + k) == inner_members(k)
      and lap_members(later + k) == gray_code(now.lap)
    prove course.passes(later + k) == course.words.pass(now.word, k % lane_count, inner_members(k))
  }
}

proof fn laps_code_splits(first: u32, lap: u32) {
  require first % sheet_laps == 0, first <= lap < first + sheet_laps
  claim gray_code(lap) / sheet_laps == gray_code(first / sheet_laps) by bits
  claim gray_code(lap) % sheet_laps
    == gray_code(lap - first) ^ (gray_code(first) % sheet_laps) by bits
}
