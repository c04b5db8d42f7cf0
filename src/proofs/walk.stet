// What the walk's words and sheets hold.
part of walk

import ../voting { Held, held_by_all }
import ./members { held_splits, nobody_holds_more_than_all, trailing_zeros_add_nothing }

spec fn Full.start_of(self, outer_word: u64, lane: Int) -> u64 {
  ~outer_word +% (@lane_changes.get(lane) else 0)
}

spec fn Full.is_for(self, game: Game, lanes: [Tallies], inner: [Tallies]) -> Bool {
  @guards == game.guards
    and @inner_weights.size == inner.size
    and (every bit, weight in inner { @inner_weights[bit] == game.layout.packed(exact(weight)) })
    and @lane_changes.size == lane_count
    and every lane, change in @lane_changes {
      change == wrapped<u64>(-game.layout.packed(held(lanes, lane)))
    }
}

spec fn Words.are_for(self, game: Game, lanes: [Tallies], inner: [Tallies]) -> Bool {
  match self {
    :bits8(words) => words.is_for(game, lanes, inner)
    :bits16(words) => words.is_for(game, lanes, inner)
    :bits32(words) => words.is_for(game, lanes, inner)
    :full(words) => words.is_for(game, lanes, inner)
  }
}

// Whether a lane's mask passes with these inner members, in the lap that has this outer word.
spec fn Words.pass(self, outer_word: u64, lane: Int, members: Int) -> Bool {
  0 <= lane < lane_count and match self {
    :bits8(words) =>
      lane_wins<u8>(words.start_of(outer_word, lane, 3), words.guards, words.inner_weights, members)
    :bits16(words) => lane_wins<u16>(
      words.start_of(outer_word, lane, 3),
      words.guards,
      words.inner_weights,
      members,
    )
    :bits32(words) => lane_wins<u32>(
      words.start_of(outer_word, lane, 3),
      words.guards,
      words.inner_weights,
      members,
    )
    :full(words) =>
      lane_wins<u64>(words.start_of(outer_word, lane), words.guards, words.inner_weights, members)
  }
}

proof fn course_decides(course: Course, game: Game, weights: [Tallies], coalition: Int) {
  spec first_outer = lane_blocs + inner_blocs

  require sheet_blocs <= weights.size <= 30, 0 <= coalition < 1 << weights.size
  require game.layout.has_room(held_by_all(weights)), course.empty_word == game.empty_word
  require course.words.are_for(game, weights[..lane_blocs], weights[lane_blocs..first_outer])
  require every bit in 0..33 {
    course.outer_weights[bit]
      == if first_outer + bit < weights.size {
        game.layout.packed(exact(weights[first_outer + bit]))
      } else {
        0
      }
  }

  claim course.passes(coalition) == wins(weights, game.thresholds, coalition)

  unfold course.passes(coalition)
  lane = coalition % lane_count
  step = coalition / lane_count
  lap = step / lap_steps
  outer = weights[first_outer..]
  inner = weights[lane_blocs..first_outer]
  held_splits(weights, lane, step, lane_blocs)
  held_splits(weights[lane_blocs..], step % lap_steps, lap, inner_blocs)
  prove weights[lane_blocs..][..inner_blocs] == inner
    and weights[lane_blocs..][inner_blocs..] == outer
  nobody_holds_more_than_all(weights, coalition)
  trailing_zeros_add_nothing(course.outer_weights, outer.size, lap)
  packed_weights_add_up(game.layout, outer, course.outer_weights[..outer.size], lap)
  word_shows_its_tallies(game.layout, game.thresholds, held(outer, lap))
  every_kind_of_word_decides(
    course.words,
    game,
    weights[..lane_blocs],
    inner,
    held(outer, lap),
    course.outer_word(lap),
    lane,
    step % lap_steps,
  )
}

// Whichever word the lanes hold, its mask passes exactly when the outer, lane and inner members
// together reach all three thresholds.
proof fn every_kind_of_word_decides(
  words: Words,
  game: Game,
  lanes: [Tallies],
  inner: [Tallies],
  outer: Held,
  outer_word: u64,
  lane: Int,
  members: Int,
) {
  spec all = outer.plus(held(lanes, lane)).plus(held(inner, members))

  require words.are_for(game, lanes, inner), 0 <= lane < lane_count
  require game.layout.has_room(outer), game.layout.has_room(all)
  require outer_word == game.layout.word(game.thresholds, outer)

  claim words.pass(outer_word, lane, members) == all.reaches(exact(game.thresholds))

  if words is :bits8(small) {
    narrow_word_decides(small, game, lanes, inner, outer, outer_word, lane, members)
  }

  if words is :bits16(small) {
    narrow_word_decides(small, game, lanes, inner, outer, outer_word, lane, members)
  }

  if words is :bits32(small) {
    narrow_word_decides(small, game, lanes, inner, outer, outer_word, lane, members)
  }

  if words is :full(full) {
    complement_decides(full, game, lanes, inner, outer, outer_word, lane, members)
  }
}

proof fn complement_decides(
  words: Full,
  game: Game,
  lanes: [Tallies],
  inner: [Tallies],
  outer: Held,
  outer_word: u64,
  lane: Int,
  members: Int,
) {
  spec all = outer.plus(held(lanes, lane)).plus(held(inner, members))

  require words.is_for(game, lanes, inner), 0 <= lane < lane_count
  require game.layout.has_room(all), outer_word == game.layout.word(game.thresholds, outer)

  claim lane_wins<u64>(words.start_of(outer_word, lane), words.guards, words.inner_weights, members)
    == all.reaches(exact(game.thresholds))

  packed_weights_add_up(game.layout, inner, words.inner_weights, members)
  packed_sums_add_up(game.layout, outer, held(lanes, lane))
  packed_sums_add_up(game.layout, outer.plus(held(lanes, lane)), held(inner, members))
  word_shows_its_tallies(game.layout, game.thresholds, all)
  plain = u64(game.layout.word(game.thresholds, all))
  prove wrapped<u64>(words.start_of(outer_word, lane) - members_sum(words.inner_weights, members))
    == ~plain
  complement_flips_the_mask(plain, game.guards)
}

proof fn complement_flips_the_mask(plain: u64, guards: u64) {
  claim (~plain & guards == 0) == (plain & guards == guards)
}
