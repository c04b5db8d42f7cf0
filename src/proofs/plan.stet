// Why the search may stop watching a member, or forget a tally, and still get the same count.
import ../coalitions { Bloc }
import ../game { Game }
import ../layout { is_winning, packed_sums_add_up, word_shows_its_tallies }
import ../levels { all_outweigh, weights_in }
import ../tallies { Tallies }
import ../voting { Held, exact, held, held_by_all, is_member }
import ./completions {
  are_all_needed, completions_below, is_minimal, minimal_means_all_are_needed, one_more_is_needed,
}
import ./members {
  leaving_subtracts, lowest_bit_is_a_member, nobody_holds_more_than_all, nobody_holds_nothing,
}
import ./subsets {
  apart_sets_add_up, apart_sets_hold_their_sum, are_different_blocs, is_within, one_more_member,
  one_more_undecided, only, outsider_joins, set_has_its_blocs, set_of, union_keeps_within,
}

// A game, and the order in which the search decides on its blocs.
pub spec type Plan { pub readonly game: Game, pub readonly order: List<Bloc> }
  claim @order.size == @game.weights.size and are_different_blocs(@order, @order.size)

pub spec fn plan_for(game: Game, order: [Bloc]) -> Plan {
  require order.size == game.weights.size and are_different_blocs(order, order.size)

  Plan { game, order }
}

pub spec fn Plan.weights(self) -> [Tallies] { weights_in(@game, @order) }

pub spec fn Plan.undecided(self, at: Int) -> u32 {
  if 0 <= at <= @order.size { set_of(@order[at..]) } else { 0 }
}

pub spec fn Plan.sum(self, members: u32) -> Held { held(@game.counted, members) }

pub spec fn Plan.short(self, members: u32) -> Held { exact(@game.thresholds).minus(@sum(members)) }

pub spec fn Plan.word(self, members: u32) -> Int {
  @game.layout.word(@game.thresholds, @sum(members))
}

// The word fits, and both its mask and its fields show that it's short by this much.
pub spec fn Plan.shows(self, word: Int, short: Held) -> Bool {
  0 <= word < 1 << 64
    and is_winning(u64(word), @game.guards) == Held {}.reaches(short)
    and @game.layout.shortfalls(u64(word)) == short
}

pub proof fn a_changed_word_shows_the_change(plan: Plan, members: u32, added: Held, removed: Held) {
  spec layout = plan.game.layout
  spec sum = plan.sum(members).plus(added).minus(removed)

  require sum.reaches(Held {}), held_by_all(plan.game.counted).reaches(sum)

  claim plan.shows(
    plan.word(members) + layout.packed(added) - layout.packed(removed),
    plan.short(members).minus(added).plus(removed),
  )

  packed_sums_add_up(layout, plan.sum(members), added)
  packed_sums_add_up(layout, sum, removed)
  word_shows_its_tallies(layout, plan.game.thresholds, sum)
  prove plan.word(members) + layout.packed(added) - layout.packed(removed)
    == layout.word(plan.game.thresholds, sum)
}

pub proof fn additions_add_up(plan: Plan, members: u32, free: u32, added: u32) {
  require members & free == 0, is_within(added, free)
  claim plan.sum(members | added) == plan.sum(members).plus(plan.sum(added))
  claim plan.sum(free).reaches(plan.sum(added))
  claim held_by_all(plan.game.counted).reaches(plan.sum(members | added))
  claim (members | added).count_ones() == members.count_ones() + added.count_ones()

  prove members & added == 0
    and added & (free & ~added) == 0
    and added | (free & ~added) == free by bits

  apart_sets_add_up(members, added)
  apart_sets_hold_their_sum(plan.game.counted, members, added)
  apart_sets_hold_their_sum(plan.game.counted, added, free & ~added)
  nobody_holds_more_than_all(plan.game.counted, members | added)
}

// The added blocs make up the shortfall, and neither they nor the watched levels can be spared.
// That's all that a remembered count is about, so it names no other member.
pub spec fn Plan.solves(self, short: Held, watched: u32, added: u32) -> Bool {
  opaque

  surplus = @sum(added).minus(short)
  surplus.reaches(Held {})
    and are_all_needed(@game.counted, added, surplus)
    and are_all_needed(@weights(), watched, surplus)
}

pub spec fn Plan.solutions_below(self, at: Int, short: Held, watched: u32, end: Int) -> Int {
  if not 0 < end <= 1 << 30 { return 0 }
  added = u32(end - 1)
  @solutions_below(at, short, watched, end - 1)
    + Int(is_within(added, @undecided(at)) and @solves(short, watched, added))
}

// The solutions are exactly the ways to make these members a minimal winning coalition.
pub spec fn Plan.is_enough(self, at: Int, members: u32, short: Held, watched: u32) -> Bool {
  opaque

  every added: u32 {
    if is_within(added, @undecided(at)) {
      is_minimal(@game, members | added) == @solves(short, watched, added)
    }
  }
}

pub spec fn Plan.are_members(self, watched: u32, members: u32, at: Int) -> Bool {
  every level in 0..32 {
    if is_member(watched, level) {
      level < min(at, @order.size) and is_member(members, @order[level])
    }
  }
}

// The tally is reached, and still would be if any one watched member left.
pub spec fn Plan.is_settled(self, short: Held, watched: u32, tally: Int) -> Bool {
  short.at(tally) <= 0 and every level, weight in @weights() {
    if is_member(watched, level) { short.at(tally) + exact(weight).at(tally) <= 0 }
  }
}

pub spec fn Plan.are_settled(self, short: Held, watched: u32, settled: Int) -> Bool {
  every tally in 0..3 {
    if is_member(settled, tally) { @is_settled(short, watched, tally) }
  }
}

pub proof fn solutions_are_the_completions(
  plan: Plan,
  at: Int,
  members: u32,
  short: Held,
  watched: u32,
  end: Int,
) {
  require plan.is_enough(at, members, short, watched), end >= 0
  decreases end
  claim plan.solutions_below(at, short, watched, end)
    == completions_below(plan.game, plan.undecided(at), members, end)

  unfold plan.is_enough(at, members, short, watched)
  if end > 0 {
    solutions_are_the_completions(plan, at, members, short, watched, end - 1)
  }
}

pub proof fn nobody_needs_no_watching(plan: Plan) {
  claim plan.is_enough(0, 0, plan.short(0), 0)

  nobody_holds_nothing(plan.game.counted)
  prove every added: u32 {
    is_minimal(plan.game, added) == plan.solves(plan.short(0), 0, added)
  } by {
    minimal_means_all_are_needed(plan.game, added)
    unfold plan.solves(plan.short(0), 0, added)
  }
}

pub proof fn a_bloc_may_join_or_not(plan: Plan, at: Int, members: u32, watched: u32) {
  require 0 <= at < plan.order.size, not is_member(members, plan.order[at])
  require plan.is_enough(at, members, plan.short(members), watched)

  spec bloc = plan.order[at]
  spec joined = members | only(bloc)
  claim plan.is_enough(at + 1, members, plan.short(members), watched)
  claim plan.is_enough(at + 1, joined, plan.short(joined), watched | only(at))

  later = plan.undecided(at + 1)
  unfold plan.is_enough(at, members, plan.short(members), watched)
  one_more_undecided(plan.order, at, plan.order.size)
  one_more_member(plan.game.counted, members, bloc)
  prove every added: u32 {
    if is_within(added, later) { is_within(added, plan.undecided(at)) }
  } by {
    union_keeps_within(added, later, only(bloc))
  }

  prove every added: u32 {
    if is_within(added, later) {
      is_minimal(plan.game, joined | added)
        == plan.solves(plan.short(joined), watched | only(at), added)
    }
  } by {
    surplus = plan.sum(added).minus(plan.short(joined))
    union_keeps_within(added, later, only(bloc))
    outsider_joins(added, later, bloc)
    one_more_member(plan.game.counted, added, bloc)
    prove joined | added == members | (added | only(bloc)) by bits
    prove surplus == plan.sum(added | only(bloc)).minus(plan.short(members))
    one_more_is_needed(plan.game.counted, added, bloc, surplus)
    one_more_is_needed(plan.weights(), watched, at, surplus)
    unfold plan.solves(plan.short(joined), watched | only(at), added)
    unfold plan.solves(plan.short(members), watched, added | only(bloc))
  }
}

// No solution for the kept levels can spare this one.
pub spec fn Plan.is_implied(self, at: Int, short: Held, kept: u32, level: Int) -> Bool {
  opaque

  0 <= level < @order.size and every added: u32 {
    if is_within(added, @undecided(at)) and @solves(short, kept, added) {
      not @sum(added).minus(short).reaches(exact(@weights()[level]))
    }
  }
}

pub proof fn implied_levels_need_no_watching(
  plan: Plan,
  at: Int,
  members: u32,
  short: Held,
  watched: u32,
  kept: u32,
) {
  require plan.is_enough(at, members, short, watched)
  require every level in 0..plan.order.size {
    if is_member(kept, level) {
      is_member(watched, level)
    } else {
      not is_member(watched, level) or plan.is_implied(at, short, kept, level)
    }
  }

  claim plan.is_enough(at, members, short, kept)

  prove every added: u32 {
    if is_within(added, plan.undecided(at)) {
      plan.solves(short, kept, added) == plan.solves(short, watched, added)
    }
  } by {
    prove every level, weight in plan.weights() {
      if plan.solves(short, kept, added) and plan.is_implied(at, short, kept, level) {
        not plan.sum(added).minus(short).reaches(exact(weight))
      }
    } by {
      unfold plan.is_implied(at, short, kept, level)
    }

    unfold plan.solves(short, kept, added)
    unfold plan.solves(short, watched, added)
  }
}

pub proof fn needing_a_bloc_implies_a_stronger(
  plan: Plan,
  at: Int,
  short: Held,
  kept: u32,
  settled: Int,
  weak: Int,
  strong: u32,
) {
  require 0 <= weak < plan.order.size, is_member(kept, weak), plan.are_settled(short, kept, settled)
  require all_outweigh(plan.weights(), strong, plan.weights()[weak], settled)
  claim every level in 0..plan.order.size {
    if is_member(strong, level) { plan.is_implied(at, short, kept, level) }
  }

  prove plan.is_implied(at, short, kept, weak) by {
    prove every added: u32 {
      if plan.solves(short, kept, added) {
        not plan.sum(added).minus(short).reaches(exact(plan.weights()[weak]))
      }
    } by {
      unfold plan.solves(short, kept, added)
    }
  }

  stronger_levels_are_implied_too(plan, at, short, kept, settled, weak, strong)
}

pub proof fn stronger_levels_are_implied_too(
  plan: Plan,
  at: Int,
  short: Held,
  kept: u32,
  settled: Int,
  weak: Int,
  strong: u32,
) {
  require 0 <= weak < plan.order.size, plan.is_implied(at, short, kept, weak)

  spec least = exact(plan.weights()[weak])

  require every tally in 0..3 {
    if is_member(settled, tally) { short.at(tally) + least.at(tally) <= 0 }
  }

  require all_outweigh(plan.weights(), strong, plan.weights()[weak], settled)

  claim every level in 0..plan.order.size {
    if is_member(strong, level) { plan.is_implied(at, short, kept, level) }
  } by {
    sparing_the_stronger_spares_the_weaker(
      plan.weights(),
      strong,
      level,
      plan.weights()[weak],
      settled,
    )
    unfold plan.is_implied(at, short, kept, weak)
    unfold plan.is_implied(at, short, kept, level)
  }
}

proof fn sparing_the_stronger_spares_the_weaker(
  weights: [Tallies],
  strong: u32,
  level: Int,
  least: Tallies,
  settled: Int,
) {
  require all_outweigh(weights, strong, least, settled),
    0 <= level < weights.size,
    is_member(strong, level)
  claim is_member(settled, 0) or weights[level].seats >= least.seats
  claim is_member(settled, 1) or weights[level].regions >= least.regions
  claim is_member(settled, 2) or weights[level].committees >= least.committees
}

pub proof fn some_bloc_is_added(plan: Plan, at: Int, added: u32) {
  require 0 <= at <= plan.order.size, added != 0, is_within(added, plan.undecided(at))
  claim any level in at..plan.order.size {
    is_member(added, plan.order[level]) and plan.sum(added).reaches(exact(plan.weights()[level]))
  }

  bloc = added.trailing_zeros()
  lowest_bit_is_a_member(added)
  prove is_member(plan.undecided(at), bloc) by bits
  set_has_its_blocs(plan.order[at..], bloc)
  leaving_subtracts(plan.game.counted, added, bloc)
  prove any level in at..plan.order.size { plan.order[level] == bloc }
}

pub proof fn outweighing_the_undecided_implies(
  plan: Plan,
  at: Int,
  short: Held,
  kept: u32,
  settled: Int,
  strong: u32,
  level: Int,
) {
  require 0 <= at <= plan.order.size, 0 <= level < plan.order.size, is_member(strong, level)
  require not Held {}.reaches(short),
    every tally in 0..3 {
      if is_member(settled, tally) { short.at(tally) <= 0 }
    }

  require every later in at..plan.order.size {
    all_outweigh(plan.weights(), strong, plan.weights()[later], settled)
  }

  claim plan.is_implied(at, short, kept, level)

  nobody_holds_nothing(plan.game.counted)
  prove every added: u32 {
    if is_within(added, plan.undecided(at)) and plan.solves(short, kept, added) {
      not plan.sum(added).minus(short).reaches(exact(plan.weights()[level]))
    }
  } by {
    unfold plan.solves(short, kept, added)
    some_bloc_is_added(plan, at, added)
    prove every later in at..plan.order.size {
      if is_member(added, plan.order[later])
          and plan.sum(added).reaches(exact(plan.weights()[later])) {
        not plan.sum(added).minus(short).reaches(exact(plan.weights()[level]))
      }
    } by {
      sparing_the_stronger_spares_the_weaker(
        plan.weights(),
        strong,
        level,
        plan.weights()[later],
        settled,
      )
    }
  }
}

pub proof fn a_winner_can_spare_any_addition(
  plan: Plan,
  at: Int,
  short: Held,
  watched: u32,
  added: u32,
) {
  require 0 <= at <= plan.order.size, Held {}.reaches(short), is_within(added, plan.undecided(at))
  claim plan.solves(short, watched, added)
    == (added == 0 and are_all_needed(plan.weights(), watched, Held {}.minus(short)))

  unfold plan.solves(short, watched, added)
  nobody_holds_nothing(plan.game.counted)
  if added != 0 { some_bloc_is_added(plan, at, added) }
}

pub proof fn settled_tallies_dont_matter(
  plan: Plan,
  at: Int,
  members: u32,
  short: Held,
  other: Held,
  watched: u32,
) {
  require plan.is_enough(at, members, short, watched)
  require every tally in 0..3 {
    short.at(tally) == other.at(tally)
      or (plan.is_settled(short, watched, tally) and plan.is_settled(other, watched, tally))
  }

  claim plan.is_enough(at, members, other, watched)

  prove every added: u32 {
    plan.solves(short, watched, added) == plan.solves(other, watched, added)
  } by {
    sum = plan.sum(added)
    prove every bloc, weight in plan.game.counted {
      if is_member(added, bloc) {
        sum.minus(short).reaches(exact(weight)) == sum.minus(other).reaches(exact(weight))
      }
    } by {
      leaving_subtracts(plan.game.counted, added, bloc)
    }

    prove every level, weight in plan.weights() {
      if is_member(watched, level) {
        sum.minus(short).reaches(exact(weight)) == sum.minus(other).reaches(exact(weight))
      }
    }

    unfold plan.solves(short, watched, added)
    unfold plan.solves(other, watched, added)
  }
}
