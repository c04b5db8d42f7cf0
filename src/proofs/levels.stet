// Why the largest few amounts of a tally limit what any few blocs hold.
part of levels

import ./subsets { a_subset_has_the_bloc_or_not, only }

// The amounts are in falling order, and no coalition of these blocs has more than the first few.
spec fn are_largest_first(
  amounts: [Amount],
  weights: [Tallies],
  blocs: Coalition,
  tally: Int,
) -> Bool {
  opaque

  amounts.size == blocs.count_ones()
    and amounts.sum() == held(weights, blocs).at(tally)
    and (every j, amount in amounts {
      every i in 0..j { amounts[i] >= amount }
    })
    and every part: Coalition {
      if is_within(part, blocs) {
        part.count_ones() <= amounts.size
          and held(weights, part).at(tally) <= first_sum(amounts, part.count_ones())
      }
    }
}

spec fn first_sum(amounts: [Amount], count: Int) -> Int {
  opaque

  amounts[..min(max(count, 0), amounts.size)].sum()
}

spec fn first_sums(largest: [List<Amount>; 3], count: Int) -> Held {
  Held {
    seats: first_sum(largest[0], count),
    regions: first_sum(largest[1], count),
    committees: first_sum(largest[2], count),
  }
}

proof fn no_blocs_have_no_amounts(weights: [Tallies], tally: Int) {
  claim are_largest_first([], weights, 0, tally)

  nobody_holds_nothing(weights)
}

proof fn inserting_keeps_the_limits(
  was: [Amount],
  now: [Amount],
  at: Int,
  weights: [Tallies],
  blocs: Coalition,
  bloc: Int,
  tally: Tally,
) {
  require 0 <= bloc < weights.size <= 30,
    not is_member(blocs, bloc),
    are_largest_first(was, weights, blocs, tally)

  spec amount = weights[bloc].at(tally)

  require 0 <= at <= was.size, now == was[..at] + [amount] + was[at..]
  require at == 0 or was[at - 1] > amount, at == was.size or was[at] <= amount

  claim are_largest_first(now, weights, blocs | only(bloc), tally)

  unfold are_largest_first(was, weights, blocs, tally)
  unfold are_largest_first(now, weights, blocs | only(bloc), tally)
  one_more_member(weights, blocs, bloc)
  prove every i, other in was {
    if i < at { other >= amount } else { other <= amount }
  }

  prove every j, other in now {
    every i in 0..j { now[i] >= other }
  }

  prove now.sum() == was.sum() + amount
  prove every part: Coalition {
    if is_within(part, blocs | only(bloc)) {
      part.count_ones() <= now.size
        and held(weights, part).at(tally) <= first_sum(now, part.count_ones())
    }
  } by {
    a_subset_has_the_bloc_or_not(part, blocs, bloc)
    one_more_member(weights, part & ~only(bloc), bloc)
    inserting_raises_first_sums(was, now, at, amount, (part & ~only(bloc)).count_ones())
  }
}

proof fn inserting_raises_first_sums(
  was: [Amount],
  now: [Amount],
  at: Int,
  amount: Amount,
  count: Int,
) {
  require 0 <= at <= was.size, now == was[..at] + [amount] + was[at..], 0 <= count <= was.size
  require every i, other in was {
    if i < at { other >= amount } else { other <= amount }
  }

  claim first_sum(now, count) >= first_sum(was, count)
  claim first_sum(now, count + 1) >= first_sum(was, count) + amount

  inserting_shifts_first_sums(was, now, at, amount, count)
  inserting_shifts_first_sums(was, now, at, amount, count + 1)
  if count > 0 { one_more_amount(was, count - 1) }
  if count < was.size { one_more_amount(was, count) }
}

proof fn inserting_shifts_first_sums(
  was: [Amount],
  now: [Amount],
  at: Int,
  amount: Amount,
  count: Int,
) {
  require 0 <= at <= was.size, now == was[..at] + [amount] + was[at..], 0 <= count <= now.size
  decreases count
  claim first_sum(now, count)
    == if count <= at { first_sum(was, count) } else { first_sum(was, count - 1) + amount }

  if count > 0 {
    inserting_shifts_first_sums(was, now, at, amount, count - 1)
    one_more_amount(now, count - 1)
    if count <= at { one_more_amount(was, count - 1) }
    if count > at + 1 { one_more_amount(was, count - 2) }
  }
}

proof fn one_more_amount(amounts: [Amount], count: Int) {
  require 0 <= count < amounts.size
  claim first_sum(amounts, count + 1) == first_sum(amounts, count) + amounts[count]
}

proof fn few_hold_little(
  amounts: [Amount],
  weights: [Tallies],
  blocs: Coalition,
  tally: Int,
  part: Coalition,
  count: Int,
) {
  require are_largest_first(amounts, weights, blocs, tally), is_within(part, blocs)
  require min(part.count_ones(), blocs.count_ones()) <= count
  claim held(weights, part).at(tally) <= first_sum(amounts, count) <= held(weights, blocs).at(tally)

  unfold are_largest_first(amounts, weights, blocs, tally)
  unfold first_sum(amounts, count)
  unfold first_sum(amounts, part.count_ones())
}
