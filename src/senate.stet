// A senate, and the rules that it votes under. reading.stet makes them from the input.
import ./coalitions { max_blocs }
import ./game { Game }
import ./pairing { are_below }
import ./share { Share }
import ./tallies { Amount, Tallies }
import ./voting { held_by_all }

// The blocs that vote under a rule, in the order of their lines.
pub type Senate {
  pub readonly names: List<Text>,
  pub readonly weights: List<Tallies>,
  // For each `bloc` line, the position of what its bloc has become, or none if it was dropped.
  pub readonly successors: List<Size?>,
}
  claim 1 <= @weights.size <= max_blocs and @names.size == @weights.size
  claim are_below(@successors, @names.size)

pub fn Senate.new(
  take names: List<Text>,
  take weights: List<Tallies>,
  take successors: List<Size?>,
) -> Senate {
  proved require 1 <= weights.size <= max_blocs and names.size == weights.size
  proved require are_below(successors, names.size)

  Senate { names, weights, successors }
}

// A threshold as a rule's line gives it. The box keeps a file of very many plain rules small.
pub type Need = number(Amount) | share(Box<Share>)

spec fn Need.is_met(self, held: Int, total: Int) -> Bool {
  match self {
    :number(number) => held >= number
    :share(share) => share.is_met(held, total)
  }
}

// Returns none if it's too large to be an Amount.
fn Need.threshold(self, total: Amount) -> Amount? {
  match self {
    :number(number) => number
    :share(share) => Amount.of(share.threshold(total))
  }
}

// Rules that have the same senate share it, since a file may have very many.
pub type Rule {
  pub readonly name: Text,
  pub readonly senate: Frozen<Senate>,
  pub readonly needs: [Need; 3],
  pub readonly thresholds: Tallies,
}
  // Each threshold is the least number that meets its need, in the rule's own senate.
  claim every tally in 0..3 {
    total = held_by_all(@senate.weights).at(tally)
    @needs[tally].is_met(@thresholds.at(tally), total)
      and not @needs[tally].is_met(@thresholds.at(tally) - 1, total)
  }

// Returns none if the tallies don't fit in one word.
pub fn Rule.new(name: Str, take senate: Frozen<Senate>, take needs: [Need; 3]) -> Rule? {
  totals = try tallies.total(senate.weights)
  thresholds = Tallies {
    seats: try needs[0].threshold(totals.seats),
    regions: try needs[1].threshold(totals.regions),
    committees: try needs[2].threshold(totals.committees),
  }

  if Game(senate.weights, thresholds) is none { return none }
  Rule { name, senate, needs, thresholds }
}

pub fn Rule.game(self) -> Game {
  claim result.weights == @senate.weights and result.thresholds == @thresholds

  Game(@senate.weights, @thresholds) else panic("Rule.new refuses a rule that doesn't fit")
}

// Each rule says what becomes of every one of the first rule's blocs.
pub spec fn all_start_from_the_first(rules: [Rule]) -> Bool {
  every rule in rules { rule.senate.successors.size == rules[0].senate.names.size }
}
