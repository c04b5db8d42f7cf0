// Follows the bloc that --with names through each rule's senate. It takes three shapes:
//
// - `Chosen?` is for the whole run, and is none without --with. It can't be just a position, since
//   a rule's changes may move the bloc, merge it or leave it out.
// - `Scope` is what that comes to under one rule. The list's heading has a form for each case.
// - `member: Size?` is the position that minimal.stet searches from. It has no case for an absent
//   bloc, which needs no search, so the search and its proofs know nothing of names or changes.
import unicode
import ./senate { Rule, Senate }
import ./voting { count_minimal }

pub type Chosen {
  // As it's spelled in the first table that has it.
  name: Text,
  key: Text,
  // Its position among the `bloc` lines, or none if it only comes from a rule's changes.
  start: Size?,
}

// Which of a rule's minimal winning coalitions are counted and listed.
pub type Scope =
  | all                 // There's no --with.
  | with_bloc(Size)     // The bloc, or the one that it was merged into, is at this position.
  | absent(name: Text)  // This rule's senate lacks it.

pub spec fn Scope.count(self, rule: Rule) -> Int {
  match self {
    :all => count_minimal(rule.senate.weights, rule.thresholds, none)
    :with_bloc(bloc) => count_minimal(rule.senate.weights, rule.thresholds, bloc)
    :absent(_) => 0
  }
}

// Returns none if no rule's table has the name.
pub fn Chosen.new(rules: [Rule], name: Str) -> Chosen? {
  key = unicode.name_key(name)
  for at, rule in rules {
    bloc = find_named(rule.senate, key) else continue
    return Chosen { name: rule.senate.names[bloc], key, start: if at == 0 { bloc } else { none } }
  }

  none
}

pub fn Chosen.scope_in(self, senate: Senate) -> Scope {
  position = if @start is some(bloc) { senate.successors[bloc] } else { find_named(senate, @key) }
  if position is some(bloc) { :with_bloc(bloc) } else { :absent(@name) }
}

fn find_named(senate: Senate, key: Str) -> Size? {
  senate.names.find_where(name => unicode.name_key(name) == key)
}
