// The text that the command prints.
part proofs/report

import unicode
import ./chosen { Scope }
import ./coalitions { Coalition }
import ./listing { as_listed, nobody }
import ./minimal { Minimal }
import ./pairing { Pairing, pair_up }
import ./percent { Fraction }
import ./power { Power }
import ./proofs/counting { never_decisive_means_powerless }
import ./senate { Rule, all_start_from_the_first }
import ./tallies { Tally }
import ./voting { changes_no_outcome, count_decisive, is_member, wins_with_nobody_to_spare }

pub fn rule_summary(rule: Rule, power: Power) -> Text {
  proved require power.is_exact(rule.senate.weights, rule.thresholds)

  coalition_count = 1 << rule.senate.names.size
  """
    Rule "{rule.name}" needs {in_words(rule)}.
    Winning coalitions: {power.winning.with_commas()} of {coalition_count.with_commas()}

    {power_table(rule, power)}
    """
}

pub fn minimal_heading(rule: Rule, scope: Scope, found: Minimal) -> Text {
  proved require found.count == scope.count(rule)

  listed = found.smallest.size
  note = if 0 < listed < found.count {
    " (the first {listed.with_commas()}, smallest first)"
  } else {
    ""
  }

  count = "{found.count.with_commas()}{note}"
  match scope {
    :all => "Minimal winning coalitions: {count}\n"
    :with_bloc(bloc) =>
      "Minimal winning coalitions with {as_listed(rule.senate.names[bloc])}: {count}\n"
    :absent(name) => "Minimal winning coalitions with {as_listed(name)}: absent\n"
  }
}

// The members' names in the senate's order, from this bloc on, with a plus between each two.
spec fn names_from(names: [Text], coalition: Coalition, bloc: Int) -> [u8] {
  decreases names.size - bloc

  if bloc < 0 or bloc >= names.size { return [] }
  later = names_from(names, coalition, bloc + 1)
  if not is_member(coalition, bloc) { return later }
  is_last = coalition < 2 << bloc
  if is_last { names[bloc].bytes } else { names[bloc].bytes + " + ".bytes + later }
}

spec fn line_for(names: [Text], coalition: Coalition) -> [u8] {
  members = if coalition == 0 { "(no blocs at all)".bytes } else { names_from(names, coalition, 0) }
  "  ".bytes + members + "\n".bytes
}

pub fn coalition_lines(rule: Rule, coalitions: [Coalition]) -> Text {
  proved require every coalition in coalitions {
    wins_with_nobody_to_spare(rule.senate.weights, rule.thresholds, coalition)
  }

  claim result.bytes
    == coalitions.flat_map(its => line_for(rule.senate.names.map(name => as_listed(name)), its))

  names = rule.senate.names.map(name => as_listed(name))
  var lines = ""
  for done, coalition in coalitions {
    invariant lines.bytes == coalitions[..done].flat_map(its => line_for(names, its))

    add_line(edit lines, names, coalition)
  }

  lines
}

inline fn add_line(edit lines: Text, names: [Text], coalition: Coalition) {
  claim lines.bytes == (old lines).bytes + line_for(names, coalition)

  lines.add("  ")
  if coalition == 0 { lines.add(nobody) }
  spec whole = lines.bytes + names_from(names, coalition, 0)
  var left = coalition
  proof outsiders_are_skipped(names, coalition, 0, left.trailing_zeros())
  while left != 0 {
    invariant left == 0 or is_rest_of(coalition, left)
    invariant lines.bytes + names_from(names, coalition, left.trailing_zeros()) == whole

    bloc = left.trailing_zeros()
    lines.add(names[bloc])
    proof the_lowest_is_named_next(coalition, left)
    left &= left - 1
    if left != 0 { lines.add(" + ") }
    proof outsiders_are_skipped(names, coalition, bloc + 1, left.trailing_zeros())
  }

  lines.push('\n')
}

// Each Power is for the rule in the same position.
pub spec fn are_for_the_rules(rules: [Rule], powers: [Power]) -> Bool {
  powers.size <= rules.size and every at, power in powers {
    power.is_exact(rules[at].senate.weights, rules[at].thresholds)
  }
}

// Compares one of the rules with the first.
pub fn comparison(rules: [Rule], powers: [Power], to: Size) -> Text {
  proved require are_for_the_rules(rules, powers) and all_start_from_the_first(rules)

  var rows: List<List<Text>> = [["Bloc", "Before", "After", "Shift in points"]]
  senate = rules[to].senate
  for pairing in pair_up(senate.successors, senate.names.size) {
    rows.push(comparison_row(rules, powers, to, pairing))
  }

  """
    How power shifts from "{rules[0].name}" to "{rules[to].name}":

    {unicode.format_table(rows, [:left, :right, :right, :right])}
    """
}

spec fn shows_no_power(cell: Str) -> Bool { cell == "absent" or cell == "powerless" }

fn comparison_row(rules: [Rule], powers: [Power], to: Size, pairing: Pairing) -> List<Text> {
  proved require are_for_the_rules(rules, powers)
  claim result.size == 4
  claim result[0]
    == if pairing.after is some(bloc) {
      rules[to].senate.names[bloc]
    } else {
      rules[0].senate.names[pairing.before[0]]
    }

  claim (result[1] == "absent") == pairing.before.is_empty()
  claim (result[2] == "absent") == (pairing.after is none)
  claim shows_no_power(result[1]) == every bloc in pairing.before {
    changes_no_outcome(rules[0].senate.weights, rules[0].thresholds, bloc)
  }

  claim if pairing.after is some(bloc) {
    (result[2] == "powerless")
      == changes_no_outcome(rules[to].senate.weights, rules[to].thresholds, bloc)
  }

  // Before is the exact sum of the members' power, and is rounded only once.
  claim if not shows_no_power(result[1]) {
    result[1]
      == Fraction(pairing.before.sum(bloc => powers[0].decisive[bloc]), powers[0].decisive.sum())
        .percent()
  }

  // A shift runs from Before to After, and not the other way.
  claim if shows_no_power(result[2]) { not result[3].starts_with("up") }
  claim if shows_no_power(result[1]) {
    result[3].starts_with("up") == not shows_no_power(result[2])
  }

  proof if to < powers.size {
    only_the_powerless_have_no_count(rules[0], powers[0])
    only_the_powerless_have_no_count(rules[to], powers[to])
  }

  before = pairing.before.sum(bloc => powers[0].decisive[bloc])
  (name, after) = if pairing.after is some(bloc) {
    (rules[to].senate.names[bloc], powers[to].decisive[bloc])
  } else {
    (rules[0].senate.names[pairing.before[0]], 0)
  }

  [
    name,
    if pairing.before.is_empty() { "absent" } else { power_text(powers[0], before) },
    if pairing.after is none { "absent" } else { power_text(powers[to], after) },
    percent.shift(power_index(powers[0], before), power_index(powers[to], after)),
  ]
}

fn in_words(rule: Rule) -> Text {
  "{needed(rule, 0, "seat")}, {needed(rule, 1, "region")} and {needed(rule, 2, "committee")}"
}

fn needed(rule: Rule, tally: Tally, noun: Str) -> Text {
  threshold = counted(rule.thresholds.at(tally), noun)
  :share(asked) = rule.needs[tally] else return threshold
  totals = tallies.total(rule.senate.weights) else panic("the totals fit in the word")
  more_than = if asked.must_exceed { "more than " } else { "" }
  "{threshold} ({more_than}{asked.written} of {totals.at(tally).with_commas()})"
}

fn counted(count: Int, noun: Str) -> Text {
  "{count.with_commas()} {noun}{if count == 1 { "" } else { "s" }}"
}

fn power_table(rule: Rule, power: Power) -> Text {
  proved require power.is_exact(rule.senate.weights, rule.thresholds)

  var rows: List<List<Text>> = [
    ["Bloc", "Seats", "Regions", "Committees", "Decisive", "How often", "Power"],
  ]

  for bloc in 0..rule.senate.names.size { rows.push(power_row(rule, power, bloc)) }
  unicode.format_table(rows, [:left, :right, :right, :right, :right, :right, :right])
}

fn power_row(rule: Rule, power: Power, bloc: Size) -> List<Text> {
  proved require power.is_exact(rule.senate.weights, rule.thresholds)
    and bloc < rule.senate.names.size
  claim result.size == 7 and result[0] == rule.senate.names[bloc]
  claim result[4] == decimal_with_commas(count_decisive(rule.senate.weights, rule.thresholds, bloc))
  claim (result[5] == "0.00%") == changes_no_outcome(rule.senate.weights, rule.thresholds, bloc)
  claim (result[6] == "powerless") == changes_no_outcome(rule.senate.weights, rule.thresholds, bloc)

  proof never_decisive_means_powerless(rule.senate.weights, rule.thresholds, bloc)
  coalitions_with_a_bloc = 1 << (rule.senate.names.size - 1)
  weight = rule.senate.weights[bloc]
  [
    rule.senate.names[bloc],
    weight.seats.with_commas(),
    weight.regions.with_commas(),
    weight.committees.with_commas(),
    power.decisive[bloc].with_commas(),
    Fraction(power.decisive[bloc], coalitions_with_a_bloc).percent(),
    power_text(power, power.decisive[bloc]),
  ]
}

fn power_text(power: Power, count: Int) -> Text {
  claim (result == "powerless") == (count == 0)

  if count == 0 { "powerless" } else { power_index(power, count).percent() }
}

// A count's share of all the blocs' decisive coalitions, which is its Banzhaf index. If no bloc is
// ever decisive, each has a share of 0.
fn power_index(power: Power, count: Int) -> Fraction {
  if count == 0 { Fraction(0, 1) } else { Fraction(count, power.decisive.sum()) }
}
