// Reads a senate's blocs and rules. Each line gives seats, regions and committees:
//
//     # A comment
//     bloc Hill Farmers: 30 2 1
//     rule current: 51 0 0
//     rule reform: 55% >1/2 0
//     set Hill Farmers: 35 2 1
import unicode
import ./changes { Change, ChangeLine }
import ./coalitions { max_blocs }
import ./game { Game }
import ./listing { names_in }
import ./naming
import ./pairing { are_below }
import ./refusal { Problem, Refusal }
import ./share { Share }
import ./tallies { Amount, Tallies }
import ./values { parse_needs, parse_weight }
import ./voting { held_by_all }

const byte_order_mark = "\u{feff}"

// The blocs that vote under a rule, in the order of their lines.
pub type Senate {
  pub readonly names: List<Text>,
  pub readonly weights: List<Tallies>,
  // For each `bloc` line, the position of what its bloc has become, or none if it was dropped.
  pub readonly successors: List<Size?>,
}
  claim 1 <= @weights.size <= max_blocs and @names.size == @weights.size
  claim are_below(@successors, @names.size)

pub fn Senate.new(
  take names: List<Text>,
  take weights: List<Tallies>,
  take successors: List<Size?>,
) -> Senate {
  proved require 1 <= weights.size <= max_blocs and names.size == weights.size
  proved require are_below(successors, names.size)

  Senate { names, weights, successors }
}

// A threshold as a rule's line gives it. The box keeps a file of very many plain rules small.
pub type Need = number(Amount) | share(Box<Share>)

spec fn Need.is_met(self, held: Int, total: Int) -> Bool {
  match self {
    :number(number) => held >= number
    :share(share) => share.is_met(held, total)
  }
}

// Returns none if it's too large to be an Amount.
fn Need.threshold(self, total: Amount) -> Amount? {
  match self {
    :number(number) => number
    :share(share) => Amount.of(share.threshold(total))
  }
}

// Rules that have the same senate share it, since a file may have very many.
pub type Rule {
  pub readonly name: Text,
  pub readonly senate: Frozen<Senate>,
  pub readonly needs: [Need; 3],
  pub readonly thresholds: Tallies,
}
  // Each threshold is the least number that meets its need, in the rule's own senate.
  claim every tally in 0..3 {
    total = held_by_all(@senate.weights).at(tally)
    @needs[tally].is_met(@thresholds.at(tally), total)
      and not @needs[tally].is_met(@thresholds.at(tally) - 1, total)
  }

// Returns none if the tallies don't fit in one word.
fn Rule.new(name: Str, take senate: Frozen<Senate>, take needs: [Need; 3]) -> Rule? {
  totals = try tallies.total(senate.weights)
  thresholds = Tallies {
    seats: try needs[0].threshold(totals.seats),
    regions: try needs[1].threshold(totals.regions),
    committees: try needs[2].threshold(totals.committees),
  }

  if Game(senate.weights, thresholds) is none { return none }
  Rule { name, senate, needs, thresholds }
}

pub fn Rule.game(self) -> Game {
  claim result.weights == @senate.weights and result.thresholds == @thresholds

  Game(@senate.weights, @thresholds) else panic("parse refuses a rule that doesn't fit")
}

type Kind = bloc | rule | set | admit
type Entry = bloc(BlocLine) | rule(RuleLine) | change(Change)
type BlocLine { name: Text, weight: Tallies, line_number: Int }
type RuleLine { name: Text, needs: [Need; 3], line_number: Int, changes: List<ChangeLine> = [] }

// Each rule says what becomes of every one of the first rule's blocs.
pub spec fn all_start_from_the_first(rules: [Rule]) -> Bool {
  every rule in rules { rule.senate.successors.size == rules[0].senate.names.size }
}

pub fn parse(input: [u8]) -> List<Rule> {
  claim if succeeds { all_start_from_the_first(result) }

  var blocs = List<BlocLine>(), rules = List<RuleLine>(), line_number = 0
  var positions = Map<Text, Size>(), rule_names = Set<Text>()
  for line in (input.strip_prefix(byte_order_mark) else input).split('\n') {
    line_number += 1
    {
      entry = parse_line(line, line_number) else continue
      match take entry {
        :bloc(bloc) => {
          key = unicode.name_key(bloc.name)
          if positions.has(key) { fail Problem.repeated_name }
          if blocs.size == max_blocs { fail Problem.too_many_blocs }
          positions[key] = blocs.size
          blocs.push(bloc)
        }
        :rule(rule) => {
          if not rule_names.add(unicode.name_key(rule.name)) { fail Problem.repeated_name }
          rules.push(rule)
        }
        :change(_) if rules.size < 2 => fail Problem.early_change
        :change(change) => rules[rules.size - 1].changes.push(ChangeLine { change, line_number })
      }
    } catch problem {
      fail Refusal { problem, line_number }
    }
  }

  if blocs.is_empty() { fail Refusal { problem: :no_blocs, line_number: none } }
  if rules.is_empty() { fail Refusal { problem: :no_rules, line_number: none } }
  weights = blocs.map(bloc => bloc.weight)
  for at, bloc in blocs {
    if Game(weights[..at + 1], Tallies(0, 0, 0)) is none {
      fail Refusal { problem: :too_wide, line_number: bloc.line_number }
    }
  }

  start = Frozen.of(Senate {
    names: blocs.map(bloc => bloc.name),
    weights,
    successors: List.filled_by(blocs.size, bloc => some(bloc)),
  })

  settle(rules, start, positions)
}

// Gives each rule its own senate and thresholds.
fn settle(lines: [RuleLine], start: Frozen<Senate>, positions: Map<Text, Size>) -> List<Rule> {
  proved require start.successors.size == start.names.size
  proved require lines.is_empty() or lines[0].changes.is_empty()
  claim if succeeds { all_start_from_the_first(result) }

  var rules = List<Rule>()
  for line in lines {
    senate = if line.changes.is_empty() {
      start
    } else {
      Frozen.of(changes.senate_after(line.changes, start, positions, line.line_number))
    }

    rule = Rule(line.name, senate, line.needs)
      else fail Refusal { problem: :too_wide, line_number: line.line_number }
    rules.push(rule)
  }

  rules
}

// Returns none for a blank line or a comment.
fn parse_line(bytes: [u8], line_number: Int) -> Entry? {
  line = unicode.trim(bytes.utf8() else fail Problem.not_utf8)

  // An editor may show what follows such a break as its own line, so a comment mustn't hide it.
  for char in line.chars {
    if is_line_break(char) { fail Problem.odd_line_break(char) }
  }

  if line.is_empty() or line.starts_with("#") { return none }

  // These two have no values, so a colon is just part of a name.
  if after_keyword(line, "drop") is some(dropped) {
    if dropped.is_empty() { fail Problem.nobody_to_drop }
    return :change(:drop(dropped))
  }

  if after_keyword(line, "merge") is some(list) {
    members = names_in(list) else fail Problem.bad_members
    if members.size < 2 { fail Problem.too_few_members }
    return :change(:merge(members))
  }

  (heading, some(values)) = line.cut_last(':') else fail Problem.unknown_line
  keyword = heading.words().first() else fail Problem.unknown_line
  kind = Kind.from_name(keyword) else fail Problem.unknown_line
  name = unicode.trim(heading.trim_prefix(keyword))
  naming.validate(name)

  match kind {
    :bloc => :bloc(BlocLine { name, weight: parse_weight(values), line_number })
    :rule => :rule(RuleLine { name, needs: parse_needs(values), line_number })
    :set => :change(:set(name, parse_weight(values)))
    :admit => :change(:admit(name, parse_weight(values)))
  }
}

fn after_keyword(line: Str, keyword: Str) -> Str? {
  if line.words().first() == keyword { unicode.trim(line.trim_prefix(keyword)) } else { none }
}

fn is_line_break(char: Char) -> Bool { char is '\n'..='\r' | '\u{85}' | '\u{2028}' | '\u{2029}' }
