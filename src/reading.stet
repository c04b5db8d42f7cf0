// Reads the whole input into rules, and checks all that takes more than one line to see.
import unicode
import ./changes { ChangeLine }
import ./coalitions { max_blocs }
import ./entry
import ./game { Game }
import ./refusal { Problem, Refusal }
import ./senate { Need, Rule, Senate, all_start_from_the_first }
import ./tallies { Tallies }

const byte_order_mark = "\u{feff}"

type BlocLine { name: Text, weight: Tallies, line_number: Int }
type RuleLine { name: Text, needs: [Need; 3], line_number: Int, changes: List<ChangeLine> = [] }

pub fn parse(input: [u8]) -> List<Rule> {
  claim if succeeds { all_start_from_the_first(result) }

  var blocs = List<BlocLine>(), rules = List<RuleLine>(), line_number = 0
  var positions = Map<Text, Size>(), rule_names = Set<Text>()
  for line in (input.strip_prefix(byte_order_mark) else input).split('\n') {
    line_number += 1
    {
      parsed = entry.parse(line) else continue
      match take parsed {
        :bloc(name, weight) => {
          key = unicode.name_key(name)
          if positions.has(key) { fail Problem.repeated_name }
          if blocs.size == max_blocs { fail Problem.too_many_blocs }
          positions[key] = blocs.size
          blocs.push(BlocLine { name, weight, line_number })
        }
        :rule(name, needs) => {
          if not rule_names.add(unicode.name_key(name)) { fail Problem.repeated_name }
          rules.push(RuleLine { name, needs, line_number })
        }
        :change(_) if rules.size < 2 => fail Problem.early_change
        :change(change) => rules[rules.size - 1].changes.push(ChangeLine { change, line_number })
      }
    } catch problem {
      fail Refusal { problem, line_number }
    }
  }

  if blocs.is_empty() { fail Refusal { problem: :no_blocs, line_number: none } }
  if rules.is_empty() { fail Refusal { problem: :no_rules, line_number: none } }
  settle(rules, Frozen.of(starting_senate(blocs)), positions)
}

// If the blocs don't fit in the word, the first that's too much is blamed.
fn starting_senate(blocs: [BlocLine]) -> Senate {
  proved require 1 <= blocs.size <= max_blocs
  claim if succeeds { result.successors.size == result.names.size }

  weights = blocs.map(bloc => bloc.weight)
  for at, bloc in blocs {
    if Game(weights[..at + 1], Tallies(0, 0, 0)) is none {
      fail Refusal { problem: :too_wide, line_number: bloc.line_number }
    }
  }

  Senate(blocs.map(bloc => bloc.name), weights, List.filled_by(blocs.size, bloc => some(bloc)))
}

// Gives each rule its own senate and thresholds.
fn settle(lines: [RuleLine], start: Frozen<Senate>, positions: Map<Text, Size>) -> List<Rule> {
  proved require start.successors.size == start.names.size
  proved require lines.is_empty() or lines[0].changes.is_empty()
  claim if succeeds { all_start_from_the_first(result) }

  var rules = List<Rule>()
  for line in lines {
    senate = if line.changes.is_empty() {
      start
    } else {
      Frozen.of(changes.senate_after(line.changes, start, positions, line.line_number))
    }

    rule = Rule(line.name, senate, line.needs)
      else fail Refusal { problem: :too_wide, line_number: line.line_number }
    rules.push(rule)
  }

  rules
}
