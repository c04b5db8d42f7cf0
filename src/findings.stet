// Works out all that the report says about one rule.
import parallel
import ./chosen { Chosen, Scope }
import ./game { Game }
import ./minimal { Minimal }
import ./power { Power }
import ./report
import ./senate { Rule }
import ./voting { is_member, wins_with_nobody_to_spare }

// The summary is written here, so that several rules' tables are laid out at the same time.
pub data Findings { power: Power, summary: Text, scope: Scope, minimal: Minimal }

pub fn examine(rule: Rule, chosen: Chosen?, list_size: Size) -> Findings {
  claim result.power.is_exact(rule.senate.weights, rule.thresholds)
  claim (result.scope is :all) == (chosen is none)
  claim result.minimal.count == result.scope.count(rule)
  claim result.minimal.smallest.size == min(result.minimal.count, list_size)
  claim every coalition in result.minimal.smallest {
    wins_with_nobody_to_spare(rule.senate.weights, rule.thresholds, coalition)
      and if result.scope is :with_bloc(bloc) { is_member(coalition, bloc) } else { true }
  }

  game = rule.game()
  scope = chosen?.scope_in(rule.senate) else Scope.all
  (found, measured) =
    parallel.both_complete(() => find_minimal(game, scope, list_size), () => power.measure(game))
  Findings { summary: report.rule_summary(rule, measured), power: measured, scope, minimal: found }
}

// The search takes only a position, and isn't run for a bloc that's absent.
fn find_minimal(game: Game, scope: Scope, list_size: Size) -> Minimal {
  match scope {
    :all => minimal.find(game, none, list_size)
    :with_bloc(bloc) => minimal.find(game, bloc, list_size)
    :absent(_) => Minimal { count: 0, smallest: [] }
  }
}
