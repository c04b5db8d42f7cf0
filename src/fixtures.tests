// What the tests of several modules share. The slow model is kept apart, in model.tests.
import ./game { Game }
import ./model { Vote }
import ./senate { Rule }

pub fn game_of(vote: Vote) -> Game {
  Game(vote.weights, vote.thresholds) else panic("the test's numbers fit")
}

pub fn bloc_lines(count: Size) -> Text { List.filled_by(count, i => "bloc B{i}: 1 1 1\n").join("") }

// Changes that follow this start at line 6.
pub const proposal =
  "bloc A: 1 0 2\nbloc Ré: 2 1 0\nbloc C: 4 3 1\nrule now: 1/2 0 0\nrule next: 1/2 0 0\n"

// The rule's senate, with each bloc as its line would give it.
pub fn blocs_of(rule: Rule) -> List<Text> {
  List.filled_by(rule.senate.names.size, bloc => {
    weight = rule.senate.weights[bloc]
    "{rule.senate.names[bloc]}: {weight.seats} {weight.regions} {weight.committees}"
  })
}

// Pieces of names, which look like a list's own marks.
pub table Piece | text: Str {
  letter        | "a"
  accented      | "é"
  space         | " "
  plus          | "+"
  joint         | " + "
  quote         | `"`
  nobody        | "(no blocs at all)"
}
