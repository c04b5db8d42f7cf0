// Works out a rule's own senate from the changes under it.
part of senate

type Change = set(name: Text, Tallies)
type ChangeLine { change: Change, line_number: Int }

// What becomes of a bloc that has a `bloc` line.
type Fate = unchanged | becomes(name: Text, Tallies)

// The changes that one rule has made so far. None of them depends on another, since a bloc can be
// named only once.
type Draft {
  start: read Senate,
  // The position of each of the starting blocs, by its name's key.
  positions: read Map<Text, Size>,
  fates: List<Fate>,
}

fn Senate.after_changes(self, positions: Map<Text, Size>, rule: RuleLine) -> Senate {
  var draft = Draft { start: self, positions, fates: List.filled(@names.size, Fate.unchanged) }
  for line in rule.changes {
    draft.apply(line.change) catch problem {
      fail Refusal { problem, line_number: line.line_number }
    }
  }

  draft.finish()
}

fn Draft.apply(edit self, change: Change) {
  match change {
    :set(name, weight) => {
      bloc = @find_unchanged(name)
      @fates[bloc] = :becomes(@start.names[bloc], weight)
    }
  }
}

fn Draft.find_unchanged(self, name: Str) -> Size {
  bloc = @positions.get(unicode.name_key(name)) else fail Problem.unknown_bloc
  if @fates[bloc] is not :unchanged { fail Problem.named_twice }
  bloc
}

fn Draft.finish(self) -> Senate {
  var blocs = List<(Text, Tallies)>()
  for bloc, fate in @fates {
    match fate {
      :unchanged => blocs.push((@start.names[bloc], @start.weights[bloc]))
      :becomes(name, weight) => blocs.push((name, weight))
    }
  }

  Senate { names: blocs.map(((name, _)) => name), weights: blocs.map(((_, weight)) => weight) }
}
