// Works out a rule's own senate from the changes under it.
import unicode
import ./coalitions { max_blocs }
import ./listing { as_listed }
import ./naming
import ./pairing { are_below }
import ./refusal { Problem, Refusal }
import ./senate { Senate }
import ./tallies { Tallies }

pub type Change =
  | set(name: Text, Tallies)
  | admit(name: Text, Tallies)
  | drop(name: Text)
  | merge(members: List<Text>)

pub data ChangeLine { change: Change, line_number: Int }

// What becomes of a bloc that has a `bloc` line.
type Fate = unchanged | becomes(name: Text, Tallies) | dropped | joins(earliest: Size)

// The changes that one rule has made so far. None of them depends on another, since a bloc can be
// named only once.
type Draft {
  start: read Senate,
  // The position of each of the starting blocs, by its name's key.
  positions: read Map<Text, Size>,
  fates: List<Fate>,
  admitted: List<(Text, Tallies)> = [],
  // The keys of the names that the changes have brought in.
  new_names: Set<Text> = Set(),
}

// A mistake in one change is blamed on its line, and one in the finished senate on the rule's.
pub fn senate_after(
  lines: [ChangeLine],
  start: Senate,
  positions: Map<Text, Size>,
  rule_line_number: Int,
) -> Senate {
  claim if succeeds { result.successors.size == start.names.size }

  var draft = Draft { start, positions, fates: List.filled(start.names.size, Fate.unchanged) }
  for line in lines {
    draft.apply(line.change) catch problem {
      fail Refusal { problem, line_number: line.line_number }
    }
  }

  draft.finish() catch problem { fail Refusal { problem, line_number: rule_line_number } }
}

fn Draft.apply(edit self, change: Change) {
  match change {
    :set(name, weight) => {
      bloc = @find_unchanged(name)
      @fates[bloc] = :becomes(@start.names[bloc], weight)
    }
    :admit(name, weight) => {
      if not @reserve(name) { fail Problem.repeated_name }
      @admitted.push((name, weight))
    }
    :drop(name) => @fates[@find_unchanged(name)] = :dropped
    :merge(members) => @merge(members)
  }
}

fn Draft.merge(edit self, names: [Text]) {
  var members = List<Size>()
  for name in names {
    bloc = @find_unchanged(name)
    if members.has(bloc) { fail Problem.named_twice }
    members.push(bloc)
  }

  members.sort()
  name = members.map(bloc => as_listed(@start.names[bloc])).join(" + ")
  if not @reserve(name) { fail Problem.merged_is_taken }
  weight = tallies.total(members.map(bloc => @start.weights[bloc]))
    else panic("the whole senate fits in the word")
  @fates[members[0]] = :becomes(name, weight)
  for bloc in members[1..] { @fates[bloc] = :joins(members[0]) }
}

// Returns false if the name is taken.
fn Draft.reserve(edit self, name: Str) -> Bool {
  key = unicode.name_key(name)
  not @positions.has(key) and @new_names.add(key)
}

fn Draft.find_unchanged(self, name: Str) -> Size {
  bloc = @positions.get(unicode.name_key(name)) else fail naming.why_unknown(name)
  if @fates[bloc] is not :unchanged { fail Problem.named_twice }
  bloc
}

fn Draft.finish(self) -> Senate {
  var blocs = List<(Text, Tallies)>(), successors = List<Size?>()
  for bloc, fate in @fates {
    // Each successor so far is one of the blocs so far. Without this, the proof needs a long
    // search.
    invariant successors.size == bloc and are_below(successors, blocs.size)

    successors.push(match fate {
      :unchanged | :becomes(_, _) => some(blocs.size)
      :joins(earliest) => successors[earliest]
      :dropped => none
    })

    match fate {
      :unchanged => blocs.push((@start.names[bloc], @start.weights[bloc]))
      :becomes(name, weight) => blocs.push((name, weight))
      :joins(_) | :dropped => {}
    }
  }

  blocs.extend(@admitted)
  if blocs.is_empty() { fail Problem.nobody_left }
  if blocs.size > max_blocs { fail Problem.too_many_blocs }
  Senate(blocs.map(((name, _)) => name), blocs.map(((_, weight)) => weight), successors)
}
