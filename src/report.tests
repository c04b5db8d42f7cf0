// What a report says, as the whole program prints it.
import server/scenarios { run_command }
import ./fixtures { Piece }
import ./main { council, council_report, with_tool }
import ./model { BlocCount, Scale, Vote, decisive_count, minimal_coalitions, random_vote }

test "a heading repeats each share as it was written" with scenarios {
  with_tool(() => {
    output = run_command("", input: "bloc A: 2000 1 0\nrule R: 050.0% >02/4 0/7").stdout
    expect output.lines()[0]
      == `Rule "R" needs 1,000 seats (050.0% of 2,000), `
        + "1 region (more than 02/4 of 1) and 0 committees (0/7 of 0)."
  })
}

fn as_input(vote: Vote) -> Text {
  needed = vote.thresholds
  var input = "rule R: {needed.seats} {needed.regions} {needed.committees}\n"
  for bloc, weight in vote.weights {
    input.add("bloc B{bloc}: {weight.seats} {weight.regions} {weight.committees}\n")
  }

  input
}

fn as_line(members: Int) -> Text {
  blocs = List.filled_by(30, bloc => bloc).filter(bloc => (members >> bloc) & 1 == 1)
  if blocs.is_empty() {
    "  (no blocs at all)"
  } else {
    "  " + blocs.map(bloc => "B{bloc}").join(" + ")
  }
}

test "the printed counts, verdicts and coalitions are the model's" (
  bloc_count: BlocCount,
  scale: Scale,
  seed: u64,
) with scenarios {
  if bloc_count == 0 { return }  // An input with no blocs is refused.
  vote = random_vote(bloc_count, scale, seed)
  outcomes = vote.outcomes()
  with_tool(() => {
    lines = run_command("", input: as_input(vote)).stdout.lines().map(line => "{line}")
    for bloc in 0..bloc_count {
      cells = lines[4 + bloc].words().list()
      changes_an_outcome = List
        .filled_by(outcomes.size, members => outcomes[members] != outcomes[members ^ (1 << bloc)])
        .has(true)
      expect cells[0] == "B{bloc}" and cells[4] == "{decisive_count(outcomes, bloc)}"
      expect (cells[6] == "powerless") == not changes_an_outcome
    }

    expected = minimal_coalitions(outcomes, bloc_count).map(members => as_line(members))
    expect lines[5 + bloc_count].words().get(3) == "{expected.size}"
    expect lines[6 + bloc_count..] == expected.first_items(10)
  })
}

test "a bloc whose name has a plus isn't listed as if it were two" with scenarios {
  input = "bloc Greens: 5 0 0\nbloc Left: 1 0 0\nbloc Greens + Left: 5 0 0\nrule R: 5 0 0"
  with_tool(() => {
    expect run_command("", input: input).stdout.lines().last_items(3)
      == ["Minimal winning coalitions: 2", "  Greens", `  "Greens + Left"`]
  })
}

// Reads a line of the list as README.md says to.
fn members_in(line: Str) -> List<Text> {
  if line == "  (no blocs at all)" { return [] }
  var members = List<Text>(), name = ""
  for part in line.trim().split_text(" + ") {
    name.add(part)
    is_quoted = name.starts_with(`"`)
    if is_quoted and name.count(`"`) % 2 == 1 {
      name.add(" + ")
      continue
    }

    members.push(if is_quoted { name[1..name.size - 1].replace(`""`, `"`) } else { name })
    name = ""
  }

  members
}

test "each line of a list reads back as its own members, whatever they're called" (
  drawn: [List<Piece>; 3],
) with scenarios {
  var names: List<Text> = ["b"]
  for pieces in drawn {
    name = pieces.first_items(5).map(piece => "{piece.text}").join("")
    if not name.is_blank() { names.push_unique("{name.trim()}") }
  }

  // The blocs have a seat each, so each coalition is minimal for just one number of seats.
  blocs = names.map(name => "bloc {name}: 1 0 0\n").join("")
  rules = List.filled_by(names.size + 1, seats => "rule {seats}: {seats} 0 0\n").join("")
  coalitions = List.filled_by(1 << names.size, members => {
    List
      .filled_by(names.size, bloc => bloc)
      .filter(bloc => (members >> bloc) & 1 == 1)
      .map(bloc => names[bloc])
  })

  with_tool(() => {
    output = run_command("", input: blocs + rules).stdout
    listed = output.lines().filter(line => line.starts_with("  ")).map(line => members_in(line))
    expect listed.sorted() == coalitions.sorted()
  })
}

test "each later rule is compared with the first" with scenarios {
  shifts = """
    How power shifts from "current" to "all regions":

    Bloc      Before      After  Shift in points
    North     33.33%     50.00%         up 16.67
    South     33.33%  powerless       down 33.33
    Isles     33.33%     50.00%         up 16.67
    Moor   powerless  powerless             none

    How power shifts from "current" to "out of reach":

    Bloc      Before      After  Shift in points
    North     33.33%  powerless       down 33.33
    South     33.33%  powerless       down 33.33
    Isles     33.33%  powerless       down 33.33
    Moor   powerless  powerless             none

    """

  with_tool(() => {
    input = "{council}\nrule all regions: 5 2 0\nrule out of reach: 10 0 0"
    output = run_command("", input: input).stdout
    expect output.starts_with("{council_report}\nRule \"all regions\" needs 5 seats, 2 regions")
    expect output.ends_with("Minimal winning coalitions: 0\n\n{shifts}")
  })
}

test "a bloc that's admitted or dropped is absent from one side of a comparison" with scenarios {
  shifts = """
    Bloc      Before      After  Shift in points
    North     33.33%     absent       down 33.33
    South     33.33%     50.00%         up 16.67
    Isles     33.33%  powerless       down 33.33
    Moor   powerless     absent             none
    West      absent     50.00%         up 50.00
    Fen       absent  powerless             none

    """

  with_tool(() => {
    changes = "admit West: 4 0 0\ndrop Moor\ndrop North\nadmit Fen: 0 0 0"
    output = run_command("", input: "{council}\nrule next: 8 0 0\n{changes}").stdout
    expect output.ends_with(shifts)
  })
}

test "a merged bloc's Before is the exact sum of its members' power" with scenarios {
  shifts = """
    Bloc           Before      After  Shift in points
    North + Isles  66.67%    100.00%         up 33.33
    South + Moor   33.33%  powerless       down 33.33

    """

  with_tool(() => {
    changes = "merge Moor + South\nmerge North + Isles"
    output = run_command("", input: "{council}\nrule next: 5 1 1\n{changes}").stdout
    expect output.ends_with(shifts)
  })
}
