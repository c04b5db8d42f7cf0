// These tests run the real main on a simulated machine.
import server/scenarios { CommandResult, run_command, start_command }
import ./fixtures { Piece }
import ./model { BlocCount, Scale, Vote, decisive_count, minimal_coalitions, random_vote }
import ./printing { max_batch_listed, max_batch_rules }

const council = """
  bloc North: 4 1 0
  bloc South: 4 0 1
  bloc Isles: 1 1 1
  bloc Moor: 0 0 0
  rule current: 5 1 1
  """

const council_report = """
  Rule "current" needs 5 seats, 1 region and 1 committee.
  Winning coalitions: 8 of 16

  Bloc   Seats  Regions  Committees  Decisive  How often      Power
  North      4        1           0         4     50.00%     33.33%
  South      4        0           1         4     50.00%     33.33%
  Isles      1        1           1         4     50.00%     33.33%
  Moor       0        0           0         0      0.00%  powerless

  Minimal winning coalitions: 3
    North + South
    North + Isles
    South + Isles

  """

fn with_tool(scene: fn()) {
  scenarios.run(main, autostart: false, files: [("council", council)], scene)
}

fn as_input(vote: Vote) -> Text {
  needed = vote.thresholds
  var input = "rule R: {needed.seats} {needed.regions} {needed.committees}\n"
  for bloc, weight in vote.weights {
    input.add("bloc B{bloc}: {weight.seats} {weight.regions} {weight.committees}\n")
  }

  input
}

fn as_line(members: Int) -> Text {
  blocs = List.filled_by(30, bloc => bloc).filter(bloc => (members >> bloc) & 1 == 1)
  if blocs.is_empty() {
    "  (no blocs at all)"
  } else {
    "  " + blocs.map(bloc => "B{bloc}").join(" + ")
  }
}

test "the senate comes from a file or standard input" with scenarios {
  with_tool(() => {
    expect run_command("council") == CommandResult { stdout: council_report }
    expect run_command(each("", "-"), input: council) == CommandResult { stdout: council_report }
  })
}

test "each later rule is compared with the first" with scenarios {
  shifts = """
    How power shifts from "current" to "all regions":

    Bloc      Before      After  Shift in points
    North     33.33%     50.00%         up 16.67
    South     33.33%  powerless       down 33.33
    Isles     33.33%     50.00%         up 16.67
    Moor   powerless  powerless             none

    How power shifts from "current" to "out of reach":

    Bloc      Before      After  Shift in points
    North     33.33%  powerless       down 33.33
    South     33.33%  powerless       down 33.33
    Isles     33.33%  powerless       down 33.33
    Moor   powerless  powerless             none

    """

  with_tool(() => {
    input = "{council}\nrule all regions: 5 2 0\nrule out of reach: 10 0 0"
    output = run_command("", input: input).stdout
    expect output.starts_with("{council_report}\nRule \"all regions\" needs 5 seats, 2 regions")
    expect output.ends_with("Minimal winning coalitions: 0\n\n{shifts}")
  })
}

test "a bloc that's admitted or dropped is absent from one side of a comparison" with scenarios {
  shifts = """
    Bloc      Before      After  Shift in points
    North     33.33%     absent       down 33.33
    South     33.33%     50.00%         up 16.67
    Isles     33.33%  powerless       down 33.33
    Moor   powerless     absent             none
    West      absent     50.00%         up 50.00
    Fen       absent  powerless             none

    """

  with_tool(() => {
    changes = "admit West: 4 0 0\ndrop Moor\ndrop North\nadmit Fen: 0 0 0"
    output = run_command("", input: "{council}\nrule next: 8 0 0\n{changes}").stdout
    expect output.ends_with(shifts)
  })
}

test "a merged bloc's Before is the exact sum of its members' power" with scenarios {
  shifts = """
    Bloc           Before      After  Shift in points
    North + Isles  66.67%    100.00%         up 33.33
    South + Moor   33.33%  powerless       down 33.33

    """

  with_tool(() => {
    changes = "merge Moor + South\nmerge North + Isles"
    output = run_command("", input: "{council}\nrule next: 5 1 1\n{changes}").stdout
    expect output.ends_with(shifts)
  })
}

test "a heading repeats each share as it was written" with scenarios {
  with_tool(() => {
    output = run_command("", input: "bloc A: 2000 1 0\nrule R: 050.0% >02/4 0/7").stdout
    expect output.lines()[0]
      == `Rule "R" needs 1,000 seats (050.0% of 2,000), `
        + "1 region (more than 02/4 of 1) and 0 committees (0/7 of 0)."
  })
}

test "rules keep their order and their own answers across batches" with scenarios {
  rules = List.filled_by(2 * max_batch_rules + 2, i => "rule R{i}: {i % 9} 1 0")
  blocs = council.lines()[..4].join("\n")
  list = each("", "--list {max_batch_listed}")
  with_tool(() => {
    alone = rules.map(rule => run_command(list, input: "{blocs}\n{rule}").stdout)
    shifts = List.filled_by(rules.size - 1, i => {
      pair = run_command(list, input: "{blocs}\n{rules[0]}\n{rules[i + 1]}").stdout
      "{pair[alone[0].size + 1 + alone[i + 1].size..]}"
    })

    expect run_command(list, input: "{blocs}\n{rules.join("\n")}").stdout
      == alone.join("\n") + shifts.join("")
  })
}

test "--list says how many coalitions to list" with scenarios {
  with_tool(() => {
    expect run_command("council --list 0").stdout.ends_with("coalitions: 3\n")
    expect run_command("council -l 2").stdout
      .ends_with("coalitions: 3 (the first 2, smallest first)\n  North + South\n  North + Isles\n")
    expect run_command("council --list {1 << 56}").stdout == council_report
    expect run_command("council --list -1").exit_code == 2
  })
}

test "the printed counts, verdicts and coalitions are the model's" (
  bloc_count: BlocCount,
  scale: Scale,
  seed: u64,
) with scenarios {
  if bloc_count == 0 { return }  // An input with no blocs is refused.
  vote = random_vote(bloc_count, scale, seed)
  outcomes = vote.outcomes()
  with_tool(() => {
    lines = run_command("", input: as_input(vote)).stdout.lines().map(line => "{line}")
    for bloc in 0..bloc_count {
      cells = lines[4 + bloc].words().list()
      changes_an_outcome = List
        .filled_by(outcomes.size, members => outcomes[members] != outcomes[members ^ (1 << bloc)])
        .has(true)
      expect cells[0] == "B{bloc}" and cells[4] == "{decisive_count(outcomes, bloc)}"
      expect (cells[6] == "powerless") == not changes_an_outcome
    }

    expected = minimal_coalitions(outcomes, bloc_count).map(members => as_line(members))
    expect lines[5 + bloc_count].words().get(3) == "{expected.size}"
    expect lines[6 + bloc_count..] == expected.first_items(10)
  })
}

test "a bloc whose name has a plus isn't listed as if it were two" with scenarios {
  input = "bloc Greens: 5 0 0\nbloc Left: 1 0 0\nbloc Greens + Left: 5 0 0\nrule R: 5 0 0"
  with_tool(() => {
    expect run_command("", input: input).stdout.lines().last_items(3)
      == ["Minimal winning coalitions: 2", "  Greens", `  "Greens + Left"`]
  })
}

// Reads a line of the list as README.md says to.
fn members_in(line: Str) -> List<Text> {
  if line == "  (no blocs at all)" { return [] }
  var members = List<Text>(), name = ""
  for part in line.trim().split_text(" + ") {
    name.add(part)
    is_quoted = name.starts_with(`"`)
    if is_quoted and name.count(`"`) % 2 == 1 {
      name.add(" + ")
      continue
    }

    members.push(if is_quoted { name[1..name.size - 1].replace(`""`, `"`) } else { name })
    name = ""
  }

  members
}

test "each line of a list reads back as its own members, whatever they're called" (
  drawn: [List<Piece>; 3],
) with scenarios {
  var names: List<Text> = ["b"]
  for pieces in drawn {
    name = pieces.first_items(5).map(piece => "{piece.text}").join("")
    if not name.is_blank() { names.push_unique("{name.trim()}") }
  }

  // The blocs have a seat each, so each coalition is minimal for just one number of seats.
  blocs = names.map(name => "bloc {name}: 1 0 0\n").join("")
  rules = List.filled_by(names.size + 1, seats => "rule {seats}: {seats} 0 0\n").join("")
  coalitions = List.filled_by(1 << names.size, members => {
    List
      .filled_by(names.size, bloc => bloc)
      .filter(bloc => (members >> bloc) & 1 == 1)
      .map(bloc => names[bloc])
  })

  with_tool(() => {
    output = run_command("", input: blocs + rules).stdout
    listed = output.lines().filter(line => line.starts_with("  ")).map(line => members_in(line))
    expect listed.sorted() == coalitions.sorted()
  })
}

test "a mistake prints one message and no report" with scenarios {
  with_tool(() => {
    expect run_command("", input: "{council}\nbloc moor: 1 1 1")
      == CommandResult { exit_code: 1, stderr: "decide: line 6: that name is already taken\n" }
    expect run_command("", input: "rule R: 1 1 1") == CommandResult {
      exit_code: 1,
      stderr: "decide: there are no blocs, so add a line such as `bloc Farmers: 30 2 1`\n",
    }

    expect run_command("x")
      == CommandResult { exit_code: 2, stderr: "decide: \"x\": no such file or folder\n" }
    expect run_command("--wrong").exit_code == 2
  })
}

test "a refusal gives the code of a direction mark that can't be seen" with scenarios {
  with_tool(() => {
    run = run_command("", input: "bloc A: 5 0 0\nbloc צפון\u{200f}: 4 0 0\nrule now: >1/2 0 0\n")
    expect run.exit_code == 1 and run.stdout == ""
    expect run.stderr.starts_with("decide: line 2: ") and run.stderr.contains("U+200F")
  })
}

table Forbidden  | text: Str    | code: Str {
  null           | "\u{0}"      | "U+0000"
  tab            | "\t"         | "U+0009"
  lone_cr        | "\r"         | "U+000D"
  escape         | "\u{1b}"     | "U+001B"
  next_line      | "\u{85}"     | "U+0085"
  arabic_mark    | "\u{61c}"    | "U+061C"
  right_to_left  | "\u{200f}"   | "U+200F"
  line_separator | "\u{2028}"   | "U+2028"
  private        | "\u{10fe80}" | "U+10FE80"
}

test "on any kind of line, a name's first forbidden character is given by its code" with scenarios {
  forbidden = each(Forbidden.all)
  name = "Ré{forbidden.text}x{each("", "\u{202e}")}"
  line = each(
    "bloc {name}: 1 1 1",
    "rule {name}: 1 1 1",
    "set {name}: 1 1 1",
    "admit {name}: 1 1 1",
    "drop {name}",
    "merge North + {name}",
  )

  with_tool(() => {
    run = run_command("", input: "{council}\nrule next: 5 1 1\n{line}\n")
    expect run.exit_code == 1 and run.stdout == "" and run.stderr.starts_with("decide: line 7: ")
    expect run.stderr.contains(forbidden.code) and run.stderr.count("U+") == 1
  })
}

// golden/ holds the owner's samples. Each NAME.txt is an input, and NAME.report is all that the
// program prints for it, with the options below. The file `help` is what --help prints.
const golden = embed "golden/"

fn golden_text(name: Str) -> Text {
  (_, contents) = golden.first_where(file => file.0 == name) else panic("no such golden file")
  contents.utf8_lossy()
}

test "each of the owner's samples gives its whole report" with scenarios {
  (name, options) = each(
    ("shares", "--list 2"),
    ("large_shares", "--list 10"),
    ("changes", "--list 3"),
    ("quoted_merge", "--list 10"),
    ("odd_names", ""),
    ("extreme_thresholds", ""),
    ("extreme_percentages", ""),
    ("with_largest", "--with 'Capital League'"),
    ("with_short_list", "--with west --list 2"),
    ("with_merged", "--with 'river towns'"),
    ("with_admitted", "--with 'greens + left'"),
    ("with_no_list", "--with B --list 0"),
    ("with_odd_merge", "--with 'Left: the union + District #3'"),
  )

  with_tool(() => {
    expect run_command(options, input: golden_text("{name}.txt"))
      == CommandResult { stdout: golden_text("{name}.report") }
  })
}

test "a file may have a byte order mark, CR LF, and a rule among its blocs" with scenarios {
  file = "\u{feff}# The council\r\nbloc North: 4 1 0\r\nrule now: 5 1 1\r\n\r\n"
    + "bloc South: 4 0 1\r\nbloc Isles: 1 1 1\r\nbloc Moor: 0 0 0"
  table_text = council_report.cut_text("Minimal").0.replace("current", "now")
  list = "Minimal winning coalitions: 3 (the first 1, smallest first)\n  North + South\n"
  with_tool(() => {
    scenarios.write_file("council.txt", file)
    expect run_command("--list 5 -l 1 council.txt") == CommandResult { stdout: table_text + list }
  })
}

test "a mistake in the input says what's wrong on which line" with scenarios {
  two = "bloc A: 3 0 0\nbloc B: 2 0 0\n"
  thirty = List.filled_by(30, i => "bloc B{i + 1}: 1 0 0\n").join("")
  swap = "rule swap: >1/2 0 0\nadmit New: 1 0 0\ndrop B1\n"
  cases: List<(Text, Text)> = [
    (
      "{two}bloc C: 2 0 0\nrule now: 4 0 0\nrule next: 4 0 0\nset B: 1 0 0\nmerge A + b\n",
      "line 7: one rule's changes can name a bloc only once",
    ),
    (
      "{two}rule now: 3 0 0\ndrop B\nrule next: 3 0 0\n",
      "line 4: a change has to follow a later rule, since the first is the senate as it stands",
    ),
    (
      "{thirty}rule now: >1/2 0 0\n{swap}rule grow: >1/2 0 0\nadmit New: 1 0 0\n",
      "line 35: a senate can have at most 30 blocs",
    ),
    (
      "{two}rule now: 2/3 0 0 # was: 1/2 0 0\n",
      "line 3: a name runs to the last colon, and can't have a `#` after a colon, "
        + "or three words in a row that each have a digit",
    ),
    (
      "rule now: 1 1 1\nbloc A: 1000000 1000000 1000000\nbloc B: 100000 100000 0\nbloc C: 1 1 1\n",
      "line 3: the three tallies need more than one 64-bit word, so count in larger units",
    ),
    (
      "bloc A: 3 0 0\nbloc B: 50% 0 0\nrule now: 2 0 0\n",
      "line 2: only a rule takes shares, so give whole numbers",
    ),
    (
      "bloc A: 3 0 0\nrule now: 1/2/2027 0 0\n",
      "line 2: expected three whole numbers, 0 or more, or shares such as 2/3, 55% or >1/2",
    ),
    (
      "{two}rule now: 3 0 0\nrule next: 3 0 0\ndrop B\u{200e}\n",
      "line 5: a name can't have a tab, a direction mark or another control character (U+200E)",
    ),
  ]

  with_tool(() => {
    for (input, message) in cases {
      expect run_command("", input: input)
        == CommandResult { exit_code: 1, stderr: "decide: {message}\n" }
    }
  })
}

test "a slip on a line doesn't give it the values that follow its own" with scenarios {
  others = "bloc South: 600 0 0\nbloc Isles: 300 0 0\nrule now: >1/2 0 0\n"
  three = "bloc A: 50 0 0\nbloc B: 30 0 0\nbloc C: 20 0 0\nrule now: >1/2 0 0\n"
  wider = "{three}rule wider: >1/2 0 0\n"
  (input, line_number) = each(
    ("bloc North: 1,200 0 0  # was: 200 0 0\n{others}", 1),
    ("bloc North:\u{a0}1200 0 0  # was: 200 0 0\n{others}", 1),
    ("bloc East: 100 0 0\nbloc North 1200 0 0  # was: 200 0 0\n{others}", 2),
    ("{others}bloc North 1200 0 0  bloc West: 600 0 0\n", 4),
    ("{others}bloc North:\u{a0}1200\u{a0}0\u{a0}0  bloc West: 600 0 0\n", 4),
    ("{three}rule reform: 55 % 0 0  # was: 2/3 0 0\n", 5),
    ("{three}rule reform: 1/2 0  # was: 2/3 0 0\n", 5),
    ("{wider}admit East: 1,200 0 0  # was: 200 0 0\n", 6),
    ("{wider}admit East: 12 0  # was: 20 0 0\n", 6),
  )

  with_tool(() => {
    run = run_command("", input: input)
    expect run.exit_code == 1 and run.stdout == ""
    expect run.stderr.starts_with("decide: line {line_number}: a name runs to the last colon")
  })
}

test "--with refuses a name that no table has, unless the input has a mistake" with scenarios {
  input = "bloc A: 3 0 0\nbloc B: 2 0 0\nbloc C: 2 0 0\nrule now: 4 0 0\n"
  name = each("Nobody", "", `"A"`)
  with_tool(() => {
    expect run_command("--with '{name}'", input: input) == CommandResult {
      exit_code: 2,
      stderr: "decide: --with: no rule's table has a bloc named \"{name}\"\n",
    }

    expect run_command("--with '{name}'", input: "{input}rule next: 4 0 0\ndrop D\n")
      == CommandResult {
        exit_code: 1,
        stderr: "decide: line 6: this names a bloc that has no `bloc` line\n",
      }
  })
}

test "a second --with is a wrong option, even for the same bloc" with scenarios {
  input = "bloc A: 50 0 0\nbloc B: 30 0 0\nbloc C: 20 0 0\nrule now: >1/2 0 0\n"
  with_tool(() => {
    expect run_command("--with A --with {each("B", "A")}", input: input)
      == CommandResult { exit_code: 2, stderr: "decide: --with can be given only once\n" }
  })
}

table Argument | text: Str       | names_a_bloc: Bool = false {
  apart        | "--with North"  | true
  joined       | "--with=South"  | true
  unknown      | "--with --with" | true
  long_list    | "--list 1"
  short_list   | "-l2"
}

test "a command line is refused if it names two blocs, and otherwise its last --list counts" (
  drawn: [Argument; 4],
) with scenarios {
  arguments = drawn.first_items(each(0..=4))
  blocs = arguments.filter(argument => argument.names_a_bloc)
  list = arguments.last_where(argument => not argument.names_a_bloc)?.text else ""
  with_tool(() => {
    run = run_command("council {arguments.map(argument => argument.text).join(" ")}")
    if blocs.size > 1 {
      expect run.exit_code == 2 and run.stdout == "" and run.stderr.contains("only once")
    } else {
      expect run == run_command("council {list} {blocs.first()?.text else ""}")
    }
  })
}

test "--with takes a name that starts with a dash" with scenarios {
  with_tool(() => {
    expect run_command("--with -left", input: "bloc -Left: 1 0 0\nrule R: 1 0 0").stdout
      .ends_with("coalitions with -Left: 1\n  -Left\n")
  })
}

test "--help prints the whole help" with scenarios {
  with_tool(() => {
    expect run_command("--help") == CommandResult { stdout: golden_text("help") }
  })
}

test "--help describes --with, and doesn't invite a second one" with scenarios {
  with_tool(() => {
    help = run_command("--help").stdout
    expect help.contains("--with NAME") and not help.contains("repeat")
  })
}

test "--help shows shares and each kind of change" with scenarios {
  sample = each("66.67% >1/2", "\nset ", "\nadmit ", "\ndrop ", "\nmerge ")
  with_tool(() => { expect run_command("--help").stdout.contains(sample) })
}

test "a reader that goes away ends the tool with 141" with scenarios {
  with_tool(() => {
    process = start_command("council")
    process.close_output()
    expect process.wait_for_exit(1m) == 141
  })
}
