// What the program says about a mistake in its input.
import server/scenarios { CommandResult, run_command }
import ./main { council, with_tool }

test "a mistake in the input says what's wrong on which line" with scenarios {
  two = "bloc A: 3 0 0\nbloc B: 2 0 0\n"
  thirty = List.filled_by(30, i => "bloc B{i + 1}: 1 0 0\n").join("")
  swap = "rule swap: >1/2 0 0\nadmit New: 1 0 0\ndrop B1\n"
  cases: List<(Text, Text)> = [
    (
      "{two}bloc C: 2 0 0\nrule now: 4 0 0\nrule next: 4 0 0\nset B: 1 0 0\nmerge A + b\n",
      "line 7: one rule's changes can name a bloc only once",
    ),
    (
      "{two}rule now: 3 0 0\ndrop B\nrule next: 3 0 0\n",
      "line 4: a change has to follow a later rule, since the first is the senate as it stands",
    ),
    (
      "{thirty}rule now: >1/2 0 0\n{swap}rule grow: >1/2 0 0\nadmit New: 1 0 0\n",
      "line 35: a senate can have at most 30 blocs",
    ),
    (
      "{two}rule now: 2/3 0 0 # was: 1/2 0 0\n",
      "line 3: a name runs to the last colon, and can't have a `#` after a colon, "
        + "or three words in a row that each have a digit",
    ),
    (
      "rule now: 1 1 1\nbloc A: 1000000 1000000 1000000\nbloc B: 100000 100000 0\nbloc C: 1 1 1\n",
      "line 3: the three tallies need more than one 64-bit word, so count in larger units",
    ),
    (
      "bloc A: 3 0 0\nbloc B: 50% 0 0\nrule now: 2 0 0\n",
      "line 2: only a rule takes shares, so give whole numbers",
    ),
    (
      "bloc A: 3 0 0\nrule now: 1/2/2027 0 0\n",
      "line 2: expected three whole numbers, 0 or more, or shares such as 2/3, 55% or >1/2",
    ),
    (
      "{two}rule now: 3 0 0\nrule next: 3 0 0\ndrop B\u{200e}\n",
      "line 5: a name can't have a tab, a direction mark or another control character (U+200E)",
    ),
  ]

  with_tool(() => {
    for (input, message) in cases {
      expect run_command("", input: input)
        == CommandResult { exit_code: 1, stderr: "decide: {message}\n" }
    }
  })
}

test "a slip on a line doesn't give it the values that follow its own" with scenarios {
  others = "bloc South: 600 0 0\nbloc Isles: 300 0 0\nrule now: >1/2 0 0\n"
  three = "bloc A: 50 0 0\nbloc B: 30 0 0\nbloc C: 20 0 0\nrule now: >1/2 0 0\n"
  wider = "{three}rule wider: >1/2 0 0\n"
  (input, line_number) = each(
    ("bloc North: 1,200 0 0  # was: 200 0 0\n{others}", 1),
    ("bloc North:\u{a0}1200 0 0  # was: 200 0 0\n{others}", 1),
    ("bloc East: 100 0 0\nbloc North 1200 0 0  # was: 200 0 0\n{others}", 2),
    ("{others}bloc North 1200 0 0  bloc West: 600 0 0\n", 4),
    ("{others}bloc North:\u{a0}1200\u{a0}0\u{a0}0  bloc West: 600 0 0\n", 4),
    ("{three}rule reform: 55 % 0 0  # was: 2/3 0 0\n", 5),
    ("{three}rule reform: 1/2 0  # was: 2/3 0 0\n", 5),
    ("{wider}admit East: 1,200 0 0  # was: 200 0 0\n", 6),
    ("{wider}admit East: 12 0  # was: 20 0 0\n", 6),
  )

  with_tool(() => {
    run = run_command("", input: input)
    expect run.exit_code == 1 and run.stdout == ""
    expect run.stderr.starts_with("decide: line {line_number}: a name runs to the last colon")
  })
}

test "a refusal gives the code of a direction mark that can't be seen" with scenarios {
  with_tool(() => {
    run = run_command("", input: "bloc A: 5 0 0\nbloc צפון\u{200f}: 4 0 0\nrule now: >1/2 0 0\n")
    expect run.exit_code == 1 and run.stdout == ""
    expect run.stderr.starts_with("decide: line 2: ") and run.stderr.contains("U+200F")
  })
}

table Forbidden  | text: Str    | code: Str {
  null           | "\u{0}"      | "U+0000"
  tab            | "\t"         | "U+0009"
  lone_cr        | "\r"         | "U+000D"
  escape         | "\u{1b}"     | "U+001B"
  next_line      | "\u{85}"     | "U+0085"
  arabic_mark    | "\u{61c}"    | "U+061C"
  right_to_left  | "\u{200f}"   | "U+200F"
  line_separator | "\u{2028}"   | "U+2028"
  private        | "\u{10fe80}" | "U+10FE80"
}

test "on any kind of line, a name's first forbidden character is given by its code" with scenarios {
  forbidden = each(Forbidden.all)
  name = "Ré{forbidden.text}x{each("", "\u{202e}")}"
  line = each(
    "bloc {name}: 1 1 1",
    "rule {name}: 1 1 1",
    "set {name}: 1 1 1",
    "admit {name}: 1 1 1",
    "drop {name}",
    "merge North + {name}",
  )

  with_tool(() => {
    run = run_command("", input: "{council}\nrule next: 5 1 1\n{line}\n")
    expect run.exit_code == 1 and run.stdout == "" and run.stderr.starts_with("decide: line 7: ")
    expect run.stderr.contains(forbidden.code) and run.stderr.count("U+") == 1
  })
}
