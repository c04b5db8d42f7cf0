// These tests run the real main on a simulated machine. Those of the options, the refusals and the
// report do too, by `with_tool`, but are beside their own modules.
import server/scenarios { CommandResult, run_command, start_command }

pub const council = """
  bloc North: 4 1 0
  bloc South: 4 0 1
  bloc Isles: 1 1 1
  bloc Moor: 0 0 0
  rule current: 5 1 1
  """

pub const council_report = """
  Rule "current" needs 5 seats, 1 region and 1 committee.
  Winning coalitions: 8 of 16

  Bloc   Seats  Regions  Committees  Decisive  How often      Power
  North      4        1           0         4     50.00%     33.33%
  South      4        0           1         4     50.00%     33.33%
  Isles      1        1           1         4     50.00%     33.33%
  Moor       0        0           0         0      0.00%  powerless

  Minimal winning coalitions: 3
    North + South
    North + Isles
    South + Isles

  """

pub fn with_tool(scene: fn()) {
  scenarios.run(main, autostart: false, files: [("council", council)], scene)
}

// golden/ holds the owner's samples. Each NAME.txt is an input, and NAME.report is all that the
// program prints for it, with the options that its test gives. The file `help` is what --help
// prints.
const golden = embed "golden/"

pub fn golden_text(name: Str) -> Text {
  (_, contents) = golden.first_where(file => file.0 == name) else panic("no such golden file")
  contents.utf8_lossy()
}

test "the senate comes from a file or standard input" with scenarios {
  with_tool(() => {
    expect run_command("council") == CommandResult { stdout: council_report }
    expect run_command(each("", "-"), input: council) == CommandResult { stdout: council_report }
  })
}

test "a file may have a byte order mark, CR LF, and a rule among its blocs" with scenarios {
  file = "\u{feff}# The council\r\nbloc North: 4 1 0\r\nrule now: 5 1 1\r\n\r\n"
    + "bloc South: 4 0 1\r\nbloc Isles: 1 1 1\r\nbloc Moor: 0 0 0"
  table_text = council_report.cut_text("Minimal").0.replace("current", "now")
  list = "Minimal winning coalitions: 3 (the first 1, smallest first)\n  North + South\n"
  with_tool(() => {
    scenarios.write_file("council.txt", file)
    expect run_command("--list 5 -l 1 council.txt") == CommandResult { stdout: table_text + list }
  })
}

test "each of the owner's samples gives its whole report" with scenarios {
  (name, options) = each(
    ("shares", "--list 2"),
    ("large_shares", "--list 10"),
    ("changes", "--list 3"),
    ("quoted_merge", "--list 10"),
    ("odd_names", ""),
    ("extreme_thresholds", ""),
    ("extreme_percentages", ""),
    ("with_largest", "--with 'Capital League'"),
    ("with_short_list", "--with west --list 2"),
    ("with_merged", "--with 'river towns'"),
    ("with_admitted", "--with 'greens + left'"),
    ("with_no_list", "--with B --list 0"),
    ("with_odd_merge", "--with 'Left: the union + District #3'"),
  )

  with_tool(() => {
    expect run_command(options, input: golden_text("{name}.txt"))
      == CommandResult { stdout: golden_text("{name}.report") }
  })
}

test "a mistake prints one message and no report" with scenarios {
  with_tool(() => {
    expect run_command("", input: "{council}\nbloc moor: 1 1 1")
      == CommandResult { exit_code: 1, stderr: "decide: line 6: that name is already taken\n" }
    expect run_command("", input: "rule R: 1 1 1") == CommandResult {
      exit_code: 1,
      stderr: "decide: there are no blocs, so add a line such as `bloc Farmers: 30 2 1`\n",
    }

    expect run_command("x")
      == CommandResult { exit_code: 2, stderr: "decide: \"x\": no such file or folder\n" }
    expect run_command("--wrong").exit_code == 2
  })
}

test "--with refuses a name that no table has, unless the input has a mistake" with scenarios {
  input = "bloc A: 3 0 0\nbloc B: 2 0 0\nbloc C: 2 0 0\nrule now: 4 0 0\n"
  name = each("Nobody", "", `"A"`)
  with_tool(() => {
    expect run_command("--with '{name}'", input: input) == CommandResult {
      exit_code: 2,
      stderr: "decide: --with: no rule's table has a bloc named \"{name}\"\n",
    }

    expect run_command("--with '{name}'", input: "{input}rule next: 4 0 0\ndrop D\n")
      == CommandResult {
        exit_code: 1,
        stderr: "decide: line 6: this names a bloc that has no `bloc` line\n",
      }
  })
}

test "a reader that goes away ends the tool with 141" with scenarios {
  with_tool(() => {
    process = start_command("council")
    process.close_output()
    expect process.wait_for_exit(1m) == 141
  })
}
