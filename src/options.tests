import server/scenarios { CommandResult, run_command }
import ./main { council_report, golden_text, with_tool }

test "--list says how many coalitions to list" with scenarios {
  with_tool(() => {
    expect run_command("council --list 0").stdout.ends_with("coalitions: 3\n")
    expect run_command("council -l 2").stdout
      .ends_with("coalitions: 3 (the first 2, smallest first)\n  North + South\n  North + Isles\n")
    expect run_command("council --list {1 << 56}").stdout == council_report
    expect run_command("council --list -1").exit_code == 2
  })
}

test "--with takes a name that starts with a dash" with scenarios {
  with_tool(() => {
    expect run_command("--with -left", input: "bloc -Left: 1 0 0\nrule R: 1 0 0").stdout
      .ends_with("coalitions with -Left: 1\n  -Left\n")
  })
}

test "a second --with is a wrong option, even for the same bloc" with scenarios {
  input = "bloc A: 50 0 0\nbloc B: 30 0 0\nbloc C: 20 0 0\nrule now: >1/2 0 0\n"
  with_tool(() => {
    expect run_command("--with A --with {each("B", "A")}", input: input)
      == CommandResult { exit_code: 2, stderr: "decide: --with can be given only once\n" }
  })
}

table Argument | text: Str       | names_a_bloc: Bool = false {
  apart        | "--with North"  | true
  joined       | "--with=South"  | true
  unknown      | "--with --with" | true
  long_list    | "--list 1"
  short_list   | "-l2"
}

test "a command line is refused if it names two blocs, and otherwise its last --list counts" (
  drawn: [Argument; 4],
) with scenarios {
  arguments = drawn.first_items(each(0..=4))
  blocs = arguments.filter(argument => argument.names_a_bloc)
  list = arguments.last_where(argument => not argument.names_a_bloc)?.text else ""
  with_tool(() => {
    run = run_command("council {arguments.map(argument => argument.text).join(" ")}")
    if blocs.size > 1 {
      expect run.exit_code == 2 and run.stdout == "" and run.stderr.contains("only once")
    } else {
      expect run == run_command("council {list} {blocs.first()?.text else ""}")
    }
  })
}

test "--help prints the whole help" with scenarios {
  with_tool(() => {
    expect run_command("--help") == CommandResult { stdout: golden_text("help") }
  })
}

test "--help describes --with, and doesn't invite a second one" with scenarios {
  with_tool(() => {
    help = run_command("--help").stdout
    expect help.contains("--with NAME") and not help.contains("repeat")
  })
}

test "--help shows shares and each kind of change" with scenarios {
  sample = each("66.67% >1/2", "\nset ", "\nadmit ", "\ndrop ", "\nmerge ")
  with_tool(() => { expect run_command("--help").stdout.contains(sample) })
}
