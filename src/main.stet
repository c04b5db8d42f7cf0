// decide [--list N] [--with NAME] [FILE]
//
// Reads a senate from the named file or standard input, and reports each bloc's power.
import cli
import io
import system
import ./chosen { Chosen }
import ./printing { print_report }
import ./reading

// Reports how often each voting bloc is decisive. The input has up to 30 blocs, and one or more
// rules. Later rules are compared with the first. Each line gives seats, regions and committees:
//
//     bloc Hill Farmers: 30 2 1
//     rule current: 51 0 0
//
// A rule's threshold may be a share of the total, as a fraction or a percentage. With > in front,
// a coalition has to exceed it:
//
//     rule reform: 66.67% >1/2 0
//
// Under any rule but the first, these lines change the senate for that rule alone:
//
//     set Harbor Guilds: 30 2 2
//     admit New Towns: 8 1 0
//     drop Outer Isles
//     merge Hill Farmers + River Towns
//
// In a merge, put a name in quotes if the report's lists do, as in "Greens + Left" + Farmers.
//
// With --with, each list has only the minimal winning coalitions that one bloc is in. Write its
// name as any rule's table does. Another case of letters usually works too. A bloc is followed into
// a merge only if it has a `bloc` line.
//
data Options {
  file: cli.FileOrDash?,    // the senate, or standard input if it's left out
  list: Size = 10,          // list up to N minimal winning coalitions for each rule
  bloc: List<cli.AnyText>,  // count and list only the ones that this bloc is in
}

Options is cli.Cli { file as "FILE", list as "-l --list N", bloc as "--with NAME" }

// --with is a List only so that a second one is noticed, and the help mustn't invite one. cli's
// reject_repeats would refuse a second --list too.
fn print_help(lines: [LogLine]) {
  for line in lines { Console.print("{line}".trim_suffix(" (can be repeated)")) }
}

fn report_error(exit_code: u8, message: Str) -> u8 {
  io.report(exit_code, "decide: {system.unquoted_line(message)}")
}

fn main() -> u8 {
  options = cli.read<Options>("decide", prints_help: false) catch e {
    if e.reason is not :help { return cli.report(e) }
    print_help(e.help)
    return 0
  }

  if options.bloc.size > 1 { return report_error(2, "--with can be given only once") }
  input = io.reader_or_stdin(options.file?.path()).read_all() catch e {
    return report_error(2, "{e}")
  }

  rules = reading.parse(input) catch refusal {
    place = if refusal.line_number is some(number) { "line {number}: " } else { "" }
    return report_error(1, "{place}{refusal.problem.in_full()}")
  }

  var chosen: Chosen? = none
  if options.bloc.first()?.text() is some(name) {
    chosen = Chosen(rules, name)
    if chosen is none {
      return report_error(2, "--with: no rule's table has a bloc named \"{name}\"")
    }
  }

  io.with_stdout(add => print_report(rules, chosen, options.list, add)) catch e {
    return report_error(101, "the output is incomplete: {e}")
  }

  0
}
