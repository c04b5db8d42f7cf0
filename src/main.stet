// decide [--list N] [FILE]
//
// Reads a senate from the named file or standard input, and reports each bloc's power.
import cli
import io
import system
import ./minimal
import ./power
import ./report
import ./senate { Senate }

// Reports how often each voting bloc is decisive. The input has up to 30 blocs, and one or more
// rules. Later rules are compared with the first. Each line gives seats, regions and committees:
//
//     bloc Hill Farmers: 30 2 1
//     rule current: 51 0 0
//
data Options {
  file: cli.FileOrDash?,  // the senate, or standard input if it's left out
  list: Size = 10,        // list up to N minimal winning coalitions for each rule
}

Options is cli.Cli { file as "FILE", list as "-l --list N" }

fn print_report(parsed: Senate, list_size: Size, add: fn([u8]) fails io.Error) {
  powers = parsed.rules.map(rule => power.measure(rule.game))
  for index, rule in parsed.rules {
    if index > 0 { add("\n") }
    add(report.rule_summary(parsed, rule, powers[index]))

    found = minimal.find(rule.game, list_size)
    add("\n{report.minimal_heading(found)}")
    for coalition in found.smallest { add(report.coalition_line(parsed, coalition)) }
  }

  for later in 1..powers.size {
    add("\n{report.comparison(parsed, powers, from: 0, to: later)}")
  }
}

fn report_error(exit_code: u8, message: Str) -> u8 {
  io.report(exit_code, "decide: {system.unquoted_line(message)}")
}

fn main() -> u8 {
  options = cli.read<Options>("decide") catch e { return cli.report(e) }
  input = io.reader_or_stdin(options.file?.path()).read_all() catch e {
    return report_error(2, "{e}")
  }

  parsed = senate.parse(input) catch refusal {
    place = if refusal.line_number is some(number) { "line {number}: " } else { "" }
    return report_error(1, "{place}{refusal.problem.message}")
  }

  io.with_stdout(add => print_report(parsed, options.list, add)) catch e {
    return report_error(101, "the output is incomplete: {e}")
  }

  0
}
