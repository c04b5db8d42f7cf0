// decide [--list N] [--with NAME] [FILE]
//
// Reads a senate from the named file or standard input, and reports each bloc's power.
import cli
import io
import parallel
import system
import ./chosen { Chosen, Scope }
import ./game { Game }
import ./minimal { Minimal }
import ./power { Power }
import ./reading
import ./report
import ./senate { Rule, all_start_from_the_first }
import ./voting { is_member, wins_with_nobody_to_spare }

// Reports how often each voting bloc is decisive. The input has up to 30 blocs, and one or more
// rules. Later rules are compared with the first. Each line gives seats, regions and committees:
//
//     bloc Hill Farmers: 30 2 1
//     rule current: 51 0 0
//
// A rule's threshold may be a share of the total, as a fraction or a percentage. With > in front,
// a coalition has to exceed it:
//
//     rule reform: 66.67% >1/2 0
//
// Under any rule but the first, these lines change the senate for that rule alone:
//
//     set Harbor Guilds: 30 2 2
//     admit New Towns: 8 1 0
//     drop Outer Isles
//     merge Hill Farmers + River Towns
//
// In a merge, put a name in quotes if the report's lists do, as in "Greens + Left" + Farmers.
//
// With --with, each list has only the minimal winning coalitions that one bloc is in. Write its
// name as any rule's table does. Another case of letters usually works too. A bloc is followed into
// a merge only if it has a `bloc` line.
//
data Options {
  file: cli.FileOrDash?,    // the senate, or standard input if it's left out
  list: Size = 10,          // list up to N minimal winning coalitions for each rule
  bloc: List<cli.AnyText>,  // count and list only the ones that this bloc is in
}

Options is cli.Cli { file as "FILE", list as "-l --list N", bloc as "--with NAME" }

// Rules are worked on in batches, to keep every core busy without holding all of the report. A
// batch has fewer rules if their lists are long.
const max_batch_rules = 24
const max_batch_listed = 1 << 16

const lines_at_a_time = 64

type Findings { power: Power, summary: Text, scope: Scope, minimal: Minimal }

fn examine(rule: Rule, chosen: Chosen?, list_size: Size) -> Findings {
  claim result.power.is_exact(rule.senate.weights, rule.thresholds)
  claim (result.scope is :all) == (chosen is none)
  claim result.minimal.count == result.scope.count(rule)
  claim result.minimal.smallest.size == min(result.minimal.count, list_size)
  claim every coalition in result.minimal.smallest {
    wins_with_nobody_to_spare(rule.senate.weights, rule.thresholds, coalition)
      and if result.scope is :with_bloc(bloc) { is_member(coalition, bloc) } else { true }
  }

  game = rule.game()
  scope = chosen?.scope_in(rule.senate) else Scope.all
  (found, measured) =
    parallel.both_complete(() => find_minimal(game, scope, list_size), () => power.measure(game))
  Findings { summary: report.rule_summary(rule, measured), power: measured, scope, minimal: found }
}

fn find_minimal(game: Game, scope: Scope, list_size: Size) -> Minimal {
  match scope {
    :all => minimal.find(game, none, list_size)
    :with_bloc(bloc) => minimal.find(game, bloc, list_size)
    :absent(_) => Minimal { count: 0, smallest: [] }
  }
}

fn print_report(rules: [Rule], chosen: Chosen?, list_size: Size, add: fn([u8]) fails io.Error) {
  proved require all_start_from_the_first(rules)

  batch_size = (max_batch_listed / max(list_size, 1)).clamp(1, max_batch_rules)
  var powers = List<Power>()
  for first in 0..rules.size by batch_size {
    invariant powers.size == min(first, rules.size) and report.are_for_the_rules(rules, powers)

    batch = rules[first..min(first + batch_size, rules.size)]
    for at, findings in take parallel.map(batch, rule => examine(rule, chosen, list_size)) {
      invariant powers.size == first + at and report.are_for_the_rules(rules, powers)

      rule = batch[at]
      heading = report.minimal_heading(rule, findings.scope, findings.minimal)
      if not powers.is_empty() { add("\n") }
      add("{findings.summary}\n{heading}")
      for coalitions in findings.minimal.smallest.chunks(lines_at_a_time) {
        add(report.coalition_lines(rule, coalitions))
      }

      powers.push(findings.power)
    }
  }

  for first in 1..powers.size by max_batch_rules {
    count = min(powers.size - first, max_batch_rules)
    comparisons = parallel.filled_by(count, i => report.comparison(rules, powers, first + i))
    for comparison in comparisons { add("\n{comparison}") }
  }
}

fn report_error(exit_code: u8, message: Str) -> u8 {
  io.report(exit_code, "decide: {system.unquoted_line(message)}")
}

// --with is a List only so that a second one is noticed, and the help mustn't invite one. cli's
// reject_repeats would refuse a second --list too.
fn print_help(lines: [LogLine]) {
  for line in lines { Console.print("{line}".trim_suffix(" (can be repeated)")) }
}

fn main() -> u8 {
  options = cli.read<Options>("decide", prints_help: false) catch e {
    if e.reason is not :help { return cli.report(e) }
    print_help(e.help)
    return 0
  }

  if options.bloc.size > 1 { return report_error(2, "--with can be given only once") }
  input = io.reader_or_stdin(options.file?.path()).read_all() catch e {
    return report_error(2, "{e}")
  }

  rules = reading.parse(input) catch refusal {
    place = if refusal.line_number is some(number) { "line {number}: " } else { "" }
    return report_error(1, "{place}{refusal.problem.in_full()}")
  }

  var chosen: Chosen? = none
  if options.bloc.first()?.text() is some(name) {
    chosen = Chosen(rules, name)
    if chosen is none {
      return report_error(2, "--with: no rule's table has a bloc named \"{name}\"")
    }
  }

  io.with_stdout(add => print_report(rules, chosen, options.list, add)) catch e {
    return report_error(101, "the output is incomplete: {e}")
  }

  0
}
