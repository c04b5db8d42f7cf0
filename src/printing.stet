// Prints the whole report, a batch of rules at a time: each rule's part, and then the comparisons.
import io
import parallel
import ./chosen { Chosen }
import ./findings { examine }
import ./power { Power }
import ./report
import ./senate { Rule, all_start_from_the_first }

// Rules are worked on in batches, to keep every core busy without holding all of the report. A
// batch has fewer rules if their lists are long.
pub const max_batch_rules = 24
pub const max_batch_listed = 1 << 16

// A whole list's text can take gigabytes, so it's written in pieces. A piece has more than one line
// because `coalition_lines` prepares every bloc's name each time that it's called.
const lines_at_a_time = 64

pub fn print_report(rules: [Rule], chosen: Chosen?, list_size: Size, add: fn([u8]) fails io.Error) {
  proved require all_start_from_the_first(rules)

  batch_size = (max_batch_listed / max(list_size, 1)).clamp(1, max_batch_rules)
  var powers = List<Power>()
  for first in 0..rules.size by batch_size {
    invariant powers.size == min(first, rules.size) and report.are_for_the_rules(rules, powers)

    batch = rules[first..min(first + batch_size, rules.size)]
    for at, findings in take parallel.map(batch, rule => examine(rule, chosen, list_size)) {
      invariant powers.size == first + at and report.are_for_the_rules(rules, powers)

      rule = batch[at]
      heading = report.minimal_heading(rule, findings.scope, findings.minimal)
      if not powers.is_empty() { add("\n") }
      add("{findings.summary}\n{heading}")
      for coalitions in findings.minimal.smallest.chunks(lines_at_a_time) {
        add(report.coalition_lines(rule, coalitions))
      }

      powers.push(findings.power)
    }
  }

  for first in 1..powers.size by max_batch_rules {
    count = min(powers.size - first, max_batch_rules)
    comparisons = parallel.filled_by(count, i => report.comparison(rules, powers, first + i))
    for comparison in comparisons { add("\n{comparison}") }
  }
}
