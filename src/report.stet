// The text that the command prints.
import unicode
import ./coalitions { Coalition }
import ./minimal { Minimal }
import ./percent { Fraction }
import ./power { Power }
import ./senate { Rule, Senate }
import ./tallies { Tallies }

pub fn rule_summary(senate: Senate, rule: Rule, power: Power) -> Text {
  coalition_count = 1 << senate.names.size
  """
    Rule "{rule.name}" needs {in_words(rule.thresholds)}.
    Winning coalitions: {power.winning.with_commas()} of {coalition_count.with_commas()}

    {power_table(senate, power)}
    """
}

pub fn minimal_heading(found: Minimal) -> Text {
  listed = found.smallest.size
  note = if 0 < listed < found.count {
    " (the first {listed.with_commas()}, smallest first)"
  } else {
    ""
  }

  "Minimal winning coalitions: {found.count.with_commas()}{note}\n"
}

pub fn coalition_lines(senate: Senate, coalitions: [Coalition]) -> Text {
  var lines = ""
  for coalition in coalitions {
    lines.add(if coalition == 0 { "  (no blocs at all)" } else { "  " })
    var left = coalition
    while left != 0 {
      lines.add(senate.names[left.trailing_zeros()])
      left &= left - 1
      if left != 0 { lines.add(" + ") }
    }

    lines.push('\n')
  }

  lines
}

// Compares two of the senate's rules. There's a Power for each rule.
pub fn comparison(senate: Senate, powers: [Power], from: Size, to: Size) -> Text {
  var rows: List<List<Text>> = [["Bloc", "Before", "After", "Shift in points"]]
  for bloc, name in senate.names {
    rows.push([
      name,
      share_text(powers[from], bloc),
      share_text(powers[to], bloc),
      percent.shift(share(powers[from], bloc), share(powers[to], bloc)),
    ])
  }

  """
    How power shifts from "{senate.rules[from].name}" to "{senate.rules[to].name}":

    {unicode.format_table(rows, [:left, :right, :right, :right])}
    """
}

fn in_words(tallies: Tallies) -> Text {
  seats = counted(tallies.seats, "seat")
  "{seats}, {counted(tallies.regions, "region")} and {counted(tallies.committees, "committee")}"
}

fn counted(count: Int, noun: Str) -> Text {
  "{count.with_commas()} {noun}{if count == 1 { "" } else { "s" }}"
}

fn power_table(senate: Senate, power: Power) -> Text {
  coalitions_with_a_bloc = 1 << (senate.names.size - 1)
  var rows: List<List<Text>> = [
    ["Bloc", "Seats", "Regions", "Committees", "Decisive", "How often", "Power"],
  ]

  for bloc, name in senate.names {
    weight = senate.weights[bloc]
    rows.push([
      name,
      weight.seats.with_commas(),
      weight.regions.with_commas(),
      weight.committees.with_commas(),
      power.decisive[bloc].with_commas(),
      Fraction(power.decisive[bloc], coalitions_with_a_bloc).percent(),
      share_text(power, bloc),
    ])
  }

  unicode.format_table(rows, [:left, :right, :right, :right, :right, :right, :right])
}

fn share_text(power: Power, bloc: Int) -> Text {
  if power.decisive[bloc] == 0 { "powerless" } else { share(power, bloc).percent() }
}

// A bloc's share of all the blocs' decisive coalitions, which is its Banzhaf index. If no bloc is
// ever decisive, each has a share of 0.
fn share(power: Power, bloc: Int) -> Fraction {
  count = power.decisive[bloc]
  if count == 0 { Fraction(0, 1) } else { Fraction(count, power.decisive.sum()) }
}
