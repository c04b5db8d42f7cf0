import ./fixtures { bloc_lines, proposal }

test "blocs and rules may come in any order, among comments and blank lines" {
  rules = parse(
    "\u{feff}# note: 1\r\nrule Act 5: 3 0 1\r\n\r\n  bloc\tHill Farmers :30\t2  1 \nbloc Ré: Union: 0 007 0"
  )
  expect rules[0].senate.names == ["Hill Farmers", "Ré: Union"]
  expect rules[0].senate.weights == [Tallies(30, 2, 1), Tallies(0, 7, 0)]
  expect rules.map(rule => (rule.name, rule.thresholds)) == [("Act 5", Tallies(3, 0, 1))]
}

test "there are 1 to 30 blocs, and at least one rule" {
  rule = "rule R: 1 1 1\n"
  expect parse(rule + bloc_lines(30))[0].senate.names.size == 30
  expect parse(rule + bloc_lines(31)) fails Refusal { problem: :too_many_blocs, line_number: 32 }
  expect parse(rule) fails Refusal { problem: :no_blocs, line_number: none }
  expect parse(bloc_lines(2)) fails Refusal { problem: :no_rules, line_number: none }
}

test "a share is of its own tally's total, with the blocs that come after the rule" {
  rules = parse("bloc A: 60 4 1\nrule R: 55% >1/2 2/3\nbloc B: 40 7 8")
  expect rules[0].thresholds == Tallies(55, 6, 6)
}

test "the capital of i is always I, and ß counts as ss" {
  rules = parse("bloc Kır: 1 0 0\nbloc Kir: 1 0 0\nrule now: 1 0 0\nrule next: 1 0 0\ndrop KIR")
  expect rules[1].senate.names == ["Kır"]
  expect parse("bloc Weiß: 1 0 0\nbloc Weiss: 1 0 0") fails Refusal {
    problem: :repeated_name,
    line_number: 2,
  }
}

test "a bad line is refused, with its number" {
  cases: List<(Text, Problem)> = [
    ("bloc B 1 2 3", :unknown_line),
    ("party B: 1 2 3", :unknown_line),
    (": 1 2 3", :unknown_line),
    ("bloc : 1 2 3", :no_name),
    ("bloc B\u{1b}[2J: 1 2 3", :unprintable('\u{1b}')),
    ("bloc a: 1 2 3", :repeated_name),
    ("rule A: 1 2 3", :repeated_name),
    ("bloc B: 1 2", :bad_numbers),
    ("bloc B: 1 2 3 4", :bad_numbers),
    ("bloc B: -1 2 3", :bad_numbers),
    ("bloc B: 1.5 2 3", :bad_numbers),
    ("rule B: 1/2 2/3", :bad_needs),
    ("rule B: half 0 0", :bad_needs),
    ("rule B: > 1/2 0 0", :bad_needs),
    ("rule B: 1/2 0 0 # a remark", :bad_needs),
    ("rule B: 3/2 0 0", :over_the_whole),
    ("rule B: 0 66.667% 0", :bad_share),
    ("rule B: 0 0 >1", :bad_share),
    ("bloc B: 1/2 0 0", :misplaced_share),
    ("bloc B: {1 << 61} 0 0", :huge_number),
    ("bloc B: 99999999999999999999 0 0", :huge_number),
    ("rule B: {1 << 59} 1 1", :too_wide),
  ]

  for (line, problem) in cases {
    input = "bloc A: 1 1 1\nrule A: 1 1 1\n{line}\n"
    expect parse(input) fails Refusal { problem, line_number: 3 }
  }

  expect parse([0xff]) fails Refusal { problem: :not_utf8, line_number: 1 }
}

test "a comment that ends with a lone CR doesn't hide the next bloc" {
  input = "bloc B: 3 0 0\n# note\rbloc A: 5 0 0\nrule R: 3 0 0\n"
  expect parse(input) fails Refusal { problem: :odd_line_break('\r'), line_number: 2 }
}

// Everything that Unicode says ends a line.
table Ending          | text: Str {
  lf                  | "\n"
  cr_lf               | "\r\n"
  cr                  | "\r"
  vertical_tab        | "\u{b}"
  form_feed           | "\u{c}"
  next_line           | "\u{85}"
  line_separator      | "\u{2028}"
  paragraph_separator | "\u{2029}"
}

type Line = blank | comment | bloc | rule

test "however its lines end, an input is refused or has all its entries" (
  lines: List<(Line, Ending)>,
) {
  drawn = lines.first_items(6)
  var input = "bloc B: 1 1 1\nrule R: 1 1 1\n"
  for at, (line, ending) in drawn {
    input.add(match line {
      :blank => ending.text
      :comment => "# note{ending.text}"
      :bloc | :rule => "{line.name} {at}: 1 1 1{ending.text}"
    })
  }

  rules = parse(input) catch _ {
    expect drawn.any(((_, ending)) => ending is not :lf | :cr_lf)
    return
  }

  expect rules[0].senate.names.size == 1 + drawn.count(((line, _)) => line is :bloc)
  expect rules.size == 1 + drawn.count(((line, _)) => line is :rule)
}

test "a bloc that's too large for the word is blamed, and not the rule" {
  input = "rule R: 1 1 1\nbloc A: 1 1 1\nbloc B: 2000000 2000000 2000000\nbloc C: 1 1 1"
  expect parse(input) fails Refusal { problem: :too_wide, line_number: 3 }
}

test "a threshold from a share needs room in the word too" {
  blocs = each("bloc A: {(1 << 61) - 1} 0 0", "bloc A: {(1 << 60) - 1} 1 0")
  expect parse("{blocs}\nrule R: 100% 0 0")[0].thresholds.seats > 0
  expect parse("{blocs}\nrule R: >100% 0 0") fails Refusal { problem: :too_wide, line_number: 2 }
}

// Three numbers of about this many bits are near what a word can hold.
type Bits = Int where 17 <= it <= 22

test "numbers that don't fit are blamed on the first bloc that's too much, or else the first rule" (
  entries: [[Bits; 3]; 5],
) {
  var lines = List<Text>(), totals = [0; 3], blamed: Int? = none
  for at, bits in entries {
    is_bloc = at < 3
    lines.push(
      "{if is_bloc { "bloc" } else { "rule" }} {at}: {bits.map(n => "{1 << n}").join(" ")}"
    )
    var width = 0
    for tally in 0..3 {
      if is_bloc { totals[tally] += 1 << bits[tally] }
      width += max(u64(totals[tally]).bit_width(), bits[tally] + 1)
    }

    if width > 61 and blamed is none { blamed = lines.size }
  }

  _ = parse(lines.join("\n")) catch refusal {
    expect refusal == Refusal { problem: :too_wide, line_number: blamed }
    return
  }

  expect blamed is none
}

test "damaged input is read or refused, and never panics" (position: u8, inserted: List<u8>) {
  plain = "# x\nbloc Ré: 30 2 1\nbloc B: 1 0 9\nrule R: 3 1 1\n"
  shares_and_changes =
    "rule S: >2/3 5.25% 0\nset A: 1 2 3\nadmit É: 1 0 0\nmerge \"C\" + Ré\nrule T: 1 1 1\ndrop Ré"
  (intact, valid) = each(("", plain), (proposal, shares_and_changes))
  at = Int(position) % valid.size
  _ = parse(concat([intact, valid.bytes[..at], inserted, valid.bytes[at + 1..]])) catch _ { return }
}
