import ./entry { Kind }

fn bloc_lines(count: Size) -> Text { List.filled_by(count, i => "bloc B{i}: 1 1 1\n").join("") }

test "blocs and rules may come in any order, among comments and blank lines" {
  rules = parse(
    "\u{feff}# note: 1\r\nrule Act 5: 3 0 1\r\n\r\n  bloc\tHill Farmers :30\t2  1 \nbloc Ré: Union: 0 007 0"
  )
  expect rules[0].senate.names == ["Hill Farmers", "Ré: Union"]
  expect rules[0].senate.weights == [Tallies(30, 2, 1), Tallies(0, 7, 0)]
  expect rules.map(rule => (rule.name, rule.thresholds)) == [("Act 5", Tallies(3, 0, 1))]
}

test "a bad line is refused, with its number" {
  cases: List<(Text, Problem)> = [
    ("bloc B 1 2 3", :unknown_line),
    ("party B: 1 2 3", :unknown_line),
    (": 1 2 3", :unknown_line),
    ("bloc : 1 2 3", :no_name),
    ("bloc B\u{1b}[2J: 1 2 3", :unprintable('\u{1b}')),
    ("bloc a: 1 2 3", :repeated_name),
    ("rule A: 1 2 3", :repeated_name),
    ("bloc B: 1 2", :bad_numbers),
    ("bloc B: 1 2 3 4", :bad_numbers),
    ("bloc B: -1 2 3", :bad_numbers),
    ("bloc B: 1.5 2 3", :bad_numbers),
    ("rule B: 1/2 2/3", :bad_needs),
    ("rule B: half 0 0", :bad_needs),
    ("rule B: > 1/2 0 0", :bad_needs),
    ("rule B: 1/2 0 0 # a remark", :bad_needs),
    ("rule B: 3/2 0 0", :over_the_whole),
    ("rule B: 0 66.667% 0", :bad_share),
    ("rule B: 0 0 >1", :bad_share),
    ("bloc B: 1/2 0 0", :misplaced_share),
    ("bloc B: {1 << 61} 0 0", :huge_number),
    ("bloc B: 99999999999999999999 0 0", :huge_number),
    ("rule B: {1 << 59} 1 1", :too_wide),
  ]

  for (line, problem) in cases {
    input = "bloc A: 1 1 1\nrule A: 1 1 1\n{line}\n"
    expect parse(input) fails Refusal { problem, line_number: 3 }
  }

  expect parse([0xff]) fails Refusal { problem: :not_utf8, line_number: 1 }
}

test "a remark or a second entry after the numbers doesn't take their place" {
  line =
    each("bloc A: 5 0 0 # was: 1 0 0", "bloc A: 5 0 0 bloc C: 1 0 0", "rule S: 5 0 0, not: 3 0 0")
  input = "bloc B: 3 0 0\nrule R: 5 0 0\n{line}"
  expect parse(input) fails Refusal { problem: :values_in_name, line_number: 3 }
}

test "a remark after a rule's shares doesn't take their place, even if a share is malformed" {
  values = each("2/3 0 0", "0 55% 0", "0 0 >1/2", ">50% >1/2 66.67%", "3/2 .5% >1", "0 0 .5%")
  remark = each(" # was: 1/2 0 0", ", not: 1 0 0", " rule S: 1 0 0")
  input = "bloc B: 3 0 0\nrule R: {values}{remark}"
  expect parse(input) fails Refusal { problem: :values_in_name, line_number: 2 }
}

test "a name may still have what only resembles shares" {
  name = each("Session: 2026 / 2027", "Plan: 2 > 1", "Up: 5 % 2", "Act: 2/3 or 55%")
  rules = parse("bloc {name}: 5 0 0\nrule {name}: 3 0 0")
  expect rules[0].senate.names == [name] and rules[0].name == name
}

test "three words with digits are refused in a name, even if they aren't values" {
  name = each("Due: 1/2/2027 10 30", "Act: 1/2 3 4", "Wards 1, 2, 3")
  expect parse(input_with(each(Kind.all), name)) fails Refusal {
    problem: :values_in_name,
    line_number: 4,
  }
}

test "a share is of its own tally's total, with the blocs that come after the rule" {
  rules = parse("bloc A: 60 4 1\nrule R: 55% >1/2 2/3\nbloc B: 40 7 8")
  expect rules[0].thresholds == Tallies(55, 6, 6)
}

test "a threshold from a share needs room in the word too" {
  blocs = each("bloc A: {(1 << 61) - 1} 0 0", "bloc A: {(1 << 60) - 1} 1 0")
  expect parse("{blocs}\nrule R: 100% 0 0")[0].thresholds.seats > 0
  expect parse("{blocs}\nrule R: >100% 0 0") fails Refusal { problem: :too_wide, line_number: 2 }
}

// What a clerk might write after an entry.
table Extra | text: Str {
  space     | " "
  hash      | "#"
  word      | "was"
  colon     | ":"
  number    | " 7"
  numbers   | ": 1 2 3"
  entry     | " bloc C: 1 2 3"
}

test "whatever follows an entry on its line, it's read as written or refused" (
  extras: List<Extra>,
  seats: u16,
) {
  name = each("A", "Article 5:2", "Plan B: 2027 or 2028", "#1")
  after = extras.first_items(4).map(extra => "{extra.text}").join("")
  rules = parse("rule R: 1 1 1\nbloc {name}: {seats} 0 4{after}") catch refusal {
    expect refusal.line_number == 2 and not after.is_blank()
    return
  }

  expect rules[0].senate.names == [name] and rules[0].senate.weights == [Tallies(seats, 0, 4)]
}

table Space | text: Str {
  plain     | " "
  wide      | "   "
  no_break  | "\u{a0}"
  thin      | "\u{2009}"
  narrow    | "\u{202f}"
  east      | "\u{3000}"
}

// A value as a clerk might type it in one word, rightly or not.
table Typed | text: Str {
  number    | "1200"
  grouped   | "1,200"
  negative  | "-5"
  letter_o  | "12O0"
  share     | ">1/2"
  decimal   | "66,7%"
}

// Line 4 is of this kind. A `set` has the bloc that it names on the next line.
fn input_with(kind: Kind, name: Str) -> Text {
  later = if kind is :set { "bloc {name}: 1 1 1" } else { "" }
  "bloc Z: 1 1 1\nrule Y: 1 1 1\nrule Z: 1 1 1\n{kind.name} {name}: 7 8 9\n{later}"
}

test "however its three values are typed, a line never gets those of what follows it" (
  kind: Kind,
  values: [(Space, Typed); 3],
) {
  colon = each(":", ";", "")
  typed = values.map(((space, value)) => "{space.text}{value.text}").join("")
  rest = each("  # was", ", not", "  bloc West")
  expect parse(input_with(kind, "North{colon}{typed}{rest}")) fails Refusal { line_number: 4, .. }
}

test "however few values follow its colon, a line never gets those of a # remark" (
  kind: Kind,
  values: [(Space, Typed); 2],
) {
  typed = values.first_items(each(0..=2)).map(((space, value)) => "{space.text}{value.text}")
  name = "North:{typed.join("")}{each("#", "  # was")}"
  expect parse(input_with(kind, name)) fails Refusal { line_number: 4, .. }
}

table Word | text: Str | has_digit: Bool = false {
  letters  | "Ré"
  number   | "2027"    | true
  mixed    | "B2b"     | true
  arabic   | "٣"
  colon    | "Plan:"
  clause   | "5:2"     | true
  hash     | "#"
  numbered | "#3"      | true
}

test "a name is refused just if it breaks the owner's rule, and is otherwise read as written" (
  kind: Kind,
  drawn: [(Word, Space); 5],
) {
  words = drawn.first_items(each(1..=5))
  var name = "", breaks_the_rule = false
  for at, (word, space) in words {
    name.add(if at == 0 { word.text } else { "{space.text}{word.text}" })
    earlier = words[..at].map(((other, _)) => other)
    if word is :hash | :numbered and earlier.any(other => other is :colon | :clause) {
      breaks_the_rule = true
    }

    if at >= 2 and word.has_digit and earlier[at - 1].has_digit and earlier[at - 2].has_digit {
      breaks_the_rule = true
    }
  }

  if breaks_the_rule {
    expect parse(input_with(kind, name)) fails Refusal { line_number: 4, .. }
    return
  }

  rules = parse(input_with(kind, name))
  if kind is :rule {
    expect rules[2].name == name and rules[2].thresholds == Tallies(7, 8, 9)
  } else {
    expect rules[1].blocs() == ["Z: 1 1 1", "{name}: 7 8 9"]
  }
}

test "a comment that ends with a lone CR doesn't hide the next bloc" {
  input = "bloc B: 3 0 0\n# note\rbloc A: 5 0 0\nrule R: 3 0 0\n"
  expect parse(input) fails Refusal { problem: :odd_line_break('\r'), line_number: 2 }
}

// Everything that Unicode says ends a line.
table Ending          | text: Str {
  lf                  | "\n"
  cr_lf               | "\r\n"
  cr                  | "\r"
  vertical_tab        | "\u{b}"
  form_feed           | "\u{c}"
  next_line           | "\u{85}"
  line_separator      | "\u{2028}"
  paragraph_separator | "\u{2029}"
}

type Line = blank | comment | bloc | rule

test "however its lines end, an input is refused or has all its entries" (
  lines: List<(Line, Ending)>,
) {
  drawn = lines.first_items(6)
  var input = "bloc B: 1 1 1\nrule R: 1 1 1\n"
  for at, (line, ending) in drawn {
    input.add(match line {
      :blank => ending.text
      :comment => "# note{ending.text}"
      :bloc | :rule => "{line.name} {at}: 1 1 1{ending.text}"
    })
  }

  rules = parse(input) catch _ {
    expect drawn.any(((_, ending)) => ending is not :lf | :cr_lf)
    return
  }

  expect rules[0].senate.names.size == 1 + drawn.count(((line, _)) => line is :bloc)
  expect rules.size == 1 + drawn.count(((line, _)) => line is :rule)
}

test "a bloc that's too large for the word is blamed, and not the rule" {
  input = "rule R: 1 1 1\nbloc A: 1 1 1\nbloc B: 2000000 2000000 2000000\nbloc C: 1 1 1"
  expect parse(input) fails Refusal { problem: :too_wide, line_number: 3 }
}

// Three numbers of about this many bits are near what a word can hold.
type Bits = Int where 17 <= it <= 22

test "numbers that don't fit are blamed on the first bloc that's too much, or else the first rule" (
  entries: [[Bits; 3]; 5],
) {
  var lines = List<Text>(), totals = [0; 3], blamed: Int? = none
  for at, bits in entries {
    is_bloc = at < 3
    lines.push(
      "{if is_bloc { "bloc" } else { "rule" }} {at}: {bits.map(n => "{1 << n}").join(" ")}"
    )
    var width = 0
    for tally in 0..3 {
      if is_bloc { totals[tally] += 1 << bits[tally] }
      width += max(u64(totals[tally]).bit_width(), bits[tally] + 1)
    }

    if width > 61 and blamed is none { blamed = lines.size }
  }

  _ = parse(lines.join("\n")) catch refusal {
    expect refusal == Refusal { problem: :too_wide, line_number: blamed }
    return
  }

  expect blamed is none
}

test "there are 1 to 30 blocs, and at least one rule" {
  rule = "rule R: 1 1 1\n"
  expect parse(rule + bloc_lines(30))[0].senate.names.size == 30
  expect parse(rule + bloc_lines(31)) fails Refusal { problem: :too_many_blocs, line_number: 32 }
  expect parse(rule) fails Refusal { problem: :no_blocs, line_number: none }
  expect parse(bloc_lines(2)) fails Refusal { problem: :no_rules, line_number: none }
}

test "damaged input is read or refused, and never panics" (position: u8, inserted: List<u8>) {
  valid = "# x\nbloc Ré: 30 2 1\nbloc B: 1 0 9\nrule R: 3 1 1\n".bytes
  at = Int(position) % valid.size
  _ = parse(concat([valid[..at], inserted, valid[at + 1..]])) catch _ { return }
}

// Changes that follow this start at line 6.
const proposal =
  "bloc A: 1 0 2\nbloc Ré: 2 1 0\nbloc C: 4 3 1\nrule now: 1/2 0 0\nrule next: 1/2 0 0\n"

fn Rule.blocs(self) -> List<Text> {
  List.filled_by(@senate.names.size, bloc => {
    weight = @senate.weights[bloc]
    "{@senate.names[bloc]}: {weight.seats} {weight.regions} {weight.committees}"
  })
}

test "set changes a bloc for the nearest rule above, and that rule's shares follow" {
  rules = parse("{proposal}set RÉ: 9 8 7\nset d: 20 0 0\nrule last: 1/2 0 0\nbloc D: 8 0 0")
  expect rules[1].blocs() == ["A: 1 0 2", "Ré: 9 8 7", "C: 4 3 1", "D: 20 0 0"]
  expect rules[each(0, 2)].blocs() == ["A: 1 0 2", "Ré: 2 1 0", "C: 4 3 1", "D: 8 0 0"]
  expect rules.map(rule => rule.thresholds.seats) == [8, 17, 8]
}

test "the capital of i is always I, and ß counts as ss" {
  rules = parse("bloc Kır: 1 0 0\nbloc Kir: 1 0 0\nrule now: 1 0 0\nrule next: 1 0 0\ndrop KIR")
  expect rules[1].senate.names == ["Kır"]
  expect parse("bloc Weiß: 1 0 0\nbloc Weiss: 1 0 0") fails Refusal {
    problem: :repeated_name,
    line_number: 2,
  }
}

test "a change before the second rule is refused" {
  before = each("bloc A: 1 1 1\n\n", "bloc A: 1 1 1\nrule R: 1 1 1\n")
  change = each("set A: 2 2 2", "admit B: 2 2 2", "drop A", "merge A + B")
  input = "{before}{change}\nrule S: 1 1 1\nrule T: 1 1 1"
  expect parse(input) fails Refusal { problem: :early_change, line_number: 3 }
}

test "a bad change is refused, with its line's number or its rule's" {
  cases: List<(Text, Problem, Int)> = [
    ("set A", :unknown_line, 6),
    ("set A: 1 2", :bad_numbers, 6),
    ("set A: 1/2 0 0", :misplaced_share, 6),
    ("set A: 1 0 0 # was: 2 0 0", :values_in_name, 6),
    ("set A: {1 << 61} 0 0", :huge_number, 6),
    ("set X: 1 0 0", :unknown_bloc, 6),
    ("set A: 1 0 2\nset a: 1 0 2", :named_twice, 7),
    ("set A: {1 << 60} 0 0", :too_wide, 5),
    ("set A: {1 << 60} 0 0\nset C: {1 << 60} 0 0", :too_wide, 5),
    ("admit : 1 0 0", :no_name, 6),
    ("admit X: 0 50% 0", :misplaced_share, 6),
    ("admit X: 1 0 0 drop A: 2 0 0", :values_in_name, 6),
    ("admit X\u{1b}[2J: 1 0 0", :unprintable('\u{1b}'), 6),
    ("admit a: 1 0 0", :repeated_name, 6),
    ("admit X: 1 0 0\nbloc x: 1 0 0", :repeated_name, 6),
    ("drop A\nadmit A: 1 0 0", :repeated_name, 7),
    ("admit X: 1 0 0\nadmit x: 1 0 0", :repeated_name, 7),
    ("admit X: 1 0 0\nset X: 2 0 0", :unknown_bloc, 7),
    ("admit X: 1 0 0\nrule last: 1 0 0\ndrop X", :unknown_bloc, 8),
    ("admit X: {1 << 60} 0 0", :too_wide, 5),
    ("dropA", :unknown_line, 6),
    ("drop", :nobody_to_drop, 6),
    ("drop A # too small", :unknown_bloc, 6),
    ("drop A: 1 0 2", :unknown_bloc, 6),
    ("drop A\ndrop a", :named_twice, 7),
    ("set A: 1 0 0\ndrop A", :named_twice, 7),
    ("drop A\ndrop Ré\ndrop C", :nobody_left, 5),
    ("merge", :too_few_members, 6),
    ("merge A", :too_few_members, 6),
    (`merge "A + C"`, :too_few_members, 6),
    ("merge A+C", :bad_members, 6),
    ("merge A + X", :unknown_bloc, 6),
    ("admit X: 1 0 0\nmerge A + X", :unknown_bloc, 7),
    ("merge A + C\ndrop A + C", :unknown_bloc, 7),
    ("merge A + C + a", :named_twice, 6),
    ("merge A + C\nmerge Ré + C", :named_twice, 7),
    ("merge A + C\nset A: 1 0 0", :named_twice, 7),
    ("drop C\nmerge A + C", :named_twice, 7),
    ("merge C + A\nbloc a + c: 1 0 0", :merged_is_taken, 6),
    ("admit a + c: 1 0 0\nmerge C + A", :merged_is_taken, 7),
    ("merge C + A\nadmit a + c: 1 0 0", :repeated_name, 7),
  ]

  for (changes, problem, line_number) in cases {
    expect parse(proposal + changes) fails Refusal { problem, line_number }
  }
}

test "only the senate after all of a rule's changes has to fit, with that rule's thresholds" {
  changes = "set A: {1 << 60} 0 0\nset Ré: 1 0 0\nset C: 1 0 0"
  expect parse(proposal + changes)[1].thresholds == Tallies((1 << 59) + 1, 0, 0)

  input = "bloc A: {1 << 60} 0 0\nrule now: 1 0 0\nrule next: 1 1 1\nset A: 1 1 1"
  expect parse(input)[1].thresholds == Tallies(1, 1, 1)
}

test "admit adds blocs at the end, even after every other has been dropped" {
  rules = parse(
    "{proposal}admit Z: 5 0 0\ndrop a\nadmit Y: 6 0 0\nbloc D: E: 8 0 0\nrule last: 1 0 0\n"
      + "drop A\ndrop Ré\ndrop C\ndrop\td: e\nadmit Z: 7 0 0"
  )
  expect rules[1].blocs() == ["Ré: 2 1 0", "C: 4 3 1", "D: E: 8 0 0", "Z: 5 0 0", "Y: 6 0 0"]
  expect rules[1].senate.successors == [none, 0, 1, 2]
  expect rules[2].blocs() == ["Z: 7 0 0"]
}

test "the limit of 30 blocs is on the senate after all of a rule's changes" {
  input = "{bloc_lines(30)}rule now: 1 0 0\nrule swap: 1 0 0\nadmit New: 1 0 0\n"
  expect parse("{input}drop B1")[1].senate.names.size == 30
  expect parse(input) fails Refusal { problem: :too_many_blocs, line_number: 32 }
}

test "a merged bloc holds its members' sums, and stands where the earliest stood" {
  rules = parse(
    "{proposal}merge \"50+\" + c + RÉ\nmerge e: f + a\nbloc 50+: 8 0 0\nbloc D: 16 0 0\nbloc E: F: 32 1 1"
  )
  expect rules[1].blocs() == ["A + E: F: 33 1 3", `Ré + C + "50+": 14 4 1`, "D: 16 0 0"]
  expect rules[1].senate.successors == [0, 1, 1, 1, 2, 0]
}

test "a merge ignores spaces around a quoted name, even tabs" {
  expect parse("{proposal}merge \"A\t\" + C")[1].senate.names == ["A + C", "Ré"]
  expect parse("{proposal}merge \"X\t\" + C") fails Refusal {
    problem: :unknown_bloc,
    line_number: 6,
  }
}

test "damaged shares and changes are read or refused, and never panic" (
  position: u8,
  inserted: List<u8>,
) {
  changes =
    "rule S: >2/3 5.25% 0\nset A: 1 2 3\nadmit É: 1 0 0\nmerge \"C\" + Ré\nrule T: 1 1 1\ndrop Ré"
  at = Int(position) % changes.size
  damaged = concat([proposal, changes.bytes[..at], inserted, changes.bytes[at + 1..]])
  _ = parse(damaged) catch _ { return }
}
