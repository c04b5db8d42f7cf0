// Reads a senate's blocs and rules. Each line gives seats, regions and committees:
//
//     # A comment
//     bloc Hill Farmers: 30 2 1
//     rule current: 51 0 0
import unicode
import ./coalitions { max_blocs }
import ./game { Game }
import ./tallies { Amount, Tallies }

const byte_order_mark = "\u{feff}"

// The blocs' names and weights are in the order of their lines.
pub type Senate { pub readonly names: List<Text>, pub readonly weights: List<Tallies> }
  claim 1 <= @weights.size <= max_blocs and @names.size == @weights.size

// Rules that have the same senate share it, since a file may have very many.
pub data Rule { name: Text, senate: Frozen<Senate>, thresholds: Tallies }

pub fn Rule.game(self) -> Game {
  claim result.weights == @senate.weights and result.thresholds == @thresholds

  Game(@senate.weights, @thresholds) else panic("parse refuses a rule that doesn't fit")
}

pub table Problem | message: Str {
  not_utf8        | "this isn't UTF-8 text"
  odd_line_break  | "a line has to end with LF or CR LF, and this has another kind of line break"
  unknown_line    | "expected `bloc NAME: SEATS REGIONS COMMITTEES`, or the same with `rule`"
  no_name         | "expected a name before the colon"
  unprintable     | "a name can't have a tab or another control character"
  repeated_name   | "that name is already taken"
  bad_numbers     | "expected three whole numbers, 0 or more: seats, regions and committees"
  after_numbers   | "nothing can follow the three numbers, so put the rest on its own line"
  huge_number     | "that number is too large for one 64-bit word"
  too_many_blocs  | "a senate can have at most 30 blocs"
  too_wide        | "the three tallies need more than one 64-bit word, so count in larger units"
  no_blocs        | "there are no blocs, so add a line such as `bloc Farmers: 30 2 1`"
  no_rules        | "there is no rule, so add a line such as `rule current: 51 0 0`"
}

// The line number is none if the problem is something that's missing from the whole input.
pub data Refusal { problem: Problem, line_number: Int? }

type Kind = bloc | rule
type Entry { kind: Kind, name: Text, tallies: Tallies, line_number: Int }

pub fn parse(input: [u8]) -> List<Rule> {
  var blocs = List<Entry>(), rules = List<Entry>(), taken = Set<(Kind, Text)>(), line_number = 0
  for line in (input.strip_prefix(byte_order_mark) else input).split('\n') {
    line_number += 1
    parsed = parse_line(line, line_number) catch problem { fail Refusal { problem, line_number } }
    entry = parsed else continue
    if not taken.add((entry.kind, unicode.name_key(entry.name))) {
      fail Refusal { problem: :repeated_name, line_number }
    }

    match entry.kind {
      :bloc if blocs.size == max_blocs => fail Refusal { problem: :too_many_blocs, line_number }
      :bloc => blocs.push(entry)
      :rule => rules.push(entry)
    }
  }

  if blocs.is_empty() { fail Refusal { problem: :no_blocs, line_number: none } }
  if rules.is_empty() { fail Refusal { problem: :no_rules, line_number: none } }
  weights = blocs.map(bloc => bloc.tallies)
  for at, bloc in blocs {
    if Game(weights[..at + 1], Tallies(0, 0, 0)) is none {
      fail Refusal { problem: :too_wide, line_number: bloc.line_number }
    }
  }

  if rules.first_where(rule => Game(weights, rule.tallies) is none) is some(rule) {
    fail Refusal { problem: :too_wide, line_number: rule.line_number }
  }

  senate = Frozen.of(Senate { names: blocs.map(bloc => bloc.name), weights })
  rules.map(rule => Rule { name: rule.name, senate, thresholds: rule.tallies })
}

// Returns none for a blank line or a comment.
fn parse_line(bytes: [u8], line_number: Int) -> Entry? {
  line = unicode.trim(bytes.utf8() else fail Problem.not_utf8)

  // An editor may show what follows such a break as its own line, so a comment mustn't hide it.
  if line.chars.any(char => is_line_break(char)) { fail Problem.odd_line_break }
  if line.is_empty() or line.starts_with("#") { return none }

  (heading, some(numbers)) = line.cut_last(':') else fail Problem.unknown_line
  keyword = heading.words().first() else fail Problem.unknown_line
  kind = Kind.from_name(keyword) else fail Problem.unknown_line
  name = unicode.trim(heading.trim_prefix(keyword))
  if name.is_empty() { fail Problem.no_name }
  if has_an_entrys_numbers(name) { fail Problem.after_numbers }
  if name.char_list().any(char => char.is_unsafe_to_print()) { fail Problem.unprintable }

  [seats, regions, committees] =
    numbers.words().map(word => parse_amount(word)) else fail Problem.bad_numbers
  Entry { kind, name, tallies: Tallies { seats, regions, committees }, line_number }
}

fn is_line_break(char: Char) -> Bool { char is '\n'..='\r' | '\u{85}' | '\u{2028}' | '\u{2029}' }

// A name may have colons. But if three numbers follow one, the entry ended there, and the line's
// last colon belongs to a remark or to another entry.
fn has_an_entrys_numbers(name: Str) -> Bool {
  (_, some(rest)) = name.cut(':') else return false
  rest.split(':').any(part => {
    [seats, regions, committees, ..] = part.words().list() else return false
    is_number(seats) and is_number(regions) and committees[0].is_digit()
  })
}

fn is_number(word: Str) -> Bool { word.bytes.all(byte => byte.is_digit()) }

fn parse_amount(word: Str) -> Amount {
  if not is_number(word) { fail Problem.bad_numbers }
  number = word.parse_digits(10) else fail Problem.huge_number
  Amount.of(number) else fail Problem.huge_number
}
