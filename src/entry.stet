// Reads one line of the input. A line with values gives seats, regions and committees:
//
//     # A comment
//     bloc Hill Farmers: 30 2 1
//     rule current: 51 0 0
//     rule reform: 55% >1/2 0
//     set Hill Farmers: 35 2 1
//     drop Outer Isles
import unicode
import ./changes { Change }
import ./listing { names_in }
import ./naming
import ./refusal { Problem }
import ./senate { Need }
import ./tallies { Tallies }
import ./values { parse_needs, parse_weight }

pub type Entry = bloc(name: Text, Tallies) | rule(name: Text, [Need; 3]) | change(Change)

// The kinds of line that have a name, a colon and three values.
pub type Kind = bloc | rule | set | admit

// Returns none for a blank line or a comment.
pub fn parse(bytes: [u8]) -> Entry? {
  line = unicode.trim(bytes.utf8() else fail Problem.not_utf8)

  // An editor may show what follows such a break as its own line, so a comment mustn't hide it.
  for char in line.chars {
    if is_line_break(char) { fail Problem.odd_line_break(char) }
  }

  if line.is_empty() or line.starts_with("#") { return none }

  // These two have no values, so a colon is just part of a name.
  if after_keyword(line, "drop") is some(dropped) {
    if dropped.is_empty() { fail Problem.nobody_to_drop }
    return :change(:drop(dropped))
  }

  if after_keyword(line, "merge") is some(list) {
    members = names_in(list) else fail Problem.bad_members
    if members.size < 2 { fail Problem.too_few_members }
    return :change(:merge(members))
  }

  (heading, some(values)) = line.cut_last(':') else fail Problem.unknown_line
  keyword = heading.words().first() else fail Problem.unknown_line
  kind = Kind.from_name(keyword) else fail Problem.unknown_line
  name = unicode.trim(heading.trim_prefix(keyword))
  naming.validate(name)

  match kind {
    :bloc => :bloc(name, parse_weight(values))
    :rule => :rule(name, parse_needs(values))
    :set => :change(:set(name, parse_weight(values)))
    :admit => :change(:admit(name, parse_weight(values)))
  }
}

fn after_keyword(line: Str, keyword: Str) -> Str? {
  if line.words().first() == keyword { unicode.trim(line.trim_prefix(keyword)) } else { none }
}

fn is_line_break(char: Char) -> Bool { char is '\n'..='\r' | '\u{85}' | '\u{2028}' | '\u{2029}' }
