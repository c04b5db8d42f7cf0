// How names are written in a list of coalitions, which is also how a merge gives its members.

pub const nobody = "(no blocs at all)"

// A list puts a name in quotes if it could be taken for other blocs, or for none.
pub fn as_listed(name: Str) -> Text {
  claim result == name or result == "\"{name.replace(`"`, `""`)}\""

  // It never shows a bare plus, or looks like the empty coalition.
  claim if result.has('+') { result.starts_with(`"`) and result.ends_with(`"`) }
  claim result != nobody

  could_mislead = name.has('+') or name.starts_with(`"`) or name == nobody
  if could_mislead { "\"{name.replace(`"`, `""`)}\"" } else { name }
}

// Reads listed names that have a plus between each two. Returns none if they're written another
// way.
pub fn names_in(list: Str) -> List<Text>? {
  var names = List<Text>(), rest = list
  while not rest.is_empty() {
    (name, after) = try first_name(if names.is_empty() { rest } else { try after_plus(rest) })
    names.push(name)
    rest = after
  }

  names
}

// The plus needs a space on each side, or the bloc A+B without its quotes would be read as A and B.
fn after_plus(text: Str) -> Str? {
  plus = text.trim_start()
  after = try plus.strip_prefix("+")
  next = after.trim_start()
  if plus.size < text.size and next.size < after.size { next } else { none }
}

// Returns the name and what follows it.
fn first_name(text: Str) -> (Text, Str)? {
  if text.strip_prefix(`"`) is some(inside) { return quoted_name(inside) }
  name = text.cut('+').0.trim_end()
  if name.is_empty() { none } else { (name, text[name.size..]) }
}

fn quoted_name(after_quote: Str) -> (Text, Str)? {
  var name = "", rest = after_quote
  loop {
    (part, some(after)) = rest.cut('"') else return none
    name.add(part)
    rest = after.strip_prefix(`"`) else return (name, after)
    name.add(`"`)
  }
}
