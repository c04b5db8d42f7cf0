// The rules for what a bloc or a rule may be called.
import unicode
import ./refusal { Problem }
import ./values { has_digit }

// Fails if the name can't be on a `bloc`, `rule`, `set` or `admit` line.
pub fn validate(name: Str) {
  if name.is_empty() { fail Problem.no_name }
  if could_hide_values(name) { fail Problem.values_in_name }
  if first_forbidden(name) is some(char) { fail Problem.unprintable(char) }
}

// Says what's wrong with a name that matches no bloc. One that has a forbidden character may look
// just like a bloc's, so the character is blamed. Spaces around it, even tabs, are never the
// reason.
pub fn why_unknown(name: Str) -> Problem {
  if first_forbidden(unicode.trim(name)) is some(char) { :unprintable(char) } else { :unknown_bloc }
}

fn first_forbidden(name: Str) -> Char? {
  for char in name.chars {
    if char.is_unsafe_to_print() { return char }
  }

  none
}

// A name runs to its line's last colon. If that colon belongs to a remark or to another entry, the
// name has taken in the line's own values, which may be mistyped.
fn could_hide_values(name: Str) -> Bool {
  if name.cut(':').1 is some(after_colon) and after_colon.has('#') { return true }

  var in_a_row = 0
  for word in unicode.words(name) {
    in_a_row = if has_digit(word) { in_a_row + 1 } else { 0 }
    if in_a_row == 3 { return true }
  }

  false
}
