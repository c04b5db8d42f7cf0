// Reads the three values at the end of a line. A bloc's are whole numbers, and a rule's may be
// shares too.
import ./refusal { Problem }
import ./senate { Need }
import ./share { Share, max_denominator }
import ./tallies { Amount, Tallies }

const hundredths_in_whole = 10_000

pub fn parse_weight(values: Str) -> Tallies {
  [seats, regions, committees] =
    values.words().map(word => parse_amount(word)) else fail Problem.bad_numbers
  Tallies { seats, regions, committees }
}

pub fn parse_needs(values: Str) -> [Need; 3] {
  [seats, regions, committees] =
    values.words().map(word => parse_need(word)) else fail Problem.bad_needs
  [seats, regions, committees]
}

fn parse_need(word: Str) -> Need {
  if is_number(word) { return :number(parse_amount(word)) }
  if not is_meant_as_a_share(word) { fail Problem.bad_needs }
  :share(Box.of(parse_share(word)))
}

fn parse_amount(word: Str) -> Amount {
  if is_meant_as_a_share(word) { fail Problem.misplaced_share }
  if not is_number(word) { fail Problem.bad_numbers }
  number = word.parse_digits(10) else fail Problem.huge_number
  Amount.of(number) else fail Problem.huge_number
}

// This picks which message a bad value gets. A near miss such as 3/2, 66.667% or >51 gets one about
// shares. Anything else, such as the date 1/2/2027, gets the one that asks for three values.
fn is_meant_as_a_share(word: Str) -> Bool {
  if word.starts_with(">") or word.has('%') { return has_digit(word) }
  (numerator, some(denominator)) = word.cut('/') else return false
  is_number(numerator) and is_number(denominator)
}

fn parse_share(word: Str) -> Share {
  written = word.trim_prefix(">")
  (part, whole) = if written.strip_suffix("%") is some(percentage) {
    (parse_hundredths(percentage), hundredths_in_whole)
  } else {
    parse_fraction(written)
  }

  if part > whole { fail Problem.over_the_whole }
  Share { part, whole, must_exceed: word.starts_with(">"), written }
}

fn parse_fraction(text: Str) -> (Int, Int) {
  (above, some(below)) = text.cut('/') else fail Problem.bad_share
  numerator = above.parse_digits(10) else fail Problem.bad_share
  denominator = below.parse_digits(10) else fail Problem.bad_denominator
  if not (1 <= denominator <= max_denominator) { fail Problem.bad_denominator }
  (numerator, denominator)
}

fn parse_hundredths(text: Str) -> Int {
  (units, after_point) = text.cut('.')
  decimals = after_point else "00"
  if units.is_empty() or decimals.is_empty() or decimals.size > 2 { fail Problem.bad_share }
  "{units}{decimals.pad_end(2, '0')}".parse_digits(10) else fail Problem.bad_share
}

fn is_number(word: Str) -> Bool {
  not word.is_empty() and word.bytes.all(byte => byte.is_digit())
}

pub fn has_digit(word: Str) -> Bool { word.bytes.any(byte => byte.is_digit()) }
