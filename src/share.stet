// A threshold that's given as a share of a tally's total, such as 2/3, 66.67% or >1/2.
import ./refusal { Problem }
import ./tallies { Amount }

const max_denominator = 1_000_000
const hundredths_in_whole = 10_000

pub data Share {
  part: Int,
  whole: Int,
  must_exceed: Bool,
  // The fraction or the percentage as the clerk wrote it, without any `>`.
  written: Text,
} where 0 <= part <= whole, 1 <= whole <= max_denominator

pub spec fn Share.is_met(self, held: Int, total: Int) -> Bool {
  if @must_exceed { held * @whole > total * @part } else { held * @whole >= total * @part }
}

pub fn Share.threshold(self, total: Amount) -> Int {
  claim never panics

  // It's the least number that meets the share.
  claim @is_met(result, total) and not @is_met(result - 1, total)

  // All the blocs together can meet any share, unless it asks for more than they have.
  claim 0 <= result <= total + 1
  claim (result > total) == (@must_exceed and (@part == @whole or total == 0))

  if @must_exceed {
    (total.mul_div(@part, @whole, :floor) else never) + 1
  } else {
    total.mul_div(@part, @whole, :ceiling) else never
  }
}

pub fn parse(word: Str) -> Share {
  written = word.trim_prefix(">")
  (part, whole) = if written.strip_suffix("%") is some(percentage) {
    (parse_hundredths(percentage), hundredths_in_whole)
  } else {
    parse_fraction(written)
  }

  if part > whole { fail Problem.over_the_whole }
  Share { part, whole, must_exceed: word.starts_with(">"), written }
}

fn parse_fraction(text: Str) -> (Int, Int) {
  (above, some(below)) = text.cut('/') else fail Problem.bad_share
  numerator = above.parse_digits(10) else fail Problem.bad_share
  denominator = below.parse_digits(10) else fail Problem.bad_denominator
  if not (1 <= denominator <= max_denominator) { fail Problem.bad_denominator }
  (numerator, denominator)
}

fn parse_hundredths(text: Str) -> Int {
  (units, after_point) = text.cut('.')
  decimals = after_point else "00"
  if units.is_empty() or decimals.is_empty() or decimals.size > 2 { fail Problem.bad_share }
  "{units}{decimals.pad_end(2, '0')}".parse_digits(10) else fail Problem.bad_share
}
