// A threshold that's given as a share of a tally's total, such as 2/3, 66.67% or >1/2.
import ./tallies { Amount }

pub const max_denominator = 1_000_000

pub data Share {
  part: Int,
  whole: Int,
  must_exceed: Bool,
  // The fraction or the percentage as the clerk wrote it, without any `>`.
  written: Text,
} where 0 <= part <= whole, 1 <= whole <= max_denominator

pub spec fn Share.is_met(self, held: Int, total: Int) -> Bool {
  if @must_exceed { held * @whole > total * @part } else { held * @whole >= total * @part }
}

pub fn Share.threshold(self, total: Amount) -> Int {
  claim never panics

  // It's the least number that meets the share.
  claim @is_met(result, total) and not @is_met(result - 1, total)

  // All the blocs together can meet any share, unless it asks for more than they have.
  claim 0 <= result <= total + 1
  claim (result > total) == (@must_exceed and (@part == @whole or total == 0))

  if @must_exceed {
    (total.mul_div(@part, @whole, :floor) else never) + 1
  } else {
    total.mul_div(@part, @whole, :ceiling) else never
  }
}
