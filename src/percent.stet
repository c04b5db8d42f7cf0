// Shows exact fractions as percentages with two decimal places.

const hundredths_in_whole = 10_000

// The counts are below 2^35, and comparing two fractions multiplies them, so they need an i128.
pub data Fraction { part: i128, whole: i128 } where 0 <= part <= whole, whole > 0

pub fn Fraction.new(part: i128, whole: i128) -> Fraction { Fraction { part, whole } }

pub fn Fraction.percent(self) -> Text {
  claim result.ends_with("%")
  claim (result == "0.00%") == (@part == 0)
  claim (result == "100.00%") == (@part == @whole)

  "{@points()}%"
}

// Gives the difference in percentage points. It's taken before any rounding.
pub fn shift(before: Fraction, after: Fraction) -> Text {
  claim (result == "none") == (after.part * before.whole == before.part * after.whole)
  claim result.starts_with("up") == (after.part * before.whole > before.part * after.whole)

  gain = after.part * before.whole - before.part * after.whole
  if gain == 0 { return "none" }
  size = Fraction(gain.abs(), before.whole * after.whole)
  "{if gain > 0 { "up" } else { "down" }} {size.points()}"
}

// Rounds half up. But only nothing is shown as 0, and only everything as 100, so a bloc with a
// little power never looks powerless.
fn Fraction.points(self) -> Text {
  claim (result == "0.00") == (@part == 0)
  claim (result == "100.00") == (@part == @whole)

  hundredths = @nearest_hundredths()
  if hundredths == 0 and @part > 0 { return "<0.01" }
  if hundredths == hundredths_in_whole and @part < @whole { return ">99.99" }
  "{hundredths / 100}.{Int(hundredths % 100).zero_pad(2)}"
}

fn Fraction.nearest_hundredths(self) -> i128 {
  // It's off by at most a half, and a tie goes up.
  claim -@whole < 2 * (result * @whole - @part * hundredths_in_whole) <= @whole

  (2 * @part * hundredths_in_whole + @whole) / (2 * @whole)
}

test "a percentage is rounded, but never to nothing or to everything" {
  cases = [
    (1, 3, "33.33%"),
    (2, 3, "66.67%"),
    (1, 32, "3.13%"),
    (1, 100, "1.00%"),
    (0, 5, "0.00%"),
    (1, 20_001, "<0.01%"),
    (1, 20_000, "0.01%"),
    (19_999, 20_000, ">99.99%"),
    (5, 5, "100.00%"),
  ]

  for (part, whole, expected) in cases { expect Fraction(part, whole).percent() == expected }
}

test "a shift is exact" {
  expect shift(Fraction(1, 3), Fraction(2, 6)) == "none"
  expect shift(Fraction(1, 3), Fraction(2, 3)) == "up 33.33"
  expect shift(Fraction(1, 1), Fraction(0, 1)) == "down 100.00"
  expect shift(Fraction(1 << 34, 1 << 35), Fraction((1 << 34) - 1, 1 << 35)) == "down <0.01"
}
