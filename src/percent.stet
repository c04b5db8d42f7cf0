// Shows exact fractions as percentages with two decimal places.

const hundredths_in_whole = 10_000

// Rounds half up. But only nothing is shown as 0%, and only everything as 100%, so a bloc with a
// little power never looks powerless.
pub fn text(part: i128, whole: i128) -> Text {
  require 0 <= part <= whole

  if part == 0 { return "0.00%" }
  hundredths = (2 * part * hundredths_in_whole + whole) / (2 * whole)
  if hundredths == 0 { return "<0.01%" }
  if hundredths == hundredths_in_whole and part < whole { return ">99.99%" }
  "{hundredths / 100}.{Int(hundredths % 100).zero_pad(2)}%"
}

expect [text(1, 3), text(2, 3), text(1, 32), text(1, 100)] == ["33.33%", "66.67%", "3.13%", "1.00%"]

expect [text(0, 0), text(0, 5), text(1, 20_001), text(1, 20_000)]
  == ["0.00%", "0.00%", "<0.01%", "0.01%"]

expect [text(19_999, 20_000), text(5, 5)] == [">99.99%", "100.00%"]
