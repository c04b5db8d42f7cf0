import ./fixtures { Piece }

test "names are read with or without their quotes" {
  cases: List<(Text, List<Text>)> = [
    ("", []),
    ("Hill Farmers + B\t+  C", ["Hill Farmers", "B", "C"]),
    (`"Greens + Left" + "Farmers"`, ["Greens + Left", "Farmers"]),
    (`The "Reds + """Blues"" + 1"`, [`The "Reds`, `"Blues" + 1`]),
  ]

  for (list, names) in cases { expect names_in(list) == names }
}

test "a stray plus or quote is refused" {
  list = each(
    "A+B",
    "A +B",
    "A+ B",
    "+ A",
    "A +",
    "A + + B",
    "50+ + A",
    `"A + B`,
    `"A"B`,
    `"A" "B"`,
    `"A"+"B"`,
    `A + "B""`,
  )
  expect names_in(list) is none
}

test "whatever the blocs are called, their list reads back as their names" (
  drawn: List<List<Piece>>,
) {
  names = drawn
    .map(pieces => "{pieces.map(piece => "{piece.text}").join("").trim()}")
    .filter(name => not name.is_empty())
  expect names_in(names.map(name => as_listed(name)).join(" + ")) == names
}
