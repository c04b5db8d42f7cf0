import ./entry { Kind }
import ./fixtures { blocs_of }
import ./reading { parse }
import ./refusal { Refusal }
import ./tallies { Tallies }

test "a remark or a second entry after the numbers doesn't take their place" {
  line =
    each("bloc A: 5 0 0 # was: 1 0 0", "bloc A: 5 0 0 bloc C: 1 0 0", "rule S: 5 0 0, not: 3 0 0")
  input = "bloc B: 3 0 0\nrule R: 5 0 0\n{line}"
  expect parse(input) fails Refusal { problem: :values_in_name, line_number: 3 }
}

test "a remark after a rule's shares doesn't take their place, even if a share is malformed" {
  values = each("2/3 0 0", "0 55% 0", "0 0 >1/2", ">50% >1/2 66.67%", "3/2 .5% >1", "0 0 .5%")
  remark = each(" # was: 1/2 0 0", ", not: 1 0 0", " rule S: 1 0 0")
  input = "bloc B: 3 0 0\nrule R: {values}{remark}"
  expect parse(input) fails Refusal { problem: :values_in_name, line_number: 2 }
}

test "a name may still have what only resembles shares" {
  name = each("Session: 2026 / 2027", "Plan: 2 > 1", "Up: 5 % 2", "Act: 2/3 or 55%")
  rules = parse("bloc {name}: 5 0 0\nrule {name}: 3 0 0")
  expect rules[0].senate.names == [name] and rules[0].name == name
}

test "three words with digits are refused in a name, even if they aren't values" {
  name = each("Due: 1/2/2027 10 30", "Act: 1/2 3 4", "Wards 1, 2, 3")
  expect parse(input_with(each(Kind.all), name)) fails Refusal {
    problem: :values_in_name,
    line_number: 4,
  }
}

// What a clerk might write after an entry.
table Extra | text: Str {
  space     | " "
  hash      | "#"
  word      | "was"
  colon     | ":"
  number    | " 7"
  numbers   | ": 1 2 3"
  entry     | " bloc C: 1 2 3"
}

test "whatever follows an entry on its line, it's read as written or refused" (
  extras: List<Extra>,
  seats: u16,
) {
  name = each("A", "Article 5:2", "Plan B: 2027 or 2028", "#1")
  after = extras.first_items(4).map(extra => "{extra.text}").join("")
  rules = parse("rule R: 1 1 1\nbloc {name}: {seats} 0 4{after}") catch refusal {
    expect refusal.line_number == 2 and not after.is_blank()
    return
  }

  expect rules[0].senate.names == [name] and rules[0].senate.weights == [Tallies(seats, 0, 4)]
}

table Space | text: Str {
  plain     | " "
  wide      | "   "
  no_break  | "\u{a0}"
  thin      | "\u{2009}"
  narrow    | "\u{202f}"
  east      | "\u{3000}"
}

// A value as a clerk might type it in one word, rightly or not.
table Typed | text: Str {
  number    | "1200"
  grouped   | "1,200"
  negative  | "-5"
  letter_o  | "12O0"
  share     | ">1/2"
  decimal   | "66,7%"
}

// Line 4 is of this kind. A `set` has the bloc that it names on the next line.
fn input_with(kind: Kind, name: Str) -> Text {
  later = if kind is :set { "bloc {name}: 1 1 1" } else { "" }
  "bloc Z: 1 1 1\nrule Y: 1 1 1\nrule Z: 1 1 1\n{kind.name} {name}: 7 8 9\n{later}"
}

test "however its three values are typed, a line never gets those of what follows it" (
  kind: Kind,
  values: [(Space, Typed); 3],
) {
  colon = each(":", ";", "")
  typed = values.map(((space, value)) => "{space.text}{value.text}").join("")
  rest = each("  # was", ", not", "  bloc West")
  expect parse(input_with(kind, "North{colon}{typed}{rest}")) fails Refusal { line_number: 4, .. }
}

test "however few values follow its colon, a line never gets those of a # remark" (
  kind: Kind,
  values: [(Space, Typed); 2],
) {
  typed = values.first_items(each(0..=2)).map(((space, value)) => "{space.text}{value.text}")
  name = "North:{typed.join("")}{each("#", "  # was")}"
  expect parse(input_with(kind, name)) fails Refusal { line_number: 4, .. }
}

table Word | text: Str | has_digit: Bool = false {
  letters  | "Ré"
  number   | "2027"    | true
  mixed    | "B2b"     | true
  arabic   | "٣"
  colon    | "Plan:"
  clause   | "5:2"     | true
  hash     | "#"
  numbered | "#3"      | true
}

test "a name is refused just if it breaks the owner's rule, and is otherwise read as written" (
  kind: Kind,
  drawn: [(Word, Space); 5],
) {
  words = drawn.first_items(each(1..=5))
  var name = "", breaks_the_rule = false
  for at, (word, space) in words {
    name.add(if at == 0 { word.text } else { "{space.text}{word.text}" })
    earlier = words[..at].map(((other, _)) => other)
    if word is :hash | :numbered and earlier.any(other => other is :colon | :clause) {
      breaks_the_rule = true
    }

    if at >= 2 and word.has_digit and earlier[at - 1].has_digit and earlier[at - 2].has_digit {
      breaks_the_rule = true
    }
  }

  if breaks_the_rule {
    expect parse(input_with(kind, name)) fails Refusal { line_number: 4, .. }
    return
  }

  rules = parse(input_with(kind, name))
  if kind is :rule {
    expect rules[2].name == name and rules[2].thresholds == Tallies(7, 8, 9)
  } else {
    expect blocs_of(rules[1]) == ["Z: 1 1 1", "{name}: 7 8 9"]
  }
}
