// A name runs to its line's last colon. These test the rule that limits what it may have, and then
// the harm that the rule is there to prevent: a line getting the values of a remark.
import sim
import ./entry { Kind }
import ./fixtures { blocs_of }
import ./reading { parse }
import ./refusal { Refusal }
import ./tallies { Tallies }

table Space | text: Str {
  plain     | " "
  wide      | "   "
  no_break  | "\u{a0}"
  thin      | "\u{2009}"
  narrow    | "\u{202f}"
  east      | "\u{3000}"
}

table Word | text: Str | has_digit: Bool = false {
  letters  | "Ré"
  number   | "2027"    | true
  mixed    | "B2b"     | true
  arabic   | "٣"
  colon    | "Plan:"
  clause   | "5:2"     | true
  hash     | "#"
  numbered | "#3"      | true
}

// Line 4 is of this kind. A `set` has the bloc that it names on the next line.
fn input_with(kind: Kind, name: Str, values: Str) -> Text {
  later = if kind is :set { "bloc {name}: 1 1 1" } else { "" }
  "bloc Z: 1 1 1\nrule Y: 1 1 1\nrule Z: 1 1 1\n{kind.name} {name}: {values}\n{later}"
}

fn expect_refused(kind: Kind, name: Str, values: Str = "7 8 9") {
  expect parse(input_with(kind, name, values)) fails Refusal {
    problem: :values_in_name,
    line_number: 4,
  }
}

test "a name may have a colon and numbers, if no three words in a row have digits" {
  name = each("Session: 2026 / 2027", "Plan: 2 > 1", "Up: 5 % 2", "Act: 2/3 or 55%")
  rules = parse("bloc {name}: 5 0 0\nrule {name}: 3 0 0")
  expect rules[0].senate.names == [name] and rules[0].name == name
}

test "three words with digits are refused in a name, even if they aren't values" {
  expect_refused(each(Kind.all), each("Due: 1/2/2027 10 30", "Act: 1/2 3 4", "Wards 1, 2, 3"))
}

test "a name is refused just if it breaks the rule for names, and is otherwise read as written" (
  kind: Kind,
  drawn: [(Word, Space); 5],
) {
  words = drawn.first_items(each(1..=5))
  var name = "", breaks_the_rule = false
  for at, (word, space) in words {
    name.add(if at == 0 { word.text } else { "{space.text}{word.text}" })
    earlier = words[..at].map(((other, _)) => other)
    if word is :hash | :numbered and earlier.any(other => other is :colon | :clause) {
      breaks_the_rule = true
    }

    if at >= 2 and word.has_digit and earlier[at - 1].has_digit and earlier[at - 2].has_digit {
      breaks_the_rule = true
    }
  }

  if breaks_the_rule {
    expect_refused(kind, name)
    return
  }

  rules = parse(input_with(kind, name, "7 8 9"))
  if kind is :rule {
    expect rules[2].name == name and rules[2].thresholds == Tallies(7, 8, 9)
  } else {
    expect blocs_of(rules[1]) == ["Z: 1 1 1", "{name}: 7 8 9"]
  }
}

test "a remark or a second entry doesn't take the place of a line's numbers or shares" {
  own = each("5 0 0", "2/3 0 0", "0 55% 0", "0 0 >1/2", ">50% >1/2 66.67%", "3/2 .5% >1", "0 0 .5%")
  remark = each(" # was", ", not", " bloc C", " rule S")
  expect_refused(each(Kind.all), "A: {own}{remark}", values: each("1 0 0", "3 0 0", "1/2 0 0"))
}

test "however its values are mistyped, a line never gets those of what follows it" (
  kind: Kind,
  spaces: [Space; 3],
) {
  slips = ["1200", "1,200", "-5", "12O0", ">1/2", "66,7%"]
  typed = spaces.map(space => "{space.text}{sim.one_of(slips)}")
  for colon in [":", ";", ""] {
    for remark in ["  # was", ", not", "  bloc West"] {
      expect_refused(kind, "North{colon}{typed.join("")}{remark}")
    }
  }

  // With fewer than three values, it takes the colon and a # to tell a remark from a name.
  for count in 0..3 {
    for remark in ["#", "  # was"] {
      expect_refused(kind, "North:{typed[..count].join("")}{remark}")
    }
  }
}

test "whatever follows an entry on its line, it's read as written or refused" (seats: u16) {
  name = each("A", "Article 5:2", "Plan B: 2027 or 2028", "#1")
  extras = [" ", "#", "was", ":", " 7", ": 1 2 3", " bloc C: 1 2 3"]
  after = List.filled_by(each(0..=4), _ => "{sim.one_of(extras)}").join("")
  rules = parse("rule R: 1 1 1\nbloc {name}: {seats} 0 4{after}") catch refusal {
    expect refusal.line_number == 2 and not after.is_blank()
    return
  }

  expect rules[0].senate.names == [name] and rules[0].senate.weights == [Tallies(seats, 0, 4)]
}
