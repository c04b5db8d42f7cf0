import ./reading

const proposals = """
  bloc A: 1 0 0
  bloc B: 1 0 0
  bloc Île: 1 0 0
  rule now: 2 0 0
  rule pact: 2 0 0
  merge b + a
  admit New: 1 0 0
  rule union: 2 0 0
  merge A + B + Île
  rule exit: 2 0 0
  drop A
  set B: 2 0 0
  admit Other: 1 0 0
  admit NEW: 1 0 0
  """

// Returns the name of what stands for the bloc under each rule.
fn followed(name: Str) -> List<Text>? {
  rules = reading.parse(proposals) catch _ { panic("the test's input has no mistake") }
  chosen = try Chosen(rules, name)
  rules.map(rule => match chosen.scope_in(rule.senate) {
    :with_bloc(bloc) => rule.senate.names[bloc]
    :absent(spelled) => "no {spelled}"
    :all => panic("a bloc was chosen")
  })
}

test "a bloc is followed into a merge, and to its new position" {
  expect followed("a") == ["A", "A + B", "A + B + Île", "no A"]
  expect followed("B") == ["B", "A + B", "A + B + Île", "B"]
  expect followed(each("îLE", " Île ")) == ["Île", "Île", "A + B + Île", "Île"]
}

test "an admitted bloc is found by name, and is absent as its first table spells it" {
  expect followed("NEW") == ["no New", "New", "no New", "NEW"]
}

test "a merged bloc is absent where its members are apart, or are merged with another" {
  expect followed("a + b") == ["no A + B", "A + B", "no A + B", "no A + B"]
}

test "a merged bloc is found by a name that no `bloc` line could have" {
  input = "bloc L: x: 1 0 0\nbloc #3: 1 0 0\nrule now: 1 0 0\nrule pact: 1 0 0\nmerge #3 + L: x"
  rules = reading.parse(input)
  expect Chosen(rules, "L: x + #3")?.scope_in(rules[1].senate) == Scope.with_bloc(0)
}

test "a name's exact spelling finds its bloc, even where another case doesn't" {
  names: List<Text> = ["Işık", "İzmir", "Kır", "Kir", "Weiß"]
  blocs = names.map(name => "bloc {name}: 1 0 0\n").join("")
  at = each(0..names.size)
  rules = reading.parse("{blocs}rule now: 1 0 0\nrule next: 1 0 0\ndrop {names[at]}")
  expect rules[1].senate.successors.find_where(successor => successor is none) == at
  expect Chosen(rules, names[at])?.name == names[at]
  expect Chosen(rules, each("IŞIK", "izmir")) is none
}

test "a name has to be written as a table has it" {
  expect followed(each("", "Ile", "B + A", `"A + B"`, "A+B", "now")) is none
}
