import ./fixtures { bloc_lines, blocs_of, proposal }
import ./reading { parse }

test "set changes a bloc for the nearest rule above, and that rule's shares follow" {
  rules = parse("{proposal}set RÉ: 9 8 7\nset d: 20 0 0\nrule last: 1/2 0 0\nbloc D: 8 0 0")
  expect blocs_of(rules[1]) == ["A: 1 0 2", "Ré: 9 8 7", "C: 4 3 1", "D: 20 0 0"]
  expect blocs_of(rules[each(0, 2)]) == ["A: 1 0 2", "Ré: 2 1 0", "C: 4 3 1", "D: 8 0 0"]
  expect rules.map(rule => rule.thresholds.seats) == [8, 17, 8]
}

test "admit adds blocs at the end, even after every other has been dropped" {
  rules = parse(
    "{proposal}admit Z: 5 0 0\ndrop a\nadmit Y: 6 0 0\nbloc D: E: 8 0 0\nrule last: 1 0 0\n"
      + "drop A\ndrop Ré\ndrop C\ndrop\td: e\nadmit Z: 7 0 0"
  )
  expect blocs_of(rules[1]) == ["Ré: 2 1 0", "C: 4 3 1", "D: E: 8 0 0", "Z: 5 0 0", "Y: 6 0 0"]
  expect rules[1].senate.successors == [none, 0, 1, 2]
  expect blocs_of(rules[2]) == ["Z: 7 0 0"]
}

test "a merged bloc holds its members' sums, and stands where the earliest stood" {
  rules = parse(
    "{proposal}merge \"50+\" + c + RÉ\nmerge e: f + a\nbloc 50+: 8 0 0\nbloc D: 16 0 0\nbloc E: F: 32 1 1"
  )
  expect blocs_of(rules[1]) == ["A + E: F: 33 1 3", `Ré + C + "50+": 14 4 1`, "D: 16 0 0"]
  expect rules[1].senate.successors == [0, 1, 1, 1, 2, 0]
}

test "a merge ignores spaces around a quoted name, even tabs" {
  expect parse("{proposal}merge \"A\t\" + C")[1].senate.names == ["A + C", "Ré"]
  expect parse("{proposal}merge \"X\t\" + C") fails Refusal {
    problem: :unknown_bloc,
    line_number: 6,
  }
}

test "the limit of 30 blocs is on the senate after all of a rule's changes" {
  input = "{bloc_lines(30)}rule now: 1 0 0\nrule swap: 1 0 0\nadmit New: 1 0 0\n"
  expect parse("{input}drop B1")[1].senate.names.size == 30
  expect parse(input) fails Refusal { problem: :too_many_blocs, line_number: 32 }
}

test "only the senate after all of a rule's changes has to fit, with that rule's thresholds" {
  changes = "set A: {1 << 60} 0 0\nset Ré: 1 0 0\nset C: 1 0 0"
  expect parse(proposal + changes)[1].thresholds == Tallies((1 << 59) + 1, 0, 0)

  input = "bloc A: {1 << 60} 0 0\nrule now: 1 0 0\nrule next: 1 1 1\nset A: 1 1 1"
  expect parse(input)[1].thresholds == Tallies(1, 1, 1)
}

test "a change before the second rule is refused" {
  before = each("bloc A: 1 1 1\n\n", "bloc A: 1 1 1\nrule R: 1 1 1\n")
  change = each("set A: 2 2 2", "admit B: 2 2 2", "drop A", "merge A + B")
  input = "{before}{change}\nrule S: 1 1 1\nrule T: 1 1 1"
  expect parse(input) fails Refusal { problem: :early_change, line_number: 3 }
}

test "a bad change is refused, with its line's number or its rule's" {
  cases: List<(Text, Problem, Int)> = [
    ("set A", :unknown_line, 6),
    ("set A: 1 2", :bad_numbers, 6),
    ("set A: 1/2 0 0", :misplaced_share, 6),
    ("set A: 1 0 0 # was: 2 0 0", :values_in_name, 6),
    ("set A: {1 << 61} 0 0", :huge_number, 6),
    ("set X: 1 0 0", :unknown_bloc, 6),
    ("set A: 1 0 2\nset a: 1 0 2", :named_twice, 7),
    ("set A: {1 << 60} 0 0", :too_wide, 5),
    ("set A: {1 << 60} 0 0\nset C: {1 << 60} 0 0", :too_wide, 5),
    ("admit : 1 0 0", :no_name, 6),
    ("admit X: 0 50% 0", :misplaced_share, 6),
    ("admit X: 1 0 0 drop A: 2 0 0", :values_in_name, 6),
    ("admit X\u{1b}[2J: 1 0 0", :unprintable('\u{1b}'), 6),
    ("admit a: 1 0 0", :repeated_name, 6),
    ("admit X: 1 0 0\nbloc x: 1 0 0", :repeated_name, 6),
    ("drop A\nadmit A: 1 0 0", :repeated_name, 7),
    ("admit X: 1 0 0\nadmit x: 1 0 0", :repeated_name, 7),
    ("admit X: 1 0 0\nset X: 2 0 0", :unknown_bloc, 7),
    ("admit X: 1 0 0\nrule last: 1 0 0\ndrop X", :unknown_bloc, 8),
    ("admit X: {1 << 60} 0 0", :too_wide, 5),
    ("dropA", :unknown_line, 6),
    ("drop", :nobody_to_drop, 6),
    ("drop A # too small", :unknown_bloc, 6),
    ("drop A: 1 0 2", :unknown_bloc, 6),
    ("drop A\ndrop a", :named_twice, 7),
    ("set A: 1 0 0\ndrop A", :named_twice, 7),
    ("drop A\ndrop Ré\ndrop C", :nobody_left, 5),
    ("merge", :too_few_members, 6),
    ("merge A", :too_few_members, 6),
    (`merge "A + C"`, :too_few_members, 6),
    ("merge A+C", :bad_members, 6),
    ("merge A + X", :unknown_bloc, 6),
    ("admit X: 1 0 0\nmerge A + X", :unknown_bloc, 7),
    ("merge A + C\ndrop A + C", :unknown_bloc, 7),
    ("merge A + C + a", :named_twice, 6),
    ("merge A + C\nmerge Ré + C", :named_twice, 7),
    ("merge A + C\nset A: 1 0 0", :named_twice, 7),
    ("drop C\nmerge A + C", :named_twice, 7),
    ("merge C + A\nbloc a + c: 1 0 0", :merged_is_taken, 6),
    ("admit a + c: 1 0 0\nmerge C + A", :merged_is_taken, 7),
    ("merge C + A\nadmit a + c: 1 0 0", :repeated_name, 7),
  ]

  for (changes, problem, line_number) in cases {
    expect parse(proposal + changes) fails Refusal { problem, line_number }
  }
}
