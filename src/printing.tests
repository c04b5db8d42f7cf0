import server/scenarios { run_command }
import ./main { council, with_tool }

test "rules keep their order and their own answers across batches" with scenarios {
  rules = List.filled_by(2 * max_batch_rules + 2, i => "rule R{i}: {i % 9} 1 0")
  blocs = council.lines()[..4].join("\n")
  list = each("", "--list {max_batch_listed}")
  with_tool(() => {
    alone = rules.map(rule => run_command(list, input: "{blocs}\n{rule}").stdout)
    shifts = List.filled_by(rules.size - 1, i => {
      pair = run_command(list, input: "{blocs}\n{rules[0]}\n{rules[i + 1]}").stdout
      "{pair[alone[0].size + 1 + alone[i + 1].size..]}"
    })

    expect run_command(list, input: "{blocs}\n{rules.join("\n")}").stdout
      == alone.join("\n") + shifts.join("")
  })
}
