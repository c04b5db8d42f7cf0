# Notes

## Open questions about the spec
- **May a `bloc` line have a name that a merge would make, such as `Left: the union + District #3`?**
  Taken as no. Any name that a merge makes is good, so the merge, its report and `--with` all accept
  that one. But a line whose name has a `#` after a colon is always refused (rule 12). So to write
  that senate out as a file of its own (rule 7), a clerk has to rename the bloc.

## Rules that must always hold
1. A coalition wins exactly when it reaches all three thresholds. One tally never spills into
   another, and numbers that don't fit in the word are refused.
2. Counts of decisive coalitions are exact.
3. Blocs with identical weights get identical counts.
4. A bloc is called powerless only if it changes no outcome.
5. Every listed minimal winning coalition wins, and loses when any one member leaves.
6. Thirty blocs are measured at many millions of coalitions a second.
7. A rule's counts, table and list are exactly what its senate and thresholds would give if they
   were written out as a file of their own. Its changes touch no other rule.
8. A threshold from a share is never off by one, at any total that fits. It's the least whole number
   that reaches that share of the rule's own senate, or with `>`, that exceeds it.
9. A comparison accounts for every bloc of both senates exactly once, so no power is lost or counted
   twice.
10. `--with` changes no table and no comparison.
11. A list's heading counts exactly the lines that a long enough list would have, and a shorter list
    is the start of that one, with `--with` or without.
12. A `bloc`, `rule`, `set` or `admit` line is always refused if its name has a `#` after a colon, or
    three words in a row that each have a digit, whatever values follow.

## Other rules
- A coalition holds the sum of its members' regions and committees, so no two blocs share one.
- If a name breaks rule 12 and has a forbidden character too, the message is about rule 12.
- The spaces that separate a name's words are all those that Unicode counts as white space. A
  zero-width space (U+200B) isn't one of them.
- The name after `drop` is the rest of its line. Only `merge` reads quotes, and it also accepts them
  around a name that doesn't need them. It needs a space on each side of a plus.
- Lines end with LF or CR LF. Any other line break in the middle of a line is refused, even in a
  comment, and the message gives its code.
- Two blocs, or two rules, can't have names that differ only in case, within README.md's limits.
  Names that only look alike, such as two that differ by a zero-width space, are allowed.
- An admitted or merged bloc can't have the name of any `bloc` line, even one that its rule drops.
  If two changes under one rule name the same bloc or give the same name, the later line is blamed.
- A share has only digits around its `/` or its decimal point, and no space after its `>`. So `.5%`,
  `5.%` and `1/1,000` are refused.
- A share may be 0, and so may its total. Then the threshold is 0, or 1 with `>`. `>100%` is one
  more than the total.
- A threshold may be more than all the blocs have. Then nothing wins, and every bloc is powerless.
- If all three thresholds are 0, everything wins and every bloc is powerless. The one minimal
  winning coalition is listed as `(no blocs at all)`.
- Percentages are rounded half up. One that would be rounded to 0 or 100 is shown as `<0.01%` or
  `>99.99%`. A shift is worked out before rounding, and a powerless bloc has a share of 0 in it.
- Every tally needs room in the word, even one that no rule asks for.
- If the numbers don't fit in the word, the message names the first `bloc` line that takes the
  totals past it. If those fit, it names the first rule that doesn't, after all its changes. A
  number that's too large by itself is blamed on its own line, even in a change.
- If any line is refused, no report is printed, even for the rules that were fine.
- The argument after `--with` is always the name, even if it starts with a dash. Spaces around it
  are ignored, and quotes are part of it.
- If `--list` is given more than once, the last one counts.
