# Notes

## Rules that must always hold
1. A coalition wins exactly when it reaches all three thresholds. One tally never spills into
   another, and numbers that don't fit in the word are refused.
2. Counts of decisive coalitions are exact.
3. Blocs with identical weights get identical counts.
4. A bloc is called powerless only if it changes no outcome.
5. Every listed minimal winning coalition wins, and loses when any one member leaves.
6. Thirty blocs are measured at many millions of coalitions a second.
7. A rule's counts, table and list are exactly what its senate and thresholds would give if they
   were written out as a file of their own, once any merged bloc whose name a `bloc` line can't have
   is renamed. Its changes touch no other rule.
8. A threshold from a share is never off by one, at any total that fits. It's the least whole number
   that reaches that share of the rule's own senate, or with `>`, that exceeds it.
9. A comparison accounts for every bloc of both senates exactly once, so no power is lost or counted
   twice.
10. `--with` changes no table and no comparison.
11. A list's heading counts exactly the lines that a long enough list would have, and a shorter list
    is the start of that one, with `--with` or without.
12. A `bloc`, `rule`, `set` or `admit` line is always refused if its name has a `#` after a colon,
    or three words in a row that each have a digit, whatever values follow. The message says so even
    if the name has a forbidden character too. Words are separated by all that Unicode counts as
    white space, which leaves out the zero-width space (U+200B).

## Other rules
- A coalition holds the sum of its members' regions and committees, so no two blocs share one.
- Lines end with LF or CR LF. Any other line break in the middle of a line is refused, even in a
  comment, and the message gives its code.
- If any line is refused, no report is printed, even for the rules that were fine.
- A name is taken if it differs only in case from that of another bloc, or for a rule, of another
  rule, within README.md's limits. One that only looks alike, say by a zero-width space, is free. A
  `bloc` line's name stays taken under a rule that drops it. If two changes under one rule name the
  same bloc or give the same name, the later line is blamed.
- The name after `drop` is the rest of its line, and the one after `--with` is the next argument,
  even if it starts with a dash. Spaces around either are ignored, and quotes are part of it. Only
  `merge` reads quotes, even around a name that doesn't need them, and it needs a space on each side
  of a plus.
- A share has only digits around its `/` or its decimal point, and no space after its `>`. So `.5%`,
  `5.%` and `1/1,000` are refused. A share may be 0, and so may its total.
- A threshold may be more than all the blocs have, as `>100%` is, and then nothing wins. If all
  three are 0, everything wins, and the one minimal winning coalition is listed as
  `(no blocs at all)`. Either way, every bloc is powerless.
- Every tally needs room in the word, even one that no rule asks for. If the numbers don't fit, the
  message names the first `bloc` line that takes the totals past it, or else the first rule that
  doesn't fit after all its changes. A number that's too large by itself is blamed on its own line,
  even in a change.
- Percentages are rounded half up. One that would be rounded to 0 or 100 is shown as `<0.01%` or
  `>99.99%`. A shift is worked out before rounding, and a powerless bloc's power counts as 0 in it.
