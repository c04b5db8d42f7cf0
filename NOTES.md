# Notes

## Open questions about the spec
- **Can two blocs share a region or a committee?** Taken as no. The tallies are updated by one
  addition, so each bloc has a number of each, and a coalition has the sum of its members' numbers.
- **What does a proposed rule shift influence from?** The spec gives nothing to compare it with. So
  a file may have several rules for the same blocs, and each later one is compared with the first.
- **Does "visits every coalition" allow skipping those whose outcome is already known?** Taken as no
  for measuring power: each coalition of each rule is tested by its own mask, even where a whole run
  of them is sure to win or lose. Skipping those would be faster. The spec names no method for
  finding the minimal winning coalitions, so that search does skip.
- **Should names that only look alike be refused?** Taken as no. Two names that differ by an
  invisible character, a kind of space or a letter from another alphabet are two blocs, and a name
  may be nothing but invisible characters. Their counts are right, but a reader can't tell them
  apart. Refusing invisible characters would also refuse some Persian names and emoji.
- **Should a tally that no rule asks for need room in the word?** Taken as yes, so that the blocs
  that fit don't depend on the rule. Leaving it out would accept some senates that are refused now.

## Rules that must always hold
1. A coalition wins exactly when it reaches all three thresholds. One tally never spills into
   another, and numbers that don't fit in the word are refused.
2. Counts of decisive coalitions are exact.
3. Blocs with identical weights get identical counts.
4. A bloc is called powerless only if it changes no outcome.
5. Every listed minimal winning coalition wins, and loses when any one member leaves.
6. Thirty blocs are measured at many millions of coalitions a second.

## Other rules
- A name runs up to the last colon on its line. It can't have control characters, or a colon that's
  followed by three numbers. So a remark or a second entry after a line's numbers is refused.
- Lines end with LF or CR LF. Any other line break in the middle of a line is refused, even in a
  comment.
- Two blocs, or two rules, can't have names that differ only in case.
- A threshold may be more than all the blocs have. Then nothing wins, and every bloc is powerless.
- If all three thresholds are 0, everything wins and every bloc is powerless. The one minimal
  winning coalition is listed as `(no blocs at all)`.
- Percentages are rounded half up. One that would be rounded to 0 or 100 is shown as `<0.01%` or
  `>99.99%`. A shift is worked out before rounding, and a powerless bloc has a share of 0 in it.
- If the numbers don't fit in the word, the message names the first bloc that takes the totals past
  it. If the blocs fit, it names the first rule that doesn't.
- If any line is refused, no report is printed, even for the rules that were fine.
