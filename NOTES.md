# Notes

## Open questions about the spec
- **Can two blocs share a region or a committee?** Taken as no. The tallies are updated by one
  addition, so each bloc has a number of each, and a coalition has the sum of its members' numbers.
- **What does a proposed rule shift influence from?** The spec gives nothing to compare it with. So
  a file may have several rules for the same blocs, and each later one is compared with the first.

## Rules that must always hold
1. A coalition wins exactly when it reaches all three thresholds. One tally never spills into
   another, and numbers that don't fit in the word are refused.
2. Counts of decisive coalitions are exact.
3. Blocs with identical weights get identical counts.
4. A bloc is called powerless only if it changes no outcome.
5. Every listed minimal winning coalition wins, and loses when any one member leaves.
6. Thirty blocs are measured at many millions of coalitions a second.
