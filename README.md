# Whose Vote Can Decide

`decide` shows how a voting rule shares power among up to 30 blocs, and how a proposed rule would
shift it. It tries every coalition, so its counts are exact.

    stet build -o tmp/decide
    tmp/decide examples/senate.txt
    tmp/decide --list 2 < examples/senate.txt

## The input
Each line gives whole numbers of seats, regions and committees: what a bloc holds, or what a rule
needs. A coalition wins if it reaches all three thresholds. A line that starts with `#` is a comment.

    bloc Capital League:   42 1 4
    bloc Harbor Guilds:    27 2 2
    bloc Hill Farmers:     20 4 1
    bloc River Towns:       6 1 2
    bloc Outer Isles:       5 3 0
    rule current:          51 0 0
    rule reform:           51 6 5

The three tallies share one word. Each takes the bits of its total, or of its threshold if that's
larger, and together they may take 61. So a million of each fits, as do a billion seats with 30,000
regions and 30,000 committees.

## The report
For each rule, it prints a table and the minimal winning coalitions, which have no member to spare.

    Rule "reform" needs 51 seats, 6 regions and 5 committees.
    Winning coalitions: 11 of 32

    Bloc            Seats  Regions  Committees  Decisive  How often   Power
    Capital League     42        1           4         7     43.75%  28.00%
    Harbor Guilds      27        2           2         5     31.25%  20.00%
    Hill Farmers       20        4           1         7     43.75%  28.00%
    River Towns         6        1           2         3     18.75%  12.00%
    Outer Isles         5        3           0         3     18.75%  12.00%

    Minimal winning coalitions: 5 (the first 2, smallest first)
      Capital League + Harbor Guilds + Hill Farmers
      Capital League + Harbor Guilds + Outer Isles

- **Decisive** counts the coalitions that win with the bloc and lose without it.
- **How often** is that count out of all the coalitions that the bloc is in.
- **Power** is its share of all the blocs' counts (the Banzhaf index), or `powerless` if it has none.
- `--list N` lists up to N coalitions, or 10 by default. Those of one size follow the blocs' order.

Then each later rule is compared with the first.

    How power shifts from "current" to "reform":

    Bloc            Before   After  Shift in points
    Capital League  38.46%  28.00%       down 10.46
    Harbor Guilds   23.08%  20.00%        down 3.08
    Hill Farmers    23.08%  28.00%          up 4.92
    River Towns      7.69%  12.00%          up 4.31
    Outer Isles      7.69%  12.00%          up 4.31

The exit code is 1 for a mistake in the input, 2 for a wrong option or a file that can't be read,
and 101 if the report couldn't be written.

## Speed
Power is measured by visiting every coalition. Each core runs 64 Gray code walks side by side in
vector lanes (src/walk.stet), and a step costs each lane one addition and one mask. For 32 steps at
a time only five small blocs change, so their guarded fields usually fit in a word of 8 or 16 bits
(src/narrow.stet). That word is set up again from the full one (src/layout.stet) whenever a larger
bloc changes. The minimal coalitions come from a separate search (src/minimal.stet).

These times are for four cores with AVX-512. With only AVX2, they're about three times as long. A
senate of 30 blocs has 1,073,741,824 coalitions.

| Input | Time | Memory |
|-|-|-|
| examples/thirty.txt, which has 30 blocs and 12 rules | 0.05 s | 3.0 MB |
| The same, with `--list 1000` | 0.05 s | 3.4 MB |
| The same blocs, with 600 rules | 2.6 s | 3.8 MB |
| 12 rules for 30 blocs that have millions of seats, and so need the full word | 0.2 s | 8 MB |
| Listing all 155 million minimal coalitions of 30 equal blocs | 30 s | 610 MB |

## What's proved, and what's tested
Proved:
- A layout has room for any tallies up to the totals that it was made for, and numbers are refused a
  layout only if none has room for them.
- In the full 64-bit word, for tallies that fit, one addition updates all three, and the mask passes
  exactly when all three thresholds are reached. The words in the walk's lanes, which are narrower
  or are that word's complement, are only tested.
- The Gray code changes one bit at each step, never repeats a code, and needs only n bits for its
  first 2^n steps.
- Given which of the 64 combinations of six blocs win, the search's shifts find exactly the winners
  that need all of their members among those six.

Checked on every run: before a coalition is listed, plain sums confirm that it wins, and that it
loses when any one member leaves. That check is proved to mean just that, and the program would stop
if it failed.

Only tested: the walk, the counting of its winners and the search, and so that the counts are exact,
that identical blocs get identical counts, that `powerless` is right, and that no minimal coalition
is missed. So are reading the input and printing the report. The tests compare the program with a
slow model on small senates. On 30 blocs, they compare it with counts from binomials, and with the
report that its first version printed for examples/thirty.txt.
