# Whose Vote Can Decide

`decide` is a command for the clerks of a senate, who want to know how a proposed voting rule would
shift power among up to 30 blocs. A bloc's power is how often its vote decides the outcome, which
can be far from its share of the seats. The program tries every coalition of blocs, so its counts
are exact. The counting is proved correct, while reading the input and printing the report are
[only tested](#whats-proved-and-whats-tested).

## An example
Three blocs each hold some seats, regions and committees. Today a vote needs 51 seats, and a reform
would ask for 6 regions too. From the project's folder, build the program and give it that senate:

```sh
stet build -o tmp/decide
tmp/decide <<'END'
bloc North: 45 2 1
bloc South: 40 3 2
bloc Isles: 15 6 1
rule current: 51 0 0
rule reform: 51 6 0
END
```

It prints this report:

```
Rule "current" needs 51 seats, 0 regions and 0 committees.
Winning coalitions: 4 of 8

Bloc   Seats  Regions  Committees  Decisive  How often   Power
North     45        2           1         2     50.00%  33.33%
South     40        3           2         2     50.00%  33.33%
Isles     15        6           1         2     50.00%  33.33%

Minimal winning coalitions: 3
  North + South
  North + Isles
  South + Isles

Rule "reform" needs 51 seats, 6 regions and 0 committees.
Winning coalitions: 3 of 8

Bloc   Seats  Regions  Committees  Decisive  How often   Power
North     45        2           1         1     25.00%  20.00%
South     40        3           2         1     25.00%  20.00%
Isles     15        6           1         3     75.00%  60.00%

Minimal winning coalitions: 2
  North + Isles
  South + Isles

How power shifts from "current" to "reform":

Bloc   Before   After  Shift in points
North  33.33%  20.00%       down 13.33
South  33.33%  20.00%       down 13.33
Isles  33.33%  60.00%         up 26.67
```

Today any two blocs can win, so all three have the same power. After the reform nothing passes
without the Isles, and their 15 seats carry 60% of the power.

## Running it
The command is `decide [--list N] [--with NAME] [FILE]`. It reads the file, or standard input if
there's none. The folder examples/ has some to try, as in `tmp/decide examples/senate.txt`.

- `--list N` lists up to N coalitions for each rule, or 10 by default. If it's given more than once,
  the last one counts.
- `--with NAME` lists only [one bloc's coalitions](#one-blocs-coalitions).

The exit code is 1 for a mistake in the input, 2 for a wrong option or a file that can't be read,
101 if the report couldn't be written, and 141 if its reader went away, as with `| head`.

## The input
A `bloc` line gives the whole numbers of seats, regions and committees that a bloc holds. A `rule`
line gives a threshold for each of the three, as a whole number or a [share](#shares), and a
coalition wins if it reaches them all. Under a rule, other lines can [change the senate](#changes).
A line that starts with `#` is a comment, but don't put a remark after a line's three values.

The examples from here on use this senate, which is in examples/senate.txt:

    bloc Capital League:   42 1 4
    bloc Harbor Guilds:    27 2 2
    bloc Hill Farmers:     20 4 1
    bloc River Towns:       6 1 2
    bloc Outer Isles:       5 3 0
    rule current:          51 0 0
    rule reform:           51 6 5

The three tallies share one 64-bit word. Each takes the bits of its total, or of its threshold if
that's larger, and together they may take 61. So a million of each fits, as do a billion seats with
30,000 regions and 30,000 committees.

### Shares
A rule's threshold may be a share of that tally's total, up to the whole. It's a fraction with a
denominator from 1 to 1,000,000, or a percentage with at most two decimals. The threshold is the
least whole number that reaches the share, or with `>` in front, that exceeds it. So
`rule reform: 55% >1/2 0` has this heading:

    Rule "reform" needs 55 seats (55% of 100), 6 regions (more than 1/2 of 11) and 0 committees.

### Changes
Every rule starts from the senate of the `bloc` lines, wherever they stand. The first rule is that
senate as it is. Under a later rule, these lines change it for that rule alone:

    rule enlarged:         >1/2 2/3 0
    set Harbor Guilds:     30 2 2
    admit New Towns:        8 1 0
    drop Outer Isles
    merge Hill Farmers + River Towns

- `set` gives a bloc new weights, `admit` adds a bloc at the end, and `drop` removes one.
- `merge` makes two or more blocs one, which holds their sums and stands where the earliest stood.
  Write them as the report's lists do, quotes included, in any order. Its name is that list in the
  senate's order.
- `set`, `drop` and `merge` name blocs that have `bloc` lines, and ignore case within the limits
  under [Names](#names). One rule's changes can name a bloc only once, and an admitted or merged
  bloc needs a name that isn't taken.

A rule's shares, counts, table and list are those of its own senate, after all its changes. That
senate has to have 1 to 30 blocs, and fit in the word.

### Names
On a `bloc`, `rule`, `set` or `admit` line, the name runs to the last colon. So that a remark or a
second entry doesn't supply the values, the line is refused if its name has either:

- a `#` anywhere after a colon, or
- three words in a row that each have a digit from 0 to 9. Any kind of space separates words, a
  no-break space too.

`District #3`, `Left: the union` and `Plan B: 2027 or 2028` are good names, and so is any name that
a merge makes. A slip that this rule doesn't cover is read as part of the name. For example,
`bloc North: 12 0, was: 20 0 0` gives 20 seats to a bloc named `North: 12 0, was`.

A name can't have a tab, a direction mark or another control character either. The message gives the
first one's code, such as `U+200F`.

Wherever a bloc is looked up, its exact spelling always works. Another case of letters usually does
too, but the input doesn't say what language it's in, so there are limits:

- `I` is always the capital of `i`, and never of the Turkish `ı`. So `--with IŞIK` doesn't find
  `Işık`. With blocs `Kır` and `Kir`, `drop KIR` drops `Kir`, with no warning.
- `ß` counts as `ss`, so `Weiß` and `Weiss` can't both be blocs.

## The report
For each rule, the report has a table and a list of the minimal winning coalitions, which are those
that have no member to spare. This is the reform's part, with `--list 2`:

    Rule "reform" needs 51 seats, 6 regions and 5 committees.
    Winning coalitions: 11 of 32

    Bloc            Seats  Regions  Committees  Decisive  How often   Power
    Capital League     42        1           4         7     43.75%  28.00%
    Harbor Guilds      27        2           2         5     31.25%  20.00%
    Hill Farmers       20        4           1         7     43.75%  28.00%
    River Towns         6        1           2         3     18.75%  12.00%
    Outer Isles         5        3           0         3     18.75%  12.00%

    Minimal winning coalitions: 5 (the first 2, smallest first)
      Capital League + Harbor Guilds + Hill Farmers
      Capital League + Harbor Guilds + Outer Isles

- **Decisive** counts the coalitions that win with the bloc and lose without it.
- **How often** is that count out of all the coalitions that the bloc is in.
- **Power** is its share of all the blocs' counts (the Banzhaf index), or `powerless` if it has
  none.
- A list starts with the smallest coalitions, and those of one size follow the blocs' order.
- A list puts a name in quotes if it has a `+`, starts with a quote or is `(no blocs at all)`, and
  doubles any quote inside. So `"Greens + Left" + Farmers` has two members.

Then each later rule is compared with the first. A dropped bloc keeps its old place there. The side
that a bloc is missing from reads `absent`, which counts as 0 in the shift. A merged bloc's Before
is the exact sum of its members' power, or `powerless` if they all were. This is the comparison for
the changes above, which are in examples/proposal.txt:

    Bloc                        Before      After  Shift in points
    Capital League              38.46%     20.00%       down 18.46
    Harbor Guilds               23.08%     20.00%        down 3.08
    Hill Farmers + River Towns  30.77%     60.00%         up 29.23
    Outer Isles                  7.69%     absent        down 7.69
    New Towns                   absent  powerless             none

### One bloc's coalitions
With `--with NAME`, each rule's list counts and shows only the minimal winning coalitions that the
bloc is in. The tables and comparisons stay the same. This is the reform's list, with
`--with "river towns"`:

    Minimal winning coalitions with River Towns: 2
      Capital League + Hill Farmers + River Towns
      Harbor Guilds + Hill Farmers + River Towns

- NAME is a bloc in any rule's table, written as it is there. Case is ignored, within the limits
  under [Names](#names). If no table has it, the exit code is 2, unless the input has a mistake too.
- `--with` can be given only once. A second one is a wrong option, even with the same name.
- The bloc can't be spare either, so a powerless one has a count of 0.
- Only a bloc with a `bloc` line is followed into a merge. There the merged bloc stands for it, and
  the heading has that name. An admitted or merged bloc is found by its name alone, so `A + B` is
  absent where A and B are apart, and under `merge A + B + C` too.
- Under a rule whose senate lacks it, the heading ends `with River Towns: absent`, spelled as in the
  first table that has it.

## Speed
Power is measured by visiting every coalition. Each core runs 64 Gray code walks side by side in
vector lanes (src/walk.stet), and a step costs each lane one addition and one mask. For 32 steps at
a time only five small blocs change, so their guarded fields usually fit in a word of 8 or 16 bits
(src/narrow.stet). That word is set up again from the full one (src/layout.stet) whenever a larger
bloc changes. The minimal coalitions come from a separate search (src/minimal.stet).
With `--with`, that search starts from the bloc, so a run takes about as long as without.

These times are for four cores with AVX-512. With only AVX2, they're about three times as long. A
senate of 30 blocs has 1,073,741,824 coalitions.

| Input | Time | Memory |
|-|-|-|
| examples/thirty.txt, which has 30 blocs and 12 rules | 0.05 s | 3.0 MB |
| The same, with `--list 1000` | 0.05 s | 3.4 MB |
| The same blocs, with 600 rules | 2.6 s | 3.8 MB |
| 12 rules for 30 blocs that have millions of seats, and so need the full word | 0.2 s | 8 MB |
| Listing all 155 million minimal coalitions of 30 equal blocs | 30 s | 610 MB |

## What's proved, and what's tested
The claims are stated in the plain sums and counts of src/voting.stet, which defines winning, being
decisive and being minimal. Their lemmas are in src/proofs/.

These are proved, for every senate and rule:
- **Winning.** A coalition wins exactly when it reaches all three thresholds. Packing the tallies
  into a word never changes an outcome (`Course.new`, `words_decide_every_coalition`).
- **Fitting.** Packing refuses the numbers exactly if the totals and thresholds need more than 61
  bits, and it never crashes (`Game.new`).
- **Shares.** A threshold from a share is the least number that reaches it, or exceeds it with `>`,
  at any total that fits (`Share.threshold`). That total is the one in the rule's own senate
  (`Rule`).
- **Counts.** The number of winning coalitions, and each bloc's decisive count, are what trying
  every coalition by plain sums would give. Blocs with identical weights get identical counts
  (`power.measure`). `--with` changes none of those counts (`examine`).
- **Powerless.** A bloc's row has its own name and its exact Decisive count. Its Power is
  `powerless`, and its How often is 0.00%, exactly if it changes no outcome (`power_row`). The word
  is right in a comparison too, where a merged bloc's Before is `powerless` exactly if all its
  members were (`comparison_row`).
- **Comparisons.** Each bloc of either senate is in exactly one row (`pair_up`). A row reads
  `absent` on just the side where it has no bloc, and its Before is the exact sum of its blocs'
  power. A bloc that gains power from having none is shown as going up, and one that ends with none
  never is (`comparison_row`).
- **Minimal coalitions.** Their count is exact, and one is left off the list only if the list is
  full of earlier ones. The same holds for those that have a given bloc (`minimal.find`). Each line
  names just its coalition's members, in the senate's order (`coalition_lines`), and a name that has
  a plus is in quotes (`as_listed`).
- **Rounding.** Only nothing is shown as 0.00%, and only everything as 100.00%. Rounding never makes
  a shift read `none`, or turns it around. The step that rounds gives the nearest hundredth of a
  point, and a tie goes up (src/percent.stet).
- **The Gray code** changes one bloc at each step, and never repeats a coalition.

These are checked on every run, by checks that are themselves proved. The program would stop if one
failed.
- Each listed coalition has only the senate's blocs, wins, and loses when any one member leaves.
  With `--with`, it has the bloc.
- A list is in order, repeats nothing, and is as long as was asked for unless it has them all. Given
  those checks, it's proved that a shorter list is the start of a longer one, and has the same count
  (`a_shorter_list_is_the_start`).

These are only tested:
- **That a run finishes.** The proofs are about the answers that are given. They don't rule out a
  hang, or a stop at an overflow, an index out of range or one of the checks above.
- **Reading the input,** with its errors and exit codes, and the rule for names. The proofs start
  from the numbers and shares that were read.
- **Making a rule's changes.** The proofs take as given a rule's senate, and what each bloc became
  in it.
- **Finding the bloc that `--with` names** under each rule, or that it's absent.
- **The figures under How often, Power, After and Shift,** apart from the cases above, and writing
  the digits of any percentage. The counts behind them are proved.
- **Printing the report,** with its headings and columns of weights, and that `--with` changes no
  printed table or comparison. The proofs end at a table's cells and a list's lines.
- **That a list's line can be read in only one way,** whatever the blocs are called.
- **Speed.** One test asks for 50 million coalitions a second on 30 blocs, and another that `--with`
  takes at most twice the CPU time on a few senates.

The tests in src/ compare the program with a slow model on small senates, and with the owner's
sample reports. The scripts in test/ compare the built program with other models on random senates
of up to 30 blocs, with shares, changes and `--with`. To check everything, run
`stet prove --thorough` and then `stet test --thorough --scripts`.

## Where things are
src/main.stet joins the steps of a run, and each step has its modules in src/. NOTES.md has the
rules that a change has to keep.

| Step | Modules |
|-|-|
| Reading the command line | options |
| Reading the input into a senate and its rules | reading, entry, naming, values, changes, senate |
| Examining one rule | findings, chosen, power, minimal |
| Writing the report | printing, report |
