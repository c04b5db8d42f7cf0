# Reviews

## 2027-01-07, of commit 8fa8ecc
One minor bug, in reading the input. No count, list or comparison was wrong for a well-formed file.

### Bug: a remark's numbers replace a line's values if one of those is mistyped

    bloc North: 1,200 0 0  # was: 200 0 0
    bloc South: 600 0 0
    bloc Isles: 300 0 0
    rule now: >1/2 0 0

**Right answer:** exit with 1, blame line 1 and print no report. README.md says that nothing can
follow a line's three values, and NOTES.md that a remark there is refused. The line is refused if it
has only the comma, or only the remark. The report itself writes `1,200`, so a clerk may well do so.

**What it did:** it exited with 0 and no warning. It gave 200 seats to a bloc named
`North: 1,200 0 0  # was`, called that bloc `powerless`, and gave South 100.00%. With 1,200 seats,
North has all the power. The odd name in the table is the only sign.

Rules do the same, though NOTES.md says that a remark is refused even after mistaken shares. Under
blocs of 50, 30 and 20 seats, each of these exits with 0, and needs `67 seats (2/3 of 100)`:

    rule reform: > 1/2 0 0  # was: 2/3 0 0
    rule reform: 1/1,000 0 0  # was: 2/3 0 0
    rule reform: 55 % 0 0  # was: 2/3 0 0

### For the owner to decide
- **A line that's short of a value also takes its remark's numbers.**
  `rule reform: 1/2 0  # was: 2/3 0 0` is accepted, and needs 2/3. NOTES.md allows that name. Should
  a name be able to have a `#` after a colon?
- **A merged bloc is `absent` from a larger merge.** One rule has `merge A + B`, and another has
  `merge A + B + C`. With `--with "A + B"`, the second heading ends `absent`, though both members
  vote there, and `--with A` would follow them. NOTES.md says so, but README.md says without
  exception that a merged bloc stands for the bloc that's named.
- **Turkish names don't match in every case of letters.** For blocs `Işık` and `İzmir`,
  `--with IŞIK` and `--with izmir` exit with 2, saying that no table has the name.
- **A second `--with` replaces the first.** `--with A --with B` lists B's coalitions, with or without
  A. The heading names only B, but there's no warning.

### What was tried, and held
- 3,619 random senates of 1 to 30 blocs, half of them with tallies that take up to all 61 bits, and
  many with a threshold within 1 of some coalition's sum. The counts matched a separate program that
  tries every coalition, with `--with` and without, and each list had the right length.
- 9,566 random files with shares, changes and awkward names, of up to 50 rules. Each report matched
  a new model byte for byte, with `--with` and without, at list lengths from 0 to 70,000.
- 15,000 damaged copies of examples/proposal.txt, and that file cut short at every byte. None
  crashed, and no damaged copy that was refused printed a report.
- Thresholds of 0, beyond the total and past 2^61. Names that look like options, keywords or cells.
  A file given twice, a report as input, UTF-16, and other line endings.
- A link, a named pipe, a writer and a reader that stall for 40 s, a full disk, closed input and
  output, and one core.
- Speed, on 541 senates of 30 blocs under 8 rules: 0.7 s at worst. `--with` took 0.94 times as long
  at the median, and at most 1.2 times when the 25 worst were timed again. 100,000 rules with
  changes took 0.8 s, and listing 155 million coalitions took 54 s and 595 MB.
