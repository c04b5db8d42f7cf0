# Reviews

## 2027-01-07, of commit 8fa8ecc
One minor bug, in reading the input. No count, list or comparison was wrong for a well-formed file.

### Bug: a remark's numbers replace a line's values if one of those is mistyped

    bloc North: 1,200 0 0  # was: 200 0 0
    bloc South: 600 0 0
    bloc Isles: 300 0 0
    rule now: >1/2 0 0

**Right answer:** exit with 1, blame line 1 and print no report. README.md says that nothing can
follow a line's three values, and NOTES.md that a remark there is refused. The line is refused if it
has only the comma, or only the remark. The report itself writes `1,200`, so a clerk may well do so.

**What it did:** it exited with 0 and no warning. It gave 200 seats to a bloc named
`North: 1,200 0 0  # was`, called that bloc `powerless`, and gave South 100.00%. With 1,200 seats,
North has all the power. The odd name in the table is the only sign.

Rules do the same, though NOTES.md says that a remark is refused even after mistaken shares. Under
blocs of 50, 30 and 20 seats, each of these exits with 0, and needs `67 seats (2/3 of 100)`:

    rule reform: > 1/2 0 0  # was: 2/3 0 0
    rule reform: 1/1,000 0 0  # was: 2/3 0 0
    rule reform: 55 % 0 0  # was: 2/3 0 0

### For the owner to decide
- **A line that's short of a value also takes its remark's numbers.**
  `rule reform: 1/2 0  # was: 2/3 0 0` is accepted, and needs 2/3. NOTES.md allows that name. Should
  a name be able to have a `#` after a colon?
- **A merged bloc is `absent` from a larger merge.** One rule has `merge A + B`, and another has
  `merge A + B + C`. With `--with "A + B"`, the second heading ends `absent`, though both members
  vote there, and `--with A` would follow them. NOTES.md says so, but README.md says without
  exception that a merged bloc stands for the bloc that's named.
- **Turkish names don't match in every case of letters.** For blocs `Işık` and `İzmir`,
  `--with IŞIK` and `--with izmir` exit with 2, saying that no table has the name.
- **A second `--with` replaces the first.** `--with A --with B` lists B's coalitions, with or without
  A. The heading names only B, but there's no warning.

### What was tried, and held
- 3,619 random senates of 1 to 30 blocs, half of them with tallies that take up to all 61 bits, and
  many with a threshold within 1 of some coalition's sum. The counts matched a separate program that
  tries every coalition, with `--with` and without, and each list had the right length.
- 9,566 random files with shares, changes and awkward names, of up to 50 rules. Each report matched
  a new model byte for byte, with `--with` and without, at list lengths from 0 to 70,000.
- 15,000 damaged copies of examples/proposal.txt, and that file cut short at every byte. None
  crashed, and no damaged copy that was refused printed a report.
- Thresholds of 0, beyond the total and past 2^61. Names that look like options, keywords or cells.
  A file given twice, a report as input, UTF-16, and other line endings.
- A link, a named pipe, a writer and a reader that stall for 40 s, a full disk, closed input and
  output, and one core.
- Speed, on 541 senates of 30 blocs under 8 rules: 0.7 s at worst. `--with` took 0.94 times as long
  at the median, and at most 1.2 times when the 25 worst were timed again. 100,000 rules with
  changes took 0.8 s, and listing 155 million coalitions took 54 s and 595 MB.

## 2027-01-07, a second look, of commit 7701496
No new bug. The one above is still open, and more inputs lead to it.

### The bug above: it also happens when all three values are right
Put one of these in place of that example's first line. `<NBSP>` is a no-break space, U+00A0, as in
text that's pasted from a web page. On screen, that line looks like one that's refused.

    bloc North:<NBSP>1200 0 0  # was: 200 0 0
    bloc North 1200 0 0  # was: 200 0 0
    bloc North; 1200 0 0  # was: 200 0 0

**Right answer:** exit with 1 and blame line 1, since README.md says that nothing can follow a
line's three values. NOTES.md's rule for names does allow the last two, which have no colon before
the values, so the owner may want to tighten it.

**What it did:** each exited with 0, gave North 200 seats under a name that takes in the real
values, and called it `powerless`. With 1,200 seats it has all the power. `rule` lines do the same.
And `bloc North 1200 0 0  bloc South: 600 0 0`, which has no `#`, is read as one bloc of 600 seats.

### For the owner to decide
- **The Turkish I affects changes too, and not only `--with`.** For a bloc `Işık`, `drop IŞIK` is
  refused. For blocs `Kır` and `Kir`, `drop KIR` drops `Kir` with no warning, though in Turkish it
  names the other.
- **`Weiß` and `Weiss` can't both be blocs.** The second is refused as taken.
- **A name with an invisible direction mark is refused** (U+200E, U+200F or U+061C), and pasted
  Hebrew or Arabic may have one. The message speaks of a tab or a control character, and the clerk
  can see neither. NOTES.md says that names may differ by an invisible character.

### What was tried, and held
- 20,755 senates of 10 to 30 blocs (419 had 25 or more), many made to sit at the limits of the narrow
  words and of the search's tables. Every count, and all 10.9 million listed lines, matched a new
  program that tries every coalition, with `--with` and without. The usual build, the release build
  and one without AVX-512 printed the same bytes.
- Every percentage and shift for 300 senates of 30 blocs under 8 rules, against exact fractions. Many
  were `<0.01` or `>99.99`. One whole list of 5,852,925 lines was right too.
- README.md's gap that a line can be read in only one way. All 32,220 pairs of short names made of
  `a`, `+`, `"`, `:`, `#` and space gave different lines. Each line worked as a `merge`, and then
  after `--with`.
- Each letter that has a case, under `--with`, in both cases and with its accents apart. Only the
  Turkish I failed. Control, format and space characters at the start, middle and end of a name.
- `--list` from 0 to past 2^63, and odd ways to write the options and the file's name.
- A terminal, a socket, pipes that don't block, stopping and resuming, a limit on the output's size,
  a small stack, the input replaced during a run, and the report appended to its own input. 500 runs,
  16 at a time, all printed the same report.
- A search for slow senates, which kept each change that made a run slower. The worst took 0.8 s for
  12 rules. The same search found none where `--with` took over 1.3 times as long. A 10 MB name,
  500,000 `admit` lines and a merge of a million names each took under a second.
