#!/usr/bin/env python3
"""Runs the built program, $PROGRAM, on random files of up to 30 blocs with shares and changes.

A model makes each rule's changes by editing a list, and works out its shares in exact fractions.
The rule's part of the report has to be that of its senate written out as a file of its own, which
every_coalition.py checks. The comparisons are worked out from the counts in those reports. Then a
bloc from each table is followed by --with. To try other files by hand, pass a seed.
"""
import math
import random
import re
import sys
from dataclasses import dataclass
from fractions import Fraction

from figures import comparison_row
from support import SCALES, cells, entry, random_blocs, report_on, run

NAMES = ["B%d", "Ré %d", "Act %d: 2", "%d+", "Left + %d", '"%d"', 'The "%d', "drop %d", "#%d"]
SHORT_LISTS = ("--list", 5)
LIST = re.compile("^Minimal winning coalitions.*\n(  .*\n)*", re.MULTILINE)


@dataclass
class Row:
    name: str
    weight: tuple | None  # None if it's dropped.
    members: list  # The positions of its `bloc` lines.


def listed(name):
    return '"' + name.replace('"', '""') + '"' if "+" in name or name[0] == '"' else name


def random_changes(rng, start, scale):
    """Returns the lines, and the rows that they leave."""
    lines, rows = [], [Row(row.name, row.weight, row.members) for row in start]
    unnamed = rng.sample(rows, len(rows))
    for number in range(rng.choice([0, 1, 2, 4, 12])):
        kind = rng.choice(["set", "admit", "drop", "merge"])
        [weight] = random_blocs(rng, 1, scale)
        spell = rng.choice([str, str.upper, str.lower])
        if kind == "admit":
            rows.append(Row(rng.choice(NAMES) % (100 + number), weight, []))
            lines.append(entry("admit", rows[-1].name, weight))
        elif kind == "merge" and len(unnamed) >= 2:
            group = [unnamed.pop() for _ in range(rng.randint(2, min(4, len(unnamed))))]
            lines.append("merge " + " + ".join(listed(spell(row.name)) for row in group))
            group.sort(key=rows.index)
            rows[rows.index(group[0])] = Row(
                " + ".join(listed(row.name) for row in group),
                tuple(map(sum, zip(*(row.weight for row in group)))),
                [row.members[0] for row in group],
            )
            rows = [row for row in rows if row not in group]
        elif unnamed:
            row = unnamed.pop()
            row.weight = weight if kind == "set" else None
            name = spell(row.name)
            lines.append(entry("set", name, weight) if row.weight else f"drop {name}")
    return lines, rows


def random_need(rng, total):
    """Returns it as it's written, its threshold, and what the heading says after that."""
    if rng.random() < 0.4:
        number = rng.choice([0, rng.randint(0, total)])
        return number, number, ""
    whole = rng.choice([1, 2, 3, 10**6, rng.randint(1, 10**6)])
    written = rng.choice([
        f"{rng.randint(0, whole)}/{whole}",
        f"{rng.uniform(0, 100):.{rng.randint(0, 2)}f}%",
    ])
    exact = total * (Fraction(written[:-1]) / 100 if "%" in written else Fraction(written))
    if rng.random() < 0.5:
        return written, math.ceil(exact), f" ({written} of {total:,})"
    return ">" + written, math.floor(exact) + 1, f" (more than {written} of {total:,})"


def run_alone(name, blocs, thresholds, *options):
    # A merged name may have a # after a colon, but a `bloc` line's can't. So @ stands in for #.
    lines = [entry("bloc", row.name.replace("#", "@"), row.weight) for row in blocs]
    options = [option.replace("#", "@") for option in options]
    senate = "\n".join([*lines, entry("rule", name, thresholds)])
    return report_on(senate, *SHORT_LISTS, *options).replace("@", "#")


def report_alone(name, blocs, thresholds, notes):
    """Returns the report with the notes in its heading, and each bloc's share of the power."""
    heading, *rest = run_alone(name, blocs, thresholds).split("\n")
    left = iter(notes)
    heading = re.sub("(seat|region|committee)s?", lambda noun: noun[0] + next(left), heading)
    counts = [int(cells(line)[4].replace(",", "")) for line in rest[3:3 + len(blocs)]]
    powers = {row.name: Fraction(count, sum(counts) or 1) for row, count in zip(blocs, counts)}
    return "\n".join([heading, *rest]), powers


def check_with(senate, plain_report, rules, chosen):
    """The report has to be the plain one, with each list that of the rule's senate alone."""
    def stands_for_it(row):
        has_a_bloc_line = len(chosen.members) == 1
        return chosen.members[0] in row.members if has_a_bloc_line else row.name == chosen.name

    lists = []
    for blocs, thresholds in rules:
        if row := next(filter(stands_for_it, blocs), None):
            lists.append(LIST.search(run_alone("R", blocs, thresholds, "--with", row.name))[0])
            assert lists[-1].startswith(f"Minimal winning coalitions with {listed(row.name)}: ")
        else:
            lists.append(f"Minimal winning coalitions with {listed(chosen.name)}: absent\n")

    printed = report_on(senate, *SHORT_LISTS, "--with", chosen.name.swapcase())
    assert printed == LIST.sub(lambda _: lists.pop(0), plain_report), f"{chosen.name}\n{senate}"


def check(rng, bloc_count, scale):
    """Returns whether the file was one to accept."""
    weights = random_blocs(rng, bloc_count, scale)
    start = [Row(rng.choice(NAMES) % i, weight, [i]) for i, weight in enumerate(weights)]
    lines, rules, reports, comparisons, refused = [], [], [], [], None
    for number in range(4):
        changes, rows = random_changes(rng, start, scale) if number else ([], start)
        blocs = [row for row in rows if row.weight]
        totals = [sum(row.weight[tally] for row in blocs) for tally in range(3)]
        written, thresholds, notes = zip(*(random_need(rng, total) for total in totals))
        rule = entry("rule", f"R{number}", written)
        lines += [rule, *changes]
        bits = sum(max(pair).bit_length() for pair in zip(totals, thresholds))
        if not 1 <= len(blocs) <= 30 or bits > 61:
            refused = rule
            break

        report, after = report_alone(f"R{number}", blocs, thresholds, notes)
        rules.append((blocs, thresholds))
        reports.append(report)
        if number == 0:
            first = list(after.values())
            continue
        befores = [sum(first[i] for i in row.members) if row.members else None for row in rows]
        comparisons.append([
            comparison_row(row.name, before, after.get(row.name))
            for row, before in zip(rows, befores)
        ])

    # The `bloc` lines keep their order, but may stand anywhere.
    places = sorted(rng.randint(0, len(lines)) for _ in start)
    for place, row in reversed(list(zip(places, start))):
        lines.insert(place, entry("bloc", row.name, row.weight))

    senate = "\n".join(lines)
    if refused:
        code, output, message = run(senate, *SHORT_LISTS)
        assert (code, output) == (1, ""), senate
        assert message.startswith(f"decide: line {lines.index(refused) + 1}: "), senate
        return False

    output = report_on(senate, *SHORT_LISTS)
    tables, *printed = output.split("\nHow power shifts ")
    assert tables == "\n".join(reports), senate
    for number, (text, rows) in enumerate(zip(printed, comparisons, strict=True), start=1):
        assert text.startswith(f'from "R0" to "R{number}":\n'), senate
        assert [cells(line) for line in text.splitlines()[3:]] == rows, f"R{number}\n{senate}"

    # A generator of its own keeps the files the same, whichever blocs are followed.
    picker = random.Random(senate)
    for blocs, _ in rules:
        check_with(senate, output, rules, picker.choice(blocs))
    return True


rng = random.Random(int(sys.argv[1]) if len(sys.argv) > 1 else 1)
accepted = []
for bloc_count in list(range(1, 13)) * 6 + [20, 29, 30, 30]:
    # With the last scale, the blocs fit in the word, but the ones that a rule admits may not.
    for scale in [*SCALES, (2**61 // (bloc_count + 1), 0, 0)]:
        accepted.append(check(rng, bloc_count, scale))
print(f"{sum(accepted)} files accepted, and {accepted.count(False)} refused")
assert sum(accepted) > len(accepted) / 2 and not all(accepted)
