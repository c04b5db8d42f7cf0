#!/usr/bin/env python3
"""Runs the built program, $PROGRAM, on senates of 30 blocs, and checks its answers and its speed.

The blocs come in a few kinds, so the expected counts can be worked out with binomials, from how
many of each kind a coalition has.
"""
import itertools
import math
import random
import time

from support import as_input, report_on

LISTED = 1000
LEAST_COALITIONS_PER_SECOND = 50_000_000


def wins(members, thresholds):
    return all(sum(bloc[i] for bloc in members) >= thresholds[i] for i in range(3))


def expected_counts(kinds, thresholds):
    """Returns the winning count, the minimal count, and the decisive count for each kind."""
    outcomes = {
        taken: wins([[n * x for x in kind] for kind, n in zip(kinds, taken)], thresholds)
        for taken in itertools.product(*(range(size + 1) for size in kinds.values()))
    }
    winning, minimal, decisive = 0, 0, dict.fromkeys(kinds, 0)
    for taken in filter(outcomes.get, outcomes):
        ways = math.prod(map(math.comb, kinds.values(), taken))
        winning += ways
        has_spare = False
        for k, (kind, size) in enumerate(kinds.items()):
            if taken[k] == 0:
                continue
            if outcomes[taken[:k] + (taken[k] - 1,) + taken[k + 1:]]:
                has_spare = True
            else:
                decisive[kind] += ways * taken[k] // size
        if not has_spare:
            minimal += ways
    return winning, minimal, decisive


def number(word):
    return int(word.replace(",", ""))


def check(title, kinds, thresholds):
    blocs = [kind for kind, size in kinds.items() for _ in range(size)]
    assert len(blocs) == 30
    random.Random(1).shuffle(blocs)
    senate = as_input(blocs, [thresholds])

    start = time.monotonic()
    report = report_on(senate, "--list", LISTED)
    rate = 2**30 / (time.monotonic() - start)
    print(f"{title}: {rate / 1e6:,.0f} million coalitions a second")
    assert rate >= LEAST_COALITIONS_PER_SECOND

    lines = [line.split() for line in report.splitlines()]
    winning, minimal, decisive = expected_counts(kinds, thresholds)
    assert number(lines[1][2]) == winning
    for bloc, cells in zip(blocs, lines[4:34]):
        assert number(cells[4]) == decisive[bloc]
        assert (cells[6] == "powerless") == (decisive[bloc] == 0)

    assert number(lines[35][3]) == minimal
    listed = [tuple(map(int, line[::2])) for line in lines[36:]]
    assert len(listed) == min(minimal, LISTED)
    assert listed == sorted(set(listed), key=lambda coalition: (len(coalition), coalition))
    for coalition in listed:
        members = [blocs[i] for i in coalition]
        assert wins(members, thresholds)
        assert not any(wins(members[:i] + members[i + 1:], thresholds) for i in range(len(members)))


check("equal blocs, with the most minimal coalitions", {(1, 1, 1): 30}, (15, 15, 15))
check("unanimity, with one winning coalition", {(1, 1, 1): 30}, (30, 30, 30))
check("a low threshold, which nearly all reach", {(1, 1, 1): 29, (0, 0, 0): 1}, (0, 1, 0))
check(
    "mixed blocs, some of them powerless",
    {(40, 1, 0): 5, (20, 3, 1): 6, (10, 0, 4): 7, (30, 2, 2): 8, (1, 0, 0): 4},
    (360, 20, 26),
)
check(
    "tallies that fill all 64 bits",
    {(2**26, 900, 7): 9, (3_000_001, 2**16, 1): 10, (17, 5, 150): 11},
    (300_000_000, 330_000, 900),
)
