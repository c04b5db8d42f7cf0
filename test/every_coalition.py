#!/usr/bin/env python3
"""Runs the built program, $PROGRAM, on random senates of 14 to 30 blocs and on extreme ones. It's
checked against a model that works out every coalition's outcome, and prunes and remembers nothing.

The model numbers a coalition with the first bloc as its highest bit. It keeps a row of outcomes for
each coalition of the first blocs, as one large integer with a bit for each coalition of the rest.
To try other senates by hand, pass a seed.
"""
import functools
import itertools
import random
import sys
from collections import Counter
from fractions import Fraction

from figures import comparison_row, percent
from support import SCALES, as_input, cells, random_blocs, report_on


def subset_sums(amounts):
    sums = [0]
    for amount in reversed(amounts):
        sums += [total + amount for total in sums]
    return sums


def as_row(answers):
    return int("".join("01"[answer] for answer in answers)[::-1], 2)


def outcomes(first, rest, thresholds):
    rows = [-1] * 2 ** len(first)
    for tally, threshold in enumerate(thresholds):
        waiting = sorted(zip(subset_sums([bloc[tally] for bloc in rest]), itertools.count()))
        enough = 0
        for held, i in sorted(zip(subset_sums([bloc[tally] for bloc in first]), itertools.count())):
            while waiting and held + waiting[-1][0] >= threshold:
                enough |= 1 << waiting.pop()[1]
            rows[i] &= enough
    return rows


@functools.cache
def columns_having(row_blocs):
    return [as_row(k >> bit & 1 for k in range(2**row_blocs)) for bit in range(row_blocs)]


def decisive_counts(rows, row_blocs):
    """Counts the coalitions that win with each bloc and lose without it, in the senate's order."""
    # Many rows are alike, so each kind of row, and each pair of kinds, is counted once.
    numbers = {}
    numbered = [numbers.setdefault(winners, len(numbers)) for winners in rows]
    kinds = list(numbers)

    counts = []
    for bit, members in enumerate(columns_having(row_blocs)):
        decisive = [(row & members & ~(row << 2**bit)).bit_count() for row in kinds]
        counts.append(sum(decisive[kind] for kind in numbered))
    for bit in range(len(rows).bit_length() - 1):
        with_bloc = (i for i in range(len(rows)) if i >> bit & 1)
        pairs = Counter((numbered[i], numbered[i - 2**bit]) for i in with_bloc)
        counts.append(sum(n * (kinds[a] & ~kinds[b]).bit_count() for (a, b), n in pairs.items()))
    return counts[::-1]


def power_table(blocs, decisive):
    table = []
    for i, (bloc, count) in enumerate(zip(blocs, decisive)):
        how_often = percent(count, 2 ** (len(blocs) - 1))
        power = percent(count, sum(decisive)) if count else "powerless"
        table.append([str(i), *(f"{number:,}" for number in (*bloc, count)), how_often, power])
    return table


def minimal_rows(rows, row_blocs):
    having = columns_having(row_blocs)
    for i, winners in enumerate(rows):
        has_spare = 0
        for bit, members in enumerate(having):
            has_spare |= (winners << 2**bit) & members
        for bit in range(i.bit_length()):
            if i >> bit & 1:
                has_spare |= rows[i - 2**bit]
        yield winners & ~has_spare


def rows_with(rows, row_blocs, bit):
    """Keeps the coalitions that have this bit."""
    if bit < row_blocs:
        return [row & columns_having(row_blocs)[bit] for row in rows]
    return [row if i >> (bit - row_blocs) & 1 else 0 for i, row in enumerate(rows)]


def in_order(rows, row_blocs, bloc_count):
    sizes = [k.bit_count() for k in range(2**row_blocs)]
    of_size = {size: as_row(other == size for other in sizes) for size in range(row_blocs + 1)}
    for size, i in itertools.product(range(bloc_count + 1), reversed(range(len(rows)))):
        left = rows[i] & of_size.get(size - i.bit_count(), 0)
        while left:
            k = left.bit_length() - 1
            left ^= 1 << k
            digits = format(i << row_blocs | k, f"0{bloc_count}b")
            names = [str(bloc) for bloc, digit in enumerate(digits) if digit == "1"]
            yield "  " + (" + ".join(names) or "(no blocs at all)")


def in_words(thresholds):
    nouns = ("seat", "region", "committee")
    counted = (f"{n:,} {noun}{'s' * (n != 1)}" for n, noun in zip(thresholds, nouns))
    return "{}, {} and {}".format(*counted)


def check(blocs, thresholds):
    senate = as_input(blocs, [thresholds])
    row_blocs = len(blocs) // 2
    winners = outcomes(blocs[:-row_blocs], blocs[-row_blocs:], thresholds)
    table = power_table(blocs, decisive_counts(winners, row_blocs))
    minimal = list(minimal_rows(winners, row_blocs))
    winning_count = sum(map(int.bit_count, winners))

    def check_lists(rows, options, with_whom):
        count = sum(map(int.bit_count, rows))
        smallest = list(itertools.islice(in_order(rows, row_blocs, len(blocs)), min(count, 3000)))

        # The shorter the list, the more the search prunes, and relies on remembered counts.
        for listed in (0, 1, 10, 3000):
            case = f"--list {listed} {' '.join(options)}\n{senate}"
            lines = report_on(senate, "--list", listed, *options).splitlines()
            heading, *coalitions = lines[5 + len(blocs):]
            note = f" (the first {listed:,}, smallest first)" if 0 < listed < count else ""
            assert [*lines[:2], heading] == [
                f'Rule "R0" needs {in_words(thresholds)}.',
                f"Winning coalitions: {winning_count:,} of {2 ** len(blocs):,}",
                f"Minimal winning coalitions{with_whom}: {count:,}{note}",
            ], case
            assert [line.split() for line in lines[4:4 + len(blocs)]] == table, case
            assert coalitions == smallest[:listed], case

    check_lists(minimal, [], "")
    for bloc in {blocs.index(min(blocs)), blocs.index(max(blocs)), len(blocs) // 2}:
        rows = rows_with(minimal, row_blocs, len(blocs) - 1 - bloc)
        check_lists(rows, ["--with", str(bloc)], f" with {bloc}")


def random_rule(rng, blocs):
    asked = rng.sample(range(3), rng.choice([1, 2, 3, 3]))
    shares = [rng.uniform(0.1, 0.8) if tally in asked else 0 for tally in range(3)]
    return tuple(int(share * sum(amounts)) for share, amounts in zip(shares, zip(*blocs)))


def check_random(rng, bloc_count, scale):
    blocs = random_blocs(rng, bloc_count, scale)
    check(blocs, random_rule(rng, blocs))


def shares_of_power(blocs, thresholds):
    row_blocs = len(blocs) // 2
    winners = outcomes(blocs[:-row_blocs], blocs[-row_blocs:], thresholds)
    decisive = decisive_counts(winners, row_blocs)
    return [Fraction(count, sum(decisive) or 1) for count in decisive]


def check_shifts(rng, bloc_count, scale):
    blocs = random_blocs(rng, bloc_count, scale)
    first = random_rule(rng, blocs)
    # One more seat shifts power very little, and needing nothing takes it all away.
    later = [random_rule(rng, blocs), (first[0] + 1, *first[1:]), first, (0, 0, 0)]
    senate = as_input(blocs, [first, *later])

    before = shares_of_power(blocs, first)
    comparisons = report_on(senate).split("\nHow power shifts ")[1:]
    for number, (rule, comparison) in enumerate(zip(later, comparisons, strict=True), start=1):
        lines = comparison.splitlines()
        rows = map(comparison_row, itertools.count(), before, shares_of_power(blocs, rule))
        assert lines[0] == f'from "R0" to "R{number}":', senate
        assert [cells(line) for line in lines[3:]] == list(rows), f"R{number}\n{senate}"


def extreme_amounts(rng, bloc_count, bits):
    """Shares out a total that fills a field of this many bits, in one of several lopsided ways."""
    total = 2**bits - 1
    others = rng.choice([
        [0] * (bloc_count - 1),
        [total // bloc_count] * (bloc_count - 1),
        [total >> (i + 1) for i in range(bloc_count - 1)],
        [min(rng.randint(0, 3), total // bloc_count) for _ in range(bloc_count - 1)],
        [rng.randint(0, total // bloc_count) for _ in range(bloc_count - 1)],
    ])
    return rng.sample(others + [total - sum(others)], bloc_count)


# The proofs are about runs that finish, so these look for an overflow or a hang at the limits.
def check_extreme(rng, bloc_count):
    low, high = sorted(rng.choice([0, 61, rng.randint(0, 61)]) for _ in range(2))
    widths = rng.choice([(low, high - low, 61 - high), rng.choices(range(12), k=3)])
    tallies = [extreme_amounts(rng, bloc_count, bits) for bits in widths]
    thresholds = []
    for amounts in tallies:
        met = sum(amount for amount in amounts if rng.random() < 0.5)
        threshold = rng.choice([0, 1, met, met, met + 1, sum(amounts)])
        thresholds.append(min(threshold, sum(amounts)))
    check(list(zip(*tallies)), tuple(thresholds))


rng = random.Random(int(sys.argv[1]) if len(sys.argv) > 1 else 1)
for bloc_count, scale in itertools.product(range(14, 27), SCALES):
    check_random(rng, bloc_count, scale)
for bloc_count, scale in zip((27, 30, 28, 29, 30), SCALES):
    check_random(rng, bloc_count, scale)
for bloc_count in list(range(2, 21)) * 15 + [24, 27]:
    check_extreme(rng, bloc_count)
for bloc_count, scale in itertools.product(range(2, 23, 2), SCALES):
    check_shifts(rng, bloc_count, scale)
