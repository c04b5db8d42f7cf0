#!/usr/bin/env python3
"""Runs the built program, $PROGRAM, on senates of 30 blocs, and checks that --with adds little time.

The hardest bloc is one that's in no minimal coalition, since its list never fills. A search that
only stops early for a full list takes three times as long on those.
"""
import resource

from support import THIRTY, as_input, report_on

MOST_TIMES_AS_LONG = 2


def cpu_seconds(senate, options):
    before = resource.getrusage(resource.RUSAGE_CHILDREN)
    report_on(senate, *options)
    after = resource.getrusage(resource.RUSAGE_CHILDREN)
    return after.ru_utime + after.ru_stime - before.ru_utime - before.ru_stime


def check(title, senate, name):
    runs = [(cpu_seconds(senate, []), cpu_seconds(senate, ["--with", name])) for _ in range(5)]
    without, with_bloc = map(min, zip(*runs))
    print(f"{title}: {with_bloc:.3f} s of CPU time, and {without:.3f} s without --with")
    assert with_bloc <= MOST_TIMES_AS_LONG * without


def with_one_seat_bloc(seats, needed):
    """The bloc of one seat comes last, so after 29 others it's named 29."""
    return as_input([(its, 0, 0) for its in [*seats, 1]], [(needed, 0, 0)] * 24)


check("the largest of thirty uneven blocs", THIRTY, "Bloc 19")
check("the smallest of them", THIRTY, "Bloc 16")
check("a powerless bloc among equal ones", with_one_seat_bloc([2] * 29, 30), "29")
check("a powerless bloc among uneven ones", with_one_seat_bloc(range(10, 68, 2), 552), "29")
