#!/usr/bin/env python3
"""Runs the built program, $PROGRAM, on senates of 30 blocs, and checks that --with adds little time.

The hardest bloc is one that's in no minimal coalition, since its list never fills. A search that
only stops early for a full list takes three times as long on those.
"""
import os
import pathlib
import resource
import subprocess

THIRTY = (pathlib.Path(__file__).parent.parent / "examples" / "thirty.txt").read_text()
MOST_TIMES_AS_LONG = 2


def cpu_seconds(senate, options):
    before = resource.getrusage(resource.RUSAGE_CHILDREN)
    command = [os.environ["PROGRAM"], *options]
    subprocess.run(command, input=senate, capture_output=True, text=True, check=True)
    after = resource.getrusage(resource.RUSAGE_CHILDREN)
    return after.ru_utime + after.ru_stime - before.ru_utime - before.ru_stime


def check(title, senate, name):
    runs = [(cpu_seconds(senate, []), cpu_seconds(senate, ["--with", name])) for _ in range(5)]
    without, with_bloc = map(min, zip(*runs))
    print(f"{title}: {with_bloc:.3f} s of CPU time, and {without:.3f} s without --with")
    assert with_bloc <= MOST_TIMES_AS_LONG * without


def with_one_seat_bloc(seats, needed):
    blocs = "".join(f"bloc {i}: {its} 0 0\n" for i, its in enumerate(seats))
    return blocs + "bloc Small: 1 0 0\n" + "".join(f"rule {i}: {needed} 0 0\n" for i in range(24))


check("the largest of thirty uneven blocs", THIRTY, "Bloc 19")
check("the smallest of them", THIRTY, "Bloc 16")
check("a powerless bloc among equal ones", with_one_seat_bloc([2] * 29, 30), "Small")
check("a powerless bloc among uneven ones", with_one_seat_bloc(range(10, 68, 2), 552), "Small")
