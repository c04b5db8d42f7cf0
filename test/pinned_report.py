#!/usr/bin/env python3
"""Runs the built program, $PROGRAM, on examples/thirty.txt, and checks its whole report.

The blocs are too varied for binomials, and too many for the slow model. So the expected answers are
those of the program's first version, which tested every coalition on its full tallies.
"""
import hashlib
import re
import time

from support import THIRTY, report_on

# For each rule, the number of winning coalitions and of minimal ones.
COUNTS = [
    (361_931_260, 9_709_658),
    (755_079_481, 11_826_402),
    (19_533_756, 2_944_311),
    (1_003_602_930, 7_459_361),
    (63_250_222, 3_421_279),
    (69_357_202, 5_887_502),
    (725_809_180, 18_528_834),
    (87_778_988, 7_335_588),
    (630_564_838, 18_958_817),
    (707_652_047, 9_964_950),
    (44_500_528, 3_088_937),
    (138_478_608, 9_893_322),
]

# The SHA-256 of the report, for each length of list.
DIGESTS = {
    10: "4b92b6d2a1262bf058c66c48209127ded2a80070109f5b319e4842c5c414c7ed",
    1000: "3919703e97b2b9cc6cdec1a5ed0b495d12b60d7d8a9539dee2ce8458bba845f5",
}

for listed, digest in DIGESTS.items():
    start = time.monotonic()
    report = report_on(THIRTY, "--list", listed)
    print(f"--list {listed}: {time.monotonic() - start:.3f} s")

    counts = [int(n.replace(",", "")) for n in re.findall(r"coalitions: ([\d,]+)", report)]
    assert list(zip(counts[::2], counts[1::2])) == COUNTS
    assert hashlib.sha256(report.encode()).hexdigest() == digest
