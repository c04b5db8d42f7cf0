"""What the scripts share: writing an input, running the built program, $PROGRAM, and reading a row.

This and figures.py have no #! line, so they aren't run as tests.
"""
import os
import pathlib
import re
import subprocess

THIRTY = (pathlib.Path(__file__).parent.parent / "examples" / "thirty.txt").read_text()

# The most seats, regions and committees for a bloc. Small ones make ties, and large ones fill
# the word.
SCALES = [(2, 1, 1), (9, 9, 9), (30, 4, 3), (100, 40, 30), (10**9, 400, 20)]


def random_blocs(rng, bloc_count, scale):
    return [tuple(rng.randint(0, most) for most in scale) for _ in range(bloc_count)]


def entry(keyword, name, values):
    return f"{keyword} {name}: {' '.join(map(str, values))}"


def as_input(blocs, rules):
    """Names the blocs 0, 1 and so on, and the rules R0, R1 and so on."""
    lines = [entry("rule", f"R{i}", rule) for i, rule in enumerate(rules)]
    lines += [entry("bloc", i, bloc) for i, bloc in enumerate(blocs)]
    return "".join(f"{line}\n" for line in lines)


def run(senate, *options):
    """Returns the exit code, the output and the message."""
    # In text mode, subprocess would hide a change of line endings.
    command = [os.environ["PROGRAM"], *map(str, options)]
    result = subprocess.run(command, input=senate.encode(), capture_output=True)
    return result.returncode, result.stdout.decode(), result.stderr.decode()


def report_on(senate, *options):
    """Returns the output of a run that has to succeed."""
    code, output, message = run(senate, *options)
    assert (code, message) == (0, ""), f"{options} exited with {code}: {message}\n{senate}"
    return output


def cells(line):
    return re.split("  +", line)
