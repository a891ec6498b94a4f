#!/usr/bin/env python3
"""Runs the built program on busy nights with a jump, whose last five hours have only chance pairs."""
import re
import sys

sys.dont_write_bytecode = True
from program import run
from simulator import cloudy_night


def check_cloudy_night(seed, shared, lone, *options):
    firsts, seconds = cloudy_night(".", seed, shared, lone)
    report = run(*options)
    jumps = re.findall(r"Jump: (\S+) s (\w+), between \S+T(\S+) and \S+T(\S+)", report)
    assert len(jumps) == 1, (seed, report[:600])

    # Chance pairs tilt the second part's line, so the jump is only right to within the tolerance.
    size, way, before, after = jumps[0]
    assert abs(float(size) - 43) < 0.5 and way == "back", (seed, jumps)
    assert "11:55" < before < after < "12:05", (seed, jumps)

    pairs = re.findall(r"^  (\w+) \+ (\w+) at ", report, re.M)
    true = sum(firsts[first] is seconds[second] for first, second in pairs)
    assert true >= 0.9 * shared, (seed, true)
    print(f"cloudy night {seed}: {true} of {shared} found, {len(pairs) - true} false")


if __name__ == "__main__":
    check_cloudy_night(4, 1000, 5000)
    check_cloudy_night(1, 500, 2500, "--min-pairs=2")
