#!/usr/bin/env python3
"""Runs the built program on simulated nights, and compares its report with the truth."""
import itertools
import math
import re
import sys

sys.dont_write_bytecode = True
from program import run
from simulator import night, position, ra_dec, unit

METEOR = re.compile(r"  (\w+) \+ (\w+) at \S+\.\d{3}Z\n    from (\S+) km over (\S+)°S (\S+)°E.*\n    (\S+) km/s")


def check_simulator_near(pole, seconds):
    """Sight lines around a pole get real directions, which are as far apart as they are."""
    sights = [unit([x / 1000, y / 1000, pole]) for x in range(-4, 5) for y in range(-4, 5)]
    written = []
    for sight in sights:
        ra, dec = ra_dec(sight, seconds)
        assert 0 <= ra <= 360 and -90 <= dec <= 90, (sight, seconds, ra, dec)
        ra, dec = math.radians(ra), math.radians(dec)
        written.append([math.cos(dec) * math.cos(ra), math.cos(dec) * math.sin(ra), math.sin(dec)])
    for i, j in itertools.combinations(range(len(sights)), 2):
        miss = math.dist(sights[i], sights[j]) - math.dist(written[i], written[j])
        assert abs(miss) < 1e-9, (sights[i], sights[j], seconds)


def check_night(seed, offset, drift, most_false=0, jumps=(), **counts):
    firsts, seconds = night(".", seed, offset=offset, drift=drift, jumps=jumps, **counts)
    report = run()
    errors = re.findall(r"  (\S+) s (ahead|behind) at \S+T(\d\d):(\d\d)", report)
    assert len(errors) == 2 * (len(jumps) + 1), report[:600]
    for i, (size, way, hour, minute) in enumerate(errors):
        truth = offset + drift * (int(hour) - 11 + int(minute) / 60)
        truth += sum(jump for _, jump in jumps[:i // 2])
        assert abs(float(size) * (1 if way == "ahead" else -1) - truth) < 0.1, (seed, errors)

    # Every streak appears once.
    meteors = METEOR.findall(report)
    reasons = re.findall(r"^  (\w+) +\S+Z  (.*)", report, re.M)
    listed = [name for meteor in meteors for name in meteor[:2]] + [name for name, _ in reasons]
    assert sorted(listed) == sorted([*firsts, *seconds]), seed

    # No meteor here is in pieces, so none may be taken for a piece of another.
    assert "a piece of" not in report and f"Shared meteors: {len(meteors)}\n" in report, seed

    true = [meteor for meteor in meteors if firsts[meteor[0]] is seconds[meteor[1]]]
    assert len(meteors) - len(true) <= most_false, (seed, len(meteors), len(true))
    for name, _, height, south, east, speed in true:
        event = firsts[name]
        # Both cameras may have missed the first 6.4 km.
        assert math.dist(position(-float(south), float(east), float(height)), event.begin) < 8, name
        assert abs(float(speed) / event.speed - 1) < 0.12, (seed, name, speed, event.speed)

    # Nearly all the shared meteors are found, or else are said to be unfit to measure.
    shared = set(firsts.values()) & set(seconds.values())
    lost = [(name, why) for name, why in reasons if firsts.get(name) in shared
            and not why.startswith(("too shallow", "too short", "can't be checked"))]
    assert len(lost) <= 0.02 * len(shared) and len(true) >= 0.6 * len(shared), (seed, lost)

    for kind in ["aircraft", "insect"]:
        given = [why for name, why in reasons if (firsts.get(name) or seconds[name]).kind == kind]
        assert sum(why.startswith(kind) for why in given) >= 0.9 * len(given), (seed, given)
    print(f"night {seed}: {len(true)} of {len(shared)} found, {len(lost)} lost,",
          f"{len(meteors) - len(true)} false")


def check_named(seed, **counts):
    """Naming every pair that the clock found changes only their headings, and their duplicates' words."""
    night(".", seed, offset=130, drift=-0.7, **counts)
    report = run()
    options = [f"--pair={first}+{second}" for first, second, *_ in METEOR.findall(report)]
    unmarked, marks = re.subn(r", paired by hand with the second clock \S+ s ahead", "", run(*options))
    expected = report.replace("fits another streak better", "is paired by hand with another streak")
    assert marks == len(options) > 0 and unmarked == expected, (seed, marks, len(options))


def check_nothing_shared(seed, lone):
    night(".", seed, shared=0, lone=lone, clutter=0, shower_share=0.8)
    report = run()
    assert "Clock: not corrected" in report, (seed, report[:600])


assert ra_dec([0, 0, -1], 7 * 3600)[1] >= -90, ra_dec([0, 0, -1], 7 * 3600)
for pole, hour in itertools.product([1, -1], range(24)):
    check_simulator_near(pole, hour * 3600)

for seed, (offset, drift) in enumerate([(0, 0), (41.5, 0.6), (-540, -1.8), (3, 1.9)]):
    check_night(seed, offset, drift, shared=60, lone=60, clutter=40)
for seed, jumps in enumerate([[(12600, -43)], [(9000, 2)], [(7000, 300), (16000, -300)]]):
    check_night(seed, 41.5, 0.6, jumps=jumps, shared=60, lone=60, clutter=40)
for seed, lone in enumerate([30, 100, 300, 1000]):
    check_nothing_shared(seed, lone)
for seed in range(200):  # On a few of these nights, three chance pairs line up.
    check_nothing_shared(seed, 100)

# A shower's peak, with some 3,000 streaks at each station. Two of its meteors sometimes fly side
# by side at one moment, each seen by one camera, and no geometry can tell those from one meteor.
# Its clock is steady, or is set right halfway, or jumps every hour.
hourly = [(3600 * hour, jump) for hour, jump in enumerate([-128, 1.5, 400, -400, 60, -2], 1)]
for jumps in [[], [(12600, -127.5)], hourly]:
    check_night(9, 130, -0.7, most_false=5, jumps=jumps,
                shared=1500, lone=1000, clutter=500, shower_share=0.8)
check_named(9, shared=1500, lone=1000, clutter=500, shower_share=0.8)
