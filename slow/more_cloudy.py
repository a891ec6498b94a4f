#!/usr/bin/env python3
"""Runs test/cloudy.py's check on more nights, and larger ones, which takes about two minutes.

Start it in an empty folder, with the built program's path in PROGRAM.
"""
import os
import sys

sys.dont_write_bytecode = True
sys.path.insert(0, os.path.join(os.path.dirname(__file__), "..", "test"))
from cloudy import check_cloudy_night

for seed in range(6):
    check_cloudy_night(seed, 1000, 7000)
    check_cloudy_night(seed, 500, 2500, "--min-pairs=2")
