"""Runs the built program, whose path is in PROGRAM."""
import os
import subprocess


def run(*options):
    """Returns the report on the simulated night in the current folder."""
    command = [os.environ["PROGRAM"], "mildura.csv", "renmark.csv", *options]
    return subprocess.run(command, check=True, capture_output=True, encoding="utf-8",
                          timeout=60).stdout
