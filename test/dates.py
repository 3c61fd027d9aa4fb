#!/usr/bin/env python3
"""Checks that opening hours by date give the diaries of weekly ones, in at most twice the time."""

import os
import subprocess

PROGRAM = "tmp/dates"


def run(*args):
    """Returns a checksum of the diaries, and the microseconds that they took."""
    output = subprocess.run([PROGRAM, *map(str, args)], check=True, stdout=subprocess.PIPE).stdout
    return tuple(map(int, output.split()))


def compare(way, people, days):
    for stride in (days, 1):
        # The best of up to five runs leaves out what other programs on the machine cost.
        weekly, other = [], []
        for _ in range(5):
            expected, micros = run("weekly", people, days, stride)
            weekly.append(micros)
            checksum, micros = run(way, people, days, stride)
            other.append(micros)
            assert checksum == expected
            ratio = min(other) / min(weekly)
            if ratio < 2:
                break

        print(f"{way}, {people} people, {days} days, {stride} at a time: {ratio:.2f} times as long")
        assert ratio < 2


os.makedirs("tmp", exist_ok=True)
subprocess.run(["stet", "build", "bench/dates.stet", "-o", PROGRAM], check=True)
for way in ("mixed", "pieces", "century"):
    compare(way, 200, 140)
compare("dated", 100, 1460)
compare("dated", 1000, 365)
