#!/usr/bin/env python3
"""Checks that opening hours by date give the diaries of weekly ones, in at most twice the time."""

from measure import build, run

program = build("dates")


def compare(way, people, days):
    for stride in (days, 1):
        weekly, other = [], []
        for _ in range(5):
            expected, micros = run(program, "weekly", people, days, stride).numbers()
            weekly.append(micros)
            checksum, micros = run(program, way, people, days, stride).numbers()
            other.append(micros)
            assert checksum == expected
            ratio = min(other) / min(weekly)
            if ratio < 2:
                break

        print(f"{way}, {people} people, {days} days, {stride} at a time: {ratio:.2f} times as long")
        assert ratio < 2


for way in ("mixed", "pieces", "century"):
    compare(way, 200, 140)
compare("dated", 100, 1460)
compare("dated", 1000, 365)
