#!/usr/bin/env python3
"""Checks that a cast with every pace costs about as much, for each entry, as a cast with one."""

import os
import subprocess

PROGRAM = "tmp/paces"


def run(cast):
    """Returns the time and the peak memory for each entry."""
    child = subprocess.Popen([PROGRAM, cast], stdout=subprocess.PIPE, text=True)
    entries, micros = map(int, child.stdout.read().split())
    _, status, usage = os.wait4(child.pid, 0)
    assert status == 0
    return micros / entries, usage.ru_maxrss / entries


os.makedirs("tmp", exist_ok=True)
subprocess.run(["stet", "build", "bench/paces.stet", "-o", PROGRAM], check=True)

# The best of five runs leaves out what other programs on the machine cost.
one, mixed = zip(*[(run("one"), run("mixed")) for _ in range(5)])
time, memory = (min(r[i] for r in mixed) / min(r[i] for r in one) for i in (0, 1))

print(f"with every pace, an entry takes {time:.2f} times the time and {memory:.2f} times the memory")
assert time < 2 and memory < 1.5
