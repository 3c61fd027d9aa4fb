#!/usr/bin/env python3
"""Checks that carrying 1,000 commuters on for a year gets neither slower nor larger."""

import os
import subprocess

PROGRAM = "tmp/year"


def run(*args):
    """Returns the program's lines, and its peak memory."""
    child = subprocess.Popen([PROGRAM, *args], stdout=subprocess.PIPE, text=True)
    lines = child.stdout.read().splitlines()
    _, status, usage = os.wait4(child.pid, 0)
    assert status == 0
    return lines, usage.ru_maxrss


os.makedirs("tmp", exist_ok=True)
subprocess.run(["stet", "build", "bench/year.stet", "-o", PROGRAM], check=True)
unbroken, unbroken_memory = run("unbroken")

# The best of three runs leaves out what other programs on the machine cost.
early, late = [], []
for _ in range(3):
    lines, memory = run()
    assert lines[-1] == unbroken[-1]
    assert memory * 10 < unbroken_memory, (memory, unbroken_memory)
    micros = dict(map(int, line.split()) for line in lines[:-1])
    early += [micros[day] for day in (21, 28, 35)]
    late += [micros[day] for day in (350, 357, 364)]

print(f"a Monday takes {min(early)} us at first, and {min(late)} us after a year")
assert min(late) < 2 * min(early)
