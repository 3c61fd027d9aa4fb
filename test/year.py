#!/usr/bin/env python3
"""Checks that carrying 1,000 commuters on for a year gets neither slower nor larger."""

from measure import build, run

program = build("year")
unbroken, unbroken_memory = run(program, "unbroken")

early, late = [], []
for _ in range(3):
    lines, memory = run(program)
    assert lines[-1] == unbroken[-1]
    assert memory * 10 < unbroken_memory, (memory, unbroken_memory)
    micros = dict(map(int, line.split()) for line in lines[:-1])
    early += [micros[day] for day in (21, 28, 35)]
    late += [micros[day] for day in (350, 357, 364)]

print(f"a Monday takes {min(early)} us at first, and {min(late)} us after a year")
assert min(late) < 2 * min(early)
