#!/usr/bin/env python3
"""Checks that a cast with every pace costs about as much, for each entry, as a cast with one."""

from measure import build, run

program = build("paces")


def cost(cast):
    """Returns the time and the peak memory for each entry."""
    result = run(program, cast)
    entries, micros = result.numbers()
    return micros / entries, result.peak_memory / entries


one, mixed = zip(*[(cost("one"), cost("mixed")) for _ in range(5)])
time, memory = (min(r[i] for r in mixed) / min(r[i] for r in one) for i in (0, 1))

print(f"with every pace, an entry takes {time:.2f} times the time and {memory:.2f} times the memory")
assert time < 2 and memory < 1.5
