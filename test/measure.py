"""Builds the programs in bench/, and measures them for the scripts beside this file.

Those scripts check what only a built program shows, such as its time and memory, and
`stet test --scripts` runs them. The tests that are written in Stet are in tests/.
"""

import os
import subprocess
from typing import NamedTuple


class Result(NamedTuple):
    lines: list
    peak_memory: int

    def numbers(self):
        """Returns the numbers on the program's only line."""
        [line] = self.lines
        return [int(word) for word in line.split()]


def build(name):
    """Builds bench/NAME.stet, and returns the program's path."""
    program = f"tmp/{name}"
    os.makedirs("tmp", exist_ok=True)
    subprocess.run(["stet", "build", f"bench/{name}.stet", "-o", program], check=True)
    return program


def run(program, *args):
    """Runs a program, which has to succeed. Compare the best of several runs, since that leaves out
    what other programs on the machine cost."""
    child = subprocess.Popen([program, *map(str, args)], stdout=subprocess.PIPE, text=True)
    lines = child.stdout.read().splitlines()
    _, status, usage = os.wait4(child.pid, 0)
    assert status == 0
    return Result(lines, usage.ru_maxrss)
