#!/usr/bin/env python3
"""Checks that README.md's examples run as shown, in a new project, and print what it says."""

import pathlib
import re
import subprocess
import tempfile

package = pathlib.Path.cwd()
readme = (package / "README.md").read_text()


def blocks(language):
    return re.findall(f"^```{language}\n(.*?)^```", readme, re.DOTALL | re.MULTILINE)


[setup] = blocks("sh")
programs, outputs = blocks("stet"), blocks("text")
assert len(programs) == len(outputs) == 2

with tempfile.TemporaryDirectory() as folder:
    commands = setup.replace("PATH_TO_THIS_FOLDER", '"$1"')
    subprocess.run(["sh", "-ec", commands, "sh", package], cwd=folder, check=True)
    project = pathlib.Path(folder, "my_town")
    for program, output in zip(programs, outputs):
        (project / "src/main.stet").write_text(program)
        printed = subprocess.check_output(["stet", "run"], cwd=project, text=True)
        assert printed == output, printed
