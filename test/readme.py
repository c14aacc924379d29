#!/usr/bin/env python3
"""Follows "A first run" in README.md with the built program, $PROGRAM, and checks that each command
prints just what's shown."""
import os
import re
import subprocess
from pathlib import Path

readme = (Path(__file__).parent.parent / "README.md").read_text(encoding="utf-8")
section = readme.split("\n## A first run\n")[1].split("\n## ")[0]

# The indented lines are the inventory, and then each command with what it prints.
shown = "\n".join(line[4:] for line in section.splitlines() if line[:4] in ["", "    "])
inventory, *runs = re.split(r"^\$ ", shown.lstrip(), flags=re.MULTILINE)
assert len(runs) >= 3, "README.md should show each command"

Path("racks.txt").write_text(inventory, encoding="utf-8")
Path("tmp").mkdir()
Path("tmp/main").symlink_to(os.path.abspath(os.environ["PROGRAM"]))
for run in runs:
    command, _, expected = run.partition("\n")
    ran = subprocess.run(f"{command} 2>&1", shell=True, text=True, stdout=subprocess.PIPE)
    assert ran.stdout.rstrip() == expected.rstrip(), f"{command} printed:\n{ran.stdout}"
    is_refusal = expected.startswith("racksheets: ")
    assert ran.returncode == int(is_refusal), f"{command} exited with {ran.returncode}"
