#!/usr/bin/env python3
"""Runs README.md's first example, which has to print the report that's shown below it."""
import re
from pathlib import Path

from harness import ENVIRONMENT, PROGRAM, run, skip_without_make

skip_without_make()
readme = (Path(__file__).parent.parent / "README.md").read_text()
commands, report = re.search(r"```sh\n(.*?)```\n\n```text\n(.*?)```", readme, re.S).groups()

Path("bin").mkdir()
Path("bin/skew").symlink_to(PROGRAM)
ENVIRONMENT["PATH"] = f"{Path('bin').resolve()}:{ENVIRONMENT['PATH']}"

Path("empty").mkdir()
result = run(["sh", "-c", commands], "empty")
assert (result.returncode, result.stdout, result.stderr) == (1, report, ""), result
