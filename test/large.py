#!/usr/bin/env python3
"""Surveys a build that's both wide and deep: a million dependencies, and a chain of 20,000."""
import os
import shutil
import subprocess
import time
from pathlib import Path

OBJECTS, HEADERS, HEADERS_EACH, CHAIN = 10_000, 1_000, 100, 20_000
PAST = time.time_ns() - 10**13 | 1  # It's odd, so it isn't a whole second.


def create(name, modified):
    Path(name).touch()
    os.utime(name, ns=(modified, modified))
    return name


Path("include").mkdir()
Path("out").mkdir()
headers = [create(f"include/{number}.h", PAST) for number in range(HEADERS)]
create(headers[0], PAST + 10**14)

objects = [create(f"out/{number}.o", PAST + 2) for number in range(OBJECTS)]
for number, name in enumerate(objects):
    first = number * HEADERS_EACH % HEADERS
    Path(f"{name}.d").write_text(f"{name}: " + " \\\n ".join(headers[first : first + HEADERS_EACH]))

with open("out/chain.d", "w") as chain:
    previous = " ".join(objects)
    for number in range(CHAIN):
        name = create(f"out/{number}.stage", PAST + 4 + 2 * number)
        chain.write(f"{name}: {previous}\n")
        previous = name

survey = subprocess.run([os.environ["PROGRAM"], "out"], capture_output=True, text=True, timeout=60)
assert survey.returncode == 1, survey.stderr
assert "ROOTS OF THE TROUBLE (1)\n" in survey.stdout
assert f"REBUILT BY EVERY BUILD ({OBJECTS * HEADERS_EACH // HEADERS + CHAIN})\n" in survey.stdout

# The same build through make's database. Make can't follow a chain that long on its usual stack, so
# it's asked for a stage in every thousand.
if shutil.which("make"):
    Path("Makefile").write_text("include $(wildcard out/*.d)\n%.o: ; cc\n%.stage: ; cc\n")
    goals = [f"out/{number}.stage" for number in range(999, CHAIN, 1000)]
    with open("make.db", "w") as database:
        english = {**os.environ, "LC_ALL": "C"}
        subprocess.run(["make", "-pqkr", *goals], stdout=database, stderr=subprocess.DEVNULL, env=english)

    command = [os.environ["PROGRAM"], "--make", "make.db"]
    by_make = subprocess.run(command, capture_output=True, text=True, timeout=60)
    assert by_make.returncode == 1, by_make.stderr
    findings = [sorted(line.split(";")[0] for line in each.stdout.splitlines() if line.startswith(" "))
                for each in (survey, by_make)]
    assert findings[0] == findings[1]

# With that date mended, a FORCE behind the same header rebuilds as much, unless it's accepted.
create(headers[0], PAST)
Path("out/force.d").write_text(f"{headers[0]}: FORCE\nFORCE:\n")
forced, accepted = (
    subprocess.run([os.environ["PROGRAM"], *options, "out"], capture_output=True, text=True, timeout=60)
    for options in ([], ["--accept", "FORCE"])
)
assert f"REBUILT BY EVERY BUILD ({OBJECTS * HEADERS_EACH // HEADERS + CHAIN + 1})\n" in forced.stdout
assert accepted.returncode == 0, accepted.stderr
assert accepted.stdout.splitlines()[1:] == ["Accepted as meant: FORCE", "No trouble found."]
