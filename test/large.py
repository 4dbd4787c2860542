#!/usr/bin/env python3
"""Surveys a build that's both wide and deep: a million dependencies, and a chain of 20,000."""
import os
import subprocess
import time
from pathlib import Path

OBJECTS, HEADERS, HEADERS_EACH, CHAIN = 10_000, 1_000, 100, 20_000
PAST = time.time_ns() - 10**13 | 1  # It's odd, so it isn't a whole second.


def create(name, modified):
    Path(name).touch()
    os.utime(name, ns=(modified, modified))
    return name


Path("include").mkdir()
Path("out").mkdir()
headers = [create(f"include/{number}.h", PAST) for number in range(HEADERS)]
create(headers[0], PAST + 10**14)

objects = [create(f"out/{number}.o", PAST + 2) for number in range(OBJECTS)]
for number, name in enumerate(objects):
    first = number * HEADERS_EACH % HEADERS
    Path(f"{name}.d").write_text(f"{name}: " + " \\\n ".join(headers[first : first + HEADERS_EACH]))

with open("out/chain.d", "w") as chain:
    previous = " ".join(objects)
    for number in range(CHAIN):
        name = create(f"out/{number}.stage", PAST + 4 + 2 * number)
        chain.write(f"{name}: {previous}\n")
        previous = name

survey = subprocess.run([os.environ["PROGRAM"], "out"], capture_output=True, text=True, timeout=60)
assert survey.returncode == 1, survey.stderr
assert "ROOTS OF THE TROUBLE (1)\n" in survey.stdout
assert f"REBUILT BY EVERY BUILD ({OBJECTS * HEADERS_EACH // HEADERS + CHAIN})\n" in survey.stdout
