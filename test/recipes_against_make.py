#!/usr/bin/env python3
"""Lets GNU make run random recipes, and checks which of them the survey takes to do nothing."""
import random
from pathlib import Path

from harness import PROGRAM, run, skip_without_make

CASES = 500
REMARKS = ["", "#", "# a remark", "# touch v.h", "# it's \\\\"]
NOTHING = [":", "true"]
WRITING = ["touch v.h", ": > v.h", "touch v.h # a remark"]
CONTINUED = [" \\\n\t", "\\\n\t", " \\\n", " \\\n\t  "]


def random_line(rng):
    """Returns a line of a recipe, which may be continued, and its pieces."""
    pieces = [rng.choice(rng.choice([REMARKS] * 3 + [NOTHING, WRITING])) for _ in range(rng.randint(1, 3))]
    line = rng.choice(["", "@", "-@ "]) + pieces[0]
    return line + "".join(rng.choice(CONTINUED) + piece for piece in pieces[1:]), pieces


def check(seed):
    rng, folder = random.Random(seed), Path(f"recipe{seed}")
    lines = [random_line(rng) for _ in range(rng.randint(1, 2))]
    recipe = rng.choice([" ; ", "\n\t"]) + "\n\t".join(line for line, _ in lines)
    folder.mkdir()
    (folder / "Makefile").write_text(f"fw: v.h ; touch fw\nv.h:{recipe}\n")

    database = run(["make", "-pqkr"], folder).stdout
    results = [run([PROGRAM, *given], folder, database) for given in (["Makefile"], ["--make", "-"])]
    run(["make", "-kr"], folder)

    # Any other line that writes nothing, such as `true true`, is trusted to write (README.md).
    is_idle = all(
        all(piece in REMARKS for piece in pieces[:-1]) and pieces[-1] not in WRITING for _, pieces in lines
    )
    for result in results:
        context = (folder, recipe, result)
        assert result.returncode == ("v.h (missing), which never appears" in result.stdout), context
        assert result.returncode == 0 or not (folder / "v.h").exists(), context
        assert result.returncode == 1 or not is_idle, context


skip_without_make()
for seed in range(CASES):
    check(seed)
