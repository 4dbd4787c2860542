#!/usr/bin/env python3
"""Gives odd rules to the survey, which has to refuse each or find the same files as GNU make."""
import os
import random
import re
from pathlib import Path

from harness import PROGRAM, run, skip_without_make

CASES = 3000
PLAIN = ["a", "b", "c", " ", " ", "\\"]
ODD = list("!\"#$%&'()*+,-./:;<=>?@[]^_`{|}~\t\r\v\f")
ODD += ["$$", "./", "[ab]", "(a b)", "~root", ".config", "\\\n", "\ufeff"]
DIRECTIVES = """
    define endef undefine ifdef ifndef ifeq ifneq else endif include -include sinclude load -load
    export unexport override private vpath
""".split()


def random_names(rng):
    pieces = [rng.choice(ODD if rng.random() < 0.3 else PLAIN) for _ in range(rng.randint(1, 5))]
    if rng.random() < 0.05:
        pieces.insert(0, rng.choice(DIRECTIVES))
    return "".join(pieces)


def random_rule(rng):
    names = random_names(rng)
    if rng.random() < 0.5:
        return f"{names}: in\n\t@:\n"
    return f"out: in {names}" + rng.choice(["", "\n", " z\n"])


def survey(rule, *options):
    return run([PROGRAM, *options, "-"], text=rule)


def check(rule):
    """Returns whether the survey accepted the rule."""
    result = survey(rule)
    code, report = result.returncode, result.stdout
    if code == 2:
        return False

    # The input `in` is missing, so the report names each output, and each input that's missing.
    outputs = re.findall(r"^    (.*) \([^(]*\) (?:needs|has to be made)", report, re.M)
    inputs = re.findall(r"^    (.*) \(missing\); never", survey(rule, "--roots").stdout, re.M)

    database = run(["make", "-pqrf", "-"], text=rule).stdout
    files = database.partition("# Files\n")[2].partition("# files hash-table")[0]
    entries = [each.split("\n") for each in re.split(r"\n\n+", files.strip("\n"))]
    rules = [shown(lines[0]) for lines in entries if lines[0] != "# Not a target:"]
    others = [lines[1][:-1] for lines in entries if lines[0] == "# Not a target:"]
    missing = [shown(name) for name in others if not os.path.exists(name) and not is_own(name)]

    context = f"{rule!r}: make found {rules} and {missing}, but:\n{report}"
    assert code in (0, 1) and sorted(inputs) == sorted(missing), context
    assert len(outputs) == len(rules), context
    assert all(any(line.startswith(f"{name}:") for line in rules) for name in outputs), context
    return True


def is_own(name):
    """Make lists two special targets, and its temporary copy of standard input."""
    return name in (".DEFAULT", ".SUFFIXES") or re.search(r"/Gm\w{6}$", name)


def shown(name):
    return name.replace("\t", "\ufffd")


def check_suffix_rules():
    database = run(["make", "-pqf", "-"]).stdout
    for suffix in re.search(r"^\.SUFFIXES:(.*)", database, re.M)[1].split():
        for target in (suffix, f"{suffix}.o", f".c{suffix}"):
            assert survey(f"{target}: ; cc").returncode == 2, target


skip_without_make()
Path("a").touch()  # It's for a wildcard to find.
accepted = sum(check(random_rule(random.Random(seed))) for seed in range(CASES))
assert accepted > CASES // 2, f"only {accepted} rules were accepted"
check_suffix_rules()
