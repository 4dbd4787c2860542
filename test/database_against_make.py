#!/usr/bin/env python3
"""Surveys random Makefiles through the databases that GNU make prints, and then lets it build them."""
import itertools
import os
import random
import re
import tempfile
import time
from pathlib import Path

from harness import ENVIRONMENT, PROGRAM, run, skip_without_make

SECOND = 10**9
HOUR = 3600 * SECOND
START = time.time_ns() // SECOND * SECOND
OFFSETS = [None, -4 * HOUR, -3 * HOUR, -2 * HOUR, -HOUR, -HOUR, HOUR]
PLACES = [".", ".", "away"]

# Make prints this in its database too, where it tries to pass for a rule.
ENVIRONMENT["NOTE"] = "define\n\nf0: invented\n# Files"

# The kernel's own stamps only advance every few milliseconds, so a recipe sets an exact time.
WRITE = "@echo '$@'; touch -d @$$(date +%s.%N) '$@'"

# Each name's ending, and how a Makefile has to spell it.
ENDINGS = [("", "")] * 5 + [("#", r"\#"), ("$", "$$"), ("[1]", "[1]"), ("=", "$(EQUALS)"), (":x", r"\:x")]

PRELUDE = f"""\
EQUALS := =
define FORGED
# Files

f1: invented
#  Implicit rule search has been done.
#  File has been updated.

# Finished Make data base on Friday
endef
SIMPLE := $(FORGED)
%.out: PATTERNS := $(FORGED)
%.out: %.mid ; {WRITE}
%.mid: %.in ; {WRITE}
.SUFFIXES: .from .to
.from.to: ; {WRITE}
clean:: ; false
old.o: deleted.c my\\ board.h lib.a(old.o) ; false
.LOW_RESOLUTION_TIME: old.o
"""


class Tree:
    """A folder of files, some of them in its VPATH, and their rules."""

    def __init__(self, rng, folder):
        self.rng, self.folder = rng, folder
        self.rules = [PRELUDE, rng.choice(["VPATH = none away", "vpath f% away"])]
        self.names, self.sources, self.goals = [], [], []
        self.by_hand = set()  # No recipe would bring these back as they are.
        (folder / "away").mkdir(parents=True)
        kinds = [self.source] * 3 + [self.output] * 4 + [self.phony, self.plain_file, self.group]
        kinds += [self.by_pattern, self.by_suffix, self.by_intermediate, self.embedded, self.configured]
        for number in range(rng.randint(3, 10)):
            rng.choice(kinds)(f"f{number}")
        self.goals = rng.sample(self.goals, min(len(self.goals), rng.randint(1, 3)))
        (folder / "Makefile").write_text("\n".join(self.rules) + "\n")

    def create(self, name, offsets=OFFSETS, places=PLACES):
        offset = self.rng.choice(offsets)
        if offset is not None:
            path = self.folder / self.rng.choice(places) / name
            path.touch()
            os.utime(path, ns=(START, START + offset + self.rng.randrange(SECOND)))

    def inputs(self, choices=None):
        choices = self.names if choices is None else choices
        ordinary = [each for each in choices if self.rng.random() < 0.35]
        order_only = [each for each in choices if self.rng.random() < 0.15]
        return " ".join(ordinary + ["|"] + order_only)

    def add(self, name, rule):
        self.rules.append(rule)
        self.names.append(name)
        self.goals.append(name)

    def source(self, name):
        ending, spelled = self.rng.choice(ENDINGS)
        self.create(name + ending, OFFSETS + OFFSETS[1:])
        self.names.append(name + spelled)
        self.sources.append(name + spelled)
        self.by_hand.add(name + ending)

    def output(self, name):
        self.create(name)
        variable = self.rng.choice(["X += a: b", "X := $(FORGED)", "private X = 1"])
        self.add(name, f"{name}: {variable}\n{name}: {self.inputs()} ; {WRITE}")

    def phony(self, name):
        self.add(name, f".PHONY: {name}\n{name}: {self.inputs()}{self.rng.choice(['', ' ; @cd .'])}")

    def plain_file(self, name):
        self.create(name, OFFSETS[1:])
        self.add(name, f"{name}: {self.inputs()}")

    def group(self, name):
        """It has no recipe. Its inputs are sources, since a missing output or a phony target with a
        command could be trusted to write it."""
        self.add(name, f"{name}: {self.inputs(self.sources)}")

    def by_pattern(self, name):
        self.create(f"{name}.in", OFFSETS[1:])
        self.create(f"{name}.out")
        self.add(f"{name}.out", f"{name}.out: {self.inputs()}")

    def by_suffix(self, name):
        self.create(f"{name}.from", OFFSETS[1:])
        self.create(f"{name}.to")
        self.add(f"{name}.to", f"{name}.to: {self.inputs()}")

    def by_intermediate(self, name):
        """It has one user, since what make does for several depends on their order (README.md)."""
        self.create(name)
        special = self.rng.choice([".INTERMEDIATE", ".SECONDARY"])
        self.rules.append(f"{special}: {name}.mid\n{name}.mid: {self.inputs()} ; {WRITE}")
        self.add(name, f"{name}: {name}.mid {self.inputs()} ; {WRITE}")

    def embedded(self, name):
        """Make matches the source with a built-in rule, for making it from its own user, or by way of C."""
        user = f"{name}.bin.{self.rng.choice('ocsyl')}"
        self.create(f"{name}.bin")

        # Make 4.3 itself crashes on the longer circle if it finds the user through VPATH.
        self.create(user, places=["."] if user.endswith(("y", "l")) else PLACES)
        self.by_hand.add(f"{name}.bin")
        self.add(user, f"{user}: {name}.bin {self.inputs()} ; {WRITE}")

    def configured(self, name):
        """Its recipe only writes a first version, which is then edited."""
        self.create(name)
        self.by_hand.add(name)
        self.add(name, f"{name}: | {self.inputs().replace('|', '')} ; {WRITE}")


def survey(folder, *arguments):
    """Runs from another folder, so the names have to start from CURDIR."""
    return run([PROGRAM, "--make", "-"], ".", run(["make", *arguments], folder).stdout)


def lasting(names):
    return {name for name in names if not name.endswith(".mid")}


def listed_under(report, heading):
    sections = [each for each in report.split("\n\n") if each.startswith(heading)]
    return lasting(re.findall(r"^    (\S+)", "\n".join(sections), re.M))


def to_remove(report):
    groups = re.findall(r"^  \S.*Remove each.*\n((?:    .*\n)+)", report, re.M)
    return {Path(line.split()[0]).name for group in groups for line in group.splitlines()}


def check(seed):
    folder = Path(f"tree{seed}")
    tree = Tree(random.Random(seed), folder)
    if not tree.goals:
        return

    result = survey(folder, "-pqk", *tree.goals)
    report = result.stdout
    assert result.returncode in (0, 1), (folder, result)
    assert report.splitlines()[1] == f"For make's goals: {' '.join(tree.goals)}", (folder, report)
    assert not to_remove(report) & tree.by_hand, (folder, report)

    # Without -k make may stop early, but that never gives another report.
    early = survey(folder, "-pq", *tree.goals)
    is_refused = early.returncode == 2 and early.stdout == "" and "-k" in early.stderr
    assert is_refused or sorted(undated(early.stdout)) == sorted(undated(report)), (folder, early, report)

    once, repeating = listed_under(report, "REBUILT ONCE"), listed_under(report, "REBUILT BY EVERY BUILD (")
    builds = [run(["make", "-ks", *tree.goals], folder) for _ in range(2)]
    first, second = (lasting(build.stdout.split()) for build in builds)
    context = f"{folder}: make built {first} and then {second}, but:\n{report}"
    assert first - repeating == once and second == repeating, context
    assert (builds[0].returncode != 0) == ("Missing inputs that no rule makes" in report), context


def check_shared_recipe(seed):
    """Wherever make finds the targets of one recipe, they're surveyed as if each had its own rule."""
    rng, folder = random.Random(seed), Path(f"shared{seed}")
    stem = rng.choice(["p", "sub/p"])
    endings = ["c", "h", "i"][: rng.randint(2, 3)]
    names = [f"{stem}.{ending}" for ending in endings]
    for name in [*names, f"{stem}.y", f"{stem}.o", "fw"]:
        offset = rng.choice([-5 * HOUR] * 9 + OFFSETS[1:] if name.endswith(".y") else OFFSETS)
        path = folder / rng.choice([".", "away", "away", "far"]) / name
        path.parent.mkdir(parents=True, exist_ok=True)
        if offset is not None:
            path.touch()
            os.utime(path, ns=(START, START + offset + rng.randrange(SECOND)))

    search = rng.choice(["VPATH = away far", "VPATH = ./far/:away/", "vpath %.h far\nvpath % away far"])
    users = f"{stem}.o: {rng.choice(names)} ; {WRITE}"
    users = f"fw: {' '.join(rng.sample([*names, f'{stem}.o'], rng.randint(2, len(names) + 1)))} ; {WRITE}\n{users}"
    goals = rng.choice([[], rng.sample([*names, "fw"], 2)])
    shared = [f"{' '.join(f'%.{ending}' for ending in endings)}: %.y", f"{' '.join(names)} &: {stem}.y"]

    def report_for(rule):
        (folder / "Makefile").write_text(f"{search}\n{users}\n{rule} ; {WRITE}\n")
        result = survey(folder, "-pqk", *goals)
        assert result.returncode in (0, 1), (folder, rule, goals, result)
        return undated(result.stdout)

    apart = report_for(f"{' '.join(names)}: {stem}.y")
    for rule in shared:
        assert report_for(rule) == apart, (folder, rule, goals, report_for(rule), apart)


def check_own_variable(name, line="", before=(), after=(), goals=()):
    """Make builds the same whatever is done to the variable. So the report has to stay the same too,
    unless make's own value is lost. Returns whether the database was refused for that."""
    folder = Path(tempfile.mkdtemp(dir="."))
    (folder / "other").mkdir()
    (folder / "other/key").touch()
    rules = "first: other second\nsecond: other key ; touch $@\n"

    def survey_with(text, before, after, *options):
        (folder / "Makefile").write_text(rules + text.format(name=name) + "\n")
        words = [each.format(name=name) for each in ["env", *before, "make", "-pqk", *after, *goals]]
        return run([PROGRAM, *options, "--make", "-"], ".", run(words, folder).stdout)

    plain = survey_with("", [], [])
    result = survey_with(line, before, after)
    context = (name, line, before, after, goals, result)
    is_refused = result.returncode == 2
    if is_refused:
        assert result.stdout == "" and name in result.stderr, context
        if name != "CURDIR":
            return True

        assert "-C" in result.stderr, context
        result = survey_with(line, before, after, "-C", folder)

    assert (result.returncode, undated(result.stdout)) == (1, undated(plain.stdout)), context
    return is_refused


def check_own_variables():
    setting = ["{name} = other", "{name} := other", "{name} += other", "{name} != echo other"]
    setting += [f"{word} {setting[1]}" for word in ("override", "private", "export")]
    setting += ["{name} :=", "{name} = $(dir other/)", "$(eval {name} := other)"]
    setting += ["define {name}\nother\n\nendef"]
    ways = [{"line": line} for line in setting]
    ways += [{"after": [word]} for word in ("{name}=other", "--eval={name}:=other")]
    ways += [{"before": ["{name}=other"], "after": ["-e"]}]
    depending = [{"line": line} for line in ("{name} ?= other", "undefine {name}", "export {name}")]
    depending += [{"before": ["{name}=other"]}]
    harmless = [{"line": line} for line in ("first: {name} = other", "%: {name} = other", "X := $({name})")]
    harmless += [{"after": ["-e"]}]
    for name, goals in itertools.product(["MAKECMDGOALS", "CURDIR"], [[], ["second"]]):
        for way in ways + depending + harmless:
            is_refused = check_own_variable(name, goals=goals, **way)
            assert way in depending or is_refused == (way in ways), (name, goals, way)


def undated(report):
    return [re.sub(r" at \S+$|, in .*", "", line) for line in report.splitlines()]


skip_without_make()
for seed in range(300):
    check(seed)
    check_shared_recipe(seed)
check_own_variables()
