#!/usr/bin/env python3
"""Surveys random trees of real files, and then lets GNU make build each of them."""
import datetime
import os
import random
import re
import time
from pathlib import Path

from harness import PROGRAM, run, skip_without_make

SECOND = 10**9
HOUR = 3600 * SECOND
START = time.time_ns() // SECOND * SECOND
OFFSETS = [None, -3 * HOUR, -2 * HOUR, -2 * HOUR + SECOND // 2, -HOUR, -HOUR, HOUR, 2 * HOUR]

# Each side of 1970, 2038 and 2262, where a count of seconds or nanoseconds changes sign.
FAR_DATES = [-HOUR, -1, 0, 1, 2**31 * SECOND - 1, 2**31 * SECOND, 2**63 - 1, 2**63]

# The kernel's own stamps only advance every few milliseconds, so a recipe sets an exact time.
WRITE = "@echo $@; touch -d @$$(date +%s.%N) $@"

# The ways to write a recipe that does nothing, and to leave it out.
IDLE = ["", "", " ;", ";\t ", "\n\t", " ; @", " ; @:", "\n\t-@ true ", "\n\t# no\n\t+", " ; \\\n"]


def make_tree(rng, folder, before_target="", loose_link=None, has_groups=False, is_to_be_built=False):
    """Fills the folder with files and a Makefile, and returns the outputs.

    `loose_link` makes a link whose target isn't among its inputs, and returns its rule. A group is a
    missing target with inputs, whose recipe does nothing. Only if the tree is to be built before it's
    surveyed may those inputs be outputs or phony targets.
    """
    folder.mkdir()
    (folder / "here").symlink_to(".")
    names, sources, groups, outputs, rules = [], [], [], [], []
    for number in range(rng.randint(3, 10)):
        name = f"f{number}"
        role = rng.choice(["source"] * 3 + ["output"] * 6 + ["link", "placeholder", "phony"])
        if loose_link and rng.random() < 0.3:
            rules.append(loose_link(rng, folder, name, sources, outputs))

            # Few random outputs are up to date, so this one shows what the link alone passes on.
            user = f"f{number + 100}"
            (folder / user).touch()
            os.utime(folder / user, ns=(START, START - SECOND))
            rules.append(f"{user}: {name} ; {WRITE}")
            outputs += [name, user]
            names.append(name)
            continue

        if has_groups and (sources or groups) and rng.random() < 0.4:
            rules.append(group_rules(rng, name, names if is_to_be_built else sources + groups))
            if is_to_be_built and rng.random() < 0.5:
                rules.append(f".PHONY: work-{name}\nwork-{name}: ; @cd .\n{name}: | work-{name}")
            groups.append(name)
            names.append(name)
            continue

        if role == "link" and outputs and names[-1] == outputs[-1]:
            # Make has to reach a link before its target, as the survey assumes (NOTES.md). So later
            # files use only the link, and the goals are given last first.
            target = names.pop()
            (folder / name).symlink_to(target)
            inputs = rng.sample(sources, min(rng.randint(0, 1), len(sources)))
            inputs += [before_target, target]
            rules.append(f"{name}: {' '.join(inputs)} ; @echo $@; ln -sf {target} $@")
            outputs.append(name)
            names.append(name)
            continue

        offset = rng.choice(OFFSETS)
        if offset is not None:
            (folder / name).touch()
            date = rng.choice(FAR_DATES) if rng.random() < 0.1 else START + offset
            os.utime(folder / name, ns=(START, date))

        inputs = [each for each in names if rng.random() < 0.3]
        inputs += [f"here/{each}" for each in sources if rng.random() < 0.1]
        inputs += ["|"] + [each for each in names if rng.random() < 0.1]
        if role == "output":
            recipe = rng.choice([f" ; {WRITE}", f"{rng.choice(IDLE)}\n\t{WRITE}\n\t@:"])
            rules.append(f"{name}: {' '.join(inputs)}{recipe}")
            outputs.append(name)
        elif role == "phony":
            rules.append(f".PHONY: {name}\n{name}: {' '.join(inputs)}")
        elif role == "placeholder":
            rules.append(f"{name}:{rng.choice(IDLE)}")
        else:
            sources.append(name)
        names.append(name)

    (folder / "Makefile").write_text("\n".join(rules) + "\n")
    return outputs


def group_rules(rng, name, choices):
    """The recipe may be in a rule of its own."""
    first, second = (rng.choice(["", "| "]) + rng.choice(choices) for _ in range(2))
    recipe = rng.choice([each for each in IDLE if each])
    rules = [f"{name}: {rng.choice(['', first])}{recipe}", f"{name}: {second}"]
    return "\n".join(rng.sample(rules, 2))


def link_to_source(rng, folder, name, sources, _outputs):
    """Makes a link after all its inputs, to a source or to a file that no rule names."""
    dates = dates_of(folder, sources)
    target = rng.choice([f"store-{name}", *dates])
    if target not in dates:
        (folder / target).touch()
        os.utime(folder / target, ns=(START, START + rng.choice(OFFSETS[1:])))

    # Make reads a date before 1970 as one that's too late to give a link.
    inputs = [each for each in dates if each != target and dates[each] >= 0 and rng.random() < 0.7]
    (folder / name).symlink_to(target)
    made = max([START] + [dates[each] + 1 for each in inputs])
    os.utime(folder / name, ns=(START, made), follow_symlinks=False)
    return f"{name}: {' '.join(inputs)} ; @echo $@; ln -sf {target} $@"


def link_to_output(rng, folder, name, sources, outputs):
    """Makes a link after all its inputs, to another output, which may be missing or about to change."""
    if not outputs:
        return link_to_source(rng, folder, name, sources, outputs)

    target = rng.choice(outputs)
    (folder / name).symlink_to(target)
    past = [each for each, date in dates_of(folder, sources).items() if 0 <= date < START]
    inputs = [each for each in past if rng.random() < 0.7]

    # A recipe is assumed to write its output (README.md), so this one never leaves its link dangling.
    return f"{name}: {' '.join(inputs)} ; @ln -sf {target} $@; test -e $@ && echo $@ && exit; {WRITE[1:]}"


def dates_of(folder, names):
    return {each: (folder / each).stat().st_mtime_ns for each in names if (folder / each).exists()}


def listed_under(report, heading):
    sections = [each for each in report.split("\n\n") if each.startswith(heading)]
    return set(re.findall(r"^    (f\d+)", "\n".join(sections), re.M))


def check_times(report, folder):
    """Each time that the report puts beside a name has to be that file's."""
    for name, whole, nanos in re.findall(r"(f\d+) \(([-\dT:]+)\.?(\d*)Z[,)]", report):
        seconds = int(datetime.datetime.fromisoformat(whole + "+00:00").timestamp())
        assert (folder / name).stat().st_mtime_ns == seconds * SECOND + int(nanos or 0), report


def survey(folder):
    """Returns the report, what it has rebuilt once, and what it has rebuilt by every build."""
    result = run([PROGRAM, "Makefile"], folder)
    assert result.returncode in (0, 1), result
    report = result.stdout
    check_times(report, folder)
    once = listed_under(report, "REBUILT ONCE")
    return report, once, listed_under(report, "REBUILT BY EVERY BUILD (")


def build(folder, outputs):
    return set(run(["make", "-krs", *reversed(outputs)], folder).stdout.split())


def check(seed, kind="tree", **options):
    folder = Path(f"{kind}{seed}")
    outputs = make_tree(random.Random(seed), folder, **options)
    if outputs:
        compare(folder, outputs)


def compare(folder, outputs):
    report, once, repeating = survey(folder)
    first, second = (build(folder, outputs) for _ in range(2))
    context = f"{folder}: make built {first} and then {second}, but:\n{report}"
    assert first - repeating == once and second == repeating, context


def check_after_a_build(seed):
    """No recipe writes a group. An input may be trusted to, but not once a build has shown otherwise."""
    folder = Path(f"built{seed}")
    outputs = make_tree(random.Random(seed), folder, has_groups=True, is_to_be_built=True)
    if outputs:
        build(folder, outputs)
        compare(folder, outputs)


def check_order_only_links(seed):
    """Make needn't remake such a link, and then sees its new time a build late, or every other build."""
    folder = Path(f"order-only{seed}")
    outputs = make_tree(random.Random(seed), folder, before_target="|")
    links = {name for name in outputs if (folder / name).is_symlink()}
    if not links:
        return

    report, once, repeating = survey(folder)
    builds = [build(folder, outputs) for _ in range(len(links) + 3)]
    context = f"seed {seed}: make built {builds}, but:\n{report}"
    assert set().union(*builds) | links == once | repeating | links, context
    assert repeating - links <= builds[-2] | builds[-1] <= repeating, context


def check_links_to_outputs(seed):
    """Here each target is built before its link is looked at, so make may skip the link's recipe."""
    folder = Path(f"link-to-output{seed}")
    outputs = make_tree(random.Random(seed), folder, loose_link=link_to_output)
    links = {name for name in outputs if (folder / name).is_symlink()}
    if not links:
        return

    report, once, repeating = survey(folder)
    first, second = (build(folder, outputs[::-1]) for _ in range(2))
    context = f"{folder}: make built {first} and then {second}, but:\n{report}"
    assert first - repeating - links == once - links and second - links == repeating - links, context
    assert second & links <= repeating, context


skip_without_make()
for seed in range(400):
    check(seed)
    check(seed, "groups", has_groups=True)
    check(seed, "link-to-source", loose_link=link_to_source)
    check_after_a_build(seed)
    check_order_only_links(seed)
    check_links_to_outputs(seed)
