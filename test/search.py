#!/usr/bin/env python3
"""Searches random trees of folders and links for lists. No list may be left out without a word."""
import os
import random
import re
import subprocess
from pathlib import Path

NOTICE = "Not searched for lists, since it's a link: "


def make_tree(rng, top):
    """Gives each folder a list whose one output is its number. Returns the folders and the links."""
    top.mkdir()
    folders, links = [top], []
    for name in ["a", "ab", "a-b", "b", "c.d"]:
        folders.append(rng.choice(folders) / name)
        folders[-1].mkdir()
    for number, folder in enumerate(folders):
        (folder / "list.d").write_text(f"f{number}: ; cc\n")

    for name in rng.sample(["l", "l.d", "L", "a.l", "m", "z"], rng.randint(1, 6)):
        link = rng.choice(folders) / name
        others = [] if name.endswith(".d") else [link, top / "gone", top / "list.d", *links]
        target = rng.choice(folders + others)
        link.symlink_to(rng.choice([target, os.path.relpath(target, link.parent)]))
        links.append(link)
    return folders, links


def check(seed):
    rng = random.Random(seed)
    top = Path(f"tree{seed}").resolve()
    folders, links = make_tree(rng, top)
    linked_folders = [link for link in links if os.path.isdir(link)]
    searched = rng.choices(folders + linked_folders, k=rng.randint(1, 3))
    names = [rng.choice(["", "./"]) + os.path.relpath(each, top) + rng.choice(["", "/"]) for each in searched]
    result = subprocess.run([os.environ["PROGRAM"], *names], cwd=top, capture_output=True, text=True)
    context = f"seed {seed}: searching {names} gave {result}"
    assert result.returncode == 0, context

    read = {folders[int(number)] for number in re.findall(r"^    f(\d+)", result.stdout, re.M)}
    starts = [each.resolve() for each in searched]
    assert read == {each for each in folders if any(map(each.is_relative_to, starts))}, context

    lines = result.stdout.splitlines()
    notices = [line for line in lines if line.startswith(NOTICE)]
    assert lines[1 : 1 + len(notices)] == sorted(notices), context

    named = [top / line.removeprefix(NOTICE) for line in notices]
    left_out = [link for link in linked_folders if link.parent in read and link.resolve() not in read]
    assert sorted(each.parent.resolve() / each.name for each in named) == sorted(left_out), context


for seed in range(300):
    check(seed)
