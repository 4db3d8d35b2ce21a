#!/usr/bin/env python3
"""Compares what random patterns cover with what they name in bash, as README.md promises, and
checks that each of their choices is warned of just when it would be as a rule of its own."""
import itertools
import os
import random
import re
import subprocess

from support.fixtures import make_file
from support.program import plan, rows_of

FOLDERS = ["a", "b", ".h", "a/a", "a/b", "a/b/a", "b/.h", "b/.h/b"]
FILES = [f"{folder}{name}" for folder in [""] + [f"{f}/" for f in FOLDERS] for name in ("x", "y")]
NAMES = ["a", "b", "x", ".h", "*", "*", "**", "**", "?", "[ab]", "[!a]"]


def random_pattern(rng):
    """Returns a pattern, and those that its braces expand to."""
    def path():
        return "/".join(rng.choices(NAMES + ["."] * (rng.random() < 0.3), k=rng.choice([1, 1, 2, 3])))

    parts = [[rng.choice(["", "", "/", "./"])], [path() for _ in range(rng.choice([1, 2]))],
             rng.choice([[""], [""], ["/**"], ["", "/**"], ["/" + path()]]), [rng.choice(["", "/"])]]
    written = "".join(part[0] if len(part) == 1 else "{" + ",".join(part) + "}" for part in parts)
    return written, ["".join(choice) for choice in itertools.product(*parts)]


def named_in_bash(patterns):
    words = [pattern.lstrip("/") if "/" in pattern.rstrip("/") else f"**/{pattern}"
             for pattern in patterns]
    script = f"for path in {' '.join(words)}; do if [ -e $path ]; then echo $path; fi; done"
    printed = subprocess.run(["bash", "-O", "globstar", "-O", "dotglob", "-c", script], cwd="volume",
                             stdout=subprocess.PIPE, text=True, check=True).stdout
    return {os.path.normpath(path) for path in printed.split()} - {"."}


def files_under(tops):
    return {file for file in FILES if any(f"{file}/".startswith(f"{top}/") for top in tops)}


def kept_by(rules):
    """Returns the files that are left when all that may go has gone, or none for a refused rule."""
    run = plan(rules, "1G")
    if run.exit_code == 2:
        return None
    assert run.exit_code == 1, run
    proposed = [os.path.relpath(row.path, "volume") for row in rows_of(run.out)]
    return set(FILES) - files_under(proposed)


def check_choices(action, written):
    expanded = subprocess.run(["bash", "-fc", f"echo {written}"], stdout=subprocess.PIPE, text=True)
    choices = list(dict.fromkeys(expanded.stdout.split()))
    rule = f"{action} {written}"
    printed = plan("\n".join([rule] + [f"{action} {choice}" for choice in choices]), "1G").out
    idle = [choice for choice in choices if f" matches nothing: {action} {choice}\n" in printed]
    expected = [f"nothing for {choice}: {rule}" for choice in idle]
    if idle == choices:
        expected = [f"nothing: {rule}"]
    assert printed and re.findall(r"^  line 1 matches (.*)", printed, re.M) == expected, rule


for path in FILES:
    make_file(f"volume/{path}")

for seed in range(400):
    written, patterns = random_pattern(random.Random(seed))
    if any("." in pattern.removeprefix("./").split("/") for pattern in patterns):
        assert kept_by(f"keep {written}") is None, written
        continue

    named = named_in_bash(patterns)
    assert kept_by(f"keep {written}") == files_under(named), f"keep {written}"

    # Every folder has an x, so one that's all or nothing stays whole.
    expected = files_under(named & set(FOLDERS)) | {file for file in FILES if file.endswith("x")}
    assert kept_by(f"keep x\nwhole {written}") == expected, f"whole {written}"

    check_choices(["keep", "keep-newest 1", "whole"][seed % 3], written)

check_choices("whole", "{z,{a,x{,y}},z}{/**,}/")
