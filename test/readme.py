#!/usr/bin/env python3
"""Runs README.md's commands as they're shown, with the built program as tmp/main."""
import os
import pathlib
import re
import subprocess

README = (pathlib.Path(__file__).resolve().parent.parent / "README.md").read_text(encoding="utf-8")


def blocks(language):
    return re.findall(rf"^```{language}\n(.*?)^```$", README, re.M | re.S)


def run(script):
    return subprocess.run(["sh", "-c", script], capture_output=True, text=True, check=True)


def files_left():
    return sorted(path.name for path in pathlib.Path("tmp/volume").rglob("*") if path.is_file())


os.mkdir("tmp")
os.symlink(os.environ["PROGRAM"], "tmp/main")
make_plan, make_list, remove = blocks("sh")
[shown] = blocks("text")
assert run(make_plan).stdout == shown

# Nothing goes if the list was made but its exit code says that it can't be trusted.
run(make_list + "code=3\n" + remove)
assert files_left() == ["1.tar", "2.tar", "new", "old"]

assert run(make_list + remove).stderr == shown
assert files_left() == ["2.tar", "new"]
