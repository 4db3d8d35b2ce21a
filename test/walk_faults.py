#!/usr/bin/env python3
"""Fails each of the walk's system calls in turn. It has to own up to whatever it then misses."""
import collections
import os
import shutil
import subprocess

from support.fixtures import make_file, skip
from support.walker import build, walk

STRACE = ["strace", "-y", "-o", "trace"]


def make_volume():
    # "long" has too many names for one read.
    long_names = [f"long/{number:0250}" for number in range(150)]
    for path in ["file", "a/file", "a/b/file", "a/b/other", "c/file", *long_names]:
        make_file(f"volume/{path}")
    os.mkdir("volume/a/empty")
    os.symlink("../c", "volume/a/link")


def calls_on_volume():
    """Returns each call's name, its number among those of that name, and whether the walk had begun
    to list by then."""
    counts, calls, has_begun = collections.Counter(), [], False
    with open("trace") as trace:
        for line in trace:
            name = line.partition("(")[0]
            counts[name] += 1
            has_begun = has_begun or name.startswith("getdents")
            is_long_name = "stat" in name and "0" * 20 in line  # They're all alike.
            if "volume" in line and name not in ("execve", "close", "write") and not is_long_name:
                calls.append((name, counts[name], has_begun))
    return calls


def check(truth, fault, may_give_up):
    try:
        found = walk("volume", STRACE + ["-e", f"inject={fault}"])
    except subprocess.CalledProcessError as error:
        assert may_give_up and error.returncode == 1, (fault, error.stderr)
        return

    unread = [path for path, entry in found.items() if entry[1] == "unreadable"]
    assert found.keys() <= truth.keys(), fault
    assert not any(path.startswith(f"{top}/") for path in found for top in unread), fault
    for path, entry in truth.items():
        is_owned_up_to = any(f"{path}/".startswith(f"{top}/") for top in unread)
        assert found.get(path) == entry or is_owned_up_to, (fault, path)


if not shutil.which("strace") or subprocess.run([*STRACE, "true"]).returncode != 0:
    skip("strace isn't installed, or isn't allowed")

build()
make_volume()
truth = walk("volume", STRACE)
calls = calls_on_volume()
assert len(truth) == 162 and sum(name.startswith("getdents") for name, _, _ in calls) >= 12
for name, number, has_begun in calls:
    # From a listing, ENOENT means that the folder has been removed, and so really is empty.
    for error in ["EIO", "EACCES"] + ["ENOENT"] * (not name.startswith("getdents")):
        check(truth, f"{name}:error={error}:when={number}", may_give_up=not has_begun)
        check(truth, f"{name}:error={error}:when={number}+", may_give_up=True)
