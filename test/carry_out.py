#!/usr/bin/env python3
"""Carries out the built program's plans on real folders, and measures what they free."""
import os
import random
import re
import shutil

from support.fixtures import make_file
from support.program import plan, remove_listed, rows_of

RULES = """
keep *.kept
keep-newest 2 */snapshots/*
whole */snapshots/*
whole vm
value 1 scratch older-than 30d
"""


def make_volume(rng, snapshots, loose_files):
    """Fills volume/ and outside/. Returns the files that must survive, and the whole folders."""
    protected, wholes, every_file = [], [], []
    for project in ("alpha", "beta"):
        for day in range(snapshots):
            folder = f"volume/{project}/snapshots/{day}"
            wholes.append(folder)
            for number in range(8):
                path = f"{folder}/{number}"
                if day > 0 and number > 0 and rng.random() < 0.7:
                    os.link(f"volume/{project}/snapshots/{day - 1}/{number}", path)
                else:
                    make_file(path, 4096 * rng.randint(1, 20), snapshots - day)
                every_file.append(path)
                if day >= snapshots - 2:
                    protected.append(path)

    for number in range(loose_files):
        top = rng.choice(["volume/scratch", "volume/vm", "volume/home", "volume/home", "outside"])
        is_kept = rng.random() < 0.03
        path = f"{top}/{rng.randrange(2 + loose_files // 200)}/{number}{'.kept' * is_kept}"
        if rng.random() < 0.2:
            os.makedirs(os.path.dirname(path), exist_ok=True)
            os.link(rng.choice(every_file[16 * snapshots:] or every_file), path)
        else:
            make_file(path, 4096 * rng.randint(1, 3), rng.randrange(200))
        every_file.append(path)
        if is_kept or top == "outside":
            protected.append(path)
    return protected, wholes + ["volume/vm"]


def files_in(folder):
    return [os.path.join(top, name) for top, _, names in os.walk(folder) for name in names]


def bytes_in_use():
    statuses = map(os.lstat, files_in("volume") + files_in("outside"))
    return sum({status.st_ino: status.st_blocks * 512 for status in statuses}.values())


def list_for(target):
    """Returns the list of paths to remove, and the bytes that they're promised to free."""
    run = plan(RULES, target)
    frees = re.search(r"^Frees: .*?([\d,]+) (bytes\)|B)$", run.out, re.M)
    assert frees, run
    promised = int(frees[1].replace(",", ""))
    assert run.exit_code == (0 if promised >= target else 1), run

    listed = plan(RULES, target, "--paths")
    assert (listed.exit_code, listed.err) == (run.exit_code, run.out), listed
    assert listed.out == "".join(row.path + "\n" for row in rows_of(run.out)), listed
    assert all(path.startswith("volume/") for path in listed.out.splitlines()), listed
    return listed.out, promised


def check(seed, snapshots, loose_files, fraction):
    protected, wholes = make_volume(random.Random(seed), snapshots, loose_files)
    whole_sizes = {folder: len(files_in(folder)) for folder in wholes}
    before = bytes_in_use()
    target = int(before * fraction)
    paths, promised = list_for(target)
    assert bytes_in_use() == before

    assert all(path.endswith("/") == os.path.isdir(path) for path in paths.splitlines()), seed
    remove_listed(paths)
    assert before - bytes_in_use() == promised, seed
    assert all(map(os.path.exists, protected)), seed
    assert all(len(files_in(folder)) in (0, size) for folder, size in whole_sizes.items()), seed
    if promised < target:
        assert list_for(1) == ("", 0), seed
    for folder in ("volume", "outside"):
        shutil.rmtree(folder, ignore_errors=True)


for seed in range(20):
    check(seed, snapshots=3 + seed % 8, loose_files=40, fraction=(seed + 1) / 20)
check(20, snapshots=100, loose_files=50_000, fraction=0.2)
