#!/usr/bin/env python3
"""Plans for a large folder with hard-linked snapshots, whose logs are enough without its images."""
import os

from support.fixtures import make_file
from support.program import plan

FOLDERS = ["work", "snap1", "snap2"]
LOG_KIB = 8


def make_linked(name, kib):
    make_file(f"volume/work/{name}", kib * 1024)
    for snapshot in FOLDERS[1:]:
        os.link(f"volume/work/{name}", f"volume/{snapshot}/{name}")


for folder in FOLDERS:
    os.makedirs(f"volume/{folder}")
for number in range(25_000):
    make_linked(f"{number}.log", LOG_KIB)
make_linked("small.img", 100 * 1024)
make_linked("large.img", 150 * 1024)

for logs in (100, 10_000):
    run = plan("whole snap*\n", f"{logs * LOG_KIB}K", "--paths")
    assert run.exit_code == 0, run.err[-300:]
    others = [path for path in run.out.splitlines() if not path.endswith(".log")]
    assert others == ["volume/snap1/", "volume/snap2/"], others
    assert run.out.count(".log\n") <= logs, run.err[-300:]
