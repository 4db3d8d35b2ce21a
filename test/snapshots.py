#!/usr/bin/env python3
"""Plans for a large folder with hard-linked snapshots, whose logs are enough without its images."""
import os
import subprocess

FOLDERS = ["work", "snap1", "snap2"]
LOG_KIB = 8


def make_file(name, kib):
    with open(f"volume/work/{name}", "wb") as file:
        os.posix_fallocate(file.fileno(), 0, kib * 1024)
    for snapshot in FOLDERS[1:]:
        os.link(f"volume/work/{name}", f"volume/{snapshot}/{name}")


for folder in FOLDERS:
    os.makedirs(f"volume/{folder}")
for number in range(25_000):
    make_file(f"{number}.log", LOG_KIB)
make_file("small.img", 100 * 1024)
make_file("large.img", 150 * 1024)
with open("rules", "w") as rules:
    rules.write("whole snap*\n")

for logs in (100, 10_000):
    command = [os.environ["PROGRAM"], "volume", "--rules", "rules", "--free", f"{logs * LOG_KIB}K"]
    run = subprocess.run(command + ["--paths"], capture_output=True, text=True, check=True)
    others = [path for path in run.stdout.splitlines() if not path.endswith(".log")]
    assert others == ["volume/snap1/", "volume/snap2/"], others
    assert run.stdout.count(".log\n") <= logs, run.stderr[-300:]
