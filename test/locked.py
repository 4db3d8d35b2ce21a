#!/usr/bin/env python3
"""Runs the built program on files and folders that really are immutable or append-only."""
import os
import re
import shutil
import signal
import subprocess
import sys

from support.fixtures import make_file, skip
from support.program import plan, rows_of

LOCKS = {"volume/a/immutable": "i", "volume/a/append-only": "a",
         "volume/b/immutable/": "i", "volume/b/append-only/": "a"}


def change_locks(sign):
    return all([subprocess.run(["chattr", sign + flag, path]).returncode == 0
                for path, flag in LOCKS.items()])


if not shutil.which("chattr"):
    skip("chattr isn't installed")
for path in [*LOCKS, "volume/a/free", "volume/b/free"]:
    make_file(path + "inside" * path.endswith("/"))
os.symlink("immutable", "volume/a/link")  # The link itself isn't locked.

# A locked file that was left behind couldn't be cleared away.
signal.signal(signal.SIGTERM, lambda *_: sys.exit(1))
try:
    if not change_locks("+"):
        skip("this user or this file system can't lock files")
    run = plan("", "1G")
finally:
    change_locks("-")

assert run.exit_code == 1, run
assert [row.path for row in rows_of(run.out)] == ["volume/a/free", "volume/b/free"], run
warned = re.findall(r"^  (\S+) is left alone: it's immutable or append-only$", run.out, re.M)
assert warned == sorted(LOCKS), run
