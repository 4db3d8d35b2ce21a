#!/usr/bin/env python3
"""Runs the built program on files and folders that really are immutable or append-only."""
import os
import re
import shutil
import signal
import subprocess
import sys

LOCKS = {"volume/a/immutable": "i", "volume/a/append-only": "a",
         "volume/b/immutable/": "i", "volume/b/append-only/": "a"}


def skip(reason):
    with open(os.environ["SKIP_FILE"], "w") as file:
        file.write(reason)
    sys.exit(0)


def change_locks(sign):
    return all([subprocess.run(["chattr", sign + flag, path]).returncode == 0
                for path, flag in LOCKS.items()])


def plan():
    command = [os.environ["PROGRAM"], "volume", "--rules", "rules", "--free", "1G"]
    run = subprocess.run(command, capture_output=True, text=True)
    assert run.returncode == 1, run
    return run.stdout


if not shutil.which("chattr"):
    skip("chattr isn't installed")
for path in [*LOCKS, "volume/a/free", "volume/b/free"]:
    os.makedirs(os.path.dirname(path), exist_ok=True)
    with open(path + "inside" * path.endswith("/"), "wb") as file:
        file.write(os.urandom(8192))
os.symlink("immutable", "volume/a/link")  # The link itself isn't locked.
open("rules", "w").close()

# A locked file that was left behind couldn't be cleared away.
signal.signal(signal.SIGTERM, lambda *_: sys.exit(1))
try:
    if not change_locks("+"):
        skip("this user or this file system can't lock files")
    printed = plan()
finally:
    change_locks("-")

proposed = re.findall(r"^ +[\d.]+ \w+ +[\d,.]+  (volume/\S+)", printed, re.M)
assert proposed == ["volume/a/free", "volume/b/free"], printed
warned = re.findall(r"^  (\S+) is left alone: it's immutable or append-only$", printed, re.M)
assert warned == sorted(LOCKS), printed
