"""Builds walk.c by itself, outside the program's sandbox, and runs it."""
import os
import shutil
import subprocess

SUPPORT = os.path.dirname(os.path.abspath(__file__))


def build():
    # The copy is built, so that it doesn't find a generated stet.h beside it.
    shutil.copy(f"{SUPPORT}/../../src/walk.c", ".")
    compiler = os.environ.get("CC", "cc").split()
    subprocess.run([*compiler, "-I.", f"-I{SUPPORT}", f"{SUPPORT}/print_walk.c",
                    "-o", "print_walk"], check=True)


def walk(folder, under=()):
    """Returns each reported path's kind, obstacle and numbers. `under` is a command to run it by."""
    printed = subprocess.run([*under, "./print_walk", folder], capture_output=True, check=True).stdout
    entries = {}
    for line in os.fsdecode(printed).split("\0")[:-1]:
        kind, obstacle, *numbers, path = line.split(" ", 9)
        assert path not in entries, path
        entries[path] = (kind, obstacle, *map(int, numbers))
    return entries
