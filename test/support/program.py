"""Runs the built program, and reads the plan that it prints."""
import collections
import os
import re
import subprocess

Run = collections.namedtuple("Run", "exit_code out err")
Row = collections.namedtuple("Row", "path reason")

# A quoted path may have any spaces in it, so the reason is what follows the last gap.
ROW = re.compile(r"^ +[\d.]+ \w+ +[\d,.]+  (.*\S)  +(\S.*)$", re.MULTILINE | re.ASCII)


def plan(rules, target, *options, folder="volume", env=None):
    """What's printed is decoded as file names are, so no byte is lost. `env` adds variables."""
    with open("rules", "w") as file:
        file.write(rules)
    command = [os.environ["PROGRAM"], folder, "--rules", "rules", "--free", str(target), *options]
    run = subprocess.run(command, capture_output=True, env={**os.environ, **(env or {})})
    return Run(run.returncode, os.fsdecode(run.stdout), os.fsdecode(run.stderr))


def rows_of(text):
    """Returns the plan's lines, with each path as it's printed."""
    return [Row(*found) for found in ROW.findall(text)]


def remove_listed(listed):
    """Gives a list from --paths to xargs, as README.md does."""
    subprocess.run(["xargs", "-r", "-d", "\n", "rm", "-r", "--"], input=os.fsencode(listed), check=True)
