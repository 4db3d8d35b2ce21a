#!/usr/bin/env python3
"""Thins out years of nightly dumps whose times a copy has reset, and checks what's left against
Python's calendar."""
import datetime
import os
import random

from support.fixtures import make_file
from support.program import plan, rows_of

FORMS = ["db-%Y-%m-%d.tar", "%Y%m%d%H%M%S.tar", "%Y-%m-%dT%H:%M:%S.tar", "v2_%Y%m%d_%H-%M-%S.tar"]
CALENDAR = [
    ("daily", 7, lambda made: made.date()),
    ("weekly", 60, lambda made: made.isocalendar()[:2]),
    ("monthly", 12, lambda made: (made.year, made.month)),
    ("yearly", 5, lambda made: made.year),
]
RULES = "".join(f"keep-{name} {count} */*\n" for name, count, _ in CALENDAR) + "dated */*\n"


def make_dumps(rng, folder, form):
    """Returns when each dump was made, by its path. A tenth of the nights have none."""
    dumps = {}
    start = datetime.datetime(rng.randrange(1970, 2015), 1, 1)
    for night in rng.sample(range(2200), 2000):
        made = start + datetime.timedelta(night, rng.randrange(86400))
        path = f"{folder}/{made.strftime(form)}"
        make_file(path)
        dumps[path] = made
    return dumps


def kept_of(dumps):
    kept = set()
    for _, count, period_of in CALENDAR:
        newest = {period_of(dumps[path]): path for path in sorted(dumps, key=dumps.get)}
        kept.update(list(newest.values())[-count:])
    return kept


def proposed():
    # Far from UTC, so that a slip into local time would show.
    run = plan(RULES, "1T", env={"TZ": "EAST-14"})
    assert run.exit_code == 1 and "Warnings" not in run.out, run
    return {row.path: row.reason.partition(", dated ")[2] for row in rows_of(run.out)}


expected = {}
for seed in range(12):
    dumps = make_dumps(random.Random(seed), f"volume/{seed}", FORMS[seed % len(FORMS)])
    expected.update({path: str(dumps[path].date()) for path in dumps.keys() - kept_of(dumps)})
assert proposed() == expected

# Carrying the plan out leaves the history as it was, so nothing more can go.
for path in expected:
    os.remove(path)
assert proposed() == {}
