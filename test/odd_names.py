#!/usr/bin/env python3
"""Gives the table's paths to bash and the list to xargs, to see that each names just its own file."""
import os
import subprocess

from support.fixtures import make_file
from support.program import plan, remove_listed, rows_of

RULES = "keep kept\n"
NAMES = [bytes([byte]) + b"1" for byte in range(1, 256) if byte != ord("/")] + [
    b"*", b"?ept", b"[k]ept", b"{kept,x}", b"kept ", b" kept", b"x kept", b"kept\n", b"kept\r", b"'",
    b"\\", b"\\n\n", b"\xff'\\", b"$HOME", b"$(echo kept)", b"`echo kept`", b"$'kept'",
    "caf\u00e9".encode(), "a\u202eb".encode(), "a\u2028b".encode(), "\U0010feff".encode(),
    b"x\n   4.0 KiB  0.01  kept  default value, 0 days old",
]


def check(folder):
    for name in NAMES + [b"kept"]:
        make_file(folder + b"/" + name)

    run = plan(RULES, "1G", folder=folder)
    rows = rows_of(run.out)
    assert run.exit_code == 1 and all(row.reason == "default value, 0 days old" for row in rows), run
    script = "printf '%s\\0' " + " ".join(row.path for row in rows)
    read = subprocess.run(["bash"], input=os.fsencode(script),
                          stdout=subprocess.PIPE, check=True).stdout.split(b"\0")[:-1]
    expected = sorted(folder + b"/" + name for name in NAMES)
    assert read == expected, set(read) ^ set(expected)

    # Only a line feed rules out a list.
    run = plan(RULES, "1G", "--paths", folder=folder)
    assert (run.exit_code, run.out) == (2, "") and "line feed" in run.err, run
    for path in expected:
        if b"\n" in path:
            os.remove(path)
    run = plan(RULES, "1G", "--paths", folder=folder)
    assert run.exit_code == 1, run
    assert os.fsencode(run.out) == b"".join(path + b"\n" for path in expected if b"\n" not in path), run
    assert run.err == plan(RULES, "1G", folder=folder).out, run
    remove_listed(run.out)
    assert os.listdir(folder) == [b"kept"]


for folder in (b"volume", b"~", b"#", b"a b", b"b\xffd", "\U0010feff".encode()):
    check(folder)
