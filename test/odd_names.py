#!/usr/bin/env python3
"""Gives the table's paths to bash and the list to xargs, to see that each names just its own file."""
import os
import re
import subprocess

NAMES = [bytes([byte]) + b"1" for byte in range(1, 256) if byte != ord("/")] + [
    b"*", b"?ept", b"[k]ept", b"{kept,x}", b"kept ", b" kept", b"x kept", b"kept\n", b"kept\r", b"'",
    b"\\", b"\\n\n", b"\xff'\\", b"$HOME", b"$(echo kept)", b"`echo kept`", b"$'kept'",
    "caf\u00e9".encode(), "a\u202eb".encode(), "a\u2028b".encode(), "\U0010feff".encode(),
    b"x\n   4.0 KiB  0.01  kept  default value, 0 days old",
]


def check(folder):
    os.mkdir(folder)
    for name in NAMES + [b"kept"]:
        with open(folder + b"/" + name, "wb") as file:
            os.posix_fallocate(file.fileno(), 0, 4096)

    command = [os.environ["PROGRAM"], folder, "--rules", "rules", "--free", "1G"]
    run = subprocess.run(command, capture_output=True)
    assert run.returncode == 1, run
    paths = re.findall(rb"^ +[\d.]+ \w+ +[\d,.]+  (.*?) +default value, 0 days old$", run.stdout, re.M)
    read = subprocess.run(["bash"], input=b"printf '%s\\0' " + b" ".join(paths),
                          stdout=subprocess.PIPE, check=True).stdout.split(b"\0")[:-1]
    expected = sorted(folder + b"/" + name for name in NAMES)
    assert read == expected, set(read) ^ set(expected)

    # Only a line feed rules out a list.
    run = subprocess.run(command + ["--paths"], capture_output=True)
    assert (run.returncode, run.stdout) == (2, b"") and b"line feed" in run.stderr, run
    for path in expected:
        if b"\n" in path:
            os.remove(path)
    run = subprocess.run(command + ["--paths"], capture_output=True)
    assert run.returncode == 1, run
    assert run.stdout == b"".join(path + b"\n" for path in expected if b"\n" not in path), run
    assert run.stderr == subprocess.run(command, capture_output=True).stdout, run
    subprocess.run(["xargs", "-r", "-d", "\n", "rm", "-r", "--"], input=run.stdout, check=True)
    assert os.listdir(folder) == [b"kept"]


with open("rules", "w") as rules:
    rules.write("keep kept\n")
for folder in (b"volume", b"~", b"#", b"a b", b"b\xffd", "\U0010feff".encode()):
    check(folder)
