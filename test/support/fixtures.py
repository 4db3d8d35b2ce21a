"""Makes the files that a script needs, or skips a script that this machine can't run."""
import os
import sys
import time

NOW = time.time()


def make_file(path, size=4096, days_old=None, synced=False):
    """Makes a file of `size` bytes that takes its space on disk, and the folders above it."""
    os.makedirs(os.path.dirname(path), exist_ok=True)
    with open(path, "wb") as file:
        if size > 0:
            os.posix_fallocate(file.fileno(), 0, size)
        if synced:
            os.fsync(file.fileno())
    if days_old is not None:
        os.utime(path, (NOW - days_old * 86400,) * 2)


def skip(reason):
    with open(os.environ["SKIP_FILE"], "w") as file:
        file.write(reason)
    sys.exit(0)
