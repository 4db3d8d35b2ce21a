#!/usr/bin/env python3
"""Builds walk.c by itself, and compares all that it reports with what Python sees."""
import os
import shutil
import stat
import threading

from support.fixtures import make_file
from support.walker import build, walk

KINDS = {stat.S_IFDIR: "folder", stat.S_IFREG: "file", stat.S_IFLNK: "symlink"}


def obstacles_in(folder):
    return {path: entry[1] for path, entry in walk(folder).items()}


def check_every_field():
    for name in ("a/b/file", "a/.hidden", "two\nlines", os.fsdecode(b"b\xffd"), "sparse"):
        make_file(f"plain/{name}", 5000, synced=True)  # Its blocks mustn't change after lstat.
    make_file("plain/empty", 0)
    os.truncate("plain/sparse", 1 << 30)
    os.link("plain/a/b/file", "plain/hard-link")
    os.symlink("a", "plain/folder-link")
    os.symlink("nowhere", "plain/broken-link")
    os.mkfifo("plain/pipe")
    os.mkdir("plain/bare")

    paths = ["plain"] + [f"{top}/{name}" for top, folders, files in os.walk("plain")
                         for name in folders + files]
    expected = {}
    for number, path in enumerate(paths):
        # Each of an entry's times is different, and the first few were modified before 1970.
        modified = (number - 3) * 10**17 + 123_456_789
        os.utime(path, ns=(10**18 + 42, modified), follow_symlinks=False)
    for path in paths:
        status = os.lstat(path)
        expected[path] = (KINDS.get(stat.S_IFMT(status.st_mode), "special"), "none", status.st_dev,
                          status.st_ino, status.st_nlink, status.st_blocks, status.st_size,
                          *divmod(status.st_mtime_ns, 10**9))
    found = walk("plain")
    assert found == expected, found.items() ^ expected.items()


def check_staged(name, obstacle):
    """A file and a folder of this name have the obstacle, and the folder isn't entered."""
    expected = {name: "none", f"{name}/a": "none", f"{name}/b": "none",
                f"{name}/a/staged-{name}": obstacle, f"{name}/b/staged-{name}": obstacle}
    make_file(f"{name}/a/staged-{name}")
    if name == "no-status":  # nftw itself stays out of such a folder, which can't be staged.
        make_file(f"{name}/b/staged-{name}")
    else:
        make_file(f"{name}/b/staged-{name}/inside")
    if obstacle == "none":
        expected[f"{name}/b/staged-{name}/inside"] = "none"

    # There are enough of these that the walk comes to some after the obstacle.
    for path in [f"{name}/{folder}/{number}" for folder in "ab" for number in range(10)]:
        make_file(path, 0)
        expected[path] = "none"
    found = obstacles_in(name)
    assert found == expected, found.items() ^ expected.items()


def check_unlisted(name):
    """A folder that opens, but then can't be listed, doesn't pass for an empty one or another one."""
    make_file(f"{name}/staged-{name}/deed.pdf")
    make_file(f"{name}/other/file")
    found = obstacles_in(name)
    assert found == {name: "none", f"{name}/staged-{name}": "unreadable",
                     f"{name}/other": "none", f"{name}/other/file": "none"}, found


def check_busy_volume():
    """Folders that come and go during the walk don't stop it."""
    make_file("busy/still/file")
    is_done = threading.Event()

    def run_jobs():
        first = 0
        while not is_done.is_set():
            for job in range(first, first + 20):
                os.makedirs(f"busy/scratch/{job}/work")
            for job in range(first, first + 20):
                shutil.rmtree(f"busy/scratch/{job}")
            first += 20

    jobs = threading.Thread(target=run_jobs)
    jobs.start()
    try:
        for _ in range(1000):
            assert obstacles_in("busy")["busy/still/file"] == "none"
    finally:
        is_done.set()
        jobs.join()


def check_whole_volume():
    """The folder that's asked for is usually a mount point itself."""
    make_file("staged-bind-mount/file")
    assert obstacles_in("staged-bind-mount") == {"staged-bind-mount": "none",
                                                 "staged-bind-mount/file": "none"}


def check_real_mounts():
    """/dev is small, and nearly always has mounts in it already, such as /dev/pts."""
    with open("/proc/self/mountinfo") as table:
        mounts = {line.split()[4] for line in table}
    found = obstacles_in("/dev")
    for mount in mounts:
        if os.path.dirname(mount) == "/dev" and os.path.lexists(mount):
            assert found[mount] == "mount_point", mount
            assert not any(path.startswith(f"{mount}/") for path in found), mount


build()
check_every_field()
check_staged("bind-mount", "mount_point")
check_staged("other-device", "mount_point")
check_staged("immutable", "locked")
check_staged("append-only", "locked")
check_staged("failure", "unreadable")
check_staged("no-status", "unreadable")
check_staged("no-dump", "none")
check_busy_volume()
check_unlisted("failed-listing")
check_unlisted("replaced")
check_whole_volume()
check_real_mounts()
