// keep-newest, and what counts as a backup.
import ../main { run }
import ../samples { file }
import ./volumes { new_files, walk_of }

test "a checksum or a half-written copy doesn't push out the only backup" {
  paths = "p/backups/1.tar p/backups/1.tar.sha256 p/backups/2.tar.part scratch"
  ran = run(new_files(paths), "keep-newest 1 */backups/*", "--free 8K")
  expect ran.exit_code == 1
  expect ran.out == """
    Plan for v. Nothing has been deleted.

         FREES  LOSS  PATH       REASON
       4.0 KiB  0.98  v/scratch  default value, 0 days old

    Can't be freed:
      12.0 KiB  3 files, line 1: keep-newest 1 */backups/*

    Target:    8.0 KiB (8,192 bytes)
    Frees:     4.0 KiB (4,096 bytes)
    Loss:      0.98 points, the least possible
    Shortfall: 4.0 KiB (4,096 bytes). No more can be freed.

    """
}

test "a folder with only a half-written copy doesn't push out the only backup" {
  paths = "db/1/dump.tar db/2/dump.tar.part"
  ran = run(new_files(paths), "keep-newest 1 db/*", "--free 4K --paths")
  expect ran.exit_code == 1 and ran.out.is_empty()
}

test "a folder is a backup only by a file with data, and with no such ending on the way to it" {
  entries = walk_of([
    file("db/2016-01-01/dump.tar"),
    file("db/2016-01-02/dump.tar"),
    file("db/2016-01-02/dump.tar.sha256"),
    file("db/2016-01-03/dump.tar.part"),
    file("db/2016-01-04/dump.tar", 0),
    file("db/2016-01-04/dump.tar.sha256"),
    file("db/2016-01-05/copy.tmp/dump.tar"),
  ])

  ran = run(entries, "dated db/*\nkeep-newest 1 db/*\n", "--free 8K --paths")
  expect ran.exit_code == 1
  expect ran.out == "v/db/2016-01-01/dump.tar\n" and ran.err.contains("Shortfall:")
}

test "an ending above the match doesn't matter" {
  paths = "db.tmp/2016-01-10/dump.tar db.tmp/2016-01-20/dump.tar db.tmp/2016-02-01/dump.tar.partial"
  ran = run(new_files(paths), "dated db.tmp/*\nkeep-monthly 1 db.tmp/*\n", "--free 8K --paths")
  expect ran.exit_code == 1
  expect ran.out == "v/db.tmp/2016-01-10/\n" and ran.err.contains("Shortfall:")
}

test "a folder's matches are all kept if none is a backup" {
  paths = "in/a.md5 in/b.sha1 in/c.sha512 in/d.sig in/e.partial/data in/f.tmp"
  ran = run(new_files(paths), "keep-newest 1 in/*", "--free 4K")
  expect ran.exit_code == 1
  expect ran.out == """
    Plan for v. Nothing has been deleted.

    Nothing is proposed for removal.

    Can't be freed:
      24.0 KiB  6 files, line 1: keep-newest 1 in/*

    Target:    4.0 KiB (4,096 bytes)
    Frees:     0 B
    Loss:      0.00 points, the least possible
    Shortfall: 4.0 KiB (4,096 bytes). No more can be freed.

    """
}

test "a backup that's locked is one of those that are kept, and its space is accounted for" {
  var entries = walk_of([file("1.tar", 8, 400), file("2.tar", 12, 300)])
  entries[2].obstacle = :locked
  ran = run(entries, "keep-newest 1 *.tar", "--free 8K")
  expect ran.exit_code == 0
  expect ran.out.contains("v/1.tar  newer ones are kept (line 1)")
  expect ran.out.contains("12.0 KiB  1 file, it's immutable or append-only\n")
}

test "a split archive's parts are separate backups, unless they share a time" {
  paths = "db/2016-01-05.tar.001 db/2016-01-05.tar.002"
  ran = run(new_files(paths), "keep-newest 1 db/*", "--free 4K --paths")
  expect ran.exit_code == 0
  expect ran.out == "v/db/2016-01-05.tar.001\n"
  by_names = run(new_files(paths), "dated db/*\nkeep-newest 1 db/*", "--free 4K --paths")
  expect by_names.exit_code == 1
}

test "a checksum that's added to an old backup folder makes it the newest" {
  paths = "db/1/dump.tar db/2/dump.tar db/1/dump.tar.sha256"
  ran = run(new_files(paths), "keep-newest 1 db/*", "--free 4K --paths")
  expect ran.exit_code == 0
  expect ran.out == "v/db/2/dump.tar\n"
}

test "a closing ** has the files as its backups, and not their folder" {
  entries = new_files("backups/2016-01-01.tar backups/2016-01-02.tar")
  ran = run(entries, "dated *.tar\nkeep-newest 1 backups/**\n", "--free 5000")
  expect ran.exit_code == 1
  expect ran.out == """
    Plan for v. Nothing has been deleted.

         FREES  LOSS  PATH                      REASON
       4.0 KiB  0.49  v/backups/2016-01-01.tar  newer ones are kept (line 2), default value, dated 2016-01-01

    Can't be freed:
       4.0 KiB  1 file, line 2: keep-newest 1 backups/**

    Target:    4.9 KiB (5,000 bytes)
    Frees:     4.0 KiB (4,096 bytes)
    Loss:      0.49 points, the least possible
    Shortfall: 904 B. No more can be freed.

    """
}
