// Folders that go whole or stay whole, by `whole` or by a calendar rule.
import time
import ../main { run }
import ../samples { Sample }
import ./volumes { carry_out, new_files, walk_of }

const nightly_paths = "db/a/2016-01-30_235000.schema db/a/2016-01-31_002000.data "
  + "db/b/2016-01-31_235000.schema db/b/2016-02-01_002000.data "
  + "db/c/2016-02-01_235000.schema db/c/2016-02-02_002000.data"

const two_days = "db/2016-01-01/data db/2016-01-01/schema db/2016-01-02/data db/2016-01-02/schema"

test "a folder that a calendar rule matches goes whole, though a part would be cheaper" {
  rules_text = "dated db/*/*\nkeep-monthly 12 db/*\nvalue 1 *.data\n"
  ran = run(new_files(nightly_paths), rules_text, "--free 4K --paths")
  expect ran.exit_code == 0
  expect ran.out == "v/db/b/\n" and ran.err.contains("all or nothing (line 2)")
}

test "a folder that a calendar rule matches stays whole if anything in it is protected" {
  rules_text = "dated db/*/*\nkeep-monthly 12 db/*\nkeep *.schema\n"
  ran = run(new_files(nightly_paths), rules_text, "--free 4K --paths")
  expect ran.exit_code == 1
  expect ran.out.is_empty() and ran.err.contains("Shortfall:")
  expect ran.err.contains("1 file, all or nothing (line 2), and part of it must stay")
}

test "what one plan leaves of a nightly folder doesn't cost January its backup in the next" {
  // Each schema is from 23:50, and its data is from 00:20.
  entries = walk_of(["01-30", "01-31", "02-01"].flat_map(night => {
    age = Clock.now() - (time.parse("2016-{night}T23:50:00Z") else panic("it is a time"))
    [
      Sample { path: "db/{night}/schema", age },
      Sample { path: "db/{night}/data", kib: 1024, age: age - 30m },
    ]
  }))

  first = run(entries, "keep-monthly 12 db/*", "--free 1M --paths")
  expect first.exit_code == 0 and first.out == "v/db/01-31/\n"
  second = run(carry_out(entries, first.out), "keep-monthly 12 db/*", "--free 1M --paths")
  expect second.exit_code == 1 and second.out.is_empty()
}

test "keep-newest alone lets part of a folder go" {
  rules_text = "dated db/*\nkeep-newest 1 db/*\nvalue 1 data\n"
  ran = run(new_files(two_days), rules_text, "--free 4K --paths")
  expect ran.exit_code == 0
  expect ran.out == "v/db/2016-01-01/data\n" and ran.err.contains("Frees:")
}

test "a reason gives the calendar line that makes a folder all or nothing" {
  ran = run(new_files(two_days), "dated db/*\nkeep-daily 1 db/*\n", "--free 4K")
  expect ran.exit_code == 0
  expect ran.out == """
    Plan for v. Nothing has been deleted.

         FREES  LOSS  PATH              REASON
       8.0 KiB  0.98  v/db/2016-01-01/  newer ones are kept (line 2), all or nothing (line 2), 2 files, default value, newest dated 2016-01-01

    Can't be freed:
       8.0 KiB  2 files, line 2: keep-daily 1 db/*

    Target:    4.0 KiB (4,096 bytes)
    Frees:     8.0 KiB (8,192 bytes)
    Loss:      0.98 points, the least possible

    """
}

test "a reason gives a whole line before a calendar line, wherever it stands" {
  rules_text = "dated db/*\nkeep-daily 1 db/*\nwhole db/*\nkeep-yearly 1 db/*"
  ran = run(new_files(two_days), rules_text, "--free 4K")
  expect ran.exit_code == 0
  expect ran.out.contains("newer ones are kept (line 4), all or nothing (line 3)")
}

test "a reason gives the last whole line that names the outermost folder" {
  entries = new_files("vm/disks/a vm/notes")
  ran = run(entries, "whole vm\nwhole /vm/\nwhole disks\nvalue 1 disks\n", "--free 4K")
  expect ran.exit_code == 0
  expect ran.out == """
    Plan for v. Nothing has been deleted.

         FREES  LOSS  PATH   REASON
       8.0 KiB  0.99  v/vm/  all or nothing (line 2), 2 files, values 1 to 100, newest 0 days old

    Target:    4.0 KiB (4,096 bytes)
    Frees:     8.0 KiB (8,192 bytes)
    Loss:      0.99 points, the least possible

    """
}

test "all or nothing goes by the last calendar line, and not by a keep-newest after it" {
  entries = new_files("db/2016-01-01/data db/2016-01-02/data")
  ran = run(
    entries,
    "dated db/*\nkeep-daily 1 db/*\nkeep-yearly 1 db/*\nkeep-newest 1 db/*\n",
    "--free 4K",
  )
  expect ran.exit_code == 0
  expect ran.out == """
    Plan for v. Nothing has been deleted.

         FREES  LOSS  PATH              REASON
       4.0 KiB  0.49  v/db/2016-01-01/  newer ones are kept (line 4), all or nothing (line 3), 1 file, default value, newest dated 2016-01-01

    Can't be freed:
       4.0 KiB  1 file, line 2: keep-daily 1 db/*

    Target:    4.0 KiB (4,096 bytes)
    Frees:     4.0 KiB (4,096 bytes)
    Loss:      0.49 points, the least possible

    """
}
