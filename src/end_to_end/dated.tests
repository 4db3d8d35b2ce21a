// Times that `dated` takes from names.
import ../main { run }
import ./volumes { new_files }

test "keep-newest goes by names after a copy has reset the files' times" {
  paths = "db/db-2016-03-01.tar db/db-20160215.tar db/db-2016-01-31.copied-2016-04-01.tar"
  rules_text = "keep-newest 1 db/*\ndated db/*"
  ran = run(new_files(paths), rules_text, "--free 8K")
  expect ran.exit_code == 0
  expect ran.out == """
    Plan for v. Nothing has been deleted.

         FREES  LOSS  PATH                                      REASON
       4.0 KiB  0.49  v/db/db-2016-01-31.copied-2016-04-01.tar  newer ones are kept (line 1), default value, dated 2016-01-31
       4.0 KiB  0.49  v/db/db-20160215.tar                      newer ones are kept (line 1), default value, dated 2016-02-15

    Can't be freed:
       4.0 KiB  1 file, line 1: keep-newest 1 db/*

    Target:    8.0 KiB (8,192 bytes)
    Frees:     8.0 KiB (8,192 bytes)
    Loss:      0.98 points, the least possible

    """
}

test "a snapshot is dated by its own name, and not by those in it" {
  paths = "snap/20160101170000/a snap/2016-01-01_09-00-00/a "
    + "snap/2016-01-01_09-00-00/2099-01-01.sql snap/2016-01-01_09-00-00/schema.sql notes"
  rules_text =
    "dated snap/*\ndated *.sql\nwhole snap/*\nkeep-daily 5 snap/*\nvalue 1 snap older-than 1y"
  ran = run(new_files(paths), rules_text, "--free 4K")
  expect ran.exit_code == 0
  expect ran.out == """
    Plan for v. Nothing has been deleted.

         FREES  LOSS  PATH                         REASON
      12.0 KiB  0.02  v/snap/2016-01-01_09-00-00/  newer ones are kept (line 4), all or nothing (line 3), 3 files, value 1 (line 5), newest dated 2016-01-01

    Can't be freed:
       4.0 KiB  1 file, line 4: keep-daily 5 snap/*

    Target:    4.0 KiB (4,096 bytes)
    Frees:     12.0 KiB (12,288 bytes)
    Loss:      0.02 points, the least possible

    """
}

test "newer-than still protects new files with old names, and calendar rules warn of their patterns" {
  paths =
    "db/2016-01-01.tar db/2016-01-02.tar logs/2016-01-01.log logs/2099-01-01.log " + "web/site.tar"
  rules_text = "dated \{db,logs}/*\nkeep db newer-than 7d\nkeep-monthly 1 web/*.\{tar,zip}\nkeep-weekly 2 /gone"
  ran = run(new_files(paths), rules_text, "--free 8K")
  expect ran.exit_code == 0
  expect ran.out == """
    Plan for v. Nothing has been deleted.

         FREES  LOSS  PATH     REASON
       8.0 KiB  1.47  v/logs/  everything in it goes, 2 files, default value, newest dated in the future

    Can't be freed:
       8.0 KiB  2 files, line 2: keep db newer-than 7d
       4.0 KiB  1 file, line 3: keep-monthly 1 web/*.\{tar,zip}

    Warnings:
      line 3 matches nothing for web/*.zip: keep-monthly 1 web/*.\{tar,zip}
      line 4 matches nothing: keep-weekly 2 /gone

    Target:    8.0 KiB (8,192 bytes)
    Frees:     8.0 KiB (8,192 bytes)
    Loss:      1.47 points, the least possible

    """
}

test "dated reads neither an offset nor a time without seconds" {
  (earlier, later) = each(
    ("2016-10-30_010000", "2016-10-30_2300"),
    ("2016-10-30T02:30:00+02:00", "2016-10-30T02:10:00+01:00"),
  )
  ran = run(new_files("{earlier} {later}"), "dated *\nkeep-newest 1 *", "--free 4K --paths")
  expect ran.exit_code == 0
  expect ran.out == "v/{later}\n"
}

test "matches with no date are protected, and get one warning" {
  paths = "db/2016-01-01.tar db/2016-01-02.tar db/latest.tar db/2016-02-30.tar db/120160301.tar"
  rules_text = "dated \{db,web}/*\nkeep-newest 1 db/*"
  ran = run(new_files(paths), rules_text, "--free 8K")
  expect ran.exit_code == 1
  expect ran.out == """
    Plan for v. Nothing has been deleted.

         FREES  LOSS  PATH                 REASON
       4.0 KiB  0.49  v/db/2016-01-01.tar  newer ones are kept (line 2), default value, dated 2016-01-01

    Can't be freed:
      12.0 KiB  3 files, line 1: dated \{db,web}/*
       4.0 KiB  1 file, line 2: keep-newest 1 db/*

    Warnings:
      line 1 matches nothing for web/*: dated \{db,web}/*
      line 1 finds no date in: v/db/120160301.tar and 2 more

    Target:    8.0 KiB (8,192 bytes)
    Frees:     4.0 KiB (4,096 bytes)
    Loss:      0.49 points, the least possible
    Shortfall: 4.0 KiB (4,096 bytes). No more can be freed.

    """
}

test "a folder can be a backup though its data has no date" {
  paths = "db/a/2016-01-01.tar db/b/latest.tar"
  ran = run(new_files(paths), "dated db/*/*\nkeep-newest 1 db/*", "--free 4K")
  expect ran.exit_code == 0
  expect ran.out.contains("v/db/a/2016-01-01.tar  newer ones are kept (line 2)")
}
