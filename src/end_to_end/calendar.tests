// Which backups keep-daily, keep-weekly, keep-monthly and keep-yearly keep.
import ../main { run }
import ./volumes { new_files }

test "each calendar line counts on its own, and the first that keeps a backup is shown" {
  paths = "db/2016-01-05.tar db/2016-01-04.tar db/2016-01-03.tar db/2015-12-30.tar "
    + "db/2015-12-27.tar db/2015-11-30.tar db/2015-11-10.tar db/2015-08-15.tar "
    + "db/2015-07-01.tar"
  rules_text = "dated db/*\nkeep-daily 1 db/*\nkeep-weekly 3 db/*\nkeep-monthly 4 db/*"
  ran = run(new_files(paths), rules_text, "--free 16K --show-protected")
  expect ran.exit_code == 1
  expect ran.out == """
    Plan for v. Nothing has been deleted.

         FREES  LOSS  PATH                 REASON
       4.0 KiB  0.49  v/db/2015-07-01.tar  newer ones are kept (line 4), default value, dated 2015-07-01
       4.0 KiB  0.49  v/db/2015-11-10.tar  newer ones are kept (line 4), default value, dated 2015-11-10
       4.0 KiB  0.49  v/db/2016-01-04.tar  newer ones are kept (line 4), default value, dated 2016-01-04

    Can't be freed:
      12.0 KiB  3 files, line 4: keep-monthly 4 db/*
       8.0 KiB  2 files, line 3: keep-weekly 3 db/*
       4.0 KiB  1 file, line 2: keep-daily 1 db/*

    Protected:
      v/db/2015-08-15.tar  line 4: keep-monthly 4 db/*
      v/db/2015-11-30.tar  line 4: keep-monthly 4 db/*
      v/db/2015-12-27.tar  line 3: keep-weekly 3 db/*
      v/db/2015-12-30.tar  line 4: keep-monthly 4 db/*
      v/db/2016-01-03.tar  line 3: keep-weekly 3 db/*
      v/db/2016-01-05.tar  line 2: keep-daily 1 db/*

    Target:    16.0 KiB (16,384 bytes)
    Frees:     12.0 KiB (12,288 bytes)
    Loss:      1.47 points, the least possible
    Shortfall: 4.0 KiB (4,096 bytes). No more can be freed.

    """
}

test "a yearly backup keeps its checksum, and what's unfinished or in the future uses up no year" {
  paths = "a/2099-01-01.tar a/2016-01-01.tar a/2015-12-01.tar.part a/2015-09-01.tar "
    + "a/2015-09-01.tar.sha256 a/2015-03-01.tar a/2015-03-01.tar.sha256 a/2014-06-01.tar "
    + "b/2010-01-01.tar"
  rules_text = "dated */*\nkeep-yearly 2 */*"
  ran = run(new_files(paths), rules_text, "--free 16K")
  expect ran.exit_code == 1
  expect ran.out == """
    Plan for v. Nothing has been deleted.

         FREES  LOSS  PATH                       REASON
       4.0 KiB  0.49  v/a/2014-06-01.tar         newer ones are kept (line 2), default value, dated 2014-06-01
       4.0 KiB  0.49  v/a/2015-03-01.tar         newer ones are kept (line 2), default value, dated 2015-03-01
       4.0 KiB  0.49  v/a/2015-03-01.tar.sha256  newer ones are kept (line 2), default value, dated 2015-03-01

    Can't be freed:
      24.0 KiB  6 files, line 2: keep-yearly 2 */*

    Target:    16.0 KiB (16,384 bytes)
    Frees:     12.0 KiB (12,288 bytes)
    Loss:      1.47 points, the least possible
    Shortfall: 4.0 KiB (4,096 bytes). No more can be freed.

    """
}

test "a checksum with only a date can go while its backup, with a time too, is kept" {
  paths = "db/2016-01-05_120000.tar db/2016-01-05.sha256"
  ran = run(new_files(paths), "dated db/*\nkeep-daily 7 db/*", "--free 8K")
  expect ran.exit_code == 1
  expect ran.out.contains("v/db/2016-01-05.sha256") and not ran.out.contains(".tar")
}
