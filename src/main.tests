// These run the real main, with a walk that reports what each test chooses.
import printf
import random
import system { FakeDisk, FakeEnv, FakeLog, FakeStdout }
import time
import unix { FakeStderr }
import ./model { Name, Shape, Volume }
import ./samples { Sample, entries_of, file, link }
import ./walk { Entry }

// What a run of the program left behind. Most messages go to `log`, and not to `err`.
data Outcome { exit_code: u8, out: Text, err: Text, log: List<Text> }

// For a run that has to end before it walks the folder. The test fails if it doesn't.
const no_walk: List<Entry>? = none

// Runs `cleanup-plan v OPTIONS --rules rules`, with a walk that reports `walked`.
fn run(
  walked: List<Entry>?,
  rules_text: Str,
  options: Str,
  folder: Str = "v",
  rules_option: Str = "--rules rules",
) -> Outcome {
  var arguments: List<Text> = [folder], disk = FakeDisk.new()
  for word in "{options} {rules_option}".words() { arguments.push(word) }
  disk.files["rules"] = rules_text.bytes
  if walked is some(entries) {
    Walk.entries.answer_next(entries.map(entry => {
      Entry { ..entry, path: concat([folder, "/.", entry.path[samples.start.size..]]) }
    }))
  }

  with Env = FakeEnv { arguments, trusts_arguments: true },
      Fs, Disk = take disk,
      Log = FakeLog.new(),
      Stderr = FakeStderr.new(),
      Stdout, Console = FakeStdout.new() {
    exit_code = main()
    Outcome {
      exit_code,
      out: Stdout.out.utf8_lossy(),
      err: Stderr.bytes.utf8_lossy(),
      log: Log.lines,
    }
  }
}

// Returns what the walk would report of these files, if it were made now.
fn walk_of(files: [Sample]) -> List<Entry> { entries_of(files, Clock.now()) }

fn volume() -> List<Entry> {
  walk_of([
    file("alpha/backups/1.tar", 4096, 60),
    file("alpha/backups/2.tar", 4096, 30),
    file("legal/deed.pdf", 1024, 900),
    file("scratch/new", 2048, 1),
    file("scratch/old one", 2048, 270),
    file("vm/disk", 8192, 10),
    file("vm/notes", 4, 10),
    link("shared", 512, 1, 2),
  ])
}

const policy = "keep legal\nkeep-newest 1 */backups/*\nwhole vm\nvalue 1 scratch older-than 30d\n"

test "a plan that reaches the target" {
  ran = run(volume(), policy, "--free 5M")
  expect ran.exit_code == 0
  expect ran.out == """
    Plan for v. Nothing has been deleted.

         FREES    LOSS  PATH                   REASON
       4.0 MiB  532.13  v/alpha/backups/1.tar  newer ones are kept (line 2), default value, 60 days old
       2.0 MiB    2.21  'v/scratch/old one'    value 1 (line 4), 270 days old

    Can't be freed:
       4.0 MiB  1 file, line 2: keep-newest 1 */backups/*
       1.0 MiB  1 file, line 1: keep legal
     512.0 KiB  1 file, hard-linked from somewhere that wasn't walked

    Target:    5.0 MiB (5,242,880 bytes)
    Frees:     6.0 MiB (6,291,456 bytes)
    Loss:      534.34 points, the least possible

    """
}

test "a plan that falls short" {
  ran = run(volume(), policy, "--free 1G")
  expect ran.exit_code == 1
  expect ran.out.ends_with(
    "Frees:     16.0 MiB (16,781,312 bytes)\nLoss:      2,327.55 points, the least possible\n"
      + "Shortfall: 1008.0 MiB (1,056,960,512 bytes). No more can be freed.\n"
  )
}

test "a shortfall doesn't speak for what couldn't be read" {
  var entries = walk_of([file("private/")])
  entries[1].obstacle = :unreadable
  ran = run(entries, "", "--free 1")
  expect ran.exit_code == 1
  expect ran.out.ends_with("Shortfall: 1 B. No more can be freed from what could be read.\n")
}

test "a backup that's locked is one of those that are kept, and its space is accounted for" {
  var entries = walk_of([file("1.tar", 8, 400), file("2.tar", 12, 300)])
  entries[2].obstacle = :locked
  ran = run(entries, "keep-newest 1 *.tar", "--free 8K")
  expect ran.exit_code == 0
  expect ran.out.contains("v/1.tar  newer ones are kept (line 1)")
  expect ran.out.contains("12.0 KiB  1 file, it's immutable or append-only\n")
}

test "a line names what must go with it by its whole path, and says if there's more" {
  files = [link("a", 8, 1, 3), link("b", 8, 1, 3), link("c", 8, 1, 3)]
  ran = run(walk_of(files), "", "--free 1")
  expect ran.exit_code == 0
  expect ran.out.contains(", hard-linked with v/b and more, which must go too\n")
}

test "what's protected can be listed" {
  ran = run(volume(), policy, "--free 1 --show-protected")
  expect ran.exit_code == 0
  expect ran.out.contains(
    "\nProtected:\n  v/alpha/backups/2.tar  line 2: keep-newest 1 */backups/*\n"
      + "  v/legal/  line 1: keep legal\n\n"
  )
}

test "there are warnings for a rule that matches nothing and for what's left alone" {
  var entries = walk_of([file("a\nb/")])
  entries[1].obstacle = :mount_point
  ran = run(entries, "keep leagl", "--free 0")
  expect ran.exit_code == 0
  expect ran.out.contains(
    "Nothing is proposed for removal.\n\nWarnings:\n  line 1 matches nothing: keep leagl\n"
      + "  $'v/a\\nb/' is left alone: something else is mounted on it\n"
  )
}

test "there's no plan if the walk reports a path outside the folder" {
  stray = Entry { path: "v/./../etc".bytes, kind: :file, blocks: 8 }
  ran = run(volume() + [stray], policy, "--free 1")
  expect ran.exit_code == 2 and ran.out.is_empty()
  expect ran.log == [`cleanup-plan: "v/./../etc" is outside the folder`]
}

test "there's no plan if a rule is wrong" {
  ran = run(no_walk, "keep a\nwhole", "--free 1")
  expect ran.exit_code == 2 and ran.out.is_empty()
  expect ran.log == [`cleanup-plan: "rules": line 2: expected whole PATTERN`]
}

test "the target has to be a size" {
  ran = run(no_walk, policy, each("", "--free lots", "--free -1", "--free 65P"))
  expect ran.exit_code == 2
  expect ran.out.is_empty()
}

test "a second rules file is refused, so that the first isn't ignored" {
  first = each("--rules a", "--rules=a", "-r a", "-ra")
  second = each("--rules rules", "--rules=rules", "-r rules", "-rrules", "--rules a")
  ran = run(no_walk, "value 1 scratch\n", "{first} --free 4K", rules_option: second)
  expect ran.exit_code == 2 and ran.out.is_empty()
  expect ran.log[0].contains("--rules was given twice")
}

test "a second target is refused" {
  options = "{each("--free 4K", "-f 4K")} {each("--free 8K", "--free=4K", "-f 8K")} --paths"
  ran = run(no_walk, "# no rules\n", options)
  expect ran.exit_code == 2 and ran.out.is_empty()
  expect ran.log[0].contains("--free was given twice")
}

test "a plan that the search isn't sure of doesn't say that it's the least" {
  // Each of 40 snapshots shares a file with the next, which is too many to try every set of.
  var files = List<Sample>()
  for at in 0..39 {
    for snapshot in [at, at + 1] {
      files.push(link("s{snapshot}/{at}", 4 + at % 7 * 4, u64(at), 2))
    }
  }

  ran = run(walk_of(files), "whole s*", "--free 201K")
  expect ran.exit_code == 0
  expect ran.out.contains(" points, the least found; no plan can lose under ")
}

// A folder with logs of 1 MiB and an image of 1 GiB, and hard-linked copies of it.
fn work_with_snapshots(log_count: Int, snapshot_count: Int) -> List<Entry> {
  folders = ["work"] + List.filled_by(snapshot_count, number => "snap{number}")
  walk_of(folders.flat_map(folder => {
    logs = List.filled_by(log_count, log => {
      link("{folder}/{log}.log", 1024, u64(log + 2), u64(folders.size))
    })

    logs + [link("{folder}/disk.img", 1024 * 1024, 1, u64(folders.size))]
  }))
}

test "a linked snapshot goes with 20 logs, and not with the disk image" {
  ran = run(work_with_snapshots(30, 1), "whole snap*", "--free 20M --paths")
  expect ran.exit_code == 0
  expect ran.err.contains("Loss:      4,009.97 points")
  listed = ran.out.lines().map(line => copy line)
  expect listed[0] == "v/snap0/" and listed.size == 21
  expect listed[1..].all(path => path.ends_with(".log"))
}

test "the disk image is spared whenever the logs can reach the target" {
  (log_count, snapshot_count) = each((30, 1), (30, 3), (30, 25), (1000, 1), (1000, 3))
  mib = each(1, 17, log_count * 2 / 3, log_count)
  entries = work_with_snapshots(log_count, snapshot_count)
  ran = run(entries, "whole snap*", "--free {mib}M --paths")
  expect ran.exit_code == 0
  expect not ran.out.contains("disk.img")
  expect ran.out.count("\n") == snapshot_count + mib
}

test "a rule can't send control characters to the terminal" {
  rules_text = "keep 'a\u{1b}'\nkeep 'b\u{1b}'"
  ran = run(walk_of([file("a\u{1b}")]), rules_text, "--free 0 --show-protected")
  expect ran.exit_code == 0
  expect ran.out.contains("line 2 matches nothing") and not ran.out.has(0x1b)
}

// Files of 4 KiB that have just been written, in the order given.
fn new_files(paths: Str) -> List<Entry> {
  names = paths.words().list()
  walk_of(List.filled_by(names.size, at => Sample { path: names[at], age: 1s * (names.size - at) }))
}

test "a checksum or a half-written copy doesn't push out the only backup" {
  paths = "p/backups/1.tar p/backups/1.tar.sha256 p/backups/2.tar.part scratch"
  ran = run(new_files(paths), "keep-newest 1 */backups/*", "--free 8K")
  expect ran.exit_code == 1
  expect ran.out == """
    Plan for v. Nothing has been deleted.

         FREES  LOSS  PATH       REASON
       4.0 KiB  0.98  v/scratch  default value, 0 days old

    Can't be freed:
      12.0 KiB  3 files, line 1: keep-newest 1 */backups/*

    Target:    8.0 KiB (8,192 bytes)
    Frees:     4.0 KiB (4,096 bytes)
    Loss:      0.98 points, the least possible
    Shortfall: 4.0 KiB (4,096 bytes). No more can be freed.

    """
}

test "a folder with only a half-written copy doesn't push out the only backup" {
  paths = "db/1/dump.tar db/2/dump.tar.part"
  ran = run(new_files(paths), "keep-newest 1 db/*", "--free 4K --paths")
  expect ran.exit_code == 1 and ran.out.is_empty()
}

test "a folder is a backup only by a file with data, and with no such ending on the way to it" {
  entries = walk_of([
    file("db/2016-01-01/dump.tar"),
    file("db/2016-01-02/dump.tar"),
    file("db/2016-01-02/dump.tar.sha256"),
    file("db/2016-01-03/dump.tar.part"),
    file("db/2016-01-04/dump.tar", 0),
    file("db/2016-01-04/dump.tar.sha256"),
    file("db/2016-01-05/copy.tmp/dump.tar"),
  ])

  ran = run(entries, "dated db/*\nkeep-newest 1 db/*\n", "--free 8K --paths")
  expect ran.exit_code == 1
  expect ran.out == "v/db/2016-01-01/dump.tar\n" and ran.err.contains("Shortfall:")
}

test "an ending above the match doesn't matter" {
  paths = "db.tmp/2016-01-10/dump.tar db.tmp/2016-01-20/dump.tar db.tmp/2016-02-01/dump.tar.partial"
  ran = run(new_files(paths), "dated db.tmp/*\nkeep-monthly 1 db.tmp/*\n", "--free 8K --paths")
  expect ran.exit_code == 1
  expect ran.out == "v/db.tmp/2016-01-10/\n" and ran.err.contains("Shortfall:")
}

test "an empty file's space counts if it goes" {
  var entries = walk_of([file("reserved", 64)])
  entries[1].length = 0
  ran = run(entries, "", "--free 64K --paths")
  expect ran.exit_code == 0 and ran.out == "v/reserved\n"
}

test "a folder's matches are all kept if none is a backup" {
  paths = "in/a.md5 in/b.sha1 in/c.sha512 in/d.sig in/e.partial/data in/f.tmp"
  ran = run(new_files(paths), "keep-newest 1 in/*", "--free 4K")
  expect ran.exit_code == 1
  expect ran.out == """
    Plan for v. Nothing has been deleted.

    Nothing is proposed for removal.

    Can't be freed:
      24.0 KiB  6 files, line 1: keep-newest 1 in/*

    Target:    4.0 KiB (4,096 bytes)
    Frees:     0 B
    Loss:      0.00 points, the least possible
    Shortfall: 4.0 KiB (4,096 bytes). No more can be freed.

    """
}

fn Outcome.warnings(self) -> List<Text> {
  (_, some(rest)) = @out.cut_text("\nWarnings:\n") else return []
  rest.cut_text("\n\n").0.lines().map(line => copy line.trim_prefix("  "))
}

// The paths with "link" in them are symbolic links.
fn with_links(paths: [Text]) -> List<Entry> {
  walk_of(paths.map(path => file(path))).map(entry => {
    Entry { ..entry, kind: if entry.path.contains("link") { :symlink } else { entry.kind } }
  })
}

const names_link = "names a symbolic link, which isn't followed:"

test "a keep rule that names symbolic links tells of the first, and counts the rest" {
  entries = with_links(["b/link", "a/link", "a b/link", "a/file"])
  ran = run(entries, "keep b/link\nkeep link newer-than 0h\nkeep a/*", "--free 0")
  expect ran.exit_code == 0
  expect ran.warnings() == [
    "line 1 {names_link} v/b/link",
    "line 2 {names_link} 'v/a b/link' and 2 more",
    "line 3 {names_link} v/a/link",
  ]
}

test "a link gets no warning for being in a kept folder, or from another kind of rule" {
  rule = each("keep a", "keep-newest 1 a/*", "whole *", "value 1 link")
  ran = run(with_links(["a/link"]), rule, "--free 0")
  expect ran.exit_code == 0 and ran.warnings().is_empty()
}

test "a misspelled choice gets a warning" {
  paths = "hr/a.pdf legal/a.pdf"
  ran = run(new_files(paths), `keep /{leagl,hr}`, "--free 4K")
  expect ran.exit_code == 0
  expect ran.out == """
    Plan for v. Nothing has been deleted.

         FREES  LOSS  PATH           REASON
       4.0 KiB  0.98  v/legal/a.pdf  default value, 0 days old

    Can't be freed:
       4.0 KiB  1 file, line 1: keep /\{leagl,hr}

    Warnings:
      line 1 matches nothing for /leagl: keep /\{leagl,hr}

    Target:    4.0 KiB (4,096 bytes)
    Frees:     4.0 KiB (4,096 bytes)
    Loss:      0.98 points, the least possible

    """
}

test "each choice that matches nothing is told once, in order, with its closing slash" {
  paths = "db/1.tar notes vm/disk"
  rules_text = "whole \{vm,notes,img,img}/\nkeep /gone\nkeep-newest 1 \{db,web}/*.\{tar,zip}"
  ran = run(new_files(paths), rules_text, "--free 12K")
  expect ran.exit_code == 1
  expect ran.out == """
    Plan for v. Nothing has been deleted.

         FREES  LOSS  PATH     REASON
       4.0 KiB  0.98  v/notes  default value, 0 days old
       4.0 KiB  0.98  v/vm/    all or nothing (line 1), 1 file, default value, newest 0 days old

    Can't be freed:
       4.0 KiB  1 file, line 3: keep-newest 1 \{db,web}/*.\{tar,zip}

    Warnings:
      line 1 matches nothing for notes/: whole \{vm,notes,img,img}/
      line 1 matches nothing for img/: whole \{vm,notes,img,img}/
      line 2 matches nothing: keep /gone
      line 3 matches nothing for db/*.zip: keep-newest 1 \{db,web}/*.\{tar,zip}
      line 3 matches nothing for web/*.tar: keep-newest 1 \{db,web}/*.\{tar,zip}
      line 3 matches nothing for web/*.zip: keep-newest 1 \{db,web}/*.\{tar,zip}

    Target:    12.0 KiB (12,288 bytes)
    Frees:     8.0 KiB (8,192 bytes)
    Loss:      1.96 points, the least possible
    Shortfall: 4.0 KiB (4,096 bytes). No more can be freed.

    """
}

test "there's one warning if no choice matches, and none for a value's choices" {
  paths = "a.log"
  ran = run(new_files(paths), "keep /\{legal,hr}\nvalue 1 *.\{log,bak}", "--free 4K")
  expect ran.exit_code == 0
  expect ran.out == """
    Plan for v. Nothing has been deleted.

         FREES  LOSS  PATH     REASON
       4.0 KiB  0.01  v/a.log  value 1 (line 2), 0 days old

    Warnings:
      line 1 matches nothing: keep /\{legal,hr}

    Target:    4.0 KiB (4,096 bytes)
    Frees:     4.0 KiB (4,096 bytes)
    Loss:      0.01 points, the least possible

    """
}

test "a choice counts even if another matches all that it does" {
  paths = "a.pdf b.log"
  ran = run(new_files(paths), `keep {*.pdf,a.*}`, "--free 4K")
  expect ran.exit_code == 0
  expect ran.out == """
    Plan for v. Nothing has been deleted.

         FREES  LOSS  PATH     REASON
       4.0 KiB  0.98  v/b.log  default value, 0 days old

    Can't be freed:
       4.0 KiB  1 file, line 1: keep \{*.pdf,a.*}

    Target:    4.0 KiB (4,096 bytes)
    Frees:     4.0 KiB (4,096 bytes)
    Loss:      0.98 points, the least possible

    """
}

test "a line's choices come before its link, and what's left alone comes last" {
  var entries = with_links(["a", "link"])
  entries[1].obstacle = :locked
  ran = run(entries, "keep '\{link,x y,\u{1b}}'\nvalue 1 \{a,x}\nkeep x", "--free 0")
  expect ran.exit_code == 0
  warnings = ran.warnings()
  [spaced, escaped, ..] = warnings else panic("too few warnings")
  expect spaced.starts_with("line 1 matches nothing for x y: keep '")
  expect escaped.starts_with("line 1 matches nothing for ") and not ran.out.has(0x1b)
  expect warnings[2..] == [
    "line 1 {names_link} v/link",
    "line 3 matches nothing: keep x",
    "v/a is left alone: it's immutable or append-only",
  ]
}

test "each dated line tells of its outermost matches with no date, after its choices" {
  entries = with_links(["a/link", "a/x y/z", "b/20160101/z"])
  rules_text = "dated \{a,c}/*\ndated 'x y'\ndated z\ndated b/*\ndated gone"
  ran = run(entries, rules_text, "--free 0")
  expect ran.exit_code == 0
  expect ran.warnings() == [
    `line 1 matches nothing for c/*: dated {a,c}/*`,
    "line 1 finds no date in: v/a/link and 1 more",
    "line 2 finds no date in: 'v/a/x y/'",
    "line 5 matches nothing: dated gone",
  ]
}

test "keep-newest goes by names after a copy has reset the files' times" {
  paths = "db/db-2016-03-01.tar db/db-20160215.tar db/db-2016-01-31.copied-2016-04-01.tar"
  rules_text = "keep-newest 1 db/*\ndated db/*"
  ran = run(new_files(paths), rules_text, "--free 8K")
  expect ran.exit_code == 0
  expect ran.out == """
    Plan for v. Nothing has been deleted.

         FREES  LOSS  PATH                                      REASON
       4.0 KiB  0.49  v/db/db-2016-01-31.copied-2016-04-01.tar  newer ones are kept (line 1), default value, dated 2016-01-31
       4.0 KiB  0.49  v/db/db-20160215.tar                      newer ones are kept (line 1), default value, dated 2016-02-15

    Can't be freed:
       4.0 KiB  1 file, line 1: keep-newest 1 db/*

    Target:    8.0 KiB (8,192 bytes)
    Frees:     8.0 KiB (8,192 bytes)
    Loss:      0.98 points, the least possible

    """
}

test "each calendar line counts on its own, and the first that keeps a backup is shown" {
  paths = "db/2016-01-05.tar db/2016-01-04.tar db/2016-01-03.tar db/2015-12-30.tar "
    + "db/2015-12-27.tar db/2015-11-30.tar db/2015-11-10.tar db/2015-08-15.tar "
    + "db/2015-07-01.tar"
  rules_text = "dated db/*\nkeep-daily 1 db/*\nkeep-weekly 3 db/*\nkeep-monthly 4 db/*"
  ran = run(new_files(paths), rules_text, "--free 16K --show-protected")
  expect ran.exit_code == 1
  expect ran.out == """
    Plan for v. Nothing has been deleted.

         FREES  LOSS  PATH                 REASON
       4.0 KiB  0.49  v/db/2015-07-01.tar  newer ones are kept (line 4), default value, dated 2015-07-01
       4.0 KiB  0.49  v/db/2015-11-10.tar  newer ones are kept (line 4), default value, dated 2015-11-10
       4.0 KiB  0.49  v/db/2016-01-04.tar  newer ones are kept (line 4), default value, dated 2016-01-04

    Can't be freed:
      12.0 KiB  3 files, line 4: keep-monthly 4 db/*
       8.0 KiB  2 files, line 3: keep-weekly 3 db/*
       4.0 KiB  1 file, line 2: keep-daily 1 db/*

    Protected:
      v/db/2015-08-15.tar  line 4: keep-monthly 4 db/*
      v/db/2015-11-30.tar  line 4: keep-monthly 4 db/*
      v/db/2015-12-27.tar  line 3: keep-weekly 3 db/*
      v/db/2015-12-30.tar  line 4: keep-monthly 4 db/*
      v/db/2016-01-03.tar  line 3: keep-weekly 3 db/*
      v/db/2016-01-05.tar  line 2: keep-daily 1 db/*

    Target:    16.0 KiB (16,384 bytes)
    Frees:     12.0 KiB (12,288 bytes)
    Loss:      1.47 points, the least possible
    Shortfall: 4.0 KiB (4,096 bytes). No more can be freed.

    """
}

test "a yearly backup keeps its checksum, and what's unfinished or in the future uses up no year" {
  paths = "a/2099-01-01.tar a/2016-01-01.tar a/2015-12-01.tar.part a/2015-09-01.tar "
    + "a/2015-09-01.tar.sha256 a/2015-03-01.tar a/2015-03-01.tar.sha256 a/2014-06-01.tar "
    + "b/2010-01-01.tar"
  rules_text = "dated */*\nkeep-yearly 2 */*"
  ran = run(new_files(paths), rules_text, "--free 16K")
  expect ran.exit_code == 1
  expect ran.out == """
    Plan for v. Nothing has been deleted.

         FREES  LOSS  PATH                       REASON
       4.0 KiB  0.49  v/a/2014-06-01.tar         newer ones are kept (line 2), default value, dated 2014-06-01
       4.0 KiB  0.49  v/a/2015-03-01.tar         newer ones are kept (line 2), default value, dated 2015-03-01
       4.0 KiB  0.49  v/a/2015-03-01.tar.sha256  newer ones are kept (line 2), default value, dated 2015-03-01

    Can't be freed:
      24.0 KiB  6 files, line 2: keep-yearly 2 */*

    Target:    16.0 KiB (16,384 bytes)
    Frees:     12.0 KiB (12,288 bytes)
    Loss:      1.47 points, the least possible
    Shortfall: 4.0 KiB (4,096 bytes). No more can be freed.

    """
}

test "matches with no date are protected, and get one warning" {
  paths = "db/2016-01-01.tar db/2016-01-02.tar db/latest.tar db/2016-02-30.tar db/120160301.tar"
  rules_text = "dated \{db,web}/*\nkeep-newest 1 db/*"
  ran = run(new_files(paths), rules_text, "--free 8K")
  expect ran.exit_code == 1
  expect ran.out == """
    Plan for v. Nothing has been deleted.

         FREES  LOSS  PATH                 REASON
       4.0 KiB  0.49  v/db/2016-01-01.tar  newer ones are kept (line 2), default value, dated 2016-01-01

    Can't be freed:
      12.0 KiB  3 files, line 1: dated \{db,web}/*
       4.0 KiB  1 file, line 2: keep-newest 1 db/*

    Warnings:
      line 1 matches nothing for web/*: dated \{db,web}/*
      line 1 finds no date in: v/db/120160301.tar and 2 more

    Target:    8.0 KiB (8,192 bytes)
    Frees:     4.0 KiB (4,096 bytes)
    Loss:      0.49 points, the least possible
    Shortfall: 4.0 KiB (4,096 bytes). No more can be freed.

    """
}

test "a snapshot is dated by its own name, and not by those in it" {
  paths = "snap/20160101170000/a snap/2016-01-01_09-00-00/a "
    + "snap/2016-01-01_09-00-00/2099-01-01.sql snap/2016-01-01_09-00-00/schema.sql notes"
  rules_text =
    "dated snap/*\ndated *.sql\nwhole snap/*\nkeep-daily 5 snap/*\nvalue 1 snap older-than 1y"
  ran = run(new_files(paths), rules_text, "--free 4K")
  expect ran.exit_code == 0
  expect ran.out == """
    Plan for v. Nothing has been deleted.

         FREES  LOSS  PATH                         REASON
      12.0 KiB  0.02  v/snap/2016-01-01_09-00-00/  newer ones are kept (line 4), all or nothing (line 3), 3 files, value 1 (line 5), newest dated 2016-01-01

    Can't be freed:
       4.0 KiB  1 file, line 4: keep-daily 5 snap/*

    Target:    4.0 KiB (4,096 bytes)
    Frees:     12.0 KiB (12,288 bytes)
    Loss:      0.02 points, the least possible

    """
}

test "newer-than still protects new files with old names, and calendar rules warn of their patterns" {
  paths =
    "db/2016-01-01.tar db/2016-01-02.tar logs/2016-01-01.log logs/2099-01-01.log " + "web/site.tar"
  rules_text = "dated \{db,logs}/*\nkeep db newer-than 7d\nkeep-monthly 1 web/*.\{tar,zip}\nkeep-weekly 2 /gone"
  ran = run(new_files(paths), rules_text, "--free 8K")
  expect ran.exit_code == 0
  expect ran.out == """
    Plan for v. Nothing has been deleted.

         FREES  LOSS  PATH     REASON
       8.0 KiB  1.47  v/logs/  everything in it goes, 2 files, default value, newest dated in the future

    Can't be freed:
       8.0 KiB  2 files, line 2: keep db newer-than 7d
       4.0 KiB  1 file, line 3: keep-monthly 1 web/*.\{tar,zip}

    Warnings:
      line 3 matches nothing for web/*.zip: keep-monthly 1 web/*.\{tar,zip}
      line 4 matches nothing: keep-weekly 2 /gone

    Target:    8.0 KiB (8,192 bytes)
    Frees:     8.0 KiB (8,192 bytes)
    Loss:      1.47 points, the least possible

    """
}

test "a folder can be a backup though its data has no date" {
  paths = "db/a/2016-01-01.tar db/b/latest.tar"
  ran = run(new_files(paths), "dated db/*/*\nkeep-newest 1 db/*", "--free 4K")
  expect ran.exit_code == 0
  expect ran.out.contains("v/db/a/2016-01-01.tar  newer ones are kept (line 2)")
}

test "a checksum with only a date can go while its backup, with a time too, is kept" {
  paths = "db/2016-01-05_120000.tar db/2016-01-05.sha256"
  ran = run(new_files(paths), "dated db/*\nkeep-daily 7 db/*", "--free 8K")
  expect ran.exit_code == 1
  expect ran.out.contains("v/db/2016-01-05.sha256") and not ran.out.contains(".tar")
}

test "a split archive's parts are separate backups, unless they share a time" {
  paths = "db/2016-01-05.tar.001 db/2016-01-05.tar.002"
  ran = run(new_files(paths), "keep-newest 1 db/*", "--free 4K --paths")
  expect ran.exit_code == 0
  expect ran.out == "v/db/2016-01-05.tar.001\n"
  by_names = run(new_files(paths), "dated db/*\nkeep-newest 1 db/*", "--free 4K --paths")
  expect by_names.exit_code == 1
}

test "a checksum that's added to an old backup folder makes it the newest" {
  paths = "db/1/dump.tar db/2/dump.tar db/1/dump.tar.sha256"
  ran = run(new_files(paths), "keep-newest 1 db/*", "--free 4K --paths")
  expect ran.exit_code == 0
  expect ran.out == "v/db/2/dump.tar\n"
}

test "dated reads neither an offset nor a time without seconds" {
  (earlier, later) = each(
    ("2016-10-30_010000", "2016-10-30_2300"),
    ("2016-10-30T02:30:00+02:00", "2016-10-30T02:10:00+01:00"),
  )
  ran = run(new_files("{earlier} {later}"), "dated *\nkeep-newest 1 *", "--free 4K --paths")
  expect ran.exit_code == 0
  expect ran.out == "v/{later}\n"
}

test "a rule for folders passes over a link to one, with no warning" {
  rule = each("whole */*", "keep */*/", "keep */*/**")
  ran = run(with_links(["a/data/x", "b/link"]), rule, "--free 1G")
  expect ran.exit_code == 1
  expect ran.out.contains("v/b/link") and ran.warnings().is_empty()
}

test "a class matches only ASCII" {
  ran = run(new_files("Anna Émile"), "keep /[[:upper:]]*", "--free 8K --paths")
  expect ran.exit_code == 1
  expect ran.out == "v/Émile\n"
}

test "there's no plan if a calendar rule is wrong" {
  rules_text = "dated db/*\nkeep-daily 7 db/*\nkeep-monthly 0 db/*"
  ran = run(no_walk, rules_text, "--free 4K")
  expect ran.exit_code == 2
  expect ran.out.is_empty()
  expect ran.log == [`cleanup-plan: "rules": line 3: a count is a whole number, from 1 up`]
}

test "a list has the plan's paths in order, and a folder's ends with a slash" {
  paths = "db/2016-01-01.tar db/2016-01-02.tar scratch/a scratch/b vm/disk work/notes"
  rules_text = "dated db/*\nkeep-newest 1 db/*\nvalue 1 scratch\nwhole vm\nvalue 5 vm\n"
  ran = run(new_files(paths), rules_text, "--free 16K --paths")
  expect ran.exit_code == 0
  expect ran.out == "v/db/2016-01-01.tar\nv/scratch/\nv/vm/\n"
  expect ran.err.contains("REASON")
}

test "a list has no quotes or escapes" {
  files = [file("a b.txt"), file(`back\slash`), file("it's [1]*.log"), file("résumé.pdf")]
  ran = run(walk_of(files), "# no rules\n", "--free 16K --paths", folder: "my files/")
  expect ran.exit_code == 0
  expect ran.err.contains("Frees:")
  expect ran.out
    == "my files/a b.txt\nmy files/back\\slash\nmy files/it's [1]*.log\nmy files/résumé.pdf\n"
}

test "a shortfall still has its list, and what's protected isn't in it" {
  paths = "legal/deed logs/a.log logs/audit.pdf"
  ran = run(new_files(paths), "keep /legal\nkeep *.pdf\n", "--free 1M --paths --show-protected")
  expect ran.exit_code == 1
  expect ran.out == "v/logs/a.log\n" and ran.err.contains("Protected:")
}

test "a list is empty if nothing is proposed" {
  ran = run(new_files("legal/deed"), "keep /legal\n", "--free 4K --paths")
  expect ran.exit_code == 1
  expect ran.out.is_empty() and ran.err.contains("Shortfall:")
}

test "a list has no warnings in it" {
  paths = "db/a/2016-01-01.tar db/b/latest.tar"
  ran = run(new_files(paths), "dated db/*/*\nkeep-newest 1 db/*\n", "--free 4K --paths")
  expect ran.exit_code == 0
  expect ran.out == "v/db/a/2016-01-01.tar\n" and ran.err.contains("Warnings:")
}

test "there's no list if there's no plan" {
  ran = run(no_walk, "keep /legal\nkeep-daily db/*\n", "--free 4K --paths")
  expect ran.exit_code == 2
  expect ran.out.is_empty() and ran.log[0].contains("line 2")
}

test "there's no list if a line feed would make a path read as a protected one" {
  entries = walk_of([file("a"), file("legal/deed"), file("x\nv/legal"), file("y\n")])
  ran = run(entries, "keep /legal", "--free {each("12K", "1G")} --paths")
  expect ran.exit_code == 2
  expect ran.out.is_empty()
  expect ran.err == "cleanup-plan: can't list a path with a line feed: $'v/x\\nv/legal'\n"
}

test "there's no list if the folder's own name has a line feed" {
  ran = run(walk_of([file("a")]), "# no rules\n", "--free 16K --paths", folder: "v\nx")
  expect ran.exit_code == 2
  expect ran.out.is_empty() and ran.err.contains(`line feed: $'v\nx/a'`)
}

test "a line feed doesn't steer the plan to another file" {
  entries = walk_of([file("a\n"), file("b")])
  ran = run(entries, "value 1000 b", "--free 4K --paths")
  expect ran.exit_code == 2 and ran.out.is_empty()
}

test "a line feed does no harm in a name that stays, or that goes with its folder" {
  entries = walk_of([file("kept\n"), file("old/a\n"), file("old/b"), file("spare\n")])
  ran = run(entries, "keep kept?\nvalue 1 old", "--free 8K --paths --show-protected")
  expect ran.exit_code == 0
  expect ran.out == "v/old/\n"
}

test "a list that couldn't all be written doesn't pass for a good one" {
  Stdout.write_unbuffered.answer_next(each(:torn(7), :failed(:other)))
  ran = run(volume(), policy, "--free {each("5M", "1G")} --paths")
  expect ran.exit_code == 3
  expect ran.log[0].starts_with("cleanup-plan: the list is incomplete: ")
}

test "there's no list if the plan's text was lost" {
  Stderr.write.answer_next(:failed(:other))
  ran = run(volume(), policy, "--free 5M --paths")
  expect ran.exit_code == 3 and ran.out.is_empty()
}

// Returns what a walk would report once the listed paths have been removed.
fn carry_out(entries: [Entry], list: Str) -> List<Entry> {
  tops = list.lines().map(line => {
    concat([samples.start, line.trim_prefix("v").trim_suffix("/")])
  })

  gone = entries.filter(entry => {
    tops.any(top => entry.path == top or entry.path.starts_with(concat([top, "/"])))
  })

  var left = entries.filter(entry => not gone.has(entry))
  for edit entry in left {
    if entry.kind != :folder {
      entry.links -= u64(gone.count(other => other.inode == entry.inode))
    } else if tops.any(top => top.cut_last('/').0 == entry.path) {
      entry.modified_seconds = Clock.now().seconds()
    }
  }

  left
}

test "what one plan leaves of a nightly folder doesn't cost January its backup in the next" {
  // Each schema is from 23:50, and its data is from 00:20.
  entries = walk_of(["01-30", "01-31", "02-01"].flat_map(night => {
    age = Clock.now() - (time.parse("2016-{night}T23:50:00Z") else panic("it is a time"))
    [
      Sample { path: "db/{night}/schema", age },
      Sample { path: "db/{night}/data", kib: 1024, age: age - 30m },
    ]
  }))

  first = run(entries, "keep-monthly 12 db/*", "--free 1M --paths")
  expect first.exit_code == 0 and first.out == "v/db/01-31/\n"
  second = run(carry_out(entries, first.out), "keep-monthly 12 db/*", "--free 1M --paths")
  expect second.exit_code == 1 and second.out.is_empty()
}

const nightly_paths = "db/a/2016-01-30_235000.schema db/a/2016-01-31_002000.data "
  + "db/b/2016-01-31_235000.schema db/b/2016-02-01_002000.data "
  + "db/c/2016-02-01_235000.schema db/c/2016-02-02_002000.data"

test "a folder that a calendar rule matches goes whole, though a part would be cheaper" {
  rules_text = "dated db/*/*\nkeep-monthly 12 db/*\nvalue 1 *.data\n"
  ran = run(new_files(nightly_paths), rules_text, "--free 4K --paths")
  expect ran.exit_code == 0
  expect ran.out == "v/db/b/\n" and ran.err.contains("all or nothing (line 2)")
}

test "a folder that a calendar rule matches stays whole if anything in it is protected" {
  rules_text = "dated db/*/*\nkeep-monthly 12 db/*\nkeep *.schema\n"
  ran = run(new_files(nightly_paths), rules_text, "--free 4K --paths")
  expect ran.exit_code == 1
  expect ran.out.is_empty() and ran.err.contains("Shortfall:")
  expect ran.err.contains("1 file, all or nothing (line 2), and part of it must stay")
}

const two_days = "db/2016-01-01/data db/2016-01-01/schema db/2016-01-02/data db/2016-01-02/schema"

test "a reason gives the calendar line that makes a folder all or nothing" {
  ran = run(new_files(two_days), "dated db/*\nkeep-daily 1 db/*\n", "--free 4K")
  expect ran.exit_code == 0
  expect ran.out == """
    Plan for v. Nothing has been deleted.

         FREES  LOSS  PATH              REASON
       8.0 KiB  0.98  v/db/2016-01-01/  newer ones are kept (line 2), all or nothing (line 2), 2 files, default value, newest dated 2016-01-01

    Can't be freed:
       8.0 KiB  2 files, line 2: keep-daily 1 db/*

    Target:    4.0 KiB (4,096 bytes)
    Frees:     8.0 KiB (8,192 bytes)
    Loss:      0.98 points, the least possible

    """
}

test "a reason gives a whole line before a calendar line, wherever it stands" {
  rules_text = "dated db/*\nkeep-daily 1 db/*\nwhole db/*\nkeep-yearly 1 db/*"
  ran = run(new_files(two_days), rules_text, "--free 4K")
  expect ran.exit_code == 0
  expect ran.out.contains("newer ones are kept (line 4), all or nothing (line 3)")
}

test "keep-newest alone lets part of a folder go" {
  rules_text = "dated db/*\nkeep-newest 1 db/*\nvalue 1 data\n"
  ran = run(new_files(two_days), rules_text, "--free 4K --paths")
  expect ran.exit_code == 0
  expect ran.out == "v/db/2016-01-01/data\n" and ran.err.contains("Frees:")
}

// A candidate's line, as the operator reads it.
data Row { size: Text, hundredths: Int, name: Name, text: Text }

fn read_rows(printed: Str, modeled: Volume) -> List<Row> {
  (_, some(table)) = printed.cut_text("REASON\n") else return []
  table.cut_text("\n\n").0.lines().map(line => {
    [number, unit, loss, path, ..] = line.words().list() else panic("a row has four columns")
    name = modeled.names.first_where(name => "v/{name.path}" == path)
    hundredths = loss.replace(",", "").replace(".", "").to_int() else panic("a loss is a number")
    size = "{number} {unit}"
    Row { size, hundredths, name: name else panic("{path} doesn't exist"), text: line }
  })
}

fn bytes_freed_by(gone: [Name]) -> Int {
  model.files_freed_by(gone).sum(names => names[0].kib * 1024)
}

fn has_total(printed: Str, label: Str, bytes: Int) -> Bool {
  exact = if bytes < 1024 { " {bytes} B" } else { "({bytes.with_commas()} bytes)" }
  printed.lines().any(line => line.starts_with(label) and line.contains(exact))
}

test "acting on the printed lines keeps the rules, and frees what they say" (seed: u64, kib: u8) {
  modeled = model.random_volume(seed, each(Shape.all), Clock.now())
  target = Int(kib) % 64 * 1024
  ran = run(modeled.entries(), modeled.rules_text(), "--free {target}")
  printed = ran.out
  rows = read_rows(printed, modeled)
  gone = modeled.names.filter(name => rows.any(row => row.name.takes(name)))
  for name in gone {
    expect rows.count(row => row.name.takes(name)) == 1
    expect not modeled.is_protected(name) and gone.has(modeled.unit_of(name) else name)
  }

  // Each file is on the first line that has one of its names.
  var unlisted = model.files_freed_by(gone), total_loss = 0
  for row in rows {
    files = unlisted.filter(names => names.any(name => row.name.takes(name)))
    unlisted.retain(names => not files.has(names))
    loss = files.sum(names => names[0].kib * (names.map(name => modeled.rate(name)).max() else 0))
      + gone
        .filter(name => row.name.takes(name) and name.kind != :folder)
        .sum(name => modeled.rate(name))
    expect row.size == printf.format_size(files.sum(names => names[0].kib * 1024), :binary)
    expect row.hundredths == loss.ceil_div(1024)
    total_loss += loss
  }

  freed = bytes_freed_by(gone)
  expect has_total(printed, "Target:", target) and has_total(printed, "Frees:", freed)
  expect printed
    .replace(",", "")
    .replace(".", "")
    .contains("\nLoss:      {total_loss.ceil_div(1024).zero_pad(3)} points")
  if freed >= target {
    expect ran.exit_code == 0 and not printed.contains("Shortfall")
  } else {
    expect ran.exit_code == 1 and has_total(printed, "Shortfall:", target - freed)
    expect freed == bytes_freed_by(modeled.names.filter(name => modeled.may_go(name)))
  }
}

test "--paths moves the same plan to standard error, and lists its lines" (seed: u64, kib: u8) {
  modeled = model.random_volume(seed, each(Shape.all), Clock.now())
  options = "--free {kib % 64}K {each("", "--show-protected")}"
  plain = run(modeled.entries(), modeled.rules_text(), options)
  expect plain.err.is_empty()

  listed = run(modeled.entries(), modeled.rules_text(), "{options} --paths")
  expect listed.exit_code == plain.exit_code and listed.err == plain.out
  expect listed.out == read_rows(plain.out, modeled).map(row => "v/{row.name.path}\n").join("")
}

test "a line's reason tells of the other lines that it shares freed files with" (seed: u64) {
  modeled = model.random_volume(seed, each(Shape.all), Clock.now())
  ran = run(modeled.entries(), modeled.rules_text(), "--free 1G")
  rows = read_rows(ran.out, modeled)
  freed = model.files_freed_by(modeled.names.filter(name => rows.any(row => row.name.takes(name))))
  for row in rows {
    own = freed.filter(names => names.any(name => row.name.takes(name)))
    others = rows.filter(other => {
      other != row and own.any(names => names.any(name => other.name.takes(name)))
    })

    more = if others.size > 1 { " and more" } else { "" }
    expect row.text.contains("hard-linked") == not others.is_empty()
    expect others.is_empty() or others.any(other => {
      row.text.ends_with("hard-linked with v/{other.name.path}{more}, which must go too")
    })
  }
}

test "a plan has just the warnings that the model gives, in its order" (seed: u64) {
  modeled = model.random_volume(seed, each(Shape.all), Clock.now())
  ran = run(modeled.entries(), modeled.rules_text(), "--free 0")
  expect ran.exit_code == 0
  expect ran.warnings() == modeled.warnings()
}

test "freeing all that may go leaves the newest backup of each of the latest periods" (seed: u64) {
  modeled = model.random_volume(seed, :history, Clock.now())
  ran = run(modeled.entries(), modeled.rules_text(), "--free 1G")
  expect ran.exit_code == 1
  rows = read_rows(ran.out, modeled)
  for backup in modeled.history() {
    expect not rows.any(row => row.name.takes(backup) or backup.takes(row.name))
  }
}

test "a reason has the model's age, and its lines for newer ones and all or nothing" (seed: u64) {
  modeled = model.random_volume(seed, each(Shape.all), Clock.now())
  ran = run(modeled.entries(), modeled.rules_text(), "--free 1G")
  expect ran.exit_code == 1
  for row in read_rows(ran.out, modeled) {
    expect row.text.cut_text(", hard-linked").0.ends_with(" {modeled.age_text(row.name)}")
    if modeled.superseding_line(row.name) is some(line) {
      expect row.text.contains("newer ones are kept (line {line})")
    } else {
      expect not row.text.contains("newer ones")
    }

    if modeled.whole_line(row.name) is some(line) {
      expect row.text.contains("all or nothing (line {line})")
    } else {
      expect not row.text.contains("all or nothing")
    }
  }
}

// Returns the names that the text lists as protected, with all that's in them.
fn read_protected(printed: Str, modeled: Volume) -> List<Name> {
  (_, some(rest)) = printed.cut_text("\nProtected:\n") else return []
  paths = rest.cut_text("\n\n").0.lines().map(line => copy line.trim().cut(' ').0)
  tops = modeled.names.filter(name => paths.has("v/{name.path}"))
  modeled.names.filter(name => tops.any(top => top.takes(name)))
}

test "all that a plan protects is still protected once it's been carried out" (seed: u64) {
  modeled = model.random_volume(seed, each(Shape.all), Clock.now())
  options = "--free {each("1", "20K")} --show-protected --paths"

  // With a value for each name, any file may go first, and not just an old one.
  var rng = random.new(seed), rules_text = modeled.rules_text()
  for name in modeled.names { rules_text.add("\nvalue {1 + rng.below(1000)} /{name.path}") }

  var entries = modeled.entries(), protected = List<Name>()
  for _ in 0..4 {
    ran = run(entries, rules_text, options)
    expect ran.exit_code is 0 | 1
    now_protected = read_protected(ran.err, modeled)
    expect protected.filter(name => not now_protected.has(name)).map(name => name.path) == []
    protected = now_protected
    entries = carry_out(entries, ran.out)
  }
}
