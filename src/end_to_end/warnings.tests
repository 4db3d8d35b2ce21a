// The warnings about rules, and about what's left alone.
import ../main { run }
import ../samples { file }
import ./volumes { new_files, walk_of, with_links }

const names_link = "names a symbolic link, which isn't followed:"

test "there are warnings for a rule that matches nothing and for what's left alone" {
  var entries = walk_of([file("a\nb/")])
  entries[1].obstacle = :mount_point
  ran = run(entries, "keep leagl", "--free 0")
  expect ran.exit_code == 0
  expect ran.out.contains(
    "Nothing is proposed for removal.\n\nWarnings:\n  line 1 matches nothing: keep leagl\n"
      + "  $'v/a\\nb/' is left alone: something else is mounted on it\n"
  )
}

test "a misspelled choice gets a warning" {
  paths = "hr/a.pdf legal/a.pdf"
  ran = run(new_files(paths), `keep /{leagl,hr}`, "--free 4K")
  expect ran.exit_code == 0
  expect ran.out == """
    Plan for v. Nothing has been deleted.

         FREES  LOSS  PATH           REASON
       4.0 KiB  0.98  v/legal/a.pdf  default value, 0 days old

    Can't be freed:
       4.0 KiB  1 file, line 1: keep /\{leagl,hr}

    Warnings:
      line 1 matches nothing for /leagl: keep /\{leagl,hr}

    Target:    4.0 KiB (4,096 bytes)
    Frees:     4.0 KiB (4,096 bytes)
    Loss:      0.98 points, the least possible

    """
}

test "each choice that matches nothing is told once, in order, with its closing slash" {
  paths = "db/1.tar notes vm/disk"
  rules_text = "whole \{vm,notes,img,img}/\nkeep /gone\nkeep-newest 1 \{db,web}/*.\{tar,zip}"
  ran = run(new_files(paths), rules_text, "--free 12K")
  expect ran.exit_code == 1
  expect ran.out == """
    Plan for v. Nothing has been deleted.

         FREES  LOSS  PATH     REASON
       4.0 KiB  0.98  v/notes  default value, 0 days old
       4.0 KiB  0.98  v/vm/    all or nothing (line 1), 1 file, default value, newest 0 days old

    Can't be freed:
       4.0 KiB  1 file, line 3: keep-newest 1 \{db,web}/*.\{tar,zip}

    Warnings:
      line 1 matches nothing for notes/: whole \{vm,notes,img,img}/
      line 1 matches nothing for img/: whole \{vm,notes,img,img}/
      line 2 matches nothing: keep /gone
      line 3 matches nothing for db/*.zip: keep-newest 1 \{db,web}/*.\{tar,zip}
      line 3 matches nothing for web/*.tar: keep-newest 1 \{db,web}/*.\{tar,zip}
      line 3 matches nothing for web/*.zip: keep-newest 1 \{db,web}/*.\{tar,zip}

    Target:    12.0 KiB (12,288 bytes)
    Frees:     8.0 KiB (8,192 bytes)
    Loss:      1.96 points, the least possible
    Shortfall: 4.0 KiB (4,096 bytes). No more can be freed.

    """
}

test "there's one warning if no choice matches, and none for a value's choices" {
  paths = "a.log"
  ran = run(new_files(paths), "keep /\{legal,hr}\nvalue 1 *.\{log,bak}", "--free 4K")
  expect ran.exit_code == 0
  expect ran.out == """
    Plan for v. Nothing has been deleted.

         FREES  LOSS  PATH     REASON
       4.0 KiB  0.01  v/a.log  value 1 (line 2), 0 days old

    Warnings:
      line 1 matches nothing: keep /\{legal,hr}

    Target:    4.0 KiB (4,096 bytes)
    Frees:     4.0 KiB (4,096 bytes)
    Loss:      0.01 points, the least possible

    """
}

test "a choice counts even if another matches all that it does" {
  paths = "a.pdf b.log"
  ran = run(new_files(paths), `keep {*.pdf,a.*}`, "--free 4K")
  expect ran.exit_code == 0
  expect ran.out == """
    Plan for v. Nothing has been deleted.

         FREES  LOSS  PATH     REASON
       4.0 KiB  0.98  v/b.log  default value, 0 days old

    Can't be freed:
       4.0 KiB  1 file, line 1: keep \{*.pdf,a.*}

    Target:    4.0 KiB (4,096 bytes)
    Frees:     4.0 KiB (4,096 bytes)
    Loss:      0.98 points, the least possible

    """
}

test "a keep rule that names symbolic links tells of the first, and counts the rest" {
  entries = with_links(["b/link", "a/link", "a b/link", "a/file"])
  ran = run(entries, "keep b/link\nkeep link newer-than 0h\nkeep a/*", "--free 0")
  expect ran.exit_code == 0
  expect ran.warnings() == [
    "line 1 {names_link} v/b/link",
    "line 2 {names_link} 'v/a b/link' and 2 more",
    "line 3 {names_link} v/a/link",
  ]
}

test "a link gets no warning for being in a kept folder, or from another kind of rule" {
  rule = each("keep a", "keep-newest 1 a/*", "whole *", "value 1 link")
  ran = run(with_links(["a/link"]), rule, "--free 0")
  expect ran.exit_code == 0 and ran.warnings().is_empty()
}

test "each dated line tells of its outermost matches with no date, after its choices" {
  entries = with_links(["a/link", "a/x y/z", "b/20160101/z"])
  rules_text = "dated \{a,c}/*\ndated 'x y'\ndated z\ndated b/*\ndated gone"
  ran = run(entries, rules_text, "--free 0")
  expect ran.exit_code == 0
  expect ran.warnings() == [
    `line 1 matches nothing for c/*: dated {a,c}/*`,
    "line 1 finds no date in: v/a/link and 1 more",
    "line 2 finds no date in: 'v/a/x y/'",
    "line 5 matches nothing: dated gone",
  ]
}

test "a line's choices come before its link, and what's left alone comes last" {
  var entries = with_links(["a", "link"])
  entries[1].obstacle = :locked
  ran = run(entries, "keep '\{link,x y,\u{1b}}'\nvalue 1 \{a,x}\nkeep x", "--free 0")
  expect ran.exit_code == 0
  warnings = ran.warnings()
  [spaced, escaped, ..] = warnings else panic("too few warnings")
  expect spaced.starts_with("line 1 matches nothing for x y: keep '")
  expect escaped.starts_with("line 1 matches nothing for ") and not ran.out.has(0x1b)
  expect warnings[2..] == [
    "line 1 {names_link} v/link",
    "line 3 matches nothing: keep x",
    "v/a is left alone: it's immutable or append-only",
  ]
}
