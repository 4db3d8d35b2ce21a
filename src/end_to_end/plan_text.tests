// What a plan says: its lines, what can't be freed, and its totals.
import ../main { run }
import ../samples { file, link }
import ./volumes { mixed_rules, mixed_volume, walk_of }

test "a plan that reaches the target" {
  ran = run(mixed_volume(), mixed_rules, "--free 5M")
  expect ran.exit_code == 0
  expect ran.out == """
    Plan for v. Nothing has been deleted.

         FREES    LOSS  PATH                   REASON
       4.0 MiB  532.13  v/alpha/backups/1.tar  newer ones are kept (line 2), default value, 60 days old
       2.0 MiB    2.21  'v/scratch/old one'    value 1 (line 4), 270 days old

    Can't be freed:
       4.0 MiB  1 file, line 2: keep-newest 1 */backups/*
       1.0 MiB  1 file, line 1: keep legal
     512.0 KiB  1 file, hard-linked from somewhere that wasn't walked

    Target:    5.0 MiB (5,242,880 bytes)
    Frees:     6.0 MiB (6,291,456 bytes)
    Loss:      534.34 points, the least possible

    """
}

test "a plan that falls short" {
  ran = run(mixed_volume(), mixed_rules, "--free 1G")
  expect ran.exit_code == 1
  expect ran.out.ends_with(
    "Frees:     16.0 MiB (16,781,312 bytes)\nLoss:      2,327.55 points, the least possible\n"
      + "Shortfall: 1008.0 MiB (1,056,960,512 bytes). No more can be freed.\n"
  )
}

test "a shortfall doesn't speak for what couldn't be read" {
  var entries = walk_of([file("private/")])
  entries[1].obstacle = :unreadable
  ran = run(entries, "", "--free 1")
  expect ran.exit_code == 1
  expect ran.out.ends_with("Shortfall: 1 B. No more can be freed from what could be read.\n")
}

test "what's protected can be listed" {
  ran = run(mixed_volume(), mixed_rules, "--free 1 --show-protected")
  expect ran.exit_code == 0
  expect ran.out.contains(
    "\nProtected:\n  v/alpha/backups/2.tar  line 2: keep-newest 1 */backups/*\n"
      + "  v/legal/  line 1: keep legal\n\n"
  )
}

test "a line names what must go with it by its whole path, and says if there's more" {
  files = [link("a", 8, 1, 3), link("b", 8, 1, 3), link("c", 8, 1, 3)]
  ran = run(walk_of(files), "", "--free 1")
  expect ran.exit_code == 0
  expect ran.out.contains(", hard-linked with v/b and more, which must go too\n")
}

test "an empty file's space counts if it goes" {
  var entries = walk_of([file("reserved", 64)])
  entries[1].length = 0
  ran = run(entries, "", "--free 64K --paths")
  expect ran.exit_code == 0 and ran.out == "v/reserved\n"
}

test "a rule can't send control characters to the terminal" {
  rules_text = "keep 'a\u{1b}'\nkeep 'b\u{1b}'"
  ran = run(walk_of([file("a\u{1b}")]), rules_text, "--free 0 --show-protected")
  expect ran.exit_code == 0
  expect ran.out.contains("line 2 matches nothing") and not ran.out.has(0x1b)
}
