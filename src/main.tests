// These run the real main, with a walk that reports what each test chooses.
import system { FakeDisk, FakeEnv, FakeLog, FakeStdout }
import ./samples { entries_of, file, link }
import ./walk { Entry }

with Env = FakeEnv { trusts_arguments: true },
  Fs, Disk = FakeDisk.new(),
  Log = FakeLog.new(),
  Stdout, Console = FakeStdout.new()

fn volume() -> List<Entry> {
  var entries = entries_of([
    file("alpha/backups/1.tar", 4096, 60),
    file("alpha/backups/2.tar", 4096, 30),
    file("legal/deed.pdf", 1024, 900),
    file("scratch/new", 2048, 1),
    file("scratch/old one", 2048, 270),
    file("vm/disk", 8192, 10),
    file("vm/notes", 4, 10),
    link("shared", 512, 1, 2),
  ])

  for edit entry in entries {
    entry.modified_seconds += Clock.now().seconds() - samples.now_seconds
  }

  entries
}

const policy = "keep legal\nkeep-newest 1 */backups/*\nwhole vm\nvalue 1 scratch older-than 30d\n"

// With no entries, the walk isn't expected.
fn run(entries: [Entry], rules_text: Str, arguments: Str) -> u8 {
  Fs.files["rules"] = rules_text.bytes
  Env.arguments = "volume --rules rules {arguments}".words().map(word => copy word)
  if not entries.is_empty() { Walk.entries.answer_next(entries) }
  main()
}

test "a plan that reaches the target" {
  expect run(volume(), policy, "--free 5M") == 0
  expect Stdout.out.utf8_lossy() == """
    Plan for volume. Nothing has been deleted.

         FREES    LOSS  PATH                        REASON
       4.0 MiB  532.13  volume/alpha/backups/1.tar  newer ones are kept (line 2), default value, 60 days old
       2.0 MiB    2.21  'volume/scratch/old one'    value 1 (line 4), 270 days old

    Can't be freed:
       4.0 MiB  1 file, line 2: keep-newest 1 */backups/*
       1.0 MiB  1 file, line 1: keep legal
     512.0 KiB  1 file, hard-linked from somewhere that wasn't walked

    Target:    5.0 MiB (5,242,880 bytes)
    Frees:     6.0 MiB (6,291,456 bytes)
    Loss:      534.34 points, the least possible

    """
}

test "a plan that falls short" {
  expect run(volume(), policy, "--free 1G") == 1
  expect Stdout.out.utf8_lossy().ends_with(
    "Frees:     16.0 MiB (16,781,312 bytes)\nLoss:      2,327.55 points, the least possible\n"
      + "Shortfall: 1008.0 MiB (1,056,960,512 bytes). No more can be freed.\n"
  )
}

test "a shortfall doesn't speak for what couldn't be read" {
  var entries = entries_of([file("private/")])
  entries[1].obstacle = :unreadable
  expect run(entries, "", "--free 1") == 1
  expect Stdout.out.ends_with("Shortfall: 1 B. No more can be freed from what could be read.\n")
}

test "what's protected can be listed" {
  expect run(volume(), policy, "--free 1 --show-protected") == 0
  expect Stdout.out.utf8_lossy().contains(
    "\nProtected:\n  volume/alpha/backups/2.tar  line 2: keep-newest 1 */backups/*\n"
      + "  volume/legal/  line 1: keep legal\n\n"
  )
}

test "there are warnings for a rule that matches nothing and for what's left alone" {
  var entries = entries_of([file("a\nb/")])
  entries[1].obstacle = :mount_point
  expect run(entries, "keep leagl", "--free 0") == 0
  expect Stdout.out.utf8_lossy().contains(
    "Nothing is proposed for removal.\n\nWarnings:\n  line 1 matches nothing: keep leagl\n"
      + "  $'volume/a\\nb/' is left alone: something else is mounted on it\n"
  )
}

test "there's no plan if the walk reports a path outside the folder" {
  stray = Entry { path: "volume/./../etc".bytes, kind: :file, blocks: 8 }
  expect run(volume() + [stray], policy, "--free 1") == 2 and Stdout.out.is_empty()
  expect Log.lines == [`cleanup-plan: "volume/./../etc" is outside the folder`]
}

test "there's no plan if a rule is wrong" {
  expect run([], "keep a\nwhole", "--free 1") == 2 and Stdout.out.is_empty()
  expect Log.lines == [`cleanup-plan: "rules": line 2: expected whole PATTERN`]
}

test "the target has to be a size" {
  expect run([], policy, each("", "--free lots", "--free -1", "--free 65P")) == 2
  expect Stdout.out.is_empty()
}
