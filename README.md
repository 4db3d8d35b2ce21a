# cleanup-plan

This program is for a storage operator whose volume is nearly full. You give it a folder, the amount of
space that you want back and your retention rules. It works out which files and folders to give up
with the least loss, and prints a plan with a reason beside each one. It never deletes anything.

## Making a plan
You need Linux, glibc, a C compiler and Stet. Run `stet build` in this folder. That writes the program
as tmp/main, which needs tmp/main.foreign beside it.

These commands make a small volume and a rules file, and then ask how to free 5 MiB. The rules keep each
project's newest backup, and say that old scratch files are worth little.

```sh
mkdir -p tmp/volume/alpha/backups tmp/volume/scratch
make_file() { head -c "$2" /dev/urandom > "tmp/volume/$1"; touch -d "$3 days ago" "tmp/volume/$1"; }
make_file alpha/backups/1.tar 4M 60; make_file alpha/backups/2.tar 4M 2
make_file scratch/old 2M 90; make_file scratch/new 2M 1
printf 'keep-newest 1 */backups/*\nvalue 1 scratch older-than 30d\n' > tmp/rules
tmp/main tmp/volume --free 5M --rules tmp/rules
```

```text
Plan for tmp/volume. Nothing has been deleted.

     FREES    LOSS  PATH                            REASON
   4.0 MiB  532.13  tmp/volume/alpha/backups/1.tar  newer ones are kept (line 1), default value, 60 days old
   2.0 MiB    2.51  tmp/volume/scratch/old          value 1 (line 2), 90 days old

Can't be freed:
   4.0 MiB  1 file, line 1: keep-newest 1 */backups/*

Target:    5.0 MiB (5,242,880 bytes)
Frees:     6.0 MiB (6,291,456 bytes)
Loss:      534.64 points, the least possible
```

`--free` is the space to win back, in powers of 1,024, and `--rules` names the rules file. A second
`--free` or `--rules` is refused, so all the rules go in one file. There are also two switches, which do
no harm if they're repeated. `--show-protected` lists what the rules protect, and `--paths` lists the
plan's paths for a script.

| Exit code | Meaning |
|-|-|
| 0 | The plan reaches the target. |
| 1 | The rules don't allow that much, and the plan shows the shortfall. |
| 2 | There's no plan, or `--paths` can't list it. Standard error says why. |
| 3 | Some of the output was lost. |
| 101 | The walk's process was killed, so there's no plan. |

A million files take about 5 seconds and 600 MB, and each hundred rules or choices adds a few seconds.

## Carrying a plan out
With `--paths`, the same plan's usual text goes to standard error, and standard output has only its
paths. This saves them for the volume above, and notes the exit code.

```sh
tmp/main tmp/volume --free 5M --rules tmp/rules --paths > tmp/list
code=$?
```

**Read the plan first.** If you agree with it, this removes what's listed, provided that the plan reached
its target.

```sh
if [ "$code" = 0 ]; then xargs -r -d '\n' rm -r -- < tmp/list; fi
```

**Always check the exit code.** After 0 or 1 the list is whole, though it's empty if nothing is proposed.
After 2 it's empty. After 3 it was cut short, or was held back because the plan's text was lost. A list
that was cut short, as on a full disk, can end in the middle of a path, and what's left of that path may
name a folder that has to stay. So on a real volume, write the list somewhere else.

The list has the path of each of the plan's lines, in order, one on each line. A path begins with the
folder, and a folder's ends with a slash. It's written byte for byte, with no quotes or escapes, even if
it isn't UTF-8. So there's no list if one of those paths has a line feed. Rename it or `keep` it, and run
again. A `?` in a pattern matches a line feed. Such a name does no harm if it stays, or if it's inside a
listed folder.

## Rules
Each rule has a line, and `#` begins a comment. The files and folders that a rule's pattern names are its
matches, and a rule that matches a folder covers all that's in it.

| Rule | Meaning |
|-|-|
| `keep PATTERN [newer-than AGE]` | Never propose it, or a folder that it's in. |
| `keep-newest COUNT PATTERN` | In each folder, keep the newest COUNT backups. |
| `keep-daily COUNT PATTERN` | In each folder, keep the newest backup of each of the latest COUNT days that have one. `keep-weekly`, `keep-monthly` and `keep-yearly` do the same for their periods. These four are the calendar rules. |
| `dated PATTERN` | Take each match's time from its name. |
| `whole PATTERN` | Make each matching folder all or nothing, so that it goes whole or stays whole. |
| `value NUMBER PATTERN [older-than AGE]` | Say what it's worth, from 1 to 1000. The default is 100, and the last line that applies wins. |

A pattern with no slash before its end, such as `*.pdf` or `tmp/`, matches names at any depth. Any
other starts at the top of the folder, as `/legal` and `*/backups/*` do. A closing slash matches only
folders. `*`, `?`, `[a-z]`, `{a,b}` and `**` work as in bash, and match hidden names too. Braces are
expanded first. For `keep-newest`, `backups/**` doesn't make the folder itself one of the backups.

Put single quotes around a pattern that has a space or a backslash. Quotes don't turn wildcards off,
so the folder `Photos [2019]` is `'Photos \[2019\]'`. An age is written as `12h`, `30d`, `2w` or `1y`.

### What counts as a backup
`keep-newest` and the calendar rules agree on this. A match is a backup if all of these are true:
- It's a plain file with data, or a folder with at least one such file in it. A file has data if its length
  isn't 0 and it takes up disk space. Reserved space or extended attributes don't give an empty file
  data, though they count as freed if it goes. A symbolic link has no data.
- No name from the match down to that file ends in `.md5`, `.sha1`, `.sha256`, `.sha512`, `.sig`, `.part`,
  `.partial` or `.tmp`, in lower case. Names above the match don't matter.
- It isn't dated in the future, and isn't a `dated` match with no date.

Any other match takes none of a rule's COUNT places, and is kept unless enough newer backups are.

**That doesn't make a backup one that you can restore from.** A log, a `2.tar.asc` or a half-written
`3.tar` counts, and can take the only place. If those are in the same folder, name just the backups, as
in `*/backups/*.tar`.

### Keeping the newest
Without `dated`, the rules go by the times of files. A folder is as new as the newest file in it,
whatever its name or its own time. Matches with the same time count as one, and so do snapshots with the
same newest file.

### Keeping a history
These rules keep a week of daily backups, and fewer as they get older.

    dated db/*
    keep-daily 7 db/*
    keep-weekly 4 db/*
    keep-monthly 12 db/*
    keep-yearly 5 db/*

The calendar rules work with or without `dated`. Their periods are in UTC, and a week runs from Monday to
Sunday, even across New Year. A period with no backup uses up nothing. A rule keeps any match, backup or
not, unless its folder has a newer backup in the same period, or backups in COUNT later periods. So
matches with the same time stay together, and a kept backup keeps a checksum of the same date and time.

Each line counts on its own, so one backup can be the daily, the weekly and the monthly one. What's
kept is shown under the first line that keeps it, and a reason gives the last line that let it go.

A folder that a calendar rule matches is all or nothing, just as if `whole` named it, so if anything in
it is protected, it all stays. Its reason's "all or nothing" gives a `whole` line if one names it, and
otherwise the calendar rule's. `keep-newest` alone lets part of a folder go.

### Dates in names
With `dated`, a match and all that's in it count as modified at the date in the match's own name, for
every rule and for the loss, wherever the line stands. A reason then says `dated 2016-01-05` in place
of an age. `keep … newer-than` protects both what's new by its name and what's new by its files.

- A date is `YYYY-MM-DD` or `YYYYMMDD`, and has to be a real day from 1970 to 2099.
- A real time of day may follow, directly or after one `T`, `_` or `-`, as `HHMMSS`, `HH:MM:SS` or
  `HH-MM-SS`.
- No digit may touch either end, so `201601051200` has no date.
- The first date in the name counts, with its time if that fits, and otherwise at midnight. All is in
  UTC.
- Of nested matches, even of different `dated` lines, only the outermost counts.
- A match with no date keeps its files' times, and is protected with all that's in it.

## Warnings
A rule that matches nothing only warns, so that volumes can share their rules. Warnings don't change
the plan or the exit code, so read them before you act on a plan. Those about rules come first, in
line order, and then those about what's left alone. They look like this.

    line 1 matches nothing for /leagl: keep /{leagl,hr}
    line 2 matches nothing: keep /gone
    line 3 names a symbolic link, which isn't followed: v/app/current
    line 4 finds no date in: v/db/latest.tar and 2 more

Every rule but `value` gets a warning for each choice in its braces that would match nothing as a rule
of its own, unless the whole rule matches nothing. They come in the order that bash expands them,
before any about a link or a date, and a repeated choice is told once.

Keeping a symbolic link doesn't keep its target, which needs a rule of its own. So a `keep` whose
pattern itself matches a link gets a warning, whatever the link's age. If there are several, it names
the first in byte order and counts the rest. A link that's merely inside a matched folder gets none.
A `dated` line gets one warning of the same kind for its outermost matches that have no date.

## Loss
A point is the loss of one very old MiB of value 1. New data counts double, and data that's 30 days
old one and a half times. Each name that goes also counts as a KiB. A hard-linked file's data is lost
once, with its last name, and is worth what its most valued name is.

The search has a fixed budget. The plan says "the least possible" when nothing better exists. If it
can't be sure, as when hard links tie more than about 20 files and snapshots together or many files are
worth the same, it gives a floor that no plan can get under.

## Limits
- The plan is for the tree as it was walked. A file that's still open, or whose blocks are shared with
  a reflink or a file system's snapshot, may free less.
- The walk is sandboxed and has none of root's special rights. Run it as a user who owns the files or
  is in their group. What it can't read is left alone, with a warning. Even root can't see into other
  users' private folders.
- The sandbox won't open `/`, your home folder or a folder above it, or anything in /dev, /proc or
  /sys, so there's no plan for those. Nor is there one if the folder's name, as you give it, has a line
  feed.
- A rules file inside the folder needs a `keep` of its own.
- `whole`, `keep */data/` and `keep */data/**` pass over a link to a folder, and may give no warning.
- Classes such as `[[:upper:]]` match only ASCII.
- Without `dated`, the backup that was made last can be proposed. Editing a file in an old backup folder,
  or adding a checksum or a symbolic link to it, can make that one the newest. And a new snapshot looks
  older than the last if its source's newest file was deleted in between.
- A split archive's parts are separate backups, unless they share a time, as under `dated`, or are
  inside one matched folder.
- `dated` reads neither an offset nor a time without seconds. So `2026-10-25_2300.tar` counts as made at
  midnight.
- A checksum named with only a date counts as made at midnight too. So `2016-01-05.sha256` can be proposed
  while its backup, `2016-01-05_120000.tar`, is kept.
- A folder can be a backup though its data is a `dated` match with no date. With `dated db/*/*` and
  `keep-newest 1 db/*`, the folder db/b is as new as its file db/b/latest.tar, and can take the only
  place from db/a.

## What's proved and what's only tested
`stet prove --thorough` checks the proofs, and `stet test --thorough --scripts` runs the tests. The main
promise is `Survey.bears_out`, in src/survey.stet. src/policy.stet says what the rules mean, and
src/promises.stet says which backups are left afterward.

The proofs go by what the walk reports, so they can't protect a file that it misses. They also take as
given which paths each pattern matches, which date each name has and which period each time is in.
They cover the plan and the list for `--paths`, but not the plan's printed text.

### Proved
- The plan is made from a walk of the folder that it names, and from all of the rules that were read.
- No path leads out of the folder or through a symbolic link, whatever the walk reports.
- The tree has each reported entry once, with its kind, its time and whether it's empty, and nothing
  else. Hard links are one file, of the size and link count reported. If they disagree, they're left
  alone.
- What's protected is just what the rules protect, and what the walk has to leave alone. What's all or
  nothing is just the folders that `whole` or a calendar rule matches. That covers ages, nested
  folders, `dated`, `keep-newest` and the calendar rules.
- `keep-newest` and the calendar rules only let a match go if they keep a newer
  [backup](#what-counts-as-a-backup) in that folder.
- After any removal that keeps the rules, each of a rule's latest COUNT periods that had a backup still
  has its newest one, whole.
- An outermost `dated` match with no date stays whole, and never takes a backup's place.
- A warning about the rules is picked out in just four cases. A rule matches nothing, a choice in braces
  matches nothing while others do (except in a `value`), a `keep` names a symbolic link, or an outermost
  `dated` match has no date.
- The space promised counts each file once, and only if all of its links are in the folder and all go.
  The shortfall is the rest of the target.
- No line's path is repeated or inside another's. Removing those paths takes just what the plan
  counted on, and the lines' bytes, before rounding, add up to the total.
- The same tree, rules, time and target give the same plan, with or without `--paths`. The list and
  the text are made from that one plan.
- The list has just the paths of the plan's lines, in order, one on each line. It's refused if one of
  those has a line feed, and for no other name.

The compiler and the sandbox also see to it that the program can only read files.

### Checked on every run
Each plan goes through a check that's proved to follow the rules, and a plan that fails it isn't printed.
- Nothing protected goes, even as part of a larger folder.
- An all-or-nothing folder goes whole or stays whole.
- There's a shortfall only if no removal that the rules allow would free more.

### Only tested
- Tests show that the folder, the rules file and the target are the ones on the command line, that
  `--paths` changes none of them, and that a second `--rules` or `--free` is refused.
- Reading the rules, listing a pattern's choices and matching a path are tested on examples, and random
  patterns are compared with bash.
- The date that's found in a name is compared with a slow model, and tests try where each period begins.
  One thins out years of real files, and compares what's left with Python's calendar.
- Each field that the walk reports is compared with `lstat`. Mount points are tried on those already in
  /dev, and bind mounts and other devices only by staging the kernel's answers. Immutable and append-only
  files are staged too, and are locked for real if the user is allowed to. If strace is installed, each
  system call is failed in turn, and the walk has to own up to what it misses.
- Four plans in a row are carried out on random volumes, to see that what a plan protects is still
  protected afterward.
- Tests show that a sound report from the walk is accepted, and that the search's plan passes its check.
- Values and losses are only tested. On small trees every set is tried, to see that the loss is the
  least, or that the floor is true. On random stores of up to 100 files in four snapshots, a plan is
  tested to lose at most twice the least.
- The exit code and the printed text are only tested. That includes the reasons, the warnings with their
  order and counts, the quoting, and which line a file's space is on. The plans for random volumes are
  read against a slow model, bash reads the paths, and one test carries plans out on real folders and
  measures what they free.
- Tests show that `--paths` does print its list, with nothing else on standard output and the same text
  on standard error. Real lists are given to `xargs` and `rm`, with every byte that a listed name can have.
