# cleanup-plan

Works out which files and folders to give up to free some space, with the least loss and within your
retention rules. It prints a plan and deletes nothing. It needs Linux, glibc and a C compiler.

    stet build

That writes tmp/main, which needs tmp/main.foreign beside it. To try it:

    mkdir -p tmp/volume/alpha/backups tmp/volume/scratch
    make_file() { head -c "$2" /dev/urandom > "tmp/volume/$1"; touch -d "$3 days ago" "tmp/volume/$1"; }
    make_file alpha/backups/1.tar 4M 60; make_file alpha/backups/2.tar 4M 2
    make_file scratch/old 2M 90; make_file scratch/new 2M 1
    printf 'keep-newest 1 */backups/*\nvalue 1 scratch older-than 30d\n' > tmp/rules
    tmp/main tmp/volume --free 5M --rules tmp/rules

```text
Plan for tmp/volume. Nothing has been deleted.

     FREES    LOSS  PATH                            REASON
   4.0 MiB  532.13  tmp/volume/alpha/backups/1.tar  newer ones are kept (line 1), default value, 60 days old
   2.0 MiB    2.51  tmp/volume/scratch/old          value 1 (line 2), 90 days old

Can't be freed:
   4.0 MiB  1 file, line 1: keep-newest 1 */backups/*

Target:    5.0 MiB (5,242,880 bytes)
Frees:     6.0 MiB (6,291,456 bytes)
Loss:      534.64 points, the least possible
```

`--free` is the space to win back, in powers of 1,024. `--show-protected` also lists what the rules
protect. It exits with 0 if the plan reaches the target, 1 if there's a shortfall, 2 if it can't make
a plan, and 3 if its output was lost. A million files take about 5 seconds and 600 MB.

## Rules
Each rule has a line, and `#` begins a comment. A rule that names a folder covers all that's in it.

| Rule | Meaning |
|-|-|
| `keep PATTERN [newer-than AGE]` | Never propose it, or a folder that it's in. |
| `keep-newest COUNT PATTERN` | In each folder, keep the newest COUNT matches. They may be files or folders. |
| `whole PATTERN` | Each matching folder goes whole or stays whole. |
| `value NUMBER PATTERN [older-than AGE]` | What it's worth, from 1 to 1000. The default is 100, and the last line that applies wins. |

A pattern with no slash, such as `*.pdf`, matches names at any depth. Any other starts at the top of
the folder, as `/legal` and `*/backups/*` do. A closing slash matches only folders. `*`, `?`, `[a-z]`,
`{a,b}` and `**` work as in a shell, and match hidden names too. Put single quotes around a pattern
that has a space or a backslash. An age is written as `12h`, `30d`, `2w` or `1y`.

## Loss
A point is the loss of one very old MiB of value 1. New data counts double, and data that's 30 days
old one and a half times. Each name that goes also counts as a KiB. A hard-linked file's data is lost
once, with its last name, and is worth what its most valued name is.

The search has a fixed budget. The plan says "the least possible" when nothing better exists. If it
can't be sure, as when more than about 20 snapshots share hard links, it gives a floor that no plan
can get under.

## What it can't see
- The plan is for the tree as it was walked. A file that's still open, or whose blocks are shared with
  a reflink or a file system's snapshot, may free less.
- The walk is sandboxed and has none of root's special rights. Run it as a user who owns the files or
  is in their group. What it can't read is left alone, with a warning.

## How far it's checked
**Proved,** whatever the C code reports:
- No path in the tree leads out of the folder, or through something reported as a symbolic link.
- The space promised is the sum over the files whose links are all in the folder and all go, with
  each file counted once. The shortfall is the rest of the target.

**Checked on every run,** by a check that's proved right. A plan that fails it isn't printed.
- Nothing marked as protected goes, even as part of a larger folder.
- A folder marked as all or nothing goes whole or stays whole.
- There's a shortfall only if no removal that those marks allow would free more.

**Enforced by the compiler and the sandbox:** the program can only read files.

**Only tested:**
- Reading the rules, and working out from them what to mark.
- The walk, and telling from its report which names are one file and how large that is.
- That the loss is the least, or the floor is true, against trying every set on small trees.
- The printed text. One test carries plans out on real folders and measures what they free.

Finding immutable files was only tried by hand. Finding mount points hasn't been tried on a real mount.
