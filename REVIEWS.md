# Reviews

## 2027-01-06, at 6bf3e52
One bug. Nothing in the program was changed.

### Bug: an empty file can take the place of the only real backup
On ext4:

    mkdir -p v/db
    head -c 1M /dev/urandom > v/db/2026-01-01.sql; touch -d '2 days ago' v/db/2026-01-01.sql
    : > v/db/2026-01-02.sql    # A dump that failed.
    python3 -c "import os; os.setxattr('v/db/2026-01-02.sql', 'user.note', b'x' * 200)"
    echo 'keep-newest 1 db/*' > rules
    cleanup-plan v --free 500K --rules rules

**The right answer** is to propose nothing and exit with 1, as it does without the `setxattr` line. The
newer file is 0 bytes long. NOTES.md says that a match with no data doesn't count, and its rule 8 only
lets a match go for a newer real backup.

**What it did:** it proposed the only backup, with no warning, and exited with 0.

    1.0 MiB  193.19  v/db/2026-01-01.sql  newer ones are kept (line 1), default value, 2 days old

Nobody has to touch the empty file for this to happen. It's enough that its folder has a default ACL
with seven named users (six weren't enough here). It also happens if the file has space reserved by
`fallocate -n`, and under each of the four calendar rules with `dated`.

### For the owner to decide
Each of these was seen, could hurt a user, and may be meant. The first three aren't spelled out in
README.md or NOTES.md.

1. **Should a second `--rules` be refused?** With `--rules a --rules b`, only b is read. a said
   `keep legal`, and w/legal/deed was proposed, with no warning and exit code 0.
2. **Should a `keep` warn of a link where it expects a folder?** With p1/data a folder and p2/data a link
   to ../disk, `keep */data/` and `keep */data/**` both propose what's in disk with no warning.
   `keep */data` does warn.
3. **Should the rules file be protected?** If it's in the folder, it's proposed like any other file.
4. **Should these still take a real backup's place?** Under `keep-newest 1 db/*`, each had the last
   good backup proposed:
   - A folder that holds only dump.tar.part, since only a match's own name is looked at. NOTES.md's
     rule 8 reads as if it ruled that out.
   - A newer 1.log, or rsync's half-written .2.tar.Ab12Cd.
   - An old backup folder to which a checksum was added later.
   - Another project's backup in the same folder.
5. **Should a list that's cut short be made harmless?** One ended in `q/data/`, which held a protected
   file. It exits with 3, but the ticket's `xargs` line doesn't look at that, and would remove the folder.
6. **Should a `keep` that misses stop the plan?** `keep /leagl` only warns, and legal's files are
   proposed. So is the target of a kept link. `keep 'Photos [2019]'` doesn't even warn if there's a
   folder `Photos 2`, which it keeps in its place.
7. **Is the search close enough for many linked snapshots?** With 60 of them, the worst of 120 plans
   lost 18% more than removing the best run of neighbors would. It did say "the least found". With 365,
   the floor was under 40% of the loss, which tells the operator little.

The two limits of `dated` that the ticket accepts are as README.md gives them. A file that's still open
is promised like any other, as it says too.

### What else was tried, with no bug found
- About 6,000 random real trees, with hard links, symbolic links, ties, future dates and every kind of
  rule, against a separate model that tries every set. What's protected, the bytes, the least loss, the
  exit code and the text under `--paths` all agreed.
- About 65 odd rule lines, odd sizes and names, rules from a pipe, a folder named through a link or `..`,
  and closed outputs. If the folder is named `s/a/..` and a is proposed, `rm` can't find the later paths.
- 400 runs while folders were swapped for links to the outside and files were replaced. No list had
  anything protected or outside.
- 730,000 names in 365 linked snapshots took about 4 seconds, and 300,000 plain files took 2.
- Two plans for 150 MiB of small files with ACLs were carried out, and each freed just that.

Not tried: real mounts, reflinks, other file systems and other users.

## 2027-01-06, at 1132389
A second review, of what the first didn't try. Two more bugs. Nothing in the program was changed, so
the bug above is still there.

### Bug: what one plan leaves of a backup takes a whole backup's place in the next
Three nightly backups each begin before midnight and end after it:

    put() { mkdir -p "v/db/${1%/*}"; head -c "$2" /dev/urandom > "v/db/$1"; touch -d "$3 UTC" "v/db/$1"; }
    put 01-30/schema 4K '2026-01-30 23:50'; put 01-30/data 1M '2026-01-31 00:20'
    put 01-31/schema 4K '2026-01-31 23:50'; put 01-31/data 1M '2026-02-01 00:20'
    put 02-01/schema 4K '2026-02-01 23:50'; put 02-01/data 1M '2026-02-02 00:20'
    echo 'keep-monthly 12 db/*' > rules
    for run in 1 2; do
      cleanup-plan v --free 1M --rules rules --show-protected --paths > list
      xargs -r -d '\n' rm -r -- < list
    done

**The right answer** is that v/db/01-30/ is still whole after both runs. It's January's backup, and the
first plan lists it as protected. The rules are the same, no backup has been added, and nothing has
touched the volume but the program's own plan. Asked for 2M at once, it keeps that folder and shows a
shortfall.

**What it did:** the first plan took v/db/01-31/data and left its schema. The second protected that
4 KiB remnant as January's backup, and proposed the real one's data. Both exited with 0 and gave no
warning, and January was left with two schemas and no data.

    1.0 MiB  108.11  v/db/01-30/data  newer ones are kept (line 1), default value, 340 days old

I also carried out five plans in a row on 100 random histories of 44 nightly folders, under daily,
weekly and monthly rules. Each folder's files were less than a day apart. In 16, a file that was
protected at the start was lost, and as many with `dated db/*/*`. None was with `whole db/*`, with
`dated db/*`, or under `keep-newest` alone.

### Bug: one linked snapshot can make a plan lose 51 times what it needs to

    mkdir -p v/work
    for i in $(seq 30); do fallocate -l 1M v/work/$i.log; done
    fallocate -l 1G v/work/disk.img
    cp -al v/work v/snap
    echo 'whole snap' > rules
    cleanup-plan v --free 20M --rules rules

**The right answer** is v/snap/ and 20 of the logs, which frees 20 MiB for 4,009.97 points. SPEC.md asks
for the least loss, and the program finds this plan itself if `keep work/disk.img` is added.

**What it did:** it proposed v/snap/ and v/work/disk.img, and none of the logs in v/work.

    Target:    20.0 MiB (20,971,520 bytes)
    Frees:     1.0 GiB (1,073,745,920 bytes)
    Loss:      204,807.04 points, the least found; no plan can lose under 4,000.00

It does say "the least found", so NOTES.md's rule 7 holds. I still count it, since no owner would give
up the disk image here, and README.md only leads one to expect doubt with "more than about 20
snapshots" or many like files. This is one snapshot of 31 files. It takes logs for 16M, and the image
for 17M. Random package stores of 30 to 1,000 files, linked into two to eight `whole` folders, show the
same: at least 15 of 420 plans lost over three times what another plan would, and the worst 14 times.

### For the owner to decide
Each of these was seen, with no warning, and may be meant. The numbers go on from the list above.

8. **Should the parts of a split archive stay together?** Under `keep-newest 1 db/*`, the newest
   backup's .tar.002 was kept, and its .tar.001 was proposed along with the older backup. That leaves
   nothing to restore from.
9. **Should a symbolic link's time make a backup the newest?** After a link was made in the old backup
   db/1, `keep-newest 1 db/*` proposed the data in db/2, though NOTES.md says that a link has no data.
10. **Should `dated` warn of a time that it doesn't read?** `2026-10-25_2300.tar` counts as midnight, so
    it was proposed while `2026-10-25_010000.tar` was kept. An offset is dropped too, so when the clocks
    go back, `T02:10:00+01:00` is proposed and the earlier `T02:30:00+02:00` is kept.
11. **Should a class match letters outside ASCII?** `keep /[[:upper:]]*` kept Anna and proposed what's in
    Émile. README.md doesn't mention classes, but they're accepted, and bash's take in such letters.
12. **Should `whole` warn of a link to a folder?** With vms/x a folder and vms/y a link to ../disk/vm,
    `whole vms/*` proposed one of disk/vm's two files.

### What else was tried, with no bug found
- 360 plans for 30 to 40,000 files with no hard links, against an exact knapsack. Each was within 0.01%
  of the least loss, and every floor and "the least possible" was true. So were the package stores'
  floors, as far as the best plans that I found can show.
- 4,000 random patterns with odd sets, classes, escapes and braces, on odd names, against bash. About a
  tenth were refused, as `{1..3}` is. The rest differed only where they had `[[:alpha:]]`, `[[=a=]]` or
  `[{,}]`.
- Every byte in the folder's own name. Only a line feed is refused, as README.md says.
- Folders 5,000 deep, and paths too long for the kernel, which are left alone with a warning. Also named
  pipes, a folder that can be listed but not entered, and times in 1902, around 1970 and in 2400.
- Eight million names with long paths took 36 seconds and 3.6 GB. 150,000 files linked into three
  snapshots, a chain of 50,000 linked folders, and 1,500 projects of 14 snapshots each took under 3.

Still not tried: real mounts, reflinks, other file systems and other users.
