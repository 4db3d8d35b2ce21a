# Reviews

## 2027-01-06, at 6bf3e52
One bug. Nothing in the program was changed.

### Bug: an empty file can take the place of the only real backup
On ext4:

    mkdir -p v/db
    head -c 1M /dev/urandom > v/db/2026-01-01.sql; touch -d '2 days ago' v/db/2026-01-01.sql
    : > v/db/2026-01-02.sql    # A dump that failed.
    python3 -c "import os; os.setxattr('v/db/2026-01-02.sql', 'user.note', b'x' * 200)"
    echo 'keep-newest 1 db/*' > rules
    cleanup-plan v --free 500K --rules rules

**The right answer** is to propose nothing and exit with 1, as it does without the `setxattr` line. The
newer file is 0 bytes long. NOTES.md says that a match with no data doesn't count, and its rule 8 only
lets a match go for a newer real backup.

**What it did:** it proposed the only backup, with no warning, and exited with 0.

    1.0 MiB  193.19  v/db/2026-01-01.sql  newer ones are kept (line 1), default value, 2 days old

Nobody has to touch the empty file for this to happen. It's enough that its folder has a default ACL
with seven named users (six weren't enough here). It also happens if the file has space reserved by
`fallocate -n`, and under each of the four calendar rules with `dated`.

### For the owner to decide
Each of these was seen, could hurt a user, and may be meant. The first three aren't spelled out in
README.md or NOTES.md.

1. **Should a second `--rules` be refused?** With `--rules a --rules b`, only b is read. a said
   `keep legal`, and w/legal/deed was proposed, with no warning and exit code 0.
2. **Should a `keep` warn of a link where it expects a folder?** With p1/data a folder and p2/data a link
   to ../disk, `keep */data/` and `keep */data/**` both propose what's in disk with no warning.
   `keep */data` does warn.
3. **Should the rules file be protected?** If it's in the folder, it's proposed like any other file.
4. **Should these still take a real backup's place?** Under `keep-newest 1 db/*`, each had the last
   good backup proposed:
   - A folder that holds only dump.tar.part, since only a match's own name is looked at. NOTES.md's
     rule 8 reads as if it ruled that out.
   - A newer 1.log, or rsync's half-written .2.tar.Ab12Cd.
   - An old backup folder to which a checksum was added later.
   - Another project's backup in the same folder.
5. **Should a list that's cut short be made harmless?** One ended in `q/data/`, which held a protected
   file. It exits with 3, but the ticket's `xargs` line doesn't look at that, and would remove the folder.
6. **Should a `keep` that misses stop the plan?** `keep /leagl` only warns, and legal's files are
   proposed. So is the target of a kept link. `keep 'Photos [2019]'` doesn't even warn if there's a
   folder `Photos 2`, which it keeps in its place.
7. **Is the search close enough for many linked snapshots?** With 60 of them, the worst of 120 plans
   lost 18% more than removing the best run of neighbors would. It did say "the least found". With 365,
   the floor was under 40% of the loss, which tells the operator little.

The two limits of `dated` that the ticket accepts are as README.md gives them. A file that's still open
is promised like any other, as it says too.

### What else was tried, with no bug found
- About 6,000 random real trees, with hard links, symbolic links, ties, future dates and every kind of
  rule, against a separate model that tries every set. What's protected, the bytes, the least loss, the
  exit code and the text under `--paths` all agreed.
- About 65 odd rule lines, odd sizes and names, rules from a pipe, a folder named through a link or `..`,
  and closed outputs. If the folder is named `s/a/..` and a is proposed, `rm` can't find the later paths.
- 400 runs while folders were swapped for links to the outside and files were replaced. No list had
  anything protected or outside.
- 730,000 names in 365 linked snapshots took about 4 seconds, and 300,000 plain files took 2.
- Two plans for 150 MiB of small files with ACLs were carried out, and each freed just that.

Not tried: real mounts, reflinks, other file systems and other users.
