# Notes

## Open questions about the spec
- **Should the walk have root's rights?** It's sandboxed, so the kernel keeps it from changing
  anything. But there's then no plan for /, or for a folder that has the user's home in it, as /home
  may. Even root can't see into other users' private folders, or walk anything in /dev, /proc or /sys.
  `foreign src/walk trusted` in package.stet would lift the sandbox, and the proofs would then depend
  on the C code behaving.
- **Which backup is the newest?** The one with the latest modified file in it. Names and folders' own
  times aren't used, so the real newest can be proposed: editing a file in an old backup makes that the
  newest, and a new snapshot looks older than the last if its source's newest file was deleted in
  between. Snapshots with the same newest file are all kept. Also keeping the newest by name, or by
  the folder's own time, would be safer and would free less.
- **What if part of a backup can't be seen?** If it has something unreadable in it, or a folder that's
  locked or mounted on, it may be newer than it looks. `keep-newest` then keeps all of it, however old
  the rest is, so backups that each have a private folder are never proposed. A backup that's a locked
  folder takes no place, so older ones are kept too. The walk could enter those, to date them.
- **Should a rule that protects nothing stop the plan?** A misspelled `keep` only gets a warning, and
  the exit code is still 0. Refusing it would also refuse rules shared between volumes.
- **What is "least loss" on a large tree?** The problem is NP-hard. The search has a fixed budget,
  and a plan says whether its loss is known to be the least, or else how low the least could be.
- **What is a project?** For `keep-newest`, it's the folder that the matches are in. Projects whose
  backups share a folder need a rule each.
- **Is the target the space to win back, or the free space to end with?** It's the space to win back.
- **What does a plan hold when the target is impossible?** All that the rules let go and that frees
  space, with the shortfall.

## Rules that must always hold
1. Nothing is ever deleted or changed.
2. Nothing protected is ever proposed for removal, even as part of a larger folder.
3. An all-or-nothing folder goes whole or stays whole.
4. The promised space is really there: a hard-linked file counts once, and only when all its links go.
5. Nothing outside the folder is ever proposed, whatever the walk reports.
6. The plan reaches the target if the rules allow it, and otherwise shows the shortfall.
7. No other plan reaches the target with less loss, unless the plan says that one might.
8. `keep-newest` only lets a match go if it keeps a newer real backup in that folder, and never just a
   checksum or a half-written copy with one of the endings in README.md. Those endings only ever add
   to what's protected.
9. There's a warning whenever a protecting rule, or one of its choices, matches nothing, and whenever
   a `keep` names a symbolic link.

## Other rules that a user would notice
- A file's space is its blocks on disk, so holes don't count. Folders' own blocks are never promised.
- The folder itself is never proposed. It may be named by a symbolic link, but no link inside it is
  followed.
- Protection is for a name. Another hard link to a protected file may go with its all-or-nothing
  folder, and frees nothing.
- What's unreadable, a mount point, on another device, immutable or append-only is protected, with a
  warning. So is a file whose links disagree about its size or their number.
- A folder is unreadable, with all that's in it, if it's removed or replaced before it's listed, or if
  three tries at listing it each end in an error. An entry that gives an I/O error does that to the
  folder that it's in. If that's the folder that was asked for, there's no plan.
- An age goes by the time a file was modified. All that's in an all-or-nothing folder has the age of
  its newest file. Something exactly at a rule's age counts as newer.
- For `keep-newest`, matches with the same time count as one. A match that's dated in the future, or
  has no data, as a symbolic link hasn't, doesn't count, and is kept unless enough newer ones are. A
  locked file has its data, but a folder that isn't entered and what's mounted on have none.
- Of nested all-or-nothing folders, the outermost decides.
- An ordinary folder is proposed in place of its contents when they all go and it has two or more
  entries. Empty files and folders only go as part of an all-or-nothing folder.
- A warning shows a choice without quotes. A choice that would be refused on its own line but not in
  braces, as in `{!a,b}`, gets a warning only if it matches nothing.
- A wrong line in the rules means no plan. A line ends with LF, CR LF or CR.
- There's no plan if the walk reports a path that's outside the folder, repeated or in no reported
  folder, or more than 16 PiB in all.
- Paths are quoted as bash reads them. A hard-linked file's space is shown on the first line that has
  one of its names. Each such line names one of the others, and says if there are more. Each line's
  size and loss are rounded, and the totals in bytes are exact.
