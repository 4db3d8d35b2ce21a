# Notes

## Rules that must always hold
1. Nothing is ever deleted or changed. The walk keeps its sandbox, so the kernel sees to that too.
2. Nothing outside the folder is ever proposed, whatever the walk reports.
3. Nothing protected is ever proposed, even as part of a larger folder. It's still protected once the
   plan has been carried out, given the same rules and time and no other change.
4. An all-or-nothing folder goes whole or stays whole. That's one that `whole` or a calendar rule matches.
5. The promised space is really there: a hard-linked file counts once, and only when all its links go.
6. The plan reaches the target if the rules allow it, and otherwise shows the shortfall. No other plan
   does so with less loss, unless the plan says that one might.
7. `keep-newest` and the calendar rules only let a match go if they keep a newer backup in that folder,
   and each of a rule's latest COUNT periods that had a backup keeps its newest one. README.md says
   what a backup is, and a match that isn't one never takes a backup's place.
8. An outermost `dated` match whose name has no date is never proposed.
9. `keep … newer-than` protects what's new on disk, whatever date a name gives it.
10. No rule fails silently. Every rules file that's given is read or refused. There's a warning whenever
    a rule, or a choice in any rule but `value`, matches nothing, whenever a `keep` names a symbolic
    link, and whenever `dated` finds no date in an outermost match.
11. A list from `--paths` is of the plan that would be chosen without it. It has every path of that plan,
    once, and no other line. So there's no list if one of those paths has a line feed, since its pieces
    could name something that has to stay.

## Other rules that a user would notice

### The walk
- A file's space is its blocks on disk, so holes don't count. Folders' own blocks are never promised.
- The folder may be named by a symbolic link.
- What's a mount point, on another device, immutable or append-only is protected, with a warning. So is
  a file whose links disagree about its size or their number.
- A folder is unreadable, with all that's in it, if it's removed or replaced before it's listed, or if
  three tries at listing it each end in an error. An entry that gives an I/O error does that to the
  folder that it's in. If that's the folder that was asked for, there's no plan.
- There's no plan if the walk reports a path that's outside the folder, repeated or in no reported
  folder, or more than 16 PiB in all.

### The rules
- A wrong line in the rules means no plan. A line ends with LF, CR LF or CR.
- Protection is for a name. Another hard link to a protected file may go with its all-or-nothing
  folder, and frees nothing.
- Of nested all-or-nothing folders, the outermost decides. If several `whole` lines name it, or none
  does and several calendar lines do, its reason gives the last of them.

### Ages and dates
- An age goes by the time a file was modified, unless a name dates it. All that's in an all-or-nothing
  folder has the age of its newest file. Something exactly at a rule's age counts as newer.
- A name doesn't date a file's other hard links. A folder above `dated` matches is as new as its newest
  file, by their dates. If a name's date ties with a file's own time for the newest, the reason gives
  the date.
- A time of day runs from 00:00:00 to 23:59:59. Digits that follow a date directly and aren't such a
  time spoil the date, so `20160105250000` has none, while `20160105_250000` is at midnight.

### Backups
- Projects whose backups share a folder need a rule each.
- An immutable or append-only file has its data, but a folder that isn't entered and what's mounted on
  have none. So a match that's a locked folder takes no place, and older ones stay too.
- A match that can't all be seen is kept whole, however old the rest of it is. That's one with
  something unreadable in it, or a folder that's locked or mounted on. So backups that each have a
  private folder are never proposed.

### The plan
- The folder itself is never proposed. An ordinary folder in it is proposed in place of its contents
  when they all go and it has two or more entries. Empty folders, and files that take no space, only go
  as part of an all-or-nothing folder.
- A large file that's linked into snapshots is spared if smaller ones in those snapshots can reach the
  target with less loss. On a large volume, a plan that's within 1% of its floor isn't improved on.
- When the target is impossible, the plan has all that the rules let go and that frees space.

### What's printed
- Paths are quoted as bash reads them. Each line's size and loss are rounded, and the totals in bytes
  are exact.
- A hard-linked file's space is shown on the first line that has one of its names. Each such line names
  one of the others, and says if there are more.
- A warning shows a choice without quotes. A choice that would be refused on its own line but not in
  braces, as in `{!a,b}`, gets a warning only if it matches nothing.
- If several `dated` lines name one match with no date, each warns of it. A line whose matches are all
  inside other `dated` matches gets no warning.
- With `--paths`, the usual text is written before the list. When a line feed means no list, standard
  error has only the reason, which names the first such path.
