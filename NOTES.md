# Notes

## Open questions about the spec
None.

## Rules that must always hold
1. Nothing is ever deleted or changed. The walk keeps its sandbox, so the kernel sees to that too.
2. Nothing protected is ever proposed for removal, even as part of a larger folder.
3. An all-or-nothing folder goes whole or stays whole. That's one that `whole` or a daily, weekly,
   monthly or yearly rule matches.
4. The promised space is really there: a hard-linked file counts once, and only when all its links go.
5. Nothing outside the folder is ever proposed, whatever the walk reports.
6. The plan reaches the target if the rules allow it, and otherwise shows the shortfall.
7. No other plan reaches the target with less loss, unless the plan says that one might.
8. `keep-newest`, `keep-daily`, `keep-weekly`, `keep-monthly` and `keep-yearly` only let a match go if
   they keep a newer real backup in that folder, and never just an empty file, a checksum or a
   half-written copy with one of the endings in README.md, or a folder that has nothing else. Those
   endings only ever add to what's protected.
9. There's a warning whenever a rule other than `value`, or one of its choices, matches nothing,
   whenever a `keep` names a symbolic link, and whenever `dated` finds no date in a match that counts.
10. After any plan, each of a rule's latest COUNT periods that had a backup still has its newest one.
11. A `dated` match whose name has no date is never proposed, and never takes a backup's place. Of
    nested matches, only the outermost counts as one.
12. `keep … newer-than` protects all that it would without any `dated` line.
13. `--paths` never changes which plan is chosen.
14. A list that's printed has every path of the plan, once, and no other line. So there's no list if
    one of those paths has a line feed, since its pieces could name something that has to stay.
15. After a plan is carried out, all that it protected is still protected, given the same rules and
    time and no other change.
16. No rules file that's given is silently ignored.

## Other rules that a user would notice
- A file's space is its blocks on disk, so holes don't count. Folders' own blocks are never promised.
- The folder itself is never proposed. It may be named by a symbolic link, but no link inside it is
  followed.
- Protection is for a name. Another hard link to a protected file may go with its all-or-nothing
  folder, and frees nothing.
- What's unreadable, a mount point, on another device, immutable or append-only is protected, with a
  warning. So is a file whose links disagree about its size or their number.
- A folder is unreadable, with all that's in it, if it's removed or replaced before it's listed, or if
  three tries at listing it each end in an error. An entry that gives an I/O error does that to the
  folder that it's in. If that's the folder that was asked for, there's no plan.
- An age goes by the time a file was modified, or by the name that dates it. All that's in an
  all-or-nothing folder has the age of its newest file. Something exactly at a rule's age counts as
  newer.
- A name dates only itself and what's in it, and not a file's other hard links. A folder above `dated`
  matches is as new as its newest file, by their dates. If a name's date ties with a file's own time
  for the newest, the reason gives the date.
- A time of day runs from 00:00:00 to 23:59:59. Digits that follow a date directly and aren't such a
  time spoil the date, so `20160105250000` has none, while `20160105_250000` is at midnight.
- If several `dated` lines name one match with no date, each warns of it. A line whose matches are all
  inside other `dated` matches gets no warning.
- The next three lines also hold for the daily, weekly, monthly and yearly rules.
- For `keep-newest`, matches with the same time count as one. A match that's dated in the future, or
  has no data, as a symbolic link hasn't, doesn't count, and is kept unless enough newer ones are. A
  locked file has its data, but a folder that isn't entered and what's mounted on have none.
- For `keep-newest`, a project is the folder that the matches are in. Projects whose backups share a
  folder need a rule each.
- A backup that can't all be seen is kept whole, however old the rest of it is. That's one with
  something unreadable in it, or a folder that's locked or mounted on. So backups that each have a
  private folder are never proposed. One that's a locked folder takes no place, so older ones stay too.
- Of nested all-or-nothing folders, the outermost decides. If several `whole` lines name it, or none
  does and several calendar lines do, its reason gives the last of them.
- An ordinary folder is proposed in place of its contents when they all go and it has two or more
  entries. Empty folders, and files that take no space, only go as part of an all-or-nothing folder.
- A large file that's linked into snapshots is spared if smaller ones in those snapshots can reach the
  target with less loss. On a large volume, a plan that's within 1% of its floor isn't improved on.
- When the target is impossible, the plan has all that the rules let go and that frees space.
- A warning shows a choice without quotes. A choice that would be refused on its own line but not in
  braces, as in `{!a,b}`, gets a warning only if it matches nothing.
- A wrong line in the rules means no plan. A line ends with LF, CR LF or CR.
- There's no plan if the walk reports a path that's outside the folder, repeated or in no reported
  folder, or more than 16 PiB in all.
- Paths are quoted as bash reads them. A hard-linked file's space is shown on the first line that has
  one of its names. Each such line names one of the others, and says if there are more. Each line's
  size and loss are rounded, and the totals in bytes are exact.
- When a line feed means no list, standard error has only the reason, which names the first such path.
- With `--paths`, the usual text is written before the list.
