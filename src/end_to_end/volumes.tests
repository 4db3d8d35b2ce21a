// Makes the walks that the tests in this folder give to `run`, which is in ../main.tests.
import ../samples { Sample, entries_of, file, link }
import ../walk { Entry }

// Returns what the walk would report of these files, if it were made now.
pub fn walk_of(files: [Sample]) -> List<Entry> { entries_of(files, Clock.now()) }

// Files of 4 KiB that have just been written, in the order given.
pub fn new_files(paths: Str) -> List<Entry> {
  names = paths.words().list()
  walk_of(List.filled_by(names.size, at => Sample { path: names[at], age: 1s * (names.size - at) }))
}

// The paths with "link" in them are symbolic links.
pub fn with_links(paths: [Text]) -> List<Entry> {
  walk_of(paths.map(path => file(path))).map(entry => {
    Entry { ..entry, kind: if entry.path.contains("link") { :symlink } else { entry.kind } }
  })
}

// Has something for each of `mixed_rules`, and a file that's also linked from outside.
pub fn mixed_volume() -> List<Entry> {
  walk_of([
    file("alpha/backups/1.tar", 4096, 60),
    file("alpha/backups/2.tar", 4096, 30),
    file("legal/deed.pdf", 1024, 900),
    file("scratch/new", 2048, 1),
    file("scratch/old one", 2048, 270),
    file("vm/disk", 8192, 10),
    file("vm/notes", 4, 10),
    link("shared", 512, 1, 2),
  ])
}

pub const mixed_rules =
  "keep legal\nkeep-newest 1 */backups/*\nwhole vm\nvalue 1 scratch older-than 30d\n"

// Returns what a walk would report once the listed paths have been removed.
pub fn carry_out(entries: [Entry], list: Str) -> List<Entry> {
  tops = list.lines().map(line => {
    concat([samples.start, line.trim_prefix("v").trim_suffix("/")])
  })

  gone = entries.filter(entry => {
    tops.any(top => entry.path == top or entry.path.starts_with(concat([top, "/"])))
  })

  var left = entries.filter(entry => not gone.has(entry))
  for edit entry in left {
    if entry.kind != :folder {
      entry.links -= u64(gone.count(other => other.inode == entry.inode))
    } else if tops.any(top => top.cut_last('/').0 == entry.path) {
      entry.modified_seconds = Clock.now().seconds()
    }
  }

  left
}
