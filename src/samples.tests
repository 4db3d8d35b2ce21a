// Makes small trees for the other tests.
import ./nanoseconds
import ./tree { Tree }
import ./walk { Entry }

pub const start: List<u8> = "v/.".bytes
pub const now_seconds = 1_800_000_000

// A path that ends with a slash is a folder. Files with the same `inode` are hard links.
pub data Sample {
  path: Text,
  kib: Size = 4,
  age: Duration = 0s,
  inode: u64? = none,
  links: u64 = 1,
}

pub fn file(path: Str, kib: Size = 4, days_old: Int = 0) -> Sample {
  Sample { path, kib, age: 24h * days_old }
}

pub fn link(path: Str, kib: Size, inode: u64, links: u64) -> Sample {
  Sample { path, kib, inode, links }
}

// Returns what a walk would report at that time. It adds the folders on the way to each path, as
// very old ones.
pub fn entries_of(samples: [Sample], walked_at: Moment = moment()) -> List<Entry> {
  var entries: List<Entry> = [Entry { path: start, kind: :folder }], folders = Set<Text>()
  for at, sample in samples {
    for end, byte in sample.path.bytes {
      folder = sample.path.bytes[..end].utf8_lossy()
      if byte == '/' and not folders.has(folder) {
        folders.add(folder)
        entries.push(Entry { path: concat([start, "/", folder]), kind: :folder })
      }
    }

    if sample.path.ends_with("/") { continue }
    entries.push(Entry {
      path: concat([start, "/", sample.path]),
      kind: :file,
      inode: sample.inode else u64(1000 + at),
      links: sample.links,
      blocks: u64(sample.kib * 2),
      length: u64(sample.kib * 1024),
      modified_seconds: (walked_at - sample.age).seconds(),
    })
  }

  entries
}

pub fn tree_of(samples: [Sample]) -> Tree { Tree.build(start, entries_of(samples)) }

// Returns the paths of the nodes that pass a test, with spaces between them.
pub fn paths_where(tree: Tree, is_wanted: fn(Size) -> Bool) -> Text {
  var paths = List<Text>()
  for at in 1..tree.nodes.size {
    if is_wanted(at) { paths.push(tree.nodes[at].path.utf8_lossy()) }
  }

  paths.join(" ")
}

pub fn moment() -> Moment { Moment.from_seconds(now_seconds) }

pub fn now() -> i128 { nanoseconds.of(moment()) }
