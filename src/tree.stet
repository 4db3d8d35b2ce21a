// Checks what the walk reported, and rebuilds the tree from it.
import codec
import ./walk { Entry, Kind, Obstacle }

// The loss of any more than this, which is 16 PiB, might not fit in an Int.
const max_total_bytes = 1 << 54
const block_bytes = 512

// A name in the tree.
pub data Node {
  path: List<u8>,  // This is relative to the folder, whose own path is empty.
  parent: Size,
  kind: Kind,
  obstacle: Obstacle?,
  modified: i128,  // In nanoseconds since 1970.
  file: Size?,     // Hard links share a file. A folder has none.
}

// The space that a file takes on disk, and how many names it has, in the folder or out of it.
pub data File { bytes: Size, links: u64 }

// The folder itself is the first node, and the rest are in order of their paths.
pub type Tree { pub readonly nodes: List<Node>, pub readonly files: List<File> }
  claim @nodes.size >= 1 and @nodes[0].path.is_empty() and @nodes[0].parent == 0
  claim every at in 1..@nodes.size { @nodes[at].parent < at }
  // No path leads out of the folder.
  claim every at in 1..@nodes.size { stays_inside(@nodes[at].path) }
  // A node's parent is the folder that its path names, so no path goes through a symbolic link.
  claim every at in 1..@nodes.size { is_parent(@nodes[@nodes[at].parent], @nodes[at].path) }

pub spec fn stays_inside(path: [u8]) -> Bool {
  every name in path.parts('/') {
    name != "" and name != "." and name != ".." and not name.has(0)
  }
}

pub spec fn is_parent(folder: Node, path: [u8]) -> Bool {
  folder.kind == :folder and folder.path == folder_of(path)
}

pub table Fault | message: LogLine {
  outside       | "is outside the folder"
  repeated      | "was reported twice"
  no_parent     | "isn't in any folder that was reported"
  no_start      | "can't be walked: it's unreadable, or locked against changes"
  too_large     | "brings the folder to more than 16 PiB, which is too much to score"
}

pub data BadWalk { path: List<u8>, fault: Fault }

pub BadWalk is Shown {
  fn text(self) -> LogLine { "{codec.escape_bytes(@path)} {@fault.message}" }
}

// Returns the path below `start`, or none if the reported one isn't plainly below it.
fn relative_path(start: [u8], reported: [u8]) -> [u8]? {
  claim if result is some(path) { reported == start + ['/'] + path and stays_inside(path) }

  path = try (try reported.strip_prefix(start)).strip_prefix("/")
  for name in path.split('/') {
    if name == "" or name == "." or name == ".." or name.has(0) { return none }
  }

  path
}

// Returns all that's before the path's last slash, or nothing if it has none.
pub fn folder_of(path: [u8]) -> [u8] {
  claim if path.has('/') {
    path.starts_with(result) and path[result.size] == '/' and not path[result.size + 1..].has('/')
  } else {
    result.is_empty()
  }

  path[..path.find_last('/') else 0]
}

fn node_of(entry: Entry, path: [u8], parent: Size, file: Size?) -> Node {
  modified = i128(entry.modified_seconds) * 1_000_000_000 + i128(entry.modified_nanoseconds)
  Node { path, parent, kind: entry.kind, obstacle: entry.obstacle, modified, file }
}

// The files that have been seen so far.
type FileTable {
  files: List<File> = [],
  by_inode: Map<(u64, u64), Size> = Map(),
  names_seen: List<u64> = [],
  changed: Set<Size> = Set(),  // The files whose names didn't tell one story.
  total_bytes: Size = 0,
}

// Returns the entry's file, which is a new one unless the entry is a hard link to an earlier one.
fn FileTable.add(edit self, entry: Entry) -> Size? {
  if entry.kind == :folder or entry.obstacle is not none { return none }
  if entry.blocks > u64((max_total_bytes - @total_bytes) / block_bytes) {
    fail BadWalk { path: entry.path, fault: :too_large }
  }

  file = File { bytes: Int(entry.blocks) * block_bytes, links: entry.links }
  at = @by_inode.get_or_insert((entry.device, entry.inode), @files.size)
  if at == @files.size {
    @files.push(file)
    @names_seen.push(0)
    @total_bytes += file.bytes
  }

  @names_seen[at] += 1
  if @files[at] != file or @names_seen[at] > file.links { @changed.add(at) }
  at
}

spec fn is_well_formed(nodes: [Node]) -> Bool {
  nodes.size >= 1
    and nodes[0].path.is_empty()
    and nodes[0].parent == 0
    and every at in 1..nodes.size {
      node = nodes[at]
      node.parent < at and stays_inside(node.path) and is_parent(nodes[node.parent], node.path)
    }
}

// `start` is the path that the walk was asked to begin at.
pub fn Tree.build(start: [u8], take entries: List<Entry>) -> Tree {
  entries.sort_by(entry => entry.path[..])  // This puts each folder before what's in it.
  top = entries.first() else fail BadWalk { path: start, fault: :no_start }
  if top.path != start { fail BadWalk { path: top.path, fault: :outside } }
  if top.kind != :folder or top.obstacle is not none {
    fail BadWalk { path: start, fault: :no_start }
  }

  var nodes: List<Node> = [node_of(top, [], 0, none)]
  var folders = Map<List<u8>, Size>(), table = FileTable {}
  folders[[]] = 0
  for at in 1..entries.size {
    invariant nodes.size == at and is_well_formed(nodes)
    invariant every folder, index in folders {
      index < at and nodes[index].kind == :folder and nodes[index].path == folder
    }

    entry = entries[at]
    if entry.path == entries[at - 1].path { fail BadWalk { path: entry.path, fault: :repeated } }
    path = relative_path(start, entry.path) else fail BadWalk { path: entry.path, fault: :outside }
    parent = folders.get(folder_of(path)) else fail BadWalk { path: entry.path, fault: :no_parent }
    nodes.push(node_of(entry, path, parent, table.add(entry)))
    if entry.kind == :folder { folders[path] = at }
  }

  for at in 0..nodes.size {
    if nodes[at].file is some(file) and table.changed.has(file) { nodes[at].obstacle = :changed }
  }

  Tree { nodes, files: table.files }
}
