// Checks what the walk reported, and rebuilds the tree from it.
import codec
import ./nanoseconds
import ./walk { Entry, Kind, Obstacle }

// The loss of any more than this, which is 16 PiB, might not fit in an Int.
const max_total_bytes = 1 << 54
const block_bytes = 512

// A name in the tree.
pub data Node {
  path: List<u8>,  // This is relative to the folder, whose own path is empty.
  parent: Size,
  kind: Kind,
  obstacle: Obstacle?,
  is_empty: Bool,  // Whether its length is 0, whatever space it takes.
  modified: i128,  // In nanoseconds since 1970.
  file: Size?,     // Hard links share a file. A folder has none.
}

// The space that a file takes on disk, and how many names it has, in the folder or out of it.
pub data File { bytes: Size, links: u64 }

// The folder itself is the first node, and the rest are in order of their paths.
pub type Tree { pub readonly nodes: List<Node>, pub readonly files: List<File> }
  claim @nodes.size >= 1 and @nodes[0].path.is_empty() and @nodes[0].parent == 0
  claim every at in 1..@nodes.size { @nodes[at].parent < at }
  // No path leads out of the folder.
  claim every at in 1..@nodes.size { stays_inside(@nodes[at].path) }
  // A node's parent is the folder that its path names, so no path goes through a symbolic link.
  claim every at in 1..@nodes.size { is_parent(@nodes[@nodes[at].parent], @nodes[at].path) }
  // No path is there twice. Only what isn't a folder has a file, and every file has a name.
  claim @nodes.all_distinct(node => node.path)
  claim every node in @nodes {
    if node.file is some(file) { file < @files.size and node.kind != :folder }
  }
  claim every file in 0..@files.size { @nodes.any(node => node.file == file) }

pub spec fn stays_inside(path: [u8]) -> Bool {
  every name in path.parts('/') {
    name != "" and name != "." and name != ".." and not name.has(0)
  }
}

pub spec fn is_parent(folder: Node, path: [u8]) -> Bool {
  folder.kind == :folder and folder.path == folder_of(path)
}

// Whether `node` is `folder`, or is somewhere below it.
pub spec fn is_within(tree: Tree, node: Int, folder: Int) -> Bool {
  decreases node

  node == folder
    or (0 < node < tree.nodes.size and is_within(tree, tree.nodes[node].parent, folder))
}

pub proof fn within_is_transitive(tree: Tree, node: Int, folder: Int, outer: Int) {
  claim if is_within(tree, node, folder) and is_within(tree, folder, outer) {
    is_within(tree, node, outer)
  }
}

// Whether removing the path `top`, with all that's in it, takes `path` too.
pub spec fn takes(top: [u8], path: [u8]) -> Bool {
  path == top or (path.size > top.size and path.starts_with(top) and path[top.size] == '/')
}

// The operator goes by paths and the program by parents, and the two agree.
pub proof fn paths_agree(tree: Tree, node: Int, top: Int) {
  require 0 <= node < tree.nodes.size, 0 < top < tree.nodes.size
  decreases node
  claim takes(tree.nodes[top].path, tree.nodes[node].path) == is_within(tree, node, top)

  if node > 0 and node != top {
    parent = tree.nodes[node].parent
    paths_agree(tree, parent, top)
  }
}

pub table Fault | message: LogLine {
  outside       | "is outside the folder"
  repeated      | "was reported twice"
  no_parent     | "isn't in any folder that was reported"
  no_start      | "can't be walked: it's unreadable, or locked against changes"
  too_large     | "brings the folder to more than 16 PiB, which is too much to score"
}

pub data BadWalk { path: List<u8>, fault: Fault }

pub BadWalk is Shown {
  fn text(self) -> LogLine { "{codec.escape_bytes(@path)} {@fault.message}" }
}

// Returns the path below `start`, or none if the reported one isn't plainly below it.
fn relative_path(start: [u8], reported: [u8]) -> [u8]? {
  claim if result is some(path) { reported == start + ['/'] + path and stays_inside(path) }

  path = try (try reported.strip_prefix(start)).strip_prefix("/")
  for name in path.split('/') {
    if name == "" or name == "." or name == ".." or name.has(0) { return none }
  }

  path
}

// Returns all that's before the path's last slash, or nothing if it has none.
pub fn folder_of(path: [u8]) -> [u8] {
  claim if path.has('/') {
    path.starts_with(result) and path[result.size] == '/' and not path[result.size + 1..].has('/')
  } else {
    result.is_empty()
  }

  path[..path.find_last('/') else 0]
}

// Whether the walk could tell what the entry takes up. A folder's own blocks are never counted.
pub spec fn is_measured(entry: Entry) -> Bool {
  entry.kind != :folder and entry.obstacle is none | some(:locked)
}

pub spec fn is_same_file(a: Entry, b: Entry) -> Bool {
  is_measured(a) and is_measured(b) and a.device == b.device and a.inode == b.inode
}

// Whether the names of the entry's file disagree about it, or outnumber its links.
pub spec fn is_disputed(entries: [Entry], entry: Entry) -> Bool {
  entries.count(other => is_same_file(entry, other)) > entry.links or any other in entries {
    is_same_file(entry, other) and (other.blocks != entry.blocks or other.links != entry.links)
  }
}

// The files that some entries name.
data FileTable {
  files: List<File>,
  of_entry: List<Size?>,
  is_changed: List<Bool>,  // For each file, whether its names didn't tell one story.
}

// Each entry that was measured has a file, which it shares with just those of its device and inode.
spec fn is_numbered(entries: [Entry], of_entry: [Size?], file_count: Int) -> Bool {
  of_entry.size == entries.size
    and (every at in 0..entries.size {
      (of_entry[at] is not none) == is_measured(entries[at])
        and (if of_entry[at] is some(file) { file < file_count })
    })
    and (every a in 0..entries.size {
      every b in 0..entries.size {
        (of_entry[a] is not none and of_entry[a] == of_entry[b])
          == is_same_file(entries[a], entries[b])
      }
    })
}

pub spec fn is_described(file: File, entry: Entry) -> Bool {
  file.bytes == entry.blocks * 512 and file.links == entry.links
}

// Entries with one device and inode get one file, which is as the first of them describes it.
fn number_files(entries: [Entry]) -> (List<File>, List<Size?>) {
  claim if succeeds { is_numbered(entries, result.1, result.0.size) }
  claim if succeeds {
    every file in 0..result.0.size {
      any at in 0..entries.size {
        result.1[at] == file and is_described(result.0[file], entries[at])
      }
    }
  }

  var files = List<File>(), of_entry = List<Size?>.filled(entries.size, none)
  var by_inode = Map<(u64, u64), Size>(), total_bytes: Size = 0
  spec var firsts = List<Size>()
  for at, entry in entries {
    invariant of_entry.size == entries.size and firsts.size == files.size

    // Each file was made from its first entry, which `firsts` remembers.
    invariant every file, first in firsts {
      first < at and of_entry[first] == file and is_described(files[file], entries[first])
    }

    invariant every key, file in by_inode {
      file < files.size and key == (entries[firsts[file]].device, entries[firsts[file]].inode)
    }

    invariant every other in 0..entries.size {
      (of_entry[other] is not none) == (other < at and is_measured(entries[other]))
        and (if of_entry[other] is some(file) {
          by_inode.get((entries[other].device, entries[other].inode)) == file
        })
    }

    if entry.kind == :folder or (entry.obstacle is some(why) and why != :locked) { continue }
    file = by_inode.get_or_insert((entry.device, entry.inode), files.size)
    of_entry[at] = file
    if file < files.size { continue }
    if entry.blocks > u64((max_total_bytes - total_bytes) / block_bytes) {
      fail BadWalk { path: entry.path, fault: :too_large }
    }

    files.push(File { bytes: Int(entry.blocks) * block_bytes, links: entry.links })
    total_bytes += files[file].bytes
    spec firsts = firsts + [at]
  }

  (files, of_entry)
}

fn find_files(entries: [Entry]) -> FileTable {
  claim if succeeds {
    is_numbered(entries, result.of_entry, result.files.size)
      and result.is_changed.size == result.files.size
  }

  claim if succeeds {
    every file in 0..result.files.size {
      any at in 0..entries.size { result.of_entry[at] == file }
    }
  }

  claim if succeeds {
    every at, entry in entries {
      if result.of_entry[at] is some(file) {
        result.is_changed[file] == is_disputed(entries, entry)
          and (result.is_changed[file] or is_described(result.files[file], entry))
      }
    }
  }

  (files, of_entry) = number_files(entries)
  var names = List.filled(files.size, 0), disagrees = List.filled(files.size, false)
  for at, entry in entries {
    invariant every file in 0..files.size {
      names[file] == of_entry[..at].count(other => other == file)
    }

    invariant every file in 0..files.size {
      disagrees[file] == any other in 0..at {
        of_entry[other] == file and not is_described(files[file], entries[other])
      }
    }

    file = of_entry[at] else continue
    names[file] += 1
    if i128(entry.blocks) * block_bytes != files[file].bytes or entry.links != files[file].links {
      disagrees[file] = true
    }
  }

  is_changed =
    List.filled_by(files.size, file => disagrees[file] or u64(names[file]) > files[file].links)
  FileTable { files, of_entry, is_changed }
}

fn FileTable.node_of(self, entry: Entry, at: Size, path: [u8], parent: Size) -> Node {
  file = @of_entry[at]
  is_changed = file is some(index) and @is_changed[index]
  modified = i128(entry.modified_seconds) * nanoseconds.second + i128(entry.modified_nanoseconds)
  obstacle: Obstacle? = if is_changed { :changed } else { entry.obstacle }
  Node { path, parent, kind: entry.kind, obstacle, is_empty: entry.length == 0, modified, file }
}

spec fn is_well_formed(nodes: [Node]) -> Bool {
  nodes.size >= 1
    and nodes[0].path.is_empty()
    and nodes[0].parent == 0
    and every at in 1..nodes.size {
      node = nodes[at]
      node.parent < at and stays_inside(node.path) and is_parent(nodes[node.parent], node.path)
    }
}

// Whether the node says just what the walk said of the entry.
pub spec fn stands_for(node: Node, start: [u8], entry: Entry, is_changed: Bool) -> Bool {
  entry.path == (if node.path.is_empty() { start } else { start + ['/'] + node.path })
    and node.kind == entry.kind
    and node.is_empty == (entry.length == 0)
    and node.modified == entry.modified_seconds * 1_000_000_000 + entry.modified_nanoseconds
    and (if is_changed { node.obstacle == :changed } else { node.obstacle == entry.obstacle })
}

// The tree has a node for each entry, in the same order. Two nodes share a file just when they have
// one device and inode. Unless that file is disputed, it has the size and links that were reported.
pub spec fn mirrors(tree: Tree, start: [u8], entries: [Entry]) -> Bool {
  tree.nodes.size == entries.size
    and (every at, node in tree.nodes {
      stands_for(node, start, entries[at], is_disputed(entries, entries[at]))
        and (if node.file is some(file) and node.obstacle != :changed {
          is_described(tree.files[file], entries[at])
        })
    })
    and (every a, node in tree.nodes {
      every b, other in tree.nodes {
        (node.file is not none and node.file == other.file) == is_same_file(entries[a], entries[b])
      }
    })
}

// Whether the tree has all that the walk reported, in whatever order, and nothing else.
pub spec fn is_tree_of(tree: Tree, start: [u8], reported: [Entry]) -> Bool {
  any ordered: List<Entry> {
    is_permutation(ordered, reported) and mirrors(tree, start, ordered)
  }
}

spec fn is_placed(node: Node, start: [u8], entry: Entry, file: Size?, is_changed: [Bool]) -> Bool {
  node.file == file
    and stands_for(node, start, entry, file is some(at) and is_changed.get(at) == true)
}

// Checks each path, and finds its folder. The entries have to be in order of their paths.
fn place_nodes(start: [u8], entries: [Entry], table: FileTable) -> List<Node> {
  proved require table.of_entry.size == entries.size
  claim if succeeds { result.size == entries.size and is_well_formed(result) }
  claim if succeeds {
    every at in 1..entries.size { entries[at - 1].path != entries[at].path }
  }

  claim if succeeds {
    every at, node in result {
      is_placed(node, start, entries[at], table.of_entry[at], table.is_changed)
    }
  }

  top = entries.first() else fail BadWalk { path: start, fault: :no_start }
  if top.path != start { fail BadWalk { path: top.path, fault: :outside } }
  if top.kind != :folder or top.obstacle is not none {
    fail BadWalk { path: start, fault: :no_start }
  }

  var nodes: List<Node> = [table.node_of(top, 0, [], 0)], folders = Map<List<u8>, Size>()
  folders[[]] = 0
  for at in 1..entries.size {
    invariant nodes.size == at and is_well_formed(nodes)
    invariant every folder, index in folders {
      index < at and nodes[index].kind == :folder and nodes[index].path == folder
    }

    entry = entries[at]
    if entry.path == entries[at - 1].path { fail BadWalk { path: entry.path, fault: :repeated } }
    path = relative_path(start, entry.path) else fail BadWalk { path: entry.path, fault: :outside }
    parent = folders.get(folder_of(path)) else fail BadWalk { path: entry.path, fault: :no_parent }
    nodes.push(table.node_of(entry, at, path, parent))
    if entry.kind == :folder { folders[path] = at }
  }

  nodes
}

// `start` is the path that the walk was asked to begin at.
pub fn Tree.build(start: [u8], take entries: List<Entry>) -> Tree {
  claim if succeeds { is_tree_of(result, start, old entries) }

  entries.sort_by(entry => entry.path[..])  // This puts each folder before what's in it.
  table = find_files(entries)
  nodes = place_nodes(start, entries, table)
  prove entries.all_distinct(entry => entry.path)
  tree = Tree { nodes, files: table.files }
  prove mirrors(tree, start, entries)
  tree
}
