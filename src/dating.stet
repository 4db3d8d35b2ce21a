// Works out how new each node is, and whether it could be a backup.
import ./matching { are_matches, is_named }
import ./nanoseconds
import ./rules { Rule }
import ./stamps { stamp_of }
import ./tree { Node, Tree, is_within, within_is_transitive }

// What the `dated` rules say of a node. Only the outermost match counts.
pub type Dating =
  | unmatched
  | named(Moment)  // It's a match with this date in its name, or is in one.
  | dateless       // It's a match with no date in its name.
  | in_dateless

pub spec fn is_dated_match(tree: Tree, all_rules: [Rule], node: Int) -> Bool {
  any rule in all_rules { rule.action is :dated and is_named(tree, rule, node) }
}

// The outermost match of any `dated` rule decides for all that's in it.
pub spec fn dating_of(tree: Tree, all_rules: [Rule], node: Int) -> Dating {
  decreases node

  if not 0 < node < tree.nodes.size { return :unmatched }
  match dating_of(tree, all_rules, tree.nodes[node].parent) {
    :named(stamp) => :named(stamp)
    :dateless | :in_dateless => :in_dateless
    :unmatched if not is_dated_match(tree, all_rules, node) => :unmatched
    :unmatched => if stamp_of(tree.nodes[node].path) is some(stamp) {
      :named(stamp)
    } else {
      :dateless
    }
  }
}

pub spec fn datings_of(tree: Tree, all_rules: [Rule]) -> [Dating] {
  opaque

  claim result.size == tree.nodes.size
  claim every node in 0..tree.nodes.size { result[node] == dating_of(tree, all_rules, node) }

  range_list(0, tree.nodes.size).map(node => dating_of(tree, all_rules, node))
}

// Returns what the `dated` rules say of each node.
pub fn find_datings(tree: Tree, all_rules: [Rule], matches: [List<Size>]) -> List<Dating> {
  proved require are_matches(tree, all_rules, matches)
  claim result == datings_of(tree, all_rules)

  var is_match = List.filled(tree.nodes.size, false)
  for index, rule in all_rules {
    if rule.action is not :dated { continue }
    for place, found in matches[index] {
      invariant every at in 0..tree.nodes.size {
        is_match[at]
          == (is_dated_match(tree, all_rules[..index], at) or matches[index][..place].has(at))
      }

      is_match[found] = true
    }
  }

  var datings = List<Dating>.filled(tree.nodes.size, :unmatched)
  for at in 1..tree.nodes.size {
    invariant every done in 0..at { datings[done] == dating_of(tree, all_rules, done) }

    node = tree.nodes[at]
    datings[at] = match datings[node.parent] {
      :named(stamp) => :named(stamp)
      :dateless | :in_dateless => :in_dateless
      :unmatched if not is_match[at] => :unmatched
      :unmatched => if stamp_of(node.path) is some(stamp) { :named(stamp) } else { :dateless }
    }
  }

  datings
}

pub data Contents {
  modified: i128,
  modified_on_disk: i128,  // What `modified` would be with no `dated` rules.
  has_data: Bool,
  is_partly_unseen: Bool,
}

// When the node itself counts as modified. With no datings, that's the time on disk.
pub spec fn own_time(tree: Tree, datings: [Dating], node: Int) -> i128 {
  if datings.get(node) is some(:named(stamp)) { return nanoseconds.of(stamp) }
  tree.nodes.get(node)?.modified else 0
}

// Whether `inner` is the node or is in it, and isn't a folder.
pub spec fn is_file_in(tree: Tree, inner: Int, node: Int) -> Bool {
  0 <= inner < tree.nodes.size
    and tree.nodes[inner].kind != :folder
    and is_within(tree, inner, node)
}

// A folder is as new as the newest file in it. Its own time counts only if it has none, since that
// changes when a file is removed, and a half-cleared backup would then pass for the newest.
pub spec fn time_of(tree: Tree, datings: [Dating], node: Int) -> Int {
  opaque

  claim every inner in 0..tree.nodes.size {
    if is_file_in(tree, inner, node) { own_time(tree, datings, inner) <= result }
  }

  files = range_list(0, tree.nodes.size).filter(inner => is_file_in(tree, inner, node))
  files.map(inner => own_time(tree, datings, inner)).max() else own_time(tree, datings, node)
}

pub spec fn is_data(tree: Tree, node: Int) -> Bool {
  0 <= node < tree.nodes.size
    and tree.nodes[node].kind == :file
    and not tree.nodes[node].is_empty
    and tree.nodes[node].file is some(file)
    and tree.files[file].bytes > 0
}

// Whether the path's last name is that of a checksum, a signature or a half-written copy.
pub spec fn is_byproduct(path: [u8]) -> Bool {
  opaque

  path.ends_with(".md5")
    or path.ends_with(".sha1")
    or path.ends_with(".sha256")
    or path.ends_with(".sha512")
    or path.ends_with(".sig")
    or path.ends_with(".part")
    or path.ends_with(".partial")
    or path.ends_with(".tmp")
}

// Whether the node is a plain file with both length and space, or has one in it at any depth. A
// byproduct has no data, whatever is in it.
pub spec fn has_data(tree: Tree, node: Int) -> Bool {
  opaque

  decreases tree.nodes.size - node

  0 <= node < tree.nodes.size
    and not is_byproduct(tree.nodes[node].path)
    and (is_data(tree, node) or any inner in node + 1..tree.nodes.size {
      tree.nodes[inner].parent == node and has_data(tree, inner)
    })
}

// The walk doesn't enter a folder that has an obstacle, and may have no time for what's unreadable.
pub spec fn is_unseen(node: Node) -> Bool {
  node.obstacle == :unreadable or (node.kind == :folder and node.obstacle is not none)
}

// Whether the node may be newer than `time_of` says.
pub spec fn is_partly_unseen(tree: Tree, node: Int) -> Bool {
  opaque
  any inner in 0..tree.nodes.size {
    is_unseen(tree.nodes[inner]) and is_within(tree, inner, node)
  }
}

pub spec fn are_contents(tree: Tree, datings: [Dating], contents: [Contents]) -> Bool {
  contents.size == tree.nodes.size and every at in 0..contents.size {
    contents[at].modified == time_of(tree, datings, at)
      and contents[at].modified_on_disk == time_of(tree, [], at)
      and contents[at].has_data == has_data(tree, at)
      and contents[at].is_partly_unseen == is_partly_unseen(tree, at)
  }
}

spec fn has_marked(tree: Tree, marks: [Bool], node: Int) -> Bool {
  any inner in 0..marks.size { marks[inner] and is_within(tree, inner, node) }
}

// Returns whether each node is marked, or has one that's marked in it.
fn spread_upward(tree: Tree, marks: [Bool]) -> List<Bool> {
  require marks.size == tree.nodes.size
  claim result.size == tree.nodes.size
  claim every at in 0..tree.nodes.size { result[at] == has_marked(tree, marks, at) }

  var found = copy marks
  for at, node in reverse tree.nodes {
    invariant every other in 0..tree.nodes.size {
      (if found[other] { has_marked(tree, marks, other) }) and (if marks[other] { found[other] })
    }

    invariant every done in at..tree.nodes.size {
      if found[done] { found[tree.nodes[done].parent] }
    }

    prove every inner in 0..tree.nodes.size {
      if is_within(tree, inner, at) { is_within(tree, inner, node.parent) }
    } by {
      within_is_transitive(tree, inner, at, node.parent)
    }

    if found[at] { found[node.parent] = true }
  }

  prove every inner in 0..tree.nodes.size {
    every outer in 0..tree.nodes.size {
      if found[inner] and is_within(tree, inner, outer) { found[outer] }
    }
  }

  found
}

const byproduct_endings: List<Text> = [
  ".md5", ".sha1", ".sha256", ".sha512", ".sig", ".part", ".partial", ".tmp",
]

fn has_byproduct_ending(path: [u8]) -> Bool {
  claim result == is_byproduct(path)

  byproduct_endings.any(ending => path.ends_with(ending))
}

// Returns whether each node has data.
fn find_data(tree: Tree) -> List<Bool> {
  claim result.size == tree.nodes.size
  claim every at in 0..tree.nodes.size { result[at] == has_data(tree, at) }

  var found = tree.nodes.map(node => {
    node.kind == :file
      and not node.is_empty
      and node.file is some(file)
      and tree.files[file].bytes > 0
  })

  for at, node in reverse tree.nodes {
    invariant every done in at..tree.nodes.size { found[done] == has_data(tree, done) }
    invariant every later in 0..at {
      found[later]
        == (is_data(tree, later) or any done in at..tree.nodes.size {
          tree.nodes[done].parent == later and has_data(tree, done)
        })
    }

    if found[at] and has_byproduct_ending(node.path) { found[at] = false }
    if found[at] { found[node.parent] = true }
  }

  found
}

fn modified_at(tree: Tree, datings: [Dating], at: Size) -> i128 {
  claim result == own_time(tree, datings, at)

  if datings.get(at) is some(:named(stamp)) { return nanoseconds.of(stamp) }
  tree.nodes[at].modified
}

// Returns the time of the newest file in each node.
fn find_newest(tree: Tree, datings: [Dating]) -> List<i128?> {
  claim result.size == tree.nodes.size
  claim every at in 0..tree.nodes.size {
    (result[at] else own_time(tree, datings, at)) == time_of(tree, datings, at)
  }

  var newest = List<i128?>.filled(tree.nodes.size, none)
  for at, node in reverse tree.nodes {
    invariant every other in 0..tree.nodes.size {
      if newest[other] is some(time) {
        any inner in 0..tree.nodes.size {
          is_file_in(tree, inner, other) and own_time(tree, datings, inner) == time
        }
      }
    }

    invariant every done in at..tree.nodes.size {
      (if tree.nodes[done].kind != :folder {
        newest[done] is some(time) and time == own_time(tree, datings, done)
      })
        and (if newest[done] is some(time) {
          newest[tree.nodes[done].parent] is some(above) and above >= time
        })
    }

    prove every inner in 0..tree.nodes.size {
      if is_within(tree, inner, at) { is_within(tree, inner, node.parent) }
    } by {
      within_is_transitive(tree, inner, at, node.parent)
    }

    if node.kind != :folder { newest[at] = modified_at(tree, datings, at) }
    if newest[at] is some(time) {
      newest[node.parent] = max(time, newest[node.parent] else time)
    }
  }

  prove every inner in 0..tree.nodes.size {
    every outer in 0..tree.nodes.size {
      if newest[inner] is some(time) and is_within(tree, inner, outer) {
        newest[outer] is some(above) and above >= time
      }
    }
  }

  newest
}

pub fn contents_of(tree: Tree, datings: [Dating]) -> List<Contents> {
  claim are_contents(tree, datings, result)

  newest = find_newest(tree, datings)
  newest_on_disk = find_newest(tree, [])
  unseen_marks = tree.nodes.map(node => {
    node.obstacle is some(obstacle) and (obstacle == :unreadable or node.kind == :folder)
  })

  with_data = find_data(tree)
  with_unseen = spread_upward(tree, unseen_marks)
  List.filled_by(tree.nodes.size, at => {
    Contents {
      modified: newest[at] else modified_at(tree, datings, at),
      modified_on_disk: newest_on_disk[at] else tree.nodes[at].modified,
      has_data: with_data[at],
      is_partly_unseen: with_unseen[at],
    }
  })
}

// Returns the date in a name that each node's newest file has its time from, if it does. A name
// wins a tie with a time on disk.
pub fn newest_stamps(tree: Tree, datings: [Dating], contents: [Contents]) -> List<Moment?> {
  var found = List<Moment?>.filled(tree.nodes.size, none)
  for at, node in reverse tree.nodes {
    if node.kind != :folder and datings[at] is :named(stamp) { found[at] = stamp }
    if found[at] is some(stamp) and contents[at].modified == contents[node.parent].modified {
      found[node.parent] = stamp
    }
  }

  found
}
