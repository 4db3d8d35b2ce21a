// Works out what's in each node: whether it has data, as a backup must, and whether the walk saw
// all of it.
import ./tree { Node, Tree, is_within, within_is_transitive }

pub spec fn is_data(tree: Tree, node: Int) -> Bool {
  0 <= node < tree.nodes.size
    and tree.nodes[node].kind == :file
    and not tree.nodes[node].is_empty
    and tree.nodes[node].file is some(file)
    and tree.files[file].bytes > 0
}

// Whether the path's last name is that of a checksum, a signature or a half-written copy.
pub spec fn is_byproduct(path: [u8]) -> Bool {
  opaque

  path.ends_with(".md5")
    or path.ends_with(".sha1")
    or path.ends_with(".sha256")
    or path.ends_with(".sha512")
    or path.ends_with(".sig")
    or path.ends_with(".part")
    or path.ends_with(".partial")
    or path.ends_with(".tmp")
}

// Whether the node is a plain file with both length and space, or has one in it at any depth. A
// byproduct has no data, whatever is in it.
pub spec fn has_data(tree: Tree, node: Int) -> Bool {
  opaque

  decreases tree.nodes.size - node

  0 <= node < tree.nodes.size
    and not is_byproduct(tree.nodes[node].path)
    and (is_data(tree, node) or any inner in node + 1..tree.nodes.size {
      tree.nodes[inner].parent == node and has_data(tree, inner)
    })
}

const byproduct_endings: List<Text> = [
  ".md5", ".sha1", ".sha256", ".sha512", ".sig", ".part", ".partial", ".tmp",
]

fn has_byproduct_ending(path: [u8]) -> Bool {
  claim result == is_byproduct(path)

  byproduct_endings.any(ending => path.ends_with(ending))
}

// Returns whether each node has data.
pub fn find_data(tree: Tree) -> List<Bool> {
  claim result.size == tree.nodes.size
  claim every at in 0..tree.nodes.size { result[at] == has_data(tree, at) }

  var found = tree.nodes.map(node => {
    node.kind == :file
      and not node.is_empty
      and node.file is some(file)
      and tree.files[file].bytes > 0
  })

  for at, node in reverse tree.nodes {
    invariant every done in at..tree.nodes.size { found[done] == has_data(tree, done) }
    invariant every later in 0..at {
      found[later]
        == (is_data(tree, later) or any done in at..tree.nodes.size {
          tree.nodes[done].parent == later and has_data(tree, done)
        })
    }

    if found[at] and has_byproduct_ending(node.path) { found[at] = false }
    if found[at] { found[node.parent] = true }
  }

  found
}

// The walk doesn't enter a folder that has an obstacle, and may have no time for what's unreadable.
pub spec fn is_unseen(node: Node) -> Bool {
  node.obstacle == :unreadable or (node.kind == :folder and node.obstacle is not none)
}

// Such a node may be newer than its time says.
pub spec fn is_partly_unseen(tree: Tree, node: Int) -> Bool {
  opaque
  any inner in 0..tree.nodes.size {
    is_unseen(tree.nodes[inner]) and is_within(tree, inner, node)
  }
}

// Returns whether each node is unseen, or has something unseen in it.
pub fn find_partly_unseen(tree: Tree) -> List<Bool> {
  claim result.size == tree.nodes.size
  claim every at in 0..tree.nodes.size { result[at] == is_partly_unseen(tree, at) }

  var found = tree.nodes.map(node => {
    node.obstacle is some(obstacle) and (obstacle == :unreadable or node.kind == :folder)
  })

  for at, node in reverse tree.nodes {
    invariant every other in 0..tree.nodes.size {
      (if found[other] { is_partly_unseen(tree, other) })
        and (if is_unseen(tree.nodes[other]) { found[other] })
    }

    invariant every done in at..tree.nodes.size {
      if found[done] { found[tree.nodes[done].parent] }
    }

    prove every inner in 0..tree.nodes.size {
      if is_within(tree, inner, at) { is_within(tree, inner, node.parent) }
    } by {
      within_is_transitive(tree, inner, at, node.parent)
    }

    if found[at] { found[node.parent] = true }
  }

  prove every inner in 0..tree.nodes.size {
    every outer in 0..tree.nodes.size {
      if found[inner] and is_within(tree, inner, outer) { found[outer] }
    }
  }

  found
}
