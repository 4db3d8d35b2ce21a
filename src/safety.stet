// Decides which removals the rules allow, and how much space one really frees. A removal is a list
// that says of each node whether it goes. The search only proposes one, and `approve` has the last
// word.
import ./policy { is_whole, keeps_rules, unit_of }
import ./retention { Standing, follow_rules }
import ./rules { Rule }
import ./tree { Tree, is_same_file, is_within, mirrors }
import ./walk { Entry }

// The folder itself and all that's protected stay. A folder takes its contents with it, and what's
// in an all-or-nothing folder takes the folder.
pub spec fn is_allowed(tree: Tree, standings: [Standing], gone: [Bool]) -> Bool {
  standings.size == tree.nodes.size
    and gone.size == tree.nodes.size
    and not gone[0]
    and every at in 1..tree.nodes.size {
      parent = tree.nodes[at].parent
      (if gone[at] { standings[at].hold is none })
        and (if gone[parent] { gone[at] })
        and (if gone[at] and standings[parent].unit is not none { gone[parent] })
    }
}

// A file's space comes back only if all of its links are in the folder, and all of them go.
pub spec fn is_freed(tree: Tree, gone: [Bool], file: Int) -> Bool {
  0 <= file < tree.files.size
    and gone.size == tree.nodes.size
    and tree.nodes.count(node => node.file == file) >= tree.files[file].links
    and every at in 0..tree.nodes.size {
      if tree.nodes[at].file == file { gone[at] }
    }
}

pub spec fn bytes_back(tree: Tree, gone: [Bool], file: Int) -> Int {
  if is_freed(tree, gone, file) { tree.files[file].bytes } else { 0 }
}

// This adds up files and not names, so each counts once.
pub spec fn space_freed(tree: Tree, gone: [Bool]) -> Int {
  range_list(0, tree.files.size).sum(file => bytes_back(tree, gone, file))
}

pub fn allows(tree: Tree, standings: [Standing], gone: [Bool]) -> Bool {
  require standings.size == tree.nodes.size
  claim result == is_allowed(tree, standings, gone)

  if gone.size != tree.nodes.size or gone[0] { return false }
  for at in 1..tree.nodes.size {
    parent = tree.nodes[at].parent
    if gone[at] and standings[at].hold is not none { return false }
    if gone[parent] and not gone[at] { return false }
    if gone[at] and not gone[parent] and standings[parent].unit is not none { return false }
  }

  true
}

// Returns the largest removal that the rules allow.
pub fn removable(tree: Tree, standings: [Standing]) -> List<Bool> {
  require standings.size == tree.nodes.size
  claim is_allowed(tree, standings, result)
  claim every other: List<Bool> {
    if is_allowed(tree, standings, other) { is_part_of(other, result) }
  }

  var can_go = List.filled(tree.nodes.size, true)
  can_go[0] = false

  // What's protected keeps every folder above it.
  for at in reverse 1..tree.nodes.size {
    invariant every done in at..tree.nodes.size {
      (if can_go[done] { standings[done].hold is none })
        and (if can_go[tree.nodes[done].parent] { can_go[done] })
    }

    if standings[at].hold is not none { can_go[at] = false }
    if not can_go[at] { can_go[tree.nodes[at].parent] = false }
  }

  // An all-or-nothing folder that has to stay keeps all that's in it.
  for at in 1..tree.nodes.size {
    invariant can_go.size == tree.nodes.size and not can_go[0]
    invariant every node in 1..tree.nodes.size {
      above = tree.nodes[node].parent
      (if can_go[node] { standings[node].hold is none })
        and (if can_go[above] { can_go[node] })
        and (if node < at and can_go[node] and standings[above].unit is not none { can_go[above] })
    }

    parent = tree.nodes[at].parent
    if standings[parent].unit is not none and not can_go[parent] { can_go[at] = false }
  }

  can_go
}

pub spec fn is_part_of(smaller: [Bool], larger: [Bool]) -> Bool {
  smaller.size == larger.size and every at in 0..smaller.size {
    if smaller[at] { larger[at] }
  }
}

// Says of each file whether the removal frees it.
pub fn freed_files(tree: Tree, gone: [Bool]) -> List<Bool> {
  require gone.size == tree.nodes.size
  claim result.size == tree.files.size
  claim every file in 0..tree.files.size { result[file] == is_freed(tree, gone, file) }

  var names = List.filled(tree.files.size, 0), has_kept_name = List.filled(tree.files.size, false)
  for at, node in tree.nodes {
    invariant every file in 0..tree.files.size {
      names[file] == tree.nodes[..at].count(earlier => earlier.file == file)
    }

    invariant every file in 0..tree.files.size {
      has_kept_name[file]
        == any earlier in 0..at { tree.nodes[earlier].file == file and not gone[earlier] }
    }

    file = node.file else continue
    names[file] += 1
    if not gone[at] { has_kept_name[file] = true }
  }

  List.filled_by(tree.files.size, file => {
    u64(names[file]) >= tree.files[file].links and not has_kept_name[file]
  })
}

pub fn freed_bytes(tree: Tree, gone: [Bool]) -> Int {
  require gone.size == tree.nodes.size
  claim result == space_freed(tree, gone)

  is_free = freed_files(tree, gone)
  var total = 0
  for at in 0..tree.files.size {
    if is_free[at] { total += tree.files[at].bytes }
  }

  total
}

// Only `approve` makes one of these.
pub type Approved {
  pub readonly gone: List<Bool>,
  pub readonly freed: Int,
  pub readonly shortfall: Int,
}

pub type Rejected = breaks_a_rule | gives_up_early

pub fn approve(tree: Tree, standings: [Standing], target: Size, proposed: [Bool]) -> Approved {
  require standings.size == tree.nodes.size
  claim if succeeds {
    result.gone == proposed and is_allowed(tree, standings, result.gone)
  }

  claim if succeeds { result.freed == space_freed(tree, result.gone) }
  claim if succeeds { result.shortfall == max(target - result.freed, 0) }

  // If there's a shortfall, no removal that the rules allow would free more.
  claim if succeeds and result.shortfall > 0 {
    every other: List<Bool> {
      if is_allowed(tree, standings, other) { space_freed(tree, other) <= result.freed }
    }
  }

  claim if is_allowed(tree, standings, proposed) and space_freed(tree, proposed) >= target {
    succeeds
  }

  if not allows(tree, standings, proposed) { fail Rejected.breaks_a_rule }
  freed = freed_bytes(tree, proposed)
  if freed < target {
    most = removable(tree, standings)
    if freed < freed_bytes(tree, most) { fail Rejected.gives_up_early }

    // Any allowed removal is part of the largest one, so it frees no more.
    prove every other: List<Bool> {
      if is_allowed(tree, standings, other) { space_freed(tree, other) <= space_freed(tree, most) }
    }
  }

  Approved { gone: proposed, freed, shortfall: max(target - freed, 0) }
}

// A node has a unit just when it's an all-or-nothing folder or is in one.
proof fn unit_is_whole(tree: Tree, all_rules: [Rule], node: Int) {
  require 0 <= node < tree.nodes.size
  decreases node
  claim (unit_of(tree, all_rules, node) is not none) == any folder in 0..tree.nodes.size {
    is_whole(tree, all_rules, folder) and is_within(tree, node, folder)
  }

  if node > 0 { unit_is_whole(tree, all_rules, tree.nodes[node].parent) }
}

// The marks allow just the removals that keep the rules.
pub proof fn marks_are_rules(
  tree: Tree,
  all_rules: [Rule],
  now: Int,
  standings: [Standing],
  gone: [Bool],
) {
  require follow_rules(tree, all_rules, now, standings)
  claim is_allowed(tree, standings, gone) == keeps_rules(tree, all_rules, now, gone)

  prove every node in 0..tree.nodes.size {
    (standings[node].unit is not none) == any folder in 0..tree.nodes.size {
      is_whole(tree, all_rules, folder) and is_within(tree, node, folder)
    }
  } by {
    unit_is_whole(tree, all_rules, node)
  }

  if is_allowed(tree, standings, gone) {
    prove every folder in 0..gone.size {
      every node in 0..gone.size {
        if is_within(tree, node, folder) and gone[folder] { gone[node] }
      }
    }

    prove every folder in 0..gone.size {
      every node in 0..gone.size {
        if is_within(tree, node, folder) and is_whole(tree, all_rules, folder) and gone[node] {
          gone[folder]
        }
      }
    }
  } else {
    prove every node in 1..tree.nodes.size { is_within(tree, node, tree.nodes[node].parent) }
  }
}

// The promise, in the walk's own terms. When a name's file counts as freed, the walk reported as
// many names with its device and inode as it has links, they all go, and it counts as its blocks.
pub proof fn promise_is_as_reported(
  tree: Tree,
  start: [u8],
  entries: [Entry],
  all_rules: [Rule],
  now: Int,
  gone: [Bool],
  name: Size,
  file: Size,
) {
  require mirrors(tree, start, entries), keeps_rules(tree, all_rules, now, gone)
  require name < tree.nodes.size and tree.nodes[name].file == file and is_freed(tree, gone, file)
  claim entries.count(other => is_same_file(entries[name], other)) == entries[name].links
  claim every at, other in entries {
    if is_same_file(entries[name], other) { gone[at] }
  }

  claim bytes_back(tree, gone, file) == entries[name].blocks * 512
}
