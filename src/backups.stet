// Picks the backups that a keep-newest rule keeps. To err toward keeping, matches with the same
// time use up one place between them, and none is used by a match that has no data, is a byproduct
// or is dated in the future. A match that the walk couldn't see all of is always kept, since it may
// be the newest.
import ./dating { Contents, are_contents, has_data, is_partly_unseen, time_of }
import ./rules { Count }
import ./tree { Tree }

// Whether the path's last name is that of a checksum, a signature or a half-written copy.
pub spec fn is_byproduct(path: [u8]) -> Bool {
  opaque

  path.ends_with(".md5")
    or path.ends_with(".sha1")
    or path.ends_with(".sha256")
    or path.ends_with(".sha512")
    or path.ends_with(".sig")
    or path.ends_with(".part")
    or path.ends_with(".partial")
    or path.ends_with(".tmp")
}

pub spec fn is_backup_in(tree: Tree, now: Int, node: Int, folder: Int) -> Bool {
  tree.nodes.get(node) is some(found)
    and found.parent == folder
    and not is_byproduct(found.path)
    and has_data(tree, node)
    and time_of(tree, node) <= now
}

// Whether the folder has `count` backups that are newer than `time`, each newer than the last.
pub spec fn has_newer(
  tree: Tree,
  matches: [Int],
  now: Int,
  folder: Int,
  time: Int,
  count: Int,
) -> Bool {
  decreases count

  count <= 0 or any other in matches {
    is_backup_in(tree, now, other, folder)
      and time_of(tree, other) > time
      and has_newer(tree, matches, now, folder, time_of(tree, other), count - 1)
  }
}

pub spec fn is_among_newest(tree: Tree, matches: [Int], count: Int, now: Int, node: Int) -> Bool {
  opaque

  matches.has(node)
    and tree.nodes.get(node) is some(found)
    and (is_partly_unseen(tree, node)
      or not has_newer(tree, matches, now, found.parent, time_of(tree, node), count))
}

// Whether `times` has the time of each of the folder's backups once, newest first.
spec fn are_times_in(tree: Tree, matches: [Int], now: Int, folder: Int, times: [Int]) -> Bool {
  times.strictly_sorted((a, b) => a > b)
    and (every at in matches {
      if is_backup_in(tree, now, at, folder) { times.has(time_of(tree, at)) }
    })
    and (every time in times {
      any at in matches {
        is_backup_in(tree, now, at, folder) and time_of(tree, at) == time
      }
    })
}

proof fn newer_by_place(
  tree: Tree,
  matches: [Int],
  now: Int,
  folder: Int,
  times: [Int],
  time: Int,
  count: Int,
) {
  require are_times_in(tree, matches, now, folder, times), count >= 1
  decreases count
  claim has_newer(tree, matches, now, folder, time, count)
    == (count <= times.size and times[count - 1] > time)

  if count > 1 {
    prove every other in matches {
      has_newer(tree, matches, now, folder, time_of(tree, other), count - 1)
        == (count - 1 <= times.size and times[count - 2] > time_of(tree, other))
    } by {
      newer_by_place(tree, matches, now, folder, times, time_of(tree, other), count - 1)
    }
  }
}

const byproduct_endings: List<Text> = [
  ".md5", ".sha1", ".sha256", ".sha512", ".sig", ".part", ".partial", ".tmp",
]

fn has_byproduct_ending(path: [u8]) -> Bool {
  claim result == is_byproduct(path)

  byproduct_endings.any(ending => path.ends_with(ending))
}

// Returns the times of the siblings that use up a place, newest first and with no repeats.
fn backup_times(contents: [Contents], siblings: [Size], now: i128) -> List<i128> {
  proved require every at in siblings { at < contents.size }
  claim result.strictly_sorted((a, b) => a > b)
  claim every at in siblings {
    if contents[at].has_data and contents[at].modified <= now { result.has(contents[at].modified) }
  }

  claim every time in result {
    any at in siblings {
      contents[at].has_data and contents[at].modified == time and time <= now
    }
  }

  backups = siblings.filter(at => contents[at].has_data and contents[at].modified <= now)
  var times = backups.map(at => contents[at].modified)
  times.sort_with((a, b) => a > b)
  times.dedup()
  times
}

// Returns the matches that are among the `count` newest in their folders.
pub fn newest_of(
  tree: Tree,
  contents: [Contents],
  matches: [Size],
  count: Count,
  now: i128,
) -> List<Size> {
  proved require are_contents(tree, contents)
  proved require every at in matches { at < tree.nodes.size }
  claim every at in result { at < tree.nodes.size }
  claim every at in 0..tree.nodes.size {
    result.has(at) == is_among_newest(tree, matches, count, now, at)
  }

  var oldest_kept = Map<Size, i128>()  // A folder with too few backups isn't here, and keeps all.
  by_folder = matches.group_by(at => tree.nodes[at].parent)
  for folder, siblings in by_folder {
    invariant every at in matches {
      parent = tree.nodes[at].parent
      if _rest.has(parent) {
        not oldest_kept.has(parent)
      } else {
        has_newer(tree, matches, now, parent, time_of(tree, at), count)
          == (oldest_kept.get(parent) is some(time) and time > time_of(tree, at))
      }
    }

    rivals = siblings.filter(at => not has_byproduct_ending(tree.nodes[at].path))
    times = backup_times(contents, rivals, now)
    prove every at in matches {
      if tree.nodes[at].parent == folder { siblings.has(at) }
    }

    prove are_times_in(tree, matches, now, folder, times)
    prove every at in matches {
      has_newer(tree, matches, now, folder, time_of(tree, at), count)
        == (count <= times.size and times[count - 1] > time_of(tree, at))
    } by {
      newer_by_place(tree, matches, now, folder, times, time_of(tree, at), count)
    }

    if times.get(count - 1) is some(time) { oldest_kept[folder] = time }
  }

  matches.filter(at => {
    contents[at].is_partly_unseen
      or contents[at].modified
        >= (oldest_kept.get(tree.nodes[at].parent) else contents[at].modified)
  })
}

// A match is only let go for a newer one in its folder that has data, isn't a byproduct, isn't
// dated in the future and is kept. Whether that one can be restored from is up to the rule's
// pattern.
pub proof fn a_newer_backup_stays(tree: Tree, matches: [Int], count: Int, now: Int, node: Int) {
  require count >= 1, 0 <= node < tree.nodes.size, matches.has(node)
  require not is_among_newest(tree, matches, count, now, node)
  decreases max(now - time_of(tree, node), 0)
  claim any other in matches {
    is_backup_in(tree, now, other, tree.nodes[node].parent)
      and time_of(tree, other) > time_of(tree, node)
      and is_among_newest(tree, matches, count, now, other)
  }

  folder = tree.nodes[node].parent
  place = matches.find_where(other => {
    is_backup_in(tree, now, other, folder) and time_of(tree, other) > time_of(tree, node)
  })

  if place is some(at) and not is_among_newest(tree, matches, count, now, matches[at]) {
    a_newer_backup_stays(tree, matches, count, now, matches[at])
  }
}
