// Works out how new each node is, by its files' times on disk and the dates in names.
import ./matching { are_matches, is_named }
import ./nanoseconds
import ./rules { Rule }
import ./stamps { stamp_of }
import ./tree { Tree, is_within, within_is_transitive }

// What the `dated` rules say of a node. Only the outermost match counts.
pub type Dating =
  | unmatched
  | named(Moment)  // It's a match with this date in its name, or is in one.
  | dateless       // It's a match with no date in its name.
  | in_dateless

pub spec fn is_dated_match(tree: Tree, all_rules: [Rule], node: Int) -> Bool {
  any rule in all_rules { rule.action is :dated and is_named(tree, rule, node) }
}

// The outermost match of any `dated` rule decides for all that's in it.
pub spec fn dating_of(tree: Tree, all_rules: [Rule], node: Int) -> Dating {
  decreases node

  if not 0 < node < tree.nodes.size { return :unmatched }
  match dating_of(tree, all_rules, tree.nodes[node].parent) {
    :named(stamp) => :named(stamp)
    :dateless | :in_dateless => :in_dateless
    :unmatched if not is_dated_match(tree, all_rules, node) => :unmatched
    :unmatched => if stamp_of(tree.nodes[node].path) is some(stamp) {
      :named(stamp)
    } else {
      :dateless
    }
  }
}

pub spec fn datings_of(tree: Tree, all_rules: [Rule]) -> [Dating] {
  opaque

  claim result.size == tree.nodes.size
  claim every node in 0..tree.nodes.size { result[node] == dating_of(tree, all_rules, node) }

  range_list(0, tree.nodes.size).map(node => dating_of(tree, all_rules, node))
}

// Returns what the `dated` rules say of each node.
pub fn find_datings(tree: Tree, all_rules: [Rule], matches: [List<Size>]) -> List<Dating> {
  proved require are_matches(tree, all_rules, matches)
  claim result == datings_of(tree, all_rules)

  var is_match = List.filled(tree.nodes.size, false)
  for index, rule in all_rules {
    if rule.action is not :dated { continue }
    for place, found in matches[index] {
      invariant every at in 0..tree.nodes.size {
        is_match[at]
          == (is_dated_match(tree, all_rules[..index], at) or matches[index][..place].has(at))
      }

      is_match[found] = true
    }
  }

  var datings = List<Dating>.filled(tree.nodes.size, :unmatched)
  for at in 1..tree.nodes.size {
    invariant every done in 0..at { datings[done] == dating_of(tree, all_rules, done) }

    node = tree.nodes[at]
    datings[at] = match datings[node.parent] {
      :named(stamp) => :named(stamp)
      :dateless | :in_dateless => :in_dateless
      :unmatched if not is_match[at] => :unmatched
      :unmatched => if stamp_of(node.path) is some(stamp) { :named(stamp) } else { :dateless }
    }
  }

  datings
}

// With these, no name has a date, and every node goes by its time on disk.
const no_datings: List<Dating> = []

// When the node itself counts as modified.
pub spec fn own_time(tree: Tree, datings: [Dating], node: Int) -> i128 {
  if datings.get(node) is some(:named(stamp)) { return nanoseconds.of(stamp) }
  tree.nodes.get(node)?.modified else 0
}

// Whether `inner` is the node or is in it, and isn't a folder.
pub spec fn is_file_in(tree: Tree, inner: Int, node: Int) -> Bool {
  0 <= inner < tree.nodes.size
    and tree.nodes[inner].kind != :folder
    and is_within(tree, inner, node)
}

// A folder is as new as the newest file in it. Its own time counts only if it has none, since that
// changes when a file is removed, and a half-cleared backup would then pass for the newest.
pub spec fn time_of(tree: Tree, datings: [Dating], node: Int) -> Int {
  opaque

  claim every inner in 0..tree.nodes.size {
    if is_file_in(tree, inner, node) { own_time(tree, datings, inner) <= result }
  }

  files = range_list(0, tree.nodes.size).filter(inner => is_file_in(tree, inner, node))
  files.map(inner => own_time(tree, datings, inner)).max() else own_time(tree, datings, node)
}

// What `time_of` would be with no `dated` rules.
pub spec fn time_on_disk(tree: Tree, node: Int) -> Int { time_of(tree, no_datings, node) }

fn modified_at(tree: Tree, datings: [Dating], at: Size) -> i128 {
  claim result == own_time(tree, datings, at)

  if datings.get(at) is some(:named(stamp)) { return nanoseconds.of(stamp) }
  tree.nodes[at].modified
}

// Returns the time of the newest file in each node.
fn find_newest(tree: Tree, datings: [Dating]) -> List<i128?> {
  claim result.size == tree.nodes.size
  claim every at in 0..tree.nodes.size {
    (result[at] else own_time(tree, datings, at)) == time_of(tree, datings, at)
  }

  var newest = List<i128?>.filled(tree.nodes.size, none)
  for at, node in reverse tree.nodes {
    invariant every other in 0..tree.nodes.size {
      if newest[other] is some(time) {
        any inner in 0..tree.nodes.size {
          is_file_in(tree, inner, other) and own_time(tree, datings, inner) == time
        }
      }
    }

    invariant every done in at..tree.nodes.size {
      (if tree.nodes[done].kind != :folder {
        newest[done] is some(time) and time == own_time(tree, datings, done)
      })
        and (if newest[done] is some(time) {
          newest[tree.nodes[done].parent] is some(above) and above >= time
        })
    }

    prove every inner in 0..tree.nodes.size {
      if is_within(tree, inner, at) { is_within(tree, inner, node.parent) }
    } by {
      within_is_transitive(tree, inner, at, node.parent)
    }

    if node.kind != :folder { newest[at] = modified_at(tree, datings, at) }
    if newest[at] is some(time) {
      newest[node.parent] = max(time, newest[node.parent] else time)
    }
  }

  prove every inner in 0..tree.nodes.size {
    every outer in 0..tree.nodes.size {
      if newest[inner] is some(time) and is_within(tree, inner, outer) {
        newest[outer] is some(above) and above >= time
      }
    }
  }

  newest
}

pub fn find_times(tree: Tree, datings: [Dating]) -> List<i128> {
  claim result.size == tree.nodes.size
  claim every at in 0..tree.nodes.size { result[at] == time_of(tree, datings, at) }

  newest = find_newest(tree, datings)
  List.filled_by(tree.nodes.size, at => newest[at] else modified_at(tree, datings, at))
}

pub fn find_times_on_disk(tree: Tree) -> List<i128> {
  claim result.size == tree.nodes.size
  claim every at in 0..tree.nodes.size { result[at] == time_on_disk(tree, at) }

  find_times(tree, no_datings)
}

// Returns the date in a name that each node's newest file has its time from, if it does. A name
// wins a tie with a time on disk.
pub fn newest_stamps(tree: Tree, datings: [Dating], times: [i128]) -> List<Moment?> {
  var found = List<Moment?>.filled(tree.nodes.size, none)
  for at, node in reverse tree.nodes {
    if node.kind != :folder and datings[at] is :named(stamp) { found[at] = stamp }
    if found[at] is some(stamp) and times[at] == times[node.parent] { found[node.parent] = stamp }
  }

  found
}
