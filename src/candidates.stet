// Lists what a plan removes, with the reason for each.
import time
import ./planner
import ./retention { Standing }
import ./rules { Rule }
import ./safety { bytes_back, is_allowed, space_freed }
import ./tree { Tree, is_within, paths_agree, takes }

// Another candidate that has a name of a file that this one helps to free, and whether there are
// more of those.
pub data Link { node: Size, has_more: Bool = false }

// A file or a folder to remove. A file with names in several candidates counts in the first.
pub data Candidate { node: Size, bytes: Int, loss: Int, reason: Text, link: Link? }

// No path in the list is repeated or inside another, and removing them takes just what's `gone`.
pub spec fn cover_exactly(tree: Tree, gone: [Bool], tops: [Int]) -> Bool {
  gone.size == tree.nodes.size
    and (every top in tops { 0 < top < tree.nodes.size })
    and (every a, top in tops {
      every b, other in tops {
        a == b or not takes(tree.nodes[top].path, tree.nodes[other].path)
      }
    })
    and (every at, node in tree.nodes {
      gone[at] == any top in tops { takes(tree.nodes[top].path, node.path) }
    })
}

// The folder itself stays, and any other that goes takes its contents.
spec fn is_closed(tree: Tree, gone: [Bool]) -> Bool {
  gone.size == tree.nodes.size and not gone[0] and every at, node in tree.nodes {
    if gone[node.parent] { gone[at] }
  }
}

spec fn are_outermost(tree: Tree, gone: [Bool], tops: [Int]) -> Bool {
  gone.size == tree.nodes.size
    and tops.all_distinct(top => top)
    and (every top in tops { 0 <= top < tree.nodes.size })
    and every at, node in tree.nodes { tops.has(at) == (gone[at] and not gone[node.parent]) }
}

proof fn outermost_cover(tree: Tree, gone: [Bool], tops: [Int]) {
  require is_closed(tree, gone), are_outermost(tree, gone, tops)
  claim cover_exactly(tree, gone, tops)

  prove every top in tops { 0 < top < tree.nodes.size }
  prove every at in 0..tree.nodes.size {
    every top in tops {
      takes(tree.nodes[top].path, tree.nodes[at].path) == is_within(tree, at, top)
    }
  } by {
    paths_agree(tree, at, top)
  }

  prove every at in 0..tree.nodes.size {
    gone[at] == any top in tops { is_within(tree, at, top) }
  }

  prove every top in tops {
    every other in tops { top == other or not is_within(tree, other, top) }
  }
}

// Returns the nodes that go and aren't inside another that does.
fn outermost(tree: Tree, gone: [Bool]) -> List<Size> {
  require gone.size == tree.nodes.size
  claim are_outermost(tree, gone, result)

  var tops = List<Size>()
  for at, node in tree.nodes {
    invariant tops.all_distinct(top => top) and every top in tops { top < at }

    if gone[at] and not gone[node.parent] { tops.push(at) }
  }

  tops
}

// What's known of the files in one candidate. The nodes are those that stand out among them.
data Tally {
  bytes: Int = 0,
  loss: Int = 0,
  names: Int = 0,
  least_valued: Size? = none,
  most_valued: Size? = none,
  newest: Size? = none,
  link: Link? = none,
}

fn Tally.add_link(edit self, node: Size) {
  link = @link else Link { node }
  @link = Link { node: link.node, has_more: link.has_more or link.node != node }
}

fn Tally.add_name(edit self, standings: [Standing], at: Size) {
  standing = standings[at]
  @names += 1
  @loss += standing.rate()
  if standing.value <= standings[@least_valued else at].value { @least_valued = at }
  if standing.value >= standings[@most_valued else at].value { @most_valued = at }

  // A date in a name wins a tie with a time on disk.
  newest = standings[@newest else at]
  if (standing.age, standing.stamp is none) <= (newest.age, newest.stamp is none) { @newest = at }
}

// Returns the place in `tops` of the candidate that each node goes with.
fn owners_of(tree: Tree, tops: [Size]) -> List<Size?> {
  claim result.size == tree.nodes.size
  claim every top in tops { result[top] is not none }
  claim every at, node in tree.nodes {
    if result[node.parent] is not none { result[at] is not none }
  }

  var owners = List<Size?>.filled(tree.nodes.size, none)
  for index, at in tops { owners[at] = index }
  for at, node in tree.nodes {
    if owners[at] is none { owners[at] = owners[node.parent] }
  }

  owners
}

// Returns the first candidate that has one of each file's names. That needn't have the first name,
// since "a-1" comes after the folder "a" but before "a/x".
fn first_owners_of(tree: Tree, owners: [Size?]) -> List<Size?> {
  require owners.size == tree.nodes.size
  claim result.size == tree.files.size
  claim every at, node in tree.nodes {
    if node.file is some(file) and owners[at] is not none { result[file] is not none }
  }

  var firsts = List<Size?>.filled(tree.files.size, none)
  for at, node in tree.nodes {
    if node.file is some(file) and owners[at] is some(owner) {
      firsts[file] = min(owner, firsts[file] else owner)
    }
  }

  firsts
}

fn tallies_of(tree: Tree, standings: [Standing], gone: [Bool], tops: [Size]) -> List<Tally> {
  proved require is_closed(tree, gone), are_outermost(tree, gone, tops)
  claim result.size == tops.size
  claim result.sum(tally => tally.bytes) == space_freed(tree, gone)

  owners = owners_of(tree, tops)
  first_owners = first_owners_of(tree, owners)
  is_freed = safety.freed_files(tree, gone)
  prove every at in 0..tree.nodes.size {
    if gone[at] { owners[at] is not none }
  }

  var tallies = List.filled(tops.size, Tally {})
  var last_owners = List<Size?>.filled(tree.files.size, none)  // These leave out the first owner.
  for at, node in tree.nodes {
    (some(file), some(owner)) = (node.file, owners[at]) else continue
    tallies[owner].add_name(standings, at)
    if is_freed[file] and first_owners[file] is some(first) and first != owner {
      // Linking it with the first and the last is enough for each to see if there's more than one.
      for other in [first, last_owners[file] else first] {
        if other == owner { continue }
        tallies[owner].add_link(tops[other])
        tallies[other].add_link(tops[owner])
      }

      last_owners[file] = owner
    }
  }

  rates = planner.file_rates(tree, standings)
  for at, file in tree.files {
    invariant tallies.sum(tally => tally.bytes)
      == range_list(0, at).sum(done => bytes_back(tree, gone, done))

    if is_freed[at] and first_owners[at] is some(first) {
      tallies[first].bytes += file.bytes
      tallies[first].loss += planner.data_loss(file, rates[at])
    }
  }

  tallies
}

fn value_text(all_rules: [Rule], least: Standing, most: Standing) -> Text {
  if least.value != most.value { return "values {least.value} to {most.value}" }
  rule = most.value_rule else return "default value"
  "value {most.value} (line {all_rules[rule].line})"
}

fn age_text(standing: Standing) -> Text {
  if standing.age < 0 { return "dated in the future" }
  if standing.stamp is some(stamp) { return "dated {time.date(stamp)}" }
  "{standing.days_old().with_noun("day", "days")} old"
}

fn reason_for(
  tree: Tree,
  all_rules: [Rule],
  standings: [Standing],
  at: Size,
  tally: Tally,
) -> Text {
  (some(least), some(most), some(newest)) =
    (tally.least_valued, tally.most_valued, tally.newest) else panic("a candidate has a file in it")

  var parts = List<Text>()
  if standings[at].superseded is some(rule) {
    parts.push("newer ones are kept (line {all_rules[rule].line})")
  }

  is_folder = tree.nodes[at].kind == :folder
  if standings[at].unit is some(unit) {
    parts.push("all or nothing (line {all_rules[unit.rule].line})")
  } else if is_folder {
    parts.push("everything in it goes")
  }

  if is_folder { parts.push(tally.names.with_noun("file", "files")) }
  parts.push(value_text(all_rules, standings[least], standings[most]))
  parts.push(
    if is_folder { "newest {age_text(standings[newest])}" } else { age_text(standings[newest]) }
  )
  parts.join(", ")
}

pub fn list(tree: Tree, all_rules: [Rule], standings: [Standing], gone: [Bool]) -> List<Candidate> {
  proved require is_allowed(tree, standings, gone)
  claim cover_exactly(tree, gone, result.map(candidate => candidate.node))
  claim result.sum(candidate => candidate.bytes) == space_freed(tree, gone)

  tops = outermost(tree, gone)
  proof outermost_cover(tree, gone, tops)
  tallies = tallies_of(tree, standings, gone, tops)
  List.filled_by(tops.size, index => {
    tally = tallies[index]
    reason = reason_for(tree, all_rules, standings, tops[index], tally)
    Candidate { node: tops[index], bytes: tally.bytes, loss: tally.loss, reason, link: tally.link }
  })
}
