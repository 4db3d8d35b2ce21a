// Applies the rules to the tree, to say what's protected, what's all or nothing and what things are
// worth.
import system
import ./backups
import ./dating { contents_of }
import ./rules { Rule, Value }
import ./tree { Tree }
import ./walk { Obstacle }

const second = 1_000_000_000
const day = 86_400 * second

// Why a node is protected. Here and below, a rule is named by its place in the list.
pub type Hold = rule(Size) | obstacle(Obstacle)

// An all-or-nothing folder.
pub data Unit { folder: Size, rule: Size }

// What the rules say of one node.
pub data Standing {
  hold: Hold? = none,
  unit: Unit? = none,        // The outermost one that the node is, or is in.
  superseded: Size? = none,  // The keep-newest rule that names it, if that keeps only newer ones.
  value: Value = rules.default_value,
  value_rule: Size? = none,
  age: i128 = 0,  // In nanoseconds. It's negative for a date in the future.
}

pub data Retention { standings: List<Standing>, unmatched_rules: List<Size> }

// A date in the future is as new as can be.
pub fn Standing.days_old(self) -> Int { Int(max(@age, 0) / day) }

// Returns the loss for each KiB of the node. That's its value times 200 when it's new, falling to
// 150 at 30 days and toward 100 after that, so that the older of two like things goes first.
pub fn Standing.rate(self) -> Int { @value * (100 + 3000 / (30 + @days_old())) }

// Returns the nodes in `tops` and all that's inside them.
fn with_insides(tree: Tree, tops: [Size]) -> List<Size> {
  var is_covered = List.filled(tree.nodes.size, false), covered = List<Size>()
  for at in tops { is_covered[at] = true }
  for at, node in tree.nodes {
    if is_covered[node.parent] { is_covered[at] = true }
    if is_covered[at] { covered.push(at) }
  }

  covered
}

// Returns the nodes that each rule's pattern names. No pattern names the folder itself.
fn find_matches(tree: Tree, all_rules: [Rule]) -> List<List<Size>> {
  var matches = List.filled(all_rules.size, List<Size>())
  for at in 1..tree.nodes.size {
    path = system.decode_file_name(tree.nodes[at].path)
    for index, rule in all_rules {
      if rule.matches(path, tree.nodes[at].kind == :folder) { matches[index].push(at) }
    }
  }

  matches
}

pub fn apply(tree: Tree, all_rules: [Rule], at_time: Moment) -> Retention {
  now = i128(at_time.micros()) * 1000
  contents = contents_of(tree)
  matches = find_matches(tree, all_rules)
  var standings = List.filled(tree.nodes.size, Standing {})

  // The all-or-nothing folders come first, since all that's in one shares its age.
  for index, rule in all_rules {
    if rule.action is not :whole { continue }
    for folder in matches[index] { standings[folder].unit = Unit { folder, rule: index } }
  }

  for at, node in tree.nodes {
    if standings[node.parent].unit is some(outer) { standings[at].unit = outer }
    standings[at].age = now - contents[standings[at].unit?.folder else at].modified
    if node.obstacle is some(obstacle) { standings[at].hold = :obstacle(obstacle) }
  }

  for index, rule in all_rules {
    match rule.action {
      :whole => {}
      :keep(newer_than) => for at in with_insides(tree, matches[index]) {
        if newer_than is some(limit) and standings[at].age > i128(limit) * second { continue }
        standings[at].protect(index)
      }
      :keep_newest(count) => {
        newest = backups.newest_of(tree, contents, matches[index], count, now)
        for at in with_insides(tree, newest) { standings[at].protect(index) }
        for at in with_insides(tree, matches[index]) {
          if standings[at].hold is none { standings[at].superseded = index }
        }
      }
      :value(value, older_than) => for at in with_insides(tree, matches[index]) {
        if older_than is some(limit) and standings[at].age <= i128(limit) * second { continue }
        standings[at].value = value
        standings[at].value_rule = index
      }
    }
  }

  var unmatched_rules = List<Size>()
  for index, found in matches {
    if found.is_empty() { unmatched_rules.push(index) }
  }

  Retention { standings, unmatched_rules }
}

// The first reason is the one that's shown.
fn Standing.protect(edit self, rule: Size) {
  if @hold is none { @hold = :rule(rule) }
}
