// Explains the space that can't be freed.
import ./retention { Hold, Standing }
import ./rules { Rule }
import ./safety
import ./tree { Tree }

// `whole` has the rule that made the folder all or nothing.
pub type Cause = held(Hold) | whole(Size) | linked_elsewhere

pub fn Cause.describe(self, all_rules: [Rule]) -> Text {
  match self {
    :held(:rule(rule)) => "line {all_rules[rule].line}: {all_rules[rule].text}"
    :held(:obstacle(obstacle)) => obstacle.reason
    :whole(rule) => "all or nothing (line {all_rules[rule].line}), and part of it must stay"
    :linked_elsewhere => "hard-linked from somewhere that wasn't walked"
  }
}

pub data Total { cause: Cause, bytes: Int, files: Int }

// `totals` has each file that can't be freed once, and the largest total first. `paths` has the
// outermost nodes of which no part may go.
pub data Kept { totals: List<Total>, paths: List<(Size, Cause)> }

fn cause_of(standing: Standing, can_go: Bool) -> Cause? {
  if can_go { return none }
  if standing.hold is some(hold) { return :held(hold) }
  :whole((try standing.unit).rule)
}

fn totals_of(tree: Tree, causes: [Cause?], can_be_freed: [Bool]) -> List<Total> {
  var file_causes = List<Cause?>.filled(tree.files.size, none)
  for at, node in tree.nodes {
    if node.file is some(file) and file_causes[file] is none { file_causes[file] = causes[at] }
  }

  var totals = Map<Cause, Total>()
  for at, file in tree.files {
    if can_be_freed[at] { continue }
    cause = file_causes[at] else :linked_elsewhere
    edit total = totals.get_or_insert(cause, Total { cause, bytes: 0, files: 0 })
    total.bytes += file.bytes
    total.files += 1
  }

  totals.values().sorted_by(total => 0 - total.bytes)
}

fn outermost_kept(tree: Tree, causes: [Cause?]) -> List<(Size, Cause)> {
  var is_all_kept = causes.map(cause => cause is not none)
  for at, node in reverse tree.nodes {
    if not is_all_kept[at] { is_all_kept[node.parent] = false }
  }

  var paths = List<(Size, Cause)>()
  for at, node in tree.nodes {
    if is_all_kept[at] and not is_all_kept[node.parent] and causes[at] is some(cause) {
      paths.push((at, cause))
    }
  }

  paths
}

pub fn explain(tree: Tree, standings: [Standing]) -> Kept {
  can_go = safety.removable(tree, standings)
  causes = List.filled_by(tree.nodes.size, at => cause_of(standings[at], can_go[at]))
  totals = totals_of(tree, causes, safety.freed_files(tree, can_go))
  Kept { totals, paths: outermost_kept(tree, causes) }
}
