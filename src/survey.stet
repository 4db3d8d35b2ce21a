// Makes the plan from a survey of the folder, and says what every plan promises.
import system
import ./candidates { Candidate, cover_exactly }
import ./planner { Plan }
import ./policy { is_protected, keeps_rules }
import ./retention { Retention, are_all_doubts, follow_rules }
import ./rules { Rule }
import ./safety { is_allowed, marks_are_rules, space_freed }
import ./tree { Tree, takes }

// What a plan was made from. `folder` is as the operator named it.
pub type Survey {
  pub readonly folder: Text,
  pub readonly tree: Tree,
  pub readonly rules: List<Rule>,
  pub readonly now: i128,
  pub readonly retention: Retention,
}
  claim follow_rules(@tree, @rules, @now, @retention.standings)
  claim are_all_doubts(@tree, @rules, @retention.doubts)

pub fn Survey.new(
  take folder: Text,
  take tree: Tree,
  take all_rules: List<Rule>,
  now: i128,
) -> Survey {
  applied = retention.apply(tree, all_rules, now)
  Survey { folder, tree, rules: all_rules, now, retention: applied }
}

pub spec fn Survey.permits(self, gone: [Bool]) -> Bool { keeps_rules(@tree, @rules, @now, gone) }

// The program's main promise. The plan keeps the rules and frees what it says, and it only falls
// short if every plan would.
pub spec fn Survey.bears_out(self, plan: Plan, target: Int) -> Bool {
  removal = plan.removal
  @permits(removal.gone)
    and removal.freed == space_freed(@tree, removal.gone)
    and removal.shortfall == max(target - removal.freed, 0)
    and (removal.shortfall == 0 or every other: List<Bool> {
      if @permits(other) { space_freed(@tree, other) <= removal.freed }
    })
}

pub fn Survey.plan(self, target: Size) -> Plan {
  claim @bears_out(result, target)

  prove every gone: List<Bool> {
    @permits(gone) == is_allowed(@tree, @retention.standings, gone)
  } by {
    marks_are_rules(@tree, @rules, @now, @retention.standings, gone)
  }

  planner.plan(@tree, @retention.standings, target)
}

// Returns what the plan's lines say.
pub fn Survey.lines_of(self, plan: Plan) -> List<Candidate> {
  proved require @permits(plan.removal.gone),
    plan.removal.freed == space_freed(@tree, plan.removal.gone)
  claim cover_exactly(@tree, plan.removal.gone, result.map(line => line.node))
  claim result.sum(line => line.bytes) == plan.removal.freed

  // Removing a line's path never takes something protected with it.
  claim every line in result {
    every at, node in @tree.nodes {
      if takes(@tree.nodes[line.node].path, node.path) { not is_protected(@tree, @rules, @now, at) }
    }
  }

  proof marks_are_rules(@tree, @rules, @now, @retention.standings, plan.removal.gone)
  candidates.list(@tree, @rules, @retention.standings, plan.removal.gone)
}

// The path begins with the folder, so that it's right from where the program was run.
pub spec fn Survey.full_path(self, at: Int) -> [u8] {
  node = @tree.nodes.get(at) else return []
  path = system.raw_name_bytes(@folder.trim_suffix("/")) + ['/'] + node.path
  if node.kind == :folder { path + ['/'] } else { path }
}

pub fn Survey.path_of(self, at: Size) -> List<u8> {
  claim result == @full_path(at)

  node = @tree.nodes[at]
  folder = system.raw_name_bytes(@folder.trim_suffix("/"))
  concat([folder, "/", node.path, if node.kind == :folder { "/" } else { "" }])
}
