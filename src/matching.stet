// Finds the nodes that each rule's pattern names, which are the rule's matches.
import system
import ./rules { Rule }
import ./tree { Tree }

// Whether the rule's pattern names this very node. No pattern names the folder itself.
pub spec fn is_named(tree: Tree, rule: Rule, node: Int) -> Bool {
  opaque

  0 < node < tree.nodes.size
    and rule.matches(
      system.decode_file_name(tree.nodes[node].path),
      tree.nodes[node].kind == :folder,
    )
}

pub spec fn matches_of(tree: Tree, rule: Rule) -> [Int] {
  claim every node in result { is_named(tree, rule, node) }
  claim every node in 0..tree.nodes.size {
    if is_named(tree, rule, node) { result.has(node) }
  }

  nodes = range_list(1, tree.nodes.size)
  prove every node in 1..tree.nodes.size { nodes[node - 1] == node }
  nodes.filter(node => is_named(tree, rule, node))
}

pub spec fn are_matches(tree: Tree, all_rules: [Rule], matches: [List<Size>]) -> Bool {
  matches.size == all_rules.size
    and every index, rule in all_rules { matches[index] == matches_of(tree, rule) }
}

// Returns the nodes that each rule's pattern names.
pub fn find_matches(tree: Tree, all_rules: [Rule]) -> List<List<Size>> {
  claim are_matches(tree, all_rules, result)

  var matches = List.filled(all_rules.size, List<Size>())
  for at in 1..tree.nodes.size {
    invariant every index, rule in all_rules {
      matches[index] == range_list(1, at).filter(node => is_named(tree, rule, node))
    }

    path = system.decode_file_name(tree.nodes[at].path)
    for index, rule in all_rules {
      if rule.matches(path, tree.nodes[at].kind == :folder) { matches[index].push(at) }
    }
  }

  matches
}
