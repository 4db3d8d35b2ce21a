// Finds the signs that a rule does less than it seems to, for a plan to warn of.
import ./policy { is_named, matches_of }
import ./rules { Rule }
import ./tree { Tree }

pub data Doubts {
  matches_nothing: Bool,
  links: List<Size>,  // The symbolic links that a keep rule names, in order of their paths.
}

// Whether these are all of the doubts about the rule, and no others.
pub spec fn are_doubts(tree: Tree, rule: Rule, doubts: Doubts) -> Bool {
  opaque

  doubts.matches_nothing == (every node in 0..tree.nodes.size { not is_named(tree, rule, node) })
    and every at, node in tree.nodes {
      doubts.links.has(at)
        == (rule.action is :keep(_) and node.kind == :symlink and is_named(tree, rule, at))
    }
}

pub fn about(tree: Tree, rule: Rule, matches: [Size]) -> Doubts {
  proved require matches == matches_of(tree, rule)
  claim are_doubts(tree, rule, result)

  Doubts {
    matches_nothing: matches.is_empty(),
    links: matches.filter(at => rule.action is :keep(_) and tree.nodes[at].kind == :symlink),
  }
}
