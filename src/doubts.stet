// Finds the signs that a rule does less than it seems to, for a plan to warn of.
import system
import ./dating { Dating }
import ./matching { is_named, matches_of }
import ./rules { Choice, Rule }
import ./tree { Tree }

pub data Doubts {
  matches_nothing: Bool,
  idle_choices: List<Size>,  // The places of the choices that match nothing, if others do match.
  links: List<Size>,         // The symbolic links that a keep rule names, in order of their paths.
  dateless: List<Size>,      // The matches in which a dated rule finds no date, in the same order.
}

// Whether the choice names any of what its rule does.
spec fn is_used(tree: Tree, matches: [Int], choice: Choice) -> Bool {
  any at in matches {
    tree.nodes.get(at) is some(node)
      and choice.matches(system.decode_file_name(node.path), node.kind == :folder)
  }
}

// Whether these are all of the doubts about the rule, and no others.
pub spec fn are_doubts(tree: Tree, datings: [Dating], rule: Rule, doubts: Doubts) -> Bool {
  opaque

  doubts.matches_nothing == (every node in 0..tree.nodes.size { not is_named(tree, rule, node) })
    and (every place, choice in rule.choices {
      doubts.idle_choices.has(place)
        == (rule.action is not :value(_, _)
          and not doubts.matches_nothing
          and not is_used(tree, matches_of(tree, rule), choice))
    })
    and every at, node in tree.nodes {
      doubts.links.has(at)
          == (rule.action is :keep(_) and node.kind == :symlink and is_named(tree, rule, at))
        and doubts.dateless.has(at)
          == (rule.action is :dated and datings.get(at) == :dateless and is_named(tree, rule, at))
    }
}

fn find_idle(tree: Tree, choices: [Choice], matches: [Size]) -> List<Size> {
  proved require every at in matches { at < tree.nodes.size }
  claim every place, choice in choices { result.has(place) == not is_used(tree, matches, choice) }

  var idle = List<Size>.filled_by(choices.size, place => place)
  for done, at in matches {
    invariant every place, choice in choices {
      idle.has(place) == not is_used(tree, matches[..done], choice)
    }

    if idle.is_empty() { break }
    path = system.decode_file_name(tree.nodes[at].path)
    idle.retain(place => not choices[place].matches(path, tree.nodes[at].kind == :folder))
  }

  idle
}

pub fn about(tree: Tree, datings: [Dating], rule: Rule, matches: [Size]) -> Doubts {
  proved require matches == matches_of(tree, rule)
  claim are_doubts(tree, datings, rule, result)

  checks_choices = rule.action is not :value(_, _) and not matches.is_empty()
  Doubts {
    matches_nothing: matches.is_empty(),
    idle_choices: if checks_choices { find_idle(tree, rule.choices, matches) } else { [] },
    links: matches.filter(at => rule.action is :keep(_) and tree.nodes[at].kind == :symlink),
    dateless: matches.filter(at => rule.action is :dated and datings[at] == :dateless),
  }
}
