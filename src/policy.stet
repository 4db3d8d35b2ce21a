// Says what the rules mean for a tree, for claims to use. None of this runs. `now` is in
// nanoseconds since 1970.
import ./backups { Series }
import ./dating { dating_of, datings_of, time_of, time_on_disk }
import ./matching { is_named, matches_of }
import ./rules { Quota, Rule }
import ./tree { Tree, is_within }

// Whether the node is one of `tops`, or is in one.
pub spec fn is_under(tree: Tree, tops: [Int], node: Int) -> Bool {
  any top in tops { is_within(tree, node, top) }
}

// A folder is all or nothing if `whole` or a calendar rule names it.
pub spec fn is_whole(tree: Tree, all_rules: [Rule], folder: Int) -> Bool {
  tree.nodes.get(folder)?.kind == :folder and any rule in all_rules {
    rule.action is :whole | :keep_backups(:calendar(_, _)) and is_named(tree, rule, folder)
  }
}

// The outermost all-or-nothing folder that the node is, or is in.
pub spec fn unit_of(tree: Tree, all_rules: [Rule], node: Int) -> Int? {
  decreases node

  if not 0 < node < tree.nodes.size { return none }
  if unit_of(tree, all_rules, tree.nodes[node].parent) is some(outer) { return outer }
  if is_whole(tree, all_rules, node) { node } else { none }
}

// All that's in an all-or-nothing folder has the age of its newest file.
pub spec fn age_of(tree: Tree, all_rules: [Rule], now: Int, node: Int) -> Int {
  now - time_of(tree, datings_of(tree, all_rules), unit_of(tree, all_rules, node) else node)
}

// The age that the node would have with no `dated` rules.
pub spec fn age_on_disk(tree: Tree, all_rules: [Rule], now: Int, node: Int) -> Int {
  now - time_on_disk(tree, unit_of(tree, all_rules, node) else node)
}

// Something that's exactly `seconds` old counts as newer.
pub spec fn is_older(age: Int, seconds: Int) -> Bool { age > seconds * 1_000_000_000 }

pub spec fn series_of(tree: Tree, all_rules: [Rule], now: Int, rule: Rule, quota: Quota) -> Series {
  Series { tree, datings: datings_of(tree, all_rules), now, matches: matches_of(tree, rule), quota }
}

pub spec fn protects(tree: Tree, all_rules: [Rule], now: Int, rule: Rule, node: Int) -> Bool {
  opaque

  matches = matches_of(tree, rule)
  match rule.action {
    :keep(none) => is_under(tree, matches, node)
    :keep(some(limit)) => is_under(tree, matches, node)
      and not (is_older(age_of(tree, all_rules, now, node), limit)
        and is_older(age_on_disk(tree, all_rules, now, node), limit))
    :keep_backups(quota) => any backup in 0..tree.nodes.size {
      series_of(tree, all_rules, now, rule, quota).keeps(backup) and is_within(tree, node, backup)
    }
    :dated => any top in matches {
      dating_of(tree, all_rules, top) == :dateless and is_within(tree, node, top)
    }
    :whole | :value(_, _) => false
  }
}

pub spec fn is_protected(tree: Tree, all_rules: [Rule], now: Int, node: Int) -> Bool {
  tree.nodes.get(node)?.obstacle is not none
    or any rule in all_rules { protects(tree, all_rules, now, rule, node) }
}

// What the operator asks of a removal, with no mention of marks. The folder itself and all that's
// protected stay, a folder takes its contents, and an all-or-nothing folder goes if any of it does.
pub spec fn keeps_rules(tree: Tree, all_rules: [Rule], now: Int, gone: [Bool]) -> Bool {
  gone.size == tree.nodes.size
    and not gone[0]
    and (every node in 0..gone.size {
      if gone[node] { not is_protected(tree, all_rules, now, node) }
    })
    and (every folder in 0..gone.size {
      every node in 0..gone.size {
        if is_within(tree, node, folder) {
          (if gone[folder] { gone[node] })
            and (if gone[node] and is_whole(tree, all_rules, folder) { gone[folder] })
        }
      }
    })
}
