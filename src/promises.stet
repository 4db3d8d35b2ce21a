// Says what's still there after any removal that keeps the rules, as every plan does. policy.stet
// says what each rule protects, and these claims are about the harm that must never happen. None of
// this runs. A rule is named by its place in the list.
import ./backups {
  a_newer_backup_stays, are_slots_in, is_among_newest, is_backup_in, later_by_place, slot_of,
}
import ./contents { has_data, is_byproduct, is_data }
import ./dating { dating_of, datings_of, is_dated_match, time_of }
import ./matching { is_named, matches_of }
import ./policy { keeps_rules, protects }
import ./rules { Quota, Rule }
import ./stamps { stamp_of }
import ./tree { Tree, is_within, within_is_transitive }

spec fn stays_whole(tree: Tree, gone: [Bool], top: Int) -> Bool {
  every at in 0..gone.size {
    if is_within(tree, at, top) { not gone[at] }
  }
}

// The removal keeps the rules, and one of them keeps backups by this quota.
spec fn keeps_backups(
  tree: Tree,
  all_rules: [Rule],
  now: Int,
  gone: [Bool],
  index: Int,
  quota: Quota,
) -> Bool {
  keeps_rules(tree, all_rules, now, gone) and all_rules.get(index)?.action == :keep_backups(quota)
}

proof fn kept_backup_stays(
  tree: Tree,
  all_rules: [Rule],
  now: Int,
  gone: [Bool],
  index: Int,
  quota: Quota,
) {
  require keeps_backups(tree, all_rules, now, gone, index, quota)
  claim every backup in 0..tree.nodes.size {
    matches = matches_of(tree, all_rules[index])
    if is_among_newest(tree, datings_of(tree, all_rules), matches, quota, now, backup) {
      stays_whole(tree, gone, backup)
    }
  }
}

// `numbers` lists the periods in which the folder had a backup, latest first. Each of the first
// `count` of them still has its newest.
pub proof fn latest_periods_keep_their_newest(
  tree: Tree,
  all_rules: [Rule],
  now: Int,
  gone: [Bool],
  index: Int,
  quota: Quota,
  folder: Int,
  numbers: [Int],
) {
  require keeps_backups(tree, all_rules, now, gone, index, quota)
  require are_slots_in(
    tree,
    datings_of(tree, all_rules),
    matches_of(tree, all_rules[index]),
    quota,
    now,
    folder,
    numbers,
  )
  claim every place in 0..min(quota.count(), numbers.size) {
    datings = datings_of(tree, all_rules)
    backups = matches_of(tree, all_rules[index]).filter(at => {
      is_backup_in(tree, datings, now, at, folder)
        and slot_of(quota, time_of(tree, datings, at)) == numbers[place]
    })

    every backup in backups {
      if backups.all(other => time_of(tree, datings, other) <= time_of(tree, datings, backup)) {
        stays_whole(tree, gone, backup)
      }
    }
  }

  matches = matches_of(tree, all_rules[index])
  later_by_place(
    tree,
    datings_of(tree, all_rules),
    matches,
    quota,
    now,
    folder,
    numbers,
    quota.count(),
  )
  kept_backup_stays(tree, all_rules, now, gone, index, quota)
}

// Whether the file is something to restore the match from. It isn't empty, and nothing on the way
// down to it is a checksum or is half-written.
spec fn restores(tree: Tree, file: Int, top: Int) -> Bool {
  tree.nodes.get(file) is some(found)
    and found.kind == :file
    and not found.is_empty
    and is_within(tree, file, top)
    and every at, node in tree.nodes {
      if is_within(tree, file, at) and is_within(tree, at, top) { not is_byproduct(node.path) }
    }
}

spec fn has_file_to_restore(tree: Tree, top: Int) -> Bool {
  any file in 0..tree.nodes.size { restores(tree, file, top) }
}

proof fn folders_come_first(tree: Tree, node: Int, folder: Int) {
  claim if is_within(tree, node, folder) { folder <= node }
}

proof fn folders_are_nested(tree: Tree, node: Int, a: Int, b: Int) {
  claim if is_within(tree, node, a) and is_within(tree, node, b) {
    is_within(tree, a, b) or is_within(tree, b, a)
  }
}

proof fn restores_parent(tree: Tree, file: Int, inner: Int) {
  require 0 < inner < tree.nodes.size, restores(tree, file, inner)
  require not is_byproduct(tree.nodes[tree.nodes[inner].parent].path)
  claim restores(tree, file, tree.nodes[inner].parent)

  top = tree.nodes[inner].parent
  within_is_transitive(tree, file, inner, top)
  prove every at in 0..tree.nodes.size {
    if is_within(tree, file, at) and is_within(tree, at, top) {
      at == top or is_within(tree, at, inner)
    }
  } by {
    folders_are_nested(tree, file, at, inner)
    folders_come_first(tree, at, top)
    folders_come_first(tree, top, at)
  }
}

// What the rules count as data is something to restore from.
proof fn data_restores(tree: Tree, top: Int) {
  require has_data(tree, top)
  decreases tree.nodes.size - top
  claim has_file_to_restore(tree, top)

  if is_data(tree, top) {
    prove every at in 0..tree.nodes.size {
      if is_within(tree, top, at) and is_within(tree, at, top) { at == top }
    } by {
      folders_come_first(tree, at, top)
      folders_come_first(tree, top, at)
    }
  } else {
    prove every inner in top + 1..tree.nodes.size {
      if tree.nodes[inner].parent == top and has_data(tree, inner) {
        has_file_to_restore(tree, top)
      }
    } by {
      data_restores(tree, inner)
      prove every file in 0..tree.nodes.size {
        if restores(tree, file, inner) { restores(tree, file, top) }
      } by {
        restores_parent(tree, file, inner)
      }
    }
  }
}

// If any part of a match goes, a newer real backup in its folder stays.
pub proof fn nothing_goes_without_a_successor(
  tree: Tree,
  all_rules: [Rule],
  now: Int,
  gone: [Bool],
  index: Int,
  quota: Quota,
  node: Int,
) {
  require keeps_backups(tree, all_rules, now, gone, index, quota)
  require is_named(tree, all_rules[index], node), not stays_whole(tree, gone, node)
  claim any other in matches_of(tree, all_rules[index]) {
    datings = datings_of(tree, all_rules)
    is_backup_in(tree, datings, now, other, tree.nodes[node].parent)
      and time_of(tree, datings, other) > time_of(tree, datings, node)
      and has_file_to_restore(tree, other)
      and stays_whole(tree, gone, other)
  }

  matches = matches_of(tree, all_rules[index])
  kept_backup_stays(tree, all_rules, now, gone, index, quota)
  a_newer_backup_stays(tree, datings_of(tree, all_rules), matches, quota, now, node)
  prove every other in matches {
    if has_data(tree, other) { has_file_to_restore(tree, other) }
  } by {
    data_restores(tree, other)
  }
}

// A removal leaves no remnant of a calendar rule's match, which could pass for the backup of an
// earlier period.
pub proof fn calendar_match_leaves_no_remnant(
  tree: Tree,
  all_rules: [Rule],
  now: Int,
  gone: [Bool],
  index: Int,
  quota: Quota,
  folder: Int,
) {
  require keeps_backups(tree, all_rules, now, gone, index, quota), quota is :calendar(_, _)
  require is_named(tree, all_rules[index], folder), tree.nodes.get(folder)?.kind == :folder
  claim stays_whole(tree, gone, folder) or every at in 0..gone.size {
    if is_within(tree, at, folder) { gone[at] }
  }
}

spec fn is_in_dated_match(tree: Tree, all_rules: [Rule], node: Int) -> Bool {
  any top in 0..tree.nodes.size {
    is_dated_match(tree, all_rules, top) and is_within(tree, node, top)
  }
}

proof fn outside_is_unmatched(tree: Tree, all_rules: [Rule], node: Int) {
  require not is_in_dated_match(tree, all_rules, node)
  decreases node
  claim dating_of(tree, all_rules, node) == :unmatched

  if 0 < node < tree.nodes.size {
    outside_is_unmatched(tree, all_rules, tree.nodes[node].parent)
  }
}

// An outermost `dated` match with no date in its name stays, and is no backup.
pub proof fn dateless_match_stays(
  tree: Tree,
  all_rules: [Rule],
  now: Int,
  gone: [Bool],
  node: Int,
) {
  require keeps_rules(tree, all_rules, now, gone), 0 < node < tree.nodes.size
  require is_dated_match(tree, all_rules, node), stamp_of(tree.nodes[node].path) is none
  require not is_in_dated_match(tree, all_rules, tree.nodes[node].parent)
  claim stays_whole(tree, gone, node)
  claim not is_backup_in(tree, datings_of(tree, all_rules), now, node, tree.nodes[node].parent)

  outside_is_unmatched(tree, all_rules, tree.nodes[node].parent)
  prove dating_of(tree, all_rules, node) == :dateless
  prove every rule in all_rules {
    every at in 0..tree.nodes.size {
      if rule.action is :dated and is_named(tree, rule, node) and is_within(tree, at, node) {
        protects(tree, all_rules, now, rule, at)
      }
    }
  }
}
