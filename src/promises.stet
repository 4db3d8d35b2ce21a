// Says what's still there after any removal that keeps the rules, as every plan does. policy.stet
// says what each rule protects, and these claims are about the harm that must never happen. None of
// this runs.
import ./backups { Series, a_newer_backup_stays, is_backup, later_by_place }
import ./contents { has_data, is_byproduct, is_data }
import ./dating { dating_of, datings_of, is_dated_match }
import ./matching { is_named }
import ./policy { keeps_rules, protects, series_of }
import ./rules { Quota, Rule }
import ./stamps { stamp_of }
import ./tree { Tree, is_within, within_is_transitive }

// Any removal that keeps the rules.
pub spec data Removal { tree: Tree, all_rules: [Rule], now: Int, gone: [Bool] }
  where keeps_rules(tree, all_rules, now, gone)

spec fn Removal.leaves_whole(self, top: Int) -> Bool {
  every at in 0..@gone.size {
    if is_within(@tree, at, top) { not @gone[at] }
  }
}

// Such a removal, and the place in its list of a rule that keeps backups.
pub spec data Thinning { removal: Removal, index: Int, quota: Quota }
  where removal.all_rules.get(index)?.action == :keep_backups(quota)

spec fn Thinning.series(self) -> Series {
  series_of(@removal.tree, @removal.all_rules, @removal.now, @removal.all_rules[@index], @quota)
}

proof fn kept_backup_stays(thinning: Thinning) {
  claim every backup in 0..thinning.removal.tree.nodes.size {
    if thinning.series().keeps(backup) { thinning.removal.leaves_whole(backup) }
  }
}

// `slots` lists the periods in which the folder had a backup, or for keep-newest the times, latest
// first. Each of the first COUNT of them still has its newest.
pub proof fn latest_periods_keep_their_newest(thinning: Thinning, folder: Int, slots: [Int]) {
  spec series = thinning.series()

  require series.has_slots(folder, slots)

  claim every place in 0..min(thinning.quota.count(), slots.size) {
    backups = series.matches.filter(
      at => series.is_backup_in(at, folder) and series.slot(at) == slots[place]
    )
    every backup in backups {
      if backups.all(other => series.time(other) <= series.time(backup)) {
        thinning.removal.leaves_whole(backup)
      }
    }
  }

  later_by_place(series, folder, slots, thinning.quota.count())
  kept_backup_stays(thinning)
}

// Whether the file is something to restore the match from. It isn't empty, and nothing on the way
// down to it is a checksum or is half-written.
spec fn restores(tree: Tree, file: Int, top: Int) -> Bool {
  tree.nodes.get(file) is some(found)
    and found.kind == :file
    and not found.is_empty
    and is_within(tree, file, top)
    and every at, node in tree.nodes {
      if is_within(tree, file, at) and is_within(tree, at, top) { not is_byproduct(node.path) }
    }
}

spec fn has_file_to_restore(tree: Tree, top: Int) -> Bool {
  any file in 0..tree.nodes.size { restores(tree, file, top) }
}

proof fn folders_come_first(tree: Tree, node: Int, folder: Int) {
  claim if is_within(tree, node, folder) { folder <= node }
}

proof fn folders_are_nested(tree: Tree, node: Int, a: Int, b: Int) {
  claim if is_within(tree, node, a) and is_within(tree, node, b) {
    is_within(tree, a, b) or is_within(tree, b, a)
  }
}

proof fn restores_parent(tree: Tree, file: Int, inner: Int) {
  require 0 < inner < tree.nodes.size, restores(tree, file, inner)
  require not is_byproduct(tree.nodes[tree.nodes[inner].parent].path)
  claim restores(tree, file, tree.nodes[inner].parent)

  top = tree.nodes[inner].parent
  within_is_transitive(tree, file, inner, top)
  prove every at in 0..tree.nodes.size {
    if is_within(tree, file, at) and is_within(tree, at, top) {
      at == top or is_within(tree, at, inner)
    }
  } by {
    folders_are_nested(tree, file, at, inner)
    folders_come_first(tree, at, top)
    folders_come_first(tree, top, at)
  }
}

// What the rules count as data is something to restore from.
proof fn data_restores(tree: Tree, top: Int) {
  require has_data(tree, top)
  decreases tree.nodes.size - top
  claim has_file_to_restore(tree, top)

  if is_data(tree, top) {
    prove every at in 0..tree.nodes.size {
      if is_within(tree, top, at) and is_within(tree, at, top) { at == top }
    } by {
      folders_come_first(tree, at, top)
      folders_come_first(tree, top, at)
    }
  } else {
    prove every inner in top + 1..tree.nodes.size {
      if tree.nodes[inner].parent == top and has_data(tree, inner) {
        has_file_to_restore(tree, top)
      }
    } by {
      data_restores(tree, inner)
      prove every file in 0..tree.nodes.size {
        if restores(tree, file, inner) { restores(tree, file, top) }
      } by {
        restores_parent(tree, file, inner)
      }
    }
  }
}

// If any part of a match goes, a newer real backup in its folder stays.
pub proof fn nothing_goes_without_a_successor(thinning: Thinning, node: Int) {
  spec series = thinning.series()

  require series.matches.has(node), not thinning.removal.leaves_whole(node)

  claim any other in series.matches {
    series.is_backup_in(other, series.tree.nodes[node].parent)
      and series.time(other) > series.time(node)
      and has_file_to_restore(series.tree, other)
      and thinning.removal.leaves_whole(other)
  }

  kept_backup_stays(thinning)
  a_newer_backup_stays(series, node)
  prove every other in series.matches {
    if has_data(series.tree, other) { has_file_to_restore(series.tree, other) }
  } by {
    data_restores(series.tree, other)
  }
}

// A removal leaves no remnant of a calendar rule's match, which could pass for the backup of an
// earlier period.
pub proof fn calendar_match_leaves_no_remnant(thinning: Thinning, folder: Int) {
  spec removal = thinning.removal

  require thinning.quota is :calendar(_, _), thinning.series().matches.has(folder)
  require removal.tree.nodes.get(folder)?.kind == :folder

  claim removal.leaves_whole(folder) or every at in 0..removal.gone.size {
    if is_within(removal.tree, at, folder) { removal.gone[at] }
  }
}

spec fn is_in_dated_match(tree: Tree, all_rules: [Rule], node: Int) -> Bool {
  any top in 0..tree.nodes.size {
    is_dated_match(tree, all_rules, top) and is_within(tree, node, top)
  }
}

proof fn outside_is_unmatched(tree: Tree, all_rules: [Rule], node: Int) {
  require not is_in_dated_match(tree, all_rules, node)
  decreases node
  claim dating_of(tree, all_rules, node) == :unmatched

  if 0 < node < tree.nodes.size {
    outside_is_unmatched(tree, all_rules, tree.nodes[node].parent)
  }
}

// An outermost `dated` match with no date in its name stays, and is no backup.
pub proof fn dateless_match_stays(removal: Removal, node: Int) {
  spec tree = removal.tree
  spec all_rules = removal.all_rules

  require 0 < node < tree.nodes.size
  require is_dated_match(tree, all_rules, node), stamp_of(tree.nodes[node].path) is none
  require not is_in_dated_match(tree, all_rules, tree.nodes[node].parent)

  claim removal.leaves_whole(node)
  claim not is_backup(tree, datings_of(tree, all_rules), removal.now, node)

  outside_is_unmatched(tree, all_rules, tree.nodes[node].parent)
  prove dating_of(tree, all_rules, node) == :dateless
  prove every rule in all_rules {
    every at in 0..tree.nodes.size {
      if rule.action is :dated and is_named(tree, rule, node) and is_within(tree, at, node) {
        protects(tree, all_rules, removal.now, rule, at)
      }
    }
  }
}
