// Picks the matches that keep-newest and the calendar rules keep. A rule has COUNT slots in each
// folder, for the latest times or the latest periods that have a backup. To err toward keeping,
// matches with the same time stay together, and no slot is used up by a match that has no data but
// byproducts, is dated in the future or lacks the date that its name should have. A match that the
// walk couldn't see all of is always kept, since it may be the newest.
import ./contents { has_data, is_partly_unseen }
import ./dating { Dating, time_of }
import ./facts { Facts }
import ./periods { period_of, periods_are_in_order }
import ./rules { Quota }
import ./tree { Tree }

// One rule's matches, with all that decides which of them it keeps.
pub spec data Series { tree: Tree, datings: [Dating], now: Int, matches: [Int], quota: Quota }

pub spec fn series_in(facts: Facts, matches: [Int], quota: Quota) -> Series {
  Series { tree: facts.tree, datings: facts.datings, now: facts.now, matches, quota }
}

pub spec fn Series.time(self, node: Int) -> Int { time_of(@tree, @datings, node) }

// Each different time is a slot of its own to keep-newest, and each period is to a calendar rule.
pub spec fn Series.slot(self, node: Int) -> Int {
  match @quota {
    :newest(_) => @time(node)
    :calendar(_, period) => period_of(period, @time(node))
  }
}

pub spec fn is_backup(tree: Tree, datings: [Dating], now: Int, node: Int) -> Bool {
  datings.get(node) != :dateless and has_data(tree, node) and time_of(tree, datings, node) <= now
}

pub spec fn Series.is_backup_in(self, node: Int, folder: Int) -> Bool {
  @tree.nodes.get(node)?.parent == folder and is_backup(@tree, @datings, @now, node)
}

// Whether the folder has backups in `count` different slots after this one.
pub spec fn Series.has_later(self, folder: Int, slot: Int, count: Int) -> Bool {
  decreases count

  count <= 0 or any other in @matches {
    @is_backup_in(other, folder)
      and @slot(other) > slot
      and @has_later(folder, @slot(other), count - 1)
  }
}

// Whether newer backups in the node's folder have taken all of the rule's slots.
spec fn Series.is_too_old(self, node: Int) -> Bool {
  @tree.nodes.get(node) is some(found) and @has_later(found.parent, @slot(node), @quota.count())
}

// Whether the node's folder has a newer backup in the same slot, which only a period has room for.
spec fn Series.is_outdone(self, node: Int) -> Bool {
  @tree.nodes.get(node) is some(found) and any other in @matches {
    @is_backup_in(other, found.parent)
      and @time(other) > @time(node)
      and @slot(other) == @slot(node)
  }
}

pub spec fn Series.keeps(self, node: Int) -> Bool {
  opaque

  @matches.has(node)
    and 0 <= node < @tree.nodes.size
    and (is_partly_unseen(@tree, node) or not (@is_outdone(node) or @is_too_old(node)))
}

// Whether `slots` has each slot that the folder has a backup in once, latest first.
pub spec fn Series.has_slots(self, folder: Int, slots: [Int]) -> Bool {
  slots.strictly_sorted((a, b) => a > b)
    and (every at in @matches {
      if @is_backup_in(at, folder) { slots.has(@slot(at)) }
    })
    and (every slot in slots {
      any at in @matches { @is_backup_in(at, folder) and @slot(at) == slot }
    })
}

pub proof fn later_by_place(series: Series, folder: Int, slots: [Int], count: Int) {
  require series.has_slots(folder, slots), count >= 1
  decreases count
  claim every at in series.matches {
    series.has_later(folder, series.slot(at), count)
      == (count <= slots.size and slots[count - 1] > series.slot(at))
  }

  if count > 1 { later_by_place(series, folder, slots, count - 1) }
}

fn slot_at(quota: Quota, time: i128) -> i128 {
  match quota {
    :newest(_) => time
    :calendar(_, period) => period.number(time)
  }
}

fn counts_as_backup(facts: Facts, at: Size) -> Bool {
  proved require at < facts.tree.nodes.size
  claim result == is_backup(facts.tree, facts.datings, facts.now, at)

  facts.with_data[at] and facts.times[at] <= facts.now and facts.datings.get(at) != :dateless
}

// Returns the slots that the backups are in, latest first and with no repeats.
fn slots_with(facts: Facts, backups: [Size], quota: Quota) -> List<i128> {
  spec series = series_in(facts, backups, quota)
  proved require every at in backups { at < facts.tree.nodes.size }
  claim result.strictly_sorted((a, b) => a > b)
  claim every at in backups { result.has(series.slot(at)) }
  claim every slot in result {
    any at in backups { series.slot(at) == slot }
  }

  var slots = backups.map(at => slot_at(quota, facts.times[at]))
  slots.sort_with((a, b) => a > b)
  slots.dedup()
  slots
}

// Returns the earliest slot that each folder keeps. One with too few isn't there, and keeps all.
fn find_earliest_kept(facts: Facts, matches: [Size], quota: Quota) -> Map<Size, i128> {
  spec series = series_in(facts, matches, quota)
  proved require every at in matches { at < facts.tree.nodes.size }
  claim every at in matches {
    series.is_too_old(at)
      == (result.get(facts.tree.nodes[at].parent) is some(earliest) and earliest > series.slot(at))
  }

  var earliest_kept = Map<Size, i128>()
  by_folder = matches.group_by(at => facts.tree.nodes[at].parent)
  for folder, siblings in by_folder {
    invariant every at in matches {
      parent = facts.tree.nodes[at].parent
      if _rest.has(parent) {
        not earliest_kept.has(parent)
      } else {
        series.is_too_old(at)
          == (earliest_kept.get(parent) is some(earliest) and earliest > series.slot(at))
      }
    }

    backups = siblings.filter(at => counts_as_backup(facts, at))
    slots = slots_with(facts, backups, quota)
    prove every at in matches {
      if facts.tree.nodes[at].parent == folder { siblings.has(at) }
    }

    prove every at in matches {
      if series.is_backup_in(at, folder) { backups.has(at) }
    }

    prove every at in backups { matches.has(at) and series.is_backup_in(at, folder) }
    prove series.has_slots(folder, slots)
    proof later_by_place(series, folder, slots, quota.count())
    if slots.get(quota.count() - 1) is some(earliest) { earliest_kept[folder] = earliest }
  }

  earliest_kept
}

// Returns the time of the newest backup, for each folder and each of its slots.
fn find_newest_times(facts: Facts, matches: [Size], quota: Quota) -> Map<(Size, i128), i128> {
  spec series = series_in(facts, matches, quota)
  proved require every at in matches { at < facts.tree.nodes.size }
  claim every at in matches {
    key = (facts.tree.nodes[at].parent, slot_at(quota, facts.times[at]))
    series.is_outdone(at) == (result.get(key) is some(newest) and newest > facts.times[at])
  }

  var newest_times = Map<(Size, i128), i128>()
  for done, at in matches {
    invariant every other in matches[..done] {
      folder = facts.tree.nodes[other].parent
      made = facts.times[other]
      if series.is_backup_in(other, folder) {
        newest_times.get((folder, slot_at(quota, made))) is some(newest) and newest >= made
      }
    }

    invariant every key, newest in newest_times {
      any other in matches {
        series.is_backup_in(other, key.0)
          and series.slot(other) == key.1
          and series.time(other) == newest
      }
    }

    if not counts_as_backup(facts, at) { continue }
    time = facts.times[at]
    key = (facts.tree.nodes[at].parent, slot_at(quota, time))
    newest_times[key] = max(time, newest_times.get(key) else time)
  }

  newest_times
}

// Returns the matches that the quota keeps in their folders.
pub fn find_kept(facts: Facts, matches: [Size], quota: Quota) -> List<Size> {
  spec series = series_in(facts, matches, quota)
  proved require every at in matches { at < facts.tree.nodes.size }
  claim every at in result { at < facts.tree.nodes.size }
  claim every at in 0..facts.tree.nodes.size { result.has(at) == series.keeps(at) }

  earliest_kept = find_earliest_kept(facts, matches, quota)
  in_slots = matches.filter(at => {
    is_too_old = earliest_kept.get(facts.tree.nodes[at].parent) is some(earliest)
      and earliest > slot_at(quota, facts.times[at])
    facts.partly_unseen[at] or not is_too_old
  })

  prove every at in 0..facts.tree.nodes.size {
    in_slots.has(at) == (matches.has(at) and (facts.partly_unseen[at] or not series.is_too_old(at)))
  }

  match quota {
    :newest(_) => in_slots
    :calendar(_, _) => {
      newest_times = find_newest_times(facts, matches, quota)
      in_slots.filter(at => {
        key = (facts.tree.nodes[at].parent, slot_at(quota, facts.times[at]))
        is_outdone = newest_times.get(key) is some(newest) and newest > facts.times[at]
        facts.partly_unseen[at] or not is_outdone
      })
    }
  }
}

// A match is only let go for a newer one in its folder that has data besides byproducts, isn't
// dated in the future and is kept. Whether that one can be restored from is up to the rule's
// pattern.
pub proof fn a_newer_backup_stays(series: Series, node: Int) {
  require 0 <= node < series.tree.nodes.size, series.matches.has(node), not series.keeps(node)
  decreases max(series.now - series.time(node), 0)
  claim any other in series.matches {
    series.is_backup_in(other, series.tree.nodes[node].parent)
      and series.time(other) > series.time(node)
      and series.keeps(other)
  }

  prove every other in series.matches {
    if series.time(other) <= series.time(node) { series.slot(other) <= series.slot(node) }
  } by {
    if series.quota is :calendar(_, period) {
      periods_are_in_order(period, series.time(other), series.time(node))
    }
  }

  folder = series.tree.nodes[node].parent
  place = series.matches.find_where(other => {
    series.is_backup_in(other, folder) and series.time(other) > series.time(node)
  })

  if place is some(at) and not series.keeps(series.matches[at]) {
    a_newer_backup_stays(series, series.matches[at])
  }
}
