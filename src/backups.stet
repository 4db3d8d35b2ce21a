// Picks the matches that keep-newest and the calendar rules keep. A rule has COUNT slots in each
// folder, for the latest times or the latest periods that have a backup. To err toward keeping,
// matches with the same time stay together, and no slot is used up by a match that has no data but
// byproducts, is dated in the future or lacks the date that its name should have. A match that the
// walk couldn't see all of is always kept, since it may be the newest.
import ./contents { has_data, is_partly_unseen }
import ./dating { Dating, time_of }
import ./facts { Facts }
import ./periods { Period, period_of, periods_are_in_order }
import ./rules { Quota }
import ./tree { Tree }

// Each different time is a slot of its own to keep-newest, and each period is to a calendar rule.
pub spec fn slot_of(quota: Quota, time: Int) -> Int {
  match quota {
    :newest(_) => time
    :calendar(_, period) => period_of(period, time)
  }
}

pub spec fn is_backup_in(tree: Tree, datings: [Dating], now: Int, node: Int, folder: Int) -> Bool {
  tree.nodes.get(node) is some(found)
    and found.parent == folder
    and datings.get(node) != :dateless
    and has_data(tree, node)
    and time_of(tree, datings, node) <= now
}

// Whether the folder has backups in `count` different slots after the one with this number.
pub spec fn has_later(
  tree: Tree,
  datings: [Dating],
  matches: [Int],
  quota: Quota,
  now: Int,
  folder: Int,
  number: Int,
  count: Int,
) -> Bool {
  decreases count

  count <= 0 or any other in matches {
    later = slot_of(quota, time_of(tree, datings, other))
    is_backup_in(tree, datings, now, other, folder)
      and later > number
      and has_later(tree, datings, matches, quota, now, folder, later, count - 1)
  }
}

// Whether the folder has a backup that's newer than `time`, and is in the same period.
pub spec fn has_newer_in_period(
  tree: Tree,
  datings: [Dating],
  matches: [Int],
  period: Period,
  now: Int,
  folder: Int,
  time: Int,
) -> Bool {
  any other in matches {
    is_backup_in(tree, datings, now, other, folder)
      and time_of(tree, datings, other) > time
      and period_of(period, time_of(tree, datings, other)) == period_of(period, time)
  }
}

pub spec fn is_among_newest(
  tree: Tree,
  datings: [Dating],
  matches: [Int],
  quota: Quota,
  now: Int,
  node: Int,
) -> Bool {
  opaque

  time = time_of(tree, datings, node)
  matches.has(node)
    and tree.nodes.get(node) is some(found)
    and (is_partly_unseen(tree, node)
      or not ((quota is :calendar(_, period)
          and has_newer_in_period(tree, datings, matches, period, now, found.parent, time))
        or has_later(
          tree,
          datings,
          matches,
          quota,
          now,
          found.parent,
          slot_of(quota, time),
          quota.count(),
        )))
}

// Whether `numbers` has each slot that the folder has a backup in once, latest first.
pub spec fn are_slots_in(
  tree: Tree,
  datings: [Dating],
  matches: [Int],
  quota: Quota,
  now: Int,
  folder: Int,
  numbers: [Int],
) -> Bool {
  numbers.strictly_sorted((a, b) => a > b)
    and (every at in matches {
      if is_backup_in(tree, datings, now, at, folder) {
        numbers.has(slot_of(quota, time_of(tree, datings, at)))
      }
    })
    and (every number in numbers {
      any at in matches {
        is_backup_in(tree, datings, now, at, folder)
          and slot_of(quota, time_of(tree, datings, at)) == number
      }
    })
}

pub proof fn later_by_place(
  tree: Tree,
  datings: [Dating],
  matches: [Int],
  quota: Quota,
  now: Int,
  folder: Int,
  numbers: [Int],
  count: Int,
) {
  require are_slots_in(tree, datings, matches, quota, now, folder, numbers), count >= 1
  decreases count
  claim every at in matches {
    number = slot_of(quota, time_of(tree, datings, at))
    has_later(tree, datings, matches, quota, now, folder, number, count)
      == (count <= numbers.size and numbers[count - 1] > number)
  }

  if count > 1 {
    later_by_place(tree, datings, matches, quota, now, folder, numbers, count - 1)
  }
}

fn slot_number(quota: Quota, time: i128) -> i128 {
  claim result == slot_of(quota, time)

  match quota {
    :newest(_) => time
    :calendar(_, period) => period.number(time)
  }
}

fn is_backup(facts: Facts, at: Size) -> Bool {
  proved require at < facts.tree.nodes.size
  claim result
    == is_backup_in(facts.tree, facts.datings, facts.now, at, facts.tree.nodes[at].parent)

  facts.with_data[at] and facts.times[at] <= facts.now and facts.datings.get(at) != :dateless
}

// Returns the slots that the backups are in, latest first and with no repeats.
fn slots_with(facts: Facts, backups: [Size], quota: Quota) -> List<i128> {
  proved require every at in backups { at < facts.tree.nodes.size }
  claim result.strictly_sorted((a, b) => a > b)
  claim every at in backups { result.has(slot_of(quota, facts.times[at])) }
  claim every number in result {
    any at in backups { slot_of(quota, facts.times[at]) == number }
  }

  var numbers = backups.map(at => slot_number(quota, facts.times[at]))
  numbers.sort_with((a, b) => a > b)
  numbers.dedup()
  numbers
}

// Returns the earliest slot that each folder keeps. One with too few isn't there, and keeps all.
fn find_earliest_kept(facts: Facts, matches: [Size], quota: Quota) -> Map<Size, i128> {
  proved require every at in matches { at < facts.tree.nodes.size }
  claim every at in matches {
    number = slot_of(quota, time_of(facts.tree, facts.datings, at))
    has_later(
      facts.tree,
      facts.datings,
      matches,
      quota,
      facts.now,
      facts.tree.nodes[at].parent,
      number,
      quota.count(),
    ) == (result.get(facts.tree.nodes[at].parent) is some(earliest) and earliest > number)
  }

  count = quota.count()
  var earliest_kept = Map<Size, i128>()
  by_folder = matches.group_by(at => facts.tree.nodes[at].parent)
  for folder, siblings in by_folder {
    invariant every at in matches {
      parent = facts.tree.nodes[at].parent
      number = slot_of(quota, time_of(facts.tree, facts.datings, at))
      if _rest.has(parent) {
        not earliest_kept.has(parent)
      } else {
        has_later(facts.tree, facts.datings, matches, quota, facts.now, parent, number, count)
          == (earliest_kept.get(parent) is some(earliest) and earliest > number)
      }
    }

    backups = siblings.filter(at => is_backup(facts, at))
    numbers = slots_with(facts, backups, quota)
    prove every at in matches {
      if facts.tree.nodes[at].parent == folder { siblings.has(at) }
    }

    prove every at in matches {
      if is_backup_in(facts.tree, facts.datings, facts.now, at, folder) { backups.has(at) }
    }

    prove every at in backups {
      matches.has(at)
        and is_backup_in(facts.tree, facts.datings, facts.now, at, folder)
        and facts.times[at] == time_of(facts.tree, facts.datings, at)
    }

    prove are_slots_in(facts.tree, facts.datings, matches, quota, facts.now, folder, numbers)
    proof later_by_place(
      facts.tree, facts.datings, matches, quota, facts.now, folder, numbers, count,
    )
    if numbers.get(count - 1) is some(earliest) { earliest_kept[folder] = earliest }
  }

  earliest_kept
}

// Returns the time of the newest backup, for each folder and the number of each of its periods.
fn find_newest_times(facts: Facts, matches: [Size], period: Period) -> Map<(Size, i128), i128> {
  proved require every at in matches { at < facts.tree.nodes.size }
  claim every at in matches {
    folder = facts.tree.nodes[at].parent
    time = facts.times[at]
    has_newer_in_period(facts.tree, facts.datings, matches, period, facts.now, folder, time)
      == (result.get((folder, period.number(time))) is some(newest) and newest > time)
  }

  var newest_times = Map<(Size, i128), i128>()
  for done, at in matches {
    invariant every other in matches[..done] {
      folder = facts.tree.nodes[other].parent
      made = facts.times[other]
      if is_backup_in(facts.tree, facts.datings, facts.now, other, folder) {
        newest_times.get((folder, period.number(made))) is some(newest) and newest >= made
      }
    }

    invariant every key, newest in newest_times {
      period_of(period, newest) == key.1 and any other in matches {
        is_backup_in(facts.tree, facts.datings, facts.now, other, key.0)
          and time_of(facts.tree, facts.datings, other) == newest
      }
    }

    if not is_backup(facts, at) { continue }
    time = facts.times[at]
    key = (facts.tree.nodes[at].parent, period.number(time))
    newest_times[key] = max(time, newest_times.get(key) else time)
  }

  newest_times
}

// Returns the matches that the quota keeps in their folders.
pub fn newest_of(facts: Facts, matches: [Size], quota: Quota) -> List<Size> {
  proved require every at in matches { at < facts.tree.nodes.size }
  claim every at in result { at < facts.tree.nodes.size }
  claim every at in 0..facts.tree.nodes.size {
    result.has(at) == is_among_newest(facts.tree, facts.datings, matches, quota, facts.now, at)
  }

  earliest_kept = find_earliest_kept(facts, matches, quota)
  in_slots = matches.filter(at => {
    is_too_old = earliest_kept.get(facts.tree.nodes[at].parent) is some(earliest)
      and earliest > slot_number(quota, facts.times[at])
    facts.partly_unseen[at] or not is_too_old
  })

  // A period can have several times, and keeps only its newest.
  :calendar(_, period) = quota else return in_slots
  newest_times = find_newest_times(facts, matches, period)
  in_slots.filter(at => {
    time = facts.times[at]
    is_outdone = newest_times.get((facts.tree.nodes[at].parent, period.number(time)))
        is some(newest)
      and newest > time
    facts.partly_unseen[at] or not is_outdone
  })
}

// A match is only let go for a newer one in its folder that has data besides byproducts, isn't
// dated in the future and is kept. Whether that one can be restored from is up to the rule's
// pattern.
pub proof fn a_newer_backup_stays(
  tree: Tree,
  datings: [Dating],
  matches: [Int],
  quota: Quota,
  now: Int,
  node: Int,
) {
  require 0 <= node < tree.nodes.size, matches.has(node)
  require not is_among_newest(tree, datings, matches, quota, now, node)
  decreases max(now - time_of(tree, datings, node), 0)
  claim any other in matches {
    is_backup_in(tree, datings, now, other, tree.nodes[node].parent)
      and time_of(tree, datings, other) > time_of(tree, datings, node)
      and is_among_newest(tree, datings, matches, quota, now, other)
  }

  prove every other in matches {
    if time_of(tree, datings, other) <= time_of(tree, datings, node) {
      slot_of(quota, time_of(tree, datings, other)) <= slot_of(quota, time_of(tree, datings, node))
    }
  } by {
    if quota is :calendar(_, period) {
      periods_are_in_order(period, time_of(tree, datings, other), time_of(tree, datings, node))
    }
  }

  folder = tree.nodes[node].parent
  place = matches.find_where(other => {
    is_backup_in(tree, datings, now, other, folder)
      and time_of(tree, datings, other) > time_of(tree, datings, node)
  })

  if place is some(at) and not is_among_newest(tree, datings, matches, quota, now, matches[at]) {
    a_newer_backup_stays(tree, datings, matches, quota, now, matches[at])
  }
}
