// Applies the rules to the tree, to say what's protected, what's all or nothing and what things are
// worth.
import ./backups
import ./dating { datings_of, find_datings, newest_stamps }
import ./doubts { Doubts, are_doubts }
import ./facts { Facts }
import ./matching { are_matches, find_matches, matches_of }
import ./nanoseconds { day, second }
import ./policy { age_of, is_protected, is_under, is_whole, protects, unit_of }
import ./rules { Action, Rule, Value }
import ./tree { Tree }
import ./walk { Obstacle }

// Why a node is protected. Here and below, a rule is named by its place in the list.
pub type Hold = rule(Size) | obstacle(Obstacle)

// An all-or-nothing folder.
pub data Unit { folder: Size, rule: Size }

// What the rules say of one node.
pub data Standing {
  hold: Hold? = none,
  unit: Unit? = none,        // The outermost one that the node is, or is in.
  superseded: Size? = none,  // The last rule that names it and keeps only newer ones.
  value: Value = rules.default_value,
  value_rule: Size? = none,
  age: i128 = 0,          // In nanoseconds. It's negative for a date in the future.
  stamp: Moment? = none,  // The date in a name, if the age comes from one.
}

// There's a standing for each node, and there are doubts for each rule.
pub data Retention { standings: List<Standing>, doubts: List<Doubts> }

// A date in the future is as new as can be.
pub fn Standing.days_old(self) -> Int { Int(max(@age, 0) / day) }

// Returns the loss for each KiB of the node. That's its value times 200 when it's new, falling to
// 150 at 30 days and toward 100 after that, so that the older of two like things goes first.
pub fn Standing.rate(self) -> Int { @value * (100 + 3000 / (30 + @days_old())) }

// Returns the nodes in `tops` and all that's inside them.
fn with_insides(tree: Tree, tops: [Size]) -> List<Size> {
  claim every at in result { at < tree.nodes.size }
  claim every at in 0..tree.nodes.size { result.has(at) == is_under(tree, tops, at) }

  var is_covered = List.filled(tree.nodes.size, false), covered = List<Size>()
  for at in tops { is_covered[at] = true }

  for at, node in tree.nodes {
    invariant every done in covered { done < at }
    invariant every later in at..tree.nodes.size { is_covered[later] == tops.has(later) }
    invariant every done in 0..at {
      is_covered[done] == is_under(tree, tops, done) and is_covered[done] == covered.has(done)
    }

    if is_covered[node.parent] { is_covered[at] = true }
    if is_covered[at] { covered.push(at) }
  }

  covered
}

// What's left of a folder can be older than the folder was. Under a calendar rule, it could then
// take the place of an earlier period's backup.
fn makes_whole(action: Action) -> Bool { action is :whole | :keep_backups(:calendar(_, _)) }

// Returns the outermost all-or-nothing folder that each node is, or is in. Its rule is the last
// `whole` that names it, or else the last calendar rule that does.
fn find_units(tree: Tree, all_rules: [Rule], matches: [List<Size>]) -> List<Unit?> {
  proved require are_matches(tree, all_rules, matches)
  claim result.size == tree.nodes.size
  claim every at in 0..tree.nodes.size { result[at]?.folder == unit_of(tree, all_rules, at) }

  var units = List<Unit?>.filled(tree.nodes.size, none)
  for index, rule in all_rules {
    if not makes_whole(rule.action) { continue }
    for place, folder in matches[index] {
      invariant every at in 0..tree.nodes.size {
        (units[at] is not none)
            == (is_whole(tree, all_rules[..index], at)
              or (tree.nodes[at].kind == :folder and matches[index][..place].has(at)))
          and (units[at]?.folder else at) == at
      }

      if tree.nodes[folder].kind != :folder { continue }
      has_whole_rule = units[folder] is some(unit) and all_rules[unit.rule].action is :whole
      if rule.action is :whole or not has_whole_rule {
        units[folder] = Unit { folder, rule: index }
      }
    }
  }

  for at, node in tree.nodes {
    invariant every done in 0..at { units[done]?.folder == unit_of(tree, all_rules, done) }
    invariant every later in at..tree.nodes.size {
      (units[later] is not none) == is_whole(tree, all_rules, later)
        and (units[later]?.folder else later) == later
    }

    if units[node.parent] is some(outer) { units[at] = outer }
  }

  units
}

// Whether the standings have each node's all-or-nothing folder and age.
spec fn are_dated(tree: Tree, all_rules: [Rule], now: Int, standings: [Standing]) -> Bool {
  standings.size == tree.nodes.size and every at, standing in standings {
    standing.unit?.folder == unit_of(tree, all_rules, at)
      and standing.age == age_of(tree, all_rules, now, at)
  }
}

// The standings hold just what's protected, and have the right all-or-nothing folders and ages.
pub spec fn follow_rules(tree: Tree, all_rules: [Rule], now: Int, standings: [Standing]) -> Bool {
  are_dated(tree, all_rules, now, standings) and every at, standing in standings {
    (standing.hold is not none) == is_protected(tree, all_rules, now, at)
  }
}

pub spec fn are_all_doubts(tree: Tree, all_rules: [Rule], found: [Doubts]) -> Bool {
  found.size == all_rules.size and every index, rule in all_rules {
    are_doubts(tree, datings_of(tree, all_rules), rule, found[index])
  }
}

// Whether the two lists agree on all that decides what may go.
spec fn have_same_marks(a: [Standing], b: [Standing]) -> Bool {
  a.size == b.size and every at in 0..a.size {
    a[at].hold == b[at].hold and a[at].unit == b[at].unit and a[at].age == b[at].age
  }
}

// Has a rule protect some nodes. A node's first reason is the one that's shown.
fn protect(edit standings: List<Standing>, nodes: [Size], rule: Size) {
  claim standings.size == old standings.size
  claim every at, standing in standings {
    before = (old standings)[at]
    standing.unit == before.unit
      and standing.age == before.age
      and (standing.hold is not none) == (before.hold is not none or nodes.has(at))
  }

  for at in nodes {
    if standings[at].hold is none { standings[at].hold = :rule(rule) }
  }
}

fn supersede(edit standings: List<Standing>, nodes: [Size], rule: Size) {
  claim have_same_marks(standings, old standings)

  for at in nodes {
    if standings[at].hold is none { standings[at].superseded = rule }
  }
}

fn set_value(edit standings: List<Standing>, nodes: [Size], value: Value, rule: Size) {
  claim have_same_marks(standings, old standings)

  for at in nodes {
    standings[at].value = value
    standings[at].value_rule = rule
  }
}

fn is_older_than(age: i128, seconds: Int) -> Bool { age > i128(seconds) * second }

fn apply_rule(
  facts: Facts,
  all_rules: [Rule],
  index: Size,
  matches: [Size],
  edit standings: List<Standing>,
) {
  proved require index < all_rules.size and matches == matches_of(facts.tree, all_rules[index])
  proved require facts.datings == datings_of(facts.tree, all_rules)
  proved require are_dated(facts.tree, all_rules, facts.now, standings)
  claim are_dated(facts.tree, all_rules, facts.now, standings)
  claim every at in 0..facts.tree.nodes.size {
    (standings[at].hold is not none)
      == ((old standings)[at].hold is not none
        or protects(facts.tree, all_rules, facts.now, all_rules[index], at))
  }

  match all_rules[index].action {
    :whole => {}
    :dated => {
      dateless = matches.filter(at => facts.datings[at] == :dateless)
      protect(edit standings, with_insides(facts.tree, dateless), index)
    }
    :keep(newer_than) => {
      var kept = with_insides(facts.tree, matches)
      if newer_than is some(limit) {
        // A date in a name only ever adds to what this protects.
        kept.retain(at => {
          age_on_disk = facts.now - facts.times_on_disk[standings[at].unit?.folder else at]
          not is_older_than(min(standings[at].age, age_on_disk), limit)
        })
      }

      protect(edit standings, kept, index)
    }
    :keep_backups(quota) => {
      kept = with_insides(facts.tree, backups.find_kept(facts, matches, quota))
      prove every at in 0..facts.tree.nodes.size {
        kept.has(at) == protects(facts.tree, all_rules, facts.now, all_rules[index], at)
      }

      protect(edit standings, kept, index)
      supersede(edit standings, with_insides(facts.tree, matches), index)
    }
    :value(value, older_than) => {
      var valued = with_insides(facts.tree, matches)
      if older_than is some(limit) { valued.retain(at => is_older_than(standings[at].age, limit)) }
      set_value(edit standings, valued, value, index)
    }
  }
}

pub fn apply(tree: Tree, all_rules: [Rule], now: i128) -> Retention {
  claim follow_rules(tree, all_rules, now, result.standings)
  claim are_all_doubts(tree, all_rules, result.doubts)

  matches = find_matches(tree, all_rules)
  datings = find_datings(tree, all_rules, matches)
  facts = Facts(tree, datings, now)
  stamps = newest_stamps(tree, datings, facts.times)
  units = find_units(tree, all_rules, matches)
  var standings = List.filled_by(tree.nodes.size, at => Standing {
    hold: tree.nodes[at].obstacle.map(obstacle => Hold.obstacle(obstacle)),
    unit: units[at],
    age: now - facts.times[units[at]?.folder else at],
    stamp: stamps[units[at]?.folder else at],
  })

  for index in 0..all_rules.size {
    invariant every at in 0..tree.nodes.size {
      (standings[at].hold is not none)
        == (tree.nodes[at].obstacle is not none
          or any earlier in 0..index { protects(tree, all_rules, now, all_rules[earlier], at) })
    }

    apply_rule(facts, all_rules, index, matches[index], edit standings)
  }

  found = List.filled_by(
    all_rules.size,
    index => doubts.about(tree, datings, all_rules[index], matches[index]),
  )
  Retention { standings, doubts: found }
}
