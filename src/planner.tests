import random
import ./rules
import ./samples { Sample, file, link, now, paths_where, tree_of }

fn plan_for(tree: Tree, text: Str, kib: Size) -> Plan {
  plan(tree, retention.apply(tree, rules.parse(text), now()).standings, kib * 1024)
}

fn removed(text: Str, files: [Sample], kib: Size) -> Text {
  tree = tree_of(files)
  gone = plan_for(tree, text, kib).removal.gone
  paths_where(tree, at => gone[at])
}

test "the best fit beats taking the largest or the cheapest first" {
  expect removed("", [file("a", 600), file("b", 500), file("c", 500), file("d", 300)], 1000)
    == "b c"
  expect removed("value 50 big", [file("big", 9000), file("small", 100)], 100) == "small"
}

test "of two like things the older goes" {
  expect removed("", [file("a", 100, 3), file("b", 100, 40), file("c", 100, 9)], 100) == "b"
}

test "a cheap name doesn't make a valued file cheap" {
  files = [link("scratch", 100, 1, 2), link("thesis", 100, 1, 2), file("other", 100)]
  expect removed("value 1 scratch\nvalue 150 thesis", files, 100) == "other"
}

test "snapshots that share a file go together, and one that frees nothing stays" {
  files = [
    link("s1/a", 100, 1, 2),
    link("s2/a", 100, 1, 2),
    link("s3/b", 100, 2, 2),
    link("s4/b", 100, 2, 2),
  ]
  expect removed("whole s*\nkeep s4", files, each(1, 999)) == "s1 s1/a s2 s2/a"
}

test "a folder is proposed only when all that's in it goes" {
  files = [file("a/x"), file("a/in/y"), file("b/x"), file("b/kept"), file("c/in/only"), file("d/")]
  expect removed("keep kept", files, 999) == "a a/in a/in/y a/x b/x c/in/only"
}

test "an empty folder, or a target of nothing, gives an empty plan" {
  expect plan_for(tree_of([]), "", 5).removal.shortfall == 5120
  expect removed("", [file("a")], 0) == ""
}

expect data_loss(File { bytes: 512, links: 1 }, 200) == 200  // Half a KiB isn't free.

// What follows is a slow model, which works on paths and tries every set of files.
const folders: List<Text> = ["", "a/", "a/b/", "c/", "c/d/", "e/"]

data World { files: List<Sample>, kept: List<Text>, whole: List<Text>, cheap: Text }

fn random_world(seed: u64) -> World {
  var rng = random.new(seed), files = List<Sample>()
  sizes = List.filled_by(6, _ => Size(4 * rng.below(9)))
  for number in 0..=rng.below(8) {
    inode = rng.below(6)
    files.push(link("{folders[rng.below(6)]}f{number}", sizes[inode], u64(inode), 0))
  }

  // Inode 0 also has a link outside the folder.
  linked = files.map(sample => {
    inside = files.count(other => other.inode == sample.inode)
    Sample { ..sample, links: u64(inside + Int(sample.inode == 0)) }
  })

  kept = (folders[1..] + files.map(sample => sample.path)).filter(_ => rng.below(9) == 0)
  whole = folders[1..].filter(_ => rng.below(3) == 0)
  World { files: linked, kept, whole, cheap: folders[1 + rng.below(5)] }
}

fn World.rules_text(self) -> Text {
  lines = @kept.map(path => "keep /{path}") + @whole.map(path => "whole /{path}")
  "value 7 /{@cheap}\n" + lines.join("\n")
}

// Returns none if removing these files breaks a rule.
fn World.trade_of(self, gone: [Sample]) -> Trade? {
  var total = no_trade
  for sample in gone {
    if @kept.any(path => sample.path.starts_with(path)) { return none }
    for folder in @whole.filter(path => sample.path.starts_with(path)) {
      if @files.any(other => other.path.starts_with(folder) and not gone.has(other)) { return none }
    }

    total.loss += @rate_of(sample)
  }

  for _, names in gone.group_by(sample => sample.inode else 0) {
    if u64(names.size) < names[0].links { continue }
    total.gain += names[0].kib * 1024
    total.loss += names[0].kib * (names.map(name => @rate_of(name)).max() else 0)
  }

  total
}

fn World.rate_of(self, sample: Sample) -> Int {
  if sample.path.starts_with(@cheap) { 1400 } else { 20_000 }
}

test "no set of files does better than the plan" (seed: u64, kib: u8) {
  world = random_world(seed)
  target = Int(kib) % 60
  var allowed = List<Trade>()
  for mask in 0..(1 << world.files.size) {
    var gone = List<Sample>()
    for bit, sample in world.files {
      if ((mask >> bit) & 1) == 1 { gone.push(sample) }
    }

    if world.trade_of(gone) is some(trade) { allowed.push(trade) }
  }

  reachable = min(target * 1024, allowed.map(trade => trade.gain).max() else 0)
  least = allowed.filter(trade => trade.gain >= reachable).map(trade => trade.loss).min()

  tree = tree_of(world.files)
  found = plan_for(tree, world.rules_text(), target)
  tops = paths_where(
    tree,
    at => found.removal.gone[at] and not found.removal.gone[tree.nodes[at].parent],
  )
  taken = world.files.filter(sample => {
    tops.split(' ').any(top => sample.path == top or sample.path.starts_with("{top}/"))
  })

  expect world.trade_of(taken) == Trade { gain: found.removal.freed, loss: found.loss }
  expect found.loss == least and found.floor == least
  expect found.removal.shortfall == target * 1024 - reachable
}
