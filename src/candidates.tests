import ./samples { Sample, file, link, now, tree_of }

// Plans to free all that can be, and checks that the candidates add up to the plan.
fn lines(text: Str, files: [Sample]) -> List<Text> {
  tree = tree_of(files)
  all_rules = rules.parse(text)
  standings = retention.apply(tree, all_rules, now()).standings
  plan = planner.plan(tree, standings, 1 << 40)
  found = list(tree, all_rules, standings, plan.removal.gone)
  expect found.sum(candidate => candidate.bytes) == plan.removal.freed
  expect found.sum(candidate => candidate.loss) == plan.loss
  found.map(item => {
    linked = item.link.map(other => ", with {tree.nodes[other.node].path.utf8_lossy()}") else ""
    "{tree.nodes[item.node].path.utf8_lossy()} {item.bytes / 1024}: {item.reason}{linked}"
  })
}

test "a file's reason has its value and its age" {
  files = [file("a", 4, 1), file("b", 8, -1), file("db.1", 4, 9), file("db.2", 4, 2)]
  expect lines("value 3 a\nkeep-newest 1 db.*", files) == [
    "a 4: value 3 (line 1), 1 day old",
    "b 8: default value, dated in the future",
    "db.1 4: newer ones are kept (line 2), default value, 9 days old",
  ]
}

test "a folder's reason sums up its files" {
  files = [
    file("tmp/a", 4, 7),
    file("tmp/in/b", 4, 5),
    file("vm/disk", 40, 3),
    file("vm/lock", 0, 2),
  ]
  expect lines("value 3 a\nwhole vm", files) == [
    "tmp 8: everything in it goes, 2 files, values 3 to 100, newest 5 days old",
    "vm 40: all or nothing (line 2), 2 files, default value, newest 2 days old",
  ]
}

test "a hard-linked file counts in one candidate, and each names the other" {
  files = [
    link("a", 8, 1, 2),
    link("vm/a", 8, 1, 2),
    link("vm/b", 64, 2, 2),
    link("kept", 64, 2, 2),
  ]
  expect lines("whole vm\nkeep kept", files) == [
    "a 8: default value, 0 days old, with vm",
    "vm 0: all or nothing (line 1), 2 files, default value, newest 0 days old, with a",
  ]
}

test "it counts in the first candidate, even if its first name is in a later one" {
  found = lines("whole a", [link("a/x", 8, 1, 2), link("a-1", 8, 1, 2)])
  expect found.map(line => copy line.cut(':').0) == ["a 8", "a-1 0"]
}
