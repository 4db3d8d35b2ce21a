import ./samples { file, link, now, tree_of }

test "each file that can't be freed has one cause, and each kept path is listed once" {
  tree = tree_of([
    link("copy", 40, 1, 2),
    link("legal/deed", 40, 1, 2),
    file("logs/new", 8, 1),
    file("logs/old", 8, 9),
    link("shared", 20, 2, 2),
    file("vm/disk", 100),
    file("vm/legal", 4),
  ])

  all_rules = rules.parse("keep legal\nkeep logs newer-than 2d\nwhole vm")
  found = explain(tree, retention.apply(tree, all_rules, now()).standings)
  totals = found.totals.map(
    total => "{total.bytes / 1024} {total.files} {total.cause.describe(all_rules)}"
  )
  expect totals == [
    "100 1 all or nothing (line 3), and part of it must stay",
    "44 2 line 1: keep legal",
    "20 1 hard-linked from somewhere that wasn't walked",
    "8 1 line 2: keep logs newer-than 2d",
  ]
  expect found.paths.map(((at, _)) => tree.nodes[at].path.utf8_lossy())
    == ["legal", "logs/new", "vm"]
}

test "the cause is an obstacle before any rule, and then the first rule" {
  tree = tree_of([link("a", 4, 1, 1), link("b", 4, 1, 1), file("c", 8)])
  all_rules = rules.parse("keep *\nkeep c")
  found = explain(tree, retention.apply(tree, all_rules, now()).standings)
  expect found.totals.map(total => total.cause.describe(all_rules))
    == ["line 1: keep *", "its hard links changed during the walk"]
}
