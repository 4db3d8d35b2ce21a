import ./samples { Sample, file, link, now, tree_of }

// Plans to free all that can be, and checks that the candidates add up to the plan.
fn lines(text: Str, files: [Sample]) -> List<Text> {
  tree = tree_of(files)
  all_rules = rules.parse(text)
  standings = retention.apply(tree, all_rules, now()).standings
  plan = planner.plan(tree, standings, 1 << 40)
  found = list(tree, all_rules, standings, plan.removal.gone)
  expect found.sum(candidate => candidate.bytes) == plan.removal.freed
  expect found.sum(candidate => candidate.loss) == plan.loss
  found.map(item => {
    linked = item.link.map(other => ", with {tree.nodes[other.node].path.utf8_lossy()}") else ""
    "{tree.nodes[item.node].path.utf8_lossy()} {item.bytes / 1024}: {item.reason}{linked}"
  })
}

test "a file's reason has its value and its age" {
  files = [file("a", 4, 1), file("b", 8, -1), file("db.1", 4, 9), file("db.2", 4, 2)]
  expect lines("value 3 a\nkeep-newest 1 db.*", files) == [
    "a 4: value 3 (line 1), 1 day old",
    "b 8: default value, dated in the future",
    "db.1 4: newer ones are kept (line 2), default value, 9 days old",
  ]
}

test "a folder's reason sums up its files" {
  files = [
    file("tmp/a", 4, 7),
    file("tmp/in/b", 4, 5),
    file("vm/disk", 40, 3),
    file("vm/lock", 0, 2),
  ]
  expect lines("value 3 a\nwhole vm", files) == [
    "tmp 8: everything in it goes, 2 files, values 3 to 100, newest 5 days old",
    "vm 40: all or nothing (line 2), 2 files, default value, newest 2 days old",
  ]
}

test "an age that comes from a name is given as its date" {
  files = [file("20160105_235959"), file("20160106/x"), file("20160106/y"), file("20990101")]
  expect lines("dated 2*", files) == [
    "20160105_235959 4: default value, dated 2016-01-05",
    "20160106 8: everything in it goes, 2 files, default value, newest dated 2016-01-06",
    "20990101 4: default value, dated in the future",
  ]
}

test "a folder gives a date only if its newest file has that from a name" {
  // The samples' clock says 08:00 on January 15, 2027, so the first name is 5 days old.
  (days_old, age) = each((4, "4 days old"), (5, "dated 2027-01-10"), (6, "dated 2027-01-10"))
  files = [file("a/in/20270110T080000"), file("a/{each("first", "last")}", 4, days_old)]
  [line] = lines("dated 2*\n{each("", "whole a")}", files) else panic("the folder goes")
  expect line.ends_with(", 2 files, default value, newest {age}")
}

test "a reason has the last line that let it go" {
  rules_text = "keep-daily 1 *\nkeep-newest 1 *\nkeep-yearly 1 *\nkeep-weekly 1 b"
  expect lines(rules_text, [file("a", 4, 2), file("b", 4, 1)])
    == ["a 4: newer ones are kept (line 3), default value, 2 days old"]
}

test "a hard-linked file counts in one candidate, and each names the other" {
  files = [
    link("a", 8, 1, 2),
    link("vm/a", 8, 1, 2),
    link("vm/b", 64, 2, 2),
    link("kept", 64, 2, 2),
  ]
  expect lines("whole vm\nkeep kept", files) == [
    "a 8: default value, 0 days old, with vm",
    "vm 0: all or nothing (line 1), 2 files, default value, newest 0 days old, with a",
  ]
}

test "it counts in the first candidate, even if its first name is in a later one" {
  found = lines("whole a", [link("a/x", 8, 1, 2), link("a-1", 8, 1, 2)])
  expect found.map(line => copy line.cut(':').0) == ["a 8", "a-1 0"]
}
