import ./samples { Sample, file, link, now, paths_where, tree_of }

// Proposes removing the paths in `names`, which has spaces between them.
fn propose(text: Str, files: [Sample], kib: Size, names: Str) -> Approved {
  tree = tree_of(files)
  standings = retention.apply(tree, rules.parse(text), now()).standings
  gone = tree.nodes.map(node => names.split(' ').any(name => name.bytes == node.path))
  approve(tree, standings, kib * 1024, gone)
}

test "a removal that breaks a rule is rejected" {
  files = [file("a/b/kept"), file("a/c"), file("vm/disk"), file("vm/notes")]
  names = each("a/b/kept", "a/b", "a a/c", "a a/b a/b/kept a/c", "vm/disk", "vm/disk vm/notes", "")
  expect propose("keep kept\nwhole vm", files, 0, names) fails :breaks_a_rule
  expect propose("keep kept\nwhole vm", files, 12, "a/c vm vm/disk vm/notes").freed == 12 * 1024
}

test "a hard-linked file counts once, and only when all its links go" {
  files = [link("a", 8, 1, 2), link("b", 8, 1, 2), link("shared_outside", 64, 2, 2)]
  expect propose("", files, 0, "a").freed == 0
  expect propose("", files, 0, "a b shared_outside").freed == 8192
}

test "a shortfall is only accepted when nothing more can be freed" {
  files = [file("a"), file("b"), file("c")]
  expect propose("keep c", files, 10, "a") fails :gives_up_early
  expect propose("keep c", files, 10, "a b").shortfall == 2048
}

test "one protected file keeps its all-or-nothing folder, and the folders above" {
  tree = tree_of([file("a/vm/in/kept"), file("a/vm/other/x"), file("a/y")])
  standings = retention.apply(tree, rules.parse("keep kept\nwhole vm"), now()).standings
  can_go = removable(tree, standings)
  expect paths_where(tree, at => can_go[at]) == "a/y"
}
