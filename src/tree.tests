import ./samples { entries_of, file, link, paths_where, start, tree_of }

fn build_with(path: Str) -> Tree {
  Tree.build(start, entries_of([file("a/b")]) + [Entry { path: path.bytes, kind: :file }])
}

test "the tree is the same in whatever order it's reported" {
  entries = entries_of([file("b/c"), file("a-1"), file("a/z"), file("a/y/")])
  tree = Tree.build(start, entries.reversed())
  expect tree == Tree.build(start, entries)
  expect paths_where(tree, _ => true) == "a a-1 a/y a/z b b/c"
  expect tree.nodes.map(node => node.parent) == [0, 0, 0, 1, 1, 0, 5]
}

test "a path that isn't plainly inside the folder is refused" {
  path = each(
    "",
    "/etc/passwd",
    "v",
    "v/..",
    "v/.x",
    "v2/./a",
    "v/./",
    "v/./..",
    "v/./a/../../x",
    "v/./a/./c",
    "v/./a//c",
    "v/./a/",
    "v/./a\0b",
  )
  expect build_with(path) fails BadWalk { fault: :outside, .. }
}

test "odd names are inside it" {
  expect build_with(each("v/./...", "v/./..a", "v/./a/ \n")).nodes.size == 4
}

test "an entry has to be reported once, and be in a folder" {
  expect build_with(each("v/./a/b", "v/./a")) fails BadWalk { fault: :repeated, .. }
  expect build_with(each("v/./x/y", "v/./a/b/c")) fails BadWalk { fault: :no_parent, .. }
}

test "nothing is accepted from behind a symbolic link" {
  var entries = entries_of([file("a/b")])
  entries[1].kind = :symlink
  expect Tree.build(start, entries) fails BadWalk { fault: :no_parent, .. }
}

test "the folder itself has to be readable" {
  top = Entry { path: start, kind: :folder, obstacle: :unreadable }
  expect Tree.build(start, [top]) fails BadWalk { fault: :no_start, .. }
  expect Tree.build(start, []) fails BadWalk { fault: :no_start, .. }
}

test "hard links share a file" {
  tree = tree_of([link("a", 8, 1, 3), file("b"), link("c", 8, 1, 3)])
  expect tree.files == [File { bytes: 8192, links: 3 }, File { bytes: 4096, links: 1 }]
  expect tree.nodes[1].file == 0 and tree.nodes[3].file == 0
}

test "links that disagree, or are too many, are marked as changed" {
  second = each(link("b", 8, 1, 3), link("b", 12, 1, 2), link("b", 8, 1, 1))
  tree = tree_of([link("a", 8, 1, if second.links == 1 { 1 } else { 2 }), second, file("c")])
  expect paths_where(tree, at => tree.nodes[at].obstacle == :changed) == "a b"
}

test "sizes that are too large to add up are refused" {
  expect tree_of([file("a", 1 << 43), file("b", 1 << 43)]).files.size == 2
  expect tree_of([file("a", 1 << 44), file("b")]) fails BadWalk { fault: :too_large, .. }
}

test "a file counts once toward that limit, however many names it has" {
  expect tree_of([link("a", 1 << 44, 1, 2), link("b", 1 << 44, 1, 2)]).files.size == 1
}

test "one inode number on two devices is two files" {
  var entries = entries_of([link("a", 8, 1, 2), link("b", 8, 1, 2)])
  entries[2].device = 1
  expect Tree.build(start, entries).files.size == 2
}

test "no report makes it panic" (reported: List<Entry>) {
  var entries = entries_of([])
  for entry in reported {
    entries.push(Entry { ..entry, path: concat([start, "/", entry.path]) })
  }

  _ = Tree.build(start, entries) catch _ {}
}
