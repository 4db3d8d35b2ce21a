import ./model { Shape }
import ./samples { Sample, entries_of, file, now, paths_where, tree_of }
import ./walk { Entry }

fn held_in(tree: Tree, text: Str) -> Text {
  standings = apply(tree, rules.parse(text), now()).standings
  paths_where(tree, at => standings[at].hold is not none)
}

fn held(text: Str, files: [Sample]) -> Text { held_in(tree_of(files), text) }

fn aged(path: Str, days_old: Int) -> Sample { file(path, days_old: days_old) }

// Returns the value of each file, in order of their paths.
fn values(text: Str, files: [Sample]) -> List<Int> {
  tree = tree_of(files)
  var found = List<Int>()
  for at, standing in apply(tree, rules.parse(text), now()).standings {
    if tree.nodes[at].kind == :file { found.push(standing.value) }
  }

  found
}

test "keep covers all that's in a folder" {
  expect held("keep a", [file("a/b/c"), file("a-1"), file("x/a")]) == "a a/b a/b/c x/a"
}

test "newer-than goes by each file's age, and includes the limit" {
  files = [aged("a/future", -9), aged("a/limit", 7), aged("a/old", 8)]
  expect held("keep a newer-than 1w", files) == "a a/future a/limit"
}

test "all that's in an all-or-nothing folder is as new as its newest file" {
  files = [aged("a/in/old", 90), aged("a/new", 1)]
  expect held("keep old newer-than 1w\nwhole in\nwhole a", files) == "a/in/old"
  expect values("value 1 a older-than 1w\nwhole a", files) == [100, 100]
}

test "each project keeps its own newest backups" {
  files = [aged("p/1", 3), aged("p/2", 1), aged("p/3", 2), aged("q/1", 90), aged("q/2", 80)]
  expect held("keep-newest 1 */*", files) == "p/2 q/2"
  expect held("keep-newest 2 */*", files) == "p/2 p/3 q/1 q/2"
}

test "a backup that's a folder is as new as its newest file, whatever the folder's own time" {
  var entries = entries_of([aged("a/x", 5), aged("b/in/x", 2), aged("b/y", 90)])
  entries[1].modified_seconds = samples.now_seconds
  expect held_in(Tree.build(samples.start, entries), "keep-newest 1 /*") == "b b/in b/in/x b/y"
}

test "backups with the same time are all kept, and use one place" {
  files = [aged("a", 1), aged("b", 1), aged("c", 2), aged("d", 2), aged("e", 3)]
  expect held("keep-newest 1 *", files) == "a b" and held("keep-newest 2 *", files) == "a b c d"
}

test "a future date, an empty file or a symbolic link doesn't push out the newest backup" {
  var entries = entries_of([
    aged("latest", 0),
    aged("future", -400),
    file("empty", 0),
    aged("real", 1),
    aged("old", 2),
  ])
  entries[1].kind = :symlink
  expect held_in(Tree.build(samples.start, entries), "keep-newest 1 *")
    == "empty future latest real"
}

test "a file of length 0 has no data, alone or in a folder, whatever space it takes" {
  var entries = entries_of([aged("1.sql", 2), aged(each("2.sql", "2/in/dump.sql"), 1)])
  entries[entries.size - 1].length = 0
  rule = "keep-{each("newest", "daily", "weekly", "monthly", "yearly")} 1 /*"
  expect held_in(Tree.build(samples.start, entries), rule).starts_with("1.sql 2")
}

test "a newer checksum doesn't take the place of the newest backup" {
  files = [
    aged("p/backups/1.tar", 9),
    aged("p/backups/2.tar", 2),
    aged("p/backups/2.tar.sha256", 1),
  ]
  expect held("keep-newest 1 */backups/*", files) == "p/backups/2.tar p/backups/2.tar.sha256"
}

// These tests run at 08:00 on Friday, January 15, 2027.
test "a week runs from Monday to Sunday, even across New Year" {
  files = [aged("dec27", 19), aged("dec28", 18), aged("jan03", 12), aged("jan04", 11)]
  expect held("keep-weekly 9 *", files) == "dec27 jan03 jan04"
  expect held("keep-weekly 2 *", files) == "jan03 jan04"
  expect held(each("keep-monthly 9 *", "keep-yearly 9 *"), files) == "dec28 jan04"
}

test "a period with no backup uses up nothing, and each folder has its own periods" {
  files = [aged("p/1", 30_000), aged("p/2", 9000), aged("p/3", 900), aged("q/1", 1)]
  expect held("keep-{each("daily", "weekly", "monthly", "yearly")} 2 */*", files) == "p/2 p/3 q/1"
}

test "what isn't a backup uses up no period, and stays unless a newer backup replaces it" {
  files = [
    aged("future", -400),
    file("empty", 0),
    aged("dec.part", 20),
    aged("nov", 50),
    aged("nov.md5", 50),
    aged("nov-early.md5", 51),
    aged("oct.md5", 80),
  ]
  expect held("keep-monthly 1 *", files) == "dec.part empty future nov nov.md5"
  expect held("keep-monthly 2 *", files) == "dec.part empty future nov nov.md5 oct.md5"
}

test "a name's date counts in place of its files' times, wherever the line stands" {
  files = [aged("20160101/x", 1), aged("20160102/x", 90), aged("20160102_000000", 5)]
  rules_text = each("dated /*\nkeep-newest 1 /*", "keep-newest 1 /*\ndated /*")
  expect held(rules_text, files) == "20160102 20160102/x 20160102_000000"
  expect values("value 1 * older-than 1y\ndated /*/", files) == [1, 1, 100]
}

test "a folder above dated matches is as new as the newest of them" {
  files = [aged("a/20160101", 1), aged("a/20160103", 9), aged("b/20160102", 0)]
  expect held("dated */*\nkeep-newest 1 /*", files) == "a a/20160101 a/20160103"
}

test "newer-than protects what's new by its name, and what's new on disk" {
  files = [aged("20160101", 1), aged("20160102", 90), aged("20270114", 90)]
  expect held("dated *\nkeep * newer-than 1w", files) == "20160101 20270114"

  in_whole = [aged("vm/20160101", 1), aged("vm/20160102", 90)]
  expect held("dated vm/*\nwhole vm\nkeep 20160102 newer-than 1w", in_whole) == "vm/20160102"
}

test "a match with no date is protected with all that's in it, and takes no backup's place" {
  files = [file("20150101"), file("20160101"), aged("latest/x", 1), aged("stale", 9000)]
  rule = each("keep-newest 1 /*", "keep-yearly 1 /*")
  expect held("dated /*\n{rule}", files) == "20160101 latest latest/x stale"
}

test "of nested matches only the outermost counts, with a date or without" {
  files = [file("20160101/20990101"), file("20160101/x"), file("latest/20160101")]
  rules_text = each("dated *", "dated */*\ndated /*")
  expect held(rules_text, files) == "latest latest/20160101"
  expect values("{rules_text}\nvalue 1 * older-than 1y", files) == [1, 1, 100]
}

test "a name doesn't date its file's other hard links" {
  files = [samples.link("20160101", 4, 1, 2), samples.link("other", 4, 1, 2)]
  expect values("dated 2*\nvalue 1 * older-than 1y", files) == [1, 100]
}

test "an obstacle is protected with no rule" {
  var entries = entries_of([file("a"), file("b")])
  entries[1].obstacle = each(Obstacle.all)
  expect held_in(Tree.build(samples.start, entries), "") == "a"
}

test "a name that isn't UTF-8 can be protected" {
  var entries = entries_of([file("a")])
  entries[1].path = concat([samples.start, "/", [0xff], ".pdf"])
  expect held_in(Tree.build(samples.start, entries), "keep *.pdf") == "\u{fffd}.pdf"
}

test "the last value that applies wins" {
  files = [aged("other", 99), aged("s/limit", 30), aged("s/old", 31), aged("s/x.db", 31)]
  expect values("value 9 s\nvalue 1 s older-than 30d\nvalue 500 *.db", files) == [100, 9, 1, 500]
}

test "age takes at most half off the rate" {
  days = [-5, 0, 30, 270, 1_000_000]
  rates = days.map(old => Standing { value: 2, age: i128(old) * day }.rate())
  expect rates == [400, 400, 300, 220, 200]
}

test "rules that name nothing are found" {
  found = apply(tree_of([file("a")]), rules.parse("keep b\nkeep a\nwhole a"), now())
  expect found.doubts.map(about => about.matches_nothing) == [true, false, true]
}

test "a backup counts however deep its data is" {
  files = [aged("new/a/b/c/data", 1), aged("old/data", 2)]
  expect held("keep-newest 1 /*", files) == "new new/a new/a/b new/a/b/c new/a/b/c/data"
}

test "a backup that the walk couldn't see all of is kept, since it may be the newest" {
  var entries = entries_of([aged("a/notes", 9), aged("a/in/db/", 0), aged("b", 2), aged("c", 3)])
  entries[4].obstacle = each(Obstacle.unreadable, :locked, :mount_point)
  rule = each("keep-newest 1 /*", "keep-daily 1 /*", "keep-yearly 5 /*")
  expect held_in(Tree.build(samples.start, entries), rule) == "a a/in a/in/db a/notes b"
}

test "every standing agrees with the model's" (seed: u64) {
  volume = model.random_volume(seed, each(Shape.all), samples.moment())
  tree = Tree.build(samples.start, volume.entries())
  standings = apply(tree, rules.parse(volume.rules_text()), now()).standings
  for name in volume.names {
    path = name.path.trim_suffix("/")
    standing =
      standings[tree.nodes.find_where(node => node.path == path.bytes) else panic("{path}")]
    unit = standing.unit.map(found => "{tree.nodes[found.folder].path.utf8_lossy()}/")
    expect (standing.hold is not none) == volume.is_protected(name)
    if standing.hold is some(:rule(rule)) { expect volume.protecting_line(name) == rule + 1 }
    expect unit == volume.unit_of(name)?.path and standing.rate() == volume.rate(name)
  }
}

fn standings_of(entries: [Entry], text: Str) -> List<Standing> {
  apply(Tree.build(samples.start, entries), rules.parse(text), now()).standings
}

test "locking a file protects it, and changes nothing for any other" (seed: u64, pick: u8) {
  volume = model.random_volume(seed, each(Shape.all), samples.moment())
  var entries = volume.entries().sorted_by(entry => copy entry.path)
  before = standings_of(entries, volume.rules_text())
  inode = entries[Int(pick) % entries.size].inode
  for edit entry in entries {
    if entry.inode == inode and entry.kind != :folder and entry.obstacle is none {
      entry.obstacle = :locked
    }
  }

  for at, standing in standings_of(entries, volume.rules_text()) {
    if entries[at].obstacle == :locked {
      expect standing.hold == :obstacle(:locked)
    } else {
      expect standing == before[at]
    }
  }
}

// A match in the top folder, whose only file is `depth` folders down. If it's a byproduct, one of
// the names on the way has an ending, and `place` says which.
data Drawn { days_old: u8, depth: u8, place: u8, ending: u8 }

fn Drawn.sample(self, name: Str, is_byproduct: Bool) -> Sample {
  var names = List.filled(1 + Int(@depth) % 3, copy name)
  ending = model.not_backups[Int(@ending) % model.not_backups.size]
  if is_byproduct { names[Int(@place) % names.size] += ending }
  aged(names.join("/"), Int(@days_old) % 6)
}

test "byproducts never cost a backup its place, and go only as empty files would" (
  real: List<Drawn>,
  others: List<Drawn>,
) {
  rule = "keep-{each("newest", "daily", "weekly")} {each(1, 2)} /*"
  tars = List.filled_by(real.size, at => real[at].sample("{at}.tar", false))
  byproducts = List.filled_by(others.size, at => others[at].sample("x{at}", true))
  kept = held(rule, tars + byproducts)
  expect kept.words().filter(path => not path.starts_with("x")).join(" ") == held(rule, tars)
  expect kept == held(rule, tars + byproducts.map(sample => Sample { ..sample, kib: 0 }))
}
