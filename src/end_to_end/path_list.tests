// The list that --paths prints.
import unix { Stderr }
import ../main { no_walk, run }
import ../samples { file }
import ./volumes { mixed_rules, mixed_volume, new_files, walk_of }

test "a list has the plan's paths in order, and a folder's ends with a slash" {
  paths = "db/2016-01-01.tar db/2016-01-02.tar scratch/a scratch/b vm/disk work/notes"
  rules_text = "dated db/*\nkeep-newest 1 db/*\nvalue 1 scratch\nwhole vm\nvalue 5 vm\n"
  ran = run(new_files(paths), rules_text, "--free 16K --paths")
  expect ran.exit_code == 0
  expect ran.out == "v/db/2016-01-01.tar\nv/scratch/\nv/vm/\n"
  expect ran.err.contains("REASON")
}

test "a list has no quotes or escapes" {
  files = [file("a b.txt"), file(`back\slash`), file("it's [1]*.log"), file("résumé.pdf")]
  ran = run(walk_of(files), "# no rules\n", "--free 16K --paths", folder: "my files/")
  expect ran.exit_code == 0
  expect ran.err.contains("Frees:")
  expect ran.out
    == "my files/a b.txt\nmy files/back\\slash\nmy files/it's [1]*.log\nmy files/résumé.pdf\n"
}

test "a shortfall still has its list, and what's protected isn't in it" {
  paths = "legal/deed logs/a.log logs/audit.pdf"
  ran = run(new_files(paths), "keep /legal\nkeep *.pdf\n", "--free 1M --paths --show-protected")
  expect ran.exit_code == 1
  expect ran.out == "v/logs/a.log\n" and ran.err.contains("Protected:")
}

test "a list is empty if nothing is proposed" {
  ran = run(new_files("legal/deed"), "keep /legal\n", "--free 4K --paths")
  expect ran.exit_code == 1
  expect ran.out.is_empty() and ran.err.contains("Shortfall:")
}

test "a list has no warnings in it" {
  paths = "db/a/2016-01-01.tar db/b/latest.tar"
  ran = run(new_files(paths), "dated db/*/*\nkeep-newest 1 db/*\n", "--free 4K --paths")
  expect ran.exit_code == 0
  expect ran.out == "v/db/a/2016-01-01.tar\n" and ran.err.contains("Warnings:")
}

test "there's no list if there's no plan" {
  ran = run(no_walk, "keep /legal\nkeep-daily db/*\n", "--free 4K --paths")
  expect ran.exit_code == 2
  expect ran.out.is_empty() and ran.log[0].contains("line 2")
}

test "there's no list if a line feed would make a path read as a protected one" {
  entries = walk_of([file("a"), file("legal/deed"), file("x\nv/legal"), file("y\n")])
  ran = run(entries, "keep /legal", "--free {each("12K", "1G")} --paths")
  expect ran.exit_code == 2
  expect ran.out.is_empty()
  expect ran.err == "cleanup-plan: can't list a path with a line feed: $'v/x\\nv/legal'\n"
}

test "there's no list if what follows a line feed is a protected name" {
  entries = walk_of([file("legal/deed"), file("old\nlegal")])
  ran = run(entries, "keep /legal\n", "--free 4K --paths")
  expect ran.exit_code == 2 and ran.out.is_empty() and ran.err.contains("line feed")
}

test "there's no list if the folder's own name has a line feed" {
  ran = run(walk_of([file("a")]), "# no rules\n", "--free 16K --paths", folder: "v\nx")
  expect ran.exit_code == 2
  expect ran.out.is_empty() and ran.err.contains(`line feed: $'v\nx/a'`)
}

test "a line feed doesn't steer the plan to another file" {
  entries = walk_of([file("a\n"), file("b")])
  ran = run(entries, "value 1000 b", "--free 4K --paths")
  expect ran.exit_code == 2 and ran.out.is_empty()
}

test "a line feed does no harm in a name that stays, or that goes with its folder" {
  entries = walk_of([file("kept\n"), file("old/a\n"), file("old/b"), file("spare\n")])
  ran = run(entries, "keep kept?\nvalue 1 old", "--free 8K --paths --show-protected")
  expect ran.exit_code == 0
  expect ran.out == "v/old/\n"
}

test "a list that couldn't all be written doesn't pass for a good one" {
  Stdout.write_unbuffered.answer_next(each(:torn(7), :failed(:other)))
  ran = run(mixed_volume(), mixed_rules, "--free {each("5M", "1G")} --paths")
  expect ran.exit_code == 3
  expect ran.log[0].starts_with("cleanup-plan: the list is incomplete: ")
}

test "there's no list if the plan's text was lost" {
  Stderr.write.answer_next(:failed(:other))
  ran = run(mixed_volume(), mixed_rules, "--free 5M --paths")
  expect ran.exit_code == 3 and ran.out.is_empty()
}
