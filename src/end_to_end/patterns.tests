// What a rule's pattern covers.
import ../main { run }
import ./volumes { new_files, with_links }

test "a rule for folders passes over a link to one, with no warning" {
  rule = each("whole */*", "keep */*/", "keep */*/**")
  ran = run(with_links(["a/data/x", "b/link"]), rule, "--free 1G")
  expect ran.exit_code == 1
  expect ran.out.contains("v/b/link") and ran.warnings().is_empty()
}

test "a class matches only ASCII" {
  ran = run(new_files("Anna Émile"), "keep /[[:upper:]]*", "--free 8K --paths")
  expect ran.exit_code == 1
  expect ran.out == "v/Émile\n"
}
