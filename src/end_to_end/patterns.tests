// What a rule's pattern covers.
import ../main { run }
import ../samples { file }
import ./volumes { new_files, walk_of, with_links }

test "a rule for folders passes over a link to one, with no warning" {
  rule = each("whole */*", "keep */*/", "keep */*/**")
  ran = run(with_links(["a/data/x", "b/link"]), rule, "--free 1G")
  expect ran.exit_code == 1
  expect ran.out.contains("v/b/link") and ran.warnings().is_empty()
}

test "a class matches only ASCII" {
  ran = run(new_files("Anna Émile"), "keep /[[:upper:]]*", "--free 8K --paths")
  expect ran.exit_code == 1
  expect ran.out == "v/Émile\n"
}

test "a pattern with a space is quoted, in a file with comments and CR LF" {
  entries = walk_of([file("Old photos/a.jpg"), file("Photos 2/a.jpg")])
  ran = run(
    entries,
    "# Albums\r\n\r\nkeep 'Old photos'  # the only copy\r\n",
    "--free 4K --show-protected",
  )
  expect ran.exit_code == 0
  expect ran.out == """
    Plan for v. Nothing has been deleted.

         FREES  LOSS  PATH                REASON
       4.0 KiB  0.98  'v/Photos 2/a.jpg'  default value, 0 days old

    Can't be freed:
       4.0 KiB  1 file, line 3: keep 'Old photos'

    Protected:
      'v/Old photos/'  line 3: keep 'Old photos'

    Target:    4.0 KiB (4,096 bytes)
    Frees:     4.0 KiB (4,096 bytes)
    Loss:      0.98 points, the least possible

    """
}
