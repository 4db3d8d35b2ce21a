// Shows a path so that no name can forge a line of the plan, or pass for another name.
import codec
import shlex

// Quotes a path as bash reads it, if it needs any quotes.
pub fn quote(path: [u8]) -> Text {
  if path.utf8() is some(text) and not text.chars.any(char => char.is_unsafe_to_print()) {
    return shlex.quote(text)
  }

  "$'{codec.escape_bytes(path)}'"
}

expect quote("a/b-1.txt") == "a/b-1.txt" and quote("a b") == "'a b'"
expect quote("a\n'b") == `$'a\n\'b'` and quote([0xff, 'a']) == `$'\xffa'`

test "a quoted path reads back as one word, on one line" (path: Text) {
  if path.has(0) { return }  // No path has one.
  expect shlex.split(quote(path)) == [path] and not quote(path).has('\n')
}
