import random

fn names(rule: Str, path: Str, is_folder: Bool = false) -> Bool {
  parse(rule)[0].matches(path, is_folder)
}

test "each kind of rule is read, around comments and blank lines" {
  rules = parse(
    "\u{feff}# Rules\r\nkeep legal\r\n\nkeep 'my logs' newer-than 2w  # for audits\n"
      + "keep-newest 3 */backups/*\nwhole vm\nvalue 1000 a\nvalue 1 scratch older-than 36h"
      + "\ndated db/*"
  )
  expected: List<Action> = [
    :keep(none),
    :keep(1_209_600),
    :keep_backups(:newest(3)),
    :whole,
    :value(1000, none),
    :value(1, 129_600),
    :dated,
  ]
  expect rules.map(rule => rule.action) == expected
  expect rules.map(rule => rule.line) == [2, 4, 5, 6, 7, 8, 9]
  expect rules[1].text == "keep 'my logs' newer-than 2w"
}

test "each calendar rule is read with its period" {
  rules = parse("keep-daily 7 a\nkeep-weekly 4 a\nkeep-monthly 12 a\nkeep-yearly 5 a")
  expected: List<Action> = [
    :keep_backups(:calendar(7, :day)),
    :keep_backups(:calendar(4, :week)),
    :keep_backups(:calendar(12, :month)),
    :keep_backups(:calendar(5, :year)),
  ]
  expect rules.map(rule => rule.action) == expected
}

test "a comment ends at a carriage return" {
  expect parse("# Rules\rkeep legal\r").map(rule => rule.text) == ["keep legal"]
}

type Written = rule | rule_and_comment | comment | spaces

table Ending | text: Str {
  lf         | "\n"
  cr_lf      | "\r\n"
  cr         | "\r"
}

test "every rule is read, on its own line, however the lines end" (lines: List<(Written, Ending)>) {
  var source = "", expected = List<(Int, Text)>()
  for index, (written, ending) in lines {
    source.add(match written {
      :rule => "keep {index}"
      :rule_and_comment => "keep {index} # it's wanted"
      :comment => "# keep {index}"
      :spaces => "  "
    })

    source.add(ending.text)
    if written is :rule | :rule_and_comment { expected.push((index + 1, "keep {index}")) }
  }

  expect parse(source).map(rule => (rule.line, copy rule.text)) == expected
}

test "a mistake is reported with its line" {
  cases: List<(Text, Mistake)> = [
    ("keep 'a", :open_quote),
    ("kep a", :unknown_rule),
    ("keep-newest 0 a", :count_range),
    ("keep-newest all a", :count_range),
    ("keep-daily 0 a", :count_range),
    ("keep-hourly 1 a", :unknown_rule),
    ("value 0 a", :value_range),
    ("value 1001 a", :value_range),
    ("keep a newer-than 30", :bad_age),
    ("keep a newer-than -1d", :bad_age),
    ("keep a newer-than 9000000000000000000y", :bad_age),
    ("keep ../a", :bad_path),
    ("keep a//b", :bad_path),
    ("keep .", :bad_path),
    ("keep /", :bad_path),
    (`keep {legal/.,hr}`, :bad_path),
    (`keep /{./legal,hr}`, :bad_path),
    (`keep {../legal,hr}`, :bad_path),
    (`keep {legal,}`, :bad_path),
  ]
  (text, mistake) = each(cases)
  expect parse("keep x\n{text}") fails BadRule { line: 2, message: mistake.message }
}

test "a rule with the wrong operands is told its form" {
  (text, form) = each(
    ("keep", "keep PATTERN [newer-than AGE]"),
    ("keep my files", "keep PATTERN [newer-than AGE]"),
    ("keep a older-than 1d", "keep PATTERN [newer-than AGE]"),
    ("keep-newest a", "keep-newest COUNT PATTERN"),
    ("keep-daily a", "keep-daily COUNT PATTERN"),
    ("keep-weekly 1 a b", "keep-weekly COUNT PATTERN"),
    ("keep-monthly", "keep-monthly COUNT PATTERN"),
    ("keep-yearly 1 a newer-than 1y", "keep-yearly COUNT PATTERN"),
    ("dated", "dated PATTERN"),
    ("dated a b", "dated PATTERN"),
    ("whole a b", "whole PATTERN"),
    ("value 5", "value NUMBER PATTERN [older-than AGE]"),
  )
  expect parse("keep x\n{text}") fails BadRule { line: 2, message: "expected {form}" }
}

expect parse("keep !a") fails BadRule { line: 1, .. }

test "a choice that would be refused on its own line still names its path" {
  (rule, path) =
    each((`keep {!a,b}`, "x/!a"), (`keep '{a\*,b/c}'`, "a*"), (`keep '{a+,b}(1)'`, "a+(1)"))
  expect names(rule, path)
  expect parse(rule)[0].choices.map(choice => choice.matches(path, false)) == [true, false]
}

const pieces: List<Text> = [
  `{`,
  `{a,`,
  `}`,
  `}`,
  `,`,
  ` `,
  `\`,
  `[`,
  `]`,
  `!`,
  `*`,
  `**`,
  `?`,
  `a`,
  `/`,
  `(`,
  `+`,
]

test "each choice that glob accepts is read, and between them they name what the rule does" (
  seed: u64,
) {
  var rng = random.new(seed)
  for _ in 0..200 {
    pattern = List.filled_by(1 + rng.below(10), _ => copy pieces[rng.below(pieces.size)]).join("")
    _ = glob.Pattern.read(pattern, glob_options) catch _ { continue }
    rule = parse("keep '{pattern}'") catch e {
      expect e.message == Mistake.bad_path.message
      continue
    }

    for path in ["a", "a/a", "a/a/a", "!a", "a/!", "*", "a+(", "a ", ",", `\`] {
      expect rule[0].matches(path, false)
        == rule[0].choices.any(choice => choice.matches(path, false))
    }
  }
}

test "a pattern with no slash names things at any depth, and any other starts at the top" {
  expect names("keep *.pdf", "a/b/c.pdf") and names("keep *.pdf", ".hidden.pdf")
  expect names("keep a/*", "a/b")
    and not names("keep a/*", "x/a/b")
    and not names("keep a/*", "a/b/c")
  expect names("keep /a", "a") and not names(each("keep /a", "keep ./a"), "x/a")
  expect names("keep a/**/z", "a/b/c/z") and names("keep a/**/z", "a/z")
  expect names(`keep *.{db,sql}`, "a.sql") and names("keep *", "a\nb")
  expect names(`keep 'a\[1\]'`, "a[1]") and names("keep a#b", "a#b")
}

test "a closing slash names only folders, and so does whole" {
  rule = each("keep a/", "whole a")
  expect names(rule, "x/a", true) and not names(rule, "x/a", false)
}

test "a closing ** may stand for no folders at all, as in a shell" {
  rule = each("whole vm/**", "keep vm/**/")
  expect names(rule, each("vm", "vm/a", "vm/a/b"), true)
  expect not names(rule, "x/vm", true) and not names(rule, each("vm", "vm/a"), false)
}

// If the folder were a match, it would be the only one in its own folder, and so be kept whole.
expect not names("keep-newest 2 backups/**", "backups", true)

test "no text makes it panic" (first: Text, rest: Text) {
  _ = parse("{each("", "keep ", "value 1 ")}{first} {rest}") catch _ {}
}

test parse_age {
  "0h" => 0
  "5h" => 18_000
  "5d" => 432_000
  "5w" => 3_024_000
  "5y" => 157_680_000
}

test "a pattern is matched as it's written, capitals and all" {
  expect names("keep Légal", "Légal") and not names("keep Légal", each("légal", "Legal", "Légal2"))
  expect names("keep 'my logs '", "my logs ") and not names("keep 'my logs '", "my logs")
  expect names("keep v?.[a-c]", "v1.b") and not names("keep v?.[a-c]", each("v1.d", "v10.b"))
}

test "no rule is dropped from a long file, or for being like another" {
  found = parse(List.filled_by(3000, at => "keep /{at / 2}").join("\n"))
  expect found.size == 3000
  for at, rule in found {
    expect rule.line == at + 1 and rule.matches("{at / 2}", false)
  }
}
