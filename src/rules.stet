// Reads the operator's retention rules, which have a line each. README.md has the syntax.
import glob
import shlex
import system
import ./periods { Period }

pub type Value = Int where 1 <= it <= 1000
pub type Count = Int where it >= 1
pub const default_value = 100

// Which backups a rule keeps in each folder.
pub type Quota =
  | newest(Count)            // Those with the latest COUNT times.
  | calendar(Count, Period)  // The newest of each of the latest COUNT periods that have one.

pub fn Quota.count(self) -> Count {
  // The claims about backups use this too, so they wouldn't notice a slip here.
  claim self is :newest(count) | :calendar(count, _) and result == count

  match self {
    :newest(count) | :calendar(count, _) => count
  }
}

// Ages are in seconds.
pub type Action =
  | keep(newer_than: Int?)
  | keep_backups(Quota)
  | dated
  | whole
  | value(Value, older_than: Int?)

// What a path is tested against.
type Matcher { globs: List<glob.Pattern>, only_folders: Bool }

// One of the patterns that a rule's braces expand to, with any closing slash.
pub type Choice { pub readonly text: Text, matcher: Matcher }

pub type Rule {
  pub readonly line: Int,
  pub readonly text: Text,  // The line without its comment, for a plan to quote.
  pub readonly action: Action,
  pub readonly choices: List<Choice>,  // In the order that bash gives them, with no repeats.
  matcher: Matcher,
}

pub table Mistake | message: Str {
  open_quote      | "a quote isn't closed, or the line ends with a backslash"
  unknown_rule    | "a rule begins with keep, keep-newest, keep-daily, keep-weekly, keep-monthly, keep-yearly, dated, whole or value"
  count_range     | "a count is a whole number, from 1 up"
  value_range     | "a value is a whole number from 1 to 1000"
  bad_age         | "an age is a number of hours, days, weeks or years, such as 12h, 30d, 2w or 1y"
  bad_path        | "a pattern names something below the folder, so no name in it can be empty, . or .."
}

// A line begins with a rule's word, but the rest isn't in that rule's form.
data WrongForm { word: Text, operands: Text }

pub data BadRule { line: Int, message: Text }

table AgeUnit | seconds: Int {
  h           | 3600
  d           | 24 * 3600
  w           | 7 * 24 * 3600
  y           | 365 * 24 * 3600
}

fn parse_age(word: Str) -> Int {
  for unit in AgeUnit.all {
    digits = word.strip_suffix(unit.name) else continue
    number = digits.parse_digits(10) else break
    return number.checked_mul(unit.seconds) else break
  }

  fail Mistake.bad_age
}

fn parse_count(word: Str) -> Count {
  Count.of(word.to_int() else fail Mistake.count_range) else fail Mistake.count_range
}

fn parse_value(word: Str) -> Value {
  Value.of(word.to_int() else fail Mistake.value_range) else fail Mistake.value_range
}

table calendar_period(word: Str) -> Period? {
  "keep-daily"   => :day
  "keep-weekly"  => :week
  "keep-monthly" => :month
  "keep-yearly"  => :year
  else           => none
}

// Reads what follows keep-newest or a calendar rule's word.
fn parse_count_and_pattern(word: Str, operands: [Text]) -> (Count, Text) {
  [count, pattern] = operands else fail WrongForm { word, operands: "COUNT PATTERN" }
  (parse_count(count), pattern)
}

// Returns what a line does, and its pattern.
fn parse_action(word: Str, operands: [Text]) -> (Action, Text) {
  match (word, operands) {
    ("keep", [pattern]) => (:keep(none), pattern)
    ("keep", [pattern, "newer-than", age]) => (:keep(parse_age(age)), pattern)
    ("keep", _) => fail WrongForm { word, operands: "PATTERN [newer-than AGE]" }
    ("keep-newest", _) => {
      (count, pattern) = parse_count_and_pattern(word, operands)
      (:keep_backups(:newest(count)), pattern)
    }
    ("dated", [pattern]) => (:dated, pattern)
    ("whole", [pattern]) => (:whole, pattern)
    ("dated" | "whole", _) => fail WrongForm { word, operands: "PATTERN" }
    ("value", [value, pattern]) => (:value(parse_value(value), none), pattern)
    ("value", [value, pattern, "older-than", age]) =>
      (:value(parse_value(value), parse_age(age)), pattern)
    ("value", _) => fail WrongForm { word, operands: "NUMBER PATTERN [older-than AGE]" }
    else => {
      period = calendar_period(word) else fail Mistake.unknown_rule
      (count, pattern) = parse_count_and_pattern(word, operands)
      (:keep_backups(:calendar(count, period)), pattern)
    }
  }
}

const glob_options = glob.Options { max_pattern_bytes: system.no_limit }

// glob takes !a, a\* and +(a) for other tools' syntax and refuses them, though it lets braces
// expand to them. So a choice is given its start, and has its parentheses and spaces escaped.
fn read_choice(start: Str, below: Str) -> glob.Pattern {
  var spelled = copy start, is_escaped = false
  for char in below.chars {
    if char is '(' | ' ' and not is_escaped { spelled.push('\\') }
    spelled.push_char(char)
    is_escaped = char == '\\' and not is_escaped
  }

  glob.Pattern.read(spelled, glob_options)
}

// Returns what the whole pattern names, and its choices.
fn parse_pattern(written: Str, only_folders: Bool) -> (Matcher, List<Choice>) {
  pattern = written.trim_suffix("/")
  var globs: List<glob.Pattern> = [glob.Pattern.read(pattern, glob_options)]
  var choices = List<Choice>()
  expanded = glob.expand_braces(pattern, system.no_limit) else panic("glob has read these braces")
  for choice in Set.of(expanded) {
    below = choice.strip_prefix("./") else choice.trim_prefix("/")
    var names = below.split('/').list()

    // A choice that could never match would protect nothing, so it's refused.
    if names.any(name => name is "" | "." | "..") { fail Mistake.bad_path }

    var own: List<glob.Pattern> = [read_choice(if choice.has('/') { "/" } else { "**/" }, below)]

    // In a shell vm/** names the folder vm too, but to glob it's only what's in there.
    if only_folders and names.last() == "**" {
      while names.last() == "**" { _ = names.pop() }
      if not names.is_empty() {
        top = glob.Pattern.read("/" + names.join("/"), glob_options)
        globs.push(top)
        own.push(top)
      }
    }

    text = if written.ends_with("/") { "{choice}/" } else { copy choice }
    choices.push(Choice { text, matcher: Matcher { globs: own, only_folders } })
  }

  (Matcher { globs, only_folders }, choices)
}

// Returns none for a blank line or a comment.
fn parse_line(line: Int, source: Str) -> Rule? {
  words = shlex.split(source, skip_comments: true) else fail Mistake.open_quote
  if words.is_empty() { return none }
  (action, written) = parse_action(words[0], words[1..])
  only_folders = written.ends_with("/") or action is :whole
  (matcher, choices) = parse_pattern(written, only_folders)
  text = words.map(word => if word.has(' ') { shlex.quote(word) } else { word }).join(" ")
  Rule { line, text, action, choices, matcher }
}

pub fn parse(source: Str) -> List<Rule> {
  var rules = List<Rule>()
  unified = source.trim_prefix("\u{feff}").replace("\r\n", "\n").replace("\r", "\n")
  for index, text in unified.lines() {
    line = index + 1
    rule = parse_line(line, text) catch e {
      fail match e {
        Mistake(mistake) => BadRule { line, message: mistake.message }
        WrongForm(form) => BadRule { line, message: "expected {form.word} {form.operands}" }
        glob.Error(error) => BadRule { line, message: "bad pattern: {error.kind.message}" }
      }
    }

    if rule is some(found) { rules.push(found) }
  }

  rules
}

fn Matcher.matches(self, path: Str, is_folder: Bool) -> Bool {
  (is_folder or not @only_folders) and @globs.any(pattern => pattern.matches(path))
}

// Returns whether the pattern names this very path, whatever it says of the folders above.
pub fn Rule.matches(self, path: Str, is_folder: Bool) -> Bool { @matcher.matches(path, is_folder) }

// Returns whether the choice would name the path, as a rule of its own.
pub fn Choice.matches(self, path: Str, is_folder: Bool) -> Bool {
  @matcher.matches(path, is_folder)
}
