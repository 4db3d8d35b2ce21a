// `run` starts the real main, with a walk that reports what the test chooses. The tests here are of
// the command line and of what stops a plan. Each other subject has a file in end_to_end/.
import system { FakeDisk, FakeEnv, FakeLog, FakeStdout }
import unix { FakeStderr }
import ./end_to_end/volumes { mixed_rules, mixed_volume, new_files }
import ./samples
import ./walk { Entry }

// What a run of the program left behind. Most messages go to `log`, and not to `err`.
pub data Outcome { exit_code: u8, out: Text, err: Text, log: List<Text> }

pub fn Outcome.warnings(self) -> List<Text> {
  (_, some(rest)) = @out.cut_text("\nWarnings:\n") else return []
  rest.cut_text("\n\n").0.lines().map(line => copy line.trim_prefix("  "))
}

// For a run that has to end before it walks the folder. The test fails if it doesn't.
pub const no_walk: List<Entry>? = none

// Runs `cleanup-plan v OPTIONS --rules rules`, with a walk that reports `walked`.
pub fn run(
  walked: List<Entry>?,
  rules_text: Str,
  options: Str,
  folder: Str = "v",
  rules_option: Str = "--rules rules",
) -> Outcome {
  var arguments: List<Text> = [folder], disk = FakeDisk.new()
  for word in "{options} {rules_option}".words() { arguments.push(word) }
  disk.files["rules"] = rules_text.bytes
  if walked is some(entries) {
    Walk.entries.answer_next(entries.map(entry => {
      Entry { ..entry, path: concat([folder, "/.", entry.path[samples.start.size..]]) }
    }))
  }

  with Env = FakeEnv { arguments, trusts_arguments: true },
      Fs, Disk = take disk,
      Log = FakeLog.new(),
      Stderr = FakeStderr.new(),
      Stdout, Console = FakeStdout.new() {
    exit_code = main()
    Outcome {
      exit_code,
      out: Stdout.out.utf8_lossy(),
      err: Stderr.bytes.utf8_lossy(),
      log: Log.lines,
    }
  }
}

test "the target has to be a size" {
  ran = run(no_walk, mixed_rules, each("", "--free lots", "--free -1", "--free 65P"))
  expect ran.exit_code == 2
  expect ran.out.is_empty()
}

test "a second rules file is refused, so that the first isn't ignored" {
  first = each("--rules a", "--rules=a", "-r a", "-ra")
  second = each("--rules rules", "--rules=rules", "-r rules", "-rrules", "--rules a")
  ran = run(no_walk, "value 1 scratch\n", "{first} --free 4K", rules_option: second)
  expect ran.exit_code == 2 and ran.out.is_empty()
  expect ran.log[0].contains("--rules was given twice")
}

test "a second target is refused" {
  options = "{each("--free 4K", "-f 4K")} {each("--free 8K", "--free=4K", "-f 8K")} --paths"
  ran = run(no_walk, "# no rules\n", options)
  expect ran.exit_code == 2 and ran.out.is_empty()
  expect ran.log[0].contains("--free was given twice")
}

test "a switch may be given twice" {
  entries = new_files("a")
  ran = run(entries, "# no rules\n", "--free 4K --paths --paths")
  expect ran.exit_code == 0 and ran.out == "v/a\n" and ran.err.contains("Frees:")
}

test "there's no plan if a rule is wrong" {
  ran = run(no_walk, "keep a\nwhole", "--free 1")
  expect ran.exit_code == 2 and ran.out.is_empty()
  expect ran.log == [`cleanup-plan: "rules": line 2: expected whole PATTERN`]
}

test "there's no plan if a calendar rule is wrong" {
  rules_text = "dated db/*\nkeep-daily 7 db/*\nkeep-monthly 0 db/*"
  ran = run(no_walk, rules_text, "--free 4K")
  expect ran.exit_code == 2
  expect ran.out.is_empty()
  expect ran.log == [`cleanup-plan: "rules": line 3: a count is a whole number, from 1 up`]
}

test "there's no plan if the walk reports a path outside the folder" {
  stray = Entry { path: "v/./../etc".bytes, kind: :file, blocks: 8 }
  ran = run(mixed_volume() + [stray], mixed_rules, "--free 1")
  expect ran.exit_code == 2 and ran.out.is_empty()
  expect ran.log == [`cleanup-plan: "v/./../etc" is outside the folder`]
}
