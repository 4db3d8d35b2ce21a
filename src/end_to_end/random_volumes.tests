// Reads the plans for random volumes as the operator would, and compares them with the slow model.
import printf
import random
import ../main { run }
import ../model { Name, Shape, Volume }
import ./volumes { carry_out }

// A candidate's line, as the operator reads it.
data Row { size: Text, hundredths: Int, name: Name, text: Text }

fn read_rows(printed: Str, modeled: Volume) -> List<Row> {
  (_, some(table)) = printed.cut_text("REASON\n") else return []
  table.cut_text("\n\n").0.lines().map(line => {
    [number, unit, loss, path, ..] = line.words().list() else panic("a row has four columns")
    name = modeled.names.first_where(name => "v/{name.path}" == path)
    hundredths = loss.replace(",", "").replace(".", "").to_int() else panic("a loss is a number")
    size = "{number} {unit}"
    Row { size, hundredths, name: name else panic("{path} doesn't exist"), text: line }
  })
}

// Returns the names that the text lists as protected, with all that's in them.
fn read_protected(printed: Str, modeled: Volume) -> List<Name> {
  (_, some(rest)) = printed.cut_text("\nProtected:\n") else return []
  paths = rest.cut_text("\n\n").0.lines().map(line => copy line.trim().cut(' ').0)
  tops = modeled.names.filter(name => paths.has("v/{name.path}"))
  modeled.names.filter(name => tops.any(top => top.takes(name)))
}

fn bytes_freed_by(gone: [Name]) -> Int {
  model.files_freed_by(gone).sum(names => names[0].kib * 1024)
}

fn has_total(printed: Str, label: Str, bytes: Int) -> Bool {
  exact = if bytes < 1024 { " {bytes} B" } else { "({bytes.with_commas()} bytes)" }
  printed.lines().any(line => line.starts_with(label) and line.contains(exact))
}

test "acting on the printed lines keeps the rules, and frees what they say" (seed: u64, kib: u8) {
  modeled = model.random_volume(seed, each(Shape.all), Clock.now())
  target = Int(kib) % 64 * 1024
  ran = run(modeled.entries(), modeled.rules_text(), "--free {target}")
  printed = ran.out
  rows = read_rows(printed, modeled)
  gone = modeled.names.filter(name => rows.any(row => row.name.takes(name)))
  for name in gone {
    expect rows.count(row => row.name.takes(name)) == 1
    expect not modeled.is_protected(name) and gone.has(modeled.unit_of(name) else name)
  }

  // Each file is on the first line that has one of its names.
  var unlisted = model.files_freed_by(gone), total_loss = 0
  for row in rows {
    files = unlisted.filter(names => names.any(name => row.name.takes(name)))
    unlisted.retain(names => not files.has(names))
    loss = files.sum(names => names[0].kib * (names.map(name => modeled.rate(name)).max() else 0))
      + gone
        .filter(name => row.name.takes(name) and name.kind != :folder)
        .sum(name => modeled.rate(name))
    expect row.size == printf.format_size(files.sum(names => names[0].kib * 1024), :binary)
    expect row.hundredths == loss.ceil_div(1024)
    total_loss += loss
  }

  freed = bytes_freed_by(gone)
  expect has_total(printed, "Target:", target) and has_total(printed, "Frees:", freed)
  expect printed
    .replace(",", "")
    .replace(".", "")
    .contains("\nLoss:      {total_loss.ceil_div(1024).zero_pad(3)} points")
  if freed >= target {
    expect ran.exit_code == 0 and not printed.contains("Shortfall")
  } else {
    expect ran.exit_code == 1 and has_total(printed, "Shortfall:", target - freed)
    expect freed == bytes_freed_by(modeled.names.filter(name => modeled.may_go(name)))
  }
}

test "freeing all that may go leaves the newest backup of each of the latest periods" (seed: u64) {
  modeled = model.random_volume(seed, :history, Clock.now())
  ran = run(modeled.entries(), modeled.rules_text(), "--free 1G")
  expect ran.exit_code == 1
  rows = read_rows(ran.out, modeled)
  for backup in modeled.history() {
    expect not rows.any(row => row.name.takes(backup) or backup.takes(row.name))
  }
}

test "all that a plan protects is still protected once it's been carried out" (seed: u64) {
  modeled = model.random_volume(seed, each(Shape.all), Clock.now())
  options = "--free {each("1", "20K")} --show-protected --paths"

  // With a value for each name, any file may go first, and not just an old one.
  var rng = random.new(seed), rules_text = modeled.rules_text()
  for name in modeled.names { rules_text.add("\nvalue {1 + rng.below(1000)} /{name.path}") }

  var entries = modeled.entries(), protected = List<Name>()
  for _ in 0..4 {
    ran = run(entries, rules_text, options)
    expect ran.exit_code is 0 | 1
    now_protected = read_protected(ran.err, modeled)
    expect protected.filter(name => not now_protected.has(name)).map(name => name.path) == []
    protected = now_protected
    entries = carry_out(entries, ran.out)
  }
}

test "a reason has the model's age, and its lines for newer ones and all or nothing" (seed: u64) {
  modeled = model.random_volume(seed, each(Shape.all), Clock.now())
  ran = run(modeled.entries(), modeled.rules_text(), "--free 1G")
  expect ran.exit_code == 1
  for row in read_rows(ran.out, modeled) {
    expect row.text.cut_text(", hard-linked").0.ends_with(" {modeled.age_text(row.name)}")
    if modeled.superseding_line(row.name) is some(line) {
      expect row.text.contains("newer ones are kept (line {line})")
    } else {
      expect not row.text.contains("newer ones")
    }

    if modeled.whole_line(row.name) is some(line) {
      expect row.text.contains("all or nothing (line {line})")
    } else {
      expect not row.text.contains("all or nothing")
    }
  }
}

test "a line's reason tells of the other lines that it shares freed files with" (seed: u64) {
  modeled = model.random_volume(seed, each(Shape.all), Clock.now())
  ran = run(modeled.entries(), modeled.rules_text(), "--free 1G")
  rows = read_rows(ran.out, modeled)
  freed = model.files_freed_by(modeled.names.filter(name => rows.any(row => row.name.takes(name))))
  for row in rows {
    own = freed.filter(names => names.any(name => row.name.takes(name)))
    others = rows.filter(other => {
      other != row and own.any(names => names.any(name => other.name.takes(name)))
    })

    more = if others.size > 1 { " and more" } else { "" }
    expect row.text.contains("hard-linked") == not others.is_empty()
    expect others.is_empty() or others.any(other => {
      row.text.ends_with("hard-linked with v/{other.name.path}{more}, which must go too")
    })
  }
}

test "a plan has just the warnings that the model gives, in its order" (seed: u64) {
  modeled = model.random_volume(seed, each(Shape.all), Clock.now())
  ran = run(modeled.entries(), modeled.rules_text(), "--free 0")
  expect ran.exit_code == 0
  expect ran.warnings() == modeled.warnings()
}

test "--paths moves the same plan to standard error, and lists its lines" (seed: u64, kib: u8) {
  modeled = model.random_volume(seed, each(Shape.all), Clock.now())
  options = "--free {kib % 64}K {each("", "--show-protected")}"
  plain = run(modeled.entries(), modeled.rules_text(), options)
  expect plain.err.is_empty()

  listed = run(modeled.entries(), modeled.rules_text(), "{options} --paths")
  expect listed.exit_code == plain.exit_code and listed.err == plain.out
  expect listed.out == read_rows(plain.out, modeled).map(row => "v/{row.name.path}\n").join("")
}
