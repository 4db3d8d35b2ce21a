// A slow model of the rules, written from README.md and NOTES.md, and random volumes to try it on.
// It works on paths, and shares no code with the program.
import random
import time
import ./samples { start }
import ./walk { Entry, Kind, Obstacle }

// A folder's path ends with a slash. Names with the same `inode` are hard links.
pub data Name {
  path: Text,
  kind: Kind,
  hours_old: Int,
  hours_by_name: Int? = none,  // How old the date in its own name is.
  inode: Int = 0,
  kib: Int = 0,
  // Whether its length is 0, which needn't go with the space that it takes.
  is_empty: Bool = false,
  links: Int = 1,
  obstacle: Obstacle? = none,
}

table Pattern | text: Str {
  top         | "/*"
  second      | "*/*"
  in_a        | "a/*"
  named_a     | "a"
  named_b     | "b"
  folders     | "*/"
  dashed      | "*-1"
  b_or_a      | `{b,a,b}`
  anything    | "*"
}

type Calendar = daily | weekly | monthly | yearly

type Line =
  | keep(Pattern)
  | keep_newer(Pattern, days: Int)
  | keep_newest(Pattern, count: Int)
  | keep_each(Pattern, Calendar, count: Int)
  | dated(Pattern)
  | whole(Pattern)
  | value(Pattern, value: Int)
  | value_older(Pattern, value: Int, days: Int)

pub type Volume { pub readonly names: List<Name>, lines: List<Line>, now: Moment }

// A history has many backups side by side, made over some years, and rules that thin them out.
// Most have a date in their names, which has nothing to do with their times on disk. Bundles are
// folders under keep-daily, whose files were written over the same three days.
pub type Shape = tangled | history | bundles

// "a-1" sorts between "a" and what's in it. There are few ages, so that some tie, and none is a
// whole number of days.
const words: List<Text> = ["a", "a-1", "b", "c"]
const ages_in_hours: List<Int> = [-50, 1, 25, 49, 49, 745]
const history_in_hours: List<Int> = [-50, 1, 3, 13, 25, 100, 130, 190, 350, 745, 1500, 1600, 12_001]

fn random_age(edit rng: random.Rng, shape: Shape) -> Int {
  ages = if shape == :history { history_in_hours } else { ages_in_hours }
  ages[rng.below(ages.size)]
}

pub const not_backups: List<Text> = [
  ".md5", ".sha1", ".sha256", ".sha512", ".sig", ".part", ".partial", ".tmp",
]

const near_misses: List<Text> = [".TMP", "tmp", ".sha", ".part1", ".sig.tar"]

fn random_word(edit rng: random.Rng, shape: Shape) -> Text {
  word = if shape == :history { "n{rng.below(30)}" } else { copy words[rng.below(4)] }
  endings = not_backups + near_misses
  if rng.below(4) == 0 { word + endings[rng.below(endings.size)] } else { word }
}

fn random_pattern(edit rng: random.Rng, shape: Shape) -> Pattern {
  patterns: List<Pattern> = if shape == :history {
    [:top, :top, :second, :folders, :anything]
  } else {
    copy Pattern.all
  }

  patterns[rng.below(patterns.size)]
}

fn random_line(edit rng: random.Rng, shape: Shape) -> Line {
  pattern = random_pattern(edit rng, shape)
  if rng.below(10) < (if shape == :history { 6 } else { 1 }) {
    return :keep_each(pattern, Calendar.all[rng.below(4)], 1 + rng.below(3))
  }

  match rng.below(9) {
    0 => :keep(pattern)
    1 => :keep_newer(pattern, rng.below(3))
    2..=4 => :keep_newest(pattern, 1 + rng.below(2))
    5 | 6 => :whole(pattern)
    7 => :value(pattern, 1 + rng.below(1000))
    else => :value_older(pattern, 1 + rng.below(1000), rng.below(3))
  }
}

fn random_bundles(seed: u64, now: Moment) -> Volume {
  var rng = random.new(seed), names = List<Name>()
  for folder in 0..6 {
    names.push(Name { path: "{folder}/", kind: :folder, hours_old: 1, inode: -1 })
    for file in 0..2 {
      path = "{folder}/{file}{random_word(edit rng, :bundles)}"
      hours_old = 1 + 2 * rng.below(36)
      names.push(Name { path, kind: :file, hours_old, inode: names.size, kib: 4 })
    }
  }

  var lines = List.filled_by(rng.below(2), _ => random_line(edit rng, :bundles))
  lines.insert(rng.below(lines.size + 1), :keep_each(:top, :daily, 3))
  Volume { names, lines, now }
}

pub fn random_volume(seed: u64, shape: Shape, now: Moment) -> Volume {
  if shape == :bundles { return random_bundles(seed, now) }
  var rng = random.new(seed), names = List<Name>(), folders: List<Text> = [""]
  files = List.filled_by(12, inode => {
    kind: Kind = if rng.below(8) == 0 { :symlink } else { :file }
    hours_old = random_age(edit rng, shape)
    Name { path: "", kind, hours_old, inode, kib: 4 * rng.below(5), is_empty: rng.below(6) == 0 }
  })

  for _ in 0..rng.below(24) {
    has_date = shape == :history and rng.below(5) > 0
    hours_by_name: Int? = if has_date { random_age(edit rng, shape) } else { none }
    stamp = hours_by_name.map(hours => copy time.format(now - 1h * hours).first_bytes(19)) else ""
    path =
      "{folders[rng.below(folders.size)]}{stamp.replace(":", "-")}{random_word(edit rng, shape)}"
    if names.any(name => name.path == path or name.path == "{path}/") { continue }
    obstacle: Obstacle? = if rng.below(25) == 0 { Obstacle.all[rng.below(3)] } else { none }
    if rng.below(if shape == :history { 12 } else { 5 }) >= 2 {
      names.push(Name { ..files[rng.below(12)], path, hours_by_name, obstacle })
    } else {
      hours_old = random_age(edit rng, shape)
      names.push(Name {
        path: "{path}/",
        kind: :folder,
        hours_old,
        hours_by_name,
        inode: -1,
        obstacle,
      })

      if obstacle is none { folders.push("{path}/") }
    }
  }

  // Inode 0 also has a link outside the folder.
  linked = names.map(name => {
    Name { ..name, links: names.count(other => other.inode == name.inode) + Int(name.inode == 0) }
  })

  var lines = List.filled_by(rng.below(4), _ => random_line(edit rng, shape))
  for _ in 0..2 {
    if rng.below(if shape == :history { 2 } else { 10 }) > 0 { continue }
    lines.insert(rng.below(lines.size + 1), :dated(random_pattern(edit rng, shape)))
  }

  Volume { names: linked, lines, now }
}

pub fn Volume.entries(self) -> List<Entry> {
  samples.entries_of([]) + @names.map(name => Entry {
    path: concat([start, "/", name.path.trim_suffix("/")]),
    kind: name.kind,
    obstacle: name.obstacle,
    inode: u64(name.inode + 1),
    links: u64(name.links),
    blocks: u64(name.kib * 2),
    length: if name.is_empty { 0 } else { 1 },
    modified_seconds: @now.seconds() - name.hours_old * 3600,
  })
}

fn Line.written(self) -> Text {
  match self {
    :keep(pattern) => "keep {pattern.text}"
    :keep_newer(pattern, days) => "keep {pattern.text} newer-than {days}d"
    :keep_newest(pattern, count) => "keep-newest {count} {pattern.text}"
    :keep_each(pattern, calendar, count) => "keep-{calendar.name} {count} {pattern.text}"
    :dated(pattern) => "dated {pattern.text}"
    :whole(pattern) => "whole {pattern.text}"
    :value(pattern, value) => "value {value} {pattern.text}"
    :value_older(pattern, value, days) => "value {value} {pattern.text} older-than {days}d"
  }
}

pub fn Volume.rules_text(self) -> Text { @lines.map(line => line.written()).join("\n") }

fn Name.parts(self) -> List<Text> { @path.trim_suffix("/").split('/').map(part => copy part) }

fn Name.parent(self) -> Text { @parts()[..@parts().size - 1].join("/") }

fn Name.fits(self, pattern: Pattern) -> Bool {
  parts = @parts()
  match pattern {
    :top => parts.size == 1
    :second => parts.size == 2
    :in_a => parts.size == 2 and parts[0] == "a"
    :named_a => parts.last() == "a"
    :named_b => parts.last() == "b"
    :folders => @kind == :folder
    :dashed => parts[parts.size - 1].ends_with("-1")
    :b_or_a => parts.last() == "a" or parts.last() == "b"
    :anything => true
  }
}

// Whether removing this name would take the other with it.
pub fn Name.takes(self, other: Name) -> Bool {
  other.path == @path or (@kind == :folder and other.path.starts_with(@path))
}

fn Volume.covers(self, pattern: Pattern, name: Name) -> Bool {
  @names.any(top => top.fits(pattern) and top.takes(name))
}

// Returns the outermost match of any dated line that the name is, or is in.
fn Volume.dated_by(self, name: Name) -> Name? {
  tops = @names.filter(top => {
    top.takes(name) and @lines.any(line => line is :dated(pattern) and top.fits(pattern))
  })

  tops.min_by(top => top.path.size)
}

fn Volume.is_dateless(self, name: Name) -> Bool {
  name.hours_by_name is none and @dated_by(name) == name
}

fn Volume.files_in(self, name: Name) -> List<Name> {
  @names.filter(file => file.kind != :folder and name.takes(file))
}

fn Volume.hours_of(self, name: Name) -> Int { @dated_by(name)?.hours_by_name else name.hours_old }

fn Volume.own_age(self, name: Name) -> Int {
  @files_in(name).map(file => @hours_of(file)).min() else @hours_of(name)
}

// Returns the number of the line that makes this very name all or nothing.
pub fn Volume.whole_line(self, name: Name) -> Int? {
  if name.kind != :folder { return none }
  by_whole = @lines.find_last_where(line => line is :whole(pattern) and name.fits(pattern))
  by_calendar =
    @lines.find_last_where(line => line is :keep_each(pattern, _, _) and name.fits(pattern))
  (by_whole else by_calendar).map(index => index + 1)
}

// Returns the outermost all-or-nothing folder that the name is, or is in.
pub fn Volume.unit_of(self, name: Name) -> Name? {
  wholes = @names.filter(top => top.takes(name) and @whole_line(top) is not none)
  wholes.min_by(top => top.path.size)
}

fn Volume.age(self, name: Name) -> Int { @own_age(@unit_of(name) else name) }

fn Volume.age_on_disk(self, name: Name) -> Int {
  top = @unit_of(name) else name
  @files_in(top).map(file => file.hours_old).min() else top.hours_old
}

// Returns how a reason gives the age of a name that has files.
pub fn Volume.age_text(self, name: Name) -> Text {
  hours = @age(name)
  if hours < 0 { return "dated in the future" }
  if @files_in(name).any(file => @dated_by(file)?.hours_by_name == hours) {
    return "dated {time.date(@now - 1h * hours)}"
  }

  "{(hours / 24).with_noun("day", "days")} old"
}

fn is_byproduct(word: Str) -> Bool { not_backups.any(ending => word.ends_with(ending)) }

// Returns the backups among the matches that are in the same folder as `name`.
fn Volume.backups_beside(self, pattern: Pattern, name: Name) -> List<Name> {
  @names.filter(other => {
    other.fits(pattern)
      and other.parent() == name.parent()
      and not @is_dateless(other)
      and @own_age(other) >= 0
      and @names.any(file => {
        other.takes(file)
          and file.kind == :file
          and file.kib > 0
          and not file.is_empty
          and not file.parts()[other.parts().size - 1..].any(part => is_byproduct(part))
          and file.obstacle is none | some(:locked)
      })
  })
}

fn Volume.is_partly_unseen(self, top: Name) -> Bool {
  @names.any(name => {
    top.takes(name) and name.obstacle is some(why) and (name.kind == :folder or why == :unreadable)
  })
}

fn Volume.is_among_newest(self, pattern: Pattern, count: Int, backup: Name) -> Bool {
  if not backup.fits(pattern) { return false }
  newer = @backups_beside(pattern, backup).filter(other => @own_age(other) < @own_age(backup))
  @is_partly_unseen(backup) or Set.of(newer.map(other => @own_age(other))).size < count
}

// Returns the first day of the period that the name is in, such as 2027-01-01.
fn Volume.period_of(self, calendar: Calendar, name: Name) -> Text {
  date = time.date(@now - 1h * @own_age(name))
  match calendar {
    :daily => "{date}"
    :weekly => "{date.monday()}"
    :monthly => "{date.with_day(1)}"
    :yearly => "{date.year}-01-01"
  }
}

fn Volume.is_kept_for_period(
  self,
  pattern: Pattern,
  calendar: Calendar,
  count: Int,
  name: Name,
) -> Bool {
  if not name.fits(pattern) { return false }
  backups = @backups_beside(pattern, name)
  period = @period_of(calendar, name)
  has_newer = backups.any(other => {
    @period_of(calendar, other) == period and @own_age(other) < @own_age(name)
  })

  later = Set.of(backups.map(other => @period_of(calendar, other)).filter(other => other > period))
  @is_partly_unseen(name) or not (has_newer or later.size >= count)
}

// Returns the newest backup of each of the latest periods, for every calendar rule and folder.
pub fn Volume.history(self) -> List<Name> {
  var promised = List<Name>()
  for line in @lines {
    :keep_each(pattern, calendar, count) = line else continue
    for _, siblings in @names.group_by(name => name.parent()) {
      var backups = @backups_beside(pattern, siblings[0]).sorted_by(name => @own_age(name))
      backups.dedup_by(name => @period_of(calendar, name))
      promised.extend(backups.first_items(count))
    }
  }

  promised
}

// Returns the number of the first line that protects the name.
pub fn Volume.protecting_line(self, name: Name) -> Int? {
  index = try @lines.find_where(line => match line {
    :keep(pattern) => @covers(pattern, name)
    :keep_newer(pattern, days) =>
      @covers(pattern, name) and (@age(name) <= days * 24 or @age_on_disk(name) <= days * 24)
    :keep_newest(pattern, count) =>
      @names.any(backup => backup.takes(name) and @is_among_newest(pattern, count, backup))
    :keep_each(pattern, calendar, count) =>
      @names.any(top => top.takes(name) and @is_kept_for_period(pattern, calendar, count, top))
    :dated(pattern) =>
      @names.any(top => top.takes(name) and top.fits(pattern) and @is_dateless(top))
    else => false
  })

  index + 1
}

pub fn Volume.is_protected(self, name: Name) -> Bool {
  name.obstacle is not none or @protecting_line(name) is not none
}

// Returns the number of the last line that keeps newer ones, for a name that isn't protected.
pub fn Volume.superseding_line(self, name: Name) -> Int? {
  index = try @lines.find_last_where(line => {
    line is :keep_newest(_, _) | :keep_each(_, _, _) and @covers(line.pattern(), name)
  })

  index + 1
}

// Returns the loss for each KiB of the name, and for the name itself.
pub fn Volume.rate(self, name: Name) -> Int {
  var worth = 100
  for line in @lines {
    if line is :value(pattern, value) and @covers(pattern, name) { worth = value }
    if line is :value_older(pattern, value, days) and @covers(pattern, name) {
      if @age(name) > days * 24 { worth = value }
    }
  }

  worth * (100 + 3000 / (30 + max(@age(name), 0) / 24))
}

// Whether nothing that would have to go with the name is protected.
pub fn Volume.may_go(self, name: Name) -> Bool {
  top = @unit_of(name) else name
  not @names.any(other => top.takes(other) and @is_protected(other))
}

// Returns the names of each file that has none left once `gone` have gone.
pub fn files_freed_by(gone: [Name]) -> List<List<Name>> {
  by_inode = gone.filter(name => name.kind != :folder).group_by(name => name.inode)
  by_inode.values().filter(names => names.size == names[0].links)
}

fn Line.pattern(self) -> Pattern {
  match self {
    :keep(pattern) | :keep_newer(pattern, _) | :keep_newest(pattern, _) | :whole(pattern) => pattern
    :value(pattern, _) | :value_older(pattern, _, _) | :keep_each(pattern, _, _) => pattern
    :dated(pattern) => pattern
  }
}

// Returns all that a plan should warn of, in order.
pub fn Volume.warnings(self) -> List<Text> {
  in_order = @names.sorted_by(name => copy name.path.trim_suffix("/"))
  var warnings = List<Text>()
  for index, line in @lines {
    start_text = "line {index + 1}"
    eligible = in_order.filter(name => name.kind == :folder or line is not :whole(_))
    named = eligible.filter(name => name.fits(line.pattern()))
    if named.is_empty() {
      warnings.push("{start_text} matches nothing: {line.written()}")
    }

    is_protecting = line is not :value(_, _) | :value_older(_, _, _)
    if is_protecting and line.pattern() == :b_or_a and not named.is_empty() {
      for choice in [Pattern.named_b, :named_a] {
        if eligible.any(name => name.fits(choice)) { continue }
        warnings.push("{start_text} matches nothing for {choice.text}: {line.written()}")
      }
    }

    links = named.filter(name => name.kind == :symlink)
    if line is :keep(_) | :keep_newer(_, _) and links.first() is some(first) {
      more = if links.size > 1 { " and {links.size - 1} more" } else { "" }
      warnings.push(
        "{start_text} names a symbolic link, which isn't followed: v/{first.path}{more}"
      )
    }

    dateless = named.filter(name => @is_dateless(name))
    if line is :dated(_) and dateless.first() is some(first) {
      more = if dateless.size > 1 { " and {dateless.size - 1} more" } else { "" }
      warnings.push("{start_text} finds no date in: v/{first.path}{more}")
    }
  }

  warnings + in_order.filter_map(name => {
    name.obstacle.map(obstacle => "v/{name.path} is left alone: {obstacle.reason}")
  })
}
