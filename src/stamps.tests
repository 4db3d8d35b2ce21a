import random

fn read(path: Str) -> Text {
  stamp_of(path).map(stamp => time.format(stamp).replace(".000Z", "Z")) else "none"
}

test "a date has two forms, and a time of day has three, after any of four joints" {
  date = each("2016-01-05", "20160105")
  clock = each("", "T", "_", "-") + each("093007", "09:30:07", "09-30-07")
  expect read("db-{date}.tar") == "2016-01-05T00:00:00Z"
  expect read("{date}{clock}") == "2016-01-05T09:30:07Z"
}

test "a date is a real day from 1970 to 2099" {
  expect read("1970-01-01") == "1970-01-01T00:00:00Z"
  expect read("20991231235959") == "2099-12-31T23:59:59Z"
  expect read("2000-02-29") == "2000-02-29T00:00:00Z"
  expect read(each("1969-12-31", "21000101", "2015-02-29", "20161301", "20160100")) == "none"
  expect read(each("", "latest", "2016-1-5", "2016-0105", "201601-05", "2016_01_05")) == "none"
}

test "no digit may touch either end" {
  expect read(each("120160301", "201603011", "2016-03-011", "12016-03-01")) == "none"
  expect read(each("201603011200", "20160301250000", "201603011200001")) == "none"
}

test "a time of day that doesn't fit leaves the date at midnight" {
  clock = each("_240000", "T23:60:00", "-235960", "_1200", "_1200001", "T12:00-00", "__120000")
  expect read("2016-03-01{clock}") == "2016-03-01T00:00:00Z"
  expect read("2016-03-01{each(" ", "t", ".")}120000") == "2016-03-01T00:00:00Z"
}

test "the first date in the last name counts" {
  expect read("db-2016-01-31.copied-2016-04-01_120000.tar") == "2016-01-31T00:00:00Z"
  expect read("2016-02-30.120160301.20160302") == "2016-03-02T00:00:00Z"
  expect read("2016-01-01/20160202") == "2016-02-02T00:00:00Z"
  expect read("2016-01-01/latest") == "none"
}

// A slow model, which tries each piece of the name, and asks if it's how some time is written.
fn written_time(piece: [u8]) -> Text? {
  digits = piece.filter(byte => byte.is_digit()).utf8_lossy()
  if digits.size != 8 and digits.size != 14 { return none }
  padded = "{digits}000000"
  date = "{padded[0..4]}-{padded[4..6]}-{padded[6..8]}"
  clock = "{padded[8..10]}:{padded[10..12]}:{padded[12..14]}"
  var spellings: List<Text> = [date, date.replace("-", "")]
  for spelled in copy spellings {
    for joint in ["", "T", "_", "-"] {
      for mark in ["", ":", "-"] { spellings.push("{spelled}{joint}{clock.replace(":", mark)}") }
    }
  }

  is_real = Date.parse(date) is not none and TimeOfDay.parse(clock) is not none
  is_spelled = spellings.any(spelled => spelled.bytes == piece)
  if is_real and is_spelled and "1970" <= date < "2100" { "{date}T{clock}Z" } else { none }
}

fn slowly_read(name: [u8]) -> Text {
  for start in 0..name.size {
    for end in reverse start..name.size + 1 {
      if [start - 1, end].any(at => name.get(at) is some('0'..='9')) { continue }
      if written_time(name[start..end]) is some(found) { return found }
    }
  }

  "none"
}

const pieces: List<Text> = [
  "2016-02-29", "20150228", "1969-", "2099", "12", "12-", "31", "30:", "120000", "23-59-59", "24",
  "0", "-", "_", "T", "x",
]

test "a name is read as the slow model reads it" (seed: u64) {
  var rng = random.new(seed)
  for _ in 0..20 {
    name = List.filled_by(rng.below(7), _ => copy pieces[rng.below(pieces.size)]).join("")
    expect read(name) == slowly_read(name)
  }
}

test "no name makes it panic" (path: List<u8>) { _ = stamp_of(path) }
