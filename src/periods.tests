const day_nanoseconds = 86_400 * 1_000_000_000

fn begins_at(period: Period, at_time: i128) -> Bool {
  step = period.number(at_time) - period.number(at_time - 1)
  expect step == 0 or step == 1
  step == 1
}

fn midnight(date: time.Date) -> i128 { i128(date.day_number()) * day_nanoseconds }

test "a period begins at midnight on its first day, and lasts until the next one does" {
  // These take in 1970 and 2370, where the cycles meet, and the century years with no leap day.
  year = each(1899, 1969, 1999, 2015, 2020, 2099, 2369)
  first = time.Date { year, month: 1, day: 1 }
  for date in first.through(time.Date { year: year + 1, month: 12, day: 31 }) {
    start = midnight(date)
    expect begins_at(:day, start)
    expect begins_at(:week, start) == (date.weekday() == 1)
    expect begins_at(:month, start) == (date.day == 1)
    expect begins_at(:year, start) == (date.day == 1 and date.month == 1)
    for period in Period.all {
      expect period.number(start) == period.number(start + day_nanoseconds - 1)
    }
  }
}

test "no period lasts over a year, however far off a file's time is" (seconds: Int) {
  at_time = i128(seconds) * 1_000_000_000
  period = each(Period.all)
  expect period.number(at_time) < period.number(at_time + 366 * day_nanoseconds)
}
