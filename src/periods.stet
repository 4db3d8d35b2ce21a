// Numbers the calendar's periods, in UTC. Times are in nanoseconds since 1970.
import time
import ./nanoseconds

pub type Period = day | week | month | year

// January 1, 1970 was a Thursday, three days into its week.
const days_since_monday = 3

// A file's time can be far outside the years that std has dates for. The calendar repeats every 400
// years, so any day can be looked up in the 400 years from 1970.
const cycle_days = 146_097
const cycle_months = 400 * 12

// Counts months from January of the year 0.
spec fn month_of(day: Int) -> Int {
  opaque

  date = time.date_of_epoch_day(day.floor_mod(cycle_days))
  day.floor_div(cycle_days) * cycle_months + date.year * 12 + date.month - 1
}

// The number of the period that the time is in.
pub spec fn period_of(period: Period, at_time: Int) -> Int {
  opaque

  day = at_time.floor_div(nanoseconds.day)
  match period {
    :day => day
    :week => (day + days_since_monday).floor_div(7)
    :month => month_of(day)
    :year => month_of(day).floor_div(12)
  }
}

fn month_number(day: i128) -> i128 {
  claim result == month_of(day)

  date = time.Date.from_day_number(Int(day.floor_mod(cycle_days)))
  day.floor_div(cycle_days) * cycle_months + date.year * 12 + date.month - 1
}

fn day_number(at_time: i128) -> i128 { at_time.floor_div(nanoseconds.day) }

pub fn Period.number(self, at_time: i128) -> i128 {
  claim result == period_of(self, at_time)

  match self {
    :day => day_number(at_time)
    :week => (day_number(at_time) + days_since_monday).floor_div(7)
    :month => month_number(day_number(at_time))
    :year => month_number(day_number(at_time)).floor_div(12)
  }
}

proof fn months_are_in_order(earlier: Int, later: Int) {
  require earlier <= later
  claim month_of(earlier) <= month_of(later)

  first = time.date_of_epoch_day(earlier.floor_mod(cycle_days))
  second = time.date_of_epoch_day(later.floor_mod(cycle_days))
  time.date_round_trip_from_day(earlier.floor_mod(cycle_days))
  time.date_round_trip_from_day(later.floor_mod(cycle_days))

  // In one cycle, a later day has a later date.
  time.epoch_day_is_monotonic(second, first)

  // A cycle's dates span 400 years, so its months all come before the next cycle's.
  time.epoch_day_is_monotonic(first, time.Date { year: 2370, month: 1, day: 1 })
  time.epoch_day_is_monotonic(second, time.Date { year: 1970, month: 1, day: 1 })
  prove first.year < 2370 and second.year >= 1970
}

// A later time is never in an earlier period.
pub proof fn periods_are_in_order(period: Period, earlier: Int, later: Int) {
  require earlier <= later
  claim period_of(period, earlier) <= period_of(period, later)

  months_are_in_order(earlier.floor_div(nanoseconds.day), later.floor_div(nanoseconds.day))
}
