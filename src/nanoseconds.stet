// The program's times are nanoseconds since 1970, in an i128, and its ages are nanoseconds too. A
// Moment is too coarse and too narrow for a file's time, so it's only what the clock and the dates
// in names are read as.
pub const second = 1_000_000_000
pub const day = 86_400 * second

pub fn of(moment: Moment) -> i128 {
  claim result == moment.micros() * 1000

  i128(moment.micros()) * (second / 1_000_000)
}
