// Reads the date in a name, such as db-2016-01-05_09-00-00.tar. README.md has the forms.
import time { Date, TimeOfDay }

const first_year = 1970
const last_year = 2099

// Each # stands for a digit.
const date_forms: List<Text> = ["####-##-##", "########"]
const time_forms: List<Text> = ["######", "##:##:##", "##-##-##"]

// If the text begins with the form, returns its digits as one number, and the rest of the text.
fn read_form(text: [u8], form: [u8]) -> (Int, [u8])? {
  var number = 0
  for at, wanted in form {
    byte = try text.get(at)
    if wanted == '#' {
      number = number * 10 + Int(try byte.to_digit(10))
    } else if byte != wanted {
      return none
    }
  }

  (number, text[form.size..])
}

fn starts_with_digit(text: [u8]) -> Bool { text.first() is some('0'..='9') }

// Returns the time of day that comes after a date, if there's a real one that no digit touches.
fn read_time(after_date: [u8]) -> TimeOfDay? {
  text = if after_date.first() is some('T' | '_' | '-') { after_date[1..] } else { after_date }
  for form in time_forms {
    (number, rest) = read_form(text, form) else continue
    if starts_with_digit(rest) { return none }
    return TimeOfDay.of(number / 10_000, number / 100 % 100, number % 100)
  }

  none
}

// Returns the date that the text begins with, at its time of day or else at midnight.
fn read_stamp(text: [u8]) -> Moment? {
  for form in date_forms {
    (number, rest) = read_form(text, form) else continue
    date = try Date.of(number / 10_000, number / 100 % 100, number % 100)
    if not first_year <= date.year <= last_year { return none }
    if read_time(rest) is some(time_of_day) { return date.at(time_of_day) }
    return if starts_with_digit(rest) { none } else { date.start_of_day() }
  }

  none
}

// Returns the first date in the path's last name.
pub fn stamp_of(path: [u8]) -> Moment? {
  name = path[(path.find_last('/') else -1) + 1..]
  for at in 0..name.size {
    if at > 0 and name[at - 1].is_digit() { continue }
    if read_stamp(name[at..]) is some(stamp) { return stamp }
  }

  none
}
