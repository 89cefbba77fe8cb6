// Reads the date in a row of a gate's log.
import time { Date }
import unicode

// A date is `month_first` if it's a real one only that way round, whatever follows it.
pub type DateReading = real(Date) | month_first | unreadable

pub fn DateReading.if_real(self) -> Date? {
  if self is :real(date) { date } else { none }
}

// Reads a date like 2027-02-20 or 20/02/2027, which may have a time after it.
pub fn read(cell: Str) -> DateReading {
  capitals = cell.upper_ascii()
  (written, after) = cut_off_time(capitals)
  reading = without_time(written)
  if reading is :real(_) and after is some(rest) and not is_time(rest) { return :unreadable }
  reading
}

// A time follows a space or a T.
fn cut_off_time(text: Str) -> (Str, Str?) {
  at = text.bytes.find_where(byte => byte is ' ' | 'T') else return (text, none)
  (text[..at], text[at + 1..])
}

fn without_time(written: Str) -> DateReading {
  [first, second, year] =
    written.split('/').list() else return :real(Date.parse(written) else return :unreadable)

  if date_of(first, second, year) is some(date) { return :real(date) }
  if date_of(second, first, year) is none { :unreadable } else { :month_first }
}

fn date_of(day: Str, month: Str, year: Str) -> Date? {
  if day.size > 2 or month.size > 2 or year.size != 4 { return none }
  Date.of(try year.parse_digits(10), try month.parse_digits(10), try day.parse_digits(10))
}

// Such as 14:35, 14:35:07 or 2:35 PM.
fn is_time(text: Str) -> Bool {
  clock = unicode.trim(text.strip_suffix("AM") else text.strip_suffix("PM") else text)
  time.TimeOfDay.parse(clock) is not none or time.TimeOfDay.parse("0{clock}") is not none
}
