// Days as the terminal counts and writes them.
import time { Date }

// Singapore is eight hours ahead of UTC all year.
pub fn in_singapore(at: Moment) -> Date {
  claim if 1970 <= time.date(at).year < 9999 {
    result.start_of_day() - 8h <= at < result.start_of_day() + 16h
  }

  time.date(at + 8h)
}

pub fn shifted(date: Date, days: Int) -> Date {
  date.plus_days(days) else panic("the dates that are shifted are all near today")
}

pub fn day_and_month(date: Date) -> Text {
  "{date.day} {time.month_names[date.month - 1].first_bytes(3)}"
}

pub fn written(date: Date) -> Text { "{day_and_month(date)} {date.year}" }

pub fn month_name(month: time.YearMonth) -> Text {
  "{time.month_names[month.month - 1]} {month.year}"
}

pub fn span(first: Date, last: Date) -> Text {
  if first == last { return day_and_month(first) }
  if first.year != last.year { return "{written(first)} – {written(last)}" }
  if first.month != last.month { return "{day_and_month(first)} – {day_and_month(last)}" }
  "{first.day}–{day_and_month(last)}"
}

pub fn written_time(at: Moment) -> Text {
  clock = time.time_of_day(at + 8h)
  "{written(in_singapore(at))}, {clock.hour.zero_pad(2)}:{clock.minute.zero_pad(2)}"
}

test "the day changes at midnight in Singapore" {
  midnight = time.parse("2027-02-28T16:00:00Z") else never
  expect written_time(midnight - 1s) == "28 Feb 2027, 23:59"
  expect written_time(midnight) == "1 Mar 2027, 00:00"
}
