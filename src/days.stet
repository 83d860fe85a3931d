// Dates are kept as day numbers, so that a delay is a subtraction.
import time

pub type Day = time.DayNumber

// Reads a date such as 2027-01-05. A time may follow it, and the date is then taken as written.
pub fn parse(text: Str) -> Day? {
  date = try time.Date.parse(text.first_bytes(10))
  if text.size > 10 and text[10] is not 'T' | ' ' { return none }
  date.day_number()
}

pub fn text(day: Day) -> Text { "{time.Date.from_day_number(day)}" }

expect parse("1970-01-02") == 1
expect parse("1970-01-02T23:59:00-08:00") == 1 and parse("1970-01-02 09:30") == 1
expect parse("1970-01-021") is none and parse("1970-02-30") is none and parse("") is none
