// Dates are kept as day numbers, so that a delay is a subtraction.
import time
import zone

pub type Day = time.DayNumber

// Reads a date such as 2027-01-05. A time may follow it, and the date is then taken as written.
pub fn parse(text: Str) -> Day? {
  date = try time.Date.parse(text.first_bytes(10))
  if text.size > 10 and text[10] is not 'T' | ' ' { return none }
  date.day_number()
}

// Whether a text that `parse` accepts has nothing after its date but a time, and so isn't a range.
pub fn is_one_day(text: Str) -> Bool {
  text.size <= 10 or text.bytes[11..].words().all(word => {
    is_clock(word) or ["am", "pm", "utc", "gmt"].any(name => word.equals_no_case_ascii(name))
  })
}

const clock_chars = ascii_set("0123456789:.+-Z")

// A time or an offset, such as 9:30, 09:30:00.000-05:00 or +0100.
fn is_clock(word: [u8]) -> Bool {
  (word.has(':') or (word.size == 5 and word[0] is '+' | '-'))
    and word.all(byte => clock_chars.has(byte))
    and ".-".bytes.all(mark => word.count(byte => byte == mark) <= 1)
}

pub fn label(day: Day) -> Text {
  zone.format("%a %Y-%m-%d", time.Date.from_day_number(day).start_of_day())
}

// Ten columns wide. It only has the year if that's far from `near`, so a mistyped one stands out.
pub fn short_label(day: Day, near: Day) -> Text {
  pattern = if (day - near).abs() < 180 { "%a %e %b" } else { "%Y-%m-%d" }
  zone.format(pattern, time.Date.from_day_number(day).start_of_day())
}

pub fn local_day(now: Moment, local: zone.Zone) -> Day { local.to_local(now).date.day_number() }

expect parse("1970-01-02") == 1
expect parse("1970-01-02T23:59:00-08:00") == 1 and parse("1970-01-02 09:30") == 1
expect parse("1970-01-021") is none and parse("1970-02-30") is none and parse("") is none
expect label(1) == "Fri 1970-01-02"
expect short_label(1, 9) == "Fri  2 Jan" and short_label(1, 366) == "1970-01-02"
