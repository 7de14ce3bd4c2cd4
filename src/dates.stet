// Dates that may be known only in part.
import time

// A day (1890-03-14), a month (1890-03), a year (1890), or empty if nothing is known. It's kept as
// text, so there's no month or day that could be filled in by accident.
pub type Date = Text where is_date(it), "must be a date such as 1890, 1890-03 or 1890-03-14"

pub type Day = Date where it.size == 10, "must be a day such as 1890-03-14"

fn is_date(text: Str) -> Bool {
  match text.size {
    0 => true
    4 => is_day("{text}-01-01")
    7 => is_day("{text}-01")
    10 => is_day(text)
    else => false
  }
}

// There's no year 0, and old databases use it for "not filled in".
fn is_day(text: Str) -> Bool { time.Date.read(text) is some(day) and day.year > 0 }

// Returns none for any other style, since 03/04/1890 could only be read by guessing.
pub fn parse(typed: Str) -> Date? {
  claim if result is some(date) { date == typed.trim() }

  Date.of(typed.trim())
}

// Whether `date` says all that `other` does, and perhaps more.
pub fn is_within(date: Date, other: Date) -> Bool { date.starts_with(other) }

// Whether the two could be the same day.
pub fn overlap(a: Date, b: Date) -> Bool { is_within(a, b) or is_within(b, a) }

// Whether every day that `a` could be is earlier than every day that `b` could be.
pub fn is_before(a: Date, b: Date) -> Bool { a < b and not overlap(a, b) }

// Whichever could be the later. So of 1890 and 1890-03, it's 1890.
pub fn last_to_end(a: Date, b: Date) -> Date {
  claim every date: Date {
    is_before(result, date) == (is_before(a, date) and is_before(b, date))
  }

  if is_before(a, b) or is_within(a, b) { b } else { a }
}

// Sorts dates by the last day that each could be. As plain text, they sort by the first.
pub fn end_key(date: Date) -> Text { "{date}~" }
