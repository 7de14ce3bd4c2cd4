import random { Rng }
import ./helpers { pick }

test "a date keeps just the detail that was typed" {
  typed = each("", "1890", "1890-03", "1890-03-14", "1904-02-29")
  expect parse(typed) == typed
  expect parse(" {typed} ") == typed
}

test "a date that doesn't exist, or would need a guess, isn't read" {
  expect parse(each("1900-02-29", "1890-13", "1890-00-00", "0000", "1890-3", "+890")) is none
  expect parse(each("03/04/1890", "c. 1890", "1890?", "189", "90", "18900314", "1890/03")) is none
}

// The first and last day that each date could be, as YYYYMMDD.
table Sample | date: Date   | first: Int | last: Int {
  unknown    | ""           | 0          | 99999999
  year       | "1890"       | 18900101   | 18901231
  new_year   | "1890-01-01" | 18900101   | 18900101
  march      | "1890-03"    | 18900301   | 18900331
  in_march   | "1890-03-14" | 18900314   | 18900314
  october    | "1890-10"    | 18901001   | 18901031
  next_year  | "1891"       | 18910101   | 18911231
}

test "dates compare as the spans of days that they stand for" {
  a = each(Sample.all)
  b = each(Sample.all)
  expect is_before(a.date, b.date) == (a.last < b.first)
  if a.last < b.last { expect end_key(a.date) < end_key(b.date) }
  if a.first < b.first { expect a.date < b.date }
  expect overlap(a.date, b.date) == (a.first <= b.last and b.first <= a.last)
  expect is_within(a.date, b.date) == (b.first <= a.first and a.last <= b.last)
}

// A date near the turn of a century or of a digit, and the first and last day that it could be.
fn drawn_date(edit rng: Rng) -> (Date, Int, Int) {
  year = pick([1, 999, 1000, 1899, 1900, 1900, 1900, 9999], edit rng)
  month = pick([1, 2, 9, 10, 12], edit rng)
  day = pick([1, 2, 9, 10, 28], edit rng)
  full = "{year.zero_pad(4)}-{month.zero_pad(2)}-{day.zero_pad(2)}"
  in_year = year * 10000
  in_month = in_year + month * 100
  match rng.below(7) {
    0 => ("", 0, 99999999)
    1 | 2 => (full.first_bytes(4), in_year + 101, in_year + 1231)
    3 | 4 => (full.first_bytes(7), in_month + 1, in_month + 31)
    else => (full, in_month + day, in_month + day)
  }
}

// The claims on depth order and on look-alikes take these comparisons on trust.
test "generated dates compare as the spans of days that they stand for" (seed: u64) {
  var rng = random.new(seed)
  for _ in 0..50 {
    (a, a_first, a_last) = drawn_date(edit rng)
    (b, b_first, b_last) = drawn_date(edit rng)
    expect is_before(a, b) == (a_last < b_first)
    if a_last != b_last {
      expect last_to_end(a, b) == if a_last > b_last { a } else { b }
    }

    expect overlap(a, b) == (a_first <= b_last and b_first <= a_last)
    expect is_within(a, b) == (b_first <= a_first and a_last <= b_last)
  }
}
