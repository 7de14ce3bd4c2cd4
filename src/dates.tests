test "a date keeps just the detail that was typed" {
  typed = each("", "1890", "1890-03", "1890-03-14", "1904-02-29")
  expect parse(typed) == typed
  expect parse(" {typed} ") == typed
}

test "a date that doesn't exist, or would need a guess, isn't read" {
  expect parse(each("1900-02-29", "1890-13", "1890-00-00", "0000", "1890-3", "+890")) is none
  expect parse(each("03/04/1890", "c. 1890", "1890?", "189", "90", "18900314", "1890/03")) is none
}

// The first and last day that each date could be, as YYYYMMDD.
table Sample | date: Date   | first: Int | last: Int {
  unknown    | ""           | 0          | 99999999
  year       | "1890"       | 18900101   | 18901231
  new_year   | "1890-01-01" | 18900101   | 18900101
  march      | "1890-03"    | 18900301   | 18900331
  in_march   | "1890-03-14" | 18900314   | 18900314
  october    | "1890-10"    | 18901001   | 18901031
  next_year  | "1891"       | 18910101   | 18911231
}

test "dates compare as the spans of days that they stand for" {
  a = each(Sample.all)
  b = each(Sample.all)
  expect is_before(a.date, b.date) == (a.last < b.first)
  if a.last < b.last { expect end_key(a.date) < end_key(b.date) }
  if a.first < b.first { expect a.date < b.date }
  expect overlap(a.date, b.date) == (a.first <= b.last and b.first <= a.last)
  expect is_within(a.date, b.date) == (b.first <= a.first and a.last <= b.last)
}
