fn read(typed: Str) -> Text {
  match parse(typed, Sections(["A", "B", "Old Ground"])) {
    :absent => "absent"
    :outside(place) => "to {place}"
    :unclear => "unclear"
    :inside(areas) => areas.map(area => area.label()).join(" or ")
  }
}

test "a blank is no removal" { expect read(each("", "  ", "\u{a0}")) == "absent" }

test "a value that names no place, or is doubted, isn't believed" {
  expect read(each("-", "?", "0", "[]", "1920-03", "Leeds?", "? Leeds")) == "unclear"
  expect read(each("N/A", "n. a.", "#N/A", "No", "(none)", " NIL ", "<null>")) == "unclear"
  expect read(each("false", "TRUE", "Yes!", "un-known")) == "unclear"
}

test read {
  "B/1"         => "B/1"
  "b 01 (?)"    => "B/1"
  "Section B?"  => "any grave in section B"
  "old ground"  => "any grave in section Old Ground"
  "grave 4"     => "grave 4 of any section"
  "No. 4"       => "grave 4 of any section"
  "4"           => "grave 4 of any section"
  "grave 12a-b" => "grave 12a of any section or A/12 or grave 12b of any section or B/12"
  "A2 or B1"    => "A/2 or B/1"
}

test "any other text is believed, and copied as it is" {
  typed = each("Leeds", " Nancy ", "Nō", "Москва", "Z/1", "B/1, Leeds", "not known", "None 2")
  expect read(typed) == "to {typed}"
}

test "a place in this cemetery or a doubt isn't believed for being typed oddly" {
  (typed, expected) = each(
    ("Section A or B", "any grave"),
    ("B/1a or b", "any grave"),
    ("B/1\u{200b}", "B/1"),
    ("B—1", "B/1"),
    ("Ｂ/１", "B/1"),
    ("東京？", "unclear"),
    ("0E-8", "unclear"),
    ("1e999", "unclear"),
  )
  expect read(typed) == expected
}

test "no number is believed" (whole: Int, exponent: i8) {
  typed = "{whole}{each("", ".5")}{each("", "e{exponent}", "E{exponent}")}"
  expect parse(typed, Sections(["A"])) is :unclear | :inside(_)
}
