fn read(row: Row) -> (Record, List<Problem>) { read_row(row, Sections(["A"]), "2027-01-07") }

fn details(row: Row) -> List<Text> { read(row).1.map(problem => problem.detail) }

test "a name is copied as it is, and a year stays a year" (name: Text) {
  (record, found) = read(Row { id: "1", name, location: "a 1", buried: "1890", depth: " 2" })
  expect found.is_empty()
  expect record.name == name and record.buried == "1890" and record.died == ""
  expect record.depth == 2 and record.capacity is none and record.grave_label() == "A/1"
}

test "every cell that can't be read is reported" {
  expect details(Row { id: "1", location: "Sec A", died: "3/4/90", depth: "6ft", capacity: "0" })
    == [
      `died is "3/4/90", and not a date such as 1890, 1890-03 or 1890-03-14`,
      `depth is "6ft", and not a whole number from 1 up`,
      `capacity is "0", and not a whole number from 1 up`,
      `"Sec A" might be any grave in section A, so no room is shown there`,
    ]
}

test "a date may be today or this year, but no later" {
  row = Row { id: "1", location: "A1" }
  expect details(Row { ..row, buried: each("2027", "2027-01", "2027-01-07") }).is_empty()
  expect details(Row { ..row, exhumed: "2027-01-08" })
    == ["exhumed is 2027-01-08, which is in the future"]
}

test "a namesake is marked by true, in any case, and by nothing else" {
  (namesake, is_marked) = each(
    ("true", true),
    (" TRUE ", true),
    ("\u{a0}True", true),
    (" False", false),
    ("", false),
    (" ", false),
  )
  (record, found) = read(Row { id: "1", location: "A1", namesake })
  expect found.is_empty() and record.is_namesake == is_marked

  odd = Row { id: "1", location: "A1", namesake: each("maybe", "1", "yes", "true?") }
  expect details(odd) == ["namesake is \"{odd.namesake}\", and not true or false"]
  expect not read(odd).0.is_namesake
}

test "a count is read the same with a point and any number of zeros" (count: Layers, more: u8) {
  typed = "{count}.0{"0".repeat(more)}"
  (record, found) = read(Row { id: "1", location: "A1", depth: typed, capacity: " {typed} " })
  expect found.is_empty() and record.depth == count and record.capacity == count
}

test "a fraction is never rounded, however small it is" (count: Layers, zeros: u8) {
  typed = "{count}.{"0".repeat(zeros)}{each("1", "50")}"
  expect details(Row { id: "1", location: "A1", depth: typed, capacity: typed }).size == 2
}

test "nothing else with a point is a count" {
  depth = each("0.0", "-3.0", ".0", "3.", "3.0.0", "3 .0", "3. 0", "3.0e1", "3.0e0", "3.-0", "3,0")
  expect details(Row { id: "1", location: "A1", depth })
    == ["depth is \"{depth}\", and not a whole number from 1 up"]
}
