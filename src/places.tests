fn located(typed: Str) -> Text {
  match Sections(["A", "B", "B1", "3", "12", "St Mary's", "Église"]).locate(typed) {
    :exact(place) => place.label()
    :vague(areas) => "maybe {areas.map(area => area.label()).join(" or ")}"
  }
}

test "the many ways to type one grave" {
  expect located(each("A/12", "a-12", "A12", " A  012 ", "A #12", "A.12", "A\u{a0}12")) == "A/12"
  expect located(each("Sec. A, Grave No. 12", "Section A plot 12", "A (12)")) == "A/12"
  expect located(each("Grave 12, Section A", "no 12 sect a", "A12 or A/012")) == "A/12"
}

test located {
  "A/12B"              => "A/12b"
  "st marys 7"         => "St Mary's/7"
  "7, ST. MARY’S"      => "St Mary's/7"
  "ÉGLISE 7"           => "Église/7"
  "3/12"               => "3/12"
  "grave 3 section 12" => "12/3"
  "B1/2"               => "B1/2"
  "B12"                => "B/12"
  "Section A"          => "maybe any grave in section A"
  "grave 7"            => "maybe grave 7 of any section"
  "A/12 or B/4"        => "maybe A/12 or B/4"
  "A/12 or 13"         => "maybe A/12 or grave 13 of any section"
  "7A"                 => "maybe grave 7a of any section or A/7"
  "B1"                 => "maybe any grave in section B1 or B/1"
}

test "a location that isn't understood might be any grave" {
  expect located(each("", "?", "A/12?", "Z/12", "near A/12", "A/12-13", "A/0")) == "maybe any grave"
  expect located(each("A/12 or", "A/12 or by the wall", "A/12 & 13", "7/3")) == "maybe any grave"
  expect located("A/12a or b") == "maybe any grave"
}

test "sections whose names are typed alike are never chosen between" {
  expect Sections(["North", "north"]).locate("NORTH 4") is :vague([_, _])
}

test "any text is located somewhere" (typed: Text) {
  expect Sections(["A", "3"]).locate(typed) is :exact(_) | :vague([_, ..])
}

test "a section isn't created again under another spelling" {
  expect missing_sections(["st marys", "B", "b"], ["St Mary's"]) == ["B"]
}
