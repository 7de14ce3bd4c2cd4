import ./helpers { records_of, summarize }
import ./records { Row }

const first = Row { id: "1", name: "Ann Lee", location: "A1", died: "1890", buried: "1890-03" }
const second = Row { id: "2", name: "LEE, Ann", location: "A2", buried: "1920", reburial_of: "1" }
const third = Row { id: "3", name: "Ann Lee", location: "B1", reburial_of: "2" }

fn problems_in(rows: [Row]) -> List<Text> { summarize(follow(records_of(rows)).problems) }

test "reburials are followed in whatever order the rows come" {
  people = follow(records_of([third, first, second]))
  expect people.problems.is_empty()
  expect people.reburials == Map.of_pairs([
    ("1", Reburial { id: "2", buried: "1920" }),
    ("2", Reburial { id: "3", buried: "" }),
  ])
}

test "a reburial has to lead back to a first burial" {
  expect problems_in([second]) == ["broken_reburial 2"]
  expect problems_in([Row { ..first, reburial_of: "1" }]) == ["broken_reburial 1"]
  expect problems_in([Row { ..first, reburial_of: "3" }, second, third])
    == ["broken_reburial 1 2 3"]
}

test "a reburial has to be of the same person" {
  expect problems_in([first, Row { ..second, name: "Bob Lee" }]) == ["broken_reburial 1 2"]
  expect problems_in([first, second, Row { ..third, died: "1889" }]) == ["broken_reburial 1 3"]
  expect problems_in([first, Row { ..second, died: "1890-02-28" }]).is_empty()
}

test "nobody is taken to two places" {
  expect problems_in([first, second, Row { ..third, reburial_of: "1", buried: "1930" }])
    == ["two_resting_places 1 2 3"]
  expect problems_in([Row { ..first, removed_to: "Leeds" }, second]) == ["two_resting_places 1 2"]
}

test "whoever was exhumed has to have gone somewhere" {
  exhumed = Row { ..first, exhumed: "1920" }
  expect problems_in([exhumed]) == ["no_resting_place 1"]
  expect problems_in([exhumed, second]).is_empty()
  expect problems_in([Row { ..exhumed, removed_to: "Leeds" }]).is_empty()
}

test "a person's dates have to be in order, as far as they're known" {
  expect problems_in([Row { ..first, born: "1891" }]) == ["dates_out_of_order 1"]
  expect problems_in([Row { ..first, died: "1890-04-01" }]) == ["dates_out_of_order 1"]
  expect problems_in([Row { ..first, died: "1890-03-31" }]).is_empty()
  expect problems_in([Row { ..first, exhumed: "1921" }, second]) == ["dates_out_of_order 1 2"]
  expect problems_in([first, Row { ..second, buried: "" }, Row { ..third, buried: "1890-02" }])
    == ["dates_out_of_order 1 2 3"]
}

const twin = Row { ..first, id: "9", name: "ann  lee.", location: "B9" }

test "one person entered twice is reported" {
  expect problems_in([first, twin]) == ["possible_duplicate 1 9"]
  expect problems_in([first, Row { ..twin, location: "A1" }]) == ["possible_duplicate 1 9"]
  expect problems_in([first, Row { ..twin, buried: "1950" }]) == ["possible_duplicate 1 9"]
  expect problems_in([first, Row { ..twin, died: "", buried: "" }]) == ["possible_duplicate 1 9"]
  expect problems_in([first, twin, Row { ..twin, id: "10" }])
    == ["possible_duplicate 1 9", "possible_duplicate 10 1"]
}

test "a second copy of a reburial is reported" {
  expect problems_in([first, second, Row { ..second, id: "9", reburial_of: "" }])
    == ["possible_duplicate 2 9"]
}

test "a second copy of someone whose reburials form a circle is reported" {
  expect problems_in([Row { ..first, reburial_of: "1" }, twin])
    == ["broken_reburial 1", "possible_duplicate 9 1"]
}

test "people of one name are told apart by their dates" {
  expect problems_in([first, Row { ..twin, died: "1889" }]).is_empty()
  expect problems_in([first, Row { ..twin, died: "", buried: "1890-04" }]).is_empty()
  expect problems_in([Row { ..first, born: "1820" }, Row { ..twin, born: "1888" }]).is_empty()
}

test "people who look alike are told apart by marking both as namesakes" {
  marked = Row { ..first, namesake: "true" }
  expect problems_in([marked, twin]) == ["possible_duplicate 1 9"]
  expect problems_in([marked, second, Row { ..twin, namesake: "true" }]).is_empty()

  // The mark may be on any of a person's burials.
  rows = [first, Row { ..second, namesake: "true" }, Row { ..twin, namesake: "true" }]
  expect problems_in(rows).is_empty()
}

test "a birth date alone can show a duplicate, however the name is punctuated" {
  born = Row { ..first, name: "Pat O'Neil", born: "1820", died: "" }
  found =
    follow(records_of([born, Row { ..born, id: "9", name: "ONEIL, Pat", buried: "1950" }])).problems
  expect summarize(found) == ["possible_duplicate 1 9"]
  expect found[0].detail.starts_with("Pat O'Neil (record 1, born 1820) and ONEIL, Pat (record 9,")
}

test "one person entered twice is reported, though the name is punctuated differently" {
  (name, other) = each(
    ("Pat O'Neil", "Pat O‘Neil"),
    ("Pat O'Neil", "Pat O\u{2bc}Neil"),
    ("Pat O'Neil", "Pat O Neil"),
    ("J.R. Lee", "JR Lee"),
    ("Mary-Ann Lee", "Maryann Lee"),
    ("Ann Lee", "Ann Lee\u{200b}"),
  )
  expect problems_in([Row { ..first, name }, Row { ..twin, name: other }])
    == ["possible_duplicate 1 9"]
}
