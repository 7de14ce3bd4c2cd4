import format
import ./helpers { summarize, surveyed }
import ./records { Row }

const ann = Row { id: "1", name: "Ann", location: "A1", died: "1890", buried: "1890" }
const bob = Row { id: "2", name: "Bob", location: "A1", buried: "1900" }
const reburied_ann = Row { id: "3", name: "Ann", location: "A2", buried: "1920", reburial_of: "1" }

// What's reported if the register was converted as `before`, and now reads as `after`.
fn changed(before: [Row], after: [Row]) -> List<Text> {
  differences = find(surveyed(after), surveyed(before).graves, [])
  expect differences.disputed.is_empty() == differences.problems.is_empty()
  summarize(differences.problems)
}

test "the register may add to a saved grave" {
  expect changed([ann, bob, reburied_ann], [reburied_ann, bob, ann]).is_empty()
  expect changed([bob], [ann, bob]).is_empty()
  expect changed([ann, bob], [ann, bob, reburied_ann]).is_empty()
  expect changed([ann], [Row { ..ann, born: "1820", buried: "1890-03-14" }]).is_empty()
}

test "the register may not change or remove what's saved" {
  expect changed([ann], [Row { ..ann, name: each("Anne", "Ánn") }]) == ["differs 1"]
  expect changed([ann], [Row { ..ann, buried: each("1891", "") }]) == ["differs 1"]
  expect changed([ann], [Row { ..ann, died: "1889" }]) == ["differs 1"]
  expect changed([Row { ..ann, born: "1820" }], [ann]) == ["differs 1"]
  expect changed([Row { ..ann, exhumed: "1920" }], [ann]) == ["differs 1"]
  expect changed([ann, bob], [bob]) == ["differs 2"]
  expect changed([Row { ..ann, removed_to: "Leeds" }], [ann]) == ["differs 1"]
  expect changed([ann, reburied_ann], [ann, Row { ..reburied_ann, reburial_of: "" }])
    == ["differs 1"]
}

test "the register may not reorder a saved grave" {
  tied = Row { ..bob, buried: "1890", depth: "2" }
  expect changed([Row { ..ann, depth: "3" }, tied], [Row { ..ann, depth: "1" }, tied])
    == ["differs 1 2"]
}

test "someone who's saved in one grave holds back any other that they turn up in" {
  expect changed([ann, bob], [Row { ..ann, location: "A2" }, bob]) == ["differs 1 2"]
  expect changed([ann], [Row { ..ann, id: "9", location: "A2" }])
    == ["differs ", "possible_duplicate 9"]
}

test "someone who's saved as removed holds back any grave that they turn up in" {
  expect changed([Row { ..ann, removed_to: "Leeds" }], [Row { ..ann, id: "9", location: "A2" }])
    == ["differs ", "possible_duplicate 9"]
}

test "a saved namesake isn't taken for another, whichever of their rows has the mark" {
  other = Row { ..ann, id: "4", location: "A3", namesake: "true" }
  rows: List<Row> = [ann, Row { ..reburied_ann, namesake: "true" }]
  expect changed(rows + [other], rows) == ["differs "]

  // Without the mark, or before the row is saved, they still are.
  expect changed([ann, other], [ann]) == ["differs ", "possible_duplicate 1"]
  expect changed([other], [Row { ..ann, namesake: "true" }]) == ["differs ", "possible_duplicate 1"]
}

test "a row that looks like a stray in a grave and one on the list is reported for each" {
  entry = Entry { burial: format.Flat(Burial { record: "7", name: "Ann", died: "1890" }) }
  retyped = Row { ..ann, id: "9", location: "A2" }
  expect summarize(find(surveyed([retyped]), surveyed([ann]).graves, [entry]).problems)
    == ["differs ", "possible_duplicate 9", "differs ", "possible_duplicate 9"]
}
