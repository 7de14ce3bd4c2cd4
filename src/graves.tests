import ./helpers { records_of, summarize }
import ./records { Row }

const ann = Row { id: "1", name: "Ann", location: "A1", buried: "1890", capacity: "2" }
const bob = Row { id: "2", name: "Bob", location: "A1", buried: "1900-05" }
const cy = Row { id: "3", name: "Cy", location: "A1", buried: "1930-01-02" }
const moved_ann = Row { ..ann, exhumed: "1920", removed_to: "Leeds" }

fn grave_of(rows: [Row], reburials: Map<Text, Reburial> = Map()) -> Grave {
  reconstruct(Place { section: "A", number: "1" }, records_of(rows), reburials)
}

fn problem_in(rows: [Row]) -> Text {
  _ = grave_of(rows) catch problem { return summarize([problem])[0] }
  "none"
}

test "a grave lists who rests there, deepest first" {
  grave = grave_of([bob, ann])
  expect grave.burials == [
    Burial { record: "1", name: "Ann", buried: "1890" },
    Burial { record: "2", name: "Bob", buried: "1900-05" },
  ]
  expect grave.room.places == 0 and grave.former_burials.is_empty()
}

test "someone who was reburied is only in its history, with no date made up" {
  grave = grave_of([ann], Map.of_pairs([("1", Reburial { id: "7", buried: "1920" })]))
  expect grave.burials.is_empty() and grave.room.places == 2
  expect grave.former_burials
    == [Burial { record: "1", name: "Ann", buried: "1890", reburied_as: "7" }]
}

test "a place can be used again once it's been emptied, and not before" {
  expect grave_of([moved_ann, bob, cy]).burials.map(it => it.name) == ["Bob", "Cy"]
  expect problem_in([Row { ..moved_ann, exhumed: "1930" }, bob, cy]) == "none"
  expect problem_in([Row { ..moved_ann, exhumed: "1931" }, bob, cy]) == "overfull 1 2 3"

  expect problem_in([Row { ..moved_ann, depth: "2" }, Row { ..cy, depth: "2" }]) == "none"
  expect problem_in([Row { ..moved_ann, depth: "2" }, Row { ..bob, depth: "2" }])
    == "depth_conflict 1 2"
  expect problem_in([Row { ..bob, depth: "2" }, Row { ..moved_ann, depth: "2" }])
    == "depth_conflict 2 1"
}

test "each contradiction names its records" {
  expect problem_in([ann, bob, Row { ..cy, capacity: "3" }]) == "capacity_conflict 1 3"
  expect problem_in([ann, bob, cy]) == "overfull 1 2 3"
  expect problem_in([Row { ..ann, depth: "3" }]) == "overfull 1"
  expect problem_in([Row { ..ann, depth: "1" }, bob]) == "overfull 1 2"
  expect problem_in([Row { ..ann, depth: "1" }, Row { ..bob, depth: "2" }]) == "depth_conflict 1 2"
  expect problem_in([Row { ..ann, depth: "1" }, Row { ..bob, depth: "1" }]) == "depth_conflict 1 2"
  expect problem_in([ann, Row { ..bob, buried: "1890-05" }]) == "unknown_order 1 2"
}

test "a grave was overfull even if the dates can't tell who came first" {
  gone = Row { ..moved_ann, capacity: "1", buried: each("1890", "") }
  expect problem_in([gone, Row { ..bob, buried: "1890" }]) == "overfull 1 2"
}

test "of two contradictions, a grave is listed with the one that its rows come to first" {
  too_deep = Row { ..cy, depth: "4", capacity: "3" }
  level: List<Row> = [Row { ..ann, depth: "2", capacity: "" }, Row { ..bob, depth: "2" }]
  expect problem_in([too_deep] + level) == "overfull 3"
  expect problem_in(level + [too_deep]) == "depth_conflict 1 2"
}
