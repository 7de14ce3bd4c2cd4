import ./helpers { records_of, summarize }
import ./places { Sections }
import ./records { Row }

// Reburials join A/1 to A/2, and A/2 to B/1. B/2 stands alone.
fn cemetery() -> List<Record> {
  records_of([
    Row { id: "1", location: "A1" },
    Row { id: "2", location: "A2", reburial_of: "1" },
    Row { id: "3", location: "A2" },
    Row { id: "4", location: "B1", reburial_of: "3" },
    Row { id: "5", location: "B2" },
  ])
}

fn labels(lists: [List<Place>]) -> List<Text> {
  lists.map(list => list.map(place => place.label()).join(" "))
}

test "graves that reburials join are ready as one group" {
  holds = decide(cemetery(), [])
  expect labels(holds.ready.map(linked => linked.places)) == ["A/1 A/2 B/1", "B/2"]
  expect holds.unresolved.is_empty() and holds.problems.is_empty()
}

test "one problem holds its whole group, and every held grave is accounted for" {
  all = cemetery()
  holds = decide(all, [Problem(:bad_value, [all[3]], "")])
  expect labels(holds.ready.map(linked => linked.places)) == ["B/2"]
  expect holds.unresolved == all[..4]
  expect summarize(holds.problems) == ["linked 1", "linked 2 3"]
}

fn graves_in_doubt(location: Str) -> Text {
  (record, _) = records.read_row(Row { id: "9", location }, Sections(["A", "B"]), "2027")
  doubts = Doubts([record], [])
  labels([records.by_place(cemetery()).keys().filter(place => doubts.cover(place))])[0]
}

test graves_in_doubt {
  "A2"         => "A/2"
  "A1 or B2"   => "A/1 B/2"
  "Section B"  => "B/1 B/2"
  "grave 2"    => "A/2 B/2"
  "by the yew" => "A/1 A/2 B/1 B/2"
}
