// The spec's rules as checks on what the new service holds. They call none of the program's logic.
import ./findings { Finding }
import ./graves { Burial, Grave, Room }
import ./places { Place }
import ./records { Row }
import ./untraced { Entry }

// The untraced list as one more grave, for the rules about people, which hold of both alike.
pub fn as_grave(entries: [Entry]) -> Grave {
  all = entries.map(entry => entry.burial.value)
  Grave {
    place: Place { section: "untraced", number: "1" },
    room: Room {},
    burials: all.filter(it => it.reburied_as is none and it.removed_to is none),
    former_burials: all.filter(it => it.reburied_as is not none or it.removed_to is not none),
  }
}

// Each burial that was listed is still in just one place, with at most a move or fuller dates.
pub fn expect_still_saved(listed: [Entry], everywhere: [Grave]) {
  for entry in listed {
    // One that was entered only on the service has no id, so nothing can be added to it.
    if entry.burial.value.record == "" {
      expect everywhere.count(grave => grave.burials.has(entry.burial.value)) == 1
      continue
    }

    homes = everywhere.filter(grave => {
      (grave.burials + grave.former_burials).any(it => it.record == entry.burial.value.record)
    })

    expect homes.size == 1
    expect_only_added_to(as_grave([entry]), homes[0])
  }
}

// `person_of` says whose burial it really is, which the program doesn't know.
pub fn expect_one_resting_place_each(cemetery: [Grave], person_of: fn(Burial) -> Text) {
  all = cemetery.flat_map(grave => grave.burials + grave.former_burials)
  resting = cemetery.flat_map(grave => grave.burials)
  for burial in all {
    person = person_of(burial)
    here = resting.count(it => person_of(it) == person)
    elsewhere = all.count(it => person_of(it) == person and it.removed_to is not none)
    expect here + elsewhere == 1
    if burial.reburied_as is some(id) {
      expect all.any(it => it.record == id and person_of(it) == person)
    }
  }
}

// Whoever the people are, each record is in one place, and its reburials lead to an end of their
// own.
pub fn expect_whole_histories(cemetery: [Grave]) {
  all = cemetery.flat_map(grave => grave.burials + grave.former_burials)
  for burial in all {
    expect all.count(it => it.record == burial.record) == 1
    expect all.count(it => it.reburied_as == burial.record) <= 1

    var last = burial
    for _ in all {
      id = last.reburied_as else break
      expect last.removed_to is none
      last = all.first_where(it => it.record == id) else panic("a reburial leads nowhere")
    }

    is_resting = cemetery.any(grave => grave.burials.has(last))
    expect last.reburied_as is none and is_resting == (last.removed_to is none)
    expect not is_resting or last.exhumed == ""
  }
}

// A grave that's rewritten keeps each burial, with at most a move or fuller dates, and its order.
pub fn expect_only_added_to(saved: Grave, sent: Grave) {
  for was in saved.burials + saved.former_burials {
    now = (sent.burials + sent.former_burials).filter(it => it.record == was.record)
    expect now is [it]
      and it.name == was.name
      and it.born.starts_with(was.born)
      and it.died.starts_with(was.died)
      and it.buried.starts_with(was.buried)
      and it.exhumed.starts_with(was.exhumed)
  }

  moves = sent.former_burials.map(it => (it.record, it.reburied_as, it.removed_to))
  expect saved.former_burials.all(it => moves.has((it.record, it.reburied_as, it.removed_to)))

  before = saved.burials.map(it => it.record)
  after = sent.burials.map(it => it.record)
  expect before.filter(id => after.has(id)) == after.filter(id => before.has(id))
}

// Each location that the tests type, and the graves that a clerk could have meant by it.
pub table Typed | location: Str        | meanings: Str {
  a1            | "A/1"                | "A/1"
  a2            | "sec a no 2"         | "A/2"
  b1            | "B-01"               | "B/1"
  b2            | "Grave 2, Section B" | "B/2"
  section_a     | "Section A"          | "A/1 A/2"
  number_2      | "grave 2"            | "A/2 B/2"
  either        | "A1 or B1"           | "A/1 B/1"
  doubted       | "B/1?"               | "A/1 A/2 B/1 B/2"
}

pub fn meanings(location: Str) -> List<Text> {
  typed = Typed.all.first_where(it => it.location == location) else return []
  typed.meanings.words().map(label => copy label)
}

// Whether any of these graves is in the chosen section. With none, every section is chosen.
pub fn has_chosen(labels: [Text], only: Text?) -> Bool {
  section = only else return true
  labels.any(label => label.starts_with("{section}/"))
}

pub fn label_of(grave: Grave) -> Text { "{grave.place.section}/{grave.place.number}" }

// The only places outside the cemetery that the made-up registers know.
pub const outside: List<Text> = ["Leeds", "Plot 2, Leeds", "Nonesuch Park", "東京"]

// Whatever else is typed in `removed_to`, it takes nobody out of the cemetery.
pub fn expect_no_false_removal(cemetery: [Grave]) {
  for burial in cemetery.flat_map(grave => grave.former_burials) {
    if burial.removed_to is some(place) { expect outside.has(place) }
  }
}

// The graves that someone may have been moved to, if that's what `removed_to` says.
pub fn moved_within(row: Row) -> List<Text> { meanings(row.removed_to.replace("?", "")) }

// A depth or a capacity, as the made-up registers write one.
pub fn number(cell: Str) -> Int? {
  whole = cell.trim_suffix(".00").trim_suffix(".0")
  if whole == "0" { none } else { whole.to_int() }
}

// The first and last day that a date could be, as YYYYMMDD. One that can't be read could be any.
pub fn span(date: Str) -> (Int, Int) {
  day = date.replace("-", "").to_int() else return (0, 99999999)
  scale = 10.pow(8 - "{day}".size)
  (day * scale, day * scale + scale - 1)
}

pub fn is_earlier(a: Str, b: Str) -> Bool { span(a).1 < span(b).0 }

// When the row counts as buried, if it has a finding.
pub fn lost_on(row: Row, found: [Finding]) -> Text? {
  closings = found.filter(it => it.kind == :untraced and it.subject == row.id)
  last = try closings.max_by(it => span(it.day).0)
  if row.buried != "" { return row.buried }
  if is_earlier(last.day, row.died) { row.died } else { last.day }
}

pub fn probes_of(label: Str, found: [Finding]) -> List<Finding> {
  found.filter(it => it.kind != :untraced and meanings(it.subject) == [label])
}

// `resting` has the ids of those who rest in the grave, deepest first.
pub fn measured_on(label: Str, resting: [Text], rows: [Row], found: [Finding]) -> List<Text> {
  tops = rows.filter(row => row.id == resting.last() and row.depth != "")
  tops.map(row => row.buried) + probes_of(label, found).map(it => "{it.day}")
}

// A grave that shows room has to have every row that might be in it, and nobody else. It may only
// lack one that's untraced, if it was measured since.
pub fn expect_no_false_room(cemetery: [Grave], rows: [Row], found: [Finding]) {
  for grave in cemetery {
    if grave.room.is_withheld or (grave.room.places else 0) == 0 { continue }

    label = label_of(grave)
    listed = (grave.burials + grave.former_burials).map(burial => burial.record)
    var candidates = List<Text>()
    for row in rows {
      expect not moved_within(row).has(label)
      typed = Typed.all.first_where(it => it.location == row.location) else panic("it's in Typed")
      if not typed.meanings.contains(label) { continue }
      if typed.meanings != label {
        measured = measured_on(label, grave.burials.map(it => it.record), rows, found)
        expect lost_on(row, found) is some(buried)
          and measured.any(date => is_earlier(buried, date))
        continue
      }

      candidates.push(row.id)
      if number(row.capacity) is some(capacity) {
        expect grave.burials.size + (grave.room.places else 0) <= capacity
      }
    }

    expect listed.sorted() == candidates.sorted()
  }
}

// Every burial has to be word for word a row that the register has had.
pub fn expect_nothing_invented(cemetery: [Grave], rows: [Row]) {
  for it in cemetery.flat_map(grave => grave.burials + grave.former_burials) {
    copied = (it.record, it.name, it.born, it.died, it.buried, it.exhumed)
    expect rows.any(
      row => copied == (row.id, row.name, row.born, row.died, row.buried, row.exhumed)
    )
  }
}
