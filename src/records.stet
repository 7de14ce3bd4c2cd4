// Reads the cells of the old register's rows.
import unicode
import ./dates { Date, Day }
import ./places { Area, Location, Place, Sections }
import ./problems { Problem, is_named }
import ./removals { Removal }

// One burial, as it was typed. A cell that isn't filled in is empty.
pub data Row {
  id: Text,
  name: Text = "",
  location: Text = "",
  born: Text = "",
  died: Text = "",
  buried: Text = "",
  exhumed: Text = "",
  depth: Text = "",
  capacity: Text = "",
  reburial_of: Text = "",
  removed_to: Text = "",
  namesake: Text = "",
  // Any text will do in these two cells, so only the register can tell that one wasn't text.
  name_form: CellForm = :readable,
  removal_form: CellForm = :readable,
}

pub type CellForm =
  | readable  // text, a number or nothing
  | boolean   // true or false
  | garbled   // a list, an object or text with half of a character

// A count of coffins. As a depth, 1 is the position that's nearest the surface.
pub type Layers = Int where it >= 1

// A search for a burial's grave that staff have given up, and its location as it was typed.
pub data Search { closed: Day, location: Text }

pub data Record {
  id: Text,
  name: Text,
  location: Location,
  born: Date,
  died: Date,
  buried: Date,
  exhumed: Date,
  depth: Layers?,
  capacity: Layers?,         // how many the grave was dug for
  reburial_of: Text?,        // the id of this person's previous burial
  removed_to: Text?,         // where they were taken, if that's outside the cemetery
  moved_within: List<Area>,  // where they may be, if that cell names a part of this cemetery
  is_namesake: Bool,         // staff have checked that this isn't another person of the same name
  search: Search?,           // only if the location is vague, and then the burial is untraced
}

pub fn Record.place(self) -> Place? {
  if @location is :exact(place) { place } else { none }
}

pub fn Record.grave_label(self) -> Text { @place()?.label() else "unclear" }

pub spec fn is_index_of(by_id: Map<Text, Record>, records: [Record]) -> Bool {
  every record in records { by_id.get(record.id) == record }
    and every id, record in by_id { record.id == id and records.has(record) }
}

pub fn by_id(records: [Record]) -> Map<Text, Record> {
  proved require records.all_distinct(record => record.id)
  claim is_index_of(result, records)

  Map.of(records, record => (record.id, record))
}

pub spec fn all_at(place: Place, records: [Record]) -> [Record] {
  records.filter(record => record.location == :exact(place))
}

// Leaves out the records whose location is vague.
pub fn by_place(records: [Record]) -> Map<Place, List<Record>> {
  claim every place, here in result { here.size > 0 and here == all_at(place, records) }
  claim every record in records {
    if record.location is :exact(place) { result.has(place) }
  }

  var grouped = Map<Place, List<Record>>()
  for record in records {
    if record.place() is some(place) { grouped.get_or_insert(place, []).push(record) }
  }

  grouped
}

// **Nothing is invented.** The record is in one grave or untraced, with the row's dates, counts
// and moves.
pub spec fn is_read_in_full(record: Record, row: Row) -> Bool {
  is_placed(record)
    and row.name_form == :readable
    and record.born == row.born.trim()
    and record.died == row.died.trim()
    and record.buried == row.buried.trim()
    and record.exhumed == row.exhumed.trim()
    and is_count_in(record.depth, row.depth)
    and is_count_in(record.capacity, row.capacity)
    and if record.reburial_of is some(id) {
      id == row.reburial_of.trim()
    } else {
      row.reburial_of.is_blank()
    }
    and if record.removed_to is some(place) {
      place == row.removed_to
    } else {
      row.removed_to.is_blank()
    }
}

// Whatever its problems, the record is only a removal if the row's is believed, has every grave
// here that the row's could mean, and is a namesake just if the row says so.
pub spec fn has_marks_of(record: Record, row: Row, sections: Sections) -> Bool {
  opaque
  record.is_namesake == (unicode.trim(row.namesake).lower_ascii() == "true")
    and if row.removal_form == :garbled {
      record.removed_to is none and record.moved_within.has(Area {})
    } else {
      match removals.parse(row.removed_to, sections) {
        :outside(_) => row.removal_form == :readable or record.removed_to is none
        :inside(areas) => record.removed_to is none and record.moved_within == areas
        :absent | :unclear => record.removed_to is none
      }
    }
}

// The record is untraced just if its location is vague and it has a finding.
pub spec fn has_search(record: Record, row: Row, closed: Day?) -> Bool {
  if record.search is some(search) {
    record.location is :vague(_) and closed == search.closed and search.location == row.location
  } else {
    record.location is :exact(_) or closed is none
  }
}

pub spec fn is_placed(record: Record) -> Bool {
  (record.location is :exact(_) or record.search is not none) and record.moved_within.is_empty()
}

spec fn is_count_in(count: Layers?, typed: Str) -> Bool {
  number = count else return typed.is_blank()
  (whole, fraction) = typed.trim().cut('.')
  whole.to_int() == number
    and if fraction is some(digits) {
      every digit in digits.bytes { digit == '0' }
    }
}

// Returns the row's record and its problems. A cell that can't be read is left unknown, so that the
// rest of the record can still be checked against the others. `closed` is the day of the row's
// finding, if staff have given up looking for its grave.
pub fn read_row(
  row: Row,
  sections: Sections,
  today: Date,
  closed: Day? = none,
) -> (Record, List<Problem>) {
  claim result.0.id == row.id and result.0.name == row.name
  claim result.0.location == sections.locate(row.location)
  claim is_named(result.0, result.1) or is_read_in_full(result.0, row)
  claim if result.0.removed_to is some(place) { place == row.removed_to }
  claim has_marks_of(result.0, row, sections)
  claim has_search(result.0, row, closed)

  var faults = List<Text>()
  if row.name_form != :readable {
    faults.push("name is {row.name}, which can't be read as text")
  }

  removal = read_removal(row, sections, edit faults)
  location = sections.locate(row.location)
  search: Search? = if location is :vague(_) and closed is some(day) {
    Search { closed: day, location: row.location }
  } else {
    none
  }

  record = Record {
    id: row.id,
    name: row.name,
    location,
    born: read_date("born", row.born, today, edit faults),
    died: read_date("died", row.died, today, edit faults),
    buried: read_date("buried", row.buried, today, edit faults),
    exhumed: read_date("exhumed", row.exhumed, today, edit faults),
    depth: read_layers("depth", row.depth, edit faults),
    capacity: read_layers("capacity", row.capacity, edit faults),
    reburial_of: if row.reburial_of.is_blank() { none } else { row.reburial_of.trim() },
    removed_to: if removal is :outside(place) { place } else { none },
    moved_within: if removal is :inside(areas) { areas } else { [] },
    is_namesake: read_mark("namesake", row.namesake, edit faults),
    search,
  }

  var found = faults.map(fault => Problem(:bad_value, [copy record], fault))
  if record.location is :vague(areas) and record.search is none {
    detail = "\"{row.location}\" might be {candidates(areas)}, so no room is shown there"
    found.push(Problem(:vague_location, [record], detail))
  }

  (record, found)
}

fn candidates(areas: [Area]) -> Text { areas.map(area => area.label()).join(" or ") }

fn read_removal(row: Row, sections: Sections, edit faults: List<Text>) -> Removal {
  typed = row.removed_to
  if row.removal_form == :garbled {
    faults.push(
      "removed_to is {typed}, which can't be read as text and might be any grave, so no room is "
        + "shown anywhere: name a place, or clear the cell"
    )
    return :inside([Area {}])
  }

  var removal = removals.parse(typed, sections)
  if row.removal_form == :boolean and removal is :outside(_) { removal = :unclear }
  match removal {
    :absent | :outside(_) => {}
    :unclear => faults.push(
      "removed_to is \"{typed}\", and not a definite place: name one, or clear the cell"
    )
    :inside(areas) => faults.push(
      "removed_to is \"{typed}\", which might be {candidates(areas)}, so no room is shown there: "
        + "enter a reburial and clear the cell"
    )
  }

  removal
}

fn read_date(column: Str, typed: Str, today: Date, edit faults: List<Text>) -> Date {
  date = dates.parse(typed) else {
    faults.push("{column} is \"{typed}\", and not a date such as 1890, 1890-03 or 1890-03-14")
    return ""
  }

  if dates.is_before(today, date) { faults.push("{column} is {date}, which is in the future") }
  date
}

fn read_layers(column: Str, typed: Str, edit faults: List<Text>) -> Layers? {
  claim faults.size > (old faults).size or is_count_in(result, typed)

  if typed.is_blank() { return none }

  if whole_number(typed) is some(number) and number >= 1 { return number }
  faults.push("{column} is \"{typed}\", and not a whole number from 1 up")
  none
}

// Some databases write every number as 3.0 or 3.00.
pub fn whole_number(typed: Str) -> Int? {
  (whole, fraction) = typed.trim().cut('.')
  decimals = fraction else "0"
  is_whole = not decimals.is_empty() and decimals.bytes.all(digit => digit == '0')
  if is_whole { whole.to_int() } else { none }
}

fn read_mark(column: Str, typed: Str, edit faults: List<Text>) -> Bool {
  word = unicode.trim(typed).lower_ascii()
  if word != "true" and word != "false" and not typed.is_blank() {
    faults.push("{column} is \"{typed}\", and not true or false")
  }

  word == "true"
}
