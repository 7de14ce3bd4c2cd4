// The people whom the scenes bury. A variant that only one subject needs is in that subject's file.
import format
import ../graves { Burial }
import ../records { Row }
import ../untraced { Entry }

pub const ann = Row { id: "1", name: "Ann", location: "A/1", buried: "1890", capacity: "2" }
pub const bob = Row { id: "2", name: "Bob", location: "A/1", buried: "1900" }
pub const cy = Row { id: "3", name: "Cy", location: "B/1", buried: "1890", capacity: "3" }
pub const di = Row { id: "4", name: "Di", location: "B/2", buried: "1915", capacity: "2" }

pub const lost_bob = Row { ..bob, location: "" }
pub const ann_reburied = reburial(ann, "5", "B/1", "1920")
pub const bob_reburied = reburial(bob, "4", "B/2", "1920")

// The finding that closes the search for Bob, and the register that it's for.
pub const bob_untraced = "untraced,2,2026-03-01,"
pub const with_lost_bob: List<Row> = [ann, lost_bob, cy]

// The same graves as clerks really type them, with accents, stray spaces, locations in several
// styles and dates of every length. Here A/1 is dug for three, and B/1 for two.
pub const messy_ann = Row { ..ann, name: "Ann Lée", location: "A1", capacity: "3" }

pub const messy_bob = Row {
  ..bob,
  name: "LEE,  Bob ",
  location: "Sec. A, No. 01",
  buried: "1900-05",
}

pub const messy_cy = Row { ..cy, location: "b-1", buried: "1910-01-02", capacity: "2" }
pub const messy_ann_reburied = reburial(messy_ann, "5", "B1", "1920")

pub fn removed(row: Row, exhumed: Str) -> Row { Row { ..row, exhumed, removed_to: "Leeds" } }

// The row of this person's next burial.
pub fn reburial(earlier: Row, id: Str, location: Str, buried: Str) -> Row {
  Row { id, name: earlier.name, location, buried, reburial_of: earlier.id }
}

// Someone who was buried in 1890, in a grave for two. Their name is also the row's id.
pub fn person(name: Str, location: Str) -> Row {
  Row { id: name, name, location, buried: "1890", capacity: "2" }
}

// Ann's row in A/1 as JSON, with more cells, such as `"depth": 1`.
pub fn ann_with(cells: Str) -> Text {
  "\{" + `"id": 1, "name": "Ann", "location": "A/1", "buried": 1890, ` + cells + "\}"
}

pub const cy_json = `{"id": 3, "name": "Cy", "location": "B/1", "buried": 1910, "capacity": 2}`

pub fn entry_for(row: Row) -> Entry {
  burial = Burial { record: row.id, name: row.name, buried: row.buried }
  Entry { burial: format.Flat(burial), location: row.location }
}
