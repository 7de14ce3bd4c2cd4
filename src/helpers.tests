import random { Rng }
import ./graves { Room }
import ./places { Sections }
import ./problems { Problem }
import ./records { Record, Row }
import ./survey { Survey }

pub fn pick<T: Copy>(choices: [T], edit rng: Rng) -> T { choices[rng.below(choices.size)] }

pub fn surveyed(rows: [Row]) -> Survey { Survey(rows, Sections(["A", "B"]), "2027") }

// Rows that are expected to have no problems of their own.
pub fn records_of(rows: [Row]) -> List<Record> {
  rows.map(row => {
    (record, found) = records.read_row(row, Sections(["A", "B"]), "2027-01-07")
    expect found.is_empty()
    record
  })
}

// Each problem's kind and records, such as "broken_reburial 1 2".
pub fn summarize(found: [Problem]) -> List<Text> {
  found.map(problem => "{problem.kind.name} {problem.record_ids.join(" ")}")
}

pub fn describe(room: Room) -> Text {
  if room.is_withheld { "withheld" } else { room.places.map(n => "room {n}") else "room unknown" }
}
