// Reads the file in which staff close a search, or say what they found with a rod.
import csv
import ./dates { Date, Day }
import ./places { Place, Sections }
import ./records

pub data Finding {
  line: Int,
  kind: Kind,
  subject: Text,  // a record's id, or for a probe a grave's location
  day: Day,
}

pub type Kind = untraced | probed(places: Places)

pub type Places = Int where it >= 0

// The grave that was probed, if the subject is a clear location.
pub fn Finding.grave(self, sections: Sections) -> Place? {
  if sections.locate(@subject) is :exact(place) { place } else { none }
}

// The last day on which the search for each record was closed, by its id.
pub fn closed_searches(found: [Finding]) -> Map<Text, Day> {
  claim every finding in found {
    if finding.kind == :untraced {
      result.get(finding.subject) is some(day) and day >= finding.day
    }
  }

  claim every id, day in result {
    any finding in found {
      finding.kind == :untraced and finding.subject == id and finding.day == day
    }
  }

  var latest = Map<Text, Day>()
  for finding in found {
    if finding.kind != :untraced { continue }
    if latest.get(finding.subject) is some(day) and day >= finding.day { continue }
    latest[finding.subject] = finding.day
  }

  latest
}

pub data BadLine { line: Int, reason: LogLine }

const columns: List<Text> = ["finding", "subject", "date", "places"]

// Fails with the first line that's malformed.
pub fn parse(file: [u8], today: Date) -> List<Finding> {
  text = file.utf8() else {
    at = file.split('\n').list().find_where(line => line.utf8() is none)
      else panic("one isn't UTF-8")
    fail BadLine { line: at + 1, reason: "it isn't UTF-8" }
  }

  read_table(text, today) catch csv.ParseError(e) {
    fail BadLine { line: e.line, reason: "{e.kind.message()}" }
  }
}

fn read_table(text: Str, today: Date) -> List<Finding> {
  var reader = csv.named_reader(text, ',')
  reader.rename_columns(name => name.trim().lower_ascii())
  if not columns.all(column => reader.names.has(column)) {
    fail BadLine { line: reader.line, reason: "the headings must be finding,subject,date,places" }
  }

  var found = List<Finding>()
  while reader.next() {
    // A spreadsheet saves an empty row as a line of commas.
    if not reader.row.all(cell => cell.is_blank()) { found.push(read_line(reader, today)) }
  }

  found
}

fn read_line(reader: csv.Reader, today: Date) -> Finding {
  line = reader.line
  kind: Kind = match cell(reader, "finding").lower_ascii() {
    "untraced" if cell(reader, "places").is_blank() => :untraced
    "untraced" => fail BadLine { line, reason: "only a probe has places" }
    "probed" if records.whole_number(cell(reader, "places")) is some(count) and count >= 0 =>
      :probed(count)
    "probed" => fail BadLine { line, reason: "a probe's places must be a whole number from 0 up" }
    else => fail BadLine { line, reason: "the finding must be untraced or probed" }
  }

  subject = cell(reader, "subject")
  if subject.is_blank() { fail BadLine { line, reason: "the subject is missing" } }

  day = Day.of(cell(reader, "date"))
    else fail BadLine { line, reason: "the date must be a full day, such as 2026-03-01" }

  if dates.is_before(today, day) { fail BadLine { line, reason: "the date is in the future" } }
  Finding { line, kind, subject, day }
}

fn cell(reader: csv.Reader, column: Str) -> Text {
  (reader.get(column) else panic("the headings were checked")).trim()
}
