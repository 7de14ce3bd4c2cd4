// The old register, which is only ever read.
import error
import json
import web
import ./records { CellForm, Row }

pub type Register { api: web.Client }

pub fn Register.new(url: Url) -> Register {
  Register { api: web.Client { site: web.site(url), timeout: 30s, retry: web.Retry {} } }
}

data Page { rows: List<Row>, total: Int, next: Text? }

// Reads it through once, and fails unless that gives as many rows as it has. With even one missing,
// a grave could be shown with room that it doesn't have.
pub fn Register.rows(self) -> List<Row> {
  claim if succeeds { result.all_distinct(row => row.id) }

  var page_number = 1
  var page = read_page(@api.get("/burials"), "page {page_number}")
  total = page.total
  var rows = List<Row>(), ids = Set<Text>()
  loop {
    if page.total != total { fail error.other("it changed while it was being read") }
    for row in page.rows {
      if not ids.add(row.id) { fail error.other("it lists record {row.id} twice") }
      rows.push(row)
    }

    cursor = page.next else break
    last = page.rows.last() else break
    if rows.size > total { break }
    page_number += 1
    position: LogLine = "page {page_number}, after record {last.id}"
    page = read_page(@api.get("/burials?after={cursor}"), position)
  }

  if rows.size != total {
    fail error.other("it has {total} rows, but listed {rows.size}")
  }

  rows
}

// A failure starts with `position`, so that staff can find the damage.
fn read_page(response: web.Response, position: LogLine) -> Page {
  parse_page(response.full_body()) catch e { fail error.other("{position}: {e}") }
}

fn parse_page(body: [u8]) -> Page {
  // Whatever is inside a cell is only its row's problem.
  options = json.Options { allow_duplicates: true, keep_deeper_raw: true }
  page = json.parse_with(body, options)
  check_keys(page.root())
  Page {
    rows: page.at("burials").list(f: node => read_row(node)),
    total: page.at("total").int(min: 0),
    next: page.at("next").opt_text(),
  }
}

// With two values for one key, there's no telling which is meant.
fn check_keys(object: json.Node) {
  keys = object.entries().map(member => member.name)
  if Set.of(keys).size < keys.size { fail object.error("has a duplicate key") }
}

fn read_row(node: json.Node) -> Row {
  check_keys(node)
  id = cell(node.at("id"))
  if id.is_blank() { fail node.error("has no id") }

  Row {
    id: id.trim(),
    name: cell(node.at("name")),
    location: cell(node.at("location")),
    born: cell(node.at("born")),
    died: cell(node.at("died")),
    buried: cell(node.at("buried")),
    exhumed: cell(node.at("exhumed")),
    depth: cell(node.at("depth")),
    capacity: cell(node.at("capacity")),
    reburial_of: cell(node.at("reburial_of")),
    removed_to: cell(node.at("removed_to")),
    namesake: cell(node.at("namesake")),
    name_form: form_of(node.at("name")),
    removal_form: form_of(node.at("removed_to")),
  }
}

// A year or a depth may come as a JSON number. Any other value is kept as it was written, so that
// one odd cell is reported with its row and doesn't stop the run.
fn cell(node: json.Node) -> Text {
  if not node.has_value() { return "" }
  if node.as_text() is some(text) { text } else { node.json() }
}

// What `cell` hides, since it gives any value as text and replaces half of a character.
fn form_of(node: json.Node) -> CellForm {
  match node.value() {
    :missing | :null | :number(_) => :readable
    :text(_) => if json.has_lone_surrogate(node.json()) { :garbled } else { :readable }
    :bool(_) => :boolean
    :list(_) | :object(_) | :raw => :garbled
  }
}
