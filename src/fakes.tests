// Fakes of the two servers, written from README.md.
import json
import server/scenarios { FakeResponse, PeerRequest, Peers }
import ./records { Row }

pub shared type Servers { pub rows: List<Row> = [] }

pub Servers is Peers {
  fn respond(edit self, request: PeerRequest) -> FakeResponse {
    expect request.route == ["GET", "burials"]  // The register is never changed.
    register_page(@rows, request)
  }
}

pub fn Servers.set_rows(edit self, rows: [Row]) { @rows = rows }

const page_size = 3

fn page_start(request: PeerRequest) -> Int {
  cursor = request.query.get("after") else return 0
  cursor.trim_prefix("row & ").to_int() else panic("the cursor comes back as it was sent")
}

fn next_cursor(end: Int, total: Int) -> Text? {
  if end < total { "row & {end}" } else { none }
}

fn register_page(rows: [Row], request: PeerRequest) -> FakeResponse {
  start = min(page_start(request), rows.size)
  page = rows[start..].first_items(page_size)
  body = json.object()
    .raw_list("burials", page.map(row => row_json(row)))
    .put("total", rows.size)
    .put("next", next_cursor(start + page.size, rows.size))
  FakeResponse { body: body.finish() }
}

fn row_json(row: Row) -> Text {
  json.object()
    .put("id", row.id)
    .put("name", row.name)
    .put("location", row.location)
    .put("born", row.born)
    .put("died", row.died)
    .put("buried", row.buried)
    .put("exhumed", row.exhumed)
    .put("depth", row.depth)
    .put("capacity", row.capacity)
    .put("reburial_of", row.reburial_of)
    .put("removed_to", row.removed_to)
    .put("namesake", row.is_namesake)
    .finish()
}
