// Fakes of the two servers, written from README.md.
import json
import server/scenarios { FakeResponse, PeerRequest, Peers }
import ./graves { Grave, Room }
import ./places { Place }
import ./plan { RoomChange }
import ./records { Row }
import ./rules
import ./untraced { Entry }

pub shared type Servers {
  pub rows: List<Row> = [],
  pub sections: List<Text> = [],
  pub graves: Map<Text, Grave> = Map(),  // by label, such as A/1
  pub untraced: List<Entry> = [],
  pub saves: List<Text> = [],     // a label for each time that a grave was saved
  pub requests: List<Text> = [],  // the path and body of each change that was made
  pub revision: Int = 0,
  pub answers: Map<Text, FakeResponse> = Map(),  // by idempotency key
  pub last_revision: Int? = none,                // from then on, it fails every change
  pub locked: List<Text> = [],                   // the graves whose room it refuses to change
  pub refused: List<Text> = [],                  // the ids that it refuses to list or to trace
  pub page_size: Int = 3,
  pub pages_served: Int = 0,               // by the register
  pub edits: Map<Int, List<Row>> = Map(),  // its new rows, once it has served that many pages
  pub next_bodies: List<List<u8>> = [],    // served in place of its next pages
  pub spellings: Map<Text, Text> = Map(),  // whose name each of these really is
  pub people: Map<Text, Text> = Map(),     // whose burial each of these records really is
}

pub Servers is Peers {
  fn respond(edit self, request: PeerRequest) -> FakeResponse {
    if request.peer == "register" {
      // The register is never changed, and never sees the token.
      expect request.route == ["GET", "burials"] and request.header("authorization") is none
      if not @next_bodies.is_empty() { return FakeResponse { binary_body: @next_bodies.remove(0) } }

      page = register_page(@rows, @page_size, request)
      @pages_served += 1
      if @edits.get(@pages_served) is some(edited) { @rows = edited }
      return page
    }

    if request.header("authorization") != "Bearer placeholder-token" {
      return FakeResponse { status: 401 }
    }

    match request.route {
      ["GET", "sections"] => FakeResponse {
        body: json.object().put("revision", @revision).put("sections", @sections).finish(),
      }
      ["GET", "graves"] => @page("graves", @graves.values(), request)
      ["GET", "untraced"] => @page("untraced", @untraced, request)
      ["POST", "sections" | "graves" | "rooms"] => @change(request)
      else => FakeResponse { status: 404 }
    }
  }
}

pub const refused_name = "Nobody"

data Change is json.Json {
  revision: Int,
  sections: List<Text> = [],
  graves: List<Grave> = [],
  untraced: List<Entry> = [],
  traced: List<Text> = [],
  rooms: List<RoomChange> = [],
}

fn Servers.change(edit self, request: PeerRequest) -> FakeResponse {
  key = request.header("idempotency-key") else return FakeResponse { status: 400 }
  if @answers.get(key) is some(answer) { return answer }
  change = json.try_decode<Change>(request.body) else panic("a change is well formed")
  if change.revision != @revision { return FakeResponse { status: 409 } }
  if @revision == @last_revision { return FakeResponse { status: 500 } }
  if change.graves.any(grave => grave.burials.any(burial => burial.name == refused_name)) {
    return FakeResponse { status: 422, body: "that name isn't allowed" }
  }

  if (change.untraced.map(entry => entry.id()) + change.traced).any(id => @refused.has(id)) {
    return FakeResponse { status: 422, body: "that record is sealed" }
  }

  if change.rooms.any(it => @locked.has(it.place.label())) {
    return FakeResponse { status: 422, body: "that grave is booked" }
  }

  for name in change.sections {
    expect not @sections.has(name)
    @sections.push(name)
  }

  for grave in change.graves {
    label = grave.place.label()
    expect @sections.has(grave.place.section)
    expect @graves.get(label) != grave  // A finished grave is never repeated.
    if @graves.get(label) is some(saved) { rules.expect_only_added_to(saved, grave) }
    @graves[label] = grave
    @saves.push(label)
  }

  for it in change.rooms { @graves[it.place.label()].room = it.room }

  listed = copy @untraced
  for entry in change.untraced {
    expect not listed.has(entry)  // Nor is an entry.
    @untraced.retain(it => it.id() != entry.id())
    @untraced.push(entry)
  }

  for id in change.traced {
    _ = @untraced.remove(@untraced.find_where(it => it.id() == id) else panic("it's listed"))
  }

  everywhere = @graves.values() + [rules.as_grave(@untraced)]
  rules.expect_still_saved(listed, everywhere)

  // Unless a test says who's who, no two people's names are spelled alike.
  rules.expect_one_resting_place_each(everywhere, it => {
    @people.get(it.record) else @spellings.get(it.name) else it.name
  })

  @requests.push("/{request.route[1]} {request.body}")
  @revision += 1
  @answers[key] = FakeResponse { body: json.object().put("revision", @revision).finish() }
  @answers[key]
}

pub fn Servers.set_rows(edit self, rows: [Row]) { @rows = rows }

pub fn Servers.set_sections(edit self, names: [Text]) { @sections = names }

pub fn Servers.set_untraced(edit self, entries: [Entry]) { @untraced = entries }

pub fn Servers.set_rows_after(edit self, page_count: Int, rows: [Row]) {
  @edits[@pages_served + page_count] = rows
}

pub fn Servers.serve_next(edit self, bodies: [List<u8>]) { @next_bodies = bodies }

pub fn Servers.set_page_size(edit self, size: Int) { @page_size = size }

pub fn Servers.add_spelling(edit self, spelling: Str, name: Str) { @spellings[spelling] = name }

pub fn Servers.add_person(edit self, ids: [Text]) {
  for id in ids { @people[id] = ids[0] }
}

pub fn Servers.refuse_entries(edit self, ids: [Text]) { @refused = ids }

pub fn Servers.lock_rooms(edit self, labels: [Text]) { @locked = labels }

pub fn Servers.break_after(edit self, change_count: Int) {
  @last_revision = @revision + change_count
}

pub fn Servers.set_places(edit self, label: Str, places: Int) {
  @graves[label].room.places = places
}

pub fn Servers.add_empty_plot(edit self, place: Place, count: Int) {
  room = Room { places: count }
  @graves[place.label()] = Grave { place, room, burials: [], former_burials: [] }
}

pub fn Servers.clear_probe(edit self, label: Str) { @graves[label].room.probed = none }

fn page_start(request: PeerRequest) -> Int {
  cursor = request.query.get("after") else return 0
  cursor.trim_prefix("row & ").to_int() else panic("the cursor comes back as it was sent")
}

fn next_cursor(end: Int, total: Int) -> Text? {
  if end < total { "row & {end}" } else { none }
}

fn register_page(rows: [Row], page_size: Int, request: PeerRequest) -> FakeResponse {
  start = min(page_start(request), rows.size)
  page = rows[start..].first_items(page_size)
  body = json.object()
    .raw_list("burials", page.map(row => row_json(row)))
    .put("total", rows.size)
    .put("next", next_cursor(start + page.size, rows.size))
  FakeResponse { body: body.finish() }
}

fn row_json(row: Row) -> Text {
  json.object()
    .put("id", row.id)
    .put("name", row.name)
    .put("location", row.location)
    .put("born", row.born)
    .put("died", row.died)
    .put("buried", row.buried)
    .put("exhumed", row.exhumed)
    .put("depth", row.depth)
    .put("capacity", row.capacity)
    .put("reburial_of", row.reburial_of)
    .put("removed_to", row.removed_to)
    .put("namesake", row.namesake)
    .finish()
}

fn Servers.page<T: json.Json>(self, key: Str, all: [T], request: PeerRequest) -> FakeResponse {
  start = page_start(request)
  page = all[start..].first_items(@page_size)
  body = json.object()
    .put("revision", @revision)
    .put(key, page)
    .put("next", next_cursor(start + page.size, all.size))
  FakeResponse { body: body.finish() }
}
