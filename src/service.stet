// The new service. Each change names the revision of the cemetery that it was planned from, and the
// service refuses it if anything has changed since. So neither a second run nor a request that
// arrives late can undo what a plan relied on.
import error
import json { Json }
import uuid
import web
import ./graves { Grave }
import ./places { Place }
import ./plan { Cemetery, Request, RoomChange }
import ./untraced { Entry }

pub type Service { api: web.Client }

// The token goes only to this URL's host, and no other code can read it.
pub fn Service.new(url: Url) -> Service {
  auth = web.bearer_from_env("SERVICE_TOKEN", url)
  Service { api: web.Client { site: web.site(url), auth, timeout: 30s, retry: web.Retry {} } }
}

pub type Revision = Int

data SectionList is Json { revision: Revision, sections: List<Text> }
data GravePage is Json { revision: Revision, graves: List<Grave>, next: Text? }
data UntracedPage is Json { revision: Revision, untraced: List<Entry>, next: Text? }

// What a page of either list says about itself.
data Heading { revision: Revision, is_empty: Bool, next: Text? }

trait Page { heading(self) -> Heading }

GravePage is Page {
  fn heading(self) -> Heading {
    Heading { revision: @revision, is_empty: @graves.is_empty(), next: @next }
  }
}

UntracedPage is Page {
  fn heading(self) -> Heading {
    Heading { revision: @revision, is_empty: @untraced.is_empty(), next: @next }
  }
}

// Returns the whole cemetery as it was at one revision.
pub fn Service.cemetery(self) -> (Cemetery, Revision) {
  claim if succeeds { plan.is_by_place(result.0) }

  SectionList { revision, sections } = @api.get_json<SectionList>("/sections")
  (Cemetery { sections, graves: @graves(revision), untraced: @untraced_list(revision) }, revision)
}

fn Service.graves(self, revision: Revision) -> Map<Place, Grave> {
  claim if succeeds {
    every place, grave in result { grave.place == place }
  }

  var by_place = Map<Place, Grave>()
  @each_page<GravePage>("/graves", "list of graves", revision, page => {
    for grave in page.graves {
      if by_place.has(grave.place) {
        fail error.other("it lists grave {grave.place.label()} twice")
      }

      by_place[grave.place] = grave
    }
  })

  by_place
}

fn Service.untraced_list(self, revision: Revision) -> List<Entry> {
  var entries = List<Entry>(), ids = Set<Text>()
  @each_page<UntracedPage>("/untraced", "untraced list", revision, page => {
    for entry in page.untraced {
      // Someone who was entered only in the new service has no id.
      if entry.id() != "" and not ids.add(entry.id()) {
        fail error.other("it lists record {entry.id()} as untraced twice")
      }

      entries.push(entry)
    }
  })

  entries
}

// Fails unless the list is whole, and all from this revision. `title` names it in a message.
fn Service.each_page<P: Json + Page + Owned>(
  self,
  path: Url,
  title: LogLine,
  revision: Revision,
  add: fn(P) fails error.Error,
) {
  var page = @api.get_json<P>(path)
  loop {
    heading = page.heading()
    if heading.revision != revision { fail error.other("it changed while it was being read") }
    add(page)

    cursor = heading.next else return
    if heading.is_empty { fail error.other("its {title} breaks off") }
    page = @api.get_json<P>("{path}?after={cursor}")
  }
}

// The service won't accept what a change holds, and has changed nothing.
pub data Refusal { reason: Text }

pub Refusal is Shown {
  fn text(self) -> LogLine { "it refused the change: {@reason}" }
}

// Each of these returns the cemetery's new revision.

pub fn Service.add_sections(self, revision: Revision, names: [Text]) -> Revision {
  @change("/sections", json.object().put("revision", revision).put("sections", names).finish())
}

pub fn Service.send(self, revision: Revision, request: Request) -> Revision {
  var body = json.object().put("revision", revision).put("graves", request.graves)
  if not request.untraced.is_empty() { body = body.put("untraced", request.untraced) }
  if not request.traced.is_empty() { body = body.put("traced", request.traced) }
  @change("/graves", body.finish())
}

pub fn Service.set_rooms(self, revision: Revision, rooms: [RoomChange]) -> Revision {
  @change("/rooms", json.object().put("revision", revision).put("rooms", rooms).finish())
}

data Changed is Json { revision: Revision }

fn Service.change(self, path: Url, body: Str) -> Revision {
  // The key only has to cover this call's attempts. A later run reads what was saved.
  key = "{uuid.v4(Random.bytes(16))}"
  call = web.Request { method: "POST", headers: [("idempotency-key", key)], body: :json(body) }
  result = @api.send(path, call)
  :response(response) = result else fail error.other("{result.describe()}")
  match response.status {
    200..=299 => response.parse_json<Changed>().revision
    409 => fail error.other("its cemetery changed during this run")
    422 => fail Refusal { reason: response.lossy_text() }
    else => fail error.other("it answered with status {response.status}")
  }
}
