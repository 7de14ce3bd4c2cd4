// What a run with --only leaves for a later one.
part of plan

// Returns the requests to send, and then those that wait. A request is sent whole or not at all, so
// one with any part outside the scope has to.
fn split_off_waiting(
  requests: [Request],
  scope: Scope,
  sections: Sections,
) -> (List<Request>, List<Request>) {
  claim every request in result.0 {
    requests.has(request) and not reaches_outside(request, scope, sections)
  }

  claim every request in result.1 { reaches_outside(request, scope, sections) }
  claim every request in requests { result.0.has(request) or result.1.has(request) }

  (
    requests.filter(request => request.is_within(scope, sections)),
    requests.filter(request => not request.is_within(scope, sections)),
  )
}

fn Request.is_within(self, scope: Scope, sections: Sections) -> Bool {
  claim result != reaches_outside(self, scope, sections)

  @graves.all(grave => scope.has(grave.place))
    and @untraced.all(entry => scope.overlaps(entry.areas(sections)))
}

fn Request.record_ids(self) -> List<Text> {
  graves.record_ids_in(@graves) + @untraced.map(entry => entry.id())
}

// These stay unsaved, so they're unresolved, and have to be known before any room is worked out.
fn waiting_records(waiting: [Request], register: Survey) -> List<Record> {
  ids = Set.of(waiting.flat_map(request => request.record_ids()))
  register.records.filter(record => ids.has(record.id))
}

// One of a request's graves or entries.
data Part { label: Text, record_ids: List<Text>, areas: List<Area> }

// A problem for each of a waiting request's graves and entries that staff asked to have converted.
fn Request.waiting_problems(self, scope: Scope, sections: Sections) -> List<Problem> {
  parts = @graves.map(grave => Part {
    label: grave.place.label(),
    record_ids: grave.record_ids(),
    areas: [grave.place.area()],
  })
    + @untraced.map(entry => Part {
      label: "unclear",
      record_ids: [entry.id()],
      areas: entry.areas(sections),
    })

  outside = parts.filter(it => not scope.overlaps(it.areas)).flat_map(it => it.areas)
  first = outside.first() else panic("a request only waits for a part that's outside the scope")
  detail = "reburials join it to {first.label()}, so they have to be converted together: "
    + "add --only for {scope.left_out(outside).join(" and ")}"
  parts
    .filter(it => scope.overlaps(it.areas))
    .map(it => Problem { kind: :linked, graves: [it.label], record_ids: it.record_ids, detail })
}
