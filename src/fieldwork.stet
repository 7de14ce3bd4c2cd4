// What the staff's findings mean for a plan, given what the service has already.
part of plan

// These name no record, so they hold nothing back.
fn unused_findings(register: Survey, saved: Cemetery) -> List<Problem> {
  claim every problem in result { problem.record_ids.is_empty() }

  if register.findings.is_empty() { return [] }

  var ids = Set.of(register.records.map(record => record.id))
  ids.extend(saved.graves.values().flat_map(grave => grave.record_ids()))
  ids.extend(saved.untraced.map(entry => entry.id()))
  known = Set.of(register.records.filter_map(record => record.place()) + saved.graves.keys())

  register.findings.filter_map(finding => {
    (is_used, wanted) = match finding.kind {
      :untraced => (ids.has(finding.subject), "record")
      :probed(_) =>
        (finding.grave(register.sections) is some(place) and known.has(place), "single grave")
    }

    if is_used { return none }
    detail = "line {finding.line}: \"{finding.subject}\" names no {wanted} of either server"
    Problem { kind: :unused_finding, graves: [], record_ids: [], detail }
  })
}

// The day on which the service says that the grave was probed, unless a finding is as recent.
fn missing_probe(place: Place, register: Survey, saved: Cemetery) -> Day? {
  day = try saved.graves.get(place)?.room.probed
  if register.probes.get(place) is some(probe) and probe.day >= day { none } else { day }
}

fn missing_probe_problem(place: Place, register: Survey, saved: Cemetery) -> Problem? {
  day = try missing_probe(place, register, saved)
  detail =
    "it was probed on {day}, and shows no room until --findings has that probe or a later one"
  Problem { kind: :missing_probe, graves: [place.label()], record_ids: [], detail }
}

fn probed_room(grave: Grave, register: Survey, saved: Cemetery) -> Room {
  if missing_probe(grave.place, register, saved) is some(day) {
    return Room { ..grave.room, probed: day }
  }

  probe = register.probes.get(grave.place) else return grave.room
  Room { ..grave.room, places: probe.places_left(grave, register.reburials), probed: probe.day }
}

fn entries_of(all: [Record], saved: Cemetery, is_wanted: fn(Record) -> Bool) -> List<Entry> {
  ids = Set.of(all.filter_map(record => if is_wanted(record) { record.id } else { none }))
  saved.untraced.filter(entry => ids.has(entry.id()))
}

// The graves that weren't measured certainly after each untraced burial that might be in them.
fn unmeasured_graves(register: Survey, saved: Cemetery, waiting: [Entry]) -> List<Place> {
  losses = untraced.Losses(
    register.records.filter_map(record => untraced.loss_of(record))
      + waiting.map(entry => entry.loss(register.sections))
  )
  with_depth = Set.of(register.records.filter_map(record => record.depth.map(_ => record.id)))
  Set.of(register.graves.keys() + saved.graves.keys()).keys().filter(place => {
    probed: Date = register.probes.get(place)?.day else ""
    is_measured = losses.are_before(place, probed)
      or (register.graves.get(place) is some(grave)
        and grave.burials.last() is some(top)
        and with_depth.has(top.record)
        and losses.are_before(place, top.buried))
    not is_measured
  })
}
