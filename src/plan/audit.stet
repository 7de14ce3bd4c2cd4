// Gathers every problem in the cemetery, and works out what they hold back.
part of plan

data Audit {
  problems: List<Problem>,
  ready: List<Linked>,         // what no problem holds back
  unresolved: List<Record>,    // the records that a problem names
  disputed: List<Place>,       // the saved graves that the register contradicts
  disputed_areas: List<Area>,  // those, and wherever an entry that it contradicts might be
}

fn Audit.new(register: Survey, saved: Cemetery) -> Audit {
  claim every problem in register.problems { result.problems.has(problem) }
  claim is_audit_of(result, register, saved)

  compared = differences.find(register, saved.graves, saved.untraced)
  causes = register.problems + compared.problems
  held = holds.decide(register.records, causes)
  notices = unused_findings(register, saved) + missing_probes(register)
  Audit {
    problems: causes + held.problems + notices,
    ready: held.ready,
    unresolved: held.unresolved,
    disputed: compared.disputed,
    disputed_areas: compared.disputed_areas,
  }
}

// These name no record, so they hold nothing back.
fn unused_findings(register: Survey, saved: Cemetery) -> List<Problem> {
  claim every problem in result { problem.record_ids.is_empty() }

  if register.findings.is_empty() { return [] }

  var ids = Set.of(register.records.map(record => record.id))
  ids.extend(graves.record_ids_in(saved.graves.values()))
  ids.extend(saved.untraced.map(entry => entry.id()))
  known = Set.of(register.records.filter_map(record => record.place()) + saved.graves.keys())

  register.findings.filter_map(finding => {
    (is_used, wanted) = match finding.kind {
      :untraced => (ids.has(finding.subject), "record")
      :probed(_) =>
        (finding.grave(register.sections) is some(place) and known.has(place), "single grave")
    }

    if is_used { return none }
    detail = "line {finding.line}: \"{finding.subject}\" names no {wanted} of either server"
    Problem { kind: :unused_finding, graves: [], record_ids: [], detail }
  })
}

// The day on which the service says that the grave was probed, unless a finding is as recent.
fn missing_probe(place: Place, register: Survey) -> Day? {
  if register.probing(place) is :missing(day, _) { day } else { none }
}

fn missing_probes(register: Survey) -> List<Problem> {
  claim every problem in result { problem.record_ids.is_empty() }

  register.saved_probe_days.keys().filter_map(place => {
    day = try missing_probe(place, register)
    detail = "it was probed on {day}, and shows no room until --findings has that or a later probe"
    Problem {
      kind: :missing_probe,
      graves: [place.label()],
      record_ids: [],
      detail,
      saved_areas: [place.area()],
    }
  })
}
