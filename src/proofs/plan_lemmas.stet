// Joins what's proved of each stage into the claims on a plan.
part of plan

// What's known once the problems have been found.
spec fn is_audit_of(audit: Audit, register: Survey, saved: Cemetery) -> Bool {
  found = audit.problems
  every record in register.records {
    (not is_named(record, register.problems) or is_named(record, found))
      and (not is_named(record, found) or audit.unresolved.has(record))
  }
    and every place, grave in saved.graves {
      differences.reports_misplaced(grave, place, register.records, found)
        and (differences.agrees(grave, place, register)
          or (audit.disputed.has(place)
            and differences.names_all_at(place, register.records, found)))
    }
    and differences.reports_changed(saved.untraced, register, found)
    and every linked in audit.ready { holds.is_ready(linked, register.records, found) }
    and every record in register.records {
      if record.location is :exact(place) {
        has_problem(place, register.records, found) or is_among(place, audit.ready)
      } else {
        is_named(record, found) or any linked in audit.ready { linked.untraced.has(record) }
      }
    }
}

// What the stages have established by the time that the plan is put together.
spec fn is_settled(
  register: Survey,
  saved: Cemetery,
  ready: [Linked],
  found: [Problem],
  doubts: Doubts,
) -> Bool {
  opaque
  every record in register.records {
    not is_named(record, register.problems) or is_named(record, found)
  }
    and every place, grave in saved.graves {
      grave.place == place
        and differences.reports_misplaced(grave, place, register.records, found)
        and (differences.agrees(grave, place, register)
          or (doubts.cover(place) and differences.names_all_at(place, register.records, found)))
    }
    and knows_probe_days(register, saved)
    and differences.reports_changed(saved.untraced, register, found)
    and every linked in ready { holds.is_ready(linked, register.records, found) }
    and every record in register.records {
      if record.location is :exact(place) {
        has_problem(place, register.records, found) or is_among(place, ready)
      }
    }
    and every place: Place {
      not is_in_doubt(place, register, found) or doubts.cover(place)
    }
    and every place: Place {
      if (register.graves.has(place) or saved.graves.has(place)) and not doubts.cover(place) {
        missing_probe(place, register) is none and allows_for_untraced(place, register)
      }
    }
}

// Whether the grave was measured after every untraced burial that might be in it.
spec fn allows_for_untraced(place: Place, register: Survey) -> Bool {
  opaque
  every record in register.records {
    if record.search is not none
        and record.location is :vague(areas)
        and holds.includes(areas, place) {
      is_measured_after(record, place, [], register)
        or (register.graves.get(place) is some(grave)
          and is_measured_after(record, place, grave.burials, register))
    }
  }
}

spec fn is_among(place: Place, ready: [Linked]) -> Bool {
  any linked in ready { linked.places.has(place) }
}

spec fn is_rebuilt(grave: Grave, register: Survey) -> Bool {
  register.graves.get(grave.place) is some(rebuilt)
    and (grave == rebuilt or grave == Grave { ..rebuilt, room: rebuilt.room.withheld() })
}

// Whether `sent` is the part of a ready Linked that the service lacks.
spec fn is_unsaved_part(sent: Request, linked: Linked, register: Survey, saved: Cemetery) -> Bool {
  every grave in sent.graves {
    linked.places.has(grave.place) and is_rebuilt(grave, register) and not is_saved(grave, saved)
  }
    and every place in linked.places { is_converted(place, register, saved, sent.graves) }
    and every entry in sent.untraced {
      any record in linked.untraced { is_entry_of(entry, record, register) }
    }
    and every record in linked.untraced {
      is_listed(record, register, saved.untraced + sent.untraced)
    }
    and every id in sent.traced {
      any place in linked.places { is_rebuilt_with(id, place, register) }
    }
    and every entry in saved.untraced {
      every grave in sent.graves {
        not has_burial(grave, entry.id()) or sent.traced.has(entry.id())
      }
    }
}

spec fn is_rebuilt_with(id: Text, place: Place, register: Survey) -> Bool {
  register.graves.get(place) is some(grave) and has_burial(grave, id)
}

spec fn is_index_of(by_id: Map<Text, Entry>, entries: [Entry]) -> Bool {
  every entry in entries { by_id.has(entry.id()) }
    and every _, entry in by_id { entries.has(entry) }
}

spec fn is_listed_or_sent(
  record: Record,
  requests: [Request],
  register: Survey,
  saved: Cemetery,
) -> Bool {
  is_listed(record, register, saved.untraced)
    or any request in requests { is_listed(record, register, request.untraced) }
}

spec fn is_sent_or_finished(place: Place, requests: [Request], finished: [Grave]) -> Bool {
  any grave in finished { grave.place == place } or any request in requests {
    any grave in request.graves { grave.place == place }
  }
}

spec fn is_split(
  ready: [Linked],
  requests: [Request],
  finished: [Grave],
  register: Survey,
  saved: Cemetery,
) -> Bool {
  every sent in requests {
    any linked in ready { is_unsaved_part(sent, linked, register, saved) }
  }
    and every grave in finished {
      is_among(grave.place, ready)
        and register.graves.get(grave.place) == grave
        and is_saved(grave, saved)
    }
    and every linked in ready {
      every place in linked.places { is_sent_or_finished(place, requests, finished) }
    }
    and every linked in ready {
      every record in linked.untraced { is_listed_or_sent(record, requests, register, saved) }
    }
}

spec fn is_fit(grave: Grave, register: Survey, saved: Cemetery, found: [Problem]) -> Bool {
  is_as_recorded(grave, register)
    and not has_problem(grave.place, register.records, found)
    and if saved.graves.get(grave.place) is some(was) { differences.keeps(was, grave) }
    and keeps_probe(grave.room, grave.place, saved)
    and (grave.room.is_withheld or not is_in_doubt(grave.place, register, found))
    and (grave.room.is_withheld or may_show_room(grave, register))
}

proof fn ready_grave_is_sound(
  grave: Grave,
  register: Survey,
  saved: Cemetery,
  ready: [Linked],
  found: [Problem],
  doubts: Doubts,
) {
  require is_settled(register, saved, ready, found, doubts)
  require is_among(grave.place, ready), is_rebuilt(grave, register)
  require grave.room.is_withheld or not doubts.cover(grave.place)
  claim is_fit(grave, register, saved, found)

  prove is_as_recorded(grave, register)
  prove keeps_probe(grave.room, grave.place, saved)

  if not doubts.cover(grave.place) {
    // It can only lack an untraced burial, and it was measured after each of those.
    undoubted_grave_has_everyone(grave.place, register, saved, ready, found, doubts)
    prove is_as_probed(grave, register)
    prove allows_for_untraced(grave.place, register)
  }
}

proof fn undoubted_grave_has_everyone(
  place: Place,
  register: Survey,
  saved: Cemetery,
  ready: [Linked],
  found: [Problem],
  doubts: Doubts,
) {
  require is_settled(register, saved, ready, found, doubts)
  claim doubts.cover(place) or every record in register.records {
    holds.might_belong(record, place) == (record.location == :exact(place))
      or (record.search is not none and record.moved_within.is_empty())
  }

  claim doubts.cover(place) or not has_problem(place, register.records, found)
}

// A ready Linked that has one of a person's burials has them all.
proof fn history_is_linked(
  history: [Record],
  at: Int,
  linked: Linked,
  register: Survey,
  found: [Problem],
) {
  require holds.is_ready(linked, register.records, found)
  require people.is_chain(history, register.records, register.reburials)
  require 0 <= at < history.size, holds.lies_in(history[at], linked)
  claim every step in history { holds.lies_in(step, linked) }

  prove every i in 1..history.size {
    holds.lies_in(history[i], linked) == holds.lies_in(history[i - 1], linked)
  }
}

proof fn person_has_one_place(
  record: Record,
  sent: Request,
  linked: Linked,
  register: Survey,
  saved: Cemetery,
  ready: [Linked],
  found: [Problem],
  doubts: Doubts,
) {
  require is_settled(register, saved, ready, found, doubts), ready.has(linked)
  require every place in linked.places { is_converted(place, register, saved, sent.graves) }
  require every it in linked.untraced { is_listed(it, register, saved.untraced + sent.untraced) }
  require register.records.has(record), holds.lies_in(record, linked)
  claim has_one_place(record, register, saved, sent)

  prove every it in register.records {
    if holds.lies_in(it, linked) {
      not is_named(it, found) and not is_named(it, register.problems)
    }
  }

  prove every it in register.records {
    if holds.lies_in(it, linked) { is_saved_once(it, register, saved, sent) }
  }

  if register.histories.first_where(it => it.has(record)) is some(history)
      and history.find(record) is some(at) {
    history_is_linked(history, at, linked, register, found)
    prove not people.is_troubled(history, register.problems)
    prove people.is_whole(history)
    prove every step in history { is_saved_once(step, register, saved, sent) }
    prove every other in register.records {
      every step in history {
        other.reburial_of != step.id or register.reburials.get(step.id)?.id == other.id
      }
    } by {
      if other.reburial_of == step.id {
        prove register.records.has(step) and holds.are_joined(step, other)
        prove holds.lies_in(other, linked)
      }
    }
  }
}

// All that a plan claims of one request that it sends, apart from its sections.
spec fn is_sound(sent: Request, register: Survey, saved: Cemetery, found: [Problem]) -> Bool {
  every grave in sent.graves {
    is_fit(grave, register, saved, found)
      and every record in records.all_at(grave.place, register.records) {
        has_one_place(record, register, saved, sent)
      }
  }
    and puts_nobody_in_both(sent, saved)
    and loses_no_entry(sent, saved)
    and has_sound_entries(sent, register, saved, found)
}

proof fn withholding_keeps_part(
  request: Request,
  linked: Linked,
  register: Survey,
  saved: Cemetery,
  doubts: Doubts,
) {
  require is_unsaved_part(request, linked, register, saved)
  claim is_unsaved_part(request.with_doubts(doubts), linked, register, saved)
  claim every grave in request.with_doubts(doubts).graves {
    grave.room.is_withheld or not doubts.cover(grave.place)
  }
}

proof fn request_is_sound(
  request: Request,
  register: Survey,
  saved: Cemetery,
  ready: [Linked],
  found: [Problem],
  doubts: Doubts,
) {
  require is_settled(register, saved, ready, found, doubts)
  require any linked in ready { is_unsaved_part(request, linked, register, saved) }
  claim is_sound(request.with_doubts(doubts), register, saved, found)

  sent = request.with_doubts(doubts)
  if ready.first_where(it => is_unsaved_part(request, it, register, saved)) is some(linked) {
    withholding_keeps_part(request, linked, register, saved, doubts)
    request_keeps_list(sent, linked, register, saved, ready, found, doubts)
    prove every grave in sent.graves { is_fit(grave, register, saved, found) } by {
      ready_grave_is_sound(grave, register, saved, ready, found, doubts)
    }

    prove every grave in sent.graves {
      every record in records.all_at(grave.place, register.records) {
        has_one_place(record, register, saved, sent)
      }
    } by {
      person_has_one_place(record, sent, linked, register, saved, ready, found, doubts)
    }
  }
}

proof fn requests_are_sound(
  requests: [Request],
  chosen: [Request],
  register: Survey,
  saved: Cemetery,
  ready: [Linked],
  found: [Problem],
  doubts: Doubts,
) {
  require is_settled(register, saved, ready, found, doubts)
  require every request in chosen {
    any linked in ready { is_unsaved_part(request, linked, register, saved) }
  }

  require requests == chosen.map(request => request.with_doubts(doubts))
  claim every sent in requests { is_sound(sent, register, saved, found) }
  claim lists_nobody_in_their_graves(requests)

  prove every i in 0..chosen.size { is_sound(requests[i], register, saved, found) } by {
    request_is_sound(chosen[i], register, saved, ready, found, doubts)
  }

  sent_entries_are_in_no_grave(requests, register, saved, found)
}

proof fn rows_are_copied(
  grave: Grave,
  rows: [Row],
  sections: Sections,
  register: Survey,
  found: [Problem],
) {
  require survey.has_read(register.records, register.problems, rows)
  require every i in 0..rows.size {
    register.records[i].location == sections.locate(rows[i].location)
  }

  require every problem in register.problems { found.has(problem) }
  require is_as_recorded(grave, register), not has_problem(grave.place, register.records, found)
  claim has_just_its_rows(grave, rows, sections)

  all = grave.burials + grave.former_burials
  here = records.all_at(grave.place, register.records)
  prove graves.are_copies(all, here)
  prove every i in 0..rows.size {
    if register.records[i].location == :exact(grave.place) {
      here.has(register.records[i]) and records.is_read_in_full(register.records[i], rows[i])
    }
  }
}
