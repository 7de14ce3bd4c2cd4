// The terms in which plan.stet's claims are stated.
part of plan

pub spec fn is_by_place(cemetery: Cemetery) -> Bool {
  every place, grave in cemetery.graves { grave.place == place }
}

spec fn knows_probe_days(register: Survey, saved: Cemetery) -> Bool {
  every place: Place {
    register.saved_probe_days.get(place) == saved.graves.get(place)?.room.probed
  }
}

// Whether its burials, their order and its count of places are true to the records that are in it.
spec fn is_as_recorded(grave: Grave, register: Survey) -> Bool {
  graves.is_true_to(grave, records.all_at(grave.place, register.records), register.reburials)
}

// Whether the grave is among those that are sent, or the service has just its burials already.
spec fn is_converted(place: Place, register: Survey, saved: Cemetery, sent: [Grave]) -> Bool {
  sent.any(grave => grave.place == place)
    or (register.graves.get(place) is some(rebuilt)
      and saved.graves.get(place) is some(grave)
      and grave.burials == rebuilt.burials
      and grave.former_burials == rebuilt.former_burials)
}

// Whether it has a grave outside the chosen sections, or an entry that can't be in one of them.
spec fn reaches_outside(request: Request, scope: Scope, sections: Sections) -> Bool {
  scope is :only(chosen)
    and (any grave in request.graves { not chosen.has(grave.place.section) }
      or any entry in request.untraced {
        every area in entry.areas(sections) { area.section is some(name) and not chosen.has(name) }
      })
}

// Whether a record that staff are asked to correct might belong to this grave.
spec fn is_in_doubt(place: Place, register: Survey, found: [Problem]) -> Bool {
  any record in register.records {
    is_named(record, found) and holds.might_belong(record, place)
  }
}

// Whether a funeral could be booked on its count, which has to allow for every record that might
// belong to it. This doesn't depend on which problems were found.
spec fn may_show_room(grave: Grave, register: Survey) -> Bool {
  opaque
  is_as_recorded(grave, register)
    and is_as_probed(grave, register)
    and every record in register.records {
      record.location == :exact(grave.place)
        or not holds.might_belong(record, grave.place)
        or (record.moved_within.is_empty()
          and is_measured_after(record, grave.place, grave.burials, register))
    }
}

spec fn is_as_probed(grave: Grave, register: Survey) -> Bool {
  if register.probes.get(grave.place) is some(probe) {
    grave.room.probed == probe.day
      and grave.room.places is some(count)
      and probe.allows(count, grave.burials)
  } else {
    grave.room.probed is none
  }
}

// Whether the record is untraced, and certainly earlier than the grave's probe, or than the burial
// of a top coffin that has its own depth.
spec fn is_measured_after(
  record: Record,
  place: Place,
  resting: [Burial],
  register: Survey,
) -> Bool {
  search = record.search else return false
  lost = if record.buried == "" { search.closed } else { record.buried }
  (register.probes.get(place) is some(probe) and dates.is_before(lost, probe.day))
    or (resting.last() is some(top)
      and dates.is_before(lost, top.buried)
      and any own in register.records { own.id == top.record and own.depth is not none })
}

// Whether this room has a probe at least as recent as any that the service has for its grave.
spec fn keeps_probe(room: Room, place: Place, saved: Cemetery) -> Bool {
  if saved.graves.get(place) is some(was) and was.room.probed is some(day) {
    room.probed is some(latest) and latest >= day
  } else {
    true
  }
}

spec fn raises_count(room: Room, place: Place, saved: Cemetery) -> Bool {
  saved.graves.get(place)?.room.places is some(was) and room.places is some(now) and 0 <= was < now
}

spec fn has_change(changes: [RoomChange], place: Place) -> Bool {
  any change in changes { change.place == place }
}

// Whether the service has the record's person in exactly one place once `sent` is saved. Their
// history runs from a first burial to a last, and only that one can be shown as resting.
spec fn has_one_place(record: Record, register: Survey, saved: Cemetery, sent: Request) -> Bool {
  opaque
  any history in register.histories {
    history.has(record)
      and people.is_chain(history, register.records, register.reburials)
      and people.is_whole(history)
      and every other in register.histories {
        other == history or not people.may_be_one_person(history, other)
      }
      and every step in history { is_saved_once(step, register, saved, sent) }
      and every other in register.records {
        every step in history {
          other.reburial_of != step.id or register.reburials.get(step.id)?.id == other.id
        }
      }
  }
}

// Whether the record's grave or its entry is sent or finished, and no other grave on the service
// has the record.
spec fn is_saved_once(record: Record, register: Survey, saved: Cemetery, sent: Request) -> Bool {
  every place, grave in saved.graves {
    record.location == :exact(place) or not has_burial(grave, record.id)
  }
    and if record.location is :exact(own) {
      is_converted(own, register, saved, sent.graves)
    } else {
      is_listed(record, register, saved.untraced + sent.untraced)
    }
}

spec fn is_entry_of(entry: Entry, record: Record, register: Survey) -> Bool {
  graves.is_copy(entry.burial.value, record)
    and entry.burial.value.reburied_as == register.reburials.get(record.id)?.id
    and record.search is some(search)
    and entry.location == search.location
}

spec fn is_listed(record: Record, register: Survey, entries: [Entry]) -> Bool {
  any entry in entries { is_entry_of(entry, record, register) }
}

// Whether the request lists nobody whom a saved grave has, and takes those in its graves off the
// list.
spec fn puts_nobody_in_both(sent: Request, saved: Cemetery) -> Bool {
  opaque
  every entry in sent.untraced {
    every _, grave in saved.graves { not has_burial(grave, entry.id()) }
  }
    and every entry in saved.untraced {
      every grave in sent.graves {
        not has_burial(grave, entry.id()) or sent.traced.has(entry.id())
      }
    }
}

// Whether each entry that the request replaces, or takes off the list, is at most added to.
spec fn loses_no_entry(sent: Request, saved: Cemetery) -> Bool {
  opaque
  every was in saved.untraced {
    every now in sent.untraced {
      now.id() != was.id() or differences.adds_to(was.burial.value, now.burial.value)
    }
  }
    and every was in saved.untraced {
      not sent.traced.has(was.id())
        or any grave in sent.graves { keeps_entry(grave, was) }
        or any _, grave in saved.graves { keeps_entry(grave, was) }
    }
}

spec fn keeps_entry(grave: Grave, was: Entry) -> Bool {
  any now in grave.burials + grave.former_burials { differences.adds_to(was.burial.value, now) }
}

// Whether the burial is word for word the row, apart from spaces around its dates.
spec fn is_typed_as(burial: Burial, row: Row) -> Bool {
  burial.record == row.id
    and burial.name == row.name
    and burial.born == row.born.trim()
    and burial.died == row.died.trim()
    and burial.buried == row.buried.trim()
    and burial.exhumed == row.exhumed.trim()
    and if burial.removed_to is some(place) {
      place == row.removed_to
    } else {
      row.removed_to.is_blank()
    }
}

// Whether the grave has a burial for each row whose location is read as that grave, and no other.
spec fn has_just_its_rows(grave: Grave, rows: [Row], sections: Sections) -> Bool {
  opaque
  every burial in grave.burials + grave.former_burials {
    any row in rows {
      is_typed_as(burial, row) and sections.locate(row.location) == :exact(grave.place)
    }
  }
    and every row in rows {
      if sections.locate(row.location) == :exact(grave.place) {
        any burial in grave.burials + grave.former_burials { is_typed_as(burial, row) }
      }
    }
}

spec fn lists_all_within(
  scope: Scope,
  reported: [Problem],
  found: [Problem],
  register: Survey,
) -> Bool {
  every problem in found {
    reported.has(problem)
      or (scope is :only(_)
        and problem.kind != :unused_finding
        and is_elsewhere(problem, scope, register))
  }
}

// Whether none of the problem's records might belong to a grave in a chosen section.
spec fn is_elsewhere(problem: Problem, scope: Scope, register: Survey) -> Bool {
  opaque
  every record in register.records {
    every place: Place {
      if problem.record_ids.has(record.id) and holds.might_belong(record, place) {
        not is_chosen(place, scope)
      }
    }
  }
}
