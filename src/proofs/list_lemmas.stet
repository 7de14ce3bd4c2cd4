// Why each request leaves a listed burial in just one place.
part of plan

// Each burial in a rebuilt grave is made from a record whose location is that grave.
proof fn burials_have_records(register: Survey) {
  claim every place, grave in register.graves {
    every burial in grave.burials + grave.former_burials {
      any record in register.records {
        record.location == :exact(place) and burial == graves.burial_of(record, register.reburials)
      }
    }
  } by {
    prove graves.are_copies(
      grave.burials + grave.former_burials,
      records.all_at(place, register.records),
    )
    prove graves.shows_moves(grave.burials, grave.former_burials, register.reburials)
  }
}

proof fn request_keeps_list(
  sent: Request,
  linked: Linked,
  register: Survey,
  saved: Cemetery,
  ready: [Linked],
  found: [Problem],
  doubts: Doubts,
) {
  require is_settled(register, saved, ready, found, doubts), ready.has(linked)
  require is_unsaved_part(sent, linked, register, saved)
  claim puts_nobody_in_both(sent, saved)
  claim loses_no_entry(sent, saved)
  claim has_sound_entries(sent, register, saved, found)

  prove holds.is_ready(linked, register.records, found)
  prove differences.reports_changed(saved.untraced, register, found)
  prove every record in linked.untraced {
    register.records.has(record) and record.location is :vague(_) and not is_named(record, found)
  }

  prove every record in linked.untraced { has_one_place(record, register, saved, sent) } by {
    person_has_one_place(record, sent, linked, register, saved, ready, found, doubts)
  }

  prove every was in saved.untraced {
    every place in linked.places {
      if register.graves.get(place) is some(grave) and has_burial(grave, was.id()) {
        keeps_entry(grave, was)
      }
    }
  } by {
    burials_have_records(register)
  }
}

spec fn has_sound_entries(
  sent: Request,
  register: Survey,
  saved: Cemetery,
  found: [Problem],
) -> Bool {
  every entry in sent.untraced {
    any record in register.records {
      is_entry_of(entry, record, register)
        and record.location is :vague(_)
        and not is_named(record, found)
        and has_one_place(record, register, saved, sent)
    }
  }
}

spec fn lists_nobody_in_their_graves(requests: [Request]) -> Bool {
  every sent in requests {
    every other in requests {
      every entry in sent.untraced {
        every grave in other.graves { not has_burial(grave, entry.id()) }
      }
    }
  }
}

proof fn sent_entries_are_in_no_grave(
  requests: [Request],
  register: Survey,
  saved: Cemetery,
  found: [Problem],
) {
  require every sent in requests { has_sound_entries(sent, register, saved, found) }
  require every sent in requests {
    every grave in sent.graves { is_as_recorded(grave, register) }
  }

  claim lists_nobody_in_their_graves(requests)

  prove every sent in requests {
    every other in requests {
      every entry in sent.untraced {
        every grave in other.graves { not has_burial(grave, entry.id()) }
      }
    }
  } by {
    vague_record_is_in_no_grave(entry.id(), grave, register)
  }
}

proof fn vague_record_is_in_no_grave(id: Text, grave: Grave, register: Survey) {
  require is_as_recorded(grave, register)
  require any record in register.records { record.id == id and record.location is :vague(_) }
  claim not has_burial(grave, id)
}
