// The terms in which plan.stet's claims are stated.
part of plan

pub spec fn is_by_place(cemetery: Cemetery) -> Bool {
  every place, grave in cemetery.graves { grave.place == place }
}

// Whether its burials, their order and its count of places are true to the records that are in it.
spec fn is_as_recorded(grave: Grave, register: Survey) -> Bool {
  graves.is_true_to(grave, records.all_at(grave.place, register.records), register.reburials)
}

// Whether the grave is among those that are sent, or the service has just its burials already.
spec fn is_converted(place: Place, register: Survey, saved: Cemetery, sent: [Grave]) -> Bool {
  sent.any(grave => grave.place == place)
    or (register.graves.get(place) is some(rebuilt)
      and saved.graves.get(place) is some(grave)
      and grave.burials == rebuilt.burials
      and grave.former_burials == rebuilt.former_burials)
}

// Whether a record that staff are asked to correct might belong to this grave.
spec fn is_in_doubt(place: Place, register: Survey, found: [Problem]) -> Bool {
  any record in register.records {
    is_named(record, found) and holds.might_belong(record, place)
  }
}

// Whether a funeral could be booked on its count, which has to allow for every record that might
// belong to it. This doesn't depend on which problems were found.
spec fn may_show_room(grave: Grave, register: Survey) -> Bool {
  opaque
  is_as_recorded(grave, register) and every record in register.records {
    record.location == :exact(grave.place) or not holds.might_belong(record, grave.place)
  }
}

spec fn has_change(changes: [RoomChange], place: Place) -> Bool {
  any change in changes { change.place == place }
}

// Whether the service has the record's person in exactly one place once `sent` is saved. Their
// history runs from a first burial to a last, and only that one can be shown as resting.
spec fn has_one_place(record: Record, register: Survey, saved: Cemetery, sent: [Grave]) -> Bool {
  opaque
  any history in register.histories {
    history.has(record)
      and people.is_chain(history, register.records, register.reburials)
      and people.is_whole(history)
      and every other in register.histories {
        other == history or not people.may_be_one_person(history, other)
      }
      and every step in history { is_saved_once(step, register, saved, sent) }
      and every other in register.records {
        every step in history {
          other.reburial_of != step.id or register.reburials.get(step.id)?.id == other.id
        }
      }
  }
}

// Whether the record's grave is sent or finished, and no other grave on the service has the record.
spec fn is_saved_once(record: Record, register: Survey, saved: Cemetery, sent: [Grave]) -> Bool {
  record.location is :exact(own)
    and is_converted(own, register, saved, sent)
    and every place, grave in saved.graves {
      place == own
        or every burial in grave.burials + grave.former_burials { burial.record != record.id }
    }
}

// Whether the burial is word for word the row, apart from spaces around its dates.
spec fn is_typed_as(burial: Burial, row: Row) -> Bool {
  burial.record == row.id
    and burial.name == row.name
    and burial.born == row.born.trim()
    and burial.died == row.died.trim()
    and burial.buried == row.buried.trim()
    and burial.exhumed == row.exhumed.trim()
    and if burial.removed_to is some(place) {
      place == row.removed_to
    } else {
      row.removed_to.is_blank()
    }
}

// Whether the grave has a burial for each row whose location is read as that grave, and no other.
spec fn has_just_its_rows(grave: Grave, rows: [Row], sections: Sections) -> Bool {
  opaque
  every burial in grave.burials + grave.former_burials {
    any row in rows {
      is_typed_as(burial, row) and sections.locate(row.location) == :exact(grave.place)
    }
  }
    and every row in rows {
      if sections.locate(row.location) == :exact(grave.place) {
        any burial in grave.burials + grave.former_burials { is_typed_as(burial, row) }
      }
    }
}
