// Why a saved grave with no strays is kept by the one that's rebuilt from the register.
part of differences

spec fn is_borne_out(
  saved: Burial,
  home: Home,
  by_id: Map<Text, Record>,
  reburials: Map<Text, Reburial>,
) -> Bool {
  by_id.get(saved.record) is some(record)
    and if home is :grave(place) { record.location == :exact(place) }
    and adds_to(saved, graves.burial_of(record, reburials))
}

proof fn sound_grave_agrees(
  grave: Grave,
  place: Place,
  register: Survey,
  by_id: Map<Text, Record>,
) {
  require records.is_index_of(by_id, register.records)
  require every burial in grave.burials + grave.former_burials {
    is_borne_out(burial, :grave(place), by_id, register.reburials)
  }

  require every burial in grave.former_burials {
    by_id.get(burial.record) is some(record)
      and (register.reburials.has(record.id) or record.removed_to is not none)
  }

  require if register.graves.get(place) is some(rebuilt) {
    shared_ids(grave.burials, rebuilt.burials) == shared_ids(rebuilt.burials, grave.burials)
  }

  claim agrees(grave, place, register)

  if register.graves.get(place) is some(rebuilt) {
    here = records.all_at(place, register.records)
    all = rebuilt.burials + rebuilt.former_burials
    prove graves.are_copies(all, here)
    prove graves.shows_moves(rebuilt.burials, rebuilt.former_burials, register.reburials)
    prove every record in here { all.has(graves.burial_of(record, register.reburials)) }
    prove every saved in grave.burials + grave.former_burials {
      by_id.get(saved.record) is some(record) and here.has(record)
    }

    prove keeps(grave, rebuilt)
  }
}

spec fn is_sound_or_disputed(
  grave: Grave,
  place: Place,
  register: Survey,
  disputes: [Dispute],
) -> Bool {
  (agrees(grave, place, register) and reports_misplaced(grave, place, register.records, []))
    or any dispute in disputes {
      dispute.home == :grave(place)
        and reports_misplaced(grave, place, register.records, [dispute.problem])
    }
}

spec fn holds_whole_grave(dispute: Dispute, register: Survey) -> Bool {
  dispute.home is :grave(place) and names_all_at(place, register.records, [dispute.problem])
}

proof fn disputes_are_reported(
  disputes: [Dispute],
  saved: Map<Place, Grave>,
  register: Survey,
  found: [Problem],
) {
  require every place, grave in saved { is_sound_or_disputed(grave, place, register, disputes) }
  require every dispute in disputes { found.has(dispute.problem) }
  claim every place, grave in saved { reports_misplaced(grave, place, register.records, found) }
}
