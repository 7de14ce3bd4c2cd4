// Decides what one run sends to the new service, and what it tells the staff.
import json { Json }
import ./dates { Date }
import ./differences
import ./graves { Grave, Room }
import ./holds { Doubts }
import ./places { Place, Sections }
import ./problems { Problem, has_problem, is_named }
import ./records { Row }
import ./survey { Survey }

// What the new service has already. It's the only record of which graves are finished.
pub data Cemetery { sections: List<Text> = [], graves: Map<Place, Grave> = Map() }

pub data RoomChange is Json { place: Place, room: Room }

// The changes are in the order in which they're made. Room that's showing is withheld or corrected
// first, so that a run which stops halfway has done the most urgent part.
pub data Plan {
  withheld_rooms: List<RoomChange>,
  corrected_rooms: List<RoomChange>,
  new_sections: List<Text>,
  groups: List<List<Grave>>,  // each is saved as a whole, or not at all
  released_rooms: List<RoomChange>,
  problems: List<Problem>,
  finished_count: Int,
  held_count: Int,
}

pub fn Plan.new(rows: [Row], saved: Cemetery, named_sections: [Text], today: Date) -> Plan {
  proved require rows.all_distinct(row => row.id)

  new_sections = places.missing_sections(named_sections, saved.sections)
  plan_for(Survey(rows, Sections(saved.sections + new_sections), today), saved, new_sections)
}

// Whether a record that staff are asked to correct might belong to this grave.
spec fn is_in_doubt(place: Place, register: Survey, found: [Problem]) -> Bool {
  any record in register.records {
    is_named(record, found) and holds.might_belong(record, place)
  }
}

// Whether its burials, their order and its count of places are true to the records that are in it.
spec fn is_as_recorded(grave: Grave, register: Survey) -> Bool {
  graves.is_true_to(grave, records.all_at(grave.place, register.records), register.reburials)
}

spec fn is_converted(
  place: Place,
  register: Survey,
  saved: Cemetery,
  groups: [List<Grave>],
) -> Bool {
  (register.graves.get(place) is some(grave) and is_saved(grave, saved)) or any group in groups {
    any grave in group { grave.place == place }
  }
}

fn plan_for(register: Survey, saved: Cemetery, new_sections: [Text]) -> Plan {
  // **Every grave that's sent is true to its records.**
  claim every group in result.groups {
    every grave in group { is_as_recorded(grave, register) }
  }

  // **Held back whole.** A grave isn't sent if a problem names any of its records.
  claim every group in result.groups {
    every grave in group {
      not has_problem(grave.place, register.records, result.problems)
    }
  }

  // Any other grave in the register is sent, unless the service has just those burials.
  claim every record in register.records {
    if record.location is :exact(place) {
      has_problem(place, register.records, result.problems)
        or is_converted(place, register, saved, result.groups)
    }
  }

  // **No false room.** A grave that's in doubt is only ever saved with its room withheld,
  claim every group in result.groups {
    every grave in group {
      grave.room.is_withheld or not is_in_doubt(grave.place, register, result.problems)
    }
  }

  // its room is never released,
  claim every change in result.corrected_rooms + result.released_rooms {
    not is_in_doubt(change.place, register, result.problems)
  }

  // and if the service isn't withholding its room already, it's told to.
  claim every grave in saved.graves.values() {
    if is_in_doubt(grave.place, register, result.problems) and not grave.room.is_withheld {
      any change in result.withheld_rooms { change.place == grave.place }
    }
  }

  claim every change in result.withheld_rooms { change.room.is_withheld }

  // **Nothing that's saved is dropped or changed** when its grave is rewritten.
  claim every group in result.groups {
    every grave in group {
      if saved.graves.get(grave.place) is some(was) { differences.keeps(was, grave) }
    }
  }

  // **No repeats.** A grave is only sent if the service lacks it, or has other burials in it.
  claim every group in result.groups {
    every grave in group {
      if saved.graves.get(grave.place) is some(other) {
        other.burials != grave.burials or other.former_burials != grave.former_burials
      }
    }
  }

  compared = differences.find(register, saved.graves)
  found = register.problems + compared.problems
  decided = holds.decide(register.records, found)
  doubts = Doubts(decided.unresolved, compared.disputed)

  var groups = List<List<Grave>>(), finished = List<Grave>()
  prove every place: Place {
    if is_in_doubt(place, register, found + decided.problems) { doubts.cover(place) }
  }

  for at, group in decided.ready {
    invariant every done in decided.ready[..at] {
      every place in done { is_converted(place, register, saved, groups) }
    }

    invariant every sent in groups {
      every grave in sent {
        if saved.graves.get(grave.place) is some(was) { differences.keeps(was, grave) }
      }
    }

    invariant every sent in groups {
      every grave in sent {
        not has_problem(grave.place, register.records, found + decided.problems)
      }
    }

    invariant every grave in finished { grave.room.is_withheld == doubts.cover(grave.place) }

    ready = group.map(place => with_doubts(register.graves[place], doubts))
    finished.append(ready.filter(grave => is_saved(grave, saved)))
    unsaved = ready.filter(grave => not is_saved(grave, saved))
    if not unsaved.is_empty() { groups.push(unsaved) }
  }

  // Such as an empty plot that staff have entered in the new service.
  unrecorded = saved.graves.values()
    .filter(grave => grave.is_empty() and not register.graves.has(grave.place))
    .map(grave => with_doubts(grave, doubts))

  corrections = rooms_to_correct(finished + unrecorded, saved)
  Plan {
    withheld_rooms: rooms_to_withhold(saved.graves.values(), doubts, groups),
    corrected_rooms: corrections.filter(change => not saved.graves[change.place].room.is_withheld),
    new_sections,
    groups,
    released_rooms: corrections.filter(change => saved.graves[change.place].room.is_withheld),
    problems: found + decided.problems,
    finished_count: finished.size,
    held_count: Set.of(records.by_place(decided.unresolved).keys() + compared.disputed).size,
  }
}

fn with_doubts(grave: Grave, doubts: Doubts) -> Grave {
  Grave { ..grave, room: Room { ..grave.room, is_withheld: doubts.cover(grave.place) } }
}

fn is_saved(grave: Grave, saved: Cemetery) -> Bool {
  saved.graves.get(grave.place) is some(other)
    and other.burials == grave.burials
    and other.former_burials == grave.former_burials
}

// A grave that's about to be rewritten is included, since its room is out of date, and would stay
// so if the run stopped or the service refused the grave.
fn rooms_to_withhold(saved: [Grave], doubts: Doubts, groups: [List<Grave>]) -> List<RoomChange> {
  claim every grave in saved {
    if doubts.cover(grave.place) and not grave.room.is_withheld {
      any change in result { change.place == grave.place }
    }
  }

  outdated = Set.of(groups.flat_map(group => group.map(grave => grave.place)))
  saved
    .filter(grave => not grave.room.is_withheld)
    .filter(grave => doubts.cover(grave.place) or outdated.has(grave.place))
    .map(grave => RoomChange { place: grave.place, room: Room { ..grave.room, is_withheld: true } })
}

// A room that's still in doubt is left until it's released.
fn rooms_to_correct(wanted: [Grave], saved: Cemetery) -> List<RoomChange> {
  claim every change in result {
    any grave in wanted { grave.place == change.place and not grave.room.is_withheld }
  }

  wanted
    .filter(grave => not grave.room.is_withheld and grave.room != saved.graves[grave.place].room)
    .map(grave => RoomChange { place: grave.place, room: grave.room })
}
