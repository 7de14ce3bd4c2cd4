// Works out which graves mustn't show their room.
part of plan

// Returns all of the doubts, and then the graves that are only in doubt for untraced burials.
// `unresolved` has the audit's unresolved records, and those that wait.
fn find_doubts(
  register: Survey,
  saved: Cemetery,
  audit: Audit,
  unresolved: [Record],
) -> (Doubts, List<Place>) {
  proved require is_by_place(saved), knows_probe_days(register, saved)
  proved require is_audit_of(audit, register, saved)
  proved require every record in audit.unresolved { unresolved.has(record) }
  claim is_settled(register, saved, audit.ready, audit.problems, result.0)

  var doubts = Doubts(unresolved, audit.disputed)
  doubts.add(audit.disputed_areas)
  doubts.add(saved_doubts(register, saved, audit.unresolved))
  unmeasured = unmeasured_graves(register, saved, unresolved).filter(it => not doubts.cover(it))
  doubts.add(unmeasured.map(place => place.area()))
  prove every place in unmeasured { doubts.cover(place) }

  (doubts, unmeasured)
}

// Where the service knows of something that the register and the findings don't settle: a probe
// that's missing, or an entry whose row is both unclear and unresolved.
fn saved_doubts(register: Survey, saved: Cemetery, unresolved: [Record]) -> List<Area> {
  claim every place, _ in saved.graves {
    missing_probe(place, register) is none or result.has(place.area())
  }

  forgotten = saved.graves.keys().filter(place => missing_probe(place, register) is not none)
  unclear = entries_of(unresolved, saved, record => record.location is :vague(_))
  forgotten.map(place => place.area()) + untraced.areas_of(unclear, register.sections)
}

fn ids_where(all: [Record], is_wanted: fn(Record) -> Bool) -> Set<Text> {
  Set.of(all.filter_map(record => if is_wanted(record) { record.id } else { none }))
}

fn entries_of(all: [Record], saved: Cemetery, is_wanted: fn(Record) -> Bool) -> List<Entry> {
  ids = ids_where(all, is_wanted)
  saved.untraced.filter(entry => ids.has(entry.id()))
}

// The graves that weren't measured certainly after each untraced burial that might be in them.
fn unmeasured_graves(register: Survey, saved: Cemetery, unresolved: [Record]) -> List<Place> {
  claim every place: Place {
    if register.graves.has(place) or saved.graves.has(place) {
      result.has(place) or allows_for_untraced(place, register)
    }
  }

  // An entry stays as it is on the service while its row, or the grave that it was traced to, is
  // unresolved.
  held = Set.of(unresolved.filter_map(record => record.place()))
  still_listed = entries_of(
    register.records,
    saved,
    it => it.place() is some(place) and held.has(place),
  ) + entries_of(unresolved, saved, record => record.location is :vague(_))
  all = register.records.filter_map(record => untraced.loss_of(record))
    + still_listed.map(entry => entry.loss(register.sections))
  losses = Losses(all)
  with_depth = Set.of(register.records.filter_map(record => record.depth.map(_ => record.id)))
  prove every record in register.records {
    if record.search is some(search) and record.location is :vague(areas) {
      any loss in all {
        loss.areas == areas and loss.buried == untraced.counts_as_buried(record, search)
      }
    }
  }

  prove every id in with_depth {
    any own in register.records { own.id == id and own.depth is not none }
  }

  prove every place: Place {
    not is_measured(place, register, losses, with_depth) or allows_for_untraced(place, register)
  }

  known = Set.of(register.graves.keys() + saved.graves.keys()).keys()
  known.filter(place => not is_measured(place, register, losses, with_depth))
}

fn is_measured(place: Place, register: Survey, losses: Losses, with_depth: Set<Text>) -> Bool {
  losses.are_before(place, register.probes.get(place)?.day else "")
    or (register.graves.get(place) is some(grave)
      and grave.burials.last() is some(top)
      and with_depth.has(top.record)
      and losses.are_before(place, top.buried))
}
