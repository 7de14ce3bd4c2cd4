// Finds where the register contradicts what the new service already has. The register may add to a
// saved grave: a burial, a reburial or a fuller date. Anything else could undo what staff have
// entered there, or leave one person in two graves.
part proofs/differences_lemmas

import ./dates
import ./graves { Burial, Grave }
import ./names { Name }
import ./people { Lifetime, Reburial }
import ./places { Area, Place }
import ./problems { Problem, is_named }
import ./records { Record }
import ./survey { Survey }
import ./untraced { Entry }

pub data Differences {
  disputed: List<Place>,
  disputed_entries: List<Entry>,
  problems: List<Problem>,
}

// A saved burial that the register doesn't bear out. It has no place if it's untraced.
data Stray { place: Place?, areas: List<Area>, burial: Burial, name: Name, reason: Text }

// Whether `now` is the same burial as `was`, with at most fuller dates or a move added.
pub spec fn adds_to(was: Burial, now: Burial) -> Bool {
  now.record == was.record
    and now.name == was.name
    and now.born.starts_with(was.born)
    and now.died.starts_with(was.died)
    and now.buried.starts_with(was.buried)
    and now.exhumed.starts_with(was.exhumed)
    and (was.reburied_as is none or now.reburied_as == was.reburied_as)
    and (was.removed_to is none or now.removed_to == was.removed_to)
}

// Whether `now` has every burial of `was`, brings nobody back who was taken out, and has those who
// rest in both in the same order.
pub spec fn keeps(was: Grave, now: Grave) -> Bool {
  opaque
  every saved in was.burials {
    any burial in now.burials + now.former_burials { adds_to(saved, burial) }
  }
    and every saved in was.former_burials {
      any burial in now.former_burials { adds_to(saved, burial) }
    }
    and shared_ids(was.burials, now.burials) == shared_ids(now.burials, was.burials)
}

spec fn shared_ids(burials: [Burial], others: [Burial]) -> [Text] {
  burials.map(it => it.record).filter(id => others.map(it => it.record).has(id))
}

// Whether the register has each of the saved grave's burials at this place.
pub spec fn has_records_of(grave: Grave, place: Place, all: [Record]) -> Bool {
  every burial in grave.burials + grave.former_burials {
    any record in all {
      record.id == burial.record and record.location == :exact(place)
    }
  }
}

// A problem names each record that the service has in this grave, and the register somewhere else.
pub spec fn reports_misplaced(grave: Grave, place: Place, all: [Record], found: [Problem]) -> Bool {
  opaque
  every burial in grave.burials + grave.former_burials {
    every record in all {
      record.id != burial.record or record.location == :exact(place) or is_named(record, found)
    }
  }
}

// A problem names each record that would do more than add to its entry on the untraced list.
pub spec fn reports_changed(listed: [Entry], register: Survey, found: [Problem]) -> Bool {
  every entry in listed {
    every record in register.records {
      record.id != entry.id()
        or is_named(record, found)
        or adds_to(entry.burial.value, graves.burial_of(record, register.reburials))
    }
  }
}

pub spec fn agrees(grave: Grave, place: Place, register: Survey) -> Bool {
  has_records_of(grave, place, register.records)
    and if register.graves.get(place) is some(rebuilt) { keeps(grave, rebuilt) }
}

pub spec fn names_all_at(place: Place, all: [Record], found: [Problem]) -> Bool {
  every record in all { record.location != :exact(place) or is_named(record, found) }
}

pub fn find(register: Survey, saved: Map<Place, Grave>, listed: [Entry]) -> Differences {
  claim every place, grave in saved { result.disputed.has(place) or agrees(grave, place, register) }
  claim every place in result.disputed { names_all_at(place, register.records, result.problems) }
  claim every place, grave in saved {
    reports_misplaced(grave, place, register.records, result.problems)
  }

  claim reports_changed(listed, register, result.problems)

  by_id = records.by_id(register.records)
  by_place = records.by_place(register.records)

  var disputed = List<Place>(), found = List<Problem>(), strays = List<Stray>()
  for place, grave in saved {
    invariant every it in disputed { names_all_at(it, register.records, found) }
    invariant every done, other in saved {
      _rest.has(done) or disputed.has(done) or agrees(other, done, register)
    }

    invariant every done, other in saved {
      _rest.has(done) or reports_misplaced(other, done, register.records, found)
    }

    here = strays_in(grave, place, by_id, register.reburials)
    var reasons = here.map(stray => "{stray.burial.name}, but {stray.reason}")
    if register.graves.get(place) is some(rebuilt) and not have_same_order(grave, rebuilt) {
      reasons.push("its burials in another depth order")
    }

    if reasons.is_empty() {
      proof sound_grave_agrees(grave, place, register, by_id)
      continue
    }

    concerned =
      here.flat_map(stray => records_of(stray.burial, by_id)) + (by_place.get(place) else [])
    detail = "on the new service, {place.label()} has {reasons.join("; ")}"
    problem = problem_at(place, [place.area()], :differs, concerned, detail)
    prove every stray in here {
      if by_id.get(stray.burial.record) is some(record) { problem.record_ids.has(record.id) }
    }

    prove reports_misplaced(grave, place, register.records, found + [problem])
    proof still_reported(register.records, [], found, [problem])
    found.push(problem)
    disputed.push(place)
    strays.append(here)
  }

  exempt = saved_namesakes(register, saved, listed)
  (disputed_entries, list_problems) = find_untraced(register, listed, exempt)
  Differences {
    disputed,
    disputed_entries,
    problems: found + look_alikes(register.records, strays, exempt) + list_problems,
  }
}

// Returns the untraced entries that the register contradicts, and their problems. It may give them
// any location.
fn find_untraced(
  register: Survey,
  listed: [Entry],
  exempt: Set<Text>,
) -> (List<Entry>, List<Problem>) {
  claim reports_changed(listed, register, result.1)

  if listed.is_empty() { return ([], []) }

  by_id = records.by_id(register.records)
  var disputed = List<Entry>(), found = List<Problem>(), strays = List<Stray>()
  for at, entry in listed {
    invariant reports_changed(listed[..at], register, found)

    burial = entry.burial.value
    record = by_id.get(burial.record)
    reason =
      mismatch(burial, not burial.is_resting(), none, record, register.reburials) else continue
    detail = "on the new service, the untraced list has {burial.name}, but {reason}"
    areas = entry.areas(register.sections)
    found.push(problem_at(none, areas, :differs, records_of(burial, by_id), detail))
    disputed.push(entry)
    strays.push(Stray { place: none, areas, burial, name: Name(burial.name), reason })
  }

  (disputed, found + look_alikes(register.records, strays, exempt))
}

fn strays_in(
  grave: Grave,
  place: Place,
  by_id: Map<Text, Record>,
  reburials: Map<Text, Reburial>,
) -> List<Stray> {
  proved require every id, record in by_id { record.id == id }
  claim every burial in grave.burials + grave.former_burials {
    is_borne_out(burial, place, by_id, reburials) or any stray in result { stray.burial == burial }
  }

  claim if result.is_empty() {
    every burial in grave.former_burials {
      by_id.get(burial.record) is some(record)
        and (reburials.has(record.id) or record.removed_to is not none)
    }
  }

  var strays = List<Stray>()
  for i, burial in grave.burials + grave.former_burials {
    is_former = i >= grave.burials.size
    reason = mismatch(burial, is_former, place, by_id.get(burial.record), reburials) else continue
    strays.push(Stray { place, areas: [place.area()], burial, name: Name(burial.name), reason })
  }

  strays
}

// Returns what the register says against a saved burial, or none if it bears it out.
fn mismatch(
  saved: Burial,
  is_former: Bool,
  place: Place?,
  found: read Record?,
  reburials: Map<Text, Reburial>,
) -> Text? {
  claim if result is none {
    found is some(record)
      and (place is none or record.place() == place)
      and (record.id != saved.record or adds_to(saved, graves.burial_of(record, reburials)))
      and (not is_former or reburials.has(record.id) or record.removed_to is not none)
  }

  record = found else return "the register has no such record"
  current = graves.burial_of(record, reburials)
  keeps_dates = dates.is_within(current.born, saved.born)
    and dates.is_within(current.died, saved.died)
    and dates.is_within(current.buried, saved.buried)
    and dates.is_within(current.exhumed, saved.exhumed)
  keeps_move = saved.is_resting()
    or (current.reburied_as == saved.reburied_as and current.removed_to == saved.removed_to)

  if place is not none and record.place() != place {
    return "the grave of record {record.id} is {record.grave_label()}"
  }

  if current.name != saved.name { return "record {record.id} is of {current.name}" }
  if not keeps_dates { return "record {record.id} has other dates" }
  if not keeps_move or (is_former and current.is_resting()) {
    return "record {record.id} doesn't have them moved to the same place"
  }

  none
}

// A stray's own record, and the one that it leads to if the register now has that as someone else's
// reburial. Saving that person's move too would leave the two of them with one resting place.
fn records_of(stray: Burial, by_id: Map<Text, Record>) -> List<Record> {
  claim if by_id.get(stray.record) is some(own) { result.has(own) }

  var concerned = List<Record>()
  if by_id.get(stray.record) is some(own) { concerned.push(own) }
  if stray.reburied_as is some(id) and by_id.get(id) is some(next) {
    if next.reburial_of is some(earlier) and earlier != stray.record { concerned.push(next) }
  }

  concerned
}

// The ids of the records that can't be someone else's typed again. A mark alone isn't enough, since
// it may have been typed again with the rest of the row.
fn saved_namesakes(register: Survey, saved: Map<Place, Grave>, listed: [Entry]) -> Set<Text> {
  var ids = listed.map(entry => entry.id())
  for _, grave in saved { ids.append(grave.record_ids()) }

  Set.of(ids.filter(id => register.namesakes.has(id)))
}

// A stray may be in the register under another id, as when a row was deleted and typed again.
fn look_alikes(all: [Record], strays: [Stray], exempt: Set<Text>) -> List<Problem> {
  by_name = strays.group_by(stray => stray.name.key)
  all.filter_map(record => {
    if exempt.has(record.id) { return none }

    name = Name(record.name)
    similar = try by_name.get(name.key)
    stray =
      try similar.first_where(it => may_be_retyped(it.burial, record) and it.name.is_same_as(name))
    position = stray.place.map(place => "in {place.label()}") else "on its untraced list"
    detail = "the new service already has a {stray.burial.name} {position}, who may be this person"
    problem_at(stray.place, stray.areas, :possible_duplicate, [record], detail)
  })
}

fn may_be_retyped(saved: Burial, record: Record) -> Bool {
  lifetime = Lifetime { born: saved.born, died: saved.died, buried: saved.buried }
  saved.record != record.id and lifetime.resembles(people.lifetime(record))
}

// Compares only the burials that rest in both.
fn have_same_order(a: Grave, b: Grave) -> Bool {
  claim result == (shared_ids(a.burials, b.burials) == shared_ids(b.burials, a.burials))

  ids_a = a.burials.map(burial => burial.record)
  ids_b = b.burials.map(burial => burial.record)
  ids_a.filter(id => ids_b.has(id)) == ids_b.filter(id => ids_a.has(id))
}

fn problem_at(
  place: Place?,
  areas: [Area],
  kind: problems.Kind,
  concerned: [Record],
  detail: Str,
) -> Problem {
  claim every record in concerned { result.record_ids.has(record.id) }

  var problem = Problem(kind, concerned, detail)
  _ = problem.graves.push_unique(place?.label() else "untraced")
  problem.saved_areas = areas
  problem
}
