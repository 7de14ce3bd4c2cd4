// Finds where the register contradicts what the new service already has. The register may add to a
// saved grave: a burial, a reburial or a fuller date. Anything else could undo what staff have
// entered there, or leave one person in two graves.
part proofs/differences_lemmas

import ./dates
import ./graves { Burial, Grave }
import ./names { Name }
import ./people { Lifetime, Reburial }
import ./places { Area, Place, Sections }
import ./problems { Problem, is_named }
import ./records { Record }
import ./survey { Survey }
import ./untraced { Entry }

pub data Differences {
  disputed: List<Place>,       // the saved graves that the register contradicts
  disputed_areas: List<Area>,  // those, and wherever an entry that it contradicts might be
  problems: List<Problem>,
}

// Where the service has a burial.
type Home = grave(Place) | untraced_list(location: Text)

// Whether the record's location agrees. Someone who's untraced may turn out to be anywhere.
fn Home.admits(self, record: Record) -> Bool {
  match self {
    :grave(place) => record.place() == place
    :untraced_list(_) => true
  }
}

fn Home.areas(self, sections: Sections) -> List<Area> {
  match self {
    :grave(place) => [place.area()]
    :untraced_list(location) => sections.locate(location).areas()
  }
}

// How a problem names a home: in its column of graves, before "has", and after a person's name.
data Wording { label: Text, subject: Text, position: Text }

fn Home.wording(self) -> Wording {
  match self {
    :grave(place) => Wording {
      label: place.label(),
      subject: place.label(),
      position: "in {place.label()}",
    }
    :untraced_list(_) => Wording {
      label: "untraced",
      subject: "the untraced list",
      position: "on its untraced list",
    }
  }
}

// A saved burial that the register doesn't bear out.
data Stray { home: Home, burial: Burial, name: Name, reason: Text }

// A saved grave or entry that the register contradicts.
data Dispute { home: Home, strays: List<Stray>, problem: Problem }

// Whether `now` is the same burial as `was`, with at most fuller dates or a move added.
pub spec fn adds_to(was: Burial, now: Burial) -> Bool {
  now.record == was.record
    and now.name == was.name
    and now.born.starts_with(was.born)
    and now.died.starts_with(was.died)
    and now.buried.starts_with(was.buried)
    and now.exhumed.starts_with(was.exhumed)
    and (was.reburied_as is none or now.reburied_as == was.reburied_as)
    and (was.removed_to is none or now.removed_to == was.removed_to)
}

// Whether `now` has every burial of `was`, brings nobody back who was taken out, and has those who
// rest in both in the same order.
pub spec fn keeps(was: Grave, now: Grave) -> Bool {
  opaque
  every saved in was.burials {
    any burial in now.burials + now.former_burials { adds_to(saved, burial) }
  }
    and every saved in was.former_burials {
      any burial in now.former_burials { adds_to(saved, burial) }
    }
    and shared_ids(was.burials, now.burials) == shared_ids(now.burials, was.burials)
}

spec fn shared_ids(burials: [Burial], others: [Burial]) -> [Text] {
  burials.map(it => it.record).filter(id => others.map(it => it.record).has(id))
}

// Whether the register has each of the saved grave's burials at this place.
pub spec fn has_records_of(grave: Grave, place: Place, all: [Record]) -> Bool {
  every burial in grave.burials + grave.former_burials {
    any record in all {
      record.id == burial.record and record.location == :exact(place)
    }
  }
}

// A problem names each record that the service has in this grave, and the register somewhere else.
pub spec fn reports_misplaced(grave: Grave, place: Place, all: [Record], found: [Problem]) -> Bool {
  opaque
  every burial in grave.burials + grave.former_burials {
    every record in all {
      record.id != burial.record or record.location == :exact(place) or is_named(record, found)
    }
  }
}

// A problem names each record that would do more than add to its entry on the untraced list.
pub spec fn reports_changed(listed: [Entry], register: Survey, found: [Problem]) -> Bool {
  every entry in listed {
    every record in register.records {
      record.id != entry.id()
        or is_named(record, found)
        or adds_to(entry.burial.value, graves.burial_of(record, register.reburials))
    }
  }
}

pub spec fn agrees(grave: Grave, place: Place, register: Survey) -> Bool {
  has_records_of(grave, place, register.records)
    and if register.graves.get(place) is some(rebuilt) { keeps(grave, rebuilt) }
}

pub spec fn names_all_at(place: Place, all: [Record], found: [Problem]) -> Bool {
  every record in all { record.location != :exact(place) or is_named(record, found) }
}

pub fn find(register: Survey, saved: Map<Place, Grave>, listed: [Entry]) -> Differences {
  claim every place, grave in saved { result.disputed.has(place) or agrees(grave, place, register) }
  claim every place in result.disputed { names_all_at(place, register.records, result.problems) }
  claim every place, grave in saved {
    reports_misplaced(grave, place, register.records, result.problems)
  }

  claim reports_changed(listed, register, result.problems)

  by_id = records.by_id(register.records)
  in_graves = grave_disputes(saved, register, by_id)
  on_list = entry_disputes(listed, register, by_id)
  exempt = saved_namesakes(register, saved, listed)
  found = problems_of(in_graves, register, exempt) + problems_of(on_list, register, exempt)
  proof disputes_are_reported(in_graves, saved, register, found)

  Differences {
    disputed: places_of(in_graves),
    disputed_areas: areas_of(in_graves) + areas_of(on_list),
    problems: found,
  }
}

fn grave_disputes(
  saved: Map<Place, Grave>,
  register: Survey,
  by_id: Map<Text, Record>,
) -> List<Dispute> {
  proved require records.is_index_of(by_id, register.records)
  claim every place, grave in saved { is_sound_or_disputed(grave, place, register, result) }
  claim every dispute in result { holds_whole_grave(dispute, register) }

  by_place = records.by_place(register.records)
  var disputes = List<Dispute>()
  for place, grave in saved {
    disputes.push(grave_dispute(grave, place, register, by_id, by_place) else continue)
  }

  disputes
}

fn grave_dispute(
  grave: Grave,
  place: Place,
  register: Survey,
  by_id: Map<Text, Record>,
  by_place: Map<Place, List<Record>>,
) -> Dispute? {
  proved require records.is_index_of(by_id, register.records)
  proved require every own, here in by_place { here == records.all_at(own, register.records) }
  proved require every record in register.records {
    if record.location is :exact(own) { by_place.has(own) }
  }

  claim if result is some(dispute) {
    dispute.home == :grave(place)
      and names_all_at(place, register.records, [dispute.problem])
      and reports_misplaced(grave, place, register.records, [dispute.problem])
  } else {
    agrees(grave, place, register) and reports_misplaced(grave, place, register.records, [])
  }

  home = Home.grave(place)
  strays = strays_among(grave.burials, is_former: false, home, by_id, register.reburials)
    + strays_among(grave.former_burials, is_former: true, home, by_id, register.reburials)
  var reasons = strays.map(stray => stray.describe())
  if register.graves.get(place) is some(rebuilt) and not have_same_order(grave, rebuilt) {
    reasons.push("its burials in another depth order")
  }

  if reasons.is_empty() {
    proof sound_grave_agrees(grave, place, register, by_id)
    return none
  }

  // Everyone whom the register has in the grave is held with it.
  concerned = records_of(strays, by_id) + (by_place.get(place) else [])
  prove every record in register.records {
    record.location != :exact(place) or concerned.has(record)
  }

  Dispute { home, strays, problem: difference_at(home, concerned, reasons, register.sections) }
}

fn entry_disputes(listed: [Entry], register: Survey, by_id: Map<Text, Record>) -> List<Dispute> {
  proved require records.is_index_of(by_id, register.records)
  claim reports_changed(listed, register, result.map(dispute => dispute.problem))

  var disputes = List<Dispute>()
  for at, entry in listed {
    invariant reports_changed(listed[..at], register, disputes.map(dispute => dispute.problem))

    home = Home.untraced_list(entry.location)
    burial = entry.burial.value
    is_former = not burial.is_resting()
    strays = strays_among([burial], is_former, home, by_id, register.reburials)
    if strays.is_empty() { continue }

    reasons = strays.map(stray => stray.describe())
    problem = difference_at(home, records_of(strays, by_id), reasons, register.sections)
    disputes.push(Dispute { home, strays, problem })
  }

  disputes
}

fn places_of(disputes: [Dispute]) -> List<Place> {
  claim every place: Place {
    result.has(place) == any dispute in disputes { dispute.home == :grave(place) }
  }

  disputes.filter_map(dispute => if dispute.home is :grave(place) { place } else { none })
}

fn areas_of(disputes: [Dispute]) -> List<Area> { disputes.flat_map(it => it.problem.saved_areas) }

// Each dispute's own problem, and then one for each row that may be one of their strays.
fn problems_of(disputes: [Dispute], register: Survey, exempt: Set<Text>) -> List<Problem> {
  claim every dispute in disputes { result.has(dispute.problem) }

  strays = disputes.flat_map(dispute => dispute.strays)
  disputes.map(dispute => dispute.problem) + look_alikes(register, strays, exempt)
}

fn strays_among(
  burials: [Burial],
  is_former: Bool,
  home: Home,
  by_id: Map<Text, Record>,
  reburials: Map<Text, Reburial>,
) -> List<Stray> {
  proved require every id, record in by_id { record.id == id }
  claim every burial in burials {
    is_borne_out(burial, home, by_id, reburials) or any stray in result { stray.burial == burial }
  }

  claim if is_former and result.is_empty() {
    every burial in burials {
      by_id.get(burial.record) is some(record)
        and (reburials.has(record.id) or record.removed_to is not none)
    }
  }

  var strays = List<Stray>()
  for burial in burials {
    reason = mismatch(burial, is_former, home, by_id.get(burial.record), reburials) else continue
    strays.push(Stray { home, burial, name: Name(burial.name), reason })
  }

  strays
}

fn Stray.describe(self) -> Text { "{@burial.name}, but {@reason}" }

// Returns what the register says against a saved burial, or none if it bears it out.
fn mismatch(
  saved: Burial,
  is_former: Bool,
  home: Home,
  found: read Record?,
  reburials: Map<Text, Reburial>,
) -> Text? {
  claim if result is none {
    found is some(record)
      and if home is :grave(place) { record.place() == place }
      and (record.id != saved.record or adds_to(saved, graves.burial_of(record, reburials)))
      and (not is_former or reburials.has(record.id) or record.removed_to is not none)
  }

  record = found else return "the register has no such record"
  current = graves.burial_of(record, reburials)
  keeps_dates = dates.is_within(current.born, saved.born)
    and dates.is_within(current.died, saved.died)
    and dates.is_within(current.buried, saved.buried)
    and dates.is_within(current.exhumed, saved.exhumed)
  keeps_move = saved.is_resting()
    or (current.reburied_as == saved.reburied_as and current.removed_to == saved.removed_to)

  if not home.admits(record) {
    return "the grave of record {record.id} is {record.grave_label()}"
  }

  if current.name != saved.name { return "record {record.id} is of {current.name}" }
  if not keeps_dates { return "record {record.id} has other dates" }
  if not keeps_move or (is_former and current.is_resting()) {
    return "record {record.id} doesn't have them moved to the same place"
  }

  none
}

// Each stray's own record, and the one that it leads to if the register now has that as someone
// else's reburial. Saving that person's move too would leave the two with one resting place.
fn records_of(strays: [Stray], by_id: Map<Text, Record>) -> List<Record> {
  claim every stray in strays {
    if by_id.get(stray.burial.record) is some(own) { result.has(own) }
  }

  var concerned = List<Record>()
  for stray in strays {
    saved = stray.burial
    if by_id.get(saved.record) is some(own) { concerned.push(own) }
    if saved.reburied_as is some(id) and by_id.get(id) is some(next) {
      if next.reburial_of is some(earlier) and earlier != saved.record { concerned.push(next) }
    }
  }

  concerned
}

// The ids of the records that can't be someone else's typed again. A mark alone isn't enough, since
// it may have been typed again with the rest of the row.
fn saved_namesakes(register: Survey, saved: Map<Place, Grave>, listed: [Entry]) -> Set<Text> {
  var ids = listed.map(entry => entry.id())
  for _, grave in saved { ids.append(grave.record_ids()) }

  Set.of(ids.filter(id => register.namesakes.has(id)))
}

// A stray may be in the register under another id, as when a row was deleted and typed again.
fn look_alikes(register: Survey, strays: [Stray], exempt: Set<Text>) -> List<Problem> {
  if strays.is_empty() { return [] }

  by_name = strays.group_by(stray => stray.name.key)
  register.records.filter_map(record => {
    if exempt.has(record.id) { return none }

    name = Name(record.name)
    similar = try by_name.get(name.key)
    stray =
      try similar.first_where(it => may_be_retyped(it.burial, record) and it.name.is_same_as(name))
    position = stray.home.wording().position
    detail = "the new service already has a {stray.burial.name} {position}, who may be this person"
    problem_at(stray.home, :possible_duplicate, [record], detail, register.sections)
  })
}

fn may_be_retyped(saved: Burial, record: Record) -> Bool {
  lifetime = Lifetime { born: saved.born, died: saved.died, buried: saved.buried }
  saved.record != record.id and lifetime.resembles(people.lifetime(record))
}

// Compares only the burials that rest in both.
fn have_same_order(a: Grave, b: Grave) -> Bool {
  claim result == (shared_ids(a.burials, b.burials) == shared_ids(b.burials, a.burials))

  ids_a = a.burials.map(burial => burial.record)
  ids_b = b.burials.map(burial => burial.record)
  ids_a.filter(id => ids_b.has(id)) == ids_b.filter(id => ids_a.has(id))
}

fn difference_at(home: Home, concerned: [Record], reasons: [Text], sections: Sections) -> Problem {
  claim every record in concerned { result.record_ids.has(record.id) }

  detail = "on the new service, {home.wording().subject} has {reasons.join("; ")}"
  problem_at(home, :differs, concerned, detail, sections)
}

fn problem_at(
  home: Home,
  kind: problems.Kind,
  concerned: [Record],
  detail: Str,
  sections: Sections,
) -> Problem {
  claim every record in concerned { result.record_ids.has(record.id) }

  var problem = Problem(kind, concerned, detail)
  _ = problem.graves.push_unique(home.wording().label)
  problem.saved_areas = home.areas(sections)
  problem
}
