// Finds where the register contradicts what the new service already has. The register may add to a
// saved grave: a burial, a reburial or a fuller date. Anything else could undo what staff have
// entered there, or leave one person in two graves.
import ./dates
import ./graves { Burial, Grave }
import ./people { Lifetime, Reburial }
import ./places { Place }
import ./problems { Problem }
import ./records { Record }
import ./survey { Survey }

pub data Differences { disputed: List<Place>, problems: List<Problem> }

// A saved burial that the register doesn't bear out.
data Stray { place: Place, burial: Burial }

pub fn find(register: Survey, saved: Map<Place, Grave>) -> Differences {
  by_id = Map.of(register.records, record => (record.id, record))
  by_place = records.by_place(register.records)

  var disputed = List<Place>(), found = List<Problem>(), strays = List<Stray>()
  for place, grave in saved {
    var reasons = List<Text>(), concerned = List<Record>()
    for burial in grave.burials + grave.former_burials {
      record = by_id.get(burial.record)
      reason = mismatch(burial, place, record, register.reburials) else continue
      reasons.push("{burial.name}, but {reason}")
      strays.push(Stray { place, burial })
      if record is some(own) { concerned.push(own) }
      if reassigned(burial, by_id) is some(next) { concerned.push(next) }
    }

    if register.graves.get(place) is some(rebuilt) and not have_same_order(grave, rebuilt) {
      reasons.push("its burials in another depth order")
    }

    if reasons.is_empty() { continue }
    concerned.extend(by_place.get(place) else [])
    detail = "on the new service, {place.label()} has {reasons.join("; ")}"
    found.push(problem_at(place, :differs, concerned, detail))
    disputed.push(place)
  }

  Differences { disputed, problems: found + look_alikes(register.records, strays) }
}

// Returns what the register says against a saved burial, or none if it bears it out.
fn mismatch(
  saved: Burial,
  place: Place,
  found: read Record?,
  reburials: Map<Text, Reburial>,
) -> Text? {
  record = found else return "the register has no such record"
  current = graves.burial_of(record, reburials)
  keeps_dates = dates.is_within(current.born, saved.born)
    and dates.is_within(current.died, saved.died)
    and dates.is_within(current.buried, saved.buried)
    and dates.is_within(current.exhumed, saved.exhumed)
  keeps_move = saved.is_resting()
    or (current.reburied_as == saved.reburied_as and current.removed_to == saved.removed_to)

  if record.place() != place {
    return "the grave of record {record.id} is {record.grave_label()}"
  }

  if current.name != saved.name { return "record {record.id} is of {current.name}" }
  if not keeps_dates { return "record {record.id} has other dates" }
  if not keeps_move {
    return "record {record.id} doesn't have them moved to the same place"
  }

  none
}

// The record that a saved burial leads to, if the register now has it as someone else's reburial.
// Saving that person's move too would leave the two of them with one resting place.
fn reassigned(saved: Burial, by_id: Map<Text, Record>) -> Record? {
  next = try by_id.get(try saved.reburied_as)
  if next.reburial_of is some(id) and id != saved.record { next } else { none }
}

// A stray may be in the register under another id, as when a row was deleted and typed again.
fn look_alikes(all: [Record], strays: [Stray]) -> List<Problem> {
  by_name = strays.group_by(stray => people.name_key(stray.burial.name))
  all.filter_map(record => {
    same_name = try by_name.get(people.name_key(record.name))
    stray = try same_name.first_where(it => may_be_retyped(it.burial, record))
    detail = "the new service already has a {stray.burial.name} in {stray.place.label()}, "
      + "who may be this person"
    problem_at(stray.place, :possible_duplicate, [record], detail)
  })
}

fn may_be_retyped(saved: Burial, record: Record) -> Bool {
  lifetime = Lifetime { born: saved.born, died: saved.died, buried: saved.buried }
  saved.record != record.id and lifetime.resembles(people.lifetime(record))
}

// Compares only the burials that rest in both.
fn have_same_order(a: Grave, b: Grave) -> Bool {
  ids_a = a.burials.map(burial => burial.record)
  ids_b = b.burials.map(burial => burial.record)
  ids_a.filter(id => ids_b.has(id)) == ids_b.filter(id => ids_a.has(id))
}

fn problem_at(place: Place, kind: problems.Kind, concerned: [Record], detail: Str) -> Problem {
  var problem = Problem(kind, concerned, detail)
  _ = problem.graves.push_unique(place.label())
  problem
}
