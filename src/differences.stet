// Finds where the register contradicts what the new service already has. The register may add to a
// saved grave: a burial, a reburial or a fuller date. Anything else could undo what staff have
// entered there, or leave one person in two graves.
import ./dates
import ./graves { Burial, Grave }
import ./people { Lifetime }
import ./places { Place }
import ./problems { Problem }
import ./records { Record }
import ./survey { Survey }

pub data Differences { disputed: List<Place>, problems: List<Problem> }

pub fn find(register: Survey, saved: Map<Place, Grave>) -> Differences {
  by_id = Map.of(register.records, record => (record.id, record))
  by_place = records.by_place(register.records)
  by_name = register.records.group_by(record => people.name_key(record.name))

  var differences = Differences { disputed: [], problems: [] }
  for place, grave in saved {
    occupants = by_place.get(place) else []
    var found = List<Problem>()
    for burial in grave.burials + grave.former_burials {
      record = by_id.get(burial.record)
      reason = mismatch(burial, place, record, register.reburials) else continue
      detail = "the new service has {burial.name} in {place.label()}, but {reason}"
      concerned = if record is some(own) { occupants + [own] } else { copy occupants }
      found.push(problem_at(place, :differs, concerned, detail))
      found.append(look_alikes(burial, place, by_name.get(people.name_key(burial.name)) else []))
    }

    if register.graves.get(place) is some(rebuilt) and not have_same_order(grave, rebuilt) {
      detail = "the new service has these burials in another depth order"
      found.push(problem_at(place, :differs, occupants, detail))
    }

    if not found.is_empty() { differences.disputed.push(place) }
    differences.problems.append(found)
  }

  differences
}

// Returns what the register says against a saved burial, or none if it bears it out.
fn mismatch(saved: Burial, place: Place, found: read Record?, reburials: Map<Text, Text>) -> Text? {
  record = found else return "the register has no such record"
  current = graves.burial_of(record, reburials)
  keeps_dates = dates.is_within(current.born, saved.born)
    and dates.is_within(current.died, saved.died)
    and dates.is_within(current.buried, saved.buried)
    and dates.is_within(current.exhumed, saved.exhumed)
  keeps_move = saved.is_resting()
    or (current.reburied_as == saved.reburied_as and current.removed_to == saved.removed_to)

  if record.place() != place {
    return "the grave of record {record.id} is {record.grave_label()}"
  }

  if current.name != saved.name { return "record {record.id} is of {current.name}" }
  if not keeps_dates { return "record {record.id} has other dates" }
  if not keeps_move {
    return "record {record.id} doesn't have them moved to the same place"
  }

  none
}

// A burial that the register doesn't bear out may be there under another id, as when a row was
// deleted and typed again.
fn look_alikes(stray: Burial, place: Place, same_name: [Record]) -> List<Problem> {
  lifetime = Lifetime { born: stray.born, died: stray.died, buried: stray.buried }
  detail = "the new service already has a {stray.name} in {place.label()}, who may be this person"
  same_name
    .filter(it => it.id != stray.record and lifetime.resembles(people.lifetime(it)))
    .map(record => problem_at(place, :possible_duplicate, [record], detail))
}

// Compares only the burials that rest in both.
fn have_same_order(a: Grave, b: Grave) -> Bool {
  ids_a = a.burials.map(burial => burial.record)
  ids_b = b.burials.map(burial => burial.record)
  ids_a.filter(id => ids_b.has(id)) == ids_b.filter(id => ids_a.has(id))
}

fn problem_at(place: Place, kind: problems.Kind, concerned: [Record], detail: Str) -> Problem {
  var problem = Problem(kind, concerned, detail)
  _ = problem.graves.push_unique(place.label())
  problem
}
