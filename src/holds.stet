// Decides which graves are held back, and which mustn't be shown as having room.
import graph { UnionFind }
import ./places { Area, Place }
import ./problems { Problem, is_named }
import ./records { Record }

pub data Holds {
  ready: List<List<Place>>,  // in groups, each of which has to be saved as a whole
  unresolved: List<Record>,  // those that a problem names: at least one in each held grave
  problems: List<Problem>,   // for the held graves that have no problem of their own
}

// Graves that a reburial joins are held or released together. Otherwise the new service could say
// that someone was moved to a grave that it doesn't have, or show them in both.
pub fn decide(all: [Record], found: [Problem]) -> Holds {
  claim every record in all {
    if is_named(record, found + result.problems) { result.unresolved.has(record) }
  }

  troubled = named_ids(found)
  var ready = List<List<Place>>(), waiting = List<Problem>()
  for group in linked_groups(all) {
    if group.first_where(record => troubled.has(record.id)) is some(cause) {
      waiting.append(waiting_problems(group, cause, troubled))
    } else {
      ready.push(records.by_place(group).keys())
    }
  }

  unresolved_ids = named_ids(found + waiting)
  Holds {
    ready,
    unresolved: all.filter(record => unresolved_ids.has(record.id)),
    problems: waiting,
  }
}

fn named_ids(found: [Problem]) -> Set<Text> {
  claim every problem in found {
    every id in problem.record_ids { result.has(id) }
  }

  Set.of(found.flat_map(problem => problem.record_ids))
}

// Groups the records that share a grave or a person, directly or through others.
fn linked_groups(all: [Record]) -> List<List<Record>> {
  var index_of = Map<Text, Size>()
  for i, record in all { index_of[record.id] = i }

  var links = UnionFind.new(), first_in = Map<Place, Size>()
  for i, record in all {
    if record.place() is some(place) { _ = links.union(i, first_in.get_or_insert(place, i)) }
    if record.reburial_of is some(id) and index_of.get(id) is some(earlier) {
      _ = links.union(i, earlier)
    }
  }

  all.group_by(record => links.find(index_of[record.id])).values()
}

fn waiting_problems(group: [Record], cause: Record, troubled: Set<Text>) -> List<Problem> {
  detail = "reburials join it to record {cause.id} ({cause.grave_label()}), which has a problem"
  records.by_place(group)
    .values()
    .filter(grave => not grave.any(record => troubled.has(record.id)))
    .map(grave => Problem(:linked, grave, detail))
}

spec fn includes(areas: [Area], place: Place) -> Bool {
  any area in areas {
    (area.section is none or area.section == place.section)
      and (area.number is none or area.number == place.number)
  }
}

pub spec fn might_belong(record: Record, place: Place) -> Bool {
  includes(record.moved_within, place) or match record.location {
    :exact(own) => own == place
    :vague(areas) => includes(areas, place)
  }
}

// Every area that an unresolved record might belong to.
pub type Doubts { areas: Set<Area> }

// `disputed` has the saved graves that the register contradicts.
pub fn Doubts.new(unresolved: [Record], disputed: [Place]) -> Doubts {
  claim every place: Place {
    result.cover(place)
      == (disputed.has(place) or any record in unresolved { might_belong(record, place) })
  }

  areas = unresolved.flat_map(record => record.location.areas() + record.moved_within)
  Doubts { areas: Set.of(areas + disputed.map(place => place.area())) }
}

pub fn Doubts.cover(self, place: Place) -> Bool {
  @areas.has(Area {})
    or @areas.has(Area { section: place.section })
    or @areas.has(Area { number: place.number })
    or @areas.has(place.area())
}
