// Decides which graves are held back, and which mustn't be shown as having room.
part proofs/holds_lemmas

import graph { UnionFind }
import ./places { Area, Place }
import ./problems { Problem, has_problem, is_named }
import ./records { Record }

// The graves and untraced burials of one group. A group is always a list of records: all of those
// that share a grave or a person, directly or through others.
pub data Linked { places: List<Place>, untraced: List<Record> }

pub data Holds {
  ready: List<Linked>,  // each has to be saved as a whole
  unresolved: List<Record>,  // those that a problem names: at least one in each held grave
  problems: List<Problem>,  // for the held graves and untraced burials with no problem of their own
}

// Whether the two share a grave, or one is the reburial of the other.
pub spec fn are_joined(a: Record, b: Record) -> Bool {
  (a.location is :exact(_) and a.location == b.location)
    or a.reburial_of == b.id
    or b.reburial_of == a.id
}

pub spec fn lies_in(record: Record, linked: Linked) -> Bool {
  if record.location is :exact(place) {
    linked.places.has(place)
  } else {
    linked.untraced.has(record)
  }
}

// None of its records has a problem, and its reburials join it to nothing else.
pub spec fn is_ready(linked: Linked, all: [Record], found: [Problem]) -> Bool {
  opaque
  every place in linked.places {
    any record in all { record.location == :exact(place) }
  }
    and every record in linked.untraced { all.has(record) and record.location is :vague(_) }
    and every record in all {
      if lies_in(record, linked) { not is_named(record, found) }
    }
    and every a in all {
      every b in all {
        if lies_in(a, linked) and are_joined(a, b) { lies_in(b, linked) }
      }
    }
}

// Graves that a reburial joins are held or released together. Otherwise the new service could say
// that someone was moved to a grave that it doesn't have, or show them in both.
pub fn decide(all: [Record], found: [Problem]) -> Holds {
  proved require all.all_distinct(record => record.id)

  claim every record in all {
    if is_named(record, found + result.problems) { result.unresolved.has(record) }
  }

  claim every linked in result.ready { is_ready(linked, all, found + result.problems) }

  // Each grave is either ready or reported, and so is each record that has none.
  claim every record in all {
    if record.location is :exact(place) {
      has_problem(place, all, found + result.problems)
        or any linked in result.ready { linked.places.has(place) }
    } else {
      is_named(record, found + result.problems)
        or any linked in result.ready { linked.untraced.has(record) }
    }
  }

  troubled = named_ids(found)
  groups = groups_of(all)
  var knock_on = List<Problem>()
  for at, group in groups {
    invariant names_only_held(knock_on, groups, found)
    invariant every done in groups[..at] {
      is_sound(done, found) or is_reported(done, troubled, knock_on)
    }

    knock_on.append(knock_on_problems(group, troubled))
  }

  sound = groups.filter(group => not group.any(record => troubled.has(record.id)))
  ready = sound.map(group => linked_of(group))

  prove every group in groups {
    is_sound(group, found) == not group.any(record => troubled.has(record.id))
  }

  prove names_only_held(knock_on, groups, found)
  prove every i in 0..ready.size { is_ready(ready[i], all, found + knock_on) } by {
    prove groups.has(sound[i]) and is_sound(sound[i], found) and is_closed(sound[i], all)
    sound_group_stays_sound(sound[i], groups, all, found, knock_on)
    sound_group_is_ready(ready[i], sound[i], all, found + knock_on)
  }

  prove every group in groups { is_accounted_for(group, ready, all, found + knock_on) } by {
    prove if is_sound(group, found) {
      sound.has(group) and any linked in ready { are_places_of(linked, group) }
    }

    prove is_closed(group, all)
    prove is_sound(group, found) or is_reported(group, troubled, knock_on)
    cases is_sound(group, found)
  }

  unresolved_ids = named_ids(found + knock_on)
  Holds {
    ready,
    unresolved: all.filter(record => unresolved_ids.has(record.id)),
    problems: knock_on,
  }
}

fn linked_of(group: [Record]) -> Linked {
  claim are_places_of(result, group)

  Linked {
    places: records.by_place(group).keys(),
    untraced: group.filter(record => record.location is :vague(_)),
  }
}

fn named_ids(found: [Problem]) -> Set<Text> {
  claim every record: Record { result.has(record.id) == is_named(record, found) }

  Set.of(found.flat_map(problem => problem.record_ids))
}

pub fn groups_of(all: [Record]) -> List<List<Record>> {
  proved require all.all_distinct(record => record.id)
  claim are_groups_of(result, all)

  index_of = indexes_by_id(all)
  labels = link_labels(all, index_of)
  all.group_by(record => labels[index_of[record.id]]).values()
}

fn indexes_by_id(all: [Record]) -> Map<Text, Size> {
  proved require all.all_distinct(record => record.id)
  claim every i in 0..all.size { result.get(all[i].id) == i }

  var index_of = Map<Text, Size>()
  for i, record in all { index_of[record.id] = i }
  index_of
}

fn link_labels(all: [Record], index_of: Map<Text, Size>) -> List<Size> {
  proved require every i in 0..all.size { index_of.get(all[i].id) == i }
  claim result.size == all.size
  claim every i in 0..all.size {
    every j in 0..all.size { not are_joined(all[i], all[j]) or result[i] == result[j] }
  }

  var links = UnionFind.new(), first_in = Map<Place, Size>()
  for i, record in all {
    invariant every j in 0..i {
      if all[j].location is :exact(place) {
        first_in.get(place) is some(first)
          and links.smallest_in_set(j) == links.smallest_in_set(first)
      }
    }

    invariant every j in 0..i {
      if all[j].reburial_of is some(id) and index_of.get(id) is some(earlier) {
        links.smallest_in_set(j) == links.smallest_in_set(earlier)
      }
    }

    if record.place() is some(place) { _ = links.union(i, first_in.get_or_insert(place, i)) }
    if record.reburial_of is some(id) and index_of.get(id) is some(earlier) {
      _ = links.union(i, earlier)
    }
  }

  links.labels(all.size)
}

// If a group is held back, returns a problem for each of its graves and untraced burials that has
// none of its own.
fn knock_on_problems(group: [Record], troubled: Set<Text>) -> List<Problem> {
  claim every problem in result {
    every id in problem.record_ids {
      any record in group { record.id == id }
    }
  }

  claim if not group.any(record => troubled.has(record.id)) { result.is_empty() }
  claim if group.any(record => troubled.has(record.id)) { is_reported(group, troubled, result) }

  cause = group.first_where(record => troubled.has(record.id)) else return []
  detail = "reburials join it to record {cause.id} ({cause.grave_label()}), which has a problem"
  var parts = records.by_place(group).values()
  for record in group {
    if record.location is :vague(_) { parts.push([record]) }
  }

  prove every record in group {
    any members in parts {
      members.has(record) and every other in members {
        other == record or (record.location is :exact(_) and other.location == record.location)
      }
    }
  } by {
    if record.location is :exact(place) {
      prove records.by_place(group).get(place) is some(members)
        and parts.has(members)
        and members.has(record)
    }
  }

  prove every members in parts {
    every record in members { group.has(record) }
  }

  parts
    .filter(members => not members.any(record => troubled.has(record.id)))
    .map(members => Problem(:linked, members, detail))
}

pub spec fn includes(areas: [Area], place: Place) -> Bool {
  any area in areas {
    (area.section is none or area.section == place.section)
      and (area.number is none or area.number == place.number)
  }
}

pub spec fn might_belong(record: Record, place: Place) -> Bool {
  includes(record.moved_within, place) or match record.location {
    :exact(own) => own == place
    :vague(areas) => includes(areas, place)
  }
}

// Every area whose room is withheld, such as those that an unresolved record might belong to.
pub type Doubts { areas: Set<Area> }

// `disputed` has the saved graves that the register contradicts.
pub fn Doubts.new(unresolved: [Record], disputed: [Place]) -> Doubts {
  claim every place: Place {
    result.cover(place)
      == (disputed.has(place) or any record in unresolved { might_belong(record, place) })
  }

  areas = unresolved.flat_map(record => record.location.areas() + record.moved_within)
  Doubts { areas: Set.of(areas + disputed.map(place => place.area())) }
}

pub fn Doubts.add(edit self, areas: [Area]) {
  claim every place: Place {
    @cover(place) == ((old self).cover(place) or includes(areas, place))
  }

  @areas.extend(areas)
}

pub fn Doubts.cover(self, place: Place) -> Bool {
  @areas.has(Area {})
    or @areas.has(Area { section: place.section })
    or @areas.has(Area { number: place.number })
    or @areas.has(place.area())
}
