// Follows each person from burial to reburial, to their one resting place.
part proofs/people_lemmas

import ./dates { Date }
import ./names { Name }
import ./problems { Problem, is_named }
import ./records { Record }

// A person's next burial.
pub data Reburial { id: Text, buried: Date }

pub data People {
  reburials: Map<Text, Reburial>,  // by the id of the burial before it
  namesakes: Set<Text>,            // the ids of all the records of each person who's marked as one
  problems: List<Problem>,
  histories: ProofOnly<List<List<Record>>>,  // each person's records, from first burial to last
}

// Each record is reburied as the next, and the last one isn't reburied.
pub spec fn is_chain(history: [Record], all: [Record], reburials: Map<Text, Reburial>) -> Bool {
  history.size > 0
    and every record in history { all.has(record) }
    and every i in 1..history.size {
      history[i].reburial_of == history[i - 1].id
        and reburials.get(history[i - 1].id)?.id == history[i].id
    }
    and not reburials.has(history[history.size - 1].id)
}

// Only the last burial may be a removal, and if it was exhumed, it is one.
spec fn has_one_end(history: [Record]) -> Bool {
  every i in 0..history.size { fits_step(history, i) }
}

spec fn fits_step(history: [Record], i: Int) -> Bool {
  history.get(i) is some(record)
    and if i + 1 < history.size {
      record.removed_to is none
    } else {
      record.exhumed == "" or record.removed_to is not none
    }
}

spec fn could_be_one_person(a: Record, b: Record) -> Bool {
  Name(a.name).is_same_as(Name(b.name))
    and dates.overlap(a.born, b.born)
    and dates.overlap(a.died, b.died)
}

spec fn is_of_one_person(history: [Record]) -> Bool {
  opaque
  every j in 0..history.size {
    every i in 0..j { could_be_one_person(history[i], history[j]) }
  }
}

// Whether a chain of burials is one person's, starts with a first burial, and ends in one place.
pub spec fn is_whole(history: [Record]) -> Bool {
  history.size > 0
    and history[0].reburial_of is none
    and is_of_one_person(history)
    and has_one_end(history)
}

spec fn are_alike(a: Record, b: Record) -> Bool {
  could_be_one_person(a, b)
    and ((a.born != "" and b.born != "")
      or (a.died != "" and b.died != "")
      or dates.overlap(a.buried, b.buried))
}

// Whether two histories have records that look alike, and staff haven't marked both as namesakes.
pub spec fn may_be_one_person(one: [Record], other: [Record]) -> Bool {
  opaque
  not (one.any(record => record.is_namesake) and other.any(record => record.is_namesake))
    and any a in one {
      any b in other { are_alike(a, b) }
    }
}

pub spec fn reports_duplicates(histories: [List<Record>], found: [Problem]) -> Bool {
  every one in histories {
    is_troubled(one, found)
      or every other in histories { other == one or not may_be_one_person(one, other) }
  }
}

pub spec fn is_troubled(history: [Record], found: [Problem]) -> Bool {
  any record in history { is_named(record, found) }
}

// Apart from what the problems name, each record is in a whole history, and no history forks.
pub spec fn are_followed(
  all: [Record],
  histories: [List<Record>],
  reburials: Map<Text, Reburial>,
  found: [Problem],
) -> Bool {
  opaque
  every record in all { is_named(record, found) or is_in_any(record, histories) }
    and every record in all { is_named(record, found) or is_linked(record, reburials) }
    and every history in histories {
      is_chain(history, all, reburials) and (is_troubled(history, found) or is_whole(history))
    }
    and reports_duplicates(histories, found)
}

pub spec fn is_linked(record: Record, reburials: Map<Text, Reburial>) -> Bool {
  if record.reburial_of is some(id) { reburials.get(id)?.id == record.id } else { true }
}

pub fn follow(all: [Record]) -> People {
  proved require all.all_distinct(record => record.id)
  claim are_followed(all, result.histories, result.reburials, result.problems)

  by_id = records.by_id(all)
  var found = List<Problem>()
  reburials = link_reburials(all, by_id, edit found)
  (histories, circles) = trace_histories(all, by_id, reburials)
  for at, circle in circles {
    invariant every done in circles[..at] {
      every record in done { is_named(record, found) }
    }

    found.push(Problem(:broken_reburial, circle, "the reburials of {circle[0].name} form a circle"))
  }

  for history in histories {
    invariant every record in all { is_named(record, found) or is_linked(record, reburials) }
    invariant every record in all { is_named(record, found) or is_in_any(record, histories) }

    // The order of the dates means nothing if they're the dates of two people.
    if (identity_problem(history) else date_problem(history)) is some(problem) {
      found.push(problem)
    }

    found.append(destination_problems(history))
  }

  prove every history in histories { is_troubled(history, found) or is_whole(history) }
  spec traced = histories
  everyone = histories + circles
  found.append(duplicate_problems(everyone))
  People {
    reburials,
    namesakes: namesake_ids(everyone),
    problems: found,
    histories: proof_only(traced),
  }
}

// A mark on any of a person's records counts for all of them.
fn is_marked(history: [Record]) -> Bool { history.any(record => record.is_namesake) }

fn namesake_ids(histories: [List<Record>]) -> Set<Text> {
  var ids = Set<Text>()
  for history in histories {
    if is_marked(history) { ids.extend(history.map(record => record.id)) }
  }

  ids
}

fn link_reburials(
  all: [Record],
  by_id: Map<Text, Record>,
  edit found: List<Problem>,
) -> Map<Text, Reburial> {
  proved require records.is_index_of(by_id, all)
  claim are_links(result, by_id)
  claim every record in all { is_named(record, found) or is_linked(record, result) }

  var reburials = Map<Text, Reburial>()
  for record in all {
    earlier_id = record.reburial_of else continue
    earlier = by_id.get(earlier_id) else {
      detail = "{record.name} is a reburial of record {earlier_id}, which isn't in the register"
      found.push(Problem(:broken_reburial, [record], detail))
      continue
    }

    if reburials.get(earlier_id) is some(rival) {
      detail = "records {rival.id} and {record.id} are both the reburial of {earlier.name}"
      found.push(Problem(:two_resting_places, [earlier, by_id[rival.id], record], detail))
    } else {
      reburials[earlier_id] = Reburial { id: record.id, buried: record.buried }
    }
  }

  reburials
}

// Returns each person's records, from their first burial to their last, and then any circles.
fn trace_histories(
  all: [Record],
  by_id: Map<Text, Record>,
  reburials: Map<Text, Reburial>,
) -> (List<List<Record>>, List<List<Record>>) {
  proved require all.all_distinct(record => record.id)
  proved require records.is_index_of(by_id, all), are_links(reburials, by_id)
  claim every history in result.0 { is_traced(history, all, reburials) }
  claim every record in all { is_in_any(record, result.0) or is_in_any(record, result.1) }

  later_ids = Set.of(reburials.values().map(reburial => reburial.id))
  var histories = List<List<Record>>(), traced = Set<Text>()
  prove every id: Text { later_ids.has(id) == is_later(id, reburials) }
  for at, record in all {
    invariant is_traced_in_order(traced, reburials)
    invariant every history in histories { is_traced(history, all, reburials) }
    invariant every it in all { not traced.has(it.id) or is_in_any(it, histories) }
    invariant every i in at..all.size { not traced.has(all[i].id) or later_ids.has(all[i].id) }

    if not later_ids.has(record.id) { histories.push(trace(record, by_id, reburials, edit traced)) }
  }

  // Any record that's left has no first burial.
  var circles = List<List<Record>>()
  for at, record in all {
    invariant every it in all {
      not traced.has(it.id) or is_in_any(it, histories) or is_in_any(it, circles)
    }

    invariant every done in all[..at] { traced.has(done.id) }

    if not traced.has(record.id) { circles.push(trace(record, by_id, reburials, edit traced)) }
  }

  (histories, circles)
}

fn trace(
  first: Record,
  by_id: Map<Text, Record>,
  reburials: Map<Text, Reburial>,
  edit traced: Set<Text>,
) -> List<Record> {
  proved require not traced.has(first.id), are_links(reburials, by_id)
  proved require every id, record in by_id { record.id == id }
  claim result.size > 0 and result[0].id == first.id
  claim every record in result { by_id.get(record.id) == record }
  claim every i in 1..result.size { reburials.get(result[i - 1].id)?.id == result[i].id }
  claim every id: Text {
    traced.has(id) == ((old traced).has(id) or has_id(result, id))
  }

  // From a first burial, it can't run into a record that's been traced.
  claim if is_traced_in_order(old traced, reburials) and not is_later(first.id, reburials) {
    is_traced_in_order(traced, reburials) and not reburials.has(result[result.size - 1].id)
  }

  spec is_from_start = is_traced_in_order(traced, reburials) and not is_later(first.id, reburials)
  var history = List<Record>(), id = first.id
  while traced.add(id) {
    invariant if history.last() is some(last) {
      history[0].id == first.id and reburials.get(last.id)?.id == id
    } else {
      id == first.id
    }

    invariant every i in 1..history.size { reburials.get(history[i - 1].id)?.id == history[i].id }

    invariant if is_from_start {
      is_traced_in_order(traced, reburials)
        and not traced.has(id)
        and every earlier, next in reburials { next.id != id or traced.has(earlier) }
    }

    history.push(by_id[id])
    id = reburials.get(id)?.id else break
  }

  history
}

// A mistyped link would join two people, and lose the resting place of the first.
fn identity_problem(history: [Record]) -> Problem? {
  claim if result is some(problem) {
    is_troubled(history, [problem])
  } else {
    is_of_one_person(history)
  }

  for i, later in history {
    for earlier in history[..i] {
      is_same_person = Name(earlier.name).is_same_as(Name(later.name))
        and dates.overlap(earlier.born, later.born)
        and dates.overlap(earlier.died, later.died)
      if not is_same_person {
        detail = "{describe(later)} is entered as a reburial of {describe(earlier)}"
        return Problem(:broken_reburial, [earlier, later], detail)
      }
    }
  }

  none
}

fn describe(record: Record) -> Text {
  born = if record.born == "" { "" } else { ", born {record.born}" }
  died = if record.died == "" { "" } else { ", died {record.died}" }
  "{record.name} (record {record.id}{born}{died})"
}

data Event { verb: Text, date: Date }

fn date_problem(history: [Record]) -> Problem? {
  var events = history.map(record => Event { verb: "born", date: record.born })
  events.append(history.map(record => Event { verb: "died", date: record.died }))
  for record in history {
    events.push(Event { verb: "buried", date: record.buried })
    events.push(Event { verb: "exhumed", date: record.exhumed })
  }

  for i, event in events {
    earlier =
      events[..i].first_where(other => dates.is_before(event.date, other.date)) else continue
    detail = "{history[0].name}: {event.verb} {event.date} is before {earlier.verb} {earlier.date}"
    return Problem(:dates_out_of_order, history, detail)
  }

  none
}

fn destination_problems(history: [Record]) -> List<Problem> {
  claim is_troubled(history, result) or has_one_end(history)

  var found = List<Problem>()
  for i, record in history {
    if history.get(i + 1) is some(next) {
      elsewhere = record.removed_to else continue
      detail = "{record.name} was removed to {elsewhere}, but also reburied as record {next.id}"
      found.push(Problem(:two_resting_places, [record, next], detail))
    } else if record.exhumed != "" and record.removed_to is none {
      detail = "{record.name} was exhumed in {record.exhumed}, and no record says where to"
      found.push(Problem(:no_resting_place, [record], detail))
    }
  }

  found
}

// What a burial says about whose it is, besides the name.
pub data Lifetime { born: Date, died: Date, buried: Date }

pub fn lifetime(record: Record) -> Lifetime {
  Lifetime { born: record.born, died: record.died, buried: record.buried }
}

// Whether two burials under one name look like the same person's. The burial dates only count where
// there's nothing better to compare, since one of the two may be a reburial that wasn't linked.
pub fn Lifetime.resembles(self, other: Lifetime) -> Bool {
  if not dates.overlap(@born, other.born) or not dates.overlap(@died, other.died) { return false }

  (@born != "" and other.born != "")
    or (@died != "" and other.died != "")
    or dates.overlap(@buried, other.buried)
}

// One record of the person at this index of the histories.
data Mention { person: Size, step: Size, name: Name, lifetime: Lifetime, is_marked: Bool }

// Two people have to be told apart by their dates, or else both be marked as namesakes. A mark on
// just one isn't enough, or it would also excuse a duplicate that's entered later.
fn duplicate_problems(histories: [List<Record>]) -> List<Problem> {
  claim reports_duplicates(histories, result)

  by_name = mentions_by_name(histories)
  var found = List<Problem>(), reported = Set<Size>()
  for _, mentions in by_name {
    invariant every person in reported {
      person < histories.size and is_troubled(histories[person], found)
    }

    invariant every key, done in by_name { _rest.has(key) or are_reported(done, done, reported) }

    spec before = reported
    for at, one in mentions {
      invariant every person in reported {
        person < histories.size and is_troubled(histories[person], found)
      }

      invariant every person in before { reported.has(person) }
      invariant are_reported(mentions[..at], mentions, reported)

      if reported.has(one.person) { continue }
      other = mentions.first_where(other => may_be_duplicates(one, other)) else continue
      reported.extend([one.person, other.person])
      pair = [histories[one.person][one.step], histories[other.person][other.step]]
      detail = "{describe(pair[0])} and {describe(pair[1])} may be one person: remove one record, "
        + "link them as a reburial, or mark both as namesakes"
      found.push(Problem(:possible_duplicate, pair, detail))
    }
  }

  proof all_duplicates_are_reported(histories, by_name, reported, found)
  found
}

fn mentions_by_name(histories: [List<Record>]) -> Map<List<u8>, List<Mention>> {
  claim every person, history in histories { are_mentioned(history, history.size, person, result) }

  var by_name = Map<List<u8>, List<Mention>>()
  for person, history in histories {
    invariant every p in 0..person { are_mentioned(histories[p], histories[p].size, p, by_name) }

    marked = is_marked(history)
    for step, record in history {
      invariant every p in 0..person { are_mentioned(histories[p], histories[p].size, p, by_name) }
      invariant are_mentioned(history, step, person, by_name)

      name = Name(record.name)
      mention = Mention { person, step, name, lifetime: lifetime(record), is_marked: marked }
      by_name.get_or_insert(name.key, []).push(mention)
    }
  }

  by_name
}

fn may_be_duplicates(a: Mention, b: Mention) -> Bool {
  a.person != b.person
    and not (a.is_marked and b.is_marked)
    and a.lifetime.resembles(b.lifetime)
    and a.name.is_same_as(b.name)
}
