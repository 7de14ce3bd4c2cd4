// Follows each person from burial to reburial, to their one resting place.
import unicode
import ./dates { Date }
import ./problems { Problem }
import ./records { Record }

// A person's next burial.
pub data Reburial { id: Text, buried: Date }

pub data People {
  reburials: Map<Text, Reburial>,  // by the id of the burial before it
  problems: List<Problem>,
}

// No two records may have the same id.
pub fn follow(records: [Record]) -> People {
  by_id = Map.of(records, record => (record.id, record))
  var found = List<Problem>()
  reburials = link_reburials(records, by_id, edit found)
  (histories, circles) = trace_histories(records, by_id, reburials)
  for circle in circles {
    found.push(Problem(:broken_reburial, circle, "the reburials of {circle[0].name} form a circle"))
  }

  for history in histories {
    // The order of the dates means nothing if they're the dates of two people.
    if (identity_problem(history) else date_problem(history)) is some(problem) {
      found.push(problem)
    }

    found.append(destination_problems(history))
  }

  found.append(duplicate_problems(histories + circles))
  People { reburials, problems: found }
}

fn link_reburials(
  records: [Record],
  by_id: Map<Text, Record>,
  edit found: List<Problem>,
) -> Map<Text, Reburial> {
  var reburials = Map<Text, Reburial>()
  for record in records {
    earlier_id = record.reburial_of else continue
    earlier = by_id.get(earlier_id) else {
      detail = "{record.name} is a reburial of record {earlier_id}, which isn't in the register"
      found.push(Problem(:broken_reburial, [record], detail))
      continue
    }

    if reburials.get(earlier_id) is some(rival) {
      detail = "records {rival.id} and {record.id} are both the reburial of {earlier.name}"
      found.push(Problem(:two_resting_places, [earlier, by_id[rival.id], record], detail))
    } else {
      reburials[earlier_id] = Reburial { id: record.id, buried: record.buried }
    }
  }

  reburials
}

// Returns each person's records, from their first burial to their last, and then any circles.
fn trace_histories(
  records: [Record],
  by_id: Map<Text, Record>,
  reburials: Map<Text, Reburial>,
) -> (List<List<Record>>, List<List<Record>>) {
  later_ids = Set.of(reburials.values().map(reburial => reburial.id))
  var histories = List<List<Record>>(), traced = Set<Text>()
  for record in records {
    if not later_ids.has(record.id) { histories.push(trace(record, by_id, reburials, edit traced)) }
  }

  // Any record that's left has no first burial.
  var circles = List<List<Record>>()
  for record in records {
    if not traced.has(record.id) { circles.push(trace(record, by_id, reburials, edit traced)) }
  }

  (histories, circles)
}

fn trace(
  first: Record,
  by_id: Map<Text, Record>,
  reburials: Map<Text, Reburial>,
  edit traced: Set<Text>,
) -> List<Record> {
  var history = List<Record>(), id = first.id
  while traced.add(id) {
    history.push(by_id[id])
    id = reburials.get(id)?.id else break
  }

  history
}

// The same for "SMITH, John" and "John Smith". It's only compared, and never saved or shown.
pub fn name_key(name: Str) -> Text {
  var letters = ""
  for c in unicode.name_key(name).chars {
    if c is '\'' | '’' { continue }
    letters.push_char(if unicode.is_punctuation_or_symbol(c) { ' ' } else { c })
  }

  unicode.words(letters).sorted().join(" ")
}

// A mistyped link would join two people, and lose the resting place of the first.
fn identity_problem(history: [Record]) -> Problem? {
  for i, later in history {
    for earlier in history[..i] {
      is_same_person = name_key(earlier.name) == name_key(later.name)
        and dates.overlap(earlier.born, later.born)
        and dates.overlap(earlier.died, later.died)
      if not is_same_person {
        detail = "{describe(later)} is entered as a reburial of {describe(earlier)}"
        return Problem(:broken_reburial, [earlier, later], detail)
      }
    }
  }

  none
}

fn describe(record: Record) -> Text {
  born = if record.born == "" { "" } else { ", born {record.born}" }
  died = if record.died == "" { "" } else { ", died {record.died}" }
  "{record.name} (record {record.id}{born}{died})"
}

data Event { verb: Text, date: Date }

fn date_problem(history: [Record]) -> Problem? {
  var events = history.map(record => Event { verb: "born", date: record.born })
  events.append(history.map(record => Event { verb: "died", date: record.died }))
  for record in history {
    events.push(Event { verb: "buried", date: record.buried })
    events.push(Event { verb: "exhumed", date: record.exhumed })
  }

  for i, event in events {
    earlier =
      events[..i].first_where(other => dates.is_before(event.date, other.date)) else continue
    detail = "{history[0].name}: {event.verb} {event.date} is before {earlier.verb} {earlier.date}"
    return Problem(:dates_out_of_order, history, detail)
  }

  none
}

fn destination_problems(history: [Record]) -> List<Problem> {
  var found = List<Problem>()
  for i, record in history {
    if history.get(i + 1) is some(next) {
      elsewhere = record.removed_to else continue
      detail = "{record.name} was removed to {elsewhere}, but also reburied as record {next.id}"
      found.push(Problem(:two_resting_places, [record, next], detail))
    } else if record.exhumed != "" and record.removed_to is none {
      detail = "{record.name} was exhumed in {record.exhumed}, and no record says where to"
      found.push(Problem(:no_resting_place, [record], detail))
    }
  }

  found
}

// What a burial says about whose it is, besides the name.
pub data Lifetime { born: Date, died: Date, buried: Date }

pub fn lifetime(record: Record) -> Lifetime {
  Lifetime { born: record.born, died: record.died, buried: record.buried }
}

// Whether two burials under one name look like the same person's. The burial dates only count where
// there's nothing better to compare, since one of the two may be a reburial that wasn't linked.
pub fn Lifetime.resembles(self, other: Lifetime) -> Bool {
  if not dates.overlap(@born, other.born) or not dates.overlap(@died, other.died) { return false }

  (@born != "" and other.born != "")
    or (@died != "" and other.died != "")
    or dates.overlap(@buried, other.buried)
}

// One record of the person at this index of the histories.
data Mention { person: Size, step: Size, lifetime: Lifetime, is_checked: Bool }

// Two people have to be told apart by their dates, or else both be marked as namesakes. A mark on
// just one isn't enough, or it would also excuse a duplicate that's entered later.
fn duplicate_problems(histories: [List<Record>]) -> List<Problem> {
  var by_name = Map<Text, List<Mention>>()
  for person, history in histories {
    is_checked = history.any(record => record.is_namesake)
    for step, record in history {
      mention = Mention { person, step, lifetime: lifetime(record), is_checked }
      by_name.get_or_insert(name_key(record.name), []).push(mention)
    }
  }

  var found = List<Problem>(), reported = Set<Size>()
  for _, mentions in by_name {
    for one in mentions {
      if reported.has(one.person) { continue }
      other = mentions.first_where(other => may_be_duplicates(one, other)) else continue
      reported.extend([one.person, other.person])
      pair = [histories[one.person][one.step], histories[other.person][other.step]]
      detail = "{describe(pair[0])} and {describe(pair[1])} may be one person: remove one record, "
        + "link them as a reburial, or mark both as namesakes"
      found.push(Problem(:possible_duplicate, pair, detail))
    }
  }

  found
}

fn may_be_duplicates(a: Mention, b: Mention) -> Bool {
  a.person != b.person and not (a.is_checked and b.is_checked) and a.lifetime.resembles(b.lifetime)
}
