// A slow, plain model of which graves a run holds back, written from NOTES.md and README.md. It
// calls none of the program's logic, and knows only the locations and removals in rules.tests.
import ./findings { Finding }
import ./graves { Burial, Grave }
import ./records { Row }
import ./rules { has_chosen, is_earlier, number, span }
import ./untraced { Entry }

// The graves that are ready, by label, the untraced rows that are, and the graves in doubt.
pub data Verdict { ready: Map<Text, Contents>, untraced: List<Row>, doubted: List<Text> }

// The ids of those who rest in a grave, deepest first, and of the others, sorted.
pub data Contents { resting: List<Text>, former: List<Text> }

pub fn judge(
  rows: [Row],
  saved: [Grave],
  listed: [Entry],
  found: [Finding],
  only: Text?,
) -> Verdict {
  everywhere = saved + [rules.as_grave(listed)]
  strays = everywhere.flat_map(grave => strays_in(grave, rows))
  disputed = saved.filter(grave => is_disputed(grave, rows)).map(grave => rules.label_of(grave))
  faulty = rows.filter(row => {
    is_unreadable(row)
      or (grave_of(row) is none and rules.lost_on(row, found) is none)
      or has_broken_history(row, rows)
      or rows.any(other => may_be_duplicates(row, other, rows))
      or strays.any(it => it.record == row.id)
      or (strays.any(it => look_alike(as_row(it), row))
        and not is_saved_namesake(row, rows, everywhere))
      or (row.reburial_of != ""
        and strays.any(it => { it.reburied_as == row.id and it.record != row.reburial_of }))
      or (grave_of(row) is some(label) and (disputed.has(label) or contents(label, rows) is none))
  })

  troubled = spread(faulty, rows, are_joined)
  unsaved = rows.filter(row => not is_finished(row, rows, saved, listed))
  outside = unsaved.filter(row => not has_chosen(rules.meanings(row.location), only))
  held = troubled + spread(outside, rows, are_joined).filter(row => unsaved.has(row))

  var ready = Map<Text, Contents>()
  for row in rows {
    if not held.has(row) and grave_of(row) is some(label) {
      ready[label] = contents(label, rows) else panic("a grave with a contradiction is held")
    }
  }

  var doubted = held.flat_map(row => rules.meanings(row.location) + rules.moved_within(row))
  untraced = rows.filter(row => grave_of(row) is none and not held.has(row))
  for row in untraced {
    buried = rules.lost_on(row, found) else panic("a row with no finding is held")
    doubted.append(unmeasured(row.location, buried, rows, found))
  }

  for entry in listed {
    burial = entry.burial.value
    if strays.has(burial)
        or troubled.any(row => row.id == burial.record and grave_of(row) is none) {
      doubted.append(rules.meanings(entry.location))
    } else if held.any(row => row.id == burial.record) {
      doubted.append(unmeasured(entry.location, burial.buried, rows, found))
    }
  }

  for grave in saved {
    label = rules.label_of(grave)
    if grave.room.is_withheld and not has_chosen([label], only) { doubted.push(label) }

    day = grave.room.probed else continue
    if rules.probes_of(label, found).all(it => is_earlier(it.day, day)) { doubted.push(label) }
  }

  Verdict { ready, untraced, doubted: doubted + disputed }
}

fn unmeasured(location: Str, buried: Str, rows: [Row], found: [Finding]) -> List<Text> {
  rules.meanings(location).filter(label => {
    resting = contents(label, rows)?.resting else []
    not rules.measured_on(label, resting, rows, found).any(date => is_earlier(buried, date))
  })
}

fn are_joined(a: Row, b: Row) -> Bool {
  a.reburial_of == b.id or (grave_of(a) is some(label) and grave_of(b) == label)
}

// The rows that are joined to `start`, directly or through others.
fn spread(start: [Row], rows: [Row], joins: fn(Row, Row) -> Bool) -> List<Row> {
  var reached = copy start
  while rows.find_where(a => {
    not reached.has(a) and reached.any(b => joins(a, b) or joins(b, a))
  }) is some(at) {
    reached.push(rows[at])
  }

  reached
}

// ## One row

fn differ(a: Str, b: Str) -> Bool { is_earlier(a, b) or is_earlier(b, a) }

fn is_known(date: Str) -> Bool { span(date).0 > 0 }

fn grave_of(row: Row) -> Text? {
  if rules.meanings(row.location) is [label] { label } else { none }
}

fn is_removed(row: Row) -> Bool { rules.outside.has(row.removed_to) }

fn is_unreadable(row: Row) -> Bool {
  all_dates = [row.born, row.died, row.buried, row.exhumed]
  all_dates.any(date => (date != "" and not is_known(date)) or is_earlier("2027", date))
    or [row.depth, row.capacity].any(cell => cell != "" and number(cell) is none)
    or (row.removed_to != "" and not is_removed(row))
    or row.namesake is not "" | "true" | "false"
}

// ## One person

fn next_burial(row: Row, rows: [Row]) -> Row? { rows.first_where(it => it.reburial_of == row.id) }

fn is_resting(row: Row, rows: [Row]) -> Bool {
  next_burial(row, rows) is none and not is_removed(row)
}

fn same_name(a: Row, b: Row) -> Bool {
  plain = [a, b].map(row => row.name.lower_ascii().replace(",", "").replace("é", "e"))
  plain[0].words().list().sorted() == plain[1].words().list().sorted()
}

fn could_be_one_person(a: Row, b: Row) -> Bool {
  same_name(a, b) and not differ(a.born, b.born) and not differ(a.died, b.died)
}

// Whether the dates of `later` can't follow those of `earlier`, which may be the same row.
fn are_out_of_order(earlier: Row, later: Row) -> Bool {
  both = [earlier, later]
  events = both.map(it => it.born)
    + both.map(it => it.died)
    + [earlier.buried, earlier.exhumed]
    + if earlier == later { [] } else { [later.buried, later.exhumed] }
  for i, date in events {
    if events[..i].any(before => is_earlier(date, before)) { return true }
  }

  false
}

fn has_broken_history(row: Row, rows: [Row]) -> Bool {
  ways_out = rows.count(it => it.reburial_of == row.id) + if is_removed(row) { 1 } else { 0 }
  if ways_out > 1 or (ways_out == 0 and row.exhumed != "") { return true }

  var earlier = row
  for _ in rows {
    if not could_be_one_person(earlier, row) or are_out_of_order(earlier, row) { return true }
    if earlier.reburial_of == "" { return false }
    earlier = rows.first_where(it => it.id == earlier.reburial_of) else return true
  }

  true  // The reburials form a circle.
}

fn look_alike(a: Row, b: Row) -> Bool {
  shares_date = (is_known(a.born) and is_known(b.born)) or (is_known(a.died) and is_known(b.died))
  could_be_one_person(a, b) and (shares_date or not differ(a.buried, b.buried))
}

fn may_be_duplicates(a: Row, b: Row, rows: [Row]) -> Bool {
  if not look_alike(a, b) { return false }
  people = [a, b].map(row => spread([row], rows, (it, next) => next_burial(it, rows) == next))
  not people[0].has(b) and not people.all(person => person.any(row => row.namesake == "true"))
}

// ## One grave

// Returns none if the grave's rows contradict each other.
fn contents(label: Str, rows: [Row]) -> Contents? {
  here = rows.filter(row => grave_of(row) == label)
  capacities = here.filter_map(row => number(row.capacity))
  capacity = capacities.first() else Int.max_value()
  if capacities.any(it => it != capacity) { return none }

  for row in here {
    present = here.filter(it => it != row and was_still_there(it, row.buried, rows))
    if (number(row.depth) else 1) > capacity
        or present.count(it => is_earlier(it.buried, row.buried)) >= capacity
        or here.count(it => was_there_from(span(row.buried).1, it, row.buried, rows)) > capacity
        or (not is_resting(row, rows)
          and here.count(it => was_there_from(span(row.exhumed).0 - 1, it, row.exhumed, rows))
            >= capacity)
        or here.any(it => it != row and were_together(row, it, rows) and depths_clash(row, it)) {
      return none
    }
  }

  [order] = orders(here.filter(row => is_resting(row, rows))) else return none
  if not fits(order, capacity) { return none }
  former = here.filter(row => not is_resting(row, rows))
  Contents { resting: order.map(row => row.id), former: former.map(row => row.id).sorted() }
}

fn was_still_there(row: Row, date: Str, rows: [Row]) -> Bool {
  is_resting(row, rows) or is_earlier(date, row.exhumed)
}

// Whether it had been buried by `day`, and stayed until after `date`.
fn was_there_from(day: Int, row: Row, date: Str, rows: [Row]) -> Bool {
  span(row.buried).1 <= day and was_still_there(row, date, rows)
}

// Whether neither can have left before the other came.
fn were_together(a: Row, b: Row, rows: [Row]) -> Bool {
  [(a, b), (b, a)].all(((one, other)) => {
    first_day_out = max(span(one.buried).0, span(one.exhumed).0)
    reburied = next_burial(other, rows)?.buried else ""
    is_resting(one, rows)
      or [other.buried, other.exhumed, reburied].any(date => span(date).1 < first_day_out)
  })
}

fn depths_clash(a: Row, b: Row) -> Bool {
  number(a.depth) is some(depth)
    and number(b.depth) is some(other)
    and (depth == other or (depth < other and is_earlier(a.buried, b.buried)))
}

fn can_lie_under(lower: Row, upper: Row) -> Bool {
  not is_earlier(upper.buried, lower.buried)
    and (number(upper.depth) else 0) < (number(lower.depth) else Int.max_value())
}

// Every order that the dates and depths allow, deepest first.
fn orders(resting: [Row]) -> List<List<Row>> {
  if resting.is_empty() { return [[]] }
  resting.flat_map(lowest => {
    rest = resting.filter(row => row != lowest)
    if rest.all(upper => can_lie_under(lowest, upper)) {
      orders(rest).map(order => [lowest] + order)
    } else {
      []
    }
  })
}

// Whether each can be given a depth of its own, of at most `deepest`.
fn fits(order: [Row], deepest: Int) -> Bool {
  lowest = order.first() else return true
  depth = number(lowest.depth) else deepest
  1 <= depth <= deepest and fits(order[1..], depth - 1)
}

// ## What the service has already

fn as_row(it: Burial) -> Row {
  Row { id: it.record, name: it.name, born: it.born, died: it.died, buried: it.buried }
}

fn is_saved_namesake(row: Row, rows: [Row], saved: [Grave]) -> Bool {
  person = spread([row], rows, (it, next) => next_burial(it, rows) == next)
  person.any(it => it.namesake == "true")
    and saved.any(grave => (grave.burials + grave.former_burials).any(it => it.record == row.id))
}

fn strays_in(grave: Grave, rows: [Row]) -> List<Burial> {
  (grave.burials + grave.former_burials).filter(it => {
    row = rows.first_where(row => row.id == it.record) else return true
    all_dates = [
      (it.born, row.born),
      (it.died, row.died),
      (it.buried, row.buried),
      (it.exhumed, row.exhumed),
    ]
    has_same_move = it.reburied_as == next_burial(row, rows)?.id
      and it.removed_to == if is_removed(row) { row.removed_to } else { none }
    (grave.place.section != "untraced" and grave_of(row) != rules.label_of(grave))
      or row.name != it.name
      or all_dates.any(((saved, typed)) => not typed.starts_with(saved))
      or not (grave.burials.has(it) or has_same_move)
  })
}

fn is_disputed(grave: Grave, rows: [Row]) -> Bool {
  if not strays_in(grave, rows).is_empty() { return true }
  now = contents(rules.label_of(grave), rows) else return false
  saved = grave.burials.map(burial => burial.record)
  saved.filter(id => now.resting.has(id)) != now.resting.filter(id => saved.has(id))
}

// Whether the service has all that the register says of the row's grave, or of its entry.
fn is_finished(row: Row, rows: [Row], saved: [Grave], listed: [Entry]) -> Bool {
  label = grave_of(row) else return listed.any(
    it => it.location == row.location and is_copy(it.burial.value, row, rows)
  )

  grave = saved.first_where(it => rules.label_of(it) == label) else return false
  rows
    .filter(it => grave_of(it) == label)
    .all(other => (grave.burials + grave.former_burials).any(it => is_copy(it, other, rows)))
}

fn is_copy(it: Burial, row: Row, rows: [Row]) -> Bool {
  (it.record, it.born, it.died, it.buried, it.exhumed)
      == (row.id, row.born, row.died, row.buried, row.exhumed)
    and it.reburied_as == next_burial(row, rows)?.id
    and (it.removed_to else "") == row.removed_to
}
