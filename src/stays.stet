// Checks each burial against those who were certainly in the grave with it, even if they've since
// been moved.
part of graves

// The time that one person spent in the grave. Each test on it is true only if the dates leave no
// doubt. For someone who was buried in 1900 and exhumed in 1920, they're true of these years:
//
//   left_after            any year up to 1919
//   was_there_at_end_of   1900 to 1919
//   was_there_throughout  1901 to 1919
data Stay { record: read Record, is_ongoing: Bool, come_by: Date }

// However little is known of when they left, it wasn't before they were buried.
fn Stay.left_after(self, date: Date) -> Bool {
  @is_ongoing or dates.is_before(date, @record.exhumed) or dates.is_before(date, @record.buried)
}

fn Stay.was_there_at_end_of(self, date: Date) -> Bool {
  (dates.is_before(@record.buried, date) or dates.is_within(@record.buried, date))
    and @left_after(date)
}

fn Stay.was_there_throughout(self, date: Date) -> Bool {
  dates.is_before(@record.buried, date) and @left_after(date)
}

fn were_together(a: Stay, b: Stay) -> Bool { a.left_after(b.come_by) and b.left_after(a.come_by) }

// Someone who was buried in 1920, and exhumed or reburied in 1920-03, had come by 1920-03.
fn fullest_arrival(record: Record, reburials: Map<Text, Reburial>) -> Date {
  claim dates.is_within(result, record.buried)

  var date = record.buried
  if dates.is_within(record.exhumed, date) { date = record.exhumed }
  if reburials.get(record.id) is some(next) and dates.is_within(next.buried, date) {
    date = next.buried
  }

  date
}

// Both checks are made record by record, so it fails with the first record's contradiction.
fn check_stays(records: [Record], reburials: Map<Text, Reburial>, capacity: Layers?) {
  claim if succeeds { have_sound_depths(records, reburials) }
  claim if fails problem {
    any record in records { problem.record_ids.has(record.id) }
  }

  stays = records.map(record => Stay {
    record,
    is_ongoing: is_resting(record, reburials),
    come_by: fullest_arrival(record, reburials),
  })

  for i, stay in stays {
    invariant every a in 0..i {
      every b in 0..i { is_above_if_laid_on(records[a], records[b], reburials) }
    }

    check_depths(stay, stays[..i])
    prove every a in 0..i {
      is_above_if_laid_on(records[a], records[i], reburials)
        and is_above_if_laid_on(records[i], records[a], reburials)
    }

    if capacity is some(limit) { check_fit(stay, stays, limit) }
  }
}

// If both have depths, they differ, and a coffin that was certainly buried earlier is the deeper.
spec fn have_depths_in_order(a: Record, b: Record) -> Bool {
  if a.depth is some(depth_a) and b.depth is some(depth_b) {
    (depth_a > depth_b and not dates.is_before(b.buried, a.buried))
      or (depth_b > depth_a and not dates.is_before(a.buried, b.buried))
  } else {
    true
  }
}

// Fails if its depth contradicts that of another coffin that was there with it.
fn check_depths(stay: Stay, others: [Stay]) {
  claim if succeeds {
    every other in others {
      not were_together(stay, other) or have_depths_in_order(stay.record, other.record)
    }
  }

  claim if fails problem { problem.record_ids.has(stay.record.id) }

  depth = stay.record.depth else return
  for other in others {
    if other.record.depth is none or not were_together(stay, other) { continue }

    a = other.record
    b = stay.record
    if a.depth == depth {
      fail Problem(:depth_conflict, [a, b], "{a.name} and {b.name} are both at depth {depth}")
    }

    if layers.is_below(a, b) and layers.is_below(b, a) {
      detail = "of {a.name} and {b.name}, the one who was buried later is the deeper"
      fail Problem(:depth_conflict, [a, b], detail)
    }
  }
}

// Fails if it lay below the floor, or if the grave held too many while it was there.
fn check_fit(stay: Stay, all: [Stay], limit: Layers) {
  claim if fails problem {
    problem.record_ids.has(stay.record.id)
      or every it in all { problem.record_ids.has(it.record.id) }
  }

  record = stay.record
  if record.depth is some(depth) and depth > limit {
    detail = "{record.name} is at depth {depth} of a grave that was dug for {limit}"
    fail Problem(:overfull, [record], detail)
  }

  if was_full_throughout(record.buried, all, limit) {
    detail = "it was dug for {limit}, and was full when {record.name} was buried in {record.buried}"
    fail Problem(:overfull, all.map(it => copy it.record), detail)
  }

  // Dates that can't tell who came first may still show that there was no taking turns.
  if all.count(other => other.was_there_at_end_of(record.buried)) > limit
      or (not stay.is_ongoing and was_full_throughout(record.exhumed, all, limit)) {
    detail = "it was dug for {limit}, but held more than that while {record.name} was in it"
    fail Problem(:overfull, all.map(it => copy it.record), detail)
  }
}

fn was_full_throughout(date: Date, all: [Stay], limit: Layers) -> Bool {
  all.count(stay => stay.was_there_throughout(date)) >= limit
}
