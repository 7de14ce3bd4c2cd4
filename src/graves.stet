// Reconstructs one grave's history from its records.
import json { Json }
import ./dates { Date }
import ./gaps
import ./layers { LayerError }
import ./people { Reburial }
import ./places { Place }
import ./problems { Problem }
import ./records { Layers, Record }

pub data Burial is Json {
  record: Text = "",  // its id in the old register, or empty if it didn't come from there
  name: Text,
  born: Date = "",
  died: Date = "",
  buried: Date = "",
  exhumed: Date = "",
  reburied_as: Text? = none,  // the id of this person's next burial
  removed_to: Text? = none,
}

// Whether this is the person's current resting place.
pub fn Burial.is_resting(self) -> Bool { @reburied_as is none and @removed_to is none }

pub data Room {
  places: Int? = none,        // none if nobody knows how deep the grave is
  is_withheld: Bool = false,  // the service then shows no room, whatever `places` says
}

Room is Json { is_withheld as "withheld" }

pub data Grave is Json {
  place: Place,
  room: Room,
  burials: List<Burial>,         // those who rest here, deepest first
  former_burials: List<Burial>,  // those who were taken out again, by date of burial
}

pub fn Grave.is_empty(self) -> Bool { @burials.is_empty() and @former_burials.is_empty() }

pub fn burial_of(record: Record, reburials: Map<Text, Reburial>) -> Burial {
  Burial {
    record: record.id,
    name: record.name,
    born: record.born,
    died: record.died,
    buried: record.buried,
    exhumed: record.exhumed,
    reburied_as: reburials.get(record.id)?.id,
    removed_to: record.removed_to,
  }
}

fn is_resting(record: Record, reburials: Map<Text, Reburial>) -> Bool {
  not reburials.has(record.id) and record.removed_to is none
}

spec fn is_copy(burial: Burial, record: Record) -> Bool {
  burial.record == record.id
    and burial.name == record.name
    and burial.born == record.born
    and burial.died == record.died
    and burial.buried == record.buried
    and burial.exhumed == record.exhumed
    and burial.removed_to == record.removed_to
}

// Takes all of the grave's records, and fails with the first contradiction among them.
pub fn reconstruct(place: Place, records: [Record], reburials: Map<Text, Reburial>) -> Grave {
  // **Nothing is invented or lost.** Each burial is a copy of a record, and each record has one.
  claim if succeeds {
    every burial in result.burials + result.former_burials {
      any record in records { is_copy(burial, record) }
    }
  }

  claim if succeeds {
    every record in records {
      any burial in result.burials + result.former_burials { is_copy(burial, record) }
    }
  }

  claim if succeeds {
    result.burials.size + result.former_burials.size == records.size
  }

  // Nobody who was reburied or removed is shown as resting here, and everyone else is.
  claim if succeeds {
    every burial in result.burials {
      not reburials.has(burial.record) and burial.removed_to is none
    }
  }

  claim if succeeds {
    every burial in result.former_burials {
      reburials.has(burial.record) or burial.removed_to is not none
    }
  }

  capacity = agreed_capacity(records)
  check_history(records, reburials, capacity)

  resting = records.filter(record => is_resting(record, reburials))
  stacked = layers.stack(resting) catch e { fail layer_problem(e, resting) }
  counted = layers.free_places(stacked, capacity) catch e { fail layer_problem(e, stacked) }
  former = records
    .filter(record => not is_resting(record, reburials))
    .sorted_by(record => (record.buried[..], record.id[..]))
  places = counted.map(room => gaps.room_left(room, capacity, stacked, former, reburials))

  prove stacked.size == records.count(record => is_resting(record, reburials))
  prove former.size == records.count(record => not is_resting(record, reburials))

  Grave {
    place,
    room: Room { places },
    burials: stacked.map(record => burial_of(record, reburials)),
    former_burials: former.map(record => burial_of(record, reburials)),
  }
}

fn agreed_capacity(records: [Record]) -> Layers? {
  stated = Set.of(records.filter_map(record => record.capacity)).keys()
  if stated.size > 1 {
    detail = "the grave was dug for {stated.map(capacity => "{capacity}").join(", or for ")}"
    fail Problem(:capacity_conflict, records.filter(it => it.capacity is not none), detail)
  }

  stated.first()
}

// Checks each burial against those who were certainly in the grave with it, even if they've since
// been moved.
fn check_history(records: [Record], reburials: Map<Text, Reburial>, capacity: Layers?) {
  stays = records.map(record => Stay { record, is_ongoing: is_resting(record, reburials) })
  for i, stay in stays {
    for other in stays[..i] {
      if stay.outlasts(other.record.buried) and other.outlasts(stay.record.buried) {
        check_depths(other.record, stay.record)
      }
    }

    limit = capacity else continue
    record = stay.record
    if record.depth is some(depth) and depth > limit {
      detail = "{record.name} is at depth {depth} of a grave that was dug for {limit}"
      fail Problem(:overfull, [record], detail)
    }

    if stays.count(other => other.spans(record.buried)) >= limit {
      detail =
        "it was dug for {limit}, and was full when {record.name} was buried in {record.buried}"
      fail Problem(:overfull, records, detail)
    }
  }
}

// The time that one person spent in the grave.
data Stay { record: read Record, is_ongoing: Bool }

fn Stay.outlasts(self, date: Date) -> Bool { @is_ongoing or dates.is_before(date, @record.exhumed) }

fn Stay.spans(self, date: Date) -> Bool {
  dates.is_before(@record.buried, date) and @outlasts(date)
}

// These two were in the grave at the same time.
fn check_depths(a: Record, b: Record) {
  if a.depth is some(depth) and b.depth == depth {
    fail Problem(:depth_conflict, [a, b], "{a.name} and {b.name} are both at depth {depth}")
  }

  if layers.is_below(a, b) and layers.is_below(b, a) {
    detail = "of {a.name} and {b.name}, the one who was buried later is the deeper"
    fail Problem(:depth_conflict, [a, b], detail)
  }
}

fn layer_problem(error: LayerError, resting: [Record]) -> Problem {
  match error {
    :no_order(records) =>
      Problem(:depth_conflict, records, "no order fits both the dates and the depths")
    :several_orders(records) => {
      names = records.map(record => record.name).join(" or ")
      Problem(:unknown_order, records, "{names} could be the deeper: add depths or fuller dates")
    }
    :overfull => Problem(:overfull, resting, "these burials don't fit in the depths that are given")
  }
}
