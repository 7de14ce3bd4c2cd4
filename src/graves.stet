// Reconstructs one grave's history from its records.
part stays, proofs/graves_lemmas

import json { Json }
import ./dates { Date, Day }
import ./layers { LayerError }
import ./people { Reburial }
import ./places { Place }
import ./probes { Probing }
import ./problems { Problem }
import ./records { Layers, Record }
import ./rooms { Contents }

pub data Burial is Json {
  record: Text = "",  // its id in the old register, or empty if it didn't come from there
  name: Text,
  born: Date = "",
  died: Date = "",
  buried: Date = "",
  exhumed: Date = "",
  reburied_as: Text? = none,  // the id of this person's next burial
  removed_to: Text? = none,
}

// Whether this is the person's current resting place.
pub fn Burial.is_resting(self) -> Bool { @reburied_as is none and @removed_to is none }

pub data Room {
  places: Int? = none,        // none if nobody knows how deep the grave is
  is_withheld: Bool = false,  // the service then shows no room, whatever `places` says
  probed: Day? = none,        // when staff last measured it with a rod
}

Room is Json { is_withheld as "withheld" }

pub fn Room.withheld(self) -> Room { Room { ..self, is_withheld: true } }

pub data Grave is Json {
  place: Place,
  room: Room,
  burials: List<Burial>,         // those who rest here, deepest first
  former_burials: List<Burial>,  // those who were taken out again, by date of burial
}

pub fn Grave.is_empty(self) -> Bool { @burials.is_empty() and @former_burials.is_empty() }

pub spec fn has_burial(grave: Grave, id: Text) -> Bool {
  any burial in grave.burials + grave.former_burials { burial.record == id }
}

pub fn Grave.record_ids(self) -> List<Text> {
  claim every id: Text { result.has(id) == has_burial(self, id) }

  (@burials + @former_burials).map(burial => burial.record)
}

pub fn record_ids_in(all: [Grave]) -> List<Text> {
  claim every id: Text {
    result.has(id) == any grave in all { has_burial(grave, id) }
  }

  var ids = List<Text>()
  for grave in all { ids.append(grave.record_ids()) }

  ids
}

pub fn burial_of(record: Record, reburials: Map<Text, Reburial>) -> Burial {
  Burial {
    record: record.id,
    name: record.name,
    born: record.born,
    died: record.died,
    buried: record.buried,
    exhumed: record.exhumed,
    reburied_as: reburials.get(record.id)?.id,
    removed_to: record.removed_to,
  }
}

fn is_resting(record: Record, reburials: Map<Text, Reburial>) -> Bool {
  not reburials.has(record.id) and record.removed_to is none
}

pub spec fn is_copy(burial: Burial, record: Record) -> Bool {
  burial.record == record.id
    and burial.name == record.name
    and burial.born == record.born
    and burial.died == record.died
    and burial.buried == record.buried
    and burial.exhumed == record.exhumed
    and burial.removed_to == record.removed_to
}

// **Nothing is invented or lost.** Each burial is a copy of a record, and each record has one.
pub spec fn are_copies(burials: [Burial], records: [Record]) -> Bool {
  opaque
  burials.size == records.size
    and every burial in burials {
      any record in records { is_copy(burial, record) }
    }
    and every record in records {
      any burial in burials { is_copy(burial, record) }
    }
}

// Nobody who was reburied or removed is shown as resting here, and everyone else is.
pub spec fn shows_moves(
  resting: [Burial],
  former: [Burial],
  reburials: Map<Text, Reburial>,
) -> Bool {
  opaque
  every burial in resting + former { burial.reburied_as == reburials.get(burial.record)?.id }
    and every burial in resting { burial.reburied_as is none and burial.removed_to is none }
    and every burial in former {
      burial.reburied_as is not none or burial.removed_to is not none
    }
}

// **No order is guessed.** Their records put each burial below the next, and none says otherwise.
pub spec fn is_in_order(resting: [Burial], records: [Record]) -> Bool {
  opaque
  every j in 0..resting.size {
    every i in 0..j { may_lie_under(resting[i], resting[j], i + 1 == j, records) }
  }
}

spec fn may_lie_under(lower: Burial, upper: Burial, is_next: Bool, records: [Record]) -> Bool {
  any a in records {
    any b in records {
      is_copy(lower, a)
        and is_copy(upper, b)
        and not layers.is_below(b, a)
        and (layers.is_below(a, b) or not is_next)
    }
  }
}

// **No depths that contradict.** A coffin is above any that was certainly there when it was buried,
// whether or not either is there now.
pub spec fn have_sound_depths(records: [Record], reburials: Map<Text, Reburial>) -> Bool {
  opaque
  every earlier in records {
    every later in records { is_above_if_laid_on(later, earlier, reburials) }
  }
}

spec fn is_above_if_laid_on(
  later: Record,
  earlier: Record,
  reburials: Map<Text, Reburial>,
) -> Bool {
  was_there = dates.is_before(earlier.buried, later.buried)
    and (is_resting(earlier, reburials) or dates.is_before(later.buried, earlier.exhumed))
  if was_there and earlier.depth is some(below) and later.depth is some(above) {
    above < below
  } else {
    true
  }
}

// **No more places than fit,** in any record's capacity and above any resting coffin's depth.
pub spec fn has_space_for(places: Int?, resting: [Burial], records: [Record]) -> Bool {
  opaque
  every record in records {
    if record.capacity is some(limit) { places is some(room) and 0 <= room <= limit - resting.size }
  }
    and every i in 0..resting.size {
      any record in records {
        is_copy(resting[i], record) and layers.fits_above(record, resting.size - 1 - i, places)
      }
    }
}

// All that a grave owes to its records.
pub spec fn is_true_to(grave: Grave, records: [Record], reburials: Map<Text, Reburial>) -> Bool {
  are_copies(grave.burials + grave.former_burials, records)
    and shows_moves(grave.burials, grave.former_burials, reburials)
    and is_in_order(grave.burials, records)
    and have_sound_depths(records, reburials)
    and has_space_for(grave.room.places, grave.burials, records)
}

// Whether its room allows for its probe, and isn't withheld, which only a plan can decide.
pub spec fn is_counted(grave: Grave, probing: Probing) -> Bool {
  probing.allows(grave.room, grave.burials) and not grave.room.is_withheld
}

// Takes all of the grave's records, and fails with the first contradiction among them.
pub fn reconstruct(
  place: Place,
  records: [Record],
  reburials: Map<Text, Reburial>,
  probing: Probing = :unprobed,
) -> Grave {
  claim if succeeds {
    result.place == place and is_true_to(result, records, reburials) and is_counted(result, probing)
  }

  // A contradiction names one of the grave's records, which is what holds the grave back.
  claim if fails problem {
    any record in records { problem.record_ids.has(record.id) }
  }

  capacity = agreed_capacity(records)
  check_stays(records, reburials, capacity)

  resting = records.filter(record => is_resting(record, reburials))
  stacked = layers.stack(resting) catch e { fail layer_problem(e, resting) }
  former = records
    .filter(record => not is_resting(record, reburials))
    .sorted_by(record => (record.buried[..], record.id[..]))

  burials = stacked.map(record => burial_of(record, reburials))
  former_burials = former.map(record => burial_of(record, reburials))
  var grave = Grave { place, room: Room {}, burials, former_burials }
  contents = Contents { capacity, stacked, former }
  grave.room = rooms.count(grave, contents, probing, reburials) catch e {
    fail layer_problem(e, stacked)
  }

  prove stacked.size == records.count(record => is_resting(record, reburials))
  prove former.size == records.count(record => not is_resting(record, reburials))
  prove every record in stacked { records.has(record) }
  prove copies_each(grave.burials, stacked) and copies_each(grave.former_burials, former)
  proof nothing_is_lost(grave.burials + grave.former_burials, stacked + former, records)
  proof order_is_kept(grave.burials, stacked, records)
  proof count_is_kept(grave.room.places, grave.burials, stacked, records)
  prove shows_moves(grave.burials, grave.former_burials, reburials)

  grave
}

fn agreed_capacity(records: [Record]) -> Layers? {
  claim if succeeds {
    every record in records { record.capacity is none or record.capacity == result }
  }

  claim if fails problem {
    any record in records { problem.record_ids.has(record.id) }
  }

  stated = Set.of(records.filter_map(record => record.capacity)).keys()
  if stated.size > 1 {
    detail = "the grave was dug for {stated.map(capacity => "{capacity}").join(", or for ")}"
    fail Problem(:capacity_conflict, records.filter(it => it.capacity is not none), detail)
  }

  stated.first()
}

fn layer_problem(error: LayerError, resting: [Record]) -> Problem {
  match error {
    :no_order(records) =>
      Problem(:depth_conflict, records, "no order fits both the dates and the depths")
    :several_orders(records) => {
      names = records.map(record => record.name).join(" or ")
      Problem(:unknown_order, records, "{names} could be the deeper: add depths or fuller dates")
    }
    :overfull => Problem(:overfull, resting, "these burials don't fit in the depths that are given")
  }
}
