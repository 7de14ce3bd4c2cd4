// What staff have to correct. A problem holds back the graves of the records that it names.
import ./places { Area, Place }
import ./records { Record }

pub table Kind       | title: Str {
  vague_location     | "unclear location"
  bad_value          | "unreadable value"
  broken_reburial    | "broken reburial"
  no_resting_place   | "no resting place"
  two_resting_places | "two resting places"
  dates_out_of_order | "dates out of order"
  possible_duplicate | "possible duplicate"
  depth_conflict     | "depths contradict"
  unknown_order      | "depth order unknown"
  capacity_conflict  | "capacities differ"
  overfull           | "more burials than fit"
  linked             | "waiting for another grave"
  differs            | "differs from the new service"
  refused            | "refused by the new service"
  unused_finding     | "unused finding"
  missing_probe      | "missing probe"
}

pub data Problem {
  kind: Kind,
  graves: List<Text>,
  record_ids: List<Text>,
  detail: Text,
  saved_areas: List<Area> = [],  // if it's about a saved grave or entry, wherever that could be
}

pub spec fn is_named(record: Record, found: [Problem]) -> Bool {
  any problem in found { problem.record_ids.has(record.id) }
}

pub spec fn has_problem(place: Place, all: [Record], found: [Problem]) -> Bool {
  any record in all { record.location == :exact(place) and is_named(record, found) }
}

pub fn Problem.new(kind: Kind, records: [Record], take detail: Text) -> Problem {
  claim every record in records { result.record_ids.has(record.id) }
  claim every id in result.record_ids {
    any record in records { record.id == id }
  }

  Problem {
    kind,
    graves: Set.of(records.map(record => record.grave_label())).keys(),
    record_ids: Set.of(records.map(record => record.id)).keys(),
    detail,
  }
}
