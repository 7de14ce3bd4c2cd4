// Why a group of records with no problem is ready, and any other is reported.
part of holds

// Each record is in just one of the groups, along with all that are joined to it.
spec fn are_groups_of(groups: [List<Record>], all: [Record]) -> Bool {
  every record in all {
    any group in groups { group.has(record) }
  }
    and every group in groups { is_closed(group, all) }
    and every one in groups {
      every other in groups {
        every record in one { not other.has(record) or one == other }
      }
    }
}

spec fn is_closed(group: [Record], all: [Record]) -> Bool {
  every a in group {
    all.has(a) and every b in all { not are_joined(a, b) or group.has(b) }
  }
}

spec fn is_sound(group: [Record], found: [Problem]) -> Bool {
  every record in group { not is_named(record, found) }
}

spec fn are_places_of(linked: Linked, group: [Record]) -> Bool {
  every place in linked.places {
    any record in group { record.location == :exact(place) }
  }
    and every record in group {
      if record.location is :exact(place) {
        linked.places.has(place)
      } else {
        linked.untraced.has(record)
      }
    }
    and every record in linked.untraced { group.has(record) and record.location is :vague(_) }
}

// `knock_on` names only the records of groups that have a problem.
spec fn names_only_held(knock_on: [Problem], groups: [List<Record>], found: [Problem]) -> Bool {
  every problem in knock_on {
    every id in problem.record_ids {
      any group in groups {
        not is_sound(group, found) and any record in group { record.id == id }
      }
    }
  }
}

spec fn is_reported(group: [Record], troubled: Set<Text>, knock_on: [Problem]) -> Bool {
  every record in group {
    if not is_named(record, knock_on) and not troubled.has(record.id) {
      record.location is :exact(_)
        and any other in group { other.location == record.location and troubled.has(other.id) }
    }
  }
}

spec fn is_accounted_for(
  group: [Record],
  ready: [Linked],
  all: [Record],
  found: [Problem],
) -> Bool {
  every record in group {
    if record.location is :exact(place) {
      has_problem(place, all, found) or any linked in ready { linked.places.has(place) }
    } else {
      is_named(record, found) or any linked in ready { linked.untraced.has(record) }
    }
  }
}

proof fn sound_group_stays_sound(
  group: List<Record>,
  groups: [List<Record>],
  all: [Record],
  found: [Problem],
  knock_on: [Problem],
) {
  require all.all_distinct(record => record.id), are_groups_of(groups, all), groups.has(group)
  require is_sound(group, found), names_only_held(knock_on, groups, found)
  claim is_sound(group, found + knock_on)
}

proof fn sound_group_is_ready(linked: Linked, group: [Record], all: [Record], found: [Problem]) {
  require is_closed(group, all), is_sound(group, found), are_places_of(linked, group)
  claim is_ready(linked, all, found)
}
