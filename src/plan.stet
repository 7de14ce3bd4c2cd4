// Decides what one run sends to the new service, and what it tells the staff. The steps are at the
// end of `plan_for`, below all that a plan guarantees, and each has its code in plan/.
part plan/audit, plan/requests, plan/waiting, plan/doubts, plan/room_changes
part plan/listed_problems, plan/counts, plan/guarantees
part proofs/list_lemmas, proofs/plan_lemmas, proofs/room_changes_lemmas

import json { Json }
import ./dates { Date, Day }
import ./differences
import ./findings { Finding }
import ./graves { Burial, Grave, Room, has_burial }
import ./holds { Doubts, Linked }
import ./people
import ./places { Area, Place, Sections }
import ./problems { Problem, has_problem, is_named }
import ./records { Record, Row }
import ./rooms
import ./scopes { Scope, is_chosen }
import ./survey { Survey }
import ./untraced { Entry, Losses }

// What the new service has already. It's the only record of which graves are finished.
pub data Cemetery {
  sections: List<Text> = [],
  graves: Map<Place, Grave> = Map(),
  untraced: List<Entry> = [],
}

fn Cemetery.probe_days(self) -> Map<Place, Day> {
  claim every place: Place { result.get(place) == @graves.get(place)?.room.probed }

  var days = Map<Place, Day>()
  for place, grave in @graves {
    if grave.room.probed is some(day) { days[place] = day }
  }

  days
}

pub data Plan {
  new_sections: List<Text>,
  requests: List<Request>,
  waiting: List<Request>,  // not sent, since they reach outside the chosen sections
  rooms: RoomChanges,
  problems: List<Problem>,  // in the whole cemetery
  reported: List<Problem>,  // what staff are told
  counts: Counts,
}

pub fn Plan.new(
  rows: [Row],
  saved: Cemetery,
  named_sections: [Text],
  today: Date,
  staff_findings: [Finding] = [],
  scope: Scope = :whole,
) -> Plan {
  proved require rows.all_distinct(row => row.id), is_by_place(saved)

  // **Nothing is invented or lost** between the register's rows and the graves that are sent.
  claim every request in result.requests {
    every grave in request.graves {
      has_just_its_rows(grave, rows, Sections(saved.sections + result.new_sections))
    }
  }

  // The plan is the one that the claims on `plan_for` are about, for these rows.
  claim identical(
    result,
    plan_for(
      Survey(
        rows,
        Sections(saved.sections + result.new_sections),
        today,
        staff_findings,
        saved.probe_days(),
      ),
      saved,
      result.new_sections,
      scope,
    ),
  )

  sections = places.known_sections(named_sections, saved.sections)
  register = Survey(rows, sections.all, today, staff_findings, saved.probe_days())
  planned = plan_for(register, saved, sections.missing, scope)
  prove every request in planned.requests {
    every grave in request.graves { has_just_its_rows(grave, rows, sections.all) }
  } by {
    rows_are_copied(grave, rows, sections.all, register, planned.problems)
  }

  planned
}

fn plan_for(register: Survey, saved: Cemetery, new_sections: [Text], scope: Scope) -> Plan {
  proved require is_by_place(saved), knows_probe_days(register, saved)

  claim result.new_sections == new_sections
  claim every problem in register.problems { result.problems.has(problem) }

  // **Only the chosen sections.** No grave outside them is sent, and nothing waits without cause.
  claim every request in result.requests { not reaches_outside(request, scope, register.sections) }
  claim every request in result.waiting { reaches_outside(request, scope, register.sections) }

  // Nor is any room released there, or any count raised.
  claim every change in result.rooms.released { is_chosen(change.place, scope) }
  claim every change in result.rooms.corrected {
    is_chosen(change.place, scope) or not raises_count(change.room, change.place, saved)
  }

  // Staff are told of each problem with a record that might belong to a chosen grave.
  claim lists_all_within(scope, result.reported, result.problems, register)

  // **Every grave that's sent is true to its records.**
  claim every request in result.requests {
    every grave in request.graves { is_as_recorded(grave, register) }
  }

  // **Held back whole.** A grave isn't sent if a problem names any of its records.
  claim every request in result.requests {
    every grave in request.graves {
      not has_problem(grave.place, register.records, result.problems)
    }
  }

  // Any other grave in the register is sent or waits, unless the service has just those burials.
  claim every record in register.records {
    if record.location is :exact(place) {
      has_problem(place, register.records, result.problems)
        or is_converted(place, register, saved, [])
        or any request in result.requests { is_converted(place, register, saved, request.graves) }
        or any request in result.waiting { is_converted(place, register, saved, request.graves) }
    }
  }

  // **One resting place.** Each request completes the history of everyone who's in it.
  claim every request in result.requests {
    every grave in request.graves {
      every record in records.all_at(grave.place, register.records) {
        has_one_place(record, register, saved, request)
      }
    }
  }

  // **Untraced burials.** Each entry that's sent is a copy of a record that has no problem, and its
  // request completes that person's history.
  claim every request in result.requests {
    every entry in request.untraced {
      any record in register.records {
        is_entry_of(entry, record, register)
          and not is_named(record, result.problems)
          and has_one_place(record, register, saved, request)
      }
    }
  }

  // Any other record with a vague location has a problem, or the service has just its entry.
  claim every record in register.records {
    record.location is :exact(_)
      or is_named(record, result.problems)
      or is_listed(record, register, saved.untraced)
      or any request in result.requests { is_listed(record, register, request.untraced) }
      or any request in result.waiting { is_listed(record, register, request.untraced) }
  }

  // **Never both in a grave and on the list, and never in neither,** whichever requests take
  // effect.
  claim every request in result.requests {
    puts_nobody_in_both(request, saved) and loses_no_entry(request, saved)
  }

  claim every request in result.requests {
    every other in result.requests {
      every entry in request.untraced {
        every grave in other.graves { not has_burial(grave, entry.id()) }
      }
    }
  }

  // **No false room.** A grave that's in doubt is only ever saved with its room withheld,
  claim every request in result.requests {
    every grave in request.graves {
      grave.room.is_withheld or not is_in_doubt(grave.place, register, result.problems)
    }
  }

  // its room is never released,
  claim every change in result.rooms.corrected + result.rooms.released {
    not is_in_doubt(change.place, register, result.problems)
  }

  // and if the service isn't withholding its room already, it's told to.
  claim every grave in saved.graves.values() {
    if is_in_doubt(grave.place, register, result.problems) and not grave.room.is_withheld {
      has_change(result.rooms.withheld, grave.place)
    }
  }

  claim every change in result.rooms.withheld { change.room.is_withheld }

  // **No room on a missed record.** Whichever problems are found, room only shows where it may: in
  // a grave that's sent,
  claim every request in result.requests {
    every grave in request.graves { grave.room.is_withheld or may_show_room(grave, register) }
  }

  // in one whose room is changed,
  claim every change in result.rooms.corrected + result.rooms.released {
    saved.graves.get(change.place) is some(grave)
      and may_show_room(Grave { ..grave, room: change.room }, register)
  }

  // and in one that the first changes leave alone.
  claim every place, grave in saved.graves {
    grave.room.is_withheld
      or may_show_room(grave, register)
      or has_change(result.rooms.withheld, place)
      or has_change(result.rooms.corrected, place)
  }

  // **No probe is forgotten.** No change takes a probe's date off a room, or makes it earlier.
  claim every request in result.requests {
    every grave in request.graves { keeps_probe(grave.room, grave.place, saved) }
  }

  claim every change in result.rooms.withheld + result.rooms.corrected + result.rooms.released {
    keeps_probe(change.room, change.place, saved)
  }

  // **Nothing that's saved is dropped or changed** when its grave is rewritten.
  claim every request in result.requests {
    every grave in request.graves {
      if saved.graves.get(grave.place) is some(was) { differences.keeps(was, grave) }
    }
  }

  // **No repeats.** A grave is only sent if the service lacks it, or has other burials in it.
  claim every request in result.requests {
    every grave in request.graves {
      if saved.graves.get(grave.place) is some(other) {
        other.burials != grave.burials or other.former_burials != grave.former_burials
      }
    }
  }

  // 1. Find the problems, and hold back the graves that they touch.
  audit = Audit(register, saved)

  // 2. Of the rest, request what the service lacks, unless it has to wait for another section.
  (unsaved, finished) = split_off_finished(audit.ready, register, saved)
  (chosen, waiting) = split_off_waiting(unsaved, scope, register.sections)

  // 3. Work out where room is in doubt.
  unresolved = audit.unresolved + waiting_records(waiting, register)
  (doubts, unmeasured) = find_doubts(register, saved, audit, unresolved)

  // 4. Withhold it there, in the requests and on the service, and put the other rooms right.
  requests = chosen.map(request => request.with_doubts(doubts))
  changes = RoomChanges(unsaved, finished, register, saved, doubts, scope)

  // 5. Tell the staff about the chosen sections.
  reported = problems_within(scope, audit.problems, register, saved)
    + waiting.flat_map(request => request.waiting_problems(scope, register.sections))
  counts = Counts(finished, unresolved, audit.disputed, unmeasured, register, scope)

  proof requests_are_sound(requests, chosen, register, saved, audit.ready, audit.problems, doubts)
  proof rooms_are_sound(changes, unsaved, finished, register, saved, audit, doubts, scope)
  Plan {
    new_sections,
    requests,
    waiting,
    rooms: changes,
    problems: audit.problems,
    reported,
    counts,
  }
}
