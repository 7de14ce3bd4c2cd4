// Decides what one run sends to the new service, and what it tells the staff.
part plan/audit, plan/doubts, plan/guarantees, plan/listed_problems, plan/requests, plan/waiting
part proofs/list_lemmas, proofs/plan_lemmas

import json { Json }
import ./dates { Date, Day }
import ./differences
import ./findings { Finding }
import ./graves { Burial, Grave, Room, has_burial }
import ./holds { Doubts, Linked }
import ./people
import ./places { Area, Place, Sections }
import ./problems { Problem, has_problem, is_named }
import ./records { Record, Row }
import ./rooms
import ./scopes { Scope, is_chosen }
import ./survey { Survey }
import ./untraced { Entry, Losses }

// What the new service has already. It's the only record of which graves are finished.
pub data Cemetery {
  sections: List<Text> = [],
  graves: Map<Place, Grave> = Map(),
  untraced: List<Entry> = [],
}

fn Cemetery.probe_days(self) -> Map<Place, Day> {
  claim every place: Place { result.get(place) == @graves.get(place)?.room.probed }

  var days = Map<Place, Day>()
  for place, grave in @graves {
    if grave.room.probed is some(day) { days[place] = day }
  }

  days
}

pub data RoomChange is Json { place: Place, room: Room }

// The changes are in the order in which they're made. Room that's showing is withheld or corrected
// first, so that a run which stops halfway has done the most urgent part.
pub data Plan {
  withheld_rooms: List<RoomChange>,
  corrected_rooms: List<RoomChange>,
  new_sections: List<Text>,
  requests: List<Request>,
  released_rooms: List<RoomChange>,
  shown_rooms: List<RoomChange>,  // those still showing once rooms are withheld and corrected
  waiting: List<Request>,         // not sent, since they reach outside the chosen sections
  problems: List<Problem>,        // in the whole cemetery
  reported: List<Problem>,        // what staff are told
  // The counts are of the chosen sections.
  finished_count: Int,
  held_count: Int,
  untraced_count: Int,
  unmeasured_count: Int,  // the graves that are withheld only for untraced burials
}

pub fn Plan.new(
  rows: [Row],
  saved: Cemetery,
  named_sections: [Text],
  today: Date,
  staff_findings: [Finding] = [],
  scope: Scope = :whole,
) -> Plan {
  proved require rows.all_distinct(row => row.id), is_by_place(saved)

  // **Nothing is invented or lost** between the register's rows and the graves that are sent.
  claim every request in result.requests {
    every grave in request.graves {
      has_just_its_rows(grave, rows, Sections(saved.sections + result.new_sections))
    }
  }

  // The plan is the one that the claims on `plan_for` are about, for these rows.
  claim identical(
    result,
    plan_for(
      Survey(
        rows,
        Sections(saved.sections + result.new_sections),
        today,
        staff_findings,
        saved.probe_days(),
      ),
      saved,
      result.new_sections,
      scope,
    ),
  )

  sections = places.known_sections(named_sections, saved.sections)
  register = Survey(rows, sections.all, today, staff_findings, saved.probe_days())
  planned = plan_for(register, saved, sections.missing, scope)
  prove every request in planned.requests {
    every grave in request.graves { has_just_its_rows(grave, rows, sections.all) }
  } by {
    rows_are_copied(grave, rows, sections.all, register, planned.problems)
  }

  planned
}

fn plan_for(register: Survey, saved: Cemetery, new_sections: [Text], scope: Scope) -> Plan {
  proved require is_by_place(saved), knows_probe_days(register, saved)

  claim result.new_sections == new_sections
  claim every problem in register.problems { result.problems.has(problem) }

  // **Only the chosen sections.** No grave outside them is sent, and nothing waits without cause.
  claim every request in result.requests { not reaches_outside(request, scope, register.sections) }
  claim every request in result.waiting { reaches_outside(request, scope, register.sections) }

  // Nor is any room released there, or any count raised.
  claim every change in result.released_rooms { is_chosen(change.place, scope) }
  claim every change in result.corrected_rooms {
    is_chosen(change.place, scope) or not raises_count(change.room, change.place, saved)
  }

  // Staff are told of each problem with a record that might belong to a chosen grave.
  claim lists_all_within(scope, result.reported, result.problems, register)

  // **Every grave that's sent is true to its records.**
  claim every request in result.requests {
    every grave in request.graves { is_as_recorded(grave, register) }
  }

  // **Held back whole.** A grave isn't sent if a problem names any of its records.
  claim every request in result.requests {
    every grave in request.graves {
      not has_problem(grave.place, register.records, result.problems)
    }
  }

  // Any other grave in the register is sent or waits, unless the service has just those burials.
  claim every record in register.records {
    if record.location is :exact(place) {
      has_problem(place, register.records, result.problems)
        or is_converted(place, register, saved, [])
        or any request in result.requests { is_converted(place, register, saved, request.graves) }
        or any request in result.waiting { is_converted(place, register, saved, request.graves) }
    }
  }

  // **One resting place.** Each request completes the history of everyone who's in it.
  claim every request in result.requests {
    every grave in request.graves {
      every record in records.all_at(grave.place, register.records) {
        has_one_place(record, register, saved, request)
      }
    }
  }

  // **Untraced burials.** Each entry that's sent is a copy of a record that has no problem, and its
  // request completes that person's history.
  claim every request in result.requests {
    every entry in request.untraced {
      any record in register.records {
        is_entry_of(entry, record, register)
          and not is_named(record, result.problems)
          and has_one_place(record, register, saved, request)
      }
    }
  }

  // Any other record with a vague location has a problem, or the service has just its entry.
  claim every record in register.records {
    record.location is :exact(_)
      or is_named(record, result.problems)
      or is_listed(record, register, saved.untraced)
      or any request in result.requests { is_listed(record, register, request.untraced) }
      or any request in result.waiting { is_listed(record, register, request.untraced) }
  }

  // **Never both in a grave and on the list, and never in neither,** whichever requests take
  // effect.
  claim every request in result.requests {
    puts_nobody_in_both(request, saved) and loses_no_entry(request, saved)
  }

  claim every request in result.requests {
    every other in result.requests {
      every entry in request.untraced {
        every grave in other.graves { not has_burial(grave, entry.id()) }
      }
    }
  }

  // **No false room.** A grave that's in doubt is only ever saved with its room withheld,
  claim every request in result.requests {
    every grave in request.graves {
      grave.room.is_withheld or not is_in_doubt(grave.place, register, result.problems)
    }
  }

  // its room is never released,
  claim every change in result.corrected_rooms + result.released_rooms {
    not is_in_doubt(change.place, register, result.problems)
  }

  // and if the service isn't withholding its room already, it's told to.
  claim every grave in saved.graves.values() {
    if is_in_doubt(grave.place, register, result.problems) and not grave.room.is_withheld {
      has_change(result.withheld_rooms, grave.place)
    }
  }

  claim every change in result.withheld_rooms { change.room.is_withheld }

  // **No room on a missed record.** Whichever problems are found, room only shows where it may: in
  // a grave that's sent,
  claim every request in result.requests {
    every grave in request.graves { grave.room.is_withheld or may_show_room(grave, register) }
  }

  // in one whose room is changed,
  claim every change in result.corrected_rooms + result.released_rooms {
    saved.graves.get(change.place) is some(grave)
      and may_show_room(Grave { ..grave, room: change.room }, register)
  }

  // and in one that the first changes leave alone.
  claim every place, grave in saved.graves {
    grave.room.is_withheld
      or may_show_room(grave, register)
      or has_change(result.withheld_rooms, place)
      or has_change(result.corrected_rooms, place)
  }

  // **No probe is forgotten.** No change takes a probe's date off a room, or makes it earlier.
  claim every request in result.requests {
    every grave in request.graves { keeps_probe(grave.room, grave.place, saved) }
  }

  claim every change in result.withheld_rooms + result.corrected_rooms + result.released_rooms {
    keeps_probe(change.room, change.place, saved)
  }

  // **Nothing that's saved is dropped or changed** when its grave is rewritten.
  claim every request in result.requests {
    every grave in request.graves {
      if saved.graves.get(grave.place) is some(was) { differences.keeps(was, grave) }
    }
  }

  // **No repeats.** A grave is only sent if the service lacks it, or has other burials in it.
  claim every request in result.requests {
    every grave in request.graves {
      if saved.graves.get(grave.place) is some(other) {
        other.burials != grave.burials or other.former_burials != grave.former_burials
      }
    }
  }

  audit = Audit(register, saved)
  (unsaved, finished) = split_off_finished(audit.ready, register, saved)
  (chosen, waiting) = split_off_waiting(unsaved, scope, register.sections)
  unresolved = audit.unresolved + waiting_records(waiting, register)
  (doubts, unmeasured) = find_doubts(register, saved, audit, unresolved)
  spec found = audit.problems
  requests = chosen.map(request => request.with_doubts(doubts))
  proof requests_are_sound(requests, chosen, register, saved, audit.ready, found, doubts)

  // Such as an empty plot that staff have entered in the new service.
  unrecorded = saved.graves.values()
    .filter(grave => grave.is_empty() and not register.graves.has(grave.place))
    .map(grave => with_plot_room(grave, register, doubts))
  proof plots_are_fit(unrecorded, register, saved, audit.ready, found, doubts)

  unchanged = finished.map(grave => withheld_if_doubted(grave, doubts)) + unrecorded
  wanted = unchanged.map(grave => with_count_for(scope, grave, saved))
  corrections = rooms_to_correct(wanted, saved)
  withheld_rooms = rooms_to_withhold(register, saved, doubts, unsaved)
  corrected_rooms = corrections.filter(change => not saved.graves[change.place].room.is_withheld)
  released_rooms =
    corrections.filter(it => saved.graves[it.place].room.is_withheld and scope.has(it.place))
  prove every change in corrected_rooms + released_rooms { corrections.has(change) }
  proof counts_are_wanted(unchanged, wanted, scope, register, saved, found)
  prove every change in corrections {
    not is_in_doubt(change.place, register, found)
      and keeps_probe(change.room, change.place, saved)
      and saved.graves.get(change.place) is some(grave)
      and may_show_room(Grave { ..grave, room: change.room }, register)
  }

  prove every place, grave in saved.graves {
    grave.room.is_withheld
      or may_show_room(grave, register)
      or has_change(withheld_rooms, place)
      or has_change(corrected_rooms, place)
  } by {
    prove saved.graves.values().has(grave)
    if not grave.room.is_withheld and not doubts.cover(place) {
      if not is_among(place, audit.ready) {
        unrecorded_grave_is_empty(grave, register, saved, audit.ready, found, doubts)
        spec plot = with_plot_room(grave, register, doubts)
        spec same = with_count_for(scope, plot, saved)
        prove unchanged.has(plot)
        prove wanted.has(same) and not same.room.is_withheld
        prove same.room != grave.room or same == grave
        prove same.room == grave.room or has_change(corrections, place)
      } else if finished.first_where(it => it.place == place) is some(rebuilt) {
        spec same = with_count_for(scope, rebuilt, saved)
        prove unchanged.has(rebuilt)
        prove wanted.has(same) and not same.room.is_withheld
        prove same.room != grave.room or same == grave
        prove same.room == grave.room or has_change(corrections, place)
      } else {
        prove is_sent_or_finished(place, requests, finished)
        prove has_change(withheld_rooms, place)
      }
    }
  }

  held = Set.of(unresolved.filter_map(record => record.place()) + audit.disputed)
  Plan {
    withheld_rooms,
    corrected_rooms,
    new_sections,
    requests,
    released_rooms,
    shown_rooms: rooms_shown_by(wanted).filter(it => not saved.graves[it.place].room.is_withheld),
    reported: problems_within(scope, audit.problems, register, saved)
      + waiting.flat_map(request => request.waiting_problems(scope, register.sections)),
    waiting,
    problems: audit.problems,
    finished_count: finished.count(grave => scope.has(grave.place)),
    held_count: held.count(place => scope.has(place)),
    untraced_count: register.records.count(record => {
      record.search is not none and scope.overlaps(record.location.areas())
    }),
    unmeasured_count: unmeasured.count(place => scope.has(place)),
  }
}

fn recounted(saved: Grave, register: Survey) -> Room {
  rooms.recount(saved, register.probing(saved.place), register.reburials)
}

fn with_plot_room(plot: Grave, register: Survey, doubts: Doubts) -> Grave {
  Grave {
    ..plot,
    room: Room { ..recounted(plot, register), is_withheld: doubts.cover(plot.place) },
  }
}

pub fn rooms_shown_by(all: [Grave]) -> List<RoomChange> {
  all.filter_map(grave => {
    if grave.room.is_withheld { none } else { RoomChange { place: grave.place, room: grave.room } }
  })
}

// A grave that's about to be rewritten is included, since its room is out of date, and would stay
// so if it had to wait, the run stopped or the service refused it. So is a withheld one that's been
// probed since, or a later run that forgot the findings could release it without the probe.
fn rooms_to_withhold(
  register: Survey,
  saved: Cemetery,
  doubts: Doubts,
  requests: [Request],
) -> List<RoomChange> {
  claim every change in result {
    change.room.is_withheld and keeps_probe(change.room, change.place, saved)
  }

  claim every grave in saved.graves.values() {
    if doubts.cover(grave.place) and not grave.room.is_withheld { has_change(result, grave.place) }
  }

  claim every grave in saved.graves.values() {
    if not grave.room.is_withheld and is_sent_or_finished(grave.place, requests, []) {
      has_change(result, grave.place)
    }
  }

  outdated = Set.of(requests.flat_map(request => request.graves.map(grave => grave.place)))
  saved.graves.values()
    .filter(grave => if grave.room.is_withheld {
      recounted(grave, register).probed != grave.room.probed
    } else {
      doubts.cover(grave.place) or outdated.has(grave.place)
    })
    .map(grave => RoomChange { place: grave.place, room: recounted(grave, register).withheld() })
}

// A room that's still in doubt is left until it's released.
fn rooms_to_correct(wanted: [Grave], saved: Cemetery) -> List<RoomChange> {
  claim every change in result {
    any grave in wanted {
      grave.place == change.place and grave.room == change.room and not grave.room.is_withheld
    }
  }

  claim every grave in wanted {
    grave.room.is_withheld
      or saved.graves.get(grave.place)?.room == grave.room
      or has_change(result, grave.place)
  }

  wanted
    .filter(grave => not grave.room.is_withheld and grave.room != saved.graves[grave.place].room)
    .map(grave => RoomChange { place: grave.place, room: grave.room })
}
