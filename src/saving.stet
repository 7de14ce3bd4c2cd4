// Carries out a plan on the new service.
import ./graves { Grave, Room }
import ./holds { Doubts }
import ./places { Place }
import ./plan { Request, Plan, RoomChange }
import ./problems { Problem }
import ./service { Refusal, Revision, Service }

// How far a run has got, which the staff are told even if it then fails.
pub data Progress {
  saved_count: Int = 0,
  refused_graves: List<Problem> = [],   // one for each grave, so the summary can count them as held
  refused_entries: List<Problem> = [],  // one for all of a request's entries
  refused_rooms: List<Problem> = [],
}

pub fn Progress.refusals(self) -> List<Problem> {
  @refused_graves + @refused_entries + @refused_rooms
}

const rooms_per_request = 500

// Whether the service has accepted each of these changes.
spec fn are_made(changes: [RoomChange]) -> Bool {
  every change in changes {
    any Service.set_rooms(_, _, rooms) returned _ { rooms.has(change) }
  }
}

// Whether `sent` is the planned request, with at most more of its rooms withheld.
spec fn is_as_planned(sent: Request, request: Request) -> Bool {
  sent.untraced == request.untraced
    and sent.traced == request.traced
    and sent.graves.size == request.graves.size
    and every i, grave in request.graves {
      sent.graves[i] == grave
        or sent.graves[i] == Grave { ..grave, room: Room { ..grave.room, is_withheld: true } }
    }
}

spec fn is_accepted(request: Request) -> Bool {
  any Service.send(_, _, sent) returned _ { is_as_planned(sent, request) }
}

spec fn is_noted(request: Request, refused_graves: [Problem], refused_entries: [Problem]) -> Bool {
  every grave in request.graves {
    any problem in refused_graves {
      problem.kind == :refused and problem.graves == [grave.place.label()]
    }
  }
    and every entry in request.untraced {
      any problem in refused_entries { problem.record_ids.has(entry.id()) }
    }
    and (request.graves.size > 0 or refused_entries.size > 0)
}

spec fn is_held_by_refusal(place: Place, requests: [Request], progress: Progress) -> Bool {
  any request in requests {
    holds.includes(request.areas, place)
      and is_noted(request, progress.refused_graves, progress.refused_entries)
  }
}

spec fn keeps_refusals(was: Progress, now: Progress) -> Bool {
  every problem in was.refused_graves { now.refused_graves.has(problem) }
    and every problem in was.refused_entries { now.refused_entries.has(problem) }
}

pub fn save(planned: Plan, new_service: Service, planned_from: Revision, edit progress: Progress) {
  // Only what's planned is sent, with at most more room withheld, and each request is sent whole.
  claim before Service.send(_, _, sent) {
    any request in planned.requests { is_as_planned(sent, request) }
  }

  claim before Service.add_sections(_, _, names) { names == planned.new_sections }
  claim before Service.set_rooms(_, _, rooms) {
    every change in rooms {
      (change.room.is_withheld
          and any request in planned.requests { holds.includes(request.areas, change.place) })
        or (planned.rooms.withheld + planned.rooms.corrected + planned.rooms.released).has(change)
    }
  }

  // No grave is sent until the room that's showing has been withheld or corrected.
  claim before Service.send(_, _, _) { are_made(planned.rooms.withheld + planned.rooms.corrected) }

  // If it finishes, every room has been changed but those that a refused entry holds back, and
  // every request has been saved or its refusal noted.
  claim if succeeds { are_made(planned.rooms.withheld + planned.rooms.corrected) }

  claim if succeeds {
    every change in planned.rooms.released {
      is_held_by_refusal(change.place, planned.requests, progress)
        or any Service.set_rooms(_, _, rooms) returned _ { rooms.has(change) }
    }
  }

  claim if succeeds {
    every request in planned.requests {
      is_accepted(request) or is_noted(request, progress.refused_graves, progress.refused_entries)
    }
  }

  urgent = planned.rooms.withheld + planned.rooms.corrected
  var revision = change_rooms(urgent, new_service, planned_from, edit progress.refused_rooms)
  if not planned.new_sections.is_empty() {
    revision = new_service.add_sections(revision, planned.new_sections)
  }

  // The plan's rooms count on its changes to the untraced list, so those go first. If one is
  // refused, its burials are unresolved after all, and no room may show where they might be.
  list_changes = planned.requests.filter(request => request.changes_untraced_list())
  var doubts = Doubts([], [])
  newly_shown = save_each(list_changes, new_service, edit revision, edit doubts, edit progress)
  doubted = (planned.rooms.still_shown + newly_shown)
    .filter(it => doubts.cover(it.place))
    .map(it => RoomChange { ..it, room: it.room.withheld() })
  revision = change_rooms(doubted, new_service, revision, edit progress.refused_rooms)

  graves_only = planned.requests.filter(request => not request.changes_untraced_list())
  _ = save_each(graves_only, new_service, edit revision, edit doubts, edit progress)

  released = planned.rooms.released.filter(change => not doubts.cover(change.place))
  _ = change_rooms(released, new_service, revision, edit progress.refused_rooms)
}

// Sends each request with its doubted rooms withheld, and adds to `doubts` wherever a refused one's
// entries might be. Returns the rooms that it has put on show.
fn save_each(
  requests: [Request],
  new_service: Service,
  edit revision: Revision,
  edit doubts: Doubts,
  edit progress: Progress,
) -> List<RoomChange> {
  claim before Service.send(_, _, sent) {
    any request in requests { is_as_planned(sent, request) }
  }

  claim if succeeds {
    every request in requests {
      is_accepted(request) or is_noted(request, progress.refused_graves, progress.refused_entries)
    }
  }

  claim every place: Place {
    not doubts.cover(place)
      or (old doubts).cover(place)
      or is_held_by_refusal(place, requests, progress)
  }

  claim keeps_refusals(old progress, progress)

  var shown = List<RoomChange>()
  for at, request in requests {
    invariant keeps_refusals(old progress, progress)
    invariant every done in requests[..at] {
      is_accepted(done) or is_noted(done, progress.refused_graves, progress.refused_entries)
    }

    invariant every place: Place {
      not doubts.cover(place)
        or (old doubts).cover(place)
        or is_held_by_refusal(place, requests, progress)
    }

    sent = request.with_doubts(doubts)
    if save_request(sent, new_service, edit revision, edit progress) {
      shown.append(plan.rooms_shown_by(sent.graves))
    } else {
      doubts.add(request.areas)
    }
  }

  shown
}

// Returns false if it's refused, which mustn't keep every later request from being saved, run after
// run.
fn save_request(
  request: Request,
  new_service: Service,
  edit revision: Revision,
  edit progress: Progress,
) -> Bool {
  claim before Service.send(_, _, sent) { sent == request }
  claim if succeeds {
    if result {
      any Service.send(_, _, sent) returned _ { sent == request }
    } else {
      is_noted(request, progress.refused_graves, progress.refused_entries)
    }
  }

  claim keeps_refusals(old progress, progress)

  revision = new_service.send(revision, request) catch Refusal(refusal) {
    progress.refused_graves.append(request.graves.map(grave => refusal_problem(grave, refusal)))

    // Someone who was traced is listed with their grave, if that was sent.
    if not request.untraced.is_empty() or request.graves.is_empty() {
      progress.refused_entries.push(refused_entries_problem(request, refusal))
    }

    return false
  }

  progress.saved_count += request.graves.size
  true
}

// If the service refuses any, it fails once it has made all of the others.
fn change_rooms(
  changes: [RoomChange],
  new_service: Service,
  from: Revision,
  edit refused: List<Problem>,
) -> Revision {
  claim before Service.set_rooms(_, _, rooms) {
    every change in rooms { changes.has(change) }
  }

  claim if succeeds { are_made(changes) }

  var revision = from, last_refusal: Refusal? = none
  for start in 0..changes.size by rooms_per_request {
    batch = changes[start..].first_items(rooms_per_request)
    revision = new_service.set_rooms(revision, batch) catch Refusal(_) {
      for change in batch {
        revision = new_service.set_rooms(revision, [change]) catch Refusal(refusal) {
          refused.push(refused_room_problem(change, refusal))
          last_refusal = refusal
          continue
        }
      }

      continue
    }
  }

  if last_refusal is some(refusal) { fail refusal }
  revision
}

fn refused_room_problem(change: RoomChange, refusal: Refusal) -> Problem {
  Problem {
    kind: :refused,
    graves: [change.place.label()],
    record_ids: [],
    detail: "its room can't be changed: {refusal.reason}",
  }
}

fn refusal_problem(grave: Grave, refusal: Refusal) -> Problem {
  Problem {
    kind: :refused,
    graves: [grave.place.label()],
    record_ids: grave.record_ids(),
    detail: refusal.reason,
  }
}

fn refused_entries_problem(request: Request, refusal: Refusal) -> Problem {
  Problem {
    kind: :refused,
    graves: ["untraced"],
    record_ids: request.untraced.map(entry => entry.id()) + request.traced,
    detail: refusal.reason,
  }
}
