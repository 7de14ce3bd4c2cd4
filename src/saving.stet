// Carries out a plan on the new service.
import ./graves { Grave }
import ./plan { Group, Plan, RoomChange }
import ./problems { Problem }
import ./service { Refusal, Revision, Service }

// How far a run has got, which the staff are told even if it then fails.
pub data Progress {
  saved_count: Int = 0,
  refusals: List<Problem> = [],
  refused_rooms: List<Problem> = [],
}

const rooms_per_request = 500

// Whether the service has accepted each of these changes.
spec fn are_made(changes: [RoomChange]) -> Bool {
  every change in changes {
    any Service.set_rooms(_, _, rooms) returned _ { rooms.has(change) }
  }
}

spec fn is_dealt_with(group: Group, refusals: [Problem]) -> Bool {
  any Service.save_graves(_, _, sent) returned _ { sent == group } or every grave in group.graves {
    any problem in refusals {
      problem.kind == :refused and problem.graves == [grave.place.label()]
    }
  }
}

pub fn save(planned: Plan, new_service: Service, planned_from: Revision, edit progress: Progress) {
  // Only what's planned is sent, and each group of graves is sent whole.
  claim before Service.save_graves(_, _, group) { planned.groups.has(group) }
  claim before Service.add_sections(_, _, names) { names == planned.new_sections }
  claim before Service.set_rooms(_, _, rooms) {
    every change in rooms {
      (planned.withheld_rooms + planned.corrected_rooms + planned.released_rooms).has(change)
    }
  }

  // No grave is sent until the room that's showing has been withheld or corrected.
  claim before Service.save_graves(_, _, _) {
    are_made(planned.withheld_rooms + planned.corrected_rooms)
  }

  // If it finishes, every room has been changed, and every group saved or its refusal noted.
  claim if succeeds {
    are_made(planned.withheld_rooms + planned.corrected_rooms) and are_made(planned.released_rooms)
  }

  claim if succeeds {
    every group in planned.groups { is_dealt_with(group, progress.refusals) }
  }

  urgent = planned.withheld_rooms + planned.corrected_rooms
  var revision = change_rooms(urgent, new_service, planned_from, edit progress.refused_rooms)
  if not planned.new_sections.is_empty() {
    revision = new_service.add_sections(revision, planned.new_sections)
  }

  // A group that's refused mustn't keep every later one from being saved, run after run.
  for group in planned.groups {
    revision = new_service.save_graves(revision, group) catch Refusal(refusal) {
      progress.refusals.append(group.graves.map(grave => refusal_problem(grave, refusal)))
      continue
    }

    progress.saved_count += group.graves.size
  }

  _ = change_rooms(planned.released_rooms, new_service, revision, edit progress.refused_rooms)
}

// If the service refuses any, it fails once it has made all of the others.
fn change_rooms(
  changes: [RoomChange],
  new_service: Service,
  from: Revision,
  edit refused: List<Problem>,
) -> Revision {
  claim before Service.set_rooms(_, _, rooms) {
    every change in rooms { changes.has(change) }
  }

  claim if succeeds { are_made(changes) }

  var revision = from, last_refusal: Refusal? = none
  for start in 0..changes.size by rooms_per_request {
    batch = changes[start..].first_items(rooms_per_request)
    revision = new_service.set_rooms(revision, batch) catch Refusal(_) {
      for change in batch {
        revision = new_service.set_rooms(revision, [change]) catch Refusal(refusal) {
          refused.push(refused_room_problem(change, refusal))
          last_refusal = refusal
          continue
        }
      }

      continue
    }
  }

  if last_refusal is some(refusal) { fail refusal }
  revision
}

fn refused_room_problem(change: RoomChange, refusal: Refusal) -> Problem {
  Problem {
    kind: :refused,
    graves: [change.place.label()],
    record_ids: [],
    detail: "its room can't be changed: {refusal.reason}",
  }
}

fn refusal_problem(grave: Grave, refusal: Refusal) -> Problem {
  Problem {
    kind: :refused,
    graves: [grave.place.label()],
    record_ids: grave.record_ids(),
    detail: refusal.reason,
  }
}
