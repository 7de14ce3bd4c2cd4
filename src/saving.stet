// Carries out a plan on the new service.
import ./graves { Grave }
import ./plan { Plan }
import ./problems { Problem }
import ./service { Refusal, Revision, Service }

// How far a run has got, which the staff are told even if it then fails.
pub data Progress { saved_count: Int = 0, refusals: List<Problem> = [] }

const rooms_per_request = 500

pub fn save(planned: Plan, new_service: Service, planned_from: Revision, edit progress: Progress) {
  var revision = planned_from
  for rooms in (planned.withheld_rooms + planned.corrected_rooms).chunks(rooms_per_request) {
    revision = new_service.set_rooms(revision, rooms)
  }

  if not planned.new_sections.is_empty() {
    revision = new_service.add_sections(revision, planned.new_sections)
  }

  // A group that's refused mustn't keep every later one from being saved, run after run.
  for group in planned.groups {
    revision = new_service.save_graves(revision, group) catch Refusal(refusal) {
      progress.refusals.append(group.map(grave => refusal_problem(grave, refusal)))
      continue
    }

    progress.saved_count += group.size
  }

  for rooms in planned.released_rooms.chunks(rooms_per_request) {
    revision = new_service.set_rooms(revision, rooms)
  }
}

fn refusal_problem(grave: Grave, refusal: Refusal) -> Problem {
  Problem {
    kind: :refused,
    graves: [grave.place.label()],
    record_ids: (grave.burials + grave.former_burials).map(burial => burial.record),
    detail: refusal.reason,
  }
}
