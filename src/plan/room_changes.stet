// Changes the rooms of the graves that the service has already.
part of plan

pub data RoomChange is Json { place: Place, room: Room }

// Room that's showing is withheld or corrected before anything else is sent, so that a run which
// stops halfway has done the most urgent part. Room is released last.
pub data RoomChanges {
  withheld: List<RoomChange>,
  corrected: List<RoomChange>,
  released: List<RoomChange>,
  still_shown: List<RoomChange>,  // once rooms are withheld and corrected
}

// `unsaved` has every request, whether it's sent or waits.
fn RoomChanges.new(
  unsaved: [Request],
  finished: [Grave],
  register: Survey,
  saved: Cemetery,
  doubts: Doubts,
  scope: Scope,
) -> RoomChanges {
  proved require is_by_place(saved), knows_probe_days(register, saved)
  claim are_changes_to(
    wanted_graves(finished, register, saved, doubts, scope),
    result,
    unsaved,
    saved,
    doubts,
    scope,
  )

  wanted = wanted_graves(finished, register, saved, doubts, scope)
  corrections = rooms_to_correct(wanted, saved)
  RoomChanges {
    withheld: rooms_to_withhold(register, saved, doubts, unsaved),
    corrected: corrections.filter(it => not saved.withholds(it.place)),
    released: corrections.filter(it => saved.withholds(it.place) and scope.has(it.place)),
    still_shown: rooms_shown_by(wanted).filter(it => not saved.withholds(it.place)),
  }
}

fn Cemetery.withholds(self, place: Place) -> Bool { @graves[place].room.is_withheld }

// The saved graves whose burials are right, with the rooms that they should have. Those are the
// finished ones, and the empty plots that staff have entered in the new service.
fn wanted_graves(
  finished: [Grave],
  register: Survey,
  saved: Cemetery,
  doubts: Doubts,
  scope: Scope,
) -> List<Grave> {
  claim are_wanted_for(result, finished, register, saved, doubts, scope)

  unchanged = finished.map(grave => withheld_if_doubted(grave, doubts))
    + empty_plots(register, saved).map(plot => with_plot_room(plot, register, doubts))
  unchanged.map(grave => with_count_for(scope, grave, saved))
}

fn empty_plots(register: Survey, saved: Cemetery) -> List<Grave> {
  saved.graves.values().filter(grave => grave.is_empty() and not register.graves.has(grave.place))
}

fn recounted(saved: Grave, register: Survey) -> Room {
  rooms.recount(saved, register.probing(saved.place), register.reburials)
}

fn with_plot_room(plot: Grave, register: Survey, doubts: Doubts) -> Grave {
  Grave {
    ..plot,
    room: Room { ..recounted(plot, register), is_withheld: doubts.cover(plot.place) },
  }
}

// Room that isn't there can't wait to be corrected, in any section, but a higher count can.
fn with_count_for(scope: Scope, take grave: Grave, saved: Cemetery) -> Grave {
  if not scope.has(grave.place)
      and saved.graves.get(grave.place)?.room.places is some(shown)
      and grave.room.places is some(count)
      and 0 <= shown < count {
    Grave { ..grave, room: Room { ..grave.room, places: shown } }
  } else {
    grave
  }
}

pub fn rooms_shown_by(all: [Grave]) -> List<RoomChange> {
  all.filter_map(grave => {
    if grave.room.is_withheld { none } else { RoomChange { place: grave.place, room: grave.room } }
  })
}

// A grave that's about to be rewritten is included, since its room is out of date, and would stay
// so if it had to wait, the run stopped or the service refused it. So is a withheld one that's been
// probed since, or a later run that forgot the findings could release it without the probe.
fn rooms_to_withhold(
  register: Survey,
  saved: Cemetery,
  doubts: Doubts,
  requests: [Request],
) -> List<RoomChange> {
  proved require is_by_place(saved), knows_probe_days(register, saved)
  claim every change in result {
    change.room.is_withheld and keeps_probe(change.room, change.place, saved)
  }

  claim every grave in saved.graves.values() {
    if doubts.cover(grave.place) and not grave.room.is_withheld { has_change(result, grave.place) }
  }

  claim every grave in saved.graves.values() {
    if not grave.room.is_withheld and is_sent_or_finished(grave.place, requests, []) {
      has_change(result, grave.place)
    }
  }

  outdated = Set.of(requests.flat_map(request => request.graves.map(grave => grave.place)))
  saved.graves.values()
    .filter(grave => if grave.room.is_withheld {
      recounted(grave, register).probed != grave.room.probed
    } else {
      doubts.cover(grave.place) or outdated.has(grave.place)
    })
    .map(grave => RoomChange { place: grave.place, room: recounted(grave, register).withheld() })
}

// A room that's still in doubt is left until it's released.
fn rooms_to_correct(wanted: [Grave], saved: Cemetery) -> List<RoomChange> {
  claim every change in result {
    any grave in wanted {
      grave.place == change.place and grave.room == change.room and not grave.room.is_withheld
    }
  }

  claim every grave in wanted {
    grave.room.is_withheld
      or saved.graves.get(grave.place)?.room == grave.room
      or has_change(result, grave.place)
  }

  wanted
    .filter(grave => not grave.room.is_withheld and grave.room != saved.graves[grave.place].room)
    .map(grave => RoomChange { place: grave.place, room: grave.room })
}
