// Why a saved grave only shows room that it may, once a plan's changes to rooms are made.
part of plan

// Whether the saved grave may be given this one's room.
spec fn is_wanted(grave: Grave, register: Survey, saved: Cemetery, found: [Problem]) -> Bool {
  grave.room.is_withheld
    or (not is_in_doubt(grave.place, register, found)
      and keeps_probe(grave.room, grave.place, saved)
      and saved.graves.get(grave.place) is some(was)
      and may_show_room(Grave { ..was, room: grave.room }, register))
}

spec fn is_empty_plot(grave: Grave, register: Survey) -> Bool {
  grave.is_empty() and not register.graves.has(grave.place)
}

// Whether `wanted` has each finished grave and each empty plot with its new room, and no other.
spec fn are_wanted_for(
  wanted: [Grave],
  finished: [Grave],
  register: Survey,
  saved: Cemetery,
  doubts: Doubts,
  scope: Scope,
) -> Bool {
  every grave in wanted {
    any was in finished {
      grave == with_count_for(scope, withheld_if_doubted(was, doubts), saved)
    }
      or any plot in saved.graves.values() {
        is_empty_plot(plot, register)
          and grave == with_count_for(scope, with_plot_room(plot, register, doubts), saved)
      }
  }
    and every was in finished {
      wanted.has(with_count_for(scope, withheld_if_doubted(was, doubts), saved))
    }
    and every plot in saved.graves.values() {
      if is_empty_plot(plot, register) {
        wanted.has(with_count_for(scope, with_plot_room(plot, register, doubts), saved))
      }
    }
}

// Whether the changes withhold each room that's doubted or out of date, and give the others the
// rooms in `wanted`.
spec fn are_changes_to(
  wanted: [Grave],
  changes: RoomChanges,
  unsaved: [Request],
  saved: Cemetery,
  doubts: Doubts,
  scope: Scope,
) -> Bool {
  every change in changes.withheld {
    change.room.is_withheld and keeps_probe(change.room, change.place, saved)
  }
    and every grave in saved.graves.values() {
      if doubts.cover(grave.place) or is_sent_or_finished(grave.place, unsaved, []) {
        grave.room.is_withheld or has_change(changes.withheld, grave.place)
      }
    }
    and every change in changes.corrected + changes.released {
      not change.room.is_withheld
        and any grave in wanted { grave.place == change.place and grave.room == change.room }
    }
    and every change in changes.released { is_chosen(change.place, scope) }
    and every grave in wanted {
      if saved.graves.get(grave.place) is some(was) and not was.room.is_withheld {
        grave.room.is_withheld
          or was.room == grave.room
          or has_change(changes.corrected, grave.place)
      }
    }
}

// A saved grave that the register has no records of is either in doubt or an empty plot.
proof fn unrecorded_grave_is_empty(
  grave: Grave,
  register: Survey,
  saved: Cemetery,
  ready: [Linked],
  found: [Problem],
  doubts: Doubts,
) {
  require is_settled(register, saved, ready, found, doubts), not doubts.cover(grave.place)
  require saved.graves.get(grave.place) == grave
  require not is_among(grave.place, ready) or not register.graves.has(grave.place)
  claim grave.is_empty() and not register.graves.has(grave.place)
  claim may_show_room(with_plot_room(grave, register, doubts), register)

  undoubted_grave_has_everyone(grave.place, register, saved, ready, found, doubts)
}

proof fn lower_count_may_show(grave: Grave, lower: Int, register: Survey) {
  require may_show_room(grave, register), grave.room.places is some(count) and 0 <= lower < count
  claim may_show_room(Grave { ..grave, room: Room { ..grave.room, places: lower } }, register)
}

proof fn count_is_wanted(
  grave: Grave,
  scope: Scope,
  register: Survey,
  saved: Cemetery,
  found: [Problem],
) {
  require is_wanted(grave, register, saved, found)
  claim is_wanted(with_count_for(scope, grave, saved), register, saved, found)

  if not grave.room.is_withheld
      and raises_count(grave.room, grave.place, saved)
      and saved.graves.get(grave.place) is some(was)
      and was.room.places is some(shown) {
    lower_count_may_show(Grave { ..was, room: grave.room }, shown, register)
  }
}

proof fn graves_are_wanted(
  wanted: [Grave],
  unsaved: [Request],
  finished: [Grave],
  register: Survey,
  saved: Cemetery,
  audit: Audit,
  doubts: Doubts,
  scope: Scope,
) {
  require is_settled(register, saved, audit.ready, audit.problems, doubts), is_by_place(saved)
  require is_split(audit.ready, unsaved, finished, register, saved)
  require are_wanted_for(wanted, finished, register, saved, doubts, scope)
  claim every grave in wanted { is_wanted(grave, register, saved, audit.problems) }
  claim every grave in wanted {
    is_chosen(grave.place, scope) or not raises_count(grave.room, grave.place, saved)
  }

  found = audit.problems
  prove every was in finished {
    is_wanted(
      with_count_for(scope, withheld_if_doubted(was, doubts), saved),
      register,
      saved,
      found,
    )
  } by {
    spec grave = withheld_if_doubted(was, doubts)
    ready_grave_is_sound(grave, register, saved, audit.ready, found, doubts)
    count_is_wanted(grave, scope, register, saved, found)
  }

  prove every plot in saved.graves.values() {
    if is_empty_plot(plot, register) {
      is_wanted(
        with_count_for(scope, with_plot_room(plot, register, doubts), saved),
        register,
        saved,
        found,
      )
    }
  } by {
    if not doubts.cover(plot.place) {
      unrecorded_grave_is_empty(plot, register, saved, audit.ready, found, doubts)
    }

    count_is_wanted(with_plot_room(plot, register, doubts), scope, register, saved, found)
  }
}

// A saved grave that isn't in doubt is about to be rewritten, or else is wanted as showing room.
proof fn undoubted_grave_is_wanted(
  grave: Grave,
  wanted: [Grave],
  unsaved: [Request],
  finished: [Grave],
  register: Survey,
  saved: Cemetery,
  audit: Audit,
  doubts: Doubts,
  scope: Scope,
) {
  require is_settled(register, saved, audit.ready, audit.problems, doubts)
  require is_split(audit.ready, unsaved, finished, register, saved)
  require are_wanted_for(wanted, finished, register, saved, doubts, scope)
  require saved.graves.get(grave.place) == grave, not doubts.cover(grave.place)
  claim is_sent_or_finished(grave.place, unsaved, [])
    or any same in wanted { same.place == grave.place and not same.room.is_withheld }

  if not is_among(grave.place, audit.ready) {
    unrecorded_grave_is_empty(grave, register, saved, audit.ready, audit.problems, doubts)
  }
}

proof fn rooms_are_sound(
  changes: RoomChanges,
  unsaved: [Request],
  finished: [Grave],
  register: Survey,
  saved: Cemetery,
  audit: Audit,
  doubts: Doubts,
  scope: Scope,
) {
  require is_settled(register, saved, audit.ready, audit.problems, doubts), is_by_place(saved)
  require is_split(audit.ready, unsaved, finished, register, saved)
  require knows_probe_days(register, saved)
  require changes == RoomChanges(unsaved, finished, register, saved, doubts, scope)
  claim every change in changes.corrected + changes.released {
    not is_in_doubt(change.place, register, audit.problems)
      and keeps_probe(change.room, change.place, saved)
      and (is_chosen(change.place, scope) or not raises_count(change.room, change.place, saved))
      and saved.graves.get(change.place) is some(grave)
      and may_show_room(Grave { ..grave, room: change.room }, register)
  }

  claim every grave in saved.graves.values() {
    if is_in_doubt(grave.place, register, audit.problems) and not grave.room.is_withheld {
      has_change(changes.withheld, grave.place)
    }
  }

  claim every place, grave in saved.graves {
    grave.room.is_withheld
      or may_show_room(grave, register)
      or has_change(changes.withheld, place)
      or has_change(changes.corrected, place)
  }

  wanted = wanted_graves(finished, register, saved, doubts, scope)
  graves_are_wanted(wanted, unsaved, finished, register, saved, audit, doubts, scope)
  prove every place, grave in saved.graves {
    if not doubts.cover(place) and not is_sent_or_finished(place, unsaved, []) {
      any same in wanted { same.place == place and not same.room.is_withheld }
    }
  } by {
    undoubted_grave_is_wanted(
      grave, wanted, unsaved, finished, register, saved, audit, doubts, scope,
    )
  }
}
