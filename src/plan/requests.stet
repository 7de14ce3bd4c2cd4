// Makes the requests that save what the service lacks of the graves and entries that are ready.
part of plan

// What one request saves, as a whole or not at all.
pub data Request {
  graves: List<Grave>,
  untraced: List<Entry>,  // to create or replace
  traced: List<Text>,     // the ids to take off the untraced list
  areas: List<Area>,      // wherever those entries' new or saved locations could mean
}

pub fn Request.changes_untraced_list(self) -> Bool {
  not @untraced.is_empty() or not @traced.is_empty()
}

fn Request.is_empty(self) -> Bool { @graves.is_empty() and not @changes_untraced_list() }

pub fn Request.with_doubts(self, doubts: Doubts) -> Request {
  claim every grave in @graves { result.graves.any(it => it.place == grave.place) }

  Request { ..self, graves: @graves.map(grave => withheld_if_doubted(grave, doubts)) }
}

fn withheld_if_doubted(grave: Grave, doubts: Doubts) -> Grave {
  if doubts.cover(grave.place) { Grave { ..grave, room: grave.room.withheld() } } else { grave }
}

// Returns the requests for what the service lacks, and then the graves that it has already.
fn split_off_finished(
  ready: [Linked],
  register: Survey,
  saved: Cemetery,
) -> (List<Request>, List<Grave>) {
  claim is_split(ready, result.0, result.1, register, saved)
  claim every place: Place {
    if is_among(place, ready) and not is_converted(place, register, saved, []) {
      any request in result.0 { is_converted(place, register, saved, request.graves) }
    }
  }

  listed = Map.of(saved.untraced, entry => (entry.id(), entry))
  var requests = List<Request>(), finished = List<Grave>()
  for at, linked in ready {
    invariant every sent in requests {
      any it in ready { is_unsaved_part(sent, it, register, saved) }
    }

    invariant every grave in finished {
      is_among(grave.place, ready)
        and register.graves.get(grave.place) == grave
        and is_saved(grave, saved)
    }

    invariant every done in ready[..at] {
      every place in done.places { is_sent_or_finished(place, requests, finished) }
    }

    invariant every done in ready[..at] {
      every record in done.untraced { is_listed_or_sent(record, requests, register, saved) }
    }

    rebuilt = linked.places.map(place => register.graves[place])
    prove every i in 0..linked.places.size {
      rebuilt[i].place == linked.places[i] and register.graves.get(linked.places[i]) == rebuilt[i]
    }

    request = request_for(rebuilt, linked.untraced, register, saved, listed)
    prove is_unsaved_part(request, linked, register, saved)
    finished.append(rebuilt.filter(grave => is_saved(grave, saved)))
    if not request.is_empty() { requests.push(request) }
  }

  (requests, finished)
}

// What the service lacks of some graves and untraced burials that reburials join.
fn request_for(
  rebuilt: [Grave],
  lost: [Record],
  register: Survey,
  saved: Cemetery,
  listed: Map<Text, Entry>,
) -> Request {
  proved require is_index_of(listed, saved.untraced)
  claim result.graves == rebuilt.filter(grave => not is_saved(grave, saved))
  claim every entry in result.untraced {
    any record in lost { is_entry_of(entry, record, register) }
  }

  claim every record in lost {
    is_listed(record, register, saved.untraced + result.untraced)
  }

  claim every id in result.traced {
    any grave in rebuilt { has_burial(grave, id) }
  }

  claim every entry in saved.untraced {
    every grave in rebuilt {
      not has_burial(grave, entry.id()) or result.traced.has(entry.id())
    }
  }

  traced = graves.record_ids_in(rebuilt).filter(id => listed.has(id))
  entries = lost
    .map(record => untraced.entry_of(record, register.reburials))
    .filter(entry => listed.get(entry.id()) != entry)
  replaced = (entries.map(entry => entry.id()) + traced).filter_map(id => copy listed.get(id))
  areas = untraced.areas_of(entries + replaced, register.sections)
  Request {
    graves: rebuilt.filter(grave => not is_saved(grave, saved)),
    untraced: entries,
    traced,
    areas,
  }
}

fn is_saved(grave: Grave, saved: Cemetery) -> Bool {
  saved.graves.get(grave.place) is some(other)
    and other.burials == grave.burials
    and other.former_burials == grave.former_burials
}
