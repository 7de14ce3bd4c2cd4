// What a run with --only leaves for a later one.
part of plan

// A request is sent whole or not at all, so one with any part outside the scope has to wait.
fn Group.is_within(self, scope: Scope, sections: Sections) -> Bool {
  @graves.all(grave => scope.has(grave.place))
    and @untraced.all(entry => scope.overlaps(entry.areas(sections)))
}

fn Group.record_ids(self) -> List<Text> {
  graves.record_ids_in(@graves) + @untraced.map(entry => entry.id())
}

// These stay unsaved, so they're unresolved, and have to be known before any room is worked out.
fn waiting_records(
  ready: [Linked],
  register: Survey,
  saved: Cemetery,
  scope: Scope,
) -> List<Record> {
  if scope is :whole { return [] }

  (unsaved, _) = split_off_finished(ready, register, saved, Doubts([], []))
  waiting = unsaved.filter(group => not group.is_within(scope, register.sections))
  ids = Set.of(waiting.flat_map(group => group.record_ids()))
  register.records.filter(record => ids.has(record.id))
}
