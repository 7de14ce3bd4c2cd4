// What the summary says of the chosen sections.
part of plan

pub data Counts {
  finished: Int,
  held: Int,
  untraced: Int,
  unmeasured: Int,  // the graves that are withheld only for untraced burials
}

fn Counts.new(
  finished: [Grave],
  unresolved: [Record],
  disputed: [Place],
  unmeasured: [Place],
  register: Survey,
  scope: Scope,
) -> Counts {
  held = Set.of(unresolved.filter_map(record => record.place()) + disputed)
  Counts {
    finished: finished.count(grave => scope.has(grave.place)),
    held: held.count(place => scope.has(place)),
    untraced: register.records.count(record => {
      record.search is not none and scope.overlaps(record.location.areas())
    }),
    unmeasured: unmeasured.count(place => scope.has(place)),
  }
}
