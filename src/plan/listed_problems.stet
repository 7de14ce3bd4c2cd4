// Picks out the problems that staff have to correct to finish the chosen sections.
part of plan

fn problems_within(
  scope: Scope,
  found: [Problem],
  register: Survey,
  saved: Cemetery,
) -> List<Problem> {
  claim lists_all_within(scope, result, found, register)

  if scope is :whole { return found }

  // The ids of those whom either server may have in a chosen section.
  listed = saved.untraced.filter(entry => scope.overlaps(entry.areas(register.sections)))
  var inside = ids_where(register.records, record => scope.overlaps(record.location.areas()))
  inside.extend(listed.map(entry => entry.id()))
  moved_in = ids_where(register.records, record => scope.overlaps(record.moved_within))

  // A problem with one of these holds one of those back, unless it's only being held itself.
  var joined = Set<Text>()
  for group in holds.groups_of(register.records) {
    if group.any(record => inside.has(record.id)) { joined.extend(group.map(record => record.id)) }
  }

  found.filter(problem => {
    problem.kind == :unused_finding
      or scope.overlaps(problem.saved_areas)
      or problem.record_ids.any(id => inside.has(id) or moved_in.has(id))
      or (problem.kind != :linked and problem.record_ids.any(id => joined.has(id)))
  })
}
