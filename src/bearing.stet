// Picks out the problems that staff have to correct to finish the chosen sections.
part of plan

fn problems_within(
  scope: Scope,
  found: [Problem],
  register: Survey,
  saved: Cemetery,
) -> List<Problem> {
  if scope is :whole { return found }

  // The ids of those whom either server may have in a chosen section.
  var inside = Set<Text>(), moved_in = Set<Text>()
  for record in register.records {
    if scope.overlaps(record.location.areas()) { _ = inside.add(record.id) }
    if scope.overlaps(record.moved_within) { _ = moved_in.add(record.id) }
  }

  for entry in saved.untraced {
    if scope.overlaps(entry.areas(register.sections)) { _ = inside.add(entry.id()) }
  }

  // A problem with one of these holds one of those back, unless it's only being held itself.
  var joined = Set<Text>()
  for group in holds.linked_groups(register.records) {
    if group.any(record => inside.has(record.id)) { joined.extend(group.map(record => record.id)) }
  }

  found.filter(problem => {
    problem.kind == :unused_finding
      or scope.overlaps(problem.saved_areas)
      or problem.record_ids.any(id => inside.has(id) or moved_in.has(id))
      or (problem.kind != :linked and problem.record_ids.any(id => joined.has(id)))
  })
}
