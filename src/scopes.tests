fn chosen_by(names: [Text]) -> Scope {
  choose(names, Sections(["A", "Section B", "Old Ground", "D", "Sec. D"]))
}

test "a section is chosen by any spelling of its name" {
  expect chosen_by([]) == :whole
  expect chosen_by(["sec. a", "A"]) == :only(Set.of(["A"]))
  expect chosen_by(["b", "OLD-GROUND"]) == :only(Set.of(["Section B", "Old Ground"]))
}

test "a name has to be just one section" {
  name = each("C", "D", "A/1", "A or B", "A?", "/", "")
  expect chosen_by(["A", name]) fails UnknownSection { .. }
}
