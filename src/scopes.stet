// The part of the cemetery that a run converts.
import ./places { Area, Place, Sections }

pub type Scope =
  | whole
  | only(Set<Text>)  // these sections, as the service spells them

pub spec fn is_chosen(place: Place, scope: Scope) -> Bool {
  if scope is :only(chosen) { chosen.has(place.section) } else { true }
}

pub data UnknownSection { name: Text }

// Fails with the first name that isn't just one of the sections.
pub fn choose(names: [Text], sections: Sections) -> Scope {
  claim fails == any name in names { sections.find(name) is none }
  claim if succeeds {
    every place: Place {
      is_chosen(place, result)
        == (names.is_empty() or any name in names { sections.find(name) == place.section })
    }
  }

  if names.is_empty() { return :whole }

  var chosen = Set<Text>()
  for name in names {
    _ = chosen.add(sections.find(name) else fail UnknownSection { name })
  }

  :only(chosen)
}

pub fn Scope.has(self, place: Place) -> Bool {
  match self {
    :whole => true
    :only(chosen) => chosen.has(place.section)
  }
}

// The sections that the areas name, and that aren't chosen.
pub fn Scope.left_out(self, areas: [Area]) -> List<Text> {
  :only(chosen) = self else return []
  Set.of(areas.filter_map(area => area.section)).difference(chosen).keys()
}

// Whether any of the areas could mean a chosen section.
pub fn Scope.overlaps(self, areas: [Area]) -> Bool {
  match self {
    :whole => true
    :only(chosen) => areas.any(area => area.section.map(name => chosen.has(name)) else true)
  }
}
