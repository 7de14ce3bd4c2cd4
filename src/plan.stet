// Decides what one run sends to the new service, and what it tells the staff.
import ./dates { Date }
import ./graves { Grave, Room }
import ./holds { Doubts }
import ./places { Sections }
import ./problems { Problem }
import ./records { Row }
import ./survey { Survey }

pub data Plan {
  new_sections: List<Text>,
  groups: List<List<Grave>>,  // each is saved as a whole, or not at all
  problems: List<Problem>,
  held_count: Int,
}

pub fn Plan.new(rows: [Row], named_sections: [Text], today: Date) -> Plan {
  new_sections = places.missing_sections(named_sections, [])
  register = Survey(rows, Sections(new_sections), today)
  decided = holds.decide(register.records, register.problems)
  ready = decided.ready.map(group => group.map(place => register.graves[place]))
  doubts = Doubts(decided.unresolved)

  Plan {
    new_sections,
    groups: ready.map(group => group.map(grave => with_doubts(grave, doubts))),
    problems: register.problems + decided.problems,
    held_count: records.by_place(decided.unresolved).size,
  }
}

fn with_doubts(grave: Grave, doubts: Doubts) -> Grave {
  Grave { ..grave, room: Room { ..grave.room, is_withheld: doubts.cover(grave.place) } }
}
