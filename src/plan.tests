import ./helpers { describe, summarize }

const ann = Row { id: "1", name: "Ann", location: "A1", buried: "1890", capacity: "3" }
const bob = Row { id: "2", name: "Bob", location: "a/01", buried: "1900" }
const cy = Row { id: "3", name: "Cy", location: "B1", buried: "1910", capacity: "2" }
const reburied_ann = Row { id: "4", name: "Ann", location: "B1", buried: "1920", reburial_of: "1" }

fn first_plan(rows: [Row], found: [Finding] = []) -> Plan {
  Plan(rows, Cemetery {}, ["A", "B"], "2027-01-07", found)
}

// Each request that's saved, as in "A/1 Ann Bob (room 1) + B/1 Cy (withheld)".
fn saved(plan: Plan) -> List<Text> {
  plan.requests.map(request => {
    request.graves
      .map(grave => {
        words = [grave.place.label()] + grave.burials.map(burial => burial.name)
        "{words.join(" ")} ({describe(grave.room)})"
      })
      .join(" + ")
  })
}

test "a sound register is converted whole" {
  plan = first_plan([bob, ann, cy])
  expect saved(plan) == ["A/1 Ann Bob (room 1)", "B/1 Cy (room 1)"]
  expect plan.new_sections == ["A", "B"] and plan.problems.is_empty() and plan.counts.held == 0
}

test "someone who was reburied rests only in the later grave" {
  expect saved(first_plan([ann, bob, cy, reburied_ann]))
    == ["A/1 Bob (room 1) + B/1 Cy Ann (room 0)"]
}

test "a contradiction holds back its whole grave, and no other" {
  plan = first_plan([ann, Row { ..bob, died: "1901" }, cy])
  expect saved(plan) == ["B/1 Cy (room 1)"]
  expect summarize(plan.problems) == ["dates_out_of_order 2"] and plan.counts.held == 1
}

test "a record that might be in a grave withholds its room" {
  expect saved(first_plan([ann, Row { ..bob, location: "Section A" }, cy]))
    == ["A/1 Ann (withheld)", "B/1 Cy (room 1)"]
}

test "a reburial that can't be placed holds back the grave that it came from" {
  plan = first_plan([ann, cy, Row { ..reburied_ann, location: "Section B" }])
  expect saved(plan) == ["B/1 Cy (withheld)"]
  expect summarize(plan.problems) == ["vague_location 4", "linked 1"]
}

fn converted(rows: [Row]) -> Cemetery {
  all = first_plan(rows).requests.flat_map(request => request.graves)
  Cemetery { sections: ["A", "B"], graves: Map.of(all, grave => (grave.place, grave)) }
}

// All the changes of a later run, in order.
fn changes(cemetery: Cemetery, rows: [Row], found: [Finding] = []) -> List<Text> {
  plan = Plan(rows, cemetery, [], "2027-01-07", found)
  urgent = plan.rooms.withheld + plan.rooms.corrected
  rooms(urgent) + plan.new_sections + saved(plan) + rooms(plan.rooms.released)
}

fn rooms(room_changes: [RoomChange]) -> List<Text> {
  room_changes.map(change => "{change.place.label()}: {describe(change.room)}")
}

const lost_bob = Row { ..bob, location: "Section A" }

test "a later run adds the corrected graves, and only those" {
  before = [ann, Row { ..bob, died: "1901" }, cy]
  expect changes(converted(before), before).is_empty()
  expect changes(converted(before), [ann, bob, cy]) == ["A/1 Ann Bob (room 1)"]
}

test "a new doubt withholds a finished grave's room, once" {
  expect changes(converted([ann, cy]), [ann, lost_bob, cy]) == ["A/1: withheld"]
  expect changes(converted([ann, lost_bob, cy]), [ann, lost_bob, cy]).is_empty()
  expect changes(converted([ann, cy]), [Row { ..ann, location: "A2" }, cy]) == ["A/1: withheld"]
}

test "a record that's been placed joins its grave, and releases the others" {
  cemetery = converted([ann, lost_bob, cy])
  expect changes(cemetery, [ann, bob, cy]) == ["A/1 Ann Bob (room 1)"]
  expect changes(cemetery, [ann, Row { ..bob, location: "A2" }, cy])
    == ["A/2 Bob (room unknown)", "A/1: room 2"]
}

test "a later reburial changes both of its graves at once" {
  expect changes(converted([ann, cy]), [ann, cy, reburied_ann])
    == ["A/1: withheld", "B/1: withheld", "A/1 (room 3) + B/1 Cy Ann (room 0)"]
}

test "a removed_to withholds room in every grave that it could mean" {
  di = Row { id: "5", name: "Di", location: "B2", capacity: "2" }
  (removed_to, expected) = each(
    ("B/1?", "B/1 Cy (withheld), B/2 Di (room 1)"),
    ("grave 2", "B/1 Cy (room 1), B/2 Di (withheld)"),
    ("Section B", "B/1 Cy (withheld), B/2 Di (withheld)"),
  )
  expect saved(first_plan([Row { ..ann, removed_to }, cy, di])).join(", ") == expected
}

test "a false removal that the service already has is reported, and shows no room" {
  var cemetery = converted([Row { ..ann, removed_to: "Leeds" }, cy])
  cemetery.graves[Place { section: "A", number: "1" }].former_burials[0].removed_to = "B/1"
  rows = [Row { ..ann, removed_to: "B/1" }, cy]
  expect changes(cemetery, rows) == ["A/1: withheld", "B/1: withheld"]
  expect summarize(Plan(rows, cemetery, [], "2027").problems) == ["bad_value 1", "differs 1"]

  // Clearing the cell doesn't undo what's saved.
  expect changes(cemetery, [ann, cy]) == ["A/1: withheld"]
}

test "someone whom the service has as taken out isn't put back" {
  var cemetery = converted([Row { ..ann, removed_to: "Leeds" }])
  cemetery.graves[Place { section: "A", number: "1" }].former_burials[0].removed_to = none
  expect changes(cemetery, [ann]) == ["A/1: withheld"]
  expect changes(cemetery, [Row { ..ann, removed_to: "Leeds" }])
    == ["A/1: withheld", "A/1 (room 3)"]
}

test "a reburial that's saved as one person's isn't given to another" {
  other_ann = Row { id: "5", name: "Ann", location: "A2", buried: "1895" }
  rows = [ann, other_ann, Row { ..reburied_ann, reburial_of: "5" }]
  cemetery = converted([ann, other_ann, reburied_ann])
  expect changes(cemetery, rows) == ["A/1: withheld", "B/1: withheld", "A/2: withheld"]
  expect summarize(Plan(rows, cemetery, [], "2027").problems) == ["differs 1 4", "linked 5"]
}

test "a corrected capacity changes only the room" {
  expect changes(converted([ann]), [Row { ..ann, capacity: "1" }]) == ["A/1: room 0"]
}

test "an empty plot's room is withheld too, and comes back as it was" {
  place = Place { section: "A", number: "7" }
  plot = Grave { place, room: Room { places: 2 }, burials: [], former_burials: [] }
  var cemetery = Cemetery { sections: ["A"], graves: Map.of_pairs([(place, plot)]) }
  expect changes(cemetery, []).is_empty()
  expect changes(cemetery, [lost_bob]) == ["A/7: withheld"]

  cemetery.graves[place].room.is_withheld = true
  expect changes(cemetery, []) == ["A/7: room 2"]
}

fn probed(subject: Str, count: findings.Places, day: Day = "2026-05-01") -> Finding {
  Finding { line: 2, kind: :probed(count), subject, day }
}

test "a probe loses a place for each burial that could be on or after its day" {
  removed_bob = Row { ..bob, buried: "", removed_to: "Leeds" }
  (row, used) = each(
    (Row { ..bob, buried: each("2025", "2026-04", "2026-04-30") }, 0),
    (Row { ..bob, buried: each("2026", "2026-05-01", "2026-06") }, 1),
    (Row { ..bob, buried: "", depth: "3" }, 1),
    (Row { ..removed_bob, buried: each("", "2026-06") }, 1),
    (Row { ..removed_bob, buried: "1900" }, 0),
    (Row { ..removed_bob, exhumed: "1920" }, 0),
  )
  count: findings.Places = each(0, 2)
  plan = first_plan([Row { ..ann, capacity: "", depth: "4" }, row], [probed("A/1", count)])
  expect plan.requests[0].graves[0].room.places == max(count - used, 0)
}

test "a probe loses no place for someone who had been reburied by its day" {
  expect saved(first_plan([Row { ..ann, buried: "" }, reburied_ann], [probed("A/1", 2)]))
    == ["A/1 (room 2) + B/1 Ann (room unknown)"]
}

test "an empty plot has its probe's places, and none if that's forgotten" {
  place = Place { section: "A", number: "7" }
  plot = Grave { place, room: Room { places: 2 }, burials: [], former_burials: [] }
  var cemetery = Cemetery { sections: ["A"], graves: Map.of_pairs([(place, plot)]) }
  count: findings.Places = each(0, 2, 3)
  expect changes(cemetery, [], [probed("A/7", count)]) == ["A/7: room {count}"]

  cemetery.graves[place].room.probed = "2026-05-01"
  expect changes(cemetery, []) == ["A/7: withheld"]
}

fn closed(subject: Str, day: Day = "2026-03-01") -> Finding {
  Finding { line: 2, kind: :untraced, subject, day }
}

test "a probe has to be after every untraced burial that might be in its grave" {
  di = Row { id: "5", name: "Di", location: "grave 1" }
  (row, day, expected) = each(
    (Row { ..di, buried: each("", "2026-04") }, "2026-03-01", "room 1"),
    (Row { ..di, buried: each("2026", "2026-05-01") }, "2026-03-01", "withheld"),
    (Row { ..di, buried: "2026", location: "grave 2" }, "2026-03-01", "room 1"),
    (Row { ..di, died: "2026-06" }, "2026-03-01", "withheld"),
    (di, "2026-06-01", "withheld"),
  )
  found = [closed("5", day), closed("5"), closed("2"), probed("A/1", 1)]
  expect saved(first_plan([ann, row, lost_bob], found)).has("A/1 Ann ({expected})")
}

test "a depth under the top coffin measures nothing" {
  rows = [
    Row { ..ann, buried: "1905", depth: "3" },
    Row { ..cy, location: "A1", capacity: "" },
    lost_bob,
  ]
  expect saved(first_plan(rows, [closed("2")])).has("A/1 Ann Cy (withheld)")
}
