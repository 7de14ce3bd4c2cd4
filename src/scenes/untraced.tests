// Burials whose graves can't be found. At every change, the fake checks that each listed burial is
// still in just one place.
import server/scenarios { Peers, checkpoint }
import ../fakes { Servers }
import ../records { Row }
import ./cast {
  ann, ann_with, bob, bob_reburied, bob_untraced, cy, entry_for, lost_bob, person, with_lost_bob,
}
import ./harness {
  bob_traced, both_withheld, cemetery, convert, convert_with, reported, serve_rows, with_register,
}

with scenarios
with Peers = Servers {}

const with_two_probes: [Str] = [
  bob_untraced,
  "probed,a-001,2026-05-01,3",
  "probed,B/1,2026-05-01,1",
]

// ## Listing a burial

test "an untraced burial is listed once, and stays listed without its finding" {
  with_register(with_lost_bob, () => {
    expect convert_with([bob_untraced]).exit_code == 0 and cemetery() == both_withheld
    expect Peers.requests.any(
      it => it.ends_with(
        `"graves":[],"untraced":[{"record":"2","name":"Bob","born":"","died":"","buried":"1900",`
          + `"exhumed":"","location":""}]}`
      )
    )

    since = checkpoint()
    expect convert_with([bob_untraced]).exit_code == 0
    run = convert()
    expect run.exit_code == 1 and reported(run) == ["unclear | 2 | unclear location"]
    expect since.outgoing_calls("POST").is_empty() and Peers.untraced == [entry_for(lost_bob)]
  })
}

test "a location that isn't text is listed as its JSON, and might be any grave" {
  with_register([], () => {
    serve_rows([
      ann_with(`"capacity": 3`),
      `{"id": 3, "name": "Cy", "location": "B/1", "buried": 1890, "capacity": 3}`,
      `{"id": 2, "name": "Bob", "location": ["A/1"], "buried": 1900}`,
    ])
    expect convert_with([bob_untraced]).exit_code == 0 and cemetery() == both_withheld
    expect Peers.untraced == [entry_for(Row { ..bob, location: `["A/1"]` })]

    since = checkpoint()
    expect convert_with([bob_untraced]).exit_code == 0 and since.outgoing_calls("POST").is_empty()
  })
}

test "an entry is rewritten for a fuller date, a move or another unclear location" {
  row = each(
    Row { ..lost_bob, buried: "1900-05" },
    Row { ..lost_bob, removed_to: "Leeds" },
    Row { ..bob, location: " by the Yew " },
  )
  with_register(with_lost_bob, () => {
    expect convert_with([bob_untraced]).exit_code == 0

    Peers.set_rows([ann, row, cy])
    expect convert().exit_code == 1 and Peers.untraced == [entry_for(lost_bob)]
    expect convert_with([bob_untraced]).exit_code == 0
    expect Peers.untraced is [entry]
      and entry.location == row.location
      and entry.burial.value.buried == row.buried
      and (entry.burial.value.removed_to else "") == row.removed_to
  })
}

test "someone who's saved in a grave isn't listed as well" {
  with_register([ann, bob], () => {
    expect convert().exit_code == 0

    Peers.set_rows([ann, lost_bob])
    expect reported(convert_with([bob_untraced]))
      == ["unclear; A/1 | 2; 1 | differs from the new service"]
    expect Peers.untraced.is_empty()
  })
}

test "an untraced burial is held or saved together with its reburial" {
  (first, second, problems) = each(
    (
      lost_bob,
      Row { ..bob_reburied, depth: "x" },
      "B/2 | 4 | unreadable value, unclear | 2 | waiting for another grave",
    ),
    (
      Row { ..lost_bob, depth: "x" },
      bob_reburied,
      "B/2 | 4 | waiting for another grave, unclear | 2 | unreadable value",
    ),
  )
  with_register([ann, first, cy, second], () => {
    expect reported(convert_with([bob_untraced, "probed,A/1,2026-05-01,1"])).join(", ") == problems
    expect cemetery() == both_withheld and Peers.untraced.is_empty()

    Peers.set_rows(with_lost_bob + [bob_reburied])
    since = checkpoint()
    expect convert_with([bob_untraced, "probed,A/1,2026-05-01,1"]).exit_code == 0
    expect since.outgoing_calls("POST /graves").size == 1 and Peers.graves.has("B/2")
    expect Peers.untraced is [entry] and entry.burial.value.reburied_as == "4"
  })
}

test "an untraced burial that may be a duplicate is unresolved" {
  with_register(with_lost_bob + [Row { ..lost_bob, id: "4", location: "B/2" }], () => {
    run = convert_with([bob_untraced, "probed,A/1,2026-05-01,1"])
    expect run.exit_code == 1 and reported(run) == ["unclear; B/2 | 2; 4 | possible duplicate"]
    expect cemetery() == both_withheld and Peers.untraced.is_empty()
  })
}

// ## Tracing one

test "a listed burial whose location is clear moves to its grave, with or without its finding" {
  with_register(with_lost_bob, () => {
    expect convert_with([bob_untraced]).exit_code == 0

    Peers.set_rows([ann, bob, cy])
    since = checkpoint()
    run = if each(true, false) { convert_with([bob_untraced]) } else { convert() }
    expect run.exit_code == 0 and cemetery() == bob_traced and Peers.untraced.is_empty()
    expect since.outgoing_calls("POST /graves").size == 1
  })
}

test "one request saves a grave and takes its people off any page of the list" {
  others = ["Di", "Ed", "Flo"].map(name => person(name, "grave 7"))
  with_register([ann, bob, cy] + others, () => {
    Peers.set_untraced((others + [lost_bob]).map(row => entry_for(row)))
    expect reported(convert()) == others.map(row => "unclear | {row.id} | unclear location")
    expect cemetery() == bob_traced and Peers.untraced == others.map(row => entry_for(row))
    expect Peers.requests[1].ends_with(`"former_burials":[]}],"traced":["2"]}`)
  })
}

test "someone stays listed while their grave is held" {
  with_register([ann, Row { ..bob, capacity: "3" }, cy], () => {
    Peers.set_untraced([entry_for(lost_bob)])
    expect reported(convert()) == ["A/1 | 1; 2 | capacities differ"]
    expect cemetery() == ["B/1: Cy 1890 (withheld)"] and Peers.untraced == [entry_for(lost_bob)]
  })
}

test "someone counts as untraced while their grave is held, even for another row" {
  di_in_a1 = Row { id: "4", name: "Di", location: "A/1", buried: "1910", depth: "x" }
  with_register([bob, di_in_a1, cy], () => {
    Peers.set_untraced([entry_for(lost_bob)])
    expect reported(convert()) == ["A/1 | 4 | unreadable value"]
    expect cemetery() == ["B/1: Cy 1890 (withheld)"]

    expect convert_with(["probed,B/1,2026-05-01,1"]).exit_code == 1
    expect cemetery() == ["B/1: Cy 1890 (room 1)"]
  })
}

test "someone whom the service has in a grave and on the list is taken off it" {
  with_register([ann, bob, cy], () => {
    expect convert().exit_code == 0

    // No room has to change for this location. The fake would object to Bob's two places if one
    // did.
    Peers.set_untraced([entry_for(Row { ..bob, location: "grave 7" })])
    Peers.refuse_entries(["2"])
    expect reported(convert()) == ["untraced | 2 | refused by the new service"]

    Peers.refuse_entries([])
    expect convert().exit_code == 0 and cemetery() == bob_traced and Peers.untraced.is_empty()
  })
}

// ## Entries that the register contradicts

test "a difference from an entry withholds room wherever its saved location could mean" {
  changed = each(Row { ..lost_bob, name: "Rob" }, Row { ..lost_bob, buried: each("1901", "") })
  with_register([ann, Row { ..changed, location: "B/2" }, cy], () => {
    listed = [entry_for(Row { ..bob, location: "Section A" })]
    Peers.set_untraced(listed)
    expect reported(convert()) == ["B/2; untraced | 2 | differs from the new service"]
    expect cemetery() == ["A/1: Ann 1890 (withheld)", "B/1: Cy 1890 (room 2)"]
    expect Peers.untraced == listed
  })
}

test "entries that were made only on the service are differences" {
  with_register([ann, cy], () => {
    Peers.set_untraced(["Di", "Ed"].map(name => entry_for(Row { id: "", name })))
    expect reported(convert()) == List.filled(2, "untraced |  | differs from the new service")
    expect cemetery() == both_withheld
  })
}

test "a listed person who's typed again under another id isn't saved twice" {
  with_register(with_lost_bob, () => {
    expect convert_with(with_two_probes).exit_code == 0

    Peers.set_rows([ann, cy, Row { ..lost_bob, id: "9", location: "A/2" }])
    run = convert_with(with_two_probes)
    expect run.exit_code == 1
    expect reported(run)
      == ["A/2; untraced | 9 | possible duplicate", "untraced |  | differs from the new service"]
    expect cemetery() == both_withheld and Peers.untraced == [entry_for(lost_bob)]
  })
}

// ## Room where one might be

test "a probe after an untraced burial shows room, until that's used" {
  with_register(with_lost_bob, () => {
    expect convert_with(with_two_probes).exit_code == 0
    expect cemetery() == ["A/1: Ann 1890 (room 1)", "B/1: Cy 1890 (room 1)"]

    Peers.set_rows(with_lost_bob + [Row { id: "4", name: "Di", location: "B/1", buried: "2026" }])
    expect convert_with(with_two_probes).exit_code == 0
    expect cemetery() == ["A/1: Ann 1890 (room 1)", "B/1: Cy 1890, Di 2026 (room 0)"]
  })
}

test "a probe shows no room while the search for a burial that might be there is open" {
  with_register(with_lost_bob, () => {
    expect convert_with(with_two_probes[1..]).exit_code == 1 and cemetery() == both_withheld
  })
}

fn section_a_with(lost: Row) -> List<Row> {
  ed = Row { id: "4", name: "Ed", location: "A/2", buried: "1950", capacity: "3", depth: "2" }
  flo = Row { ..ed, id: "5", name: "Flo", location: "A/3", buried: "1900" }
  [ann, Row { ..lost, location: "Section A" }, cy, ed, flo]
}

test "a top coffin's own depth measures its grave, if it was certainly buried later" {
  with_register(section_a_with(lost_bob), () => {
    expect convert_with([bob_untraced]).exit_code == 0
    expect cemetery() == [
      "A/1: Ann 1890 (withheld)",
      "A/2: Ed 1950 (room 1)",
      "A/3: Flo 1900 (withheld)",
      "B/1: Cy 1890 (room 2)",
    ]
  })
}

test "an untraced row with no date counts as buried on its finding's day" {
  with_register(section_a_with(Row { ..lost_bob, buried: "" }), () => {
    expect convert_with([bob_untraced]).exit_code == 0
    expect cemetery()[1] == "A/2: Ed 1950 (withheld)"
    expect Peers.untraced is [entry] and entry.burial.value.buried == ""

    expect convert_with([bob_untraced, "probed,A/1,2026-03-01,1"]).exit_code == 0
    expect cemetery()[0] == "A/1: Ann 1890 (withheld)"
    expect convert_with([bob_untraced, "probed,A/1,2026-03-02,1"]).exit_code == 0
    expect cemetery()[0] == "A/1: Ann 1890 (room 1)"
  })
}

test "the summary counts the graves that are withheld only for untraced burials" {
  with_register(section_a_with(lost_bob) + [person("Gil", "grave 3")], () => {
    trial = convert_with([bob_untraced], "--dry-run")
    expect Peers.revision == 0
    expect trial.stderr
      == "Graves: 4 to save, 0 saved before, 0 held back. Problems: 1. "
        + "Untraced burials: 1. Graves withheld only for them: 1.\n"

    Peers.set_rows(section_a_with(lost_bob))
    for _ in 0..2 {
      expect convert_with([bob_untraced]).stderr.contains("1. Graves withheld only for them: 2.")
    }
  })
}
