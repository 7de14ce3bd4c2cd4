// Converting one section at a time, with --only.
import server/scenarios { CommandResult, Peers, checkpoint, run_command }
import ../fakes { Servers }
import ../records { Row }
import ./cast {
  ann, ann_reburied, bob, bob_reburied, bob_untraced, cy, di, entry_for, lost_bob, reburial,
}
import ./harness {
  cemetery, convert, convert_only, convert_with, probe_dates, reported, with_register,
}

with scenarios
with Peers = Servers {}

const bob_in_b1 = Row { ..bob, location: "B/1", capacity: "3" }

const two_sections: List<Row> = [
  ann,
  bob_in_b1,
  Row { id: "3", name: "Cy", location: "B/2", buried: "1910" },
  Row { id: "4", name: "Di", location: "B/2", buried: "1910" },
]

const just_a1: List<Text> = ["A/1: Ann 1890 (room 1)"]
const ed_in_b = Row { id: "5", name: "Ed", location: "Section B", buried: "1905" }
const ed_untraced = "untraced,5,2026-03-01,"

fn expect_a_finished(run: CommandResult) {
  expect run.exit_code == 0 and reported(run).is_empty()
  expect run.stderr == "Graves: 1 saved, 0 saved before, 0 held back. Problems: 0.\n"
  expect Peers.sections == ["A", "B"] and cemetery() == just_a1
}

// ## What's converted

test "only the chosen section is converted, though every named one is created" {
  options = each("A", "A --only a")
  with_register(two_sections, () => {
    expect_a_finished(convert_only(options))

    since = checkpoint()
    expect convert_only(options).exit_code == 0 and since.outgoing_calls("POST").is_empty()
  })
}

test "choosing every section is the same as choosing none" {
  with_register(two_sections, () => {
    run = run_command("-s A -s B {each("", "--only A --only B")}")
    expect run.exit_code == 1 and reported(run) == ["B/2 | 3; 4 | depth order unknown"]
    expect run.stderr == "Graves: 2 saved, 0 saved before, 1 held back. Problems: 1.\n"
    expect cemetery() == just_a1 + ["B/1: Bob 1900 (room 2)"]
  })
}

test "a chosen section has to exist or be named" {
  with_register(two_sections, () => {
    for name in ["C", "A?"] {
      run = convert_only(name)
      expect run.exit_code == 2 and run.stderr.contains(name) and Peers.revision == 0
    }

    expect convert_only("C --section C").exit_code == 0
    expect Peers.sections == ["A", "B", "C"] and Peers.graves.is_empty()

    expect run_command("--only A").exit_code == 0 and cemetery() == just_a1
  })
}

test "a dry run of one section changes nothing" {
  with_register(two_sections, () => {
    run = convert_only("B --dry-run")
    expect run.exit_code == 1 and reported(run) == ["B/2 | 3; 4 | depth order unknown"]
    expect run.stderr == "Graves: 1 to save, 0 saved before, 1 held back. Problems: 1.\n"
    expect Peers.revision == 0
  })
}

test "sections are finished one by one, and a full run then has nothing to send" {
  with_register(two_sections, () => {
    expect_a_finished(convert_only("A"))

    run = convert_only(`"section b"`)
    expect run.exit_code == 1 and reported(run) == ["B/2 | 3; 4 | depth order unknown"]
    expect run.stderr == "Graves: 1 saved, 0 saved before, 1 held back. Problems: 1.\n"
    expect cemetery() == just_a1 + ["B/1: Bob 1900 (room 2)"]

    since = checkpoint()
    expect convert().stderr == "Graves: 0 saved, 2 saved before, 1 held back. Problems: 1.\n"
    expect since.outgoing_calls("POST").is_empty()
  })
}

// ## What waits

test "an untraced burial waits until its location could mean a chosen section" {
  with_register(two_sections + [ed_in_b], () => {
    expect_a_finished(convert_only("A"))

    since = checkpoint()
    expect convert_with([ed_untraced], "--only A").stderr
      .ends_with("Untraced burials: 0. Graves withheld only for them: 0.\n")
    expect since.outgoing_calls("POST").is_empty()

    run = convert_with([ed_untraced], "--only B")
    expect reported(run) == ["B/2 | 3; 4 | depth order unknown"]
    expect run.stderr.ends_with("Untraced burials: 1. Graves withheld only for them: 1.\n")
    expect Peers.untraced == [entry_for(ed_in_b)]
    expect cemetery() == just_a1 + ["B/1: Bob 1900 (withheld)"]
  })
}

test "a listed person's old location counts while their new one waits" {
  with_register([ann, lost_bob], () => {
    expect convert_with([bob_untraced], "--only A").exit_code == 0

    Peers.set_rows([ann, Row { ..bob, location: each("B/1", "Section B") }])
    expect convert_with([bob_untraced], "--only A").exit_code == 0
    expect cemetery() == ["A/1: Ann 1890 (withheld)"]

    expect convert_with([bob_untraced, "probed,A/1,2026-05-01,1"], "--only A").exit_code == 0
    expect cemetery() == just_a1 and Peers.untraced == [entry_for(lost_bob)]
  })
}

test "graves that a reburial joins wait until one run has both of their sections" {
  with_register([ann, bob_in_b1, ann_reburied], () => {
    run = convert_only("A")
    expect run.exit_code == 1 and reported(run) == ["A/1 | 1 | waiting for another grave"]
    expect run.stdout.contains("to B/1, so they have to be converted together: add --only for B")
    expect run.stderr == "Graves: 0 saved, 0 saved before, 1 held back. Problems: 1.\n"
    expect reported(convert_only("B")) == ["B/1 | 2; 5 | waiting for another grave"]
    expect Peers.graves.is_empty()

    expect convert_only("A --only B").exit_code == 0 and Peers.saves == ["A/1", "B/1"]

    // Once the move is saved, one grave can be added to if the other is unchanged.
    Peers.set_rows([ann, bob_in_b1, ann_reburied, Row { ..di, location: "A/1" }])
    expect convert_only("B").exit_code == 0 and Peers.saves.size == 2
    expect cemetery()[1] == "B/1: Bob 1900, Ann 1920 (room 1)"
    expect convert_only("A").exit_code == 0 and Peers.saves == ["A/1", "B/1", "A/1"]
  })
}

test "graves that a saved move joins wait for each other if both have additions" {
  moved: List<Row> = [
    Row { ..ann, capacity: "3" },
    Row { ..reburial(ann, "2", "B/1", "1900"), capacity: "3" },
  ]
  added: List<Row> = [
    Row { id: "3", name: "Di", location: "A/1", buried: "1950" },
    Row { id: "4", name: "Ed", location: "B/1", buried: "1960" },
  ]
  with_register(moved, () => {
    expect convert().exit_code == 0

    Peers.set_rows(moved + added)
    since = checkpoint()
    for (section, own) in [("A", "A/1 | 3; 1"), ("B", "B/1 | 2; 4")] {
      run = convert_only(section)
      expect run.exit_code == 1 and reported(run) == ["{own} | waiting for another grave"]
      expect since.outgoing_calls("POST /graves").is_empty()
      expect cemetery() == ["A/1:  (withheld)", "B/1: Ann 1900 (withheld)"]
    }

    expect convert_only("A --only B").exit_code == 0
    expect since.outgoing_calls("POST /graves").size == 1
    expect cemetery() == ["A/1: Di 1950 (room 2)", "B/1: Ann 1900, Ed 1960 (room 1)"]
  })
}

test "someone who's saved stays where they were while their move waits" {
  with_register([ann, bob_in_b1], () => {
    expect convert().exit_code == 0

    Peers.set_rows([ann, bob_in_b1, ann_reburied])
    expect convert_only(each("A", "B")).exit_code == 1
    expect cemetery() == ["A/1: Ann 1890 (withheld)", "B/1: Bob 1900 (withheld)"]
  })
}

test "an untraced burial and its reburial wait for each other" {
  (lost_at, moved_to, problem, room) =
    each(("", "B/2", "unclear | 2", "withheld"), ("Section B", "A/2", "A/2 | 4", "room 1"))
  bobs = [Row { ..bob, location: lost_at }, Row { ..bob_reburied, location: moved_to }]
  with_register([ann] + bobs, () => {
    run = convert_with([bob_untraced, "probed,A/1,2026-05-01,1"], "--only A")
    expect reported(run) == ["{problem} | waiting for another grave"]
    expect cemetery() == ["A/1: Ann 1890 ({room})"] and Peers.untraced.is_empty()
  })
}

// ## Which problems are listed

test "a finding in another section is only listed if it's unused" {
  with_register(two_sections, () => {
    expect convert_with(["probed,B/1,2026-05-01,1"], "--only A").exit_code == 0
    expect cemetery() == just_a1

    run = convert_with(["probed,B/9,2026-05-01,1"], "--only A")
    expect run.exit_code == 1 and reported(run) == [" |  | unused finding"]
  })
}

test "a problem elsewhere is listed if it holds a chosen grave back, or withholds its room" {
  (other, problem) = each(
    (Row { ..bob_in_b1, location: each("", "grave 1") }, "unclear | 2 | unclear location"),
    (Row { ..bob_in_b1, removed_to: "A/1" }, "B/1 | 2 | unreadable value"),
    (Row { ..ann, id: "2", location: "B/1" }, "A/1; B/1 | 1; 2 | possible duplicate"),
  )
  with_register([ann, other] + two_sections[2..], () => {
    expect reported(convert_only("A")) == [problem] and cemetery() != just_a1
  })
}

test "the cause of a chosen grave's hold is listed, but not the other graves that it holds" {
  moved: List<Row> = [reburial(ann, "5", "B/2", "1920"), reburial(bob, "6", "B/2", "1930")]
  with_register(two_sections + moved, () => {
    expect reported(convert_only("A"))
      == ["A/1 | 1 | waiting for another grave", "B/2 | 3; 4 | depth order unknown"]
  })
}

test "a problem elsewhere is listed if it keeps someone untraced in a chosen section" {
  (location, count) = each(("Section A", 1), ("Section B", 0))
  with_register(two_sections + [Row { ..ed_in_b, location: "B/2" }], () => {
    Peers.set_untraced([entry_for(Row { ..ed_in_b, location })])
    expect reported(convert_only("A")) == List.filled(count, "B/2 | 3; 4 | depth order unknown")
  })
}

test "a problem that names no row is listed by where the service has its grave or entry" {
  with_register([ann, bob_in_b1, ed_in_b], () => {
    expect convert_with([ed_untraced, "probed,B/1,2026-05-01,1"]).exit_code == 0

    Peers.set_rows([ann])
    expect convert_only("A").stderr
      == "Graves: 0 saved, 1 saved before, 0 held back. Problems: 0.\n"
    expect reported(convert_only("B")) == [
      "B/1 |  | differs from the new service",
      "B/1 |  | missing probe",
      "untraced |  | differs from the new service",
    ]
  })
}

// ## Room in the other sections

test "room in another section is withheld for a record that's unresolved, or that waits" {
  other = each(ed_in_b, Row { ..ed_in_b, location: "B/1", depth: each("", "x") })
  with_register([ann, bob_in_b1], () => {
    expect convert().exit_code == 0

    Peers.set_rows([ann, bob_in_b1, other])
    expect convert_with([each("", ed_untraced)], "--only A").exit_code == 0
    expect cemetery() == just_a1 + ["B/1: Bob 1900 (withheld)"]

    // It's only released by a run that has its section.
    Peers.set_rows([ann, bob_in_b1])
    expect convert_only("A").exit_code == 0 and cemetery()[1] == "B/1: Bob 1900 (withheld)"
    expect convert_only("B").exit_code == 0 and cemetery()[1] == "B/1: Bob 1900 (room 2)"
  })
}

test "a count in another section is lowered but not raised, and its probe isn't forgotten" {
  with_register([ann, bob_in_b1], () => {
    expect convert().exit_code == 0

    for (day, count) in [("2026-05-01", 1), ("2026-06-01", 2)] {
      expect convert_with(["probed,B/1,{day},{count}"], "--only A").exit_code == 0
      expect cemetery()[1] == "B/1: Bob 1900 (room 1)" and probe_dates()[1] == day
    }

    expect convert_only("A").exit_code == 0 and cemetery()[1] == "B/1: Bob 1900 (withheld)"
  })
}

test "a grave in another section gets its first count, but a higher one waits" {
  with_register([Row { ..cy, capacity: "" }], () => {
    expect convert().exit_code == 0 and cemetery() == ["B/1: Cy 1890 (room unknown)"]

    Peers.set_rows([cy])
    expect convert_only("A").exit_code == 0 and cemetery() == ["B/1: Cy 1890 (room 2)"]

    Peers.set_rows([Row { ..cy, capacity: "4" }])
    since = checkpoint()
    expect convert_only("A").exit_code == 0 and since.outgoing_calls("POST").is_empty()
    expect convert_only("B").exit_code == 0 and cemetery() == ["B/1: Cy 1890 (room 3)"]
  })
}

test "a room in another section that can't be withheld is listed, and stops the run" {
  with_register([bob_in_b1], () => {
    expect convert().exit_code == 0

    Peers.set_rows([ann, bob_in_b1, ed_in_b])
    Peers.lock_rooms(["B/1"])
    run = convert_only("A")
    expect run.exit_code == 3 and reported(run) == ["B/1 |  | refused by the new service"]
  })
}
