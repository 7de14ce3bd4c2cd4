// The command's main job, its options and its report, tried on the real main against fakes of both
// servers. The tests in scenes/ do the same for each other subject.
import csv
import server/scenarios {
  Behavior, CommandResult, Peers, checkpoint, read_file, run_command, set_peer_behavior,
  start_command,
}
import ./fakes { Servers }
import ./records { Row }
import ./scenes/cast {
  ann, ann_reburied, bob, bob_reburied, bob_untraced, di, entry_for, lost_bob, messy_ann, messy_bob,
  messy_cy, reburial,
}
import ./scenes/harness {
  cemetery, convert, convert_only, convert_with, probe_dates, reported, with_register,
}

with scenarios
with Peers = Servers {}

test "a sound register is converted, with its names and dates as they were" {
  with_register([messy_ann, messy_bob, messy_cy, di], () => {
    run = convert()
    expect run.exit_code == 0 and run.stdout == "graves,records,problem,detail\n"
    expect cemetery() == [
      "A/1: Ann Lée 1890, LEE,  Bob  1900-05 (room 1)",
      "B/1: Cy 1910-01-02 (room 1)",
      "B/2: Di 1915 (room 1)",
    ]
  })
}

test "later runs add the corrected graves, and repeat none" {
  ed = Row { id: "5", name: "Ed", location: "B3" }
  with_register([messy_ann, Row { ..messy_bob, buried: "1890" }, messy_cy, di, ed], () => {
    expect convert().exit_code == 1 and Peers.saves == ["B/1", "B/2", "B/3"]

    // The service now knows the sections.
    Peers.set_rows([messy_ann, messy_bob, messy_cy, di, ed])
    expect run_command("").exit_code == 0 and Peers.saves == ["B/1", "B/2", "B/3", "A/1"]

    since = checkpoint()
    expect convert().exit_code == 0 and since.outgoing_calls("POST").is_empty()
  })
}

test "a finished grave shows no room until a record that might be in it is placed" {
  with_register([messy_ann, messy_cy], () => {
    expect convert().exit_code == 0

    Peers.set_rows([messy_ann, messy_cy, Row { ..di, location: "Section B" }])
    expect convert().exit_code == 1
    expect cemetery() == ["A/1: Ann Lée 1890 (room 2)", "B/1: Cy 1910-01-02 (withheld)"]

    Peers.set_rows([messy_ann, messy_cy, di])
    expect convert().exit_code == 0 and cemetery()[1] == "B/1: Cy 1910-01-02 (room 1)"
  })
}

test "a dry run lists the same problems, and changes nothing" {
  with_register([messy_ann, messy_cy, Row { ..di, exhumed: "1920" }], () => {
    trial = run_command("-s A -s B --dry-run")
    expect trial.exit_code == 1 and Peers.revision == 0
    expect trial.stderr == "Graves: 2 to save, 0 saved before, 1 held back. Problems: 1.\n"
    expect convert().stdout == trial.stdout
    expect convert().stderr == "Graves: 0 saved, 2 saved before, 1 held back. Problems: 1.\n"
  })
}

test "staff get a row for each problem, on any page of the register" {
  with_register(
    [Row { ..di, location: "B" }, messy_cy, messy_ann, Row { ..messy_bob, buried: "1890-05" }],
    () => {
      run = convert()
      expect run.exit_code == 1
      expect reported(run) == ["A/1 | 1; 2 | depth order unknown", "unclear | 4 | unclear location"]

      expect run_command("-s A -s B --report list.csv").stdout == ""
      expect read_file("list.csv") == "\u{feff}{run.stdout}"
      expect run_command("-s A -s B --report missing/list.csv").exit_code == 4
    },
  )
}

test "a list that nobody is reading counts as one that couldn't be written" {
  with_register([messy_ann], () => {
    set_peer_behavior("register", Behavior { delay: 1s })
    process = start_command("-s A")
    process.close_output()
    expect process.wait_for_exit(1m) == 4 and process.stderr().contains("can't write the list")
  })
}

test "a name can't run as a formula, or control a terminal" {
  with_register([Row { ..messy_ann, name: "=cmd()\u{1b}[2J", exhumed: "1900" }], () => {
    expect csv.rows(convert().stdout, ',')[1][3].starts_with("'=cmd()\u{fffd}[2J was exhumed")
  })
}

test "a mistake in the options or the settings is refused" {
  with_register([messy_ann], () => {
    expect run_command(each("--section /", "--unknown", "REGISTER_URL=nowhere -s A")).exit_code == 2
  })
}

const bob_in_b1 = Row { ..bob, location: "B/1", capacity: "3" }

const two_sections: List<Row> = [
  ann,
  bob_in_b1,
  Row { id: "3", name: "Cy", location: "B/2", buried: "1910" },
  Row { id: "4", name: "Di", location: "B/2", buried: "1910" },
]

const just_a1: List<Text> = ["A/1: Ann 1890 (room 1)"]
const ed_in_b = Row { id: "5", name: "Ed", location: "Section B", buried: "1905" }
const ed_untraced = "untraced,5,2026-03-01,"

fn expect_a_finished(run: CommandResult) {
  expect run.exit_code == 0 and reported(run).is_empty()
  expect run.stderr == "Graves: 1 saved, 0 saved before, 0 held back. Problems: 0.\n"
  expect Peers.sections == ["A", "B"] and cemetery() == just_a1
}

test "only the chosen section is converted, though every named one is created" {
  options = each("A", "A --only a")
  with_register(two_sections, () => {
    expect_a_finished(convert_only(options))

    since = checkpoint()
    expect convert_only(options).exit_code == 0 and since.outgoing_calls("POST").is_empty()
  })
}

test "choosing every section is the same as choosing none" {
  with_register(two_sections, () => {
    run = run_command("-s A -s B {each("", "--only A --only B")}")
    expect run.exit_code == 1 and reported(run) == ["B/2 | 3; 4 | depth order unknown"]
    expect run.stderr == "Graves: 2 saved, 0 saved before, 1 held back. Problems: 1.\n"
    expect cemetery() == just_a1 + ["B/1: Bob 1900 (room 2)"]
  })
}

test "a chosen section has to exist or be named" {
  with_register(two_sections, () => {
    for name in ["C", "A?"] {
      run = convert_only(name)
      expect run.exit_code == 2 and run.stderr.contains(name) and Peers.revision == 0
    }

    expect convert_only("C --section C").exit_code == 0
    expect Peers.sections == ["A", "B", "C"] and Peers.graves.is_empty()

    expect run_command("--only A").exit_code == 0 and cemetery() == just_a1
  })
}

test "a dry run of one section changes nothing" {
  with_register(two_sections, () => {
    run = convert_only("B --dry-run")
    expect run.exit_code == 1 and reported(run) == ["B/2 | 3; 4 | depth order unknown"]
    expect run.stderr == "Graves: 1 to save, 0 saved before, 1 held back. Problems: 1.\n"
    expect Peers.revision == 0
  })
}

test "an untraced burial waits until its location could mean a chosen section" {
  with_register(two_sections + [ed_in_b], () => {
    expect_a_finished(convert_only("A"))

    since = checkpoint()
    expect convert_with([ed_untraced], "--only A").stderr
      .ends_with("Untraced burials: 0. Graves withheld only for them: 0.\n")
    expect since.outgoing_calls("POST").is_empty()

    run = convert_with([ed_untraced], "--only B")
    expect reported(run) == ["B/2 | 3; 4 | depth order unknown"]
    expect run.stderr.ends_with("Untraced burials: 1. Graves withheld only for them: 1.\n")
    expect Peers.untraced == [entry_for(ed_in_b)]
    expect cemetery() == just_a1 + ["B/1: Bob 1900 (withheld)"]
  })
}

test "a listed person's old location counts while their new one waits" {
  with_register([ann, lost_bob], () => {
    expect convert_with([bob_untraced], "--only A").exit_code == 0

    Peers.set_rows([ann, Row { ..bob, location: each("B/1", "Section B") }])
    expect convert_with([bob_untraced], "--only A").exit_code == 0
    expect cemetery() == ["A/1: Ann 1890 (withheld)"]

    expect convert_with([bob_untraced, "probed,A/1,2026-05-01,1"], "--only A").exit_code == 0
    expect cemetery() == just_a1 and Peers.untraced == [entry_for(lost_bob)]
  })
}

test "sections are finished one by one, and a full run then has nothing to send" {
  with_register(two_sections, () => {
    expect_a_finished(convert_only("A"))

    run = convert_only(`"section b"`)
    expect run.exit_code == 1 and reported(run) == ["B/2 | 3; 4 | depth order unknown"]
    expect run.stderr == "Graves: 1 saved, 0 saved before, 1 held back. Problems: 1.\n"
    expect cemetery() == just_a1 + ["B/1: Bob 1900 (room 2)"]

    since = checkpoint()
    expect convert().stderr == "Graves: 0 saved, 2 saved before, 1 held back. Problems: 1.\n"
    expect since.outgoing_calls("POST").is_empty()
  })
}

test "a finding in another section is only listed if it's unused" {
  with_register(two_sections, () => {
    expect convert_with(["probed,B/1,2026-05-01,1"], "--only A").exit_code == 0
    expect cemetery() == just_a1

    run = convert_with(["probed,B/9,2026-05-01,1"], "--only A")
    expect run.exit_code == 1 and reported(run) == [" |  | unused finding"]
  })
}

test "a problem elsewhere is listed if it holds a chosen grave back, or withholds its room" {
  (other, problem) = each(
    (Row { ..bob_in_b1, location: each("", "grave 1") }, "unclear | 2 | unclear location"),
    (Row { ..bob_in_b1, removed_to: "A/1" }, "B/1 | 2 | unreadable value"),
    (Row { ..ann, id: "2", location: "B/1" }, "A/1; B/1 | 1; 2 | possible duplicate"),
  )
  with_register([ann, other] + two_sections[2..], () => {
    expect reported(convert_only("A")) == [problem] and cemetery() != just_a1
  })
}

test "the cause of a chosen grave's hold is listed, but not the other graves that it holds" {
  moved: List<Row> = [reburial(ann, "5", "B/2", "1920"), reburial(bob, "6", "B/2", "1930")]
  with_register(two_sections + moved, () => {
    expect reported(convert_only("A"))
      == ["A/1 | 1 | waiting for another grave", "B/2 | 3; 4 | depth order unknown"]
  })
}

test "a problem elsewhere is listed if it keeps someone untraced in a chosen section" {
  (location, count) = each(("Section A", 1), ("Section B", 0))
  with_register(two_sections + [Row { ..ed_in_b, location: "B/2" }], () => {
    Peers.set_untraced([entry_for(Row { ..ed_in_b, location })])
    expect reported(convert_only("A")) == List.filled(count, "B/2 | 3; 4 | depth order unknown")
  })
}

test "a problem that names no row is listed by where the service has its grave or entry" {
  with_register([ann, bob_in_b1, ed_in_b], () => {
    expect convert_with([ed_untraced, "probed,B/1,2026-05-01,1"]).exit_code == 0

    Peers.set_rows([ann])
    expect convert_only("A").stderr
      == "Graves: 0 saved, 1 saved before, 0 held back. Problems: 0.\n"
    expect reported(convert_only("B")) == [
      "B/1 |  | differs from the new service",
      "B/1 |  | missing probe",
      "untraced |  | differs from the new service",
    ]
  })
}

test "graves that a reburial joins wait until one run has both of their sections" {
  with_register([ann, bob_in_b1, ann_reburied], () => {
    run = convert_only("A")
    expect run.exit_code == 1 and reported(run) == ["A/1 | 1 | waiting for another grave"]
    expect run.stdout.contains("to B/1, so they have to be converted together: add --only for B")
    expect run.stderr == "Graves: 0 saved, 0 saved before, 1 held back. Problems: 1.\n"
    expect reported(convert_only("B")) == ["B/1 | 2; 5 | waiting for another grave"]
    expect Peers.graves.is_empty()

    expect convert_only("A --only B").exit_code == 0 and Peers.saves == ["A/1", "B/1"]

    // Once the move is saved, either grave can be added to without the other.
    Peers.set_rows([ann, bob_in_b1, ann_reburied, Row { ..di, location: "A/1" }])
    expect convert_only("B").exit_code == 0 and Peers.saves.size == 2
    expect cemetery()[1] == "B/1: Bob 1900, Ann 1920 (room 1)"
    expect convert_only("A").exit_code == 0 and Peers.saves == ["A/1", "B/1", "A/1"]
  })
}

test "someone who's saved stays where they were while their move waits" {
  with_register([ann, bob_in_b1], () => {
    expect convert().exit_code == 0

    Peers.set_rows([ann, bob_in_b1, ann_reburied])
    expect convert_only(each("A", "B")).exit_code == 1
    expect cemetery() == ["A/1: Ann 1890 (withheld)", "B/1: Bob 1900 (withheld)"]
  })
}

test "an untraced burial and its reburial wait for each other" {
  (lost_at, moved_to, problem, room) =
    each(("", "B/2", "unclear | 2", "withheld"), ("Section B", "A/2", "A/2 | 4", "room 1"))
  bobs = [Row { ..bob, location: lost_at }, Row { ..bob_reburied, location: moved_to }]
  with_register([ann] + bobs, () => {
    run = convert_with([bob_untraced, "probed,A/1,2026-05-01,1"], "--only A")
    expect reported(run) == ["{problem} | waiting for another grave"]
    expect cemetery() == ["A/1: Ann 1890 ({room})"] and Peers.untraced.is_empty()
  })
}

test "room in another section is withheld for a record that's unresolved, or that waits" {
  other = each(ed_in_b, Row { ..ed_in_b, location: "B/1", depth: each("", "x") })
  with_register([ann, bob_in_b1], () => {
    expect convert().exit_code == 0

    Peers.set_rows([ann, bob_in_b1, other])
    expect convert_with([each("", ed_untraced)], "--only A").exit_code == 0
    expect cemetery() == just_a1 + ["B/1: Bob 1900 (withheld)"]

    // It's only released by a run that has its section.
    Peers.set_rows([ann, bob_in_b1])
    expect convert_only("A").exit_code == 0 and cemetery()[1] == "B/1: Bob 1900 (withheld)"
    expect convert_only("B").exit_code == 0 and cemetery()[1] == "B/1: Bob 1900 (room 2)"
  })
}

test "a count in another section is lowered but not raised, and its probe isn't forgotten" {
  with_register([ann, bob_in_b1], () => {
    expect convert().exit_code == 0

    for (day, count) in [("2026-05-01", 1), ("2026-06-01", 2)] {
      expect convert_with(["probed,B/1,{day},{count}"], "--only A").exit_code == 0
      expect cemetery()[1] == "B/1: Bob 1900 (room 1)" and probe_dates()[1] == day
    }

    expect convert_only("A").exit_code == 0 and cemetery()[1] == "B/1: Bob 1900 (withheld)"
  })
}

test "a room in another section that can't be withheld is listed, and stops the run" {
  with_register([bob_in_b1], () => {
    expect convert().exit_code == 0

    Peers.set_rows([ann, bob_in_b1, ed_in_b])
    Peers.lock_rooms(["B/1"])
    run = convert_only("A")
    expect run.exit_code == 3 and reported(run) == ["B/1 |  | refused by the new service"]
  })
}
