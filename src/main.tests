// The command's main job, its options and its report, tried on the real main against fakes of both
// servers. The tests in scenes/ do the same for each other subject.
import csv
import tasks
import server/scenarios {
  Behavior, CommandResult, Peers, checkpoint, read_file, run_command, set_peer, set_peer_behavior,
  start_command, wait,
}
import ./fakes { Servers, refused_name }
import ./records { Row }
import ./scenes/cast {
  ann, ann_reburied, bob, bob_reburied, bob_untraced, cy, di, entry_for, lost_bob, messy_ann,
  messy_ann_reburied, messy_bob, messy_cy, person, reburial, with_lost_bob,
}
import ./scenes/harness {
  bob_traced, both_withheld, cemetery, convert, convert_only, convert_with, probe_dates, reported,
  with_findings, with_register, write_findings,
}

with scenarios
with Peers = Servers {}

test "a sound register is converted, with its names and dates as they were" {
  with_register([messy_ann, messy_bob, messy_cy, di], () => {
    run = convert()
    expect run.exit_code == 0 and run.stdout == "graves,records,problem,detail\n"
    expect cemetery() == [
      "A/1: Ann Lée 1890, LEE,  Bob  1900-05 (room 1)",
      "B/1: Cy 1910-01-02 (room 1)",
      "B/2: Di 1915 (room 1)",
    ]
  })
}

test "later runs add the corrected graves, and repeat none" {
  ed = Row { id: "5", name: "Ed", location: "B3" }
  with_register([messy_ann, Row { ..messy_bob, buried: "1890" }, messy_cy, di, ed], () => {
    expect convert().exit_code == 1 and Peers.saves == ["B/1", "B/2", "B/3"]

    // The service now knows the sections.
    Peers.set_rows([messy_ann, messy_bob, messy_cy, di, ed])
    expect run_command("").exit_code == 0 and Peers.saves == ["B/1", "B/2", "B/3", "A/1"]

    since = checkpoint()
    expect convert().exit_code == 0 and since.outgoing_calls("POST").is_empty()
  })
}

test "a finished grave shows no room until a record that might be in it is placed" {
  with_register([messy_ann, messy_cy], () => {
    expect convert().exit_code == 0

    Peers.set_rows([messy_ann, messy_cy, Row { ..di, location: "Section B" }])
    expect convert().exit_code == 1
    expect cemetery() == ["A/1: Ann Lée 1890 (room 2)", "B/1: Cy 1910-01-02 (withheld)"]

    Peers.set_rows([messy_ann, messy_cy, di])
    expect convert().exit_code == 0 and cemetery()[1] == "B/1: Cy 1910-01-02 (room 1)"
  })
}

test "a dry run lists the same problems, and changes nothing" {
  with_register([messy_ann, messy_cy, Row { ..di, exhumed: "1920" }], () => {
    trial = run_command("-s A -s B --dry-run")
    expect trial.exit_code == 1 and Peers.revision == 0
    expect trial.stderr == "Graves: 2 to save, 0 saved before, 1 held back. Problems: 1.\n"
    expect convert().stdout == trial.stdout
    expect convert().stderr == "Graves: 0 saved, 2 saved before, 1 held back. Problems: 1.\n"
  })
}

test "a grave that the service refuses is reported and shows no room, and the rest are saved" {
  with_register([messy_ann], () => {
    expect convert().exit_code == 0

    Peers.set_rows([messy_ann, Row { ..messy_bob, name: refused_name }, messy_cy])
    run = convert()
    expect run.exit_code == 1
    expect csv.rows(run.stdout, ',')[1..]
      == [["A/1", "1; 2", "refused by the new service", "that name isn't allowed"]]
    expect cemetery() == ["A/1: Ann Lée 1890 (withheld)", "B/1: Cy 1910-01-02 (room 1)"]
  })
}

test "a room that the service won't change is reported, and the others are still withheld" {
  with_register([messy_ann, messy_cy], () => {
    expect convert().exit_code == 0

    Peers.set_rows([messy_ann, messy_cy, Row { ..di, location: "" }])
    Peers.lock_rooms(["A/1"])
    run = convert()
    expect cemetery() == ["A/1: Ann Lée 1890 (room 2)", "B/1: Cy 1910-01-02 (withheld)"]
    expect run.exit_code == 3
    expect csv.rows(run.stdout, ',')[1] == [
      "A/1",
      "",
      "refused by the new service",
      "its room can't be changed: that grave is booked",
    ]
  })
}

test "whichever rooms are refused, just those are listed and left as they were" {
  sound: List<Row> = [messy_ann, messy_cy, di]
  doubted = sound + [Row { ..messy_bob, location: "" }]
  filled = sound.map(row => Row { ..row, capacity: "1" })
  (before, after) = each((sound, doubted), (sound, filled), (doubted, sound))
  labels: List<Text> = ["A/1", "B/1", "B/2"]
  locked = labels.filter(_ => each(false, true))
  with_register(before, () => {
    _ = convert()
    saved = copy Peers.graves

    Peers.set_rows(after)
    Peers.lock_rooms(locked)
    refusals = reported(convert()).filter(line => line.contains("refused"))
    expect labels.filter(label => Peers.graves[label] == saved[label]) == locked
    expect refusals == locked.map(label => "{label} |  | refused by the new service")
  })
}

test "if the service fails partway, staff still get their list" {
  with_register([messy_ann], () => {
    expect convert().exit_code == 0

    Peers.set_rows([messy_ann, Row { ..messy_bob, location: "" }])
    status = each(500, 409, 422)
    set_peer_behavior("service", Behavior { path: "/rooms", response: :status(status) })

    run = convert()
    expect run.exit_code == 3 and run.stderr.contains("run this again")
    refusals: List<Text> = if status == 422 { ["A/1 |  | refused by the new service"] } else { [] }
    expect reported(run) == refusals + ["unclear | 2 | unclear location"]
  })
}

test "a room that's too large is corrected before any grave is saved" {
  with_register([messy_ann], () => {
    expect convert().exit_code == 0

    Peers.set_rows([Row { ..messy_ann, capacity: "1" }, messy_cy])
    Peers.break_after(1)
    expect convert().exit_code == 3 and cemetery() == ["A/1: Ann Lée 1890 (room 0)"]
  })
}

test "a service that can't be read in full is left alone" {
  grave =
    `{"place": {"section": "A", "number": "1"}, "room": {}, "burials": [], "former_burials": []}`
  (body, message) = each(
    (`{"revision": 1, "graves": []}`, "it changed while it was being read"),
    (`{"revision": 0, "graves": [], "next": "row & 0"}`, "breaks off"),
    ("\{\"revision\": 0, \"graves\": [{grave}, {grave}]\}", "it lists grave A/1 twice"),
    ("\{\"revision\": 0, \"graves\": [{grave.replace("1", "01")}]\}", "no leading zero"),
  )
  with_register([messy_ann], () => {
    set_peer_behavior("service", Behavior { path: "/graves", body })
    run = convert()
    expect run.exit_code == 3 and run.stderr.contains(message) and Peers.revision == 0
  })
}

test "staff get a row for each problem, on any page of the register" {
  with_register(
    [Row { ..di, location: "B" }, messy_cy, messy_ann, Row { ..messy_bob, buried: "1890-05" }],
    () => {
      run = convert()
      expect run.exit_code == 1
      expect reported(run) == ["A/1 | 1; 2 | depth order unknown", "unclear | 4 | unclear location"]

      expect run_command("-s A -s B --report list.csv").stdout == ""
      expect read_file("list.csv") == "\u{feff}{run.stdout}"
      expect run_command("-s A -s B --report missing/list.csv").exit_code == 4
    },
  )
}

test "a list that nobody is reading counts as one that couldn't be written" {
  with_register([messy_ann], () => {
    set_peer_behavior("register", Behavior { delay: 1s })
    process = start_command("-s A")
    process.close_output()
    expect process.wait_for_exit(1m) == 4 and process.stderr().contains("can't write the list")
  })
}

test "a name can't run as a formula, or control a terminal" {
  with_register([Row { ..messy_ann, name: "=cmd()\u{1b}[2J", exhumed: "1900" }], () => {
    expect csv.rows(convert().stdout, ',')[1][3].starts_with("'=cmd()\u{fffd}[2J was exhumed")
  })
}

test "a mistake in the options or the settings is refused" {
  with_register([messy_ann], () => {
    expect run_command(each("--section /", "--unknown", "REGISTER_URL=nowhere -s A")).exit_code == 2
  })
}

// The fake reads a request with the program's own types, so only this would notice a renamed field.
test "each request is written as README.md says" {
  with_register([messy_cy, Row { ..di, location: "grave 1" }], () => {
    expect run_command("-s B").exit_code == 1

    full_ann = Row {
      ..messy_ann,
      born: "1820",
      died: "1889-12",
      exhumed: "1919-12-31",
      capacity: "",
    }

    removed_bob = Row { ..bob, removed_to: "Leeds" }
    Peers.set_rows([messy_cy, full_ann, removed_bob, Row { ..messy_ann_reburied, location: "A1" }])
    expect convert().exit_code == 0

    unknown = `"born":"","died":"",`
    expect Peers.requests == [
      `/sections {"revision":0,"sections":["B"]}`,
      `/graves {"revision":1,"graves":[{"place":{"section":"B","number":"1"},`
        + `"room":{"places":1,"withheld":true},"burials":[{"record":"3","name":"Cy",`
        + unknown
        + `"buried":"1910-01-02","exhumed":""}],"former_burials":[]}]}`,
      `/sections {"revision":2,"sections":["A"]}`,
      `/graves {"revision":3,"graves":[{"place":{"section":"A","number":"1"},`
        + `"room":{"withheld":false},"burials":[{"record":"5","name":"Ann Lée",`
        + unknown
        + `"buried":"1920","exhumed":""}],"former_burials":[{"record":"1","name":"Ann Lée",`
        + `"born":"1820","died":"1889-12","buried":"1890","exhumed":"1919-12-31",`
        + `"reburied_as":"5"},{"record":"2","name":"Bob",`
        + unknown
        + `"buried":"1900","exhumed":"","removed_to":"Leeds"}]}]}`,
      `/rooms {"revision":4,"rooms":[{"place":{"section":"B","number":"1"},`
        + `"room":{"places":1,"withheld":false}}]}`,
    ]
  })
}

test "wherever a run stops after its first change, no grave shows room that isn't there" {
  with_register([messy_ann, messy_cy, di], () => {
    expect convert().exit_code == 0

    ed = Row { id: "6", name: "Ed", location: "C1" }
    Peers.set_rows([
      messy_ann,
      messy_bob,
      messy_cy,
      Row { ..di, capacity: "1" },
      ed,
      messy_ann_reburied,
    ])
    Peers.break_after(each(1..4))
    expect run_command("-s C").exit_code == 3
    expect cemetery()[..3]
      == if Peers.saves.size == 3 {
        ["A/1: Ann Lée 1890 (withheld)", "B/1: Cy 1910-01-02 (withheld)", "B/2: Di 1915 (room 0)"]
      } else {
        [all_converted[0], all_converted[1], "B/2: Di 1915 (room 0)"]
      }
  })
}

const all_converted: List<Text> = [
  "A/1: LEE,  Bob  1900-05 (room 1)",
  "B/1: Cy 1910-01-02, Ann Lée 1920 (room 0)",
  "B/2: Di 1915 (room 1)",
]

test "whatever fails in a first run, the next one finishes the job" {
  with_register([messy_ann, messy_bob, messy_cy, di, messy_ann_reburied], () => {
    _ = simulate(() => convert())
    wait(1m)  // A request that was sent may still arrive.
    expect convert().exit_code == 0 and cemetery() == all_converted
    expect Peers.saves == ["A/1", "B/1", "B/2"]
  })
}

test "whatever fails in a later run, the next one finishes the job" {
  with_register([messy_ann, messy_bob, messy_cy, Row { ..di, location: "Section B" }], () => {
    expect convert().exit_code == 1

    Peers.set_rows([messy_ann, messy_bob, messy_cy, di, messy_ann_reburied])
    _ = simulate(() => convert())
    wait(1m)
    expect convert().exit_code == 0 and cemetery() == all_converted
  })
}

test "two people can run it at once" {
  with_register([messy_ann, messy_bob, messy_cy, di, messy_ann_reburied], () => {
    set_peer("service", each(:ok, :flaky(30)))
    runs = simulate(only: [], () => tasks.map_index(2, _ => convert()))
    expect runs.all(run => run.exit_code is 0 | 3)

    set_peer("service", :ok)
    wait(1m)
    expect convert().exit_code == 0 and cemetery() == all_converted
    expect Peers.saves == ["A/1", "B/1", "B/2"]
  })
}

test "a run that read a row before it was corrected doesn't put one person in two graves" {
  with_register([], () => {
    expect convert().exit_code == 0

    // The first run is sent the old row twice, and the other run saves before the second arrives.
    Peers.set_rows([messy_ann])
    set_peer_behavior("register", Behavior { delay: 20s })
    (slow, quick) = tasks.all(
      () => convert(),
      () => {
        wait(25s)
        set_peer_behavior("register", Behavior {})
        Peers.set_rows([Row { ..messy_ann, location: "B1" }])
        convert()
      },
    )
    expect slow.exit_code == 3 and slow.stderr.contains("changed during this run")
    expect quick.exit_code == 0 and cemetery() == ["B/1: Ann Lée 1890 (room 2)"]
  })
}

test "an untraced list that can't be read in full stops the run" {
  entry = `{"record": "2", "name": "Bob", "location": ""}`
  (body, message) = each(
    (`{"revision": 1, "untraced": []}`, "it changed while it was being read"),
    (`{"revision": 0, "untraced": [], "next": "row & 0"}`, "breaks off"),
    ("\{\"revision\": 0, \"untraced\": [{entry}, {entry}]\}", "record 2 as untraced twice"),
    (`{"revision": 0}`, "can't read the new service"),
  )
  with_register([messy_ann], () => {
    set_peer_behavior("service", Behavior { path: "/untraced", body })
    run = convert()
    expect run.exit_code == 3 and run.stderr.contains(message) and Peers.revision == 0
  })
}

test "someone whose tracing is refused stays listed, and no room is shown on the strength of it" {
  with_register(with_lost_bob, () => {
    expect convert_with([bob_untraced]).exit_code == 0

    Peers.set_rows([di, ann, bob, cy])
    Peers.refuse_entries(["2"])
    run = convert_with([bob_untraced])
    expect run.exit_code == 1 and reported(run) == ["A/1 | 1; 2 | refused by the new service"]
    expect cemetery() == both_withheld + ["B/2: Di 1915 (withheld)"]
    expect Peers.untraced == [entry_for(lost_bob)]

    Peers.refuse_entries([])
    expect convert().exit_code == 0 and cemetery() == bob_traced + ["B/2: Di 1915 (room 1)"]
  })
}

test "an untraced burial that's refused is unresolved, so no probe shows room where it might be" {
  lines: [Str] = [bob_untraced, "probed,A/1,2026-05-01,1", "probed,A/2,2026-05-01,1"]
  with_register([ann, cy], () => {
    expect convert().exit_code == 0

    // Di is traced in the same run, before or after Bob is refused.
    more: List<Row> = [person("Di", "A/2"), Row { ..bob, location: "Section A" }]
    Peers.set_untraced([entry_for(person("Di", "grave 2"))])
    Peers.set_rows([ann, cy] + each(more, more.reversed()))
    Peers.refuse_entries(["2"])
    run = convert_with(lines)
    expect run.exit_code == 1 and reported(run) == ["untraced | 2 | refused by the new service"]
    expect cemetery()
      == ["A/1: Ann 1890 (withheld)", "A/2: Di 1890 (withheld)", "B/1: Cy 1890 (room 2)"]

    revision = Peers.revision
    expect convert_with(lines).exit_code == 1 and Peers.revision == revision
  })
}

// Once Bob is listed, has `disturbed` runs trace him and list Di, and then runs it once more.
fn expect_list_survives(disturbed: fn()) {
  with_register(with_lost_bob, () => {
    expect convert_with([bob_untraced]).exit_code == 0

    lost_di = person("Di", "grave 2")
    Peers.set_rows([ann, bob, cy, lost_di])
    write_findings([bob_untraced, "untraced,Di,2026-03-01,"])
    disturbed()
    wait(1m)
    expect run_command(with_findings).exit_code == 0
    expect cemetery() == bob_traced and Peers.untraced == [entry_for(lost_di)]
  })
}

test "whatever fails, nobody is in both a grave and the list, or in neither" {
  expect_list_survives(() => { _ = simulate(() => run_command(with_findings)) })
}

test "if two people run it at once, nobody is in both a grave and the list, or in neither" {
  expect_list_survives(() => {
    runs = simulate(only: [], () => tasks.map_index(2, _ => run_command(with_findings)))
    expect runs.all(run => run.exit_code is 0 | 3)
  })
}

const bob_in_b1 = Row { ..bob, location: "B/1", capacity: "3" }

const two_sections: List<Row> = [
  ann,
  bob_in_b1,
  Row { id: "3", name: "Cy", location: "B/2", buried: "1910" },
  Row { id: "4", name: "Di", location: "B/2", buried: "1910" },
]

const just_a1: List<Text> = ["A/1: Ann 1890 (room 1)"]
const ed_in_b = Row { id: "5", name: "Ed", location: "Section B", buried: "1905" }
const ed_untraced = "untraced,5,2026-03-01,"

fn expect_a_finished(run: CommandResult) {
  expect run.exit_code == 0 and reported(run).is_empty()
  expect run.stderr == "Graves: 1 saved, 0 saved before, 0 held back. Problems: 0.\n"
  expect Peers.sections == ["A", "B"] and cemetery() == just_a1
}

test "only the chosen section is converted, though every named one is created" {
  options = each("A", "A --only a")
  with_register(two_sections, () => {
    expect_a_finished(convert_only(options))

    since = checkpoint()
    expect convert_only(options).exit_code == 0 and since.outgoing_calls("POST").is_empty()
  })
}

test "choosing every section is the same as choosing none" {
  with_register(two_sections, () => {
    run = run_command("-s A -s B {each("", "--only A --only B")}")
    expect run.exit_code == 1 and reported(run) == ["B/2 | 3; 4 | depth order unknown"]
    expect run.stderr == "Graves: 2 saved, 0 saved before, 1 held back. Problems: 1.\n"
    expect cemetery() == just_a1 + ["B/1: Bob 1900 (room 2)"]
  })
}

test "a chosen section has to exist or be named" {
  with_register(two_sections, () => {
    for name in ["C", "A?"] {
      run = convert_only(name)
      expect run.exit_code == 2 and run.stderr.contains(name) and Peers.revision == 0
    }

    expect convert_only("C --section C").exit_code == 0
    expect Peers.sections == ["A", "B", "C"] and Peers.graves.is_empty()

    expect run_command("--only A").exit_code == 0 and cemetery() == just_a1
  })
}

test "a dry run of one section changes nothing" {
  with_register(two_sections, () => {
    run = convert_only("B --dry-run")
    expect run.exit_code == 1 and reported(run) == ["B/2 | 3; 4 | depth order unknown"]
    expect run.stderr == "Graves: 1 to save, 0 saved before, 1 held back. Problems: 1.\n"
    expect Peers.revision == 0
  })
}

test "an untraced burial waits until its location could mean a chosen section" {
  with_register(two_sections + [ed_in_b], () => {
    expect_a_finished(convert_only("A"))

    since = checkpoint()
    expect convert_with([ed_untraced], "--only A").stderr
      .ends_with("Untraced burials: 0. Graves withheld only for them: 0.\n")
    expect since.outgoing_calls("POST").is_empty()

    run = convert_with([ed_untraced], "--only B")
    expect reported(run) == ["B/2 | 3; 4 | depth order unknown"]
    expect run.stderr.ends_with("Untraced burials: 1. Graves withheld only for them: 1.\n")
    expect Peers.untraced == [entry_for(ed_in_b)]
    expect cemetery() == just_a1 + ["B/1: Bob 1900 (withheld)"]
  })
}

test "a listed person's old location counts while their new one waits" {
  with_register([ann, lost_bob], () => {
    expect convert_with([bob_untraced], "--only A").exit_code == 0

    Peers.set_rows([ann, Row { ..bob, location: each("B/1", "Section B") }])
    expect convert_with([bob_untraced], "--only A").exit_code == 0
    expect cemetery() == ["A/1: Ann 1890 (withheld)"]

    expect convert_with([bob_untraced, "probed,A/1,2026-05-01,1"], "--only A").exit_code == 0
    expect cemetery() == just_a1 and Peers.untraced == [entry_for(lost_bob)]
  })
}

test "sections are finished one by one, and a full run then has nothing to send" {
  with_register(two_sections, () => {
    expect_a_finished(convert_only("A"))

    run = convert_only(`"section b"`)
    expect run.exit_code == 1 and reported(run) == ["B/2 | 3; 4 | depth order unknown"]
    expect run.stderr == "Graves: 1 saved, 0 saved before, 1 held back. Problems: 1.\n"
    expect cemetery() == just_a1 + ["B/1: Bob 1900 (room 2)"]

    since = checkpoint()
    expect convert().stderr == "Graves: 0 saved, 2 saved before, 1 held back. Problems: 1.\n"
    expect since.outgoing_calls("POST").is_empty()
  })
}

test "a finding in another section is only listed if it's unused" {
  with_register(two_sections, () => {
    expect convert_with(["probed,B/1,2026-05-01,1"], "--only A").exit_code == 0
    expect cemetery() == just_a1

    run = convert_with(["probed,B/9,2026-05-01,1"], "--only A")
    expect run.exit_code == 1 and reported(run) == [" |  | unused finding"]
  })
}

test "a problem elsewhere is listed if it holds a chosen grave back, or withholds its room" {
  (other, problem) = each(
    (Row { ..bob_in_b1, location: each("", "grave 1") }, "unclear | 2 | unclear location"),
    (Row { ..bob_in_b1, removed_to: "A/1" }, "B/1 | 2 | unreadable value"),
    (Row { ..ann, id: "2", location: "B/1" }, "A/1; B/1 | 1; 2 | possible duplicate"),
  )
  with_register([ann, other] + two_sections[2..], () => {
    expect reported(convert_only("A")) == [problem] and cemetery() != just_a1
  })
}

test "the cause of a chosen grave's hold is listed, but not the other graves that it holds" {
  moved: List<Row> = [reburial(ann, "5", "B/2", "1920"), reburial(bob, "6", "B/2", "1930")]
  with_register(two_sections + moved, () => {
    expect reported(convert_only("A"))
      == ["A/1 | 1 | waiting for another grave", "B/2 | 3; 4 | depth order unknown"]
  })
}

test "a problem elsewhere is listed if it keeps someone untraced in a chosen section" {
  (location, count) = each(("Section A", 1), ("Section B", 0))
  with_register(two_sections + [Row { ..ed_in_b, location: "B/2" }], () => {
    Peers.set_untraced([entry_for(Row { ..ed_in_b, location })])
    expect reported(convert_only("A")) == List.filled(count, "B/2 | 3; 4 | depth order unknown")
  })
}

test "a problem that names no row is listed by where the service has its grave or entry" {
  with_register([ann, bob_in_b1, ed_in_b], () => {
    expect convert_with([ed_untraced, "probed,B/1,2026-05-01,1"]).exit_code == 0

    Peers.set_rows([ann])
    expect convert_only("A").stderr
      == "Graves: 0 saved, 1 saved before, 0 held back. Problems: 0.\n"
    expect reported(convert_only("B")) == [
      "B/1 |  | differs from the new service",
      "B/1 |  | missing probe",
      "untraced |  | differs from the new service",
    ]
  })
}

test "graves that a reburial joins wait until one run has both of their sections" {
  with_register([ann, bob_in_b1, ann_reburied], () => {
    run = convert_only("A")
    expect run.exit_code == 1 and reported(run) == ["A/1 | 1 | waiting for another grave"]
    expect run.stdout.contains("to B/1, so they have to be converted together: add --only for B")
    expect run.stderr == "Graves: 0 saved, 0 saved before, 1 held back. Problems: 1.\n"
    expect reported(convert_only("B")) == ["B/1 | 2; 5 | waiting for another grave"]
    expect Peers.graves.is_empty()

    expect convert_only("A --only B").exit_code == 0 and Peers.saves == ["A/1", "B/1"]

    // Once the move is saved, either grave can be added to without the other.
    Peers.set_rows([ann, bob_in_b1, ann_reburied, Row { ..di, location: "A/1" }])
    expect convert_only("B").exit_code == 0 and Peers.saves.size == 2
    expect cemetery()[1] == "B/1: Bob 1900, Ann 1920 (room 1)"
    expect convert_only("A").exit_code == 0 and Peers.saves == ["A/1", "B/1", "A/1"]
  })
}

test "someone who's saved stays where they were while their move waits" {
  with_register([ann, bob_in_b1], () => {
    expect convert().exit_code == 0

    Peers.set_rows([ann, bob_in_b1, ann_reburied])
    expect convert_only(each("A", "B")).exit_code == 1
    expect cemetery() == ["A/1: Ann 1890 (withheld)", "B/1: Bob 1900 (withheld)"]
  })
}

test "an untraced burial and its reburial wait for each other" {
  (lost_at, moved_to, problem, room) =
    each(("", "B/2", "unclear | 2", "withheld"), ("Section B", "A/2", "A/2 | 4", "room 1"))
  bobs = [Row { ..bob, location: lost_at }, Row { ..bob_reburied, location: moved_to }]
  with_register([ann] + bobs, () => {
    run = convert_with([bob_untraced, "probed,A/1,2026-05-01,1"], "--only A")
    expect reported(run) == ["{problem} | waiting for another grave"]
    expect cemetery() == ["A/1: Ann 1890 ({room})"] and Peers.untraced.is_empty()
  })
}

test "room in another section is withheld for a record that's unresolved, or that waits" {
  other = each(ed_in_b, Row { ..ed_in_b, location: "B/1", depth: each("", "x") })
  with_register([ann, bob_in_b1], () => {
    expect convert().exit_code == 0

    Peers.set_rows([ann, bob_in_b1, other])
    expect convert_with([each("", ed_untraced)], "--only A").exit_code == 0
    expect cemetery() == just_a1 + ["B/1: Bob 1900 (withheld)"]

    // It's only released by a run that has its section.
    Peers.set_rows([ann, bob_in_b1])
    expect convert_only("A").exit_code == 0 and cemetery()[1] == "B/1: Bob 1900 (withheld)"
    expect convert_only("B").exit_code == 0 and cemetery()[1] == "B/1: Bob 1900 (room 2)"
  })
}

test "a count in another section is lowered but not raised, and its probe isn't forgotten" {
  with_register([ann, bob_in_b1], () => {
    expect convert().exit_code == 0

    for (day, count) in [("2026-05-01", 1), ("2026-06-01", 2)] {
      expect convert_with(["probed,B/1,{day},{count}"], "--only A").exit_code == 0
      expect cemetery()[1] == "B/1: Bob 1900 (room 1)" and probe_dates()[1] == day
    }

    expect convert_only("A").exit_code == 0 and cemetery()[1] == "B/1: Bob 1900 (withheld)"
  })
}

test "a room in another section that can't be withheld is listed, and stops the run" {
  with_register([bob_in_b1], () => {
    expect convert().exit_code == 0

    Peers.set_rows([ann, bob_in_b1, ed_in_b])
    Peers.lock_rooms(["B/1"])
    run = convert_only("A")
    expect run.exit_code == 3 and reported(run) == ["B/1 |  | refused by the new service"]
  })
}

test "two people can convert a section each at once, whatever fails" {
  with_register(
    [messy_ann, messy_bob, messy_cy, di, messy_ann_reburied, person("Ed", "A/2")],
    () => {
      _ = simulate(() => tasks.map_index(2, i => convert_only(["A", "B"][i])))
      wait(1m)
      expect Peers.saves.all(label => label is "A/2" | "B/2")
      expect convert().exit_code == 0
      expect cemetery() == (all_converted + ["A/2: Ed 1890 (room 1)"]).sorted()
    },
  )
}
