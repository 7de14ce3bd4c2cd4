// The command's main job, its options and its report, tried on the real main against fakes of both
// servers. The tests in scenes/ do the same for each other subject.
import csv
import server/scenarios {
  Behavior, Peers, checkpoint, read_file, run_command, set_peer_behavior, start_command,
}
import ./fakes { Servers }
import ./records { Row }
import ./scenes/cast { di, messy_ann, messy_bob, messy_cy }
import ./scenes/harness { cemetery, convert, reported, with_register }

with scenarios
with Peers = Servers {}

test "a sound register is converted, with its names and dates as they were" {
  with_register([messy_ann, messy_bob, messy_cy, di], () => {
    run = convert()
    expect run.exit_code == 0 and run.stdout == "graves,records,problem,detail\n"
    expect cemetery() == [
      "A/1: Ann Lée 1890, LEE,  Bob  1900-05 (room 1)",
      "B/1: Cy 1910-01-02 (room 1)",
      "B/2: Di 1915 (room 1)",
    ]
  })
}

test "later runs add the corrected graves, and repeat none" {
  ed = Row { id: "5", name: "Ed", location: "B3" }
  with_register([messy_ann, Row { ..messy_bob, buried: "1890" }, messy_cy, di, ed], () => {
    expect convert().exit_code == 1 and Peers.saves == ["B/1", "B/2", "B/3"]

    // The service now knows the sections.
    Peers.set_rows([messy_ann, messy_bob, messy_cy, di, ed])
    expect run_command("").exit_code == 0 and Peers.saves == ["B/1", "B/2", "B/3", "A/1"]

    since = checkpoint()
    expect convert().exit_code == 0 and since.outgoing_calls("POST").is_empty()
  })
}

test "a finished grave shows no room until a record that might be in it is placed" {
  with_register([messy_ann, messy_cy], () => {
    expect convert().exit_code == 0

    Peers.set_rows([messy_ann, messy_cy, Row { ..di, location: "Section B" }])
    expect convert().exit_code == 1
    expect cemetery() == ["A/1: Ann Lée 1890 (room 2)", "B/1: Cy 1910-01-02 (withheld)"]

    Peers.set_rows([messy_ann, messy_cy, di])
    expect convert().exit_code == 0 and cemetery()[1] == "B/1: Cy 1910-01-02 (room 1)"
  })
}

test "a dry run lists the same problems, and changes nothing" {
  with_register([messy_ann, messy_cy, Row { ..di, exhumed: "1920" }], () => {
    trial = run_command("-s A -s B --dry-run")
    expect trial.exit_code == 1 and Peers.revision == 0
    expect trial.stderr == "Graves: 2 to save, 0 saved before, 1 held back. Problems: 1.\n"
    expect convert().stdout == trial.stdout
    expect convert().stderr == "Graves: 0 saved, 2 saved before, 1 held back. Problems: 1.\n"
  })
}

test "staff get a row for each problem, on any page of the register" {
  with_register(
    [Row { ..di, location: "B" }, messy_cy, messy_ann, Row { ..messy_bob, buried: "1890-05" }],
    () => {
      run = convert()
      expect run.exit_code == 1
      expect reported(run) == ["A/1 | 1; 2 | depth order unknown", "unclear | 4 | unclear location"]

      expect run_command("-s A -s B --report list.csv").stdout == ""
      expect read_file("list.csv") == "\u{feff}{run.stdout}"
      expect run_command("-s A -s B --report missing/list.csv").exit_code == 4
    },
  )
}

test "a list that nobody is reading counts as one that couldn't be written" {
  with_register([messy_ann], () => {
    set_peer_behavior("register", Behavior { delay: 1s })
    process = start_command("-s A")
    process.close_output()
    expect process.wait_for_exit(1m) == 4 and process.stderr().contains("can't write the list")
  })
}

test "a name can't run as a formula, or control a terminal" {
  with_register([Row { ..messy_ann, name: "=cmd()\u{1b}[2J", exhumed: "1900" }], () => {
    expect csv.rows(convert().stdout, ',')[1][3].starts_with("'=cmd()\u{fffd}[2J was exhumed")
  })
}

test "a mistake in the options or the settings is refused" {
  with_register([messy_ann], () => {
    expect run_command(each("--section /", "--unknown", "REGISTER_URL=nowhere -s A")).exit_code == 2
  })
}
