// These tests run the real main against fakes of both servers, on a simulated network.
import csv
import server/scenarios {
  Behavior, CommandResult, Peers, peer_address, read_file, run_command, set_peer_behavior,
}
import ./fakes { Servers }
import ./records { Row }

with scenarios
with Peers = Servers {}

fn with_register(rows: [Row], scene: fn()) {
  Peers.set_rows(rows)
  variables: [Str] = ["REGISTER_URL={peer_address("register")}"]
  scenarios.run(main, autostart: false, settings: variables, scene)
}

fn convert() -> CommandResult { run_command("-s A -s B") }

// The report's rows without their details, as in "A/1 | 1; 2 | depth order unknown".
fn reported(run: CommandResult) -> List<Text> {
  csv.rows(run.stdout, ',')[1..].map(cells => cells[..3].join(" | "))
}

const ann = Row { id: "1", name: "Ann Lée", location: "A1", buried: "1890", capacity: "3" }
const bob = Row { id: "2", name: "LEE,  Bob ", location: "Sec. A, No. 01", buried: "1900-05" }
const cy = Row { id: "3", name: "Cy", location: "b-1", buried: "1910-01-02", capacity: "2" }
const di = Row { id: "4", name: "Di", location: "B/2", buried: "1915", capacity: "2" }

test "a sound register has an empty list of problems" {
  with_register([ann, bob, cy, di], () => {
    run = convert()
    expect run.exit_code == 0 and run.stdout == "graves,records,problem,detail\n"
  })
}

test "staff get a row for each problem, on any page of the register" {
  with_register([Row { ..di, location: "B" }, cy, ann, Row { ..bob, buried: "1890-05" }], () => {
    run = convert()
    expect run.exit_code == 1
    expect reported(run) == ["A/1 | 1; 2 | depth order unknown", "unclear | 4 | unclear location"]

    expect run_command("-s A -s B --report list.csv").stdout == ""
    expect read_file("list.csv") == "\u{feff}{run.stdout}"
    expect run_command("-s A -s B --report missing/list.csv").exit_code == 4
  })
}

test "a name can't run as a formula, or control a terminal" {
  with_register([Row { ..ann, name: "=cmd()\u{1b}[2J", exhumed: "1900" }], () => {
    expect csv.rows(convert().stdout, ',')[1][3].starts_with("'=cmd()\u{fffd}[2J was exhumed")
  })
}

test "a cell may be a number or null, and an odd one is only that row's problem" {
  with_register([], () => {
    body = `{"total": 2, "burials": [{"id": 7, "location": "A1", "buried": 1890, "died": null},`
      + `{"id": 8, "name": "Cy", "location": "A2", "depth": 1.5}]}`
    set_peer_behavior("register", Behavior { body })
    expect reported(convert()) == ["A/2 | 8 | unreadable value"]
  })
}

table BadPage | body: Str                                        | message: Str {
  short       | `{"total": 2, "burials": [{"id": 1}]}`           | "it has 2 rows, but listed 1"
  endless     | `{"total": 2, "burials": [{"id": 1}], "next": "row & 1"}` | "it lists record 1 twice"
  empty       | `{"total": 2, "burials": [], "next": "row & 1"}` | "it has 2 rows, but listed 0"
  no_id       | `{"total": 1, "burials": [{"name": "Ann"}]}`     | "has no id"
  not_json    | "<html>"                                         | "can't read the register"
}

test "a register that can't be read in full stops the run" {
  page = each(BadPage.all)
  with_register([], () => {
    set_peer_behavior("register", Behavior { body: page.body })
    run = convert()
    expect run.exit_code == 3 and run.stdout == "" and run.stderr.contains(page.message)
  })
}

test "a mistake in the options or the settings is refused" {
  with_register([ann], () => {
    expect run_command(each("--section /", "--unknown", "REGISTER_URL=nowhere -s A")).exit_code == 2
  })
}
