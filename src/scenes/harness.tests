// Runs the real main against fakes of both servers, on a simulated network, and reads back what it
// did. Each other file in this folder, apart from cast.tests, has the scenes for one subject.
import csv
import server/scenarios {
  Behavior, CommandResult, Peers, peer_address, run_command, set_peer_behavior, write_file,
}
import ../fakes { Servers }
import ../helpers { describe }
import ../main
import ../records { Row }

with scenarios
with Peers = Servers {}

pub fn with_register(rows: [Row], scene: fn()) {
  Peers.set_rows(rows)
  variables: [Str] = [
    "REGISTER_URL={peer_address("register")}",
    "SERVICE_URL={peer_address("service")}",
    "SERVICE_TOKEN=placeholder-token",
  ]
  scenarios.run(main.main, autostart: false, settings: variables, scene)
}

// Has the register list these rows, which are given as JSON.
pub fn serve_rows(rows: [Text]) {
  body = "\{\"total\": {rows.size}, \"burials\": [{rows.join(", ")}]\}"
  set_peer_behavior("register", Behavior { body })
}

pub fn convert() -> CommandResult { run_command("-s A -s B") }

pub fn write_findings(lines: [Str]) {
  write_file("findings.csv", "finding,subject,date,places\n{lines.join("\n")}\n")
}

pub const with_findings = "-s A -s B --findings findings.csv"

pub fn convert_with(lines: [Str], options: Str = "") -> CommandResult {
  write_findings(lines)
  run_command("{with_findings} {options}")
}

pub fn convert_only(options: Str) -> CommandResult { run_command("-s A -s B --only {options}") }

// The report's rows without their details, as in "A/1 | 1; 2 | depth order unknown".
pub fn reported(run: CommandResult) -> List<Text> {
  csv.rows(run.stdout, ',')[1..].map(cells => cells[..3].join(" | "))
}

// Each grave on the service, as in "A/1: Ann 1890, Bob 1900-05 (room 1)".
pub fn cemetery() -> List<Text> {
  Peers.graves.values()
    .map(grave => {
      burials = grave.burials.map(burial => "{burial.name} {burial.buried}").join(", ")
      "{grave.place.label()}: {burials} ({describe(grave.room)})"
    })
    .sorted()
}

pub fn probe_dates() -> List<Text> {
  Peers.graves.values().map(grave => grave.room.probed else "never")
}

// What `cemetery` returns for Ann and Cy while Bob is lost, and once he's traced to A/1.
pub const both_withheld: List<Text> = ["A/1: Ann 1890 (withheld)", "B/1: Cy 1890 (withheld)"]
pub const bob_traced: List<Text> = ["A/1: Ann 1890, Bob 1900 (room 0)", "B/1: Cy 1890 (room 2)"]

pub const columns =
  "name location born died buried exhumed depth capacity reburial_of removed_to namesake"
