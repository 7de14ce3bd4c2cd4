// The findings file, and the lines in it that can't be used.
import server/scenarios { Peers, checkpoint, read_file, run_command, write_file }
import ../fakes { Servers }
import ../records { Row }
import ./cast { ann, bob, bob_untraced, cy, entry_for, lost_bob, with_lost_bob }
import ./harness {
  both_withheld, cemetery, convert, convert_with, reported, with_findings, with_register,
  write_findings,
}

with scenarios
with Peers = Servers {}

test "a malformed finding is refused before any call" {
  line = each("probed,A/1,2026,1", "probed,A/1,2026-05-01,", "lost,2,2026-03-01,")
  with_register(with_lost_bob, () => {
    since = checkpoint()
    run = convert_with([line, "probed,A/9,2026-05-01,1"])
    expect run.exit_code == 2 and run.stderr.contains("line 2: ")
    expect since.outgoing_calls("").is_empty()
  })
}

test "a findings file that's missing, or that the report would overwrite, is refused" {
  with_register(with_lost_bob, () => {
    since = checkpoint()
    expect run_command(with_findings).exit_code == 2

    write_findings([bob_untraced])
    expect run_command("{with_findings} --report ./findings.csv").exit_code == 2
    expect since.outgoing_calls("").is_empty()
  })
}

test "a second findings file or report is refused, and not put in place of the first" {
  (option, first, second) = each(
    ("--findings", "findings.csv", "empty.csv"),
    ("--findings", "empty.csv", "findings.csv"),
    ("--report", "first.csv", "second.csv"),
  )
  with_register([Row { ..ann, capacity: "3" }], () => {
    write_findings(["probed,A/1,2026-05-01,0"])
    write_file("empty.csv", "finding,subject,date,places\n")
    since = checkpoint()
    run = run_command("-s A {option} {first} {option} {second}")
    expect run.exit_code == 2
      and run.stderr.contains(option)
      and since.outgoing_calls("").is_empty()
    expect read_file("first.csv") is none and read_file("second.csv") is none

    // Saying twice that it's a dry run loses nothing.
    expect run_command("{with_findings} -n --dry-run").exit_code == 0 and Peers.revision == 0
    expect run_command(with_findings).exit_code == 0 and cemetery() == ["A/1: Ann 1890 (room 0)"]
  })
}

test "a finding that names no record or no single grave is listed, and holds nothing back" {
  line = each(
    "untraced,{each("2", "A/1")},2026-03-01,",
    "probed,{each("A/9", "1", "A/1?")},2026-05-01,0",
  )
  with_register([ann, cy], () => {
    run = convert_with([line])
    expect run.exit_code == 1 and reported(run) == [" |  | unused finding"]
    expect run.stdout.contains("line 2: ")
    expect cemetery() == ["A/1: Ann 1890 (room 1)", "B/1: Cy 1890 (room 2)"]
  })
}

test "a finding may name a grave that's held, or a record that only the service has" {
  with_register([cy], () => {
    expect convert().exit_code == 0

    Peers.set_rows([ann, Row { ..bob, capacity: "3" }])
    run = convert_with([
      "untraced,3,2026-03-01,", "probed,A/1,2026-05-01,1", "probed,B/1,2026-05-01,1",
    ])
    expect reported(run)
      == ["A/1 | 1; 2 | capacities differ", "B/1 |  | differs from the new service"]
    expect cemetery() == ["B/1: Cy 1890 (withheld)"]
  })
}

test "a burial is listed from a spreadsheet's file, though another finding is unused" {
  with_register(with_lost_bob, () => {
    write_file(
      "findings.csv",
      "\u{feff}finding,subject,date,places\r\n{bob_untraced}\r\nprobed,A/9,2026-05-01,1\r\n",
    )
    run = run_command(with_findings)
    expect run.exit_code == 1 and reported(run) == [" |  | unused finding"]
    expect cemetery() == both_withheld and Peers.untraced == [entry_for(lost_bob)]
  })
}
