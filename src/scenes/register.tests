// Reading the old register, which may be damaged, or edited meanwhile.
import json
import tasks
import server/scenarios {
  Behavior, CommandResult, Peers, checkpoint, read_file, run_command, set_peer_behavior, wait,
}
import ../fakes { Servers }
import ../records { Row }
import ./cast { ann_with, di, messy_ann, messy_ann_reburied, messy_bob, messy_cy, person }
import ./harness { cemetery, columns, convert, with_register }

with scenarios
with Peers = Servers {}

// ## Damaged pages

table BadPage | body: Str                                        | message: Str {
  short       | `{"total": 2, "burials": [{"id": 1}]}`           | "it has 2 rows, but listed 1"
  endless     | `{"total": 2, "burials": [{"id": 1}], "next": "row & 1"}` | "it lists record 1 twice"
  empty       | `{"total": 2, "burials": [], "next": "row & 1"}` | "it has 2 rows, but listed 0"
  no_id       | `{"total": 1, "burials": [{"name": "Ann"}]}`     | "has no id"
  two_cells   | `{"total": 1, "burials": [{"id": 1, "id": 2}]}`  | "has a duplicate key"
  two_lists   | `{"total": 0, "burials": [{"id": 1}], "burials": []}` | "has a duplicate key"
  not_json    | "<html>"                                         | "can't read the register"
}

test "a register that can't be read in full stops the run" {
  page = each(BadPage.all)
  with_register([], () => {
    set_peer_behavior("register", Behavior { body: page.body })
    run = convert()
    expect run.exit_code == 3 and run.stdout == "" and run.stderr.contains(page.message)
    expect Peers.revision == 0
  })
}

// The rows r1 to r5, two to a page. One has these bytes in the middle of its name.
fn pages_with(odd_id: Str, bytes: [u8]) -> List<List<u8>> {
  ["r1", "r2", "r3", "r4", "r5"].chunks(2).map(ids => {
    rows = ids.map(id => {
      name = if id == odd_id { "L*e" } else { id }
      json.object().put("id", id).put("name", name).put("location", "A/{id[1..]}").finish()
    })

    next: Text? = if ids.has("r5") { none } else { "more" }
    page = json.object().put("total", 5).raw_list("burials", rows).put("next", next).finish()
    page.bytes.replace("*", bytes)
  })
}

test "a damaged page is named, with the last id before it" {
  (id, position) =
    each(("r1", "page 1"), ("r4", "page 2, after record r2"), ("r5", "page 3, after record r4"))
  damage: List<u8> = each([0xe9], ['\t'], copy `","name":"`.bytes)
  is_in_second_reading = each(false, true)
  sound: List<List<u8>> = if is_in_second_reading { pages_with(id, "é") } else { [] }
  with_register([], () => {
    Peers.serve_next(sound + pages_with(id, damage))
    run = convert()
    expect run.exit_code == 3 and Peers.requests.is_empty()
    expect run.stderr.starts_with("convert-burials: can't read the register: {position}: ")
  })
}

// ## Edits during a run

test "a register that grows or shrinks while it's read stops the run" {
  later_rows: List<Row> = if each(true, false) {
    [messy_ann_reburied, messy_ann, messy_bob, messy_cy, di]
  } else {
    [messy_bob, messy_cy, di]
  }

  with_register([messy_ann, messy_bob, messy_cy, di], () => {
    set_peer_behavior("register", Behavior { delay: 10s })
    (run, _) = tasks.all(
      () => convert(),
      () => {
        wait(5s)
        Peers.set_rows(later_rows)
      },
    )
    expect run.exit_code == 3 and run.stderr.contains("it changed while it was being read")
    expect Peers.revision == 0
  })
}

fn expect_edit_noticed(run: CommandResult) {
  expect run.exit_code == 3 and run.stderr.contains("the register changed")
  expect run.stdout == "" and Peers.requests.is_empty()
}

test "a row that's deleted between two pages doesn't hide another" {
  kept: List<Row> = [
    person("Ann", "A/1"),
    Row { ..person("Bob", "A/1"), buried: "1900" },
    person("Di", "B/2"),
  ]
  with_register([person("Cy", "B/1")] + kept, () => {
    Peers.set_page_size(2)
    Peers.set_rows_after(1, kept + [person("Ed", "B/3")])
    expect_edit_noticed(convert())

    expect convert().exit_code == 0
    expect cemetery()
      == ["A/1: Ann 1890, Bob 1900 (room 0)", "B/2: Di 1890 (room 1)", "B/3: Ed 1890 (room 1)"]
  })
}

const three_graves: List<Row> = [
  person("Ann", "A/1"),
  Row { ..person("Bob", "A/2"), buried: "1900" },
  person("Cy", "B/1"),
]

test "a cell that's edited once its page has been read stops the run, even a dry one" {
  var edited = three_graves
  edited[1].location = "A/1"
  with_register(three_graves, () => {
    Peers.set_page_size(2)
    Peers.set_rows_after(1, edited)
    expect_edit_noticed(run_command(each("-s A -s B", "-s A -s B --dry-run")))
  })
}

test "the register may list the same rows in another order" {
  with_register(three_graves, () => {
    Peers.set_page_size(2)
    Peers.set_rows_after(2, three_graves.reversed())
    expect convert().exit_code == 0 and Peers.saves == ["A/1", "A/2", "B/1"]
  })
}

test "two readings have to agree in each cell that README.md names, and in no other" {
  column = each("id {columns} viewed_at".words().list())
  (before, after) = each((`"x"`, `"X"`), ("2", "3"), (`["B/1"]`, `["B/2"]`))
  readings = [before, after].map(value => json.object().raw(column, value).put("id", 1).finish())
  with_register([], () => {
    Peers.serve_next(readings.map(row => concat([`{"total": 1, "burials": [`, row, "]\}"])))
    if column == "viewed_at" {
      expect convert().exit_code == 1
    } else {
      expect_edit_noticed(convert())
    }
  })
}

// A whole reading of a register that fits on one page.
fn reading(rows: [Text]) -> List<u8> {
  json.object().put("total", rows.size).raw_list("burials", rows).finish().into_bytes()
}

test "readings are compared by their cells' text, and if they differ the last report stays" {
  first = ann_with(`"capacity": 3`)
  retyped = ann_with(`"capacity": 3, "died": null`).replace("1890", `"1890"`)
  bob_json = `{"id": 2, "name": "Bob", "location": "Section A", "buried": 1900}`
  empty_report = "\u{feff}graves,records,problem,detail\n"
  with_register([], () => {
    Peers.serve_next([reading([first]), reading([retyped])])
    expect run_command("-s A -s B --report r.csv").exit_code == 0
    expect cemetery() == ["A/1: Ann 1890 (room 2)"] and read_file("r.csv") == empty_report

    Peers.serve_next([reading([first, bob_json]), reading([ann_with(`"capacity": 3.0`), bob_json])])
    since = checkpoint()
    run = run_command("--report r.csv")
    expect run.exit_code == 3 and run.stderr.contains("the register changed")
    expect since.outgoing_calls("POST").is_empty() and read_file("r.csv") == empty_report
  })
}
