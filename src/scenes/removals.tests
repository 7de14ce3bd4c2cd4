// Which values of `removed_to` are believed.
import csv
import json
import server/scenarios { Peers }
import ../fakes { Servers }
import ../records { Row }
import ./cast { ann_with, cy_json, di, messy_ann, messy_ann_reburied, messy_cy, person, reburial }
import ./harness { cemetery, convert, reported, serve_rows, with_register }

with scenarios
with Peers = Servers {}

test "a removed_to that names no place holds its grave back until it's cleared" {
  value = each(`"N/A"`, `"-"`, `"?"`, `"Unknown"`, "0", "false")
  with_register([], () => {
    serve_rows([ann_with(`"capacity": 1, "removed_to": ` + value), cy_json])
    run = convert()
    expect run.exit_code == 1 and reported(run) == ["A/1 | 1 | unreadable value"]
    expect csv.rows(run.stdout, ',')[1][3].contains("\"{value.trim_chars("\"")}\"")
    expect cemetery() == ["B/1: Cy 1910 (room 1)"]

    serve_rows([ann_with(`"capacity": 1, "removed_to": ""`), cy_json])
    expect convert().exit_code == 0 and Peers.saves == ["B/1", "A/1"]
    expect cemetery() == ["A/1: Ann 1890 (room 0)", "B/1: Cy 1910 (room 1)"]
  })
}

test "a removed_to that names a grave here withholds its room until there's a reburial" {
  exhumed_ann = Row { ..messy_ann, exhumed: "1920", capacity: "2" }
  with_register([Row { ..exhumed_ann, removed_to: "B/1" }, messy_cy, di], () => {
    run = convert()
    expect run.exit_code == 1 and run.stdout.contains("enter a reburial and clear the cell")
    expect cemetery() == ["B/1: Cy 1910-01-02 (withheld)", "B/2: Di 1915 (room 1)"]

    Peers.set_rows([exhumed_ann, messy_cy, di, messy_ann_reburied])
    expect convert().exit_code == 0
    expect cemetery()[1] == "B/1: Cy 1910-01-02, Ann Lée 1920 (room 0)"
    expect Peers.graves["A/1"].former_burials.map(it => it.name) == ["Ann Lée"]
  })
}

test "a removed_to that's a list withholds room until it's cleared" {
  with_register([], () => {
    serve_rows([ann_with(`"capacity": 2, "removed_to": ["B/1"]`), cy_json])
    run = convert()
    expect run.exit_code == 1 and reported(run) == ["A/1 | 1 | unreadable value"]
    expect cemetery() == ["B/1: Cy 1910 (withheld)"]

    serve_rows([ann_with(`"capacity": 2`), cy_json])
    expect convert().exit_code == 0
    expect cemetery() == ["A/1: Ann 1890 (room 1)", "B/1: Cy 1910 (room 1)"]
  })
}

// Gives Ann this JSON value as her removed_to, once the other graves are showing room.
fn expect_all_room_withheld(value: Str) {
  with_register([person("Bob", "A/2"), Row { ..messy_cy, buried: "1910" }], () => {
    expect convert().exit_code == 0

    bob_json = `{"id": "Bob", "name": "Bob", "location": "A/2", "buried": 1890, "capacity": 2}`
    serve_rows([ann_with(`"removed_to": ` + value), bob_json, cy_json])
    run = convert()
    expect run.exit_code == 1 and reported(run) == ["A/1 | 1 | unreadable value"]
    expect cemetery() == ["A/2: Bob 1890 (withheld)", "B/1: Cy 1910 (withheld)"]
    expect run.stdout.contains("any grave, so no room is shown")
  })
}

test "any list or object in removed_to withholds room in every grave" (inner: json.Sample) {
  text = inner.tree().json()
  expect_all_room_withheld(each("[{text}]", json.object().raw("to", text).finish()))
}

test "a removed_to that's an empty or deeply nested list or object withholds all room" {
  expect_all_room_withheld(each("[]", `{}`, "{"[".repeat(200)}{"]".repeat(200)}"))
}

test "a removed_to with half of a character withholds room in every grave" {
  expect_all_room_withheld(each(`"B/1\ud83d"`, `"\udc00Leeds"`, `"\ud83d"`))
}

test "a removed_to that's text is believed, even if it looks like a list" {
  with_register([Row { ..messy_ann, removed_to: `["Leeds"]` }], () => {
    expect convert().exit_code == 0 and cemetery() == ["A/1:  (room 3)"]
  })
}
