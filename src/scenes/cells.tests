// What a row's cells may hold.
import json
import server/scenarios { Behavior, Peers, set_peer_behavior }
import ../fakes { Servers }
import ../records { Row }
import ./cast { ann_with, cy_json, messy_ann, messy_cy }
import ./harness { cemetery, columns, convert, reported, serve_rows, with_register }

with scenarios
with Peers = Servers {}

test "a cell may be a number or null, and an odd one is only that row's problem" {
  with_register([], () => {
    body = `{"total": 2, "burials": [{"id": 7, "location": "A1", "buried": 1890, "died": null},`
      + `{"id": 8, "name": "Cy", "location": "A2", "depth": 1.5}]}`
    set_peer_behavior("register", Behavior { body })
    expect reported(convert()) == ["A/2 | 8 | unreadable value"]
  })
}

// A test's clock starts on the morning of 2027-03-01.
test "a burial may be held today, but not tomorrow" {
  with_register(
    [Row { ..messy_ann, buried: "2027-03-01" }, Row { ..messy_cy, buried: "2027-03-02" }],
    () => {
      expect reported(convert()) == ["B/1 | 3 | unreadable value"] and Peers.saves == ["A/1"]
    },
  )
}

test "every cell that may be empty may be empty text" {
  cells = `"capacity": 2, "born": "", "died": "", "exhumed": "", "depth": "", "reburial_of": "", `
    + `"removed_to": "", "namesake": ""`
  with_register([], () => {
    serve_rows([ann_with(cells)])
    expect convert().exit_code == 0 and cemetery() == ["A/1: Ann 1890 (room 1)"]
  })
}

test "a count may end in a point and zeros, but has to be a whole number from 1 up" {
  others: List<Text> = [
    `{"id": 3, "name": "Cy", "location": "B/1", "buried": 1890, "capacity": 3.0, "depth": "2.00"}`,
    `{"id": 4, "name": "Di", "location": "B/2", "buried": 1890, "capacity": 2.5}`,
    `{"id": 5, "name": "Ed", "location": "B/3", "buried": 1890, "capacity": 0.0}`,
  ]
  with_register([], () => {
    serve_rows([ann_with(`"capacity": 2, "removed_to": ["B/1"]`)] + others)
    run = convert()
    expect run.exit_code == 1
    expect reported(run)
      == ["A/1 | 1 | unreadable value", "B/2 | 4 | unreadable value", "B/3 | 5 | unreadable value"]
    expect cemetery() == ["B/1: Cy 1890 (withheld)"] and Peers.graves["B/1"].room.places == 1

    serve_rows([ann_with(`"capacity": 2`)] + others)
    expect convert().exit_code == 1
    expect cemetery() == ["A/1: Ann 1890 (room 1)", "B/1: Cy 1890 (room 1)"]
  })
}

test "a date or an id keeps its point and zeros" {
  with_register([], () => {
    serve_rows([
      `{"id": 1, "name": "Ann", "location": "A/1", "buried": 1890.0}`,
      `{"id": 1.0, "name": "Bob", "location": "A/2"}`,
    ])
    expect reported(convert()) == ["A/1 | 1 | unreadable value"]
    expect Peers.graves["A/2"].burials[0].record == "1.0"
  })
}

test "a namesake may be marked in text, and an odd mark holds back only its own grave" {
  with_register([], () => {
    // It's one name to the program. The fake tells people apart by their exact spelling.
    serve_rows([
      `{"id": 1, "name": "John Smith", "location": "A/1", "buried": 1890, "namesake": "true"}`,
      `{"id": 2, "name": "John SMITH", "location": "A/2", "buried": 1890, "namesake": " TRUE "}`,
      `{"id": 3, "name": "Cy", "location": "B/1", "namesake": "maybe"}`,
    ])
    run = convert()
    expect run.exit_code == 1 and reported(run) == ["B/1 | 3 | unreadable value"]
    expect Peers.saves == ["A/1", "A/2"]
  })
}

test "a name or a removal that isn't text or a number isn't copied as if it were" {
  column = each("name", "removed_to")
  value = each(`{"town": null}`, `["Leeds"]`, "true", `"L\ud83d"`)
  row = json.object().raw(column, value).put("id", 1).put("name", "Ann").put("location", "A/1")
  rows = [row.finish(), cy_json]
  with_register([], () => {
    serve_rows(rows)
    expect reported(convert()) == ["A/1 | 1 | unreadable value"] and Peers.saves == ["B/1"]
  })
}

test "a name may be a number, or have a character that's written as two escapes" {
  with_register([], () => {
    serve_rows([
      `{"id": 1, "name": 4711, "location": "A/1"}`,
      `{"id": 2, "name": "\ud842\udfb7田", "location": "A/2"}`,
    ])
    expect convert().exit_code == 0
    expect Peers.graves.values().map(grave => grave.burials[0].name) == ["4711", "𠮷田"]
  })
}

// Puts the JSON value in each cell in turn, in rows of their own, beside a sound row that it can't
// refer to.
fn expect_run_carries_on(value: Str) {
  sound = "B/{1000 + value.size}"
  var rows: List<Text> = [
    json.object().put("id", sound).put("name", sound).put("location", sound).finish(),
  ]
  for i, column in "{columns} unknown_column".words().list() {
    row = json.object()
      .raw(column, value)  // Of two cells with one name, the first is kept.
      .put("id", "row {i}")
      .put("name", "Person {i}")
      .put("location", "A/{i + 1}")
    rows.push(row.finish())
  }

  with_register([], () => {
    serve_rows(rows)
    expect convert().exit_code is 0 | 1 and Peers.saves.has(sound)
  })
}

test "no value in a cell stops the run" (value: json.Sample) {
  expect_run_carries_on(value.tree().json())
}

test "an extreme or malformed value in a cell doesn't stop the run" {
  nested = "{"[".repeat(200)}{"]".repeat(200)}"
  expect_run_carries_on(
    each(`{"a": 1, "a": 2}`, nested, "1e999", "9223372036854775807", `"\ud83d"`, `"\u0000"`)
  )
}
