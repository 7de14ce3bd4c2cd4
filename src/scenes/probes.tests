// Graves whose room was measured with a rod.
import server/scenarios { Peers, checkpoint }
import ../fakes { Servers, refused_name }
import ../places { Place }
import ../records { Row }
import ./cast { ann, bob, cy, lost_bob, removed }
import ./harness {
  both_withheld, cemetery, convert, convert_with, probe_dates, reported, with_register,
}

with scenarios
with Peers = Servers {}

test "the latest and lowest probe counts, and forgetting it withholds the room" {
  lines: [Str] = [
    "probed,A/1,2026-05-01,2", "probed,B/1,2026-05-01,1", "probed,B/1,2026-05-01,2",
    "probed,B/1,2020-01-01,0",
  ]
  shown: List<Text> = ["A/1: Ann 1890 (room 2)", "B/1: Cy 1890 (room 1)"]
  with_register([Row { ..ann, capacity: "" }, cy], () => {
    expect convert_with(lines).exit_code == 0 and cemetery() == shown
    expect Peers.requests[1].contains(`"room":{"places":2,"withheld":false,"probed":"2026-05-01"}`)

    for attempt in 0..3 {
      run = if attempt < 2 { convert() } else { convert_with(lines[3..]) }
      expect run.exit_code == 1
        and reported(run) == ["A/1 |  | missing probe", "B/1 |  | missing probe"]
      expect cemetery() == both_withheld and probe_dates() == ["2026-05-01", "2026-05-01"]
    }

    expect convert_with(lines).exit_code == 0 and cemetery() == shown
    expect Peers.saves == ["A/1", "B/1"]
  })
}

test "a grave whose probe is missing still gets its new burials" {
  with_register([ann], () => {
    expect convert_with(["probed,A/1,2026-05-01,1"]).exit_code == 0

    Peers.set_rows([ann, bob])
    expect reported(convert()) == ["A/1 |  | missing probe"]
    expect cemetery() == ["A/1: Ann 1890, Bob 1900 (withheld)"] and probe_dates() == ["2026-05-01"]
  })
}

test "a probe releases no grave that's doubted, held or refused, but isn't forgotten" {
  other = each(lost_bob, Row { ..bob, capacity: "3" }, Row { ..bob, name: refused_name })
  with_register([ann], () => {
    expect convert().exit_code == 0

    Peers.set_rows([ann, other])
    if each(false, true) { expect convert().exit_code == 1 }
    expect convert_with(["probed,A/1,2026-05-01,0"]).exit_code == 1
    expect cemetery() == ["A/1: Ann 1890 (withheld)"]

    Peers.set_rows([ann])
    expect reported(convert()) == ["A/1 |  | missing probe"]
    expect cemetery() == ["A/1: Ann 1890 (withheld)"]
  })
}

test "an empty plot keeps a withdrawn probe's count until staff put its own back" {
  with_register([], () => {
    Peers.set_sections(["A", "B"])
    Peers.add_empty_plot(Place { section: "A", number: "1" }, 1)
    expect convert_with(["probed,A/1,2026-05-01,3"]).exit_code == 0
    expect cemetery() == ["A/1:  (room 3)"]

    Peers.clear_probe("A/1")
    since = checkpoint()
    expect convert().exit_code == 0 and cemetery() == ["A/1:  (room 3)"]

    Peers.set_places("A/1", 1)
    expect convert().exit_code == 0 and since.outgoing_calls("POST").is_empty()
  })
}

const recent_bob = Row { ..bob, buried: "2026-06-01", depth: "2" }

// A grave with no capacity, in which this burial came between Ann's and Cy's.
fn between_ann_and_cy(row: Row) -> List<Row> {
  top = Row { id: "3", name: "Cy", location: "A/1", buried: "2026-08-01" }
  [Row { ..ann, capacity: "" }, row, top]
}

test "a full grave that was probed stays full when a lower coffin is taken out" {
  with_register(between_ann_and_cy(recent_bob), () => {
    expect convert_with(["probed,A/1,2026-05-01,3"]).exit_code == 0
    expect cemetery() == ["A/1: Ann 1890, Bob 2026-06-01, Cy 2026-08-01 (room 0)"]

    Peers.set_rows(between_ann_and_cy(removed(recent_bob, "2026-11-01")))
    expect convert_with(["probed,A/1,2026-05-01,3"]).exit_code == 0
    expect cemetery() == ["A/1: Ann 1890, Cy 2026-08-01 (room 0)"]
    expect Peers.graves["A/1"].former_burials.map(it => it.name) == ["Bob"]
  })
}

test "a former coffin's depth limits a probe of any date, but gives no count without one" {
  removed_bob = removed(recent_bob, "2026-11-01")
  (row, line, room) = each(
    (removed_bob, "probed,A/1,2026-05-01,3", "room 0"),
    (Row { ..removed_bob, depth: "4" }, "probed,A/1,2026-05-01,5", "room 2"),
    (removed(recent_bob, "2026-07-01"), "probed,A/1,2026-05-01,3", "room 1"),
    (removed_bob, "probed,A/1,2026-12-01,3", "room 0"),
    (removed_bob, "", "room unknown"),
  )
  with_register(between_ann_and_cy(row), () => {
    run = if line == "" { convert() } else { convert_with([line]) }
    expect run.exit_code == 0 and cemetery() == ["A/1: Ann 1890, Cy 2026-08-01 ({room})"]
  })
}

test "while a probe is missing, an older one only counts in a grave with just a former depth" {
  removed_bob = Row { ..removed(recent_bob, "2026-11-01"), depth: "6" }
  (row, found, expected) = each(
    (removed_bob, 3, "3"),
    (removed_bob, 9, "4"),
    (Row { ..removed_bob, capacity: "7" }, 3, "4"),
    (Row { ..removed_bob, depth: "" }, 3, "unknown"),
  )
  with_register([Row { ..ann, capacity: "" }], () => {
    expect convert_with(["probed,A/1,2026-05-01,2"]).exit_code == 0

    Peers.set_rows(between_ann_and_cy(row))
    expect reported(convert_with(["probed,A/1,2020-01-01,{found}"])) == ["A/1 |  | missing probe"]
    room = Peers.graves["A/1"].room
    expect room.is_withheld and room.probed == "2026-05-01" and room.places == expected.to_int()
  })
}
