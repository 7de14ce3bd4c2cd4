// Graves that coffins have been taken out of.
import server/scenarios { Peers }
import ../fakes { Servers }
import ../records { Row }
import ./cast { ann, bob, messy_ann, messy_ann_reburied, reburial, removed }
import ./harness { cemetery, convert, reported, with_register }

with scenarios
with Peers = Servers {}

// ## Gaps under coffins

test "a gap under a coffin isn't room" {
  (row, expected) = each(
    (bob, "A/1: Bob 1900 (room 0)"),
    (Row { ..bob, depth: "2" }, "A/1: Bob 1900 (room 1)"),
    (Row { ..bob, buried: "1921" }, "A/1: Bob 1921 (room 1)"),
    (Row { ..bob, buried: "1920" }, "A/1: Bob 1920 (room 0)"),
  )
  with_register([removed(ann, "1920"), row], () => {
    expect convert().exit_code == 0 and cemetery() == [expected]
  })
}

test "a coffin that was lowered to a former one's depth is held until that depth is cleared" {
  lowered_bob = Row { ..bob, depth: "2" }
  with_register([Row { ..removed(ann, "1920"), depth: "2" }, lowered_bob], () => {
    expect reported(convert()) == ["A/1 | 1; 2 | depths contradict"] and Peers.saves.is_empty()

    Peers.set_rows([removed(ann, "1920"), lowered_bob])
    expect convert().exit_code == 0 and cemetery() == ["A/1: Bob 1900 (room 1)"]
  })
}

test "a coffin stays above one that had gone before it came" {
  rows = [
    Row { ..removed(ann, "1920"), capacity: "4" },
    removed(bob, "1950"),
    Row { id: "3", name: "Cy", location: "A/1", buried: "1930" },
  ]
  with_register(rows, () => {
    expect convert().exit_code == 0 and cemetery() == ["A/1: Cy 1930 (room 1)"]
  })
}

test "someone with no date of exhumation had gone by their reburial" {
  (buried, places) = each(("1900", 1), ("1930", 2))
  with_register([messy_ann, Row { ..bob, buried }, messy_ann_reburied], () => {
    expect convert().exit_code == 0 and cemetery()[0] == "A/1: Bob {buried} (room {places})"
  })
}

test "someone who has a date of exhumation had gone by then" {
  rows = [Row { ..messy_ann, exhumed: "1895" }, bob, messy_ann_reburied]
  with_register(rows, () => {
    expect convert().exit_code == 0 and cemetery()[0] == "A/1: Bob 1900 (room 2)"
  })
}

test "a saved grave whose gap was counted has only its room corrected" {
  with_register([removed(ann, "1920"), bob], () => {
    expect convert().exit_code == 0

    Peers.set_places("A/1", 1)
    expect convert().exit_code == 0 and cemetery() == ["A/1: Bob 1900 (room 0)"]
    expect Peers.saves == ["A/1"]
  })
}

// ## Depths of coffins that have gone

const ann_at_depth_2 = Row { ..ann, capacity: "", depth: "2" }

fn with_bob_reburied_from(depth: Str) -> List<Row> {
  [ann_at_depth_2, Row { ..bob, depth }, reburial(bob, "3", "B/1", "1950")]
}

test "a later coffin can't have been the deeper, even if nobody knows when it left" {
  problems: List<Text> = ["A/1 | 1; 2 | depths contradict", "B/1 | 3 | waiting for another grave"]
  with_register(with_bob_reburied_from(depth: "3"), () => {
    first = convert()
    expect first.exit_code == 1 and reported(first) == problems and Peers.saves.is_empty()

    Peers.set_rows(with_bob_reburied_from(depth: "1"))
    expect convert().exit_code == 0
    expect cemetery() == ["A/1: Ann 1890 (room 1)", "B/1: Bob 1950 (room unknown)"]

    Peers.set_rows(with_bob_reburied_from(depth: "3"))
    last = convert()
    expect last.exit_code == 1 and reported(last) == problems and Peers.saves == ["A/1", "B/1"]
    expect cemetery() == ["A/1: Ann 1890 (withheld)", "B/1: Bob 1950 (withheld)"]
  })
}

test "a later coffin can't have shared a depth, even if nobody knows when it left" {
  row = each(ann_at_depth_2, Row { ..ann_at_depth_2, exhumed: "1920", removed_to: "York" })
  with_register([row, Row { ..bob, depth: "2", removed_to: "Leeds" }], () => {
    run = convert()
    expect run.exit_code == 1 and reported(run) == ["A/1 | 1; 2 | depths contradict"]
    expect Peers.saves.is_empty()
  })
}

test "two coffins may have had one depth if the dates can't tell that they were there together" {
  level_bob = Row { ..bob, depth: "2" }
  (first, second, resting) = each(
    (ann_at_depth_2, Row { ..level_bob, buried: "1890", removed_to: "Leeds" }, "Ann 1890"),
    (Row { ..ann_at_depth_2, removed_to: "Leeds" }, level_bob, "Bob 1900"),
  )
  with_register([first, second], () => {
    expect convert().exit_code == 0 and cemetery() == ["A/1: {resting} (room 1)"]
  })
}
