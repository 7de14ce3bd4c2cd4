// Rows that may be one person's.
import csv
import server/scenarios { Peers, checkpoint }
import ../fakes { Servers }
import ../records { Row }
import ./cast { bob, bob_untraced, cy, person }
import ./harness { cemetery, convert, convert_only, convert_with, reported, with_register }

with scenarios
with Peers = Servers {}

// ## Accents

// Two rows with the same dates, in A/1 and A/2.
fn look_alikes(first: Str, second: Str, namesake: Str = "") -> List<Row> {
  [person(first, "A/1"), person(second, "A/2")].map(row => Row {
    ..row,
    born: "1820",
    died: "1890",
    namesake,
  })
}

fn saved_names() -> List<Text> {
  Peers.graves.values().flat_map(grave => grave.burials.map(burial => burial.name))
}

test "an accent in one row doesn't give a person two resting places" {
  (first, second) = each(("Ann Lée", "ANN LEE"), ("Ay Işık", "AY IŞIK"), ("Jo Søren", "Jo Soren"))
  with_register(look_alikes(first, second), () => {
    run = convert()
    expect run.exit_code == 1 and Peers.saves.is_empty()
    expect reported(run) == ["A/1; A/2 | {first}; {second} | possible duplicate"]

    Peers.set_rows(look_alikes(first, second, namesake: "true"))
    expect convert().exit_code == 0 and saved_names() == [first, second]
  })
}

test "names that differ by more than an accent are two people's" {
  with_register(look_alikes("Jo Müller", "Jo Mueller"), () => {
    expect convert().exit_code == 0 and saved_names() == ["Jo Müller", "Jo Mueller"]
  })
}

test "someone who's already saved with and without an accent has both rooms withheld" {
  // The marks aren't saved, so they're only a way to get both graves onto the service.
  with_register(look_alikes("Ann Lée", "ANN LEE", namesake: "true"), () => {
    expect convert().exit_code == 0
    expect cemetery() == ["A/1: Ann Lée 1890 (room 1)", "A/2: ANN LEE 1890 (room 1)"]

    Peers.set_rows(look_alikes("Ann Lée", "ANN LEE"))
    run = convert()
    expect run.exit_code == 1 and Peers.saves == ["A/1", "A/2"]
    expect reported(run) == ["A/1; A/2 | Ann Lée; ANN LEE | possible duplicate"]
    expect cemetery() == ["A/1: Ann Lée 1890 (withheld)", "A/2: ANN LEE 1890 (withheld)"]
  })
}

test "a reburial may be typed without the accent" {
  reburied = Row { ..person("ANN LEE", "A/2"), buried: "1920", reburial_of: "Ann Lée" }
  with_register([person("Ann Lée", "A/1"), reburied], () => {
    Peers.add_spelling("ANN LEE", "Ann Lée")
    expect convert().exit_code == 0
    expect cemetery() == ["A/1:  (room 2)", "A/2: ANN LEE 1920 (room 1)"]
    expect Peers.graves["A/1"].former_burials.map(it => it.name) == ["Ann Lée"]
  })
}

// ## Saved people who may have been typed again

test "staff are told where the service has each person who's typed again" {
  with_register([cy, Row { ..bob, location: "Section A" }], () => {
    expect convert_with([bob_untraced]).exit_code == 0

    Peers.set_rows([
      Row { ..cy, id: "8", location: "B/2" },
      Row { ..bob, id: "9", location: "B/3" },
    ])
    since = checkpoint()
    run = convert_with([bob_untraced])
    expect run.exit_code == 1 and since.outgoing_calls("POST").size == 1
    expect cemetery() == ["B/1: Cy 1890 (withheld)"]
    expect reported(run) == [
      "B/1 |  | differs from the new service",
      "B/2; B/1 | 8 | possible duplicate",
      "B/3; untraced | 9 | possible duplicate",
      "untraced |  | differs from the new service",
    ]
    expect csv.rows(run.stdout, ',')[1..].map(cells => cells[3]) == [
      "on the new service, B/1 has Cy, but the register has no such record",
      "the new service already has a Cy in B/1, who may be this person",
      "the new service already has a Bob on its untraced list, who may be this person",
      "on the new service, the untraced list has Bob, but the register has no such record",
    ]
  })
}

fn unknown(id: Str, location: Str) -> Row {
  Row { ..person("Unknown", location), id, namesake: "true" }
}

test "correcting one saved namesake holds back no other, unless the service lacks them" {
  others: List<Row> = [unknown("2", "A/2"), unknown("3", "A/3")]
  corrected = [Row { ..unknown("1", "B/1"), name: "Ann Lee" }] + others
  difference = "B/1 | 1 | differs from the new service"
  shown: List<Text> = [
    "A/2: Unknown 1890 (room 1)",
    "A/3: Unknown 1890 (room 1)",
    "B/1: Unknown 1890 (withheld)",
  ]
  with_register([unknown("1", "B/1")] + others, () => {
    for id in ["1", "2", "3"] { Peers.add_person([id]) }
    expect convert().exit_code == 0 and Peers.saves == ["B/1", "A/2", "A/3"]

    Peers.set_rows(corrected)
    if each(true, false) {
      run = convert_only("A")
      expect run.exit_code == 0
      expect run.stderr == "Graves: 0 saved, 2 saved before, 0 held back. Problems: 0.\n"
    } else {
      run = convert()
      expect run.exit_code == 1 and reported(run) == [difference]
    }

    expect cemetery() == shown

    Peers.set_rows(corrected + [unknown("9", "A/4")])
    expect reported(convert()) == ["A/4; B/1 | 9 | possible duplicate", difference]
    expect cemetery() == shown
  })
}
