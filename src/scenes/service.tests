// What's sent to the new service, and what happens when it can't be read or refuses a change.
import csv
import server/scenarios { Behavior, Peers, checkpoint, run_command, set_peer_behavior }
import ../fakes { Servers, refused_name }
import ../records { Row }
import ./cast {
  ann, bob, bob_reburied, bob_untraced, cy, di, entry_for, lost_bob, messy_ann, messy_ann_reburied,
  messy_bob, messy_cy, person, with_lost_bob,
}
import ./harness {
  bob_traced, both_withheld, cemetery, convert, convert_with, reported, with_register,
}

with scenarios
with Peers = Servers {}

// ## Reading it

test "a service that can't be read in full is left alone" {
  grave =
    `{"place": {"section": "A", "number": "1"}, "room": {}, "burials": [], "former_burials": []}`
  (body, message) = each(
    (`{"revision": 1, "graves": []}`, "it changed while it was being read"),
    (`{"revision": 0, "graves": [], "next": "row & 0"}`, "breaks off"),
    ("\{\"revision\": 0, \"graves\": [{grave}, {grave}]\}", "it lists grave A/1 twice"),
    ("\{\"revision\": 0, \"graves\": [{grave.replace("1", "01")}]\}", "no leading zero"),
  )
  with_register([messy_ann], () => {
    set_peer_behavior("service", Behavior { path: "/graves", body })
    run = convert()
    expect run.exit_code == 3 and run.stderr.contains(message) and Peers.revision == 0
  })
}

test "an untraced list that can't be read in full stops the run" {
  entry = `{"record": "2", "name": "Bob", "location": ""}`
  (body, message) = each(
    (`{"revision": 1, "untraced": []}`, "it changed while it was being read"),
    (`{"revision": 0, "untraced": [], "next": "row & 0"}`, "breaks off"),
    ("\{\"revision\": 0, \"untraced\": [{entry}, {entry}]\}", "record 2 as untraced twice"),
    (`{"revision": 0}`, "can't read the new service"),
  )
  with_register([messy_ann], () => {
    set_peer_behavior("service", Behavior { path: "/untraced", body })
    run = convert()
    expect run.exit_code == 3 and run.stderr.contains(message) and Peers.revision == 0
  })
}

// ## What's sent

// The fake reads a request with the program's own types, so only this would notice a renamed field.
test "each request is written as README.md says" {
  with_register([messy_cy, Row { ..di, location: "grave 1" }], () => {
    expect run_command("-s B").exit_code == 1

    full_ann = Row {
      ..messy_ann,
      born: "1820",
      died: "1889-12",
      exhumed: "1919-12-31",
      capacity: "",
    }

    removed_bob = Row { ..bob, removed_to: "Leeds" }
    Peers.set_rows([messy_cy, full_ann, removed_bob, Row { ..messy_ann_reburied, location: "A1" }])
    expect convert().exit_code == 0

    unknown = `"born":"","died":"",`
    expect Peers.requests == [
      `/sections {"revision":0,"sections":["B"]}`,
      `/graves {"revision":1,"graves":[{"place":{"section":"B","number":"1"},`
        + `"room":{"places":1,"withheld":true},"burials":[{"record":"3","name":"Cy",`
        + unknown
        + `"buried":"1910-01-02","exhumed":""}],"former_burials":[]}]}`,
      `/sections {"revision":2,"sections":["A"]}`,
      `/graves {"revision":3,"graves":[{"place":{"section":"A","number":"1"},`
        + `"room":{"withheld":false},"burials":[{"record":"5","name":"Ann Lée",`
        + unknown
        + `"buried":"1920","exhumed":""}],"former_burials":[{"record":"1","name":"Ann Lée",`
        + `"born":"1820","died":"1889-12","buried":"1890","exhumed":"1919-12-31",`
        + `"reburied_as":"5"},{"record":"2","name":"Bob",`
        + unknown
        + `"buried":"1900","exhumed":"","removed_to":"Leeds"}]}]}`,
      `/rooms {"revision":4,"rooms":[{"place":{"section":"B","number":"1"},`
        + `"room":{"places":1,"withheld":false}}]}`,
    ]
  })
}

test "a room that's too large is corrected before any grave is saved" {
  with_register([messy_ann], () => {
    expect convert().exit_code == 0

    Peers.set_rows([Row { ..messy_ann, capacity: "1" }, messy_cy])
    Peers.break_after(1)
    expect convert().exit_code == 3 and cemetery() == ["A/1: Ann Lée 1890 (room 0)"]
  })
}

// ## Refused graves and rooms

test "a grave that the service refuses is reported and shows no room, and the rest are saved" {
  with_register([messy_ann], () => {
    expect convert().exit_code == 0

    Peers.set_rows([messy_ann, Row { ..messy_bob, name: refused_name }, messy_cy])
    run = convert()
    expect run.exit_code == 1
    expect csv.rows(run.stdout, ',')[1..]
      == [["A/1", "1; 2", "refused by the new service", "that name isn't allowed"]]
    expect cemetery() == ["A/1: Ann Lée 1890 (withheld)", "B/1: Cy 1910-01-02 (room 1)"]
  })
}

test "a room that the service won't change is reported, and the others are still withheld" {
  with_register([messy_ann, messy_cy], () => {
    expect convert().exit_code == 0

    Peers.set_rows([messy_ann, messy_cy, Row { ..di, location: "" }])
    Peers.lock_rooms(["A/1"])
    run = convert()
    expect cemetery() == ["A/1: Ann Lée 1890 (room 2)", "B/1: Cy 1910-01-02 (withheld)"]
    expect run.exit_code == 3
    expect csv.rows(run.stdout, ',')[1] == [
      "A/1",
      "",
      "refused by the new service",
      "its room can't be changed: that grave is booked",
    ]
  })
}

test "whichever rooms are refused, just those are listed and left as they were" {
  sound: List<Row> = [messy_ann, messy_cy, di]
  doubted = sound + [Row { ..messy_bob, location: "" }]
  filled = sound.map(row => Row { ..row, capacity: "1" })
  (before, after) = each((sound, doubted), (sound, filled), (doubted, sound))
  labels: List<Text> = ["A/1", "B/1", "B/2"]
  locked = labels.filter(_ => each(false, true))
  with_register(before, () => {
    _ = convert()
    saved = copy Peers.graves

    Peers.set_rows(after)
    Peers.lock_rooms(locked)
    refusals = reported(convert()).filter(line => line.contains("refused"))
    expect labels.filter(label => Peers.graves[label] == saved[label]) == locked
    expect refusals == locked.map(label => "{label} |  | refused by the new service")
  })
}

test "if the service fails partway, staff still get their list" {
  with_register([messy_ann], () => {
    expect convert().exit_code == 0

    Peers.set_rows([messy_ann, Row { ..messy_bob, location: "" }])
    status = each(500, 409, 422)
    set_peer_behavior("service", Behavior { path: "/rooms", response: :status(status) })

    run = convert()
    expect run.exit_code == 3 and run.stderr.contains("run this again")
    refusals: List<Text> = if status == 422 { ["A/1 |  | refused by the new service"] } else { [] }
    expect reported(run) == refusals + ["unclear | 2 | unclear location"]
  })
}

// ## Refused changes to the untraced list

test "someone whose tracing is refused stays listed, and no room is shown on the strength of it" {
  with_register(with_lost_bob, () => {
    expect convert_with([bob_untraced]).exit_code == 0

    Peers.set_rows([di, ann, bob, cy])
    Peers.refuse_entries(["2"])
    run = convert_with([bob_untraced])
    expect run.exit_code == 1 and reported(run) == ["A/1 | 1; 2 | refused by the new service"]
    expect cemetery() == both_withheld + ["B/2: Di 1915 (withheld)"]
    expect Peers.untraced == [entry_for(lost_bob)]

    Peers.refuse_entries([])
    expect convert().exit_code == 0 and cemetery() == bob_traced + ["B/2: Di 1915 (room 1)"]
  })
}

test "an untraced burial that's refused is unresolved, so no probe shows room where it might be" {
  lines: [Str] = [bob_untraced, "probed,A/1,2026-05-01,1", "probed,A/2,2026-05-01,1"]
  with_register([ann, cy], () => {
    expect convert().exit_code == 0

    // Di is traced in the same run, before or after Bob is refused.
    more: List<Row> = [person("Di", "A/2"), Row { ..bob, location: "Section A" }]
    Peers.set_untraced([entry_for(person("Di", "grave 2"))])
    Peers.set_rows([ann, cy] + each(more, more.reversed()))
    Peers.refuse_entries(["2"])
    run = convert_with(lines)
    expect run.exit_code == 1 and reported(run) == ["untraced | 2 | refused by the new service"]
    expect cemetery()
      == ["A/1: Ann 1890 (withheld)", "A/2: Di 1890 (withheld)", "B/1: Cy 1890 (room 2)"]

    revision = Peers.revision
    expect convert_with(lines).exit_code == 1 and Peers.revision == revision
  })
}

test "a refused entry holds back its reburial, and only the grave counts as held" {
  lines: [Str] = [bob_untraced, "probed,A/1,2026-05-01,1"]
  bob_in_a = Row { ..bob, location: "Section A" }
  with_register([Row { ..ann, capacity: "3" }, cy, bob_in_a, bob_reburied], () => {
    Peers.set_sections(["A", "B"])
    Peers.refuse_entries(["2"])
    since = checkpoint()
    run = convert_with(lines)
    expect since.outgoing_calls("POST")[0].contains(`"untraced":[{"record":"2"`)
    expect run.exit_code == 1
    expect reported(run)
      == ["B/2 | 4 | refused by the new service", "untraced | 2 | refused by the new service"]
    expect cemetery() == ["A/1: Ann 1890 (withheld)", "B/1: Cy 1890 (room 2)"]
    expect run.stderr
      == "Graves: 2 saved, 0 saved before, 1 held back. Problems: 2. "
        + "Untraced burials: 1. Graves withheld only for them: 0.\n"

    Peers.refuse_entries([])
    sent_before = Peers.requests.size
    expect convert_with(lines).exit_code == 0
    expect Peers.requests[sent_before..] is [request, release]
      and request.contains(`"record":"4"`)
      and request.contains(`"untraced":[{"record":"2"`)
      and release.starts_with("/rooms")
    expect cemetery()[0] == "A/1: Ann 1890 (room 1)"
  })
}
