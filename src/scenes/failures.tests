// Runs that fail, are killed or overlap. At every change, the fake checks that nobody has two
// resting places and no grave is repeated.
import tasks
import server/scenarios { Behavior, Peers, run_command, set_peer, set_peer_behavior, wait }
import ../fakes { Servers }
import ../records { Row }
import ./cast {
  ann, bob, bob_untraced, cy, di, entry_for, messy_ann, messy_ann_reburied, messy_bob, messy_cy,
  person, with_lost_bob,
}
import ./harness {
  bob_traced, cemetery, convert, convert_only, convert_with, with_findings, with_register,
  write_findings,
}

with scenarios
with Peers = Servers {}

const all_converted: List<Text> = [
  "A/1: LEE,  Bob  1900-05 (room 1)",
  "B/1: Cy 1910-01-02, Ann Lée 1920 (room 0)",
  "B/2: Di 1915 (room 1)",
]

test "wherever a run stops after its first change, no grave shows room that isn't there" {
  with_register([messy_ann, messy_cy, di], () => {
    expect convert().exit_code == 0

    ed = Row { id: "6", name: "Ed", location: "C1" }
    Peers.set_rows([
      messy_ann,
      messy_bob,
      messy_cy,
      Row { ..di, capacity: "1" },
      ed,
      messy_ann_reburied,
    ])
    Peers.break_after(each(1..4))
    expect run_command("-s C").exit_code == 3
    expect cemetery()[..3]
      == if Peers.saves.size == 3 {
        ["A/1: Ann Lée 1890 (withheld)", "B/1: Cy 1910-01-02 (withheld)", "B/2: Di 1915 (room 0)"]
      } else {
        [all_converted[0], all_converted[1], "B/2: Di 1915 (room 0)"]
      }
  })
}

test "whatever fails in a first run, the next one finishes the job" {
  with_register([messy_ann, messy_bob, messy_cy, di, messy_ann_reburied], () => {
    _ = simulate(() => convert())
    wait(1m)  // A request that was sent may still arrive.
    expect convert().exit_code == 0 and cemetery() == all_converted
    expect Peers.saves == ["A/1", "B/1", "B/2"]
  })
}

test "whatever fails in a later run, the next one finishes the job" {
  with_register([messy_ann, messy_bob, messy_cy, Row { ..di, location: "Section B" }], () => {
    expect convert().exit_code == 1

    Peers.set_rows([messy_ann, messy_bob, messy_cy, di, messy_ann_reburied])
    _ = simulate(() => convert())
    wait(1m)
    expect convert().exit_code == 0 and cemetery() == all_converted
  })
}

test "two people can run it at once" {
  with_register([messy_ann, messy_bob, messy_cy, di, messy_ann_reburied], () => {
    set_peer("service", each(:ok, :flaky(30)))
    runs = simulate(only: [], () => tasks.map_index(2, _ => convert()))
    expect runs.all(run => run.exit_code is 0 | 3)

    set_peer("service", :ok)
    wait(1m)
    expect convert().exit_code == 0 and cemetery() == all_converted
    expect Peers.saves == ["A/1", "B/1", "B/2"]
  })
}

test "a run that read a row before it was corrected doesn't put one person in two graves" {
  with_register([], () => {
    expect convert().exit_code == 0

    // The first run is sent the old row twice, and the other run saves before the second arrives.
    Peers.set_rows([messy_ann])
    set_peer_behavior("register", Behavior { delay: 20s })
    (slow, quick) = tasks.all(
      () => convert(),
      () => {
        wait(25s)
        set_peer_behavior("register", Behavior {})
        Peers.set_rows([Row { ..messy_ann, location: "B1" }])
        convert()
      },
    )
    expect slow.exit_code == 3 and slow.stderr.contains("changed during this run")
    expect quick.exit_code == 0 and cemetery() == ["B/1: Ann Lée 1890 (room 2)"]
  })
}

test "two people can convert a section each at once, whatever fails" {
  with_register(
    [messy_ann, messy_bob, messy_cy, di, messy_ann_reburied, person("Ed", "A/2")],
    () => {
      _ = simulate(() => tasks.map_index(2, i => convert_only(["A", "B"][i])))
      wait(1m)
      expect Peers.saves.all(label => label is "A/2" | "B/2")
      expect convert().exit_code == 0
      expect cemetery() == (all_converted + ["A/2: Ed 1890 (room 1)"]).sorted()
    },
  )
}

// Once Bob is listed, has `disturbed` runs trace him and list Di, and then runs it once more.
fn expect_list_survives(disturbed: fn()) {
  with_register(with_lost_bob, () => {
    expect convert_with([bob_untraced]).exit_code == 0

    lost_di = person("Di", "grave 2")
    Peers.set_rows([ann, bob, cy, lost_di])
    write_findings([bob_untraced, "untraced,Di,2026-03-01,"])
    disturbed()
    wait(1m)
    expect run_command(with_findings).exit_code == 0
    expect cemetery() == bob_traced and Peers.untraced == [entry_for(lost_di)]
  })
}

test "whatever fails, nobody is in both a grave and the list, or in neither" {
  expect_list_survives(() => { _ = simulate(() => run_command(with_findings)) })
}

test "if two people run it at once, nobody is in both a grave and the list, or in neither" {
  expect_list_survives(() => {
    runs = simulate(only: [], () => tasks.map_index(2, _ => run_command(with_findings)))
    expect runs.all(run => run.exit_code is 0 | 3)
  })
}
