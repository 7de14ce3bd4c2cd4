// Makes up a cemetery's true history, lets clerks spoil its register, and converts it run by run.
import random { Rng }
import ./plan { Cemetery, Plan }
import ./records { Row }
import ./rules { Typed }

const capacity = 4

// `stacks` has the names in each of the first four graves of Typed, deepest first.
data History { rows: List<Row>, stacks: List<List<Text>> }

fn true_history(edit rng: Rng) -> History {
  var rows = List<Row>(), stacks = List.filled(4, List<Text>())
  for step in 0..2 + rng.below(8) {
    date = "{1900 + step}{["", "-03", "-03-14"][rng.below(3)]}"
    to = rng.below(4)
    if stacks[to].size == capacity { continue }

    var row = Row { id: "{step}", name: "Person {step}", died: "{1900 + step}" }
    from = rng.below(8)
    if from < 4 and stacks[from].pop() is some(name) {
      at = rows.find_last_where(it => it.name == name) else panic("they were buried")
      if rng.below(2) == 0 { rows[at].exhumed = date }
      row = Row { id: row.id, name, died: rows[at].died, reburial_of: rows[at].id }
    }

    stacks[to].push(row.name)
    rows.push(Row { ..row, location: Typed.all[to].location, buried: date, capacity: "{capacity}" })
  }

  rng.shuffle(edit rows)
  History { rows, stacks }
}

// The first four are slips that can't lead to anything false being saved.
type Slip =
  | vague_location
  | bad_date
  | omitted
  | false_removal
  | removed
  | wrong_grave
  | wrong_year
  | wrong_link
  | retyped
  | doubled

fn spoil(edit rows: List<Row>, slips: [Slip], edit rng: Rng) {
  if rows.is_empty() { return }
  at = rng.below(rows.size)
  new_id = "new {rng.below(1 << 40)}"
  other_grave = Typed.all[rng.below(4)].location
  match slips[rng.below(slips.size)] {
    :vague_location => rows[at].location = Typed.all[4 + rng.below(4)].location
    :bad_date => rows[at].buried = "3/4/05"
    :omitted => _ = rows.remove(at)
    :false_removal => rows[at].removed_to = false_removal(edit rng)
    :removed => rows[at].removed_to = rules.outside[rng.below(rules.outside.size)]
    :wrong_grave => rows[at].location = other_grave
    :wrong_year => rows[at].buried = "{1900 + rng.below(10)}"
    :wrong_link => rows[at].reburial_of = if rng.below(2) == 0 { "" } else { "{rng.below(10)}" }
    :retyped => rows[at] = Row { ..rows[at], id: new_id, location: other_grave }
    :doubled => rows.push(Row { ..rows[at], id: new_id, location: other_grave })
  }
}

// Something that a clerk might put in `removed_to`, and that's no place outside the cemetery.
fn false_removal(edit rng: Rng) -> Text {
  words = "na no none nil null false true yes unknown".words().list()
  marks = ["", "", " ", "\u{a0}", ".", "/", "-", "–", "(", "*"]
  match rng.below(4) {
    0 => "{Typed.all[rng.below(7)].location}{"?".repeat(rng.below(2))}"
    1 => "{rules.outside[rng.below(rules.outside.size)]}?"
    2 => "{marks[rng.below(marks.size)]}{["0", "-", "1/2/20"][rng.below(3)]}"
    else => {
      var typed = ""
      for c in words[rng.below(words.size)].chars {
        typed.add(marks[rng.below(marks.size)])
        typed.add(if rng.below(2) == 0 { "{c}" } else { "{c}".upper_ascii() })
      }

      typed
    }
  }
}

// Checks the rules after each change, since a run may stop anywhere.
fn run_once(edit cemetery: Cemetery, rows: [Row]) -> Plan {
  planned = Plan(rows, cemetery, ["A", "B"], "2027")
  for it in planned.withheld_rooms { cemetery.graves[it.place].room = it.room }
  rules.expect_no_false_room(cemetery.graves.values(), rows)

  cemetery.sections.extend(planned.new_sections)
  for group in planned.groups {
    for grave in group { cemetery.graves[grave.place] = grave }
    rules.expect_one_resting_place_each(cemetery.graves.values())
    rules.expect_no_false_removal(cemetery.graves.values())
    rules.expect_no_false_room(cemetery.graves.values(), rows)
  }

  for it in planned.corrected_rooms { cemetery.graves[it.place].room = it.room }
  rules.expect_no_false_room(cemetery.graves.values(), rows)

  // No row is dropped in silence.
  saved = cemetery.graves.values().flat_map(grave => grave.burials + grave.former_burials)
  for row in rows {
    grave = Typed.all.first_where(it => it.location == row.location)?.meanings else ""
    expect saved.any(burial => burial.record == row.id)
      or planned.problems.any(it => it.record_ids.has(row.id) or it.graves.has(grave))
  }

  again = Plan(rows, cemetery, ["A", "B"], "2027")
  expect again.groups.is_empty() and again.new_sections.is_empty()
  expect again.withheld_rooms.is_empty() and again.corrected_rooms.is_empty()
  planned
}

test "whatever the clerks do between runs, the rules hold" (seed: u64) {
  var rng = random.new(seed)
  for _ in 0..10 {
    truth = true_history(edit rng)
    var cemetery = Cemetery {}, seen = List<Row>(), rows = copy truth.rows
    for _ in 0..5 {
      if rng.below(3) == 0 { rows = copy truth.rows }
      for _ in 0..rng.below(3) { spoil(edit rows, Slip.all, edit rng) }
      _ = run_once(edit cemetery, rows)
      seen.extend(rows)
      rules.expect_nothing_invented(cemetery.graves.values(), seen)
    }
  }
}

test "once the register is corrected, the service has the true history" (seed: u64) {
  var rng = random.new(seed)
  for _ in 0..10 {
    truth = true_history(edit rng)
    var cemetery = Cemetery {}, rows = copy truth.rows
    for _ in 0..rng.below(4) { spoil(edit rows, Slip.all[..4], edit rng) }
    _ = run_once(edit cemetery, rows)
    expect run_once(edit cemetery, truth.rows).problems.is_empty()

    for i, names in truth.stacks {
      grave = cemetery.graves.values()
          .first_where(it => it.place.label() == Typed.all[i].meanings) else {
        expect names.is_empty()
        continue
      }

      expect grave.burials.map(burial => burial.name) == names
      expect grave.room.places == capacity - names.size and not grave.room.is_withheld
    }
  }
}
