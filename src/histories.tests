// Lets clerks spoil the register of a made-up cemetery, and converts it run by run.
import random { Rng }
import ./plan { Cemetery, Plan }
import ./records { Row }
import ./rules { Typed }
import ./truth

// The first five are slips that can't lead to anything false being saved.
type Slip =
  | vague_location
  | bad_date
  | omitted
  | false_removal
  | year_only
  | removed
  | wrong_grave
  | wrong_year
  | wrong_depth
  | wrong_capacity
  | wrong_link
  | retyped
  | doubled

fn spoil(edit rows: List<Row>, slips: [Slip], edit rng: Rng) {
  if rows.is_empty() { return }
  at = rng.below(rows.size)
  new_id = "{truth.person_of(rows[at].id)}.{rng.below(1 << 40)}"
  other_grave = Typed.all[rng.below(4)].location
  match slips[rng.below(slips.size)] {
    :vague_location => rows[at].location = Typed.all[4 + rng.below(4)].location
    :bad_date => rows[at].buried = "3/4/05"
    :omitted => _ = rows.remove(at)
    :false_removal => rows[at].removed_to = false_removal(edit rng)
    :year_only => rows[at].buried = copy rows[at].buried.first_bytes(4)
    :removed => rows[at].removed_to = rules.outside[rng.below(rules.outside.size)]
    :wrong_grave => rows[at].location = other_grave
    :wrong_year => rows[at].buried = "{1900 + rng.below(10)}"
    :wrong_depth => rows[at].depth = "{rng.below(6)}".trim_prefix("0")
    :wrong_capacity => rows[at].capacity = "{rng.below(6)}".trim_prefix("0")
    :wrong_link => rows[at].reburial_of = wrong_link(rows[at], rows, edit rng)
    :retyped => rows[at] = Row { ..rows[at], id: new_id, location: other_grave }

    // A mark says that staff have checked the row, so a second copy doesn't have one.
    :doubled => rows.push(Row { ..rows[at], id: new_id, location: other_grave, namesake: "" })
  }
}

// No program could tell that a link to a namesake who died on the same day is wrong.
fn wrong_link(row: Row, rows: [Row], edit rng: Rng) -> Text {
  others = rows.filter(it => {
    truth.person_of(it.id) == truth.person_of(row.id) or it.name != row.name or it.died != row.died
  })

  match rng.below(4) {
    0 | 1 => ""
    2 => "missing"
    else => others[rng.below(others.size)].id
  }
}

// Something that a clerk might put in `removed_to`, and that's no place outside the cemetery.
fn false_removal(edit rng: Rng) -> Text {
  words = "na no none nil null false true yes unknown".words().list()
  marks = ["", "", " ", "\u{a0}", ".", "/", "-", "–", "(", "*"]
  match rng.below(4) {
    0 => "{Typed.all[rng.below(7)].location}{"?".repeat(rng.below(2))}"
    1 => "{rules.outside[rng.below(rules.outside.size)]}?"
    2 => "{marks[rng.below(marks.size)]}{["0", "-", "1/2/20"][rng.below(3)]}"
    else => {
      var typed = ""
      for c in words[rng.below(words.size)].chars {
        typed.add(marks[rng.below(marks.size)])
        typed.add(if rng.below(2) == 0 { "{c}" } else { "{c}".upper_ascii() })
      }

      typed
    }
  }
}

// Checks the rules after each change, since a run may stop anywhere.
fn run_once(edit cemetery: Cemetery, rows: [Row]) -> Plan {
  planned = Plan(rows, cemetery, ["A", "B"], "2027")
  for it in planned.withheld_rooms + planned.corrected_rooms {
    cemetery.graves[it.place].room = it.room
  }

  rules.expect_no_false_room(cemetery.graves.values(), rows)

  cemetery.sections.extend(planned.new_sections)
  for group in planned.groups {
    for grave in group {
      if cemetery.graves.get(grave.place) is some(saved) {
        rules.expect_only_added_to(saved, grave)
      }

      cemetery.graves[grave.place] = grave
    }

    rules.expect_one_resting_place_each(cemetery.graves.values(), it => truth.person_of(it.record))
    rules.expect_no_false_removal(cemetery.graves.values())
    rules.expect_no_false_room(cemetery.graves.values(), rows)
  }

  for it in planned.released_rooms { cemetery.graves[it.place].room = it.room }
  rules.expect_no_false_room(cemetery.graves.values(), rows)

  // No row is dropped in silence.
  saved = cemetery.graves.values().flat_map(grave => grave.burials + grave.former_burials)
  for row in rows {
    grave = Typed.all.first_where(it => it.location == row.location)?.meanings else ""
    expect saved.any(burial => burial.record == row.id)
      or planned.problems.any(it => it.record_ids.has(row.id) or it.graves.has(grave))
  }

  again = Plan(rows, cemetery, ["A", "B"], "2027")
  expect again.groups.is_empty() and again.new_sections.is_empty()
  expect again.withheld_rooms.is_empty() and again.corrected_rooms.is_empty()
  expect again.released_rooms.is_empty()
  planned
}

test "whatever the clerks do between runs, the rules hold" (seed: u64) {
  set_time_limit(120s)
  var rng = random.new(seed)
  for _ in 0..10 {
    history = truth.make_up(edit rng)
    var cemetery = Cemetery {}, seen = List<Row>(), rows = history.some_register(edit rng)
    for _ in 0..5 {
      if rng.below(3) == 0 { rows = history.some_register(edit rng) }
      for _ in 0..rng.below(3) { spoil(edit rows, Slip.all, edit rng) }
      _ = run_once(edit cemetery, rows)
      seen.extend(rows)
      rules.expect_nothing_invented(cemetery.graves.values(), seen)
    }
  }
}

test "once the register is corrected, the service has the true history" (seed: u64) {
  set_time_limit(120s)
  var rng = random.new(seed)
  for _ in 0..10 {
    history = truth.make_up(edit rng)
    var cemetery = Cemetery {}, rows = history.some_register(edit rng)
    for _ in 0..rng.below(4) { spoil(edit rows, Slip.all[..5], edit rng) }
    _ = run_once(edit cemetery, rows)

    rows = history.rows()
    rng.shuffle(edit rows)
    expect run_once(edit cemetery, rows).problems.is_empty()
    rules.expect_nothing_invented(cemetery.graves.values(), rows)

    for i, plot in history.plots {
      grave = cemetery.graves.values()
          .first_where(it => it.place.label() == Typed.all[i].meanings) else {
        expect plot.years.is_empty()
        continue
      }

      expect grave.burials.map(burial => burial.record) == plot.resting()
      expect grave.room.places is some(places) and places <= plot.room()
      expect not grave.room.is_withheld
      if plot.is_clear() { expect grave.room.places == plot.room() }
    }
  }
}
