// Lets clerks spoil the register of a made-up cemetery, and converts it run by run.
import random { Rng }
import ./findings { Finding }
import ./graves { Grave }
import ./helpers { describe, pick }
import ./model { Contents, Verdict }
import ./plan { Cemetery, Plan }
import ./records { Row }
import ./rules { Typed }
import ./scopes { Scope }
import ./truth

const clear_locations: List<Typed> = Typed.all[..4]
const unclear_locations: List<Typed> = Typed.all[4..]

// The first five are slips that can't lead to anything false being saved.
type Slip =
  | vague_location
  | bad_date
  | omitted
  | false_removal
  | year_only
  | removed
  | wrong_grave
  | wrong_year
  | wrong_depth
  | wrong_capacity
  | wrong_link
  | retyped
  | doubled

fn spoil(edit rows: List<Row>, slips: [Slip], edit rng: Rng) {
  if rows.is_empty() { return }
  at = rng.below(rows.size)
  new_id = "{truth.person_of(rows[at].id)}.{rng.below(1 << 40)}"
  other_grave = pick(clear_locations, edit rng).location
  match pick(slips, edit rng) {
    :vague_location => rows[at].location = pick(unclear_locations, edit rng).location
    :bad_date => rows[at].buried = "3/4/05"
    :omitted => _ = rows.remove(at)
    :false_removal => rows[at].removed_to = false_removal(edit rng)
    :year_only => rows[at].buried = copy rows[at].buried.first_bytes(4)
    :removed => rows[at].removed_to = pick(rules.outside, edit rng)
    :wrong_grave => rows[at].location = other_grave
    :wrong_year => rows[at].buried = "{1900 + rng.below(10)}"
    :wrong_depth => rows[at].depth = "{rng.below(6)}".trim_prefix("0")
    :wrong_capacity => rows[at].capacity = "{rng.below(6)}".trim_prefix("0")
    :wrong_link => rows[at].reburial_of = wrong_link(rows[at], rows, edit rng)
    :retyped => rows[at] = Row { ..rows[at], id: new_id, location: other_grave }

    // A mark says that staff have checked the row, so a second copy doesn't have one.
    :doubled => rows.push(Row { ..rows[at], id: new_id, location: other_grave, namesake: "" })
  }
}

// No program could tell that a link to a namesake who died on the same day is wrong.
fn wrong_link(row: Row, rows: [Row], edit rng: Rng) -> Text {
  others = rows.filter(it => {
    truth.person_of(it.id) == truth.person_of(row.id) or it.name != row.name or it.died != row.died
  })

  match rng.below(4) {
    0 | 1 => ""
    2 => "missing"
    else => pick(others, edit rng).id
  }
}

// Something that a clerk might put in `removed_to`, and that's no place outside the cemetery.
fn false_removal(edit rng: Rng) -> Text {
  words = "na no none nil null false true yes unknown".words().list()
  marks = ["", "", " ", "\u{a0}", ".", "/", "-", "–", "(", "*"]
  match rng.below(4) {
    0 => "{pick(Typed.all[..7], edit rng).location}{"?".repeat(rng.below(2))}"
    1 => "{pick(rules.outside, edit rng)}?"
    2 => "{pick(marks, edit rng)}{pick(["0", "-", "1/2/20"], edit rng)}"
    else => {
      var typed = ""
      for c in pick(words, edit rng).chars {
        typed.add(pick(marks, edit rng))
        typed.add(if rng.below(2) == 0 { "{c}" } else { "{c}".upper_ascii() })
      }

      typed
    }
  }
}

fn everywhere(cemetery: Cemetery) -> List<Grave> {
  cemetery.graves.values() + [rules.as_grave(cemetery.untraced)]
}

// Checks the rules after each change, since a run may stop anywhere. `has_people` is whether the
// ids say who's who, as those of a made-up history do.
fn run_once(
  edit cemetery: Cemetery,
  rows: [Row],
  found: [Finding] = [],
  has_people: Bool = true,
  only: Text? = none,
) -> Plan {
  verdict = model.judge(rows, cemetery.graves.values(), cemetery.untraced, found, only)
  scope: Scope = if only is some(section) { :only(Set.of([section])) } else { :whole }
  planned = Plan(rows, cemetery, ["A", "B"], "2027", found, scope)
  if only is none {
    expect planned == Plan(rows, cemetery, ["A", "B"], "2027", found, :only(Set.of(["A", "B"])))
  }

  for it in planned.rooms.withheld + planned.rooms.corrected {
    cemetery.graves[it.place].room = it.room
  }

  rules.expect_no_false_room(cemetery.graves.values(), rows, found)

  cemetery.sections.extend(planned.new_sections)
  for request in planned.requests {
    for grave in request.graves {
      expect rules.has_chosen([rules.label_of(grave)], only)
      if cemetery.graves.get(grave.place) is some(saved) {
        rules.expect_only_added_to(saved, grave)
      }

      cemetery.graves[grave.place] = grave
    }

    listed = copy cemetery.untraced
    gone = request.untraced.map(entry => entry.id()) + request.traced
    cemetery.untraced = listed.filter(entry => not gone.has(entry.id())) + request.untraced

    all = everywhere(cemetery)
    rules.expect_still_saved(listed, all)
    if has_people {
      rules.expect_one_resting_place_each(all, it => truth.person_of(it.record))
    }

    rules.expect_whole_histories(all)
    rules.expect_no_false_removal(all)
    rules.expect_no_false_room(cemetery.graves.values(), rows, found)
  }

  for it in planned.rooms.released { cemetery.graves[it.place].room = it.room }
  rules.expect_no_false_room(cemetery.graves.values(), rows, found)

  expect_as_judged(verdict, planned, cemetery)

  // No row is dropped in silence.
  saved = everywhere(cemetery).flat_map(grave => grave.burials + grave.former_burials)
  for row in rows {
    if not rules.has_chosen(rules.meanings(row.location), only) { continue }
    grave = Typed.all.first_where(it => it.location == row.location)?.meanings else ""
    expect saved.any(burial => burial.record == row.id)
      or planned.reported.any(it => it.record_ids.has(row.id) or it.graves.has(grave))
  }

  again = Plan(rows, cemetery, ["A", "B"], "2027", found, scope)
  expect again.requests.is_empty() and again.new_sections.is_empty()
  expect again.rooms.withheld.is_empty() and again.rooms.corrected.is_empty()
  expect again.rooms.released.is_empty()
  planned
}

// Just the graves that the model finds ready are converted, and just those that it doubts withheld.
fn expect_as_judged(verdict: Verdict, planned: Plan, cemetery: Cemetery) {
  sent = planned.requests.flat_map(request => request.graves.map(grave => rules.label_of(grave)))
  expect sent.all(label => verdict.ready.has(label))

  for entry in planned.requests.flat_map(request => request.untraced) {
    expect verdict.untraced.any(row => row.id == entry.id())
  }

  for row in verdict.untraced {
    expect cemetery.untraced.any(entry => entry.id() == row.id and entry.location == row.location)
  }

  by_label = Map.of(cemetery.graves.values(), grave => (rules.label_of(grave), grave))
  for label, contents in verdict.ready {
    expect by_label.get(label) is some(grave)
      and contents == Contents {
        resting: grave.burials.map(burial => burial.record),
        former: grave.former_burials.map(burial => burial.record).sorted(),
      }
  }

  for label, grave in by_label { expect grave.room.is_withheld == verdict.doubted.has(label) }
}

test "whatever the clerks do between runs, the rules hold" (seed: u64) {
  set_time_limit(120s)
  var rng = random.new(seed)
  for _ in 0..10 {
    history = truth.make_up(edit rng)
    var cemetery = Cemetery {}, seen = List<Row>(), rows = history.some_register(edit rng)
    for _ in 0..5 {
      if rng.below(3) == 0 { rows = history.some_register(edit rng) }
      for _ in 0..rng.below(3) { spoil(edit rows, Slip.all, edit rng) }
      _ = run_once(edit cemetery, rows)
      seen.extend(rows)
      rules.expect_nothing_invented(cemetery.graves.values(), seen)
    }
  }
}

test "once the register is corrected, the service has the true history" (seed: u64) {
  set_time_limit(120s)
  var rng = random.new(seed)
  for _ in 0..10 {
    history = truth.make_up(edit rng)
    var cemetery = Cemetery {}, rows = history.some_register(edit rng)
    for _ in 0..rng.below(4) { spoil(edit rows, Slip.all[..5], edit rng) }
    _ = run_once(edit cemetery, rows)

    rows = history.rows()
    rng.shuffle(edit rows)
    expect run_once(edit cemetery, rows).problems.is_empty()
    rules.expect_nothing_invented(cemetery.graves.values(), rows)

    for i, plot in history.plots {
      grave = cemetery.graves.values()
          .first_where(it => it.place.label() == Typed.all[i].meanings) else {
        expect plot.years.is_empty()
        continue
      }

      expect grave.burials.map(burial => burial.record) == plot.resting()
      expect grave.room.places is some(places) and places <= plot.room()
      expect not grave.room.is_withheld
      if plot.is_clear() { expect grave.room.places == plot.room() }
    }
  }
}

// Types something into one cell, from so few values that rows often clash.
fn scribble(edit row: Row, edit rng: Rng) {
  date = pick(["", "1890", "1890-03", "1890-03-14", "1890-05", "1900", "1920", "2028"], edit rng)
  count = pick(["", "1", "2", "3", "4", "0"], edit rng)
    + pick(["", "", "", "", "", ".0", ".00", ".5"], edit rng)
  match rng.below(14) {
    0 => row.name = pick(["Ann Lee", "LEE, Ann", "Ann Lée", "Bob"], edit rng)
    1 => row.location = Typed.all[min(rng.below(8), rng.below(8))].location
    2 => row.born = date
    3 => row.died = date
    4 | 5 => row.buried = date
    6 => row.exhumed = date
    7 => row.depth = count
    8 => row.capacity = count
    9 | 10 => row.reburial_of = pick(["", "0", "1", "2", "3"], edit rng)
    11 => row.removed_to = pick(["", "Leeds", "東京", "N/A", "grave 2"], edit rng)
    12 => (row.exhumed, row.removed_to) = (date, "Leeds")
    else => row.namesake = pick(["", "true", "true", "maybe"], edit rng)
  }
}

test "whatever is in the register, just the model's graves are held back" (seed: u64) {
  set_time_limit(120s)
  var rng = random.new(seed)
  for _ in 0..10 {
    var cemetery = Cemetery {}, rows = List<Row>()
    is_one_name = rng.below(2) == 0
    for i in 0..rng.between(1, 5) {
      rows.push(Row {
        id: "{i}",
        name: if is_one_name { "Ann Lee" } else { "Person {i}" },
        location: Typed.all[min(rng.below(4), rng.below(4))].location,
        buried: "{1880 + 10 * i}",
      })
    }

    for _ in 0..4 {
      for _ in 0..rng.between(1, 4) {
        at = rng.below(rows.size)
        scribble(edit rows[at], edit rng)
      }

      rng.shuffle(edit rows)
      _ = run_once(edit cemetery, rows, has_people: false)
      if rng.below(2) == 0 { cemetery = Cemetery {} }
    }
  }
}

// Loses a row's location and closes its search, finds one again, probes a grave or drops a finding.
fn do_fieldwork(edit rows: List<Row>, edit found: List<Finding>, edit rng: Rng) {
  if rows.is_empty() { return }
  at = rng.below(rows.size)
  day = "{1900 + rng.below(10)}-{pick(["03-14", "12-31"], edit rng)}"
  grave = pick(clear_locations, edit rng).location
  match rng.below(7) {
    0 | 1 => {
      rows[at].location = pick(unclear_locations, edit rng).location
      if rng.below(5) == 0 { rows[at].buried = "" }
      found.push(Finding { line: 2, kind: :untraced, subject: rows[at].id, day })
    }
    2 => if edit rows.first_where(it => rules.meanings(it.location).size > 1) is some(row) {
      row.location = grave
    }
    3 => if not found.is_empty() { _ = found.remove(rng.below(found.size)) }
    else => found.push(Finding { line: 2, kind: :probed(rng.below(5)), subject: grave, day })
  }
}

test "whatever staff find or forget between runs, the rules hold" (seed: u64) {
  set_time_limit(120s)
  var rng = random.new(seed)
  for _ in 0..10 {
    history = truth.make_up(edit rng)
    var cemetery = Cemetery {}, seen = List<Row>(), found = List<Finding>()
    var rows = history.some_register(edit rng)
    for run in 0..5 {
      if rng.below(4) == 0 { rows = history.rows() }
      if rng.below(3) == 0 { spoil(edit rows, Slip.all, edit rng) }
      for _ in 0..rng.below(if run == 0 { 8 } else { 3 }) {
        do_fieldwork(edit rows, edit found, edit rng)
      }

      _ = run_once(edit cemetery, rows, found)
      seen.extend(rows)
      rules.expect_nothing_invented(everywhere(cemetery), seen)
    }
  }
}

test "whichever locations are lost, true probes never show room that isn't there" (seed: u64) {
  set_time_limit(120s)
  var rng = random.new(seed)
  for _ in 0..10 {
    history = truth.make_up(edit rng)
    var cemetery = Cemetery {}, rows = history.rows()
    var found = history.probes.filter(_ => rng.below(3) == 0)
    for edit row in rows {
      typed = pick(unclear_locations, edit rng)
      if rng.below(3) == 0 and typed.meanings.contains(rules.meanings(row.location)[0]) {
        row.location = typed.location
        found.push(Finding { line: 2, kind: :untraced, subject: row.id, day: "2026-03-01" })
      }
    }

    rng.shuffle(edit found)
    for register in [rows, history.rows()] {
      expect run_once(edit cemetery, register, found).problems.all(it => it.kind == :unused_finding)
      for _, grave in cemetery.graves {
        at = Typed.all.find_where(it => it.meanings == rules.label_of(grave))
          else panic("it's a plot")
        expect grave.room.is_withheld
          or (grave.room.places is some(places) and places <= history.plots[at].room())
      }
    }

    expect cemetery.untraced.is_empty()
  }
}

test "whoever is corrected once all are saved, nobody else is taken for them" (seed: u64) {
  set_time_limit(120s)
  var rng = random.new(seed)
  for _ in 0..10 {
    var cemetery = Cemetery {}, rows = truth.make_up(edit rng).rows(), found = List<Finding>()
    for edit row in rows {
      if rng.below(4) > 0 { continue }
      row.location = pick(unclear_locations, edit rng).location
      found.push(Finding { line: 2, kind: :untraced, subject: row.id, day: "2026-03-01" })
    }

    expect run_once(edit cemetery, rows, found).problems.is_empty()

    person = truth.person_of(pick(rows, edit rng).id)
    own = rows.filter(row => truth.person_of(row.id) == person)
    rows.retain(row => not own.has(row))
    match rng.below(3) {
      0 => rows.append(own.map(row => Row { ..row, name: "Ann Lee" }))
      1 => rows.append(own.map(row => Row { ..row, died: "1800" }))
      else => {}  // Their rows are deleted.
    }

    expect run_once(edit cemetery, rows, found).problems.all(it => it.kind is :differs | :linked)
  }
}

// Each grave's burials and the room that it shows, and the untraced list, in any order.
fn expect_same_cemetery(a: Cemetery, b: Cemetery) {
  expect Set.of(a.graves.keys()) == Set.of(b.graves.keys())
  for place, grave in a.graves {
    other = b.graves[place]
    expect grave.burials == other.burials and grave.former_burials == other.former_burials
    expect describe(grave.room) == describe(other.room) and grave.room.probed == other.room.probed
  }

  expect a.untraced.sorted_by(entry => entry.id()) == b.untraced.sorted_by(entry => entry.id())
}

test "runs of one section keep the rules, and make no difference after a full run" (seed: u64) {
  set_time_limit(120s)
  var rng = random.new(seed)
  for _ in 0..3 {
    history = truth.make_up(edit rng)
    var cemetery = Cemetery {}, found = List<Finding>(), rows = history.some_register(edit rng)
    for _ in 0..4 {
      if rng.below(3) == 0 { rows = history.rows() }
      if rng.below(3) == 0 { spoil(edit rows, Slip.all, edit rng) }
      for _ in 0..rng.below(5) { do_fieldwork(edit rows, edit found, edit rng) }

      var at_once = copy cemetery
      _ = run_once(edit at_once, rows, found)
      for _ in 0..rng.between(1, 3) {
        _ = run_once(edit cemetery, rows, found, only: pick(["A", "B"], edit rng))
      }

      var in_steps = copy cemetery
      _ = run_once(edit in_steps, rows, found)
      expect_same_cemetery(in_steps, at_once)
      if rng.below(2) == 0 { cemetery = in_steps }
    }
  }
}
