// Compares the room that's shown with what someone who dug down to the top coffin would find.
import random { Rng }
import ./dates
import ./findings { Finding }
import ./helpers { pick, surveyed }
import ./places { Place }
import ./plan { Cemetery, Plan }
import ./records { Row }
import ./survey { Survey }

fn places_shown(register: Survey) -> Int {
  grave = register.graves[Place { section: "A", number: "1" }]
  grave.room.places else panic("every row has the capacity")
}

// ## A grave whose true history is known

// `positions` has the row of the coffin at each level, from the bottom up to the top coffin.
// `probes` has what a rod would have found before each step.
data Ground {
  capacity: Int,
  rows: List<Row> = [],
  positions: List<Size?> = [],
  probes: List<Finding> = [],
}

fn Ground.room(self) -> Int { @capacity - @positions.size }

fn Ground.depth_at(self, level: Int) -> Text { "{@capacity - level}" }

fn Ground.bury(edit self, row: Row) {
  @positions.push(@rows.size)
  @rows.push(Row { ..row, location: "A1", capacity: "{@capacity}" })
}

// Takes a coffin from any level, and leaves the others where they are.
fn Ground.lift(edit self, edit rng: Rng) -> Size? {
  if @positions.is_empty() { return none }
  lifted = @positions[rng.below(@positions.size)].take()
  while @positions.last() is some(none) { _ = @positions.pop() }
  lifted
}

// Closes every gap, and records the top coffin's new depth.
fn Ground.lower(edit self) {
  @positions.retain(position => position is not none)
  for level, position in @positions {
    at = position else continue
    if level == @positions.size - 1 or @rows[at].depth != "" { @rows[at].depth = @depth_at(level) }
  }
}

fn dig(edit rng: Rng, has_depths: Bool) -> Ground {
  var ground = Ground { capacity: 2 + rng.below(5) }
  for step in 0..rng.between(1, 14) {
    date = "{1900 + step / 4}-0{1 + step % 4 / 2}-0{1 + step % 2}"
    var row = Row { id: "{step}", name: "Person {step}", buried: date }
    day = dates.Day.of(date) else panic("it's a full date")
    ground.probes.push(Finding { line: 2, kind: :probed(ground.room()), subject: "A1", day })
    if has_depths and rng.below(8) == 0 {
      ground.lower()
    } else if rng.below(5) < 2 and ground.lift(edit rng) is some(at) {
      row = Row { ..row, name: ground.rows[at].name, reburial_of: ground.rows[at].id }
      fate = rng.below(3)
      if fate == 0 or rng.below(2) == 0 { ground.rows[at].exhumed = date }
      match fate {
        0 => ground.rows[at].removed_to = "Leeds"
        1 if ground.room() > 0 => ground.bury(row)
        else => ground.rows.push(Row { ..row, location: "B{step + 1}" })
      }
    } else if ground.room() > 0 {
      if has_depths and rng.below(4) == 0 {
        // It may not have been let down as far as it could go.
        if rng.below(2) == 0 { ground.positions.grow_by(rng.below(ground.room()), none) }
        row.depth = ground.depth_at(ground.positions.size)
      }

      ground.bury(row)
    }
  }

  ground
}

fn blurred(date: Str, edit rng: Rng) -> Text { date.first_bytes(pick([0, 4, 7, 10, 10], edit rng)) }

test "with full dates, the room is just what's left above the top coffin" (seed: u64) {
  var rng = random.new(seed)
  for _ in 0..20 {
    ground = dig(edit rng, has_depths: false)
    register = surveyed(ground.rows)
    expect register.problems.is_empty() and places_shown(register) == ground.room()
  }
}

test "whatever the clerks leave out, no more room is shown than there is" (seed: u64) {
  var rng = random.new(seed)
  for _ in 0..20 {
    var ground = dig(edit rng, has_depths: true)
    if ground.rows.is_empty() { continue }
    for edit row in ground.rows {
      row.buried = blurred(row.buried, edit rng)
      row.exhumed = blurred(row.exhumed, edit rng)
    }

    register = surveyed(ground.rows)
    if register.problems.is_empty() { expect 0 <= places_shown(register) <= ground.room() }
  }
}

// Returns none if the grave is held.
fn places_if_probed(rows: [Row], capacity: Str, probe: Finding) -> Int? {
  planned = Plan(rows.map(row => Row { ..row, capacity }), Cemetery {}, ["A", "B"], "2027", [probe])
  sent = planned.requests.flat_map(request => request.graves)
  grave = try sent.first_where(it => it.place.label() == "A/1")
  grave.room.places else panic("a probed grave has a count")
}

test "a true probe of any day, with no capacity, shows no more room than there is" (seed: u64) {
  var rng = random.new(seed)
  for _ in 0..40 {
    var ground = dig(edit rng, has_depths: true)
    for edit row in ground.rows {
      if rng.below(2) == 0 { continue }
      row.buried = blurred(row.buried, edit rng)
      row.exhumed = blurred(row.exhumed, edit rng)
    }

    probe = pick(ground.probes, edit rng)
    if places_if_probed(ground.rows, "", probe) is some(places) {
      expect 0 <= places <= ground.room()
    }

    // Even if the probe is wrong, a capacity that's too large to matter makes no difference.
    wrong = Finding { ..probe, kind: :probed(rng.below(8)) }
    expect places_if_probed(ground.rows, "", wrong) == places_if_probed(ground.rows, "99", wrong)
  }
}

// ## Every reading of a grave's dates

// `first` and `last` are the days that the date could be, in a calendar that has only seven.
table When | date: Str | first: Int | last: Int {
  unknown  | ""        | 0          | 6
  earlier  | "1880"    | 0          | 0
  year     | "1890"    | 1          | 4
  march    | "1890-03" | 1          | 1
  may      | "1890-05" | 2          | 2
  july     | "1890-07" | 3          | 3
  october  | "1890-10" | 4          | 4
  later    | "1900"    | 5          | 5
  latest   | "1910"    | 6          | 6
}

// `exhumed` is none for someone who still rests there.
data Coffin { buried: When, exhumed: When? }

fn Coffin.last_day(self) -> Int { (@exhumed else When.unknown).last }

fn some_coffins(edit rng: Rng) -> List<Coffin> {
  var coffins = List<Coffin>()
  for i in 0..rng.between(1, 5) {
    buried = pick(When.all, edit rng)
    ends = When.all.filter(it => it.last >= buried.first)
    exhumed = if i == 0 or rng.below(6) == 0 { none } else { rng.choice(ends) }
    coffins.push(Coffin { buried, exhumed })
  }

  coffins
}

fn rows_of(coffins: [Coffin], capacity: Int) -> List<Row> {
  List.filled_by(coffins.size, i => Row {
    id: "{i}",
    name: "Person {i}",
    location: "A1",
    capacity: "{capacity}",
    buried: coffins[i].buried.date,
    exhumed: coffins[i].exhumed?.date else "",
    removed_to: if coffins[i].exhumed is none { "" } else { "Leeds" },
  })
}

// Buries the rest in every order and on every day that their dates allow, and returns the highest
// level at which anyone then rests. `placed` has the levels of those who are buried already.
fn highest_level(placed: [(Coffin, Int)], rest: [Coffin], today: Int) -> Int {
  if rest.any(coffin => min(coffin.buried.last, coffin.last_day()) < today) { return 0 }
  if rest.is_empty() {
    return placed.filter(it => it.0.exhumed is none).map(it => it.1).max() else 0
  }

  var highest = 0
  for i, coffin in rest {
    for day in max(today, coffin.buried.first)..=min(coffin.buried.last, coffin.last_day()) {
      below = placed.filter(it => it.0.last_day() >= day).map(it => it.1).max() else 0
      level = highest_level(placed + [(coffin, below + 1)], rest[..i] + rest[i + 1..], day)
      highest = max(highest, level)
    }
  }

  highest
}

test "where dates can't tell, the room is that of the reading that leaves least" (seed: u64) {
  var rng = random.new(seed)
  for _ in 0..5 {
    coffins = some_coffins(edit rng)
    register = surveyed(rows_of(coffins, 5))
    if register.problems.all(it => it.kind == :unknown_order) and register.graves.is_empty() {
      continue
    }

    expect register.problems.is_empty()
    expect places_shown(register) == 5 - highest_level([], coffins, 0)
  }
}

// Whether the burials and exhumations that are left can be made in some order, each on the first
// day that it can be, without there ever being too many inside.
fn can_take_turns(inside: [Coffin], rest: [Coffin], today: Int, capacity: Int) -> Bool {
  if inside.any(it => it.last_day() < today) or rest.any(it => it.buried.last < today) {
    return false
  }

  if inside.size > capacity { return false }
  for i, coffin in rest {
    day = max(today, coffin.buried.first)
    if can_take_turns(inside + [coffin], rest[..i] + rest[i + 1..], day, capacity) { return true }
  }

  for i, coffin in inside {
    exhumed = coffin.exhumed else continue
    day = max(today, exhumed.first)
    if can_take_turns(inside[..i] + inside[i + 1..], rest, day, capacity) { return true }
  }

  rest.is_empty()
}

test "a grave is overfull just when no reading of its dates fits" (seed: u64) {
  var rng = random.new(seed)
  for _ in 0..20 {
    coffins = some_coffins(edit rng)
    capacity = rng.between(1, 3)
    is_overfull = surveyed(rows_of(coffins, capacity)).problems.any(it => it.kind == :overfull)
    expect is_overfull != can_take_turns([], coffins, 0, capacity)
  }
}

// Each pair of days on which it could have come and gone. Someone who rests there goes after all.
fn possible_stays(coffin: Coffin, reburied: When) -> List<(Int, Int)> {
  var stays = List<(Int, Int)>()
  for came in coffin.buried.first..=coffin.buried.last {
    exhumed = coffin.exhumed else {
      stays.push((came, When.latest.last + 1))
      continue
    }

    for went in max(came, exhumed.first)..=min(exhumed.last, reburied.last) {
      stays.push((came, went))
    }
  }

  stays
}

fn some_date(edit rng: Rng) -> When {
  match rng.below(4) {
    0 => :unknown
    1 => :year
    else => pick(When.all, edit rng)
  }
}

test "depths contradict just when every reading has two coffins there, out of order" (seed: u64) {
  var rng = random.new(seed)
  for _ in 0..100 {
    coffins = List.filled_by(2, _ => Coffin {
      buried: some_date(edit rng),
      exhumed: if rng.below(4) == 0 { none } else { some_date(edit rng) },
    })

    var rows = rows_of(coffins, 5), reburied = When.unknown
    depths = [1 + rng.below(2), 1 + rng.below(2)]
    for i, depth in depths { rows[i].depth = "{depth}" }
    if coffins[1].exhumed is not none and rng.below(2) == 0 {
      reburied = some_date(edit rng)
      rows[1].removed_to = ""
      moved = Row { id: "2", name: rows[1].name, location: "B1", buried: reburied.date }
      rows.push(Row { ..moved, reburial_of: "1" })
    }

    stays = [possible_stays(coffins[0], When.unknown), possible_stays(coffins[1], reburied)]
    if stays.any(it => it.is_empty()) { continue }
    is_contradiction = stays[0].all(a => stays[1].all(b => {
      is_upside_down = if depths[0] < depths[1] { a.0 < b.0 } else { b.0 < a.0 }
      a.0 < b.1 and b.0 < a.1 and (depths[0] == depths[1] or is_upside_down)
    }))

    rng.shuffle(edit rows)
    expect surveyed(rows).problems.any(it => it.kind == :depth_conflict) == is_contradiction
  }
}
