// Makes up a cemetery's true history, and the register that careful clerks would have kept of it.
import random { Rng }
import ./findings { Finding }
import ./helpers { pick }
import ./records { Row }
import ./rules { Typed }

const capacity = 4

// `levels` has the record at each level, from the floor up to the top coffin, or none for a gap.
// `years` has the year of each burial and exhumation.
pub data Plot { levels: List<Text?> = [], years: List<Int> = [] }

// Deepest first.
pub fn Plot.resting(self) -> List<Text> { @levels.filter_map(level => level) }

pub fn Plot.room(self) -> Int { capacity - @levels.size }

// Whether the dates leave no doubt about who lay on whom.
pub fn Plot.is_clear(self) -> Bool { Set.of(@years).size == @years.size }

// `plots` are the first four graves of Typed. `registers` has the rows as they were at each step.
// `probes` has what a rod would have found in each plot at the end of each year.
pub data History { plots: List<Plot>, registers: List<List<Row>>, probes: List<Finding> }

pub fn History.rows(self) -> List<Row> { @registers[@registers.size - 1] }

// The register of today or of some earlier day, in any order.
pub fn History.some_register(self, edit rng: Rng) -> List<Row> {
  var rows = if rng.below(2) == 0 { @rows() } else { pick(@registers, edit rng) }
  rng.shuffle(edit rows)
  rows
}

// The program takes an id for any text, but here "3.7" is a burial of person 3.
pub fn person_of(id: Str) -> Text { id.cut('.').0 }

// Coffins are lifted from any level, and several things may happen on one day.
pub fn make_up(edit rng: Rng) -> History {
  var plots = List.filled(4, Plot {}), rows = List<Row>(), registers = List<List<Row>>()
  var year = 1900, probes = List<Finding>()
  for step in 0..2 + rng.below(10) {
    if rng.below(3) > 0 {
      probes.append(probe_all(plots, year))
      year += 1
    }

    to = min(rng.below(4), rng.below(4))
    if plots[to].room() == 0 { continue }

    name = if rng.below(2) == 0 { "John Smith" } else { "Person {step}" }
    var row = Row { id: "{step}.{step}", name, died: "{year}" }
    from = rng.below(6)
    if from < 4 and plots[from].lift(year, edit rng) is some(id) {
      at = rows.find_where(it => it.id == id) else panic("they were buried")
      is_removed = rng.below(3) == 0
      if is_removed or rng.below(2) == 0 { rows[at].exhumed = day_in(year, edit rng) }
      if is_removed {
        rows[at].removed_to = pick(rules.outside, edit rng)
        registers.push(rows)
        continue
      }

      row = Row { id: "{person_of(id)}.{step}", name: rows[at].name, died: rows[at].died }
      row.reburial_of = id
    }

    row.location = Typed.all[to].location
    row.buried = day_in(year, edit rng)
    row.capacity = "{capacity}"
    if rng.below(4) == 0 { row.depth = "{plots[to].room()}" }
    plots[to].levels.push(row.id)
    plots[to].years.push(year)
    rows.push(row)

    add_needed_depths(edit rows, plots[to])
    mark_namesakes(edit rows)
    registers.push(rows)
  }

  History { plots, registers, probes: probes + probe_all(plots, year) }
}

fn probe_all(plots: [Plot], year: Int) -> List<Finding> {
  List.filled_by(plots.size, i => Finding {
    line: 2,
    kind: :probed(plots[i].room()),
    subject: Typed.all[i].location,
    day: "{year}-12-31",
  })
}

// Leaves the other coffins where they are.
fn Plot.lift(edit self, year: Int, edit rng: Rng) -> Text? {
  if @levels.is_empty() { return none }
  id = try @levels[rng.below(@levels.size)].take()
  while @levels.last() is some(none) { _ = @levels.pop() }
  @years.push(year)
  id
}

// All that happens in a year is on one day, which is written more or less fully.
fn day_in(year: Int, edit rng: Rng) -> Text { "{year}{pick(["", "-03", "-03-14"], edit rng)}" }

// Only their depths put two burials of one day in order.
fn add_needed_depths(edit rows: List<Row>, plot: Plot) {
  years = rows.filter(row => plot.levels.has(row.id)).map(row => copy row.buried.first_bytes(4))
  for edit row in rows {
    level = plot.levels.find(row.id) else continue
    if years.count(year => row.buried.starts_with(year)) > 1 { row.depth = "{capacity - level}" }
  }
}

// Marks the first burial of each person whose name and date of death are also another's.
fn mark_namesakes(edit rows: List<Row>) {
  people = rows.filter(row => row.reburial_of == "")
  for edit row in rows {
    alike = people.count(it => it.name == row.name and it.died == row.died)
    if row.reburial_of == "" and alike > 1 { row.namesake = "true" }
  }
}
