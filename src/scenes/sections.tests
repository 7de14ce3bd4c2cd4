// Which section and grave a name or a location means.
import random { Rng }
import shlex
import unicode
import server/scenarios { Peers, run_command }
import ../fakes { Servers }
import ../helpers { pick }
import ../records { Row }
import ./cast { ann, bob, messy_ann, messy_bob, person }
import ./harness { cemetery, convert, reported, with_register }

with scenarios
with Peers = Servers {}

// ## Locations

test "12a/b is unclear until staff say which grave it is" {
  others: List<Row> = [
    person("Cy", "A/12a"),
    person("Di", "A/12b"),
    person("Ed", "B/12"),
    person("Flo", "B/7"),
  ]
  with_register([person("Ann", "12a/b")] + others, () => {
    run = convert()
    expect run.exit_code == 1 and reported(run) == ["unclear | Ann | unclear location"]
    expect cemetery() == [
      "A/12a: Cy 1890 (withheld)",
      "A/12b: Di 1890 (withheld)",
      "B/12: Ed 1890 (withheld)",
      "B/7: Flo 1890 (room 1)",
    ]

    Peers.set_rows([person("Ann", "12a, Section B")] + others)
    expect convert().exit_code == 0
    expect cemetery() == [
      "A/12a: Cy 1890 (room 1)",
      "A/12b: Di 1890 (room 1)",
      "B/12: Ed 1890 (room 1)",
      "B/12a: Ann 1890 (room 1)",
      "B/7: Flo 1890 (room 1)",
    ]
  })
}

test "a letter for a digit makes a new grave, and a section without its accent is unclear" {
  rows: List<Row> = [
    Row { ..ann, location: "A/10", capacity: "3" },
    Row { ..bob, location: "A/1O" },
  ]
  with_register(rows, () => {
    Peers.set_sections(["A", "Église"])
    expect run_command("").exit_code == 0
    expect cemetery() == ["A/10: Ann 1890 (room 2)", "A/1o: Bob 1900 (room unknown)"]

    Peers.set_rows(rows + [Row { id: "3", name: "Di", location: "Eglise 7", buried: "1910" }])
    run = run_command("")
    expect run.exit_code == 1 and reported(run) == ["unclear | 3 | unclear location"]
    expect cemetery() == ["A/10: Ann 1890 (withheld)", "A/1o: Bob 1900 (withheld)"]
  })
}

test "a section that the service calls Section A is the same as A" {
  with_register([], () => {
    expect run_command(`-s "Section A"`).exit_code == 0

    Peers.set_rows([messy_ann, Row { ..messy_bob, location: "Section A, 1" }])
    expect run_command("-s A").exit_code == 0 and Peers.sections == ["Section A"]
    expect cemetery() == ["Section A/1: Ann Lée 1890, LEE,  Bob  1900-05 (room 1)"]
  })
}

// ## Sections with names that are alike

// The run has to refuse the two names, and change nothing.
fn expect_clash(options: Str, names: [Text]) {
  revision = Peers.revision
  run = run_command(options)
  expect run.exit_code == 2 and run.stdout == "" and Peers.revision == revision
  expect run.stderr.contains("{names[0]} and {names[1]} ")
  expect run.stderr.contains("use one spelling") and run.stderr.contains("in the register too")
}

test "two sections that a location couldn't tell apart are refused" {
  dry_run = each("", "--dry-run")
  with_register(
    [Row { ..ann, capacity: "3" }, Row { ..bob, location: "A'/1", capacity: "3" }],
    () => {
      expect_clash(`--section A --section "A'" ` + dry_run, [`"A'"`, "A"])
      expect_clash("--section B-1 --section B.1 {dry_run}", ["B.1", "B-1"])

      Peers.set_sections(["A"])
      expect_clash(`--section "A'" ` + dry_run, [`"A'"`, "A"])
    },
  )
}

test "case, spaces and a leading Section make no other section, but an apostrophe might" {
  with_register(
    [Row { ..ann, capacity: "3" }, Row { ..bob, location: "St Marys 1", capacity: "3" }],
    () => {
      Peers.set_sections(["St Mary's"])
      expect run_command(`--section A --section "sec. a" --section "ST MARY'S"`).exit_code == 0
      expect Peers.sections == ["St Mary's", "A"]
      expect cemetery() == ["A/1: Ann 1890 (room 2)", "St Mary's/1: Bob 1900 (room 2)"]

      expect_clash(`--section "St Marys"`, [`"St Marys"`, `"St Mary's"`])
    },
  )
}

// Each of these is a section of its own, but a location can't tell those in one list apart.
const confusable_names: List<List<Text>> = [
  ["A", "A'", "A’", "A.", "(A)", "Ａ", "A\u{200b}", "Section: A"],
  ["B 1", "B-1", "B.1", "B/1", "B–1", "B 01"],
  ["St Mary's", "St Marys", "St. Mary's"],
  ["Église", "Église #"],
  ["Sections", "Sections,"],
]

data Spelling { family: Size, section: Text, typed: Text }

// A section's name in any case, with more or other spaces, and perhaps a label.
fn some_spelling(family: Size, edit rng: Rng) -> Spelling {
  names = confusable_names[family]
  section = if rng.below(2) == 0 { names[0] } else { pick(names, edit rng) }
  labels: [Str] = ["", " ", "Section ", "Sect. ", "Sec. ", "Sec."]
  label = if section.contains(":") { "" } else { pick(labels, edit rng) }
  spaced = (label + section).replace(" ", pick([" ", "  ", "\u{a0}"], edit rng))
  styles = [spaced, unicode.upper(spaced), unicode.lower(spaced)]
  Spelling { family, section, typed: pick(styles, edit rng) }
}

test "every section that's named is on the service afterwards, or the run is refused" (seed: u64) {
  var rng = random.new(seed)
  first = rng.below(confusable_names.size - 1)
  all = List.filled_by(rng.between(2, 5), _ => some_spelling(first + rng.below(2), edit rng))
  existing = all[..rng.below(all.size)]
  named = all[existing.size..]
  with_register([], () => {
    Peers.set_sections(existing.map(it => it.typed))
    run = run_command(shlex.join(named.flat_map(it => ["--section", it.typed])))
    if named.any(a => all.any(b => a.family == b.family and a.section != b.section)) {
      expect run.exit_code == 2 and Peers.requests.is_empty()
      return
    }

    expect run.exit_code == 0
    for name in named {
      spellings = all.filter(it => it.section == name.section).map(it => it.typed)
      expect Peers.sections.count(it => spellings.has(it))
        == max(existing.count(it => it.section == name.section), 1)
    }
  })
}
