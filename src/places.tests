import random { Rng }
import ./helpers { pick }
import ./removals

fn located(typed: Str) -> Text {
  match Sections(["A", "B", "B1", "3", "12", "St Mary's", "Église"]).locate(typed) {
    :exact(place) => place.label()
    :vague(areas) => "maybe {areas.map(area => area.label()).join(" or ")}"
  }
}

test "the many ways to type one grave" {
  expect located(each("A/12", "a-12", "A12", " A  012 ", "A #12", "A.12", "A\u{a0}12")) == "A/12"
  expect located(each("Sec. A, Grave No. 12", "Section A plot 12", "A (12)")) == "A/12"
  expect located(each("Grave 12, Section A", "no 12 sect a", "A12 or A/012")) == "A/12"
}

test located {
  "A/12B"              => "A/12b"
  "st marys 7"         => "St Mary's/7"
  "7, ST. MARY’S"      => "St Mary's/7"
  "ÉGLISE 7"           => "Église/7"
  "3/12"               => "3/12"
  "grave 3 section 12" => "12/3"
  "B1/2"               => "B1/2"
  "B12"                => "B/12"
  "12a, Section B"     => "B/12a"
  "A/12, B"            => "A/12b"
  "Section A"          => "maybe any grave in section A"
  "grave 7"            => "maybe grave 7 of any section"
  "A/12 or B/4"        => "maybe A/12 or B/4"
  "A/12 or 13"         => "maybe A/12 or grave 13 of any section"
  "7A"                 => "maybe grave 7a of any section or A/7"
  "B1"                 => "maybe any grave in section B1 or B/1"
}

test "a location that isn't understood might be any grave" {
  expect located(each("", "?", "A/12?", "Z/12", "near A/12", "A/12-13", "A/0")) == "maybe any grave"
  expect located(each("A/12 or", "A/12 or by the wall", "A/12 & 13", "7/3")) == "maybe any grave"
  expect located("A/12a or b") == "maybe any grave"
}

test "a mark isn't read away, or taken for a section" {
  expect Sections(["A", "?"]).locate(each("A/1'2", "?/12")) == :vague([Area {}])
  expect SectionName.of(each("?", "*")) is none
}

test "sections whose names are typed alike are never chosen between" {
  expect Sections(["North", "north"]).locate("NORTH 4") is :vague([_, _])
}

test "any text is located somewhere" (typed: Text) {
  expect Sections(["A", "3"]).locate(typed) is :exact(_) | :vague([_, ..])
}

test "a section isn't created again under another spelling" {
  expect missing_sections(["st marys", "B", "b"], ["St Mary's"]) == ["B"]
}

test "names only clash if they're read alike, and differ in more than case, spaces and a label" {
  (name, other) =
    each(("B1", "b 1"), ("Section", "SECTION"), ("Sec. Sectional", "Sectional"), ("A B", "A'B"))
  expect first_clash([name], [other]) is none and first_clash([other, name], []) is none

  expect first_clash(["Sec A"], ["A"]) == Clash { name: "Sec A", other: "A" }
  expect first_clash(["A"], ["A", "A'"]) == Clash { name: "A", other: "A'" }
  expect first_clash(["B"], ["A", "A'"]) is none
}

// ## Locations that are typed from a grave that's known

const plain_names: List<Text> = ["A", "C", "St Mary's", "Old Ground", "Église"]

// These can be taken for a grave's number, or for one another.
const odd_names: List<Text> = ["B", "B1", "3", "12", "Old", "Ground 2"]

fn some_place(names: [Text], edit rng: Rng) -> Place {
  number =
    "{pick(["1", "2", "3", "10", "12", "100"], edit rng)}{pick(["", "", "a", "b"], edit rng)}"
  Place { section: pick(names, edit rng), number }
}

fn typed_section(place: Place, edit rng: Rng) -> Text {
  name = place.section.replace("'", pick(["'", "’", ""], edit rng))
  "{pick(["", "", "Section ", "sect ", "Sec. "], edit rng)}{name}"
}

fn typed_number(place: Place, edit rng: Rng) -> Text {
  label = pick(["", "", "", "#", "Grave ", "gr. ", "Plot ", "lair ", "No. ", "grave nr "], edit rng)
  "{label}{"0".repeat(rng.below(3))}{place.number}"
}

fn joined(first: Str, second: Str, edit rng: Rng) -> Text {
  typed = "{first}{pick(["/", "-", " – ", " ", ", ", ".", ": ", "\u{a0}", "\\"], edit rng)}{second}"
  pick([typed, " {typed} ", unicode.upper(typed), unicode.lower(typed)], edit rng)
}

fn typed_place(place: Place, edit rng: Rng) -> Text {
  section = typed_section(place, edit rng)
  number = typed_number(place, edit rng)
  joined(section, number, edit rng)
}

fn could_mean(location: Location, place: Place) -> Bool {
  location.areas().any(area => {
    (area.section else place.section) == place.section
      and (area.number else place.number) == place.number
  })
}

test "a section and then a grave, in any style, is read as that grave" (seed: u64) {
  var rng = random.new(seed)
  for _ in 0..20 {
    place = some_place(plain_names, edit rng)
    expect Sections(plain_names).locate(typed_place(place, edit rng)) == :exact(place)
  }
}

test "every grave that the clerk could have meant is among the readings" (seed: u64) {
  var rng = random.new(seed)
  names = plain_names + odd_names
  for _ in 0..20 {
    var meant = List<Place>(), alternatives = List<Text>()
    for _ in 0..rng.between(1, 3) {
      place = some_place(names, edit rng)
      section = typed_section(place, edit rng)
      number = typed_number(place, edit rng)
      meant.push(place)
      alternatives.push(match rng.below(5) {
        0 => section
        1 => number

        // Of two bare numbers, the first is the section.
        2 if section.to_int() is none => joined(number, section, edit rng)
        else => joined(section, number, edit rng)
      })
    }

    location = Sections(names).locate(alternatives.join(pick([" or ", ", OR "], edit rng)))
    expect meant.all(place => could_mean(location, place))
  }
}

test "a location with a doubt or a remark in it might be any grave" (seed: u64) {
  var rng = random.new(seed)
  for _ in 0..20 {
    place = some_place(plain_names, edit rng)
    typed = typed_place(place, edit rng)
    before = typed.first_bytes(rng.below(typed.size + 1))
    marked = "{before}{pick(["?", "(?)", "*", "&"], edit rng)}{typed[before.size..]}"
    remark = pick(["near", "not", "next to", "and 13", "13/14"], edit rng)
    for doubtful in [marked, "{remark} {typed}", "{typed} {remark}"] {
      expect Sections(plain_names).locate(doubtful) == :vague([Area {}])
    }
  }
}

test "however a section is spelled when it's created, there's one of it" (seed: u64) {
  var rng = random.new(seed)
  for _ in 0..20 {
    place = some_place(plain_names, edit rng)
    section = typed_section(place, edit rng)
    expect missing_sections([typed_section(place, edit rng)], [section]).is_empty()
    expect Sections([section]).locate(typed_place(place, edit rng))
      == :exact(Place { ..place, section })
  }
}

test "digits with any mark between them are never one number" {
  for code in u32(0)..0x3000 {
    mark = Char.of(code) else continue
    if not unicode.is_punctuation_or_symbol(mark) { continue }
    expect Sections(["A"]).locate("A/1{mark}2") == :vague([Area {}])
  }
}

test "a question mark is a doubt, whatever the sections are called" (before: Text, after: Text) {
  section = "{before}?{after}"
  expect Sections([section]).locate("{section}/12") == :vague([Area {}])
}

// The text as it may come from a word processor or an East Asian keyboard.
fn restyled(typed: Str, edit rng: Rng) -> Text {
  var text = ""
  for c in typed.replace("-", pick(["-", "—", "\u{2011}", "\u{2212}"], edit rng)).chars {
    is_wide = c is '!'..='~' and rng.below(8) == 0
    text.push_char(if is_wide and Char.of(u32(Int(c) + 0xfee0)) is some(wide) { wide } else { c })
    if rng.below(16) == 0 {
      text.add(pick(["\u{200b}", "\u{200e}", "\u{feff}"], edit rng))
    }
  }

  text
}

test "no part of this cemetery is believed as a removal, and nor is a doubt" (seed: u64) {
  var rng = random.new(seed)
  sections = Sections(plain_names)
  for _ in 0..20 {
    var meant = List<Place>(), alternatives = List<Text>()
    for _ in 0..rng.between(1, 3) {
      place = some_place(plain_names, edit rng)
      meant.push(place)
      alternatives.push(match rng.below(3) {
        0 => typed_section(place, edit rng)
        1 => typed_number(place, edit rng)
        else => typed_place(place, edit rng)
      })
    }

    typed = alternatives.join(" or ") + pick(["", "?"], edit rng)
    expect removals.parse(restyled(typed, edit rng), sections) is :inside(areas)
      and meant.all(place => could_mean(:vague(areas), place))
    expect removals.parse(restyled(pick(["Leeds?", "N/A"], edit rng), edit rng), sections)
      == :unclear
  }
}

// Most of these are sections, and two can't be a grave's letter.
const lone_letters: List<Text> = ["a", "b", "c", "z", "é", "ж"]

test "a number and two lone letters, in any style, mean that number with either" (seed: u64) {
  var rng = random.new(seed)
  sections = Sections(plain_names + odd_names + ["É"])
  for _ in 0..20 {
    digits = GraveNumber.of("{rng.between(1, 20)}") else panic("it has no leading zero")
    number = typed_number(Place { section: "A", number: digits }, edit rng)
    first = number + pick(["", " ", "/"], edit rng) + pick(lone_letters, edit rng)
    letter = pick(lone_letters, edit rng)
    before = pick(["", "", "C/7 or "], edit rng)
    after = pick(["", "", " or C/8"], edit rng)
    typed = restyled(before + joined(first, letter, edit rng) + after, edit rng)
    spelled_out = "{before}{first} or {number}{letter}{after}"
    expect sections.locate(typed) == sections.locate(spelled_out)
    expect removals.parse(typed, sections) == match removals.parse(spelled_out, sections) {
      :outside(_) => :outside(typed)
      same => same
    }
  }
}

test "two lone letters that are a section's name might also mean that section" {
  section = each("R.C.", "A-B", "É.C.", "C.É.")
  sections = Sections(["A", "B", "C", section])
  place = Place { section, number: "12" }
  expect sections.locate("12, {section}") is :vague(areas)
    and could_mean(:vague(areas), place)
    and removals.parse("12, {section}", sections) == :inside(areas)
  expect sections.locate(each("12, Section {section}", "{section} 12")) == :exact(place)
}
