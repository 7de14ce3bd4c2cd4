// Works out which grave a typed location means, or which graves it might mean.
import json { Json }
import unicode

// One spelling for each number, so that 012A and 12a can't become two graves.
pub type GraveNumber = Text
  where is_grave_number(it), "must be a number such as 12 or 12a, with no leading zero"

pub type SectionName = Text
  where is_section_name(it), "must have a letter or a digit, and no question mark"

pub data Place is Json { section: Text, number: GraveNumber }

pub fn Place.label(self) -> Text { "{@section}/{@number}" }

pub fn Place.area(self) -> Area { Area { section: @section, number: @number } }

// The graves with this section and number. A part that's none could be anything.
pub data Area { section: Text? = none, number: GraveNumber? = none }

pub fn Area.label(self) -> Text {
  match (@section, @number) {
    (some(section), some(number)) => Place { section, number }.label()
    (some(section), none) => "any grave in section {section}"
    (none, some(number)) => "grave {number} of any section"
    (none, none) => "any grave"
  }
}

pub type Location = exact(Place) | vague(List<Area>)

pub fn Location.areas(self) -> List<Area> {
  match self {
    :exact(place) => [place.area()]
    :vague(areas) => areas
  }
}

// The cemetery's sections, by the words of their names. Only these count as sections, or a slip
// such as "Nroth 12" would make a new grave and leave room in the real one.
pub type Sections { by_words: Map<Text, List<Text>> }

pub fn Sections.new(names: [Text]) -> Sections {
  Sections { by_words: names.group_by(name => section_key(words_of(name))) }
}

// The sections that a run knows are those that exist, and the `missing` ones that it will create.
pub data KnownSections { all: Sections, missing: List<Text> }

pub fn known_sections(named: [Text], existing: [Text]) -> KnownSections {
  claim identical(result.all, Sections(existing + result.missing))

  missing = missing_sections(named, existing)
  KnownSections { all: Sections(existing + missing), missing }
}

// Returns the named sections that don't exist yet under any spelling.
fn missing_sections(named: [Text], existing: [Text]) -> List<Text> {
  var seen = Set.of(existing.map(name => section_key(words_of(name)))), missing = List<Text>()
  for name in named {
    if seen.add(section_key(words_of(name))) { missing.push(name) }
  }

  missing
}

// A location would take `name` for `other`, though they may be two sections, as A and A' may.
pub data Clash { name: Text, other: Text }

// Compares each named section with those that exist, and with the others that are named.
pub fn first_clash(named: [Text], existing: [Text]) -> Clash? {
  var known = Sections(existing)
  for name in named {
    edit alike = known.by_words.get_or_insert(section_key(words_of(name)), [])
    if alike.first_where(it => not spellings(it).has_any(spellings(name))) is some(other) {
      return Clash { name, other }
    }

    alike.push(name)
  }

  none
}

// The name without case or spaces, both with and without any label that it begins with. Unlike a
// location, it keeps its punctuation, and an abbreviation is only a label with its full stop. With
// the spaces gone, a bare "sec" could as well be the start of the name itself.
fn spellings(name: Str) -> Set<Text> {
  folded = unicode.words(unicode.name_key(name)).join("")
  Set.of([folded] + section_labels.filter_map(label => copy folded.strip_prefix(label)))
}

// Returns none unless just one section is spelled like this.
pub fn Sections.find(self, name: Str) -> Text? {
  if is_section_name(name) and @named(words_of(name)) is [section] { section } else { none }
}

pub fn Sections.locate(self, typed: Str) -> Location {
  if has_question_mark(typed) { return :vague([Area {}]) }

  areas = @meanings(typed) else return :vague([Area {}])
  match areas {
    [Area { section: some(section), number: some(number) }] => :exact(Place { section, number })
    else => :vague(areas)
  }
}

// The parts of the cemetery that the text could name, or none if it isn't understood.
pub fn Sections.meanings(self, typed: Str) -> List<Area>? {
  var areas = Set<Area>()
  for i, alternative in words_of(typed).split_where(word => word == "or") {
    // In "A/12a or b", the b may be another grave's letter and not a section.
    is_lone_letter = alternative is [word] and word.size == 1 and not is_digits(word)
    readings: List<Area> = if i > 0 and is_lone_letter {
      [Area {}]
    } else {
      @alternative_meanings(alternative)
    }

    if readings.is_empty() { return none }
    areas.extend(readings)
  }

  if areas.has(Area {}) { [Area {}] } else { areas.keys() }
}

// The words' readings, except that a number and two lone letters, as in 12a/b, are "12a or 12b".
fn Sections.alternative_meanings(self, words: [Text]) -> List<Area> {
  as_one = @readings(words)
  letters = words.last_items(2)
  number = words[..words.size - letters.size]
  is_two_graves = letters.all(word => word.char_list() is [c] and unicode.is_letter(c))
    and number_in(number) is some(digits)
    and is_digits(digits)
  if not is_two_graves { return as_one }

  halves = letters.map(letter => @readings(number + [letter]))
  if halves.any(half => half.is_empty()) {
    return if as_one.is_empty() { [] } else { [Area {}] }
  }

  // The two letters may also be one section's name, as in "12, R.C.".
  either = halves[0] + halves[1]
  either + as_one.filter(area => not either.has(Area { number: area.number }))
}

// Every way to read all of the words as a section, a grave's number, or both.
fn Sections.readings(self, words: [Text]) -> List<Area> {
  var areas = @named(words).map(section => Area { section })
  if number_in(words) is some(number) { areas.push(Area { number }) }

  for cut in 1..words.size {
    if number_in(words[cut..]) is some(number) {
      areas.append(@named(words[..cut]).map(section => Area { section, number }))
    }

    // In 3/12 the section is 3, so a section that comes second can't be a bare number.
    if not is_digits(words[cut]) and number_in(words[..cut]) is some(number) {
      areas.append(@named(words[cut..]).map(section => Area { section, number }))
    }
  }

  areas
}

fn Sections.named(self, words: [Text]) -> List<Text> {
  if words.is_empty() { return [] }
  @by_words.get(section_key(words)) else []
}

// The same for "A", "Sec. A" and "Section A", in a location or in the section's own name.
fn section_key(words: [Text]) -> Text {
  start = words.find_where(word => not section_label_words.has(word)) else max(words.size - 1, 0)
  words[start..].join(" ")
}

const section_labels: List<Text> = ["section", "sect.", "sec."]

// The same labels as `words_of` gives them, since it drops full stops.
const section_label_words: List<Text> = section_labels.map(label => label.replace(".", ""))

const grave_labels: List<Text> = ["grave", "gr", "plot", "lair", "number", "no", "nr"]

fn number_in(words: [Text]) -> GraveNumber? {
  start = try words.find_where(word => not grave_labels.has(word))
  match words[start..] {
    [digits] => GraveNumber.of(digits)
    [digits, letter] if not is_digits(letter) => GraveNumber.of("{digits}{letter}")
    else => none
  }
}

fn is_section_name(text: Str) -> Bool {
  text.char_list().any(c => unicode.is_letter(c) or unicode.is_digit(c))
    and not has_question_mark(text)
}

fn is_grave_number(text: Str) -> Bool {
  last = text.bytes.last() else return false
  digits = if last is 'a'..='z' { text.bytes[..text.size - 1] } else { text.bytes }
  is_digits(digits) and digits[0] != '0'
}

fn is_digits(word: [u8]) -> Bool { not word.is_empty() and word.all(byte => byte.is_digit()) }

fn has_question_mark(typed: Str) -> Bool { plain(typed).has('?') }

// Drops what can't be seen, and turns wide characters, dashes and question marks into ASCII. NFKC
// would go too far, since 1² isn't 12.
pub fn plain(typed: Str) -> Text {
  var text = ""
  for c in typed.chars {
    if c is '！'..='～' {
      text.add(unicode.nfkc("{c}"))
    } else if unicode.category(c) == :dash_punctuation or c == minus_sign {
      text.push('-')
    } else if c is '¿' | '\u{61f}' {
      text.push('?')
    } else if not unicode.is_default_ignorable(c) {
      text.push_char(c)
    }
  }

  text
}

const minus_sign: Char = '\u{2212}'

// Splits text into lower-case words and numbers without leading zeros. A mark such as * stays in as
// a word, so that a location which the clerk doubted isn't taken as certain.
fn words_of(text: Str) -> List<Text> {
  var spaced = "", was_digit = false
  for c in unicode.name_key(plain(text)).chars {
    // St Mary's is St Marys, but 1'2 isn't 12.
    if c is '\'' | '’' {
      if was_digit { spaced.push(' ') }
      continue
    }

    if c.is_digit() != was_digit { spaced.push(' ') }
    was_digit = c.is_digit()
    if c is ',' | '.' | '/' | '\\' | '-' | '_' | '#' | ':' | ';' | '(' | ')' {
      spaced.push(' ')
    } else {
      spaced.push_char(c)
    }
  }

  unicode.words(spaced).map(word => without_leading_zeros(word))
}

fn without_leading_zeros(word: Str) -> Text {
  var rest = word
  while rest.size > 1 and rest.strip_prefix("0") is some(shorter) { rest = shorter }
  rest
}
