// Works out whether a row's `removed_to` can be believed.
import unicode
import ./places { Area, Sections }

pub type Removal =
  | absent
  | outside(Text)       // as it was typed
  | unclear             // it names no place, or the clerk doubted it
  | inside(List<Area>)  // the graves of this cemetery that it could mean

// What clerks and databases write when there's no place to name.
const placeholders: List<Text> = [
  "na", "no", "none", "nil", "null", "false", "true", "yes", "unknown",
]

pub fn parse(typed: Str, sections: Sections) -> Removal {
  if typed.is_blank() { return :absent }

  // A location that isn't understood might be any grave, as Leeds would be.
  areas = sections.locate(typed.replace("?", "")).areas()
  if not areas.has(Area {}) { return :inside(areas) }

  has_letter = typed.char_list().any(c => unicode.is_letter(c))
  if not has_letter or typed.has('?') or placeholders.has(letters_and_digits(typed)) {
    return :unclear
  }

  :outside(typed)
}

fn letters_and_digits(typed: Str) -> Text {
  var kept = ""
  for c in unicode.name_key(typed).chars {
    if unicode.is_letter(c) or unicode.is_digit(c) { kept.push_char(c) }
  }

  kept
}
