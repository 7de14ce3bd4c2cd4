// Works out whether a row's `removed_to` can be believed.
import unicode
import ./places { Area, Sections }

pub type Removal =
  | absent
  | outside(Text)       // as it was typed
  | unclear             // it names no place, or the clerk doubted it
  | inside(List<Area>)  // the graves of this cemetery that it could mean

// What clerks and databases write when there's no place to name.
const placeholders: List<Text> = [
  "na", "no", "none", "nil", "null", "false", "true", "yes", "unknown",
]

pub fn parse(typed: Str, sections: Sections) -> Removal {
  if typed.is_blank() { return :absent }

  text = places.plain(typed)
  if sections.meanings(text.replace("?", "")) is some(areas) { return :inside(areas) }

  names_a_place = text.char_list().any(c => unicode.is_letter(c))
    and not is_number_with_exponent(text)
    and not placeholders.has(letters_and_digits(text))
  if names_a_place and not text.has('?') { :outside(typed) } else { :unclear }
}

// Such as 0E-8, which is how some databases write zero.
fn is_number_with_exponent(text: Str) -> Bool {
  text.trim().lower_ascii().split('e').list() is [digits, exponent]
    and digits.to_float() is not none
    and exponent.to_float() is not none
}

fn letters_and_digits(typed: Str) -> Text {
  var kept = ""
  for c in unicode.name_key(typed).chars {
    if unicode.is_letter(c) or unicode.is_digit(c) { kept.push_char(c) }
  }

  kept
}
