// Types the names of known people in many styles, and asks a whole plan who is who.
import random { Rng }
import unicode
import ./helpers { pick, summarize }
import ./plan { Cemetery, Plan }
import ./records { Row }

// A clerk may put any mark at a +, or a space, or nothing. Several have the same letters.
const known: List<Text> = [
  "Pat O+Neil", "Pat O+Niel", "J+R+ Lee", "Amy Lee", "May Lee", "Mary+Ann St+John", "Zoë d+Arc",
]

const marks: List<Text> = [
  "",
  " ",
  "\u{a0}",
  "'",
  "’",
  "‘",
  "`",
  "´",
  "\u{2bc}",
  "-",
  "\u{2011}",
  ".",
  ". ",
  "\u{ad}",
  "\u{200b}",
]

// Acute, grave, circumflex, tilde, dots above and below, diaeresis, ring, caron, cedilla and
// ogonek.
const accents = "\u{301}\u{300}\u{302}\u{303}\u{307}\u{323}\u{308}\u{30a}\u{30c}\u{327}\u{328}"

table special_form(letter: Char) -> Char {
  'i'  => 'ı'
  'I'  => 'İ'
  'o'  => 'ø'
  'O'  => 'Ø'
  'l'  => 'ł'
  'L'  => 'Ł'
  'd'  => 'đ'
  'D'  => 'Đ'
  else => letter
}

// Gives some of the letters one accent or several, which may or may not be joined to them.
fn accented(name: Str, edit rng: Rng) -> Text {
  var text = ""
  for c in name.chars {
    text.push_char(if rng.below(4) == 0 { special_form(c) } else { c })
    while c.lower_ascii() is 'a'..='z' and rng.below(6) == 0 {
      text.push_char(pick(accents.char_list(), edit rng))
    }
  }

  if rng.below(2) == 0 { unicode.nfc(text) } else { text }
}

fn typed(name: Str, edit rng: Rng) -> Text {
  var words = List<Text>()
  for word in name.words() { words.push(word.replace("+", pick(marks, edit rng))) }
  rng.shuffle(edit words)
  text = words.join(pick([" ", ", ", ","], edit rng))
  accented(if rng.below(2) == 0 { unicode.upper(text) } else { text }, edit rng)
}

fn planned(rows: [Row], saved: Cemetery = Cemetery {}) -> Plan { Plan(rows, saved, ["A"], "2027") }

test "a person is recognized however their name is typed, and nobody else is" (seed: u64) {
  var rng = random.new(seed)
  name = pick(known, edit rng)
  first = Row { id: "1", name: typed(name, edit rng), location: "A1", died: "1890" }
  saved = Cemetery {
    graves: Map.of(planned([first]).requests[0].graves, grave => (grave.place, grave)),
  }

  for other in known {
    second = Row { ..first, id: "2", name: typed(other, edit rng), location: "A2" }
    entered_twice = summarize(planned([first, second]).problems)
    retyped = summarize(planned([second], saved).problems)
    reburied = summarize(planned([first, Row { ..second, reburial_of: "1" }]).problems)
    if other == name {
      expect entered_twice == ["possible_duplicate 1 2"] and reburied.is_empty()
      expect retyped == ["differs ", "possible_duplicate 2"]
    } else {
      expect entered_twice.is_empty() and reburied == ["broken_reburial 1 2"]
      expect retyped == ["differs "]
    }
  }
}

test "other letters, and marks in other scripts, still tell names apart" {
  (one, other) = each(
    ("Sæther", "Saether"),
    ("Guðrun", "Gudrun"),
    ("Зоя Бойко", "Зоя Боико"),
    ("Άννα", "Αννα"),
    ("Lee かど", "Lee かと"),
    ("कुमार", "कमार"),
  )
  expect not Name(one).is_same_as(Name(other))
  expect Name(one).is_same_as(Name(unicode.nfd(unicode.upper(one))))
}

test "an invisible character doesn't hide an accent, or join two words" {
  expect Name(each("Ann Le\u{34f}\u{301}e", "Lée\u{fe0f}Ann")).is_same_as(Name("Ann Lee"))
}

test "an accent is ignored when a dead key leaves it beside its letter" {
  accent = each("´`^~¨¯¸ˆˇˉˊ\u{02cb}˘˙˚˛˜\u{02dd}".char_list())
  expect Name(each("Jo Co{accent}te", "Jo Cote{accent}")).is_same_as(Name("COTE, Jo"))
}
