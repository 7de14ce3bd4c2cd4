// Types the names of known people in many styles, and asks a whole plan who is who.
import random { Rng }
import unicode
import ./helpers { summarize }
import ./plan { Cemetery, Plan }
import ./records { Row }

// A clerk may put any mark at a +, or a space, or nothing. Several have the same letters.
const known: List<Text> = [
  "Pat O+Neil", "Pat O+Niel", "J+R+ Lee", "Amy Lee", "May Lee", "Mary+Ann St+John", "Zoë d+Arc",
]

const marks: List<Text> = [
  "",
  " ",
  "\u{a0}",
  "'",
  "’",
  "‘",
  "`",
  "´",
  "\u{2bc}",
  "-",
  "\u{2011}",
  ".",
  ". ",
  "\u{ad}",
  "\u{200b}",
]

fn typed(name: Str, edit rng: Rng) -> Text {
  var words = List<Text>()
  for word in name.words() { words.push(word.replace("+", marks[rng.below(marks.size)])) }
  rng.shuffle(edit words)
  text = words.join([" ", ", ", ","][rng.below(3)])
  if rng.below(2) == 0 { unicode.upper(text) } else { text }
}

fn planned(rows: [Row], saved: Cemetery = Cemetery {}) -> Plan { Plan(rows, saved, ["A"], "2027") }

test "a person is recognized however their name is typed, and nobody else is" (seed: u64) {
  var rng = random.new(seed)
  name = known[rng.below(known.size)]
  first = Row { id: "1", name: typed(name, edit rng), location: "A1", died: "1890" }
  saved = Cemetery { graves: Map.of(planned([first]).groups[0], grave => (grave.place, grave)) }
  for other in known {
    second = Row { ..first, id: "2", name: typed(other, edit rng), location: "A2" }
    entered_twice = summarize(planned([first, second]).problems)
    retyped = summarize(planned([second], saved).problems)
    reburied = summarize(planned([first, Row { ..second, reburial_of: "1" }]).problems)
    if other == name {
      expect entered_twice == ["possible_duplicate 1 2"] and reburied.is_empty()
      expect retyped == ["differs ", "possible_duplicate 2"]
    } else {
      expect entered_twice.is_empty() and reburied == ["broken_reburial 1 2"]
      expect retyped == ["differs "]
    }
  }
}
