// Compares people's names without regard to case, Latin accents, punctuation or word order.
import unicode

// A name as it's compared. It's never saved or shown.
pub type Name {
  pub readonly key: List<u8>,  // for grouping: all of a name's spellings share it, as anagrams do
  words: Text,                 // with a space for each mark
  letters: Text,               // the words run together
}

pub fn Name.new(typed: Str) -> Name {
  folded = without_latin_accents(unicode.name_key(typed))
  words = unicode.split_where(folded, c => is_separator(c))
  letters = words.join("")
  Name { key: letters.bytes.sorted(), words: words.join(" "), letters }
}

// A mark may stand for a space or for nothing, so that "J.R. Lee" is both "J R Lee" and "LEE, JR".
pub fn Name.is_same_as(self, other: Name) -> Bool {
  claim if result { @key == other.key }

  @key == other.key and @has_words_of(other) and other.has_words_of(self)
}

fn Name.has_words_of(self, other: Name) -> Bool {
  other.words.words().all(word => @letters.contains(word))
}

// text_search.fold would go too far, since it also changes æ, ð and Greek letters.
fn without_latin_accents(folded: Str) -> Text {
  if folded.is_ascii() { return folded }

  var bare = "", is_after_latin = false
  for c in unicode.nfd(folded).chars {
    if unicode.is_default_ignorable(c) {
      bare.push_char(c)  // An accent after this is still on the letter before it.
    } else if not (is_after_latin and unicode.category(c) == :nonspacing_mark) {
      bare.push_char(base_letter(c))
      is_after_latin = unicode.script(c) == :latin
    }
  }

  unicode.nfc(bare)
}

// Unicode doesn't split these into a letter and an accent.
table base_letter(c: Char) -> Char {
  'ı'  => 'i'
  'ø'  => 'o'
  'ł'  => 'l'
  'đ'  => 'd'
  else => c
}

fn is_separator(c: Char) -> Bool {
  c.is_space()
    or unicode.is_punctuation_or_symbol(c)
    or unicode.is_default_ignorable(c)
    or c is '\u{2b9}'..='\u{2bf}'  // apostrophes that Unicode counts as letters
    or c is '\u{2c6}'..='\u{2cf}'  // and lone accents that it does, such as ˆ and ˇ
}
