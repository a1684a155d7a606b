// Joins a letter and the accents that are stored after it into one character.
import unicode

pub fn is_accent(char: Char) -> Bool {
  unicode.category(char) is :nonspacing_mark | :spacing_mark | :enclosing_mark
}

// No letter in Unicode has more.
const max_accents = 3

// Returns the characters of `text`, with accents joined to the letter before them wherever Unicode
// has one letter for them. Normalizing all of it would change letters too, such as Hangul's jamo.
pub fn joined(text: Str) -> List<Char> {
  var chars = List<Char>()
  for char in text.chars {
    chars.push(char)

    // An accent may fit only with a later one. L has no macron unless it has a dot below too.
    for start in max(chars.size - 1 - max_accents, 0)..chars.size - 1 {
      letter = with_accents(chars[start], chars[start + 1..]) else continue
      chars.truncate(start)
      chars.push(letter)
      break
    }
  }

  chars
}

fn with_accents(letter: Char, accents: [Char]) -> Char? {
  if not unicode.is_letter(letter) or not accents.all(is_accent) { return none }

  normal = unicode.nfc("{letter}" + accents.map(accent => "{accent}").join(""))
  if normal.char_list() is [single] { single } else { try uncomposed_letters.get(normal) }
}

// The letters that NFC leaves in pieces, such as Devanagari's qa (U+0958), by those pieces.
const uncomposed_letters = find_uncomposed_letters()

fn find_uncomposed_letters() -> Map<Text, Char> {
  var letters = Map<Text, Char>()

  // Unicode has such letters only in its first plane.
  for code in 0..=0xffff {
    if Char.of(u32(code)) is some(char) and unicode.is_letter(char) {
      normal = unicode.nfc("{char}")
      if normal.char_count() > 1 { letters[normal] = char }
    }
  }

  letters
}
