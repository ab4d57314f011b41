// Turns what a person writes into the letters that a grid can hold.
import unicode

// What one cell of the grid shows. It's text because a letter may carry marks, as in É or कि.
pub type Letter = Text
pub type Word = List<Letter>
pub type Phrase = List<Word>

// Apostrophes are dropped, as in OCLOCK. Anything else that isn't a letter ends a word.
pub fn phrase_of(text: Str) -> Phrase {
  claim every word in result { not word.is_empty() }

  var phrase = List<Word>(), word = List<Letter>()
  capitals = unicode.nfc(unicode.upper(text))
  for sign in unicode.graphemes(capitals) {
    if sign is "'" | "’" | "ʼ" { continue }
    if has_letter(sign) {
      word.push(sign)
    } else if not word.is_empty() {
      phrase.push(replace(edit word, []))
    }
  }

  if not word.is_empty() { phrase.push(word) }
  phrase
}

// A name is hidden in one piece, so Mary Jo is MARYJO.
pub fn letters_of(text: Str) -> Word { phrase_of(text).flat_map(word => word) }

// Whether this is just what `phrase_of` would put in one cell.
pub fn is_one_letter(text: Str) -> Bool { letters_of(text) is [only] and only == text }

pub fn text_of(phrase: [Word]) -> Text { phrase.map(word => word.join("")).join(" ") }

// Unicode counts one of the apostrophes as a letter.
pub fn has_letter(text: Str) -> Bool {
  text.chars.any(c => (unicode.is_letter(c) and c != 'ʼ') or unicode.is_digit(c) or c == '&')
}
