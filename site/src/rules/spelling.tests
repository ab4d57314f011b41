fn spelled(text: Str) -> Text { text_of(phrase_of(text)) }

expect spelled("it's four o’clock") == "ITS FOUR OCLOCK"
expect spelled("  twenty-five,  past!") == "TWENTY FIVE PAST"
expect spelled("fish & chips at 6") == "FISH & CHIPS AT 6"
expect phrase_of(" ?! ' 🍰").is_empty()
expect letters_of("Mary Jo") == ["M", "A", "R", "Y", "J", "O"]

// The editor mends this apostrophe, but a clock that was saved with it may have been cut.
expect spelled("geht‘s") == "GEHT S"

test "a letter and its accent take one cell, however they were typed" {
  expect letters_of("Zoe\u{308}") == ["Z", "O", "Ë"]
  expect letters_of("Zoë") == ["Z", "O", "Ë"]
}

test "no word is empty" (text: Text) { expect phrase_of(text).all(word => not word.is_empty()) }

test "any one letter makes a word, so no saying leaves the clock dark" {
  set_time_limit(120s)
  for code in 0..0x110000 {
    text = "{Char.of(code) else continue}"
    if has_letter(text) { expect not phrase_of(text).is_empty() }
  }
}

// A kept face is only opened if this holds of its cells, so a cell that failed would lose a clock.
test "whatever is put in a cell is one letter by itself, for any character among others" {
  set_time_limit(120s)
  pattern = each("#", "a#", "#a", "#\u{301}", "ᾳ#\u{308}", "क\u{94d}#ำ")
  for code in 0..0x110000 {
    sign = Char.of(code) else continue
    if unicode.category(sign) is :unassigned | :private_use { continue }
    for letter in letters_of(pattern.replace("#", "{sign}")) { expect is_one_letter(letter) }
  }
}

test "whatever any text puts in a cell is one letter by itself" (text: Text) {
  expect letters_of(text).all(letter => is_one_letter(letter))
}
