import random
import ./face { Layout, Run }
import ./samples { grid_of }

const listed: List<Text> = [
  "ANUS", "ARSE", "COCK", "CUNT", "DICK", "FART", "FUCK", "PISS", "SHIT", "SLUT", "TITS", "TWAT",
  "WANK",
]

// A dot is a cell that the shape leaves out. Below the rows, and apart from them, come a word that
// the clock says and a hidden name.
fn found_in(rows: Str, said: Str = "tea", name: Str = "Al") -> Text? {
  (word, hidden) = (spelling.letters_of(said), spelling.letters_of(name))
  var cells = grid_of(rows).rows
  top = u8(cells.size)
  cells.extend([[], word.map(letter => some(letter)), [], hidden.map(letter => some(letter))])
  layout = Layout {
    grid: Grid { rows: cells },
    lit: [[Run { row: top + 1, column: 0, size: u8(word.size) }]],
    hidden: [Run { row: top + 3, column: 0, size: u8(hidden.size) }],
  }

  rude_word(Face.of(layout, [[word]], [hidden]) else panic("it's a face"))?.join("")
}

test "each rude word is found across and down, up to the last row and column" {
  word = each(listed)
  expect found_in("XXXXX X{word}") == word
  expect found_in("XX " + word.chars.map(letter => "X{letter}").join(" ")) == word
}

test "letters that run backwards, slant, turn a corner or are parted spell nothing" {
  expect found_in(each("TRAF", "T R A F", "FXXX XAXX XXRX XXXT", "XXFA RTXX", "FAR XXT")) is none
  expect found_in(each("FA.RT", "F A . R T", "FAXRT", "FAR")) is none
}

test "an accent makes another letter, but a mark that isn't drawn doesn't" {
  expect found_in(each("FÄRT", "FART\u{308}")) is none
  expect found_in("FA\u{fe0f}RT") == "FART"
  expect found_in("FART", said: "fa\u{fe0f}rther") is none
}

test "of several rude words, the first in the list is named, wherever it is" {
  expect found_in("WANKFART XXXXARSE") == "ARSE"
}

test "a word that's part of what's said, or of a name, doesn't count anywhere on the face" {
  expect found_in("COCK", said: each("peacock", "cocktail", "cock")) is none
  expect found_in("D I C K", name: each("Dickon", "Di Ckon")) is none
  expect found_in("COCKDICKSHIT", said: "peacock", name: "Dickon") == "SHIT"
  expect found_in("FART", said: "far", name: "Art") == "FART"
}

// These few letters make ARSE, FART, TITS and TWAT.
test "a face has the rude word that a search of each row's and column's text finds" (seed: u32) {
  var rng = random.new(seed)
  rows = List.filled_by(16, _ => List.filled_by(16, _ => "{Char("AEFIRSTTW."[rng.below(10)])}"))
  columns = List.filled_by(16, column => rows.map(row => row[column]))
  text = (rows + columns).map(line => line.join("")).join(" ")
  expect found_in(rows.map(row => row.join("")).join(" "))
    == listed.first_where(word => text.contains(word))
}
