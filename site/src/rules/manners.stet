// Finds the rude words that a face spells by accident.
import ./face { Face, Grid }
import ./lettering
import ./spelling { Letter, Word }

const rude_words: List<Word> =
  spelling.phrase_of("ANUS ARSE COCK CUNT DICK FART FUCK PISS SHIT SLUT TITS TWAT WANK")

// The first in the list that the face has.
pub fn rude_word(face: Face) -> Word? {
  claim result == rude_words.first_where(word => has_by_accident(face, word))

  rude_words.first_where(word => is_on(face.grid, word) and not is_meant(face, word))
}

spec fn has_by_accident(face: Face, word: [Letter]) -> Bool {
  is_spelled = any row: Int, column: Int {
    (every at in 0..word.size { is_drawn_as(face.grid.letter_at(row, column + at), word[at]) })
      or every at in 0..word.size { is_drawn_as(face.grid.letter_at(row + at, column), word[at]) }
  }

  is_spelled
    and (every phrase in face.day {
      every said in phrase { not is_part_of(word, said) }
    })
    and every name in face.names { not is_part_of(word, name) }
}

// A cell may hold a mark that isn't drawn.
spec fn is_drawn_as(cell: Letter?, letter: Str) -> Bool {
  cell is some(held) and lettering.bare(held) == letter
}

spec fn is_part_of(word: [Letter], whole: [Letter]) -> Bool {
  any start in 0..=whole.size - word.size {
    every at in 0..word.size { lettering.bare(whole[start + at]) == word[at] }
  }
}

fn is_on(grid: Grid, word: [Letter]) -> Bool {
  for row, cells in grid.rows {
    for column in 0..cells.size {
      if reads(grid, word, row, column, false) or reads(grid, word, row, column, true) {
        return true
      }
    }
  }

  false
}

fn reads(grid: Grid, word: [Letter], row: Int, column: Int, is_down: Bool) -> Bool {
  for at, letter in word {
    (down, across) = if is_down { (at, 0) } else { (0, at) }
    held = grid.letter_at(row + down, column + across) else return false
    if lettering.bare(held) != letter { return false }
  }

  true
}

fn is_meant(face: Face, word: [Letter]) -> Bool {
  face.names.any(name => holds(name, word))
    or face.day.any(phrase => phrase.any(said => holds(said, word)))
}

fn holds(whole: [Letter], word: [Letter]) -> Bool {
  for start in 0..=whole.size - word.size {
    if whole[start..start + word.size].map(letter => lettering.bare(letter)) == word { return true }
  }

  false
}
