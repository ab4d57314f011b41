// Finds the rude words that a face spells by accident.
import ./face { Face, Grid }
import ./lettering
import ./spelling { Letter, Word }

const rude_words: List<Word> =
  spelling.phrase_of("ANUS ARSE COCK CUNT DICK FART FUCK PISS SHIT SLUT TITS TWAT WANK")

// The first in the list that the face has.
pub fn rude_word(face: Face) -> Word? {
  claim (result is none) == every word in rude_words { not has_by_accident(face, word) }
  claim if result is some(word) {
    has_by_accident(face, word) and any at in 0..rude_words.size {
      rude_words[at] == word
        and every earlier in 0..at { not has_by_accident(face, rude_words[earlier]) }
    }
  }

  rude_words.first_where(word => is_accident(face, word))
}

spec fn has_by_accident(face: Face, word: [Letter]) -> Bool {
  is_spelled_on(face.grid, word)
    and (every phrase in face.day {
      every said in phrase { not is_part_of(word, said) }
    })
    and every name in face.names { not is_part_of(word, name) }
}

spec fn is_spelled_on(grid: Grid, word: [Letter]) -> Bool {
  any row in 0..grid.rows.size {
    any column in 0..grid.rows[row].size {
      runs_across(grid, word, row, column) or runs_down(grid, word, row, column)
    }
  }
}

spec fn runs_across(grid: Grid, word: [Letter], row: Int, column: Int) -> Bool {
  every at in 0..word.size { is_drawn_at(grid, word[at], row, column + at) }
}

spec fn runs_down(grid: Grid, word: [Letter], row: Int, column: Int) -> Bool {
  every at in 0..word.size { is_drawn_at(grid, word[at], row + at, column) }
}

// A cell may hold a mark that isn't drawn.
spec fn is_drawn_at(grid: Grid, letter: Str, row: Int, column: Int) -> Bool {
  0 <= row < grid.rows.size
    and 0 <= column < grid.rows[row].size
    and grid.rows[row][column] is some(held)
    and lettering.bare(held) == letter
}

spec fn is_part_of(word: [Letter], whole: [Letter]) -> Bool {
  any start in 0..=whole.size - word.size {
    every at in 0..word.size { lettering.bare(whole[start + at]) == word[at] }
  }
}

fn is_accident(face: Face, word: [Letter]) -> Bool {
  claim result == has_by_accident(face, word)

  is_on(face.grid, word) and not is_meant(face, word)
}

fn is_on(grid: Grid, word: [Letter]) -> Bool {
  claim result == is_spelled_on(grid, word)

  for row, cells in grid.rows {
    for column in 0..cells.size {
      if reads(grid, word, row, column, false) or reads(grid, word, row, column, true) {
        return true
      }
    }
  }

  false
}

fn reads(grid: Grid, word: [Letter], row: Int, column: Int, is_down: Bool) -> Bool {
  claim result
    == if is_down {
      runs_down(grid, word, row, column)
    } else {
      runs_across(grid, word, row, column)
    }

  for at, letter in word {
    (down, across) = if is_down { (at, 0) } else { (0, at) }
    held = grid.letter_at(row + down, column + across) else return false
    if lettering.bare(held) != letter { return false }
  }

  true
}

fn is_meant(face: Face, word: [Letter]) -> Bool {
  face.names.any(name => holds(name, word))
    or face.day.any(phrase => phrase.any(said => holds(said, word)))
}

fn holds(whole: [Letter], word: [Letter]) -> Bool {
  claim result == is_part_of(word, whole)

  for start in 0..=whole.size - word.size {
    if whole[start..start + word.size].map(letter => lettering.bare(letter)) == word { return true }
  }

  false
}
