// The brief's rules, in terms of what someone sees: which letters are in the cells, and which cells
// are lit. Each is proved for every Face and every minute.
import ./face { Face }
import ./grown { Grown }

pub proof fn the_lit_words_spell_the_phrase(face: Face, minute: Int) {
  require 0 <= minute < face.day.size

  spec phrase = face.day[minute]
  spec runs = face.lit[minute]
  claim runs.size == phrase.size > 0
  claim every word in 0..phrase.size {
    runs[word].size == phrase[word].size and every at in 0..phrase[word].size {
      face.grid.letter_at(runs[word].row, runs[word].column + at) == some(phrase[word][at])
    }
  }
}

pub proof fn just_those_words_are_lit(face: Face, minute: Int, row: Int, column: Int) {
  require 0 <= minute < face.day.size
  claim face.is_lit(minute, row, column) == any run in face.lit[minute] {
    row == run.row and run.column <= column < run.column + run.size
  }
}

pub proof fn they_read_in_order(face: Face, minute: Int, first: Int, second: Int) {
  require 0 <= minute < face.day.size and 0 <= first < second < face.lit[minute].size

  spec earlier = face.lit[minute][first]
  spec later = face.lit[minute][second]
  claim earlier.row <= later.row
  claim if earlier.row == later.row { earlier.column + earlier.size < later.column }
}

pub proof fn no_two_share_a_letter(face: Face, minute: Int, row: Int, column: Int) {
  require 0 <= minute < face.day.size

  spec runs = face.lit[minute]
  claim every second in 0..runs.size {
    every first in 0..second {
      not (runs[first].covers(row, column) and runs[second].covers(row, column))
    }
  }
}

pub proof fn a_dark_letter_parts_them(face: Face, minute: Int, first: Int, second: Int) {
  require 0 <= minute < face.day.size and 0 <= first < second < face.lit[minute].size

  spec left = face.lit[minute][first]
  spec right = face.lit[minute][second]
  claim if left.row == right.row {
    any column in left.column + left.size..Int(right.column) {
      face.grid.letter_at(left.row, column) is not none
        and not face.is_lit(minute, left.row, column)
    }
  }
}

pub proof fn a_name_stays_dark(face: Face, minute: Int, row: Int, column: Int) {
  require 0 <= minute < face.day.size
  claim not (face.is_in_name(row, column) and face.is_lit(minute, row, column))
}

pub proof fn each_name_is_there(face: Face, name: Int, at: Int) {
  require 0 <= name < face.names.size and 0 <= at < face.names[name].size

  spec run = face.hidden[name]
  spec row = Int(run.row) + if run.is_down { at } else { 0 }
  spec column = Int(run.column) + if run.is_down { 0 } else { at }
  claim face.grid.letter_at(row, column) == some(face.names[name][at])
  claim face.is_in_name(row, column)
}

// Every word and name is made of these letters, so none of them can be missing from the stencil.
pub proof fn the_letters_are_just_the_plates_cells(grown: Grown, row: Int, column: Int) {
  spec plate = grown.plate
  claim (grown.face.grid.letter_at(row, column) is not none)
    == (0 <= row < plate.rows and 0 <= column < plate.columns and plate.has_cell(row, column))
}
