// Why the layout that the search proposes always passes the checks. The words become pieces, the
// pieces are packed, and the packing is written out as letters.
part of grow

spec fn says_the_day(order: Order, numbers: [Int], day: [Phrase]) -> Bool {
  numbers.size == day.size
    and (every phrase in order.phrases {
      every word in phrase { word < order.words.size }
    })
    and every minute in 0..day.size {
      0 <= numbers[minute] < order.phrases.size
        and picks_out(order.phrases[numbers[minute]], order.words, day[minute])
    }
}

spec fn are_pieces_of(pieces: [Piece], order: Order, words: [Word]) -> Bool {
  pieces.size == words.size
    and (every at in 0..words.size { pieces[at].is_name == (at >= order.words.size) })
    and (every phrase in order.phrases { are_linked(pieces, phrase, phrase.size) })
    and any alphabet: Map<Letter, Int> {
      every at in 0..words.size { stands_for(pieces[at], words[at], alphabet) }
    }
}

spec fn stands_for(piece: Piece, word: [Letter], alphabet: Map<Letter, Int>) -> Bool {
  is_numbering(alphabet) and piece.codes.size == word.size and every at in 0..word.size {
    alphabet.get(word[at]) is some(number) and number + 1 == piece.codes[at]
  }
}

// Each of the phrase's first `count` words follows the one before it.
spec fn are_linked(pieces: [Piece], phrase: [Int], count: Int) -> Bool {
  every at in 1..min(count, phrase.size) {
    0 <= phrase[at] < pieces.size and pieces[phrase[at]].follows.has(phrase[at - 1])
  }
}

spec fn differ_only_in_links(pieces: [Piece], others: [Piece]) -> Bool {
  pieces.size == others.size and every at in 0..pieces.size {
    pieces[at].codes == others[at].codes and pieces[at].is_name == others[at].is_name
  }
}

spec fn is_packed_on(plate: Plate, runs: [Run], pieces: [Piece]) -> Bool {
  opaque
  any board: Board { board.is_on(plate) and is_packing(runs, pieces, board) }
}

// Each word's place is on the plate, and no two want different letters in one cell.
spec fn can_be_written(words: [Word], runs: [Run], plate: Plate) -> Bool {
  runs.size == words.size and every at in 0..runs.size {
    runs[at].size == words[at].size and every row: Int, column: Int {
      if runs[at].covers(row, column) {
        plate.holds(row, column) and every other in 0..at {
          if runs[other].covers(row, column) {
            words[other].get(runs[other].place_of(row, column))
              == words[at].get(runs[at].place_of(row, column))
          }
        }
      }
    }
  }
}

spec fn comes_before(first: Run, second: Run, plate: Plate) -> Bool {
  first.row < second.row
    or (first.row == second.row
      and any column in first.right()..Int(second.column) { plate.holds(first.row, column) })
}

spec fn is_in_order(phrase: [Int], runs: [Run], plate: Plate) -> Bool {
  every at in 1..phrase.size {
    0 <= phrase[at - 1] < runs.size
      and 0 <= phrase[at] < runs.size
      and comes_before(runs[phrase[at - 1]], runs[phrase[at]], plate)
  }
}

// The words come first in `runs`, and then the names.
spec fn words_avoid_names(runs: [Run], word_count: Int) -> Bool {
  0 <= word_count <= runs.size and every word in 0..word_count {
    not runs[word].is_down
      and every name in word_count..runs.size { are_apart(runs[word], runs[name]) }
  }
}

spec fn are_apart(a: Run, b: Run) -> Bool { a.size == 0 or b.size == 0 or not a.meets(b) }

proof fn packing_can_be_written(
  order: Order,
  words: [Word],
  pieces: [Piece],
  runs: [Run],
  plate: Plate,
) {
  require order.words.size <= words.size
  require are_pieces_of(pieces, order, words) and is_packed_on(plate, runs, pieces)
  require every phrase in order.phrases {
    every word in phrase { word < order.words.size }
  }

  claim can_be_written(words, runs, plate)
  claim every phrase in order.phrases { is_in_order(phrase, runs, plate) }
  claim words_avoid_names(runs, order.words.size)

  prove runs.size == pieces.size
  prove every word in 0..order.words.size {
    every name in order.words.size..runs.size { are_apart(runs[word], runs[name]) }
  } by {
    prove agree(pieces[word], runs[word], pieces[name], runs[name])
    spec row = max(runs[word].row, runs[name].row)
    spec column = max(runs[word].column, runs[name].column)
    prove not (runs[word].covers(row, column) and runs[name].covers(row, column))
  }
}

// Just those of the plate's cells that come before this one have letters.
spec fn is_filled_up_to(
  rows: [List<Letter?>],
  plate: Plate,
  next_row: Int,
  next_column: Int,
) -> Bool {
  rows.size == plate.rows and every row in 0..rows.size {
    rows[row].size == plate.columns and every column in 0..plate.columns {
      is_done = row < next_row or (row == next_row and column < next_column)
      (rows[row][column] is not none) == (is_done and plate.has_cell(row, column))
    }
  }
}

spec fn is_shaped_like(rows: [List<Letter?>], plate: Plate) -> Bool {
  is_filled_up_to(rows, plate, plate.rows, 0)
}

// The word's first `count` letters are in their cells.
spec fn is_written(rows: [List<Letter?>], run: Run, word: [Letter], count: Int) -> Bool {
  run.size == word.size and every row: Int, column: Int {
    if run.covers(row, column) and run.place_of(row, column) < count {
      row < rows.size
        and column < rows[row].size
        and rows[row][column] == some(word[run.place_of(row, column)])
    }
  }
}

proof fn written_word_is_spelled(grid: Grid, run: Run, word: Word) {
  require word.size > 0 and is_written(grid.rows, run, word, word.size)
  claim grid.spells(run, word)

  prove every at in 0..word.size {
    (down, across) = if run.is_down { (at, 0) } else { (0, at) }
    grid.letter_at(run.row + down, run.column + across) == some(word[at])
  } by {
    // The letter is `at` cells below the start of the run, or to its right.
    if run.is_down {
      letter_is_written(grid, run, word, run.row + at, run.column)
    } else {
      letter_is_written(grid, run, word, run.row, run.column + at)
    }
  }
}

proof fn letter_is_written(grid: Grid, run: Run, word: Word, row: Int, column: Int) {
  require is_written(grid.rows, run, word, word.size) and run.covers(row, column)
  claim grid.letter_at(row, column) == some(word[run.place_of(row, column)])
}

// The search only keeps each word after the one before it, and the check looks at every pair.
proof fn order_carries_on(phrase: [Int], runs: [Run], plate: Plate, earlier: Int, later: Int) {
  require is_in_order(phrase, runs, plate) and 0 <= earlier < later < phrase.size
  claim 0 <= phrase[earlier] < runs.size
    and 0 <= phrase[later] < runs.size
    and comes_before(runs[phrase[earlier]], runs[phrase[later]], plate)

  if earlier < later - 1 { order_carries_on(phrase, runs, plate, earlier, later - 1) }
}

proof fn phrase_is_shown(
  grid: Grid,
  lit: List<Run>,
  phrase: Phrase,
  chain: [Int],
  runs: [Run],
  plate: Plate,
) {
  require is_shaped_like(grid.rows, plate) and is_in_order(chain, runs, plate)
  require lit.size == chain.size == phrase.size and phrase.size > 0
  require every at in 0..lit.size {
    runs.get(chain[at]) == lit[at] and not lit[at].is_down and grid.spells(lit[at], phrase[at])
  }

  claim grid.shows(lit, phrase)

  prove every later in 0..lit.size {
    every earlier in 0..later { grid.reads_before(lit[earlier], lit[later]) }
  } by {
    order_carries_on(chain, runs, plate, earlier, later)
  }
}

proof fn written_layout_keeps_the_rules(
  layout: Layout,
  day: [Phrase],
  names: [Word],
  order: Order,
  numbers: [Int],
  runs: [Run],
  plate: Plate,
) {
  spec words = order.words + names

  require runs.size == words.size and words_avoid_names(runs, order.words.size)
  require every phrase in order.phrases { is_in_order(phrase, runs, plate) }
  require is_shaped_like(layout.grid.rows, plate)
  require every at in 0..runs.size {
    is_written(layout.grid.rows, runs[at], words[at], words[at].size)
  }

  require layout.hidden == runs[order.words.size..] and every name in names { name.size > 0 }
  require every phrase in day {
    phrase.size > 0 and every word in phrase { word.size > 0 }
  }

  require layout.lit.size == day.size == numbers.size and every minute in 0..day.size {
    order.phrases.get(numbers[minute]) is some(chain)
      and picks_out(chain, order.words, day[minute])
      and layout.lit[minute].size == chain.size
      and every at in 0..chain.size { runs.get(chain[at]) == layout.lit[minute][at] }
  }

  claim layout.keeps_the_rules(day, names) and fills(layout.grid, plate)

  prove every at in 0..runs.size {
    if words[at].size > 0 { layout.grid.spells(runs[at], words[at]) }
  } by {
    written_word_is_spelled(layout.grid, runs[at], words[at])
  }

  prove every minute in 0..day.size { layout.grid.shows(layout.lit[minute], day[minute]) } by {
    phrase_is_shown(
      layout.grid,
      layout.lit[minute],
      day[minute],
      order.phrases[numbers[minute]],
      runs,
      plate,
    )
  }

  prove every at in 0..names.size {
    words[order.words.size + at] == names[at] and layout.grid.spells(layout.hidden[at], names[at])
  }

  prove every name in layout.hidden { is_spare(name, layout.lit) }
}
