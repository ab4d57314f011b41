// What's true while the pieces take their turns, and why that makes a packing once they all fit.
part of packing

spec fn has_no_repeats(turns: [Int]) -> Bool {
  every later in 0..turns.size {
    every earlier in 0..later { turns[earlier] != turns[later] }
  }
}

// The line has only gained pieces that weren't yet marked, and has marked them.
spec fn adds_to_line(turns: [Int], marks: [Bool], old_turns: [Int], old_marks: [Bool]) -> Bool {
  has_no_repeats(turns)
    and marks.size == old_marks.size
    and (every at in 0..marks.size { marks[at] or not old_marks[at] })
    and every at in turns {
      0 <= at < marks.size and marks[at] and (old_turns.has(at) or not old_marks[at])
    }
}

spec fn is_playable(starts: [Int?], is_down: [Bool], pieces: [Piece], empty: Board) -> Bool {
  starts.size == pieces.size == is_down.size
    and names_are_apart(starts, is_down, pieces, empty)
    and words_are_in_order(starts, pieces, empty)
    and any board: Board {
      board.adds_to(empty) and are_on(board, starts, is_down, pieces)
    }
}

spec fn are_on(board: Board, starts: [Int?], is_down: [Bool], pieces: [Piece]) -> Bool {
  starts.size == pieces.size == is_down.size and every at in 0..pieces.size {
    if starts[at] is some(start) {
      if pieces[at].is_name {
        board.has_line(start, pieces[at].codes.size, is_down[at], reserved)
      } else {
        board.has_word(start, pieces[at].codes)
      }
    }
  }
}

spec fn names_are_apart(starts: [Int?], is_down: [Bool], pieces: [Piece], empty: Board) -> Bool {
  starts.size == pieces.size == is_down.size and every a in 0..pieces.size {
    every b in 0..pieces.size {
      if a != b
          and pieces[a].is_name
          and pieces[b].is_name
          and starts[a] is some(first)
          and starts[b] is some(second) {
        every i in 0..pieces[a].codes.size {
          every j in 0..pieces[b].codes.size {
            empty.along(first, i, is_down[a]) != empty.along(second, j, is_down[b])
          }
        }
      }
    }
  }
}

spec fn words_are_in_order(starts: [Int?], pieces: [Piece], empty: Board) -> Bool {
  starts.size == pieces.size and every at in 0..pieces.size {
    if not pieces[at].is_name and starts[at] is some(start) {
      0 <= start and every earlier in pieces[at].follows {
        may_follow(earlier, start, starts, pieces, empty)
      }
    }
  }
}

spec fn may_follow(word: Int, next: Int, starts: [Int?], pieces: [Piece], empty: Board) -> Bool {
  0 <= word < pieces.size
    and starts.size == pieces.size
    and not pieces[word].is_name
    and starts[word] is some(start)
    and empty.is_clear_of(start + pieces[word].codes.size, next)
}

spec fn is_run_of(run: Run, start: Int?, is_down: Bool, piece: Piece, board: Board) -> Bool {
  start is some(at)
    and board.is_start_of(at, run)
    and run.size == piece.codes.size
    and run.is_down == is_down
    and (piece.is_name or not is_down)
}

proof fn playable_is_packing(
  runs: [Run],
  starts: [Int?],
  is_down: [Bool],
  pieces: [Piece],
  empty: Board,
) {
  require is_playable(starts, is_down, pieces, empty) and runs.size == pieces.size
  require every at in 0..runs.size {
    is_run_of(runs[at], starts[at], is_down[at], pieces[at], empty)
  }

  claim is_packing(runs, pieces, empty)

  prove every board: Board {
    if board.adds_to(empty) and are_on(board, starts, is_down, pieces) {
      is_packing(runs, pieces, empty)
    }
  } by {
    board_shows_a_packing(board, runs, starts, is_down, pieces, empty)
  }
}

proof fn board_shows_a_packing(
  board: Board,
  runs: [Run],
  starts: [Int?],
  is_down: [Bool],
  pieces: [Piece],
  empty: Board,
) {
  require board.adds_to(empty) and are_on(board, starts, is_down, pieces)
  require names_are_apart(starts, is_down, pieces, empty)
    and words_are_in_order(starts, pieces, empty)
  require runs.size == pieces.size and every at in 0..runs.size {
    is_run_of(runs[at], starts[at], is_down[at], pieces[at], empty)
  }

  claim is_packing(runs, pieces, empty)

  prove every at in 0..runs.size { lies_on(board, pieces[at], starts[at] else 0, runs[at]) } by {
    piece_is_in_its_run(board, pieces[at], starts[at] else 0, runs[at])
  }

  prove every row: Int, column: Int {
    (board.cell(row, column) == blocked) == (empty.cell(row, column) == blocked)
  } by {
    used_cells_stay(board, empty, row, column)
  }

  prove every at in 0..runs.size { is_place_for(pieces[at], runs[at], empty) }
  prove every at in 0..runs.size {
    every other in 0..at { agree(pieces[other], runs[other], pieces[at], runs[at]) }
  } by {
    pieces_agree(
      board,
      pieces[other],
      starts[other] else 0,
      runs[other],
      pieces[at],
      starts[at] else 0,
      runs[at],
    )
  }

  prove every at in 0..runs.size {
    if not pieces[at].is_name {
      every earlier in pieces[at].follows {
        0 <= earlier < runs.size and empty.reads_before(runs[earlier], runs[at])
      }
    }
  } by {
    prove every earlier in pieces[at].follows {
      0 <= earlier < runs.size and board.reads_before(runs[earlier], runs[at])
    } by {
      later_words_read_after(
        board,
        starts[earlier] else 0,
        pieces[earlier].codes,
        runs[earlier],
        starts[at] else 0,
        runs[at],
      )
    }
  }
}

spec fn lies_on(board: Board, piece: Piece, start: Int, run: Run) -> Bool {
  every row: Int, column: Int {
    if run.covers(row, column) {
      at = run.place_of(row, column)
      0 <= at < piece.codes.size
        and if piece.is_name {
          board.cell(row, column) == reserved
            and board.along(start, at, run.is_down) == board.index_of(row, column)
        } else {
          board.cell(row, column) == piece.codes[at]
        }
    }
  }
}

proof fn piece_is_in_its_run(board: Board, piece: Piece, start: Int, run: Run) {
  require board.is_start_of(start, run) and run.size == piece.codes.size
  require if piece.is_name {
    board.has_line(start, run.size, run.is_down, reserved)
  } else {
    board.has_word(start, piece.codes) and not run.is_down
  }

  claim lies_on(board, piece, start, run)

  prove every row: Int, column: Int {
    if run.covers(row, column) and piece.is_name {
      board.cell(row, column) == reserved
        and board.along(start, run.place_of(row, column), run.is_down)
          == board.index_of(row, column)
    }
  } by {
    line_is_in_its_run(board, start, reserved, run, row, column)
  }

  prove every row: Int, column: Int {
    if run.covers(row, column) and not piece.is_name {
      board.cell(row, column) == piece.codes[column - run.column]
    }
  } by {
    word_is_in_its_run(board, start, piece.codes, run, row, column)
  }
}

proof fn pieces_agree(
  board: Board,
  a: Piece,
  a_start: Int,
  a_run: Run,
  b: Piece,
  b_start: Int,
  b_run: Run,
) {
  require lies_on(board, a, a_start, a_run) and lies_on(board, b, b_start, b_run)
  require (a.is_name or not a_run.is_down) and (b.is_name or not b_run.is_down)
  require if a.is_name and b.is_name {
    every i in 0..a.codes.size {
      every j in 0..b.codes.size {
        board.along(a_start, i, a_run.is_down) != board.along(b_start, j, b_run.is_down)
      }
    }
  }

  claim agree(a, a_run, b, b_run)
}
